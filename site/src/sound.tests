import test_tabs { wait }
import ./driver { lock_in_at, open_game, start_driving, wait_for_fog }
import ./samples { Silence }

with test_tabs, Speaker = Silence {}

fn heard() -> List<Cue> { Speaker.play.calls.map(call => call.args.cue) }

const thump = Cue.strike(:wipers)
const click = Cue.strike(:signal)

test "each strike is heard once and in order, and nothing is heard under the fog" {
  _ = start_driving()
  wait(1m)
  expect heard() == [click, thump, click, thump, click, thump, click, thump, click, :fog]
}

test "skipping the wait plays only the meeting, and it's quiet after the timeline ends" {
  set_time_limit(2m)
  tab = start_driving()
  wait_for_fog()
  lock_in_at(tab, 300)
  tab.click("Skip the wait")
  expect heard()[10..] == [thump, click, :green]

  // The wipers strike four more times by tick 480, and the signal five.
  wait(1m)
  expect heard().size == 13 + 9
}

test "the title screen is silent" {
  _ = open_game(link: "/")
  wait(10s)
  expect heard().is_empty()
}

test "the sound can be turned off, and stays off after a reload" {
  tab = start_driving()
  tab.click("Turn the sound off")
  tab.reload()
  tab.click("Start driving")
  wait(5s)
  expect heard().is_empty()
  tab.click("Turn the sound on")
  wait(1s)
  expect heard() == [thump]
}
