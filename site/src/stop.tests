import ./samples { round_meeting_at }

// The meeting is at 15 seconds, which is 7 after the fog.
fn fogged_stop() -> Stop {
  var stop = Stop(round_meeting_at(300))
  stop.advance(10_500)
  stop
}

test "the fog comes when the preview ends, and stops the clock" {
  var stop = Stop(round_meeting_at(300))
  stop.advance(10_499)
  expect stop.phase == :watching and stop.tick() == 159
  stop.advance(5000)
  expect stop.phase == :marking and stop.tick() == 160
  stop.advance(60_000)
  expect stop.phase == :marking and stop.tick() == 160
}

test "there's no marking before the fog, and no locking in without a mark" {
  var stop = Stop(round_meeting_at(300))
  stop.place_mark(300)
  stop.advance(10_500)
  stop.lock_in()
  expect stop.phase == :marking and stop.mark is none
}

test "a mark that's outside the fog goes to its nearest edge" {
  var stop = fogged_stop()
  stop.place_mark(-5)
  expect stop.mark == 161
  stop.place_mark(900)
  expect stop.mark == 480
}

test "the result comes at the meeting, wherever the mark is" {
  var stop = fogged_stop()
  stop.place_mark(265)
  stop.lock_in()
  stop.advance(6999)
  expect stop.guess() is none
  stop.advance(1)
  expect stop.guess()?.points() == 50
}

test "watching again goes back to the start, and keeps the mark" {
  var stop = fogged_stop()
  stop.place_mark(265)
  stop.watch_again()
  expect stop.phase == :watching and stop.clock_ms == -2500 and stop.mark == 265
}

test "the wait can be skipped, but only once a mark is locked in" {
  var stop = fogged_stop()
  stop.place_mark(265)
  stop.skip_wait()
  expect stop.phase == :marking
  stop.lock_in()
  stop.skip_wait()
  expect stop.phase == :revealed and stop.tick() == 300
}
