// Only a first try counts toward the best.
import random
import test_tabs { BrowserTab, open_tab }
import ./driver {
  drive_home, fair_marks, lock_in_at, meetings, play_light, shared_link, start_driving, text_of,
  wait_for_fog,
}
import ./route { Light }
import ./saves { store_first_try }
import ./seal { seal, write_seal }

with test_tabs

fn has_no_best(tab: BrowserTab) -> Bool {
  tab.stored(:local, "best-total") is none
    and not tab.stored_keys(:unsent).any(key => key.starts_with("total/"))
}

test "a route that has been driven is scored as usual, but can't change the best" {
  set_time_limit(4m)
  tab = start_driving()
  drive_home(tab, fair_marks)
  tab.reload()
  expect text_of(tab, ".notice") == "You've driven route 7 before, so this is a replay."
  tab.click("Start driving")
  drive_home(tab, meetings)
  expect text_of(tab, ".final") == "700 of 700"
  expect text_of(tab, ".standing p") == "Route 7, a replay. Your best is 560."
  tab.click("Challenge a friend")
  copied = tab.copied() else panic("nothing was copied")
  expect copied.starts_with("Wipers and Turn Signal, route 7 (replay)\n🎯🎯🎯🎯🎯🎯🎯 700 of 700\n")
  expect tab.stored(:local, "best-total") == "560" and tab.stored(:unsent, "total/700") is none

  // The next route is a first try again.
  tab.click("Take a new route")
  drive_home(tab, fair_marks)
  expect not text_of(tab, ".standing p").contains("replay")
}

test "a mark that a closed tab locked in makes a replay of the trip in another" {
  set_time_limit(2m)
  (first, second) = (start_driving(), start_driving())
  wait_for_fog()
  lock_in_at(first, 300)
  first.close()
  drive_home(second, meetings)
  expect text_of(second, ".final") == "700 of 700"
  expect text_of(second, ".standing p") == "Route 7, a replay." and has_no_best(second)

  // The replay's other six marks were first ones.
  second.visit("/?route=7")
  expect second.is_visible("Route 7, 7 of 7 lights behind you.")
  second.click("Carry on")
  expect second.stored(:local, "best-total") == "684"
}

test "a trip that was first at six lights is a replay if it's second at the last" {
  set_time_limit(3m)
  (first, second) = (start_driving(), start_driving())
  second.set_frame_rate(5)
  drive_home(first, meetings[..6])
  drive_home(second, meetings)
  lock_in_at(first, meetings[6])
  for label in ["Skip the wait", "Head home"] { first.click(label) }
  expect text_of(first, ".standing p") == "Route 7, a replay." and has_no_best(first)
}

test "a trip whose last mark lost a race with another tab's is a replay" {
  set_time_limit(2m)
  tab = start_driving()
  drive_home(tab, meetings[..6])
  wait_for_fog()
  lock_in_at(tab, meetings[6])
  store_first_try(tab, meetings[..6] + [400], is_heard: false)
  tab.click("Skip the wait")
  expect has_no_best(tab)
  expect tab.stored(:unsent, "first-try/7")
    == `{"marks":[290,417,453,453,345,397,400],"is_finished":false}`
}

test "a replay's summary has the newest best, wherever that's kept" {
  set_time_limit(4m)
  tab = start_driving()
  store_first_try(tab, [300])
  drive_home(tab, meetings[..6])
  play_light(tab, meetings[6])
  (in_slot, in_key) = each((450, 300), (300, 450))
  tab.store(:local, "best-total", "{in_slot}", is_heard: false)
  tab.store(:unsent, "total/{in_key}", "scored", is_heard: false)
  tab.click("Head home")
  expect text_of(tab, ".standing p") == "Route 7, a replay. Your best is 450."
  expect tab.stored(:local, "best-total") == "{in_slot}"
}

// A friend's first try, whose link has no marks if it's an old one.
data Friend { name: Text, marks: List<Int>, has_old_link: Bool }

// One tab's trip, as README.md describes it.
data Driver {
  tab: BrowserTab,
  marks: List<Int> = [],
  is_replay: Bool = false,
  friend: Friend? = none,
}

fn points_on_route_7(marks: [Int]) -> List<Int> {
  List.filled_by(marks.size, i => {
    max(0, 100 - 2 * (100 * (marks[i] - meetings[i]).abs()).ceil_div(meetings[i] - 160))
  })
}

fn total_on_route_7(marks: [Int]) -> Int { points_on_route_7(marks).sum() }

fn race_told_to(driver: Driver, first_marks: [Int]) -> Text {
  friend = driver.friend else return ""
  if driver.is_replay { return "" }
  lights = driver.marks.size
  own = total_on_route_7(first_marks[..lights])
  theirs = total_on_route_7(friend.marks[..lights])
  got = "{friend.name} got {points_on_route_7(friend.marks)[lights - 1]}."
  if own > theirs { return "{got} You lead by {own - theirs}." }
  if own < theirs { "{got} {friend.name} leads by {theirs - own}." } else { "{got} You're level." }
}

fn flag_shown_to(driver: Driver) -> Text {
  friend = driver.friend else return ""
  if driver.is_replay or friend.has_old_link { return "" }
  "{friend.name} {(F64(friend.marks[driver.marks.size - 1]) / 20.0).to_fixed(2)} s"
}

fn beat_of(marks: [Int]) -> Text { points_on_route_7(marks).map(points => "{points}").join("-") }

fn seals_of(marks: [Int]) -> Text {
  Light.all.map(light => write_seal(seal(7, light, marks[Int(light)]))).join("-")
}

fn open_challenge(friend: Friend) {
  marks = if friend.has_old_link { "" } else { "&marks={seals_of(friend.marks)}" }
  open_tab("/?route=7&from={friend.name}&beat={beat_of(friend.marks)}{marks}").close()
}

test "however two tabs play and reload, only the first marks make the best, a race or a link" {
  set_time_limit(10m)
  var rng = random.new(each(1, 2, 3))
  var drivers = [Driver { tab: start_driving() }, Driver { tab: start_driving() }]
  for driver in drivers { driver.tab.set_frame_rate(5) }
  var first_marks = List<Int>(), has_counted = false
  var latest: Friend? = none, challenges = random.new(9)
  while not has_counted {
    if challenges.below(2) == 0 {
      friend = Friend {
        name: "F{challenges.below(100)}",
        marks: List.filled_by(7, i => meetings[i] + 20 - challenges.below(60)),
        has_old_link: challenges.below(4) == 0,
      }

      open_challenge(friend)
      latest = friend
    }

    edit driver = drivers[rng.below(2)]
    (tab, light) = (driver.tab, driver.marks.size)
    if light == 7 or (not first_marks.is_empty() and rng.below(4) == 0) {
      tab.reload()
      expect tab.is_visible("Route 7, {first_marks.size} of 7 lights behind you.")
      tab.click("Carry on")
      driver = Driver { tab, marks: first_marks, friend: latest }
    } else {
      if light > 0 { tab.click("Drive on") }
      mark = meetings[light] - rng.below(40)
      play_light(tab, mark)
      driver.marks.push(mark)
      if light < first_marks.size { driver.is_replay = true } else { first_marks.push(mark) }
    }

    expect text_of(tab, ".total") == "Score {total_on_route_7(driver.marks)}"
    expect text_of(tab, ".race") == race_told_to(driver, first_marks)
    expect text_of(tab, ".flag.friend") == flag_shown_to(driver)
    has_counted = driver.marks.size == 7 and not driver.is_replay
    expect has_no_best(tab) != has_counted
  }

  expect drivers[0].tab.stored(:local, "best-total") == "{total_on_route_7(first_marks)}"

  // Both tabs get home, one of them perhaps with exact marks, and send the same link.
  (beat, seals) = (beat_of(first_marks), seals_of(first_marks))
  for driver in drivers {
    for light in driver.marks.size..7 {
      if light > 0 { driver.tab.click("Drive on") }
      play_light(driver.tab, meetings[light])
    }

    driver.tab.click("Head home")
    expect shared_link(driver.tab) == "/?route=7&beat={beat}&marks={seals}"
  }
}
