// The best total: when a trip counts toward it, and what it outlasts.
import test_tabs { open_blank_tab, wait }
import ./driver {
  drive_home, leave_light, lock_in_at, meetings, play_light, start_driving, text_of, wait_for_fog,
}

with test_tabs

// These miss every light but the last, and get 100 points.
const poor_marks = [161, 161, 161, 161, 161, 161, 431]

const route_1_meetings = [298, 374, 264, 400, 327, 401, 418]

test "a better trip sets the best total, and a new route then starts from nothing" {
  set_time_limit(2m)
  tab = start_driving()
  tab.store(:local, "best-total", "650")
  drive_home(tab, meetings)
  expect text_of(tab, ".final") == "700 of 700"
  expect text_of(tab, ".standing p") == "Route 7. That beats your best of 650."
  expect tab.stored(:local, "best-total") == "700"
  tab.click("Take a new route")
  expect text_of(tab, ".total") == "Score 0" and text_of(tab, ".street text") == "Alder Street"
  expect tab.address() == "/"
  play_light(tab, 290)
  expect text_of(tab, ".flag.meeting").starts_with("Together ")
  expect text_of(tab, ".flag.meeting") != "Together 14.50 s"
}

test "a worse trip leaves the best total alone, even if another tab set it on the way" {
  set_time_limit(2m)
  tab = start_driving()
  tab.store(:local, "best-total", "650")
  drive_home(tab, poor_marks)
  expect text_of(tab, ".final") == "100 of 700"
  expect text_of(tab, ".standing p") == "Route 7. Your best is 650."
  expect tab.stored(:local, "best-total") == "650"
}

test "a saved best that no trip could have scored counts as none, and is replaced" {
  set_time_limit(5m)
  tab = open_blank_tab()
  damaged = each("701", "-1", `{"best":6`)
  tab.store(:local, "best-total", damaged)
  tab.visit("/?route=7")
  tab.store(:unsent, "total/{damaged}", "scored")
  tab.click("Start driving")
  drive_home(tab, poor_marks)
  expect text_of(tab, ".standing p") == "Route 7. This was your first drive home."
  expect tab.stored(:local, "best-total") == "100"
}

test "a best that was saved while this tab was frozen is kept, and is the one that's shown" {
  set_time_limit(2m)
  tab = start_driving()
  tab.store(:local, "best-total", "50")
  tab.store(:local, "best-total", "700", is_heard: false)
  drive_home(tab, poor_marks)
  expect text_of(tab, ".standing p") == "Route 7. Your best is 700."
  expect tab.stored(:local, "best-total") == "700"
}

test "of two tabs that reach the last light together, the second home can't lower the best" {
  set_time_limit(4m)
  (first, second) = (start_driving(link: "/?route=1"), start_driving())
  for tab in [first, second] { tab.set_frame_rate(5) }
  for i in 0..7 {
    wait_for_fog()
    expect first.stored(:local, "best-total") is none
    for (tab, mark) in [(first, route_1_meetings[i]), (second, poor_marks[i])] {
      lock_in_at(tab, mark)
      tab.click("Skip the wait")
      if i < 6 { tab.click("Drive on") }
    }
  }

  for tab in [first, second] { tab.click("Head home") }
  expect text_of(first, ".standing p") == "Route 1. This was your first drive home."
  expect text_of(second, ".standing p") == "Route 7. Your best is 700."
  expect first.stored(:local, "best-total") == "700"
}

test "a trip still ends in its summary when the browser can't save the total" {
  set_time_limit(2m)
  tab = start_driving()
  tab.store(:local, "best-total", "50")
  tab.set_storage_full(true)
  drive_home(tab, poor_marks)
  expect text_of(tab, ".final") == "100 of 700" and tab.stored(:local, "best-total") == "50"
}

test "a trip counts toward the best even if the player never heads home" {
  set_time_limit(2m)
  tab = start_driving()
  drive_home(tab, meetings[..6])
  play_light(tab, meetings[6])
  expect text_of(tab, ".total") == "Score 700"
  tab.reload()
  expect tab.stored(:local, "best-total") == "700"
}

test "a trip whose last wait is sat through is counted as the light turns green, and only once" {
  set_time_limit(2m)
  tab = start_driving()
  drive_home(tab, meetings[..6])
  wait_for_fog()
  lock_in_at(tab, meetings[6])
  wait(13s)
  expect tab.stored(:local, "best-total") is none
  wait(2s)
  expect tab.stored(:local, "best-total") == "700"
  tab.click("Head home")
  expect text_of(tab, ".standing p") == "Route 7. This was your first drive home."
}

test "a best outlasts whatever then happens to the local storage" {
  set_time_limit(6m)
  tab = start_driving(link: "/?route=1")
  drive_home(tab, route_1_meetings)
  wait(1s)

  // A killed browser can undo the save, a tab that finishes at the same moment can write a lower
  // total over it, and its text can be damaged.
  left: Text? = each(none, "650", "7000")
  tab.store(:local, "best-total", left, is_heard: false)
  tab.visit("/?route=7")
  tab.click("Start driving")
  drive_home(tab, poor_marks)
  expect text_of(tab, ".standing p") == "Route 7. Your best is 700."
  expect tab.stored(:local, "best-total") == "700"
}

test "the help, the sound switch and a hidden tab cost neither the trip nor the best" {
  set_time_limit(3m)
  tab = start_driving()
  tab.set_frame_rate(5)
  tab.store(:local, "best-total", "650")
  for mark in poor_marks {
    play_light(tab, mark)
    for key in ["m", "?", "escape"] { tab.press(key) }
    tab.hide()
    wait(1m)
    tab.show()
    leave_light(tab)
  }

  expect text_of(tab, ".final") == "100 of 700"
  expect text_of(tab, ".standing p") == "Route 7. Your best is 650."
}
