// Where a race shows the friend's marks.
import test_tabs { BrowserTab, css, open_tab }
import ./driver {
  anns_link, anns_old_link, fair_marks, lock_in_at, meetings, play_light, shared_link,
  skip_to_summary, store_first_try, text_of, wait_for_fog,
}

with test_tabs

fn start_at(link: Str, browser: Str) -> BrowserTab {
  tab = open_tab(link, browser: browser)
  tab.set_frame_rate(5)
  tab.click("Start driving")
  tab
}

fn flags(tab: BrowserTab) -> Text { text_of(tab, ".flag") }

test "a friend's flag comes with each result and no sooner, and is there after carrying on" {
  set_time_limit(2m)
  ann = open_tab("/?route=7")
  skip_to_summary(ann, fair_marks)
  ann.type("Your name", "Ann")
  bo = start_at(shared_link(ann), "Bo's")
  wait_for_fog()
  expect flags(bo) == ""
  lock_in_at(bo, 280)
  expect flags(bo) == "You 14.00 s"
  bo.click("Skip the wait")
  expect flags(bo) == "You 14.00 s | Together 14.50 s | Ann 15.00 s"
  expect text_of(bo, ".race") == "Ann got 84. You're level."
  track = bo.bounding_box(css(".track"))
  expect bo.bounding_box(css(".flag.friend")).x.is_near(track.x + track.width * 15.0 / 24.0, 0.5)

  bo.click("Drive on")
  expect flags(bo) == ""
  play_light(bo, 400)
  expect flags(bo) == "You 20.00 s | Together 20.85 s | Ann 20.00 s"
  bo.visit("/")
  expect bo.count(css(".flag.friend")) == 0
  bo.click("Carry on")
  expect flags(bo) == "You 20.00 s | Together 20.85 s | Ann 20.00 s"
}

test "a mark that scored 0 has its flag, and so has one at the end of the timeline" {
  set_time_limit(2m)
  sender = open_tab("/?route=7")
  skip_to_summary(sender, [161, 480] + meetings[2..])
  tab = start_at(shared_link(sender), "other")
  for (flag, points) in [("Your friend 8.05 s", 0), ("Your friend 24.00 s", 50)] {
    play_light(tab, 300)
    expect text_of(tab, ".flag.friend") == flag
    expect text_of(tab, ".race").starts_with("Your friend got {points}.")
    tab.click("Drive on")
  }
}

test "a race goes on without a mark that's missing, can't be read or has the wrong points" {
  set_time_limit(2m)
  (link, points, second_flag) = each(
    (anns_old_link, 84, ""),
    (anns_link.replace("01dd", "oops"), 84, "Ann 20.00 s"),
    (anns_link.replace("01dd", "01de"), 84, "Ann 20.00 s"),
    (anns_link.replace("=84-", "=86-"), 86, "Ann 20.00 s"),
  )
  tab = open_tab(link)
  expect text_of(tab, ".notice") == ""
  store_first_try(tab, [280])
  tab.click("Carry on")
  expect flags(tab) == "You 14.00 s | Together 14.50 s"
  expect text_of(tab, ".race").starts_with("Ann got {points}.")

  store_first_try(tab, [280, 400])
  tab.visit("/?route=7")
  tab.click("Carry on")
  expect text_of(tab, ".flag.friend") == second_flag
}

test "a saved challenge races with no flag if it has no marks, or damaged ones" {
  tab = open_tab("/?route=7")
  seals = each("", `,"seals":"x"`, `,"seals":[-1]`, `,"seals":[1,2,3,4,5,6,7]`)
  saved = `{"route":7,"name":"Ann","points":[84,86,62,62,94,96,76]` + seals + "}"
  tab.store(:unsent, "challenge/7", saved)
  store_first_try(tab, [280])
  expect text_of(tab, ".notice, .race") == "Ann scored 560 on route 7."
  tab.click("Carry on")
  expect flags(tab) == "You 14.00 s | Together 14.50 s"
  expect text_of(tab, ".race") == "Ann got 84. You're level."
}
