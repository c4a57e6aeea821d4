// Where a race shows the friend's marks.
import test_tabs { BrowserTab, css, open_tab }
import ./driver {
  anns_link, anns_old_link, attribute_of, drive_home, fair_marks, leave_light, lock_in_at, meetings,
  play_light, shared_link, skip_to_summary, start_driving, text_of, wait_for_fog,
}
import ./saves { store_first_try }

with test_tabs

fn flags(tab: BrowserTab) -> Text { text_of(tab, ".flag") }

// The tick of the friend's line in each of the summary's pictures. The table's first row is empty.
fn lines(tab: BrowserTab) -> Text {
  ticks = List.filled_by(7, row => {
    line = "tbody tr:nth-child({row + 2}) line.friend"
    if tab.count(css(line)) == 0 { return "-" }
    expect attribute_of(tab, line, "x1") == attribute_of(tab, line, "x2")
    attribute_of(tab, line, "x1")
  })

  ticks.join(" ")
}

fn key_of(tab: BrowserTab) -> Text { text_of(tab, ".key span") }

test "a friend's flag comes with each result and no sooner, and is there after carrying on" {
  set_time_limit(2m)
  ann = open_tab("/?route=7")
  skip_to_summary(ann, fair_marks)
  ann.type("Your name", "Ann")
  bo = start_driving(link: shared_link(ann), browser: "Bo's")
  wait_for_fog()
  expect flags(bo) == ""
  lock_in_at(bo, 280)
  expect flags(bo) == "You 14.00 s"
  bo.click("Skip the wait")
  expect flags(bo) == "You 14.00 s | Together 14.50 s | Ann 15.00 s"
  expect text_of(bo, ".race") == "Ann got 84. You're level."
  track = bo.bounding_box(css(".track"))
  expect bo.bounding_box(css(".flag.friend")).x.is_near(track.x + track.width * 15.0 / 24.0, 0.5)

  bo.click("Drive on")
  expect flags(bo) == ""
  play_light(bo, 400)
  expect flags(bo) == "You 20.00 s | Together 20.85 s | Ann 20.00 s"
  bo.visit("/")
  expect bo.count(css(".flag.friend")) == 0
  bo.click("Carry on")
  expect flags(bo) == "You 20.00 s | Together 20.85 s | Ann 20.00 s"
}

test "a mark that scored 0 has its flag, and so has one at the end of the timeline" {
  set_time_limit(2m)
  sender = open_tab("/?route=7")
  skip_to_summary(sender, [161, 480] + meetings[2..])
  tab = start_driving(link: shared_link(sender), browser: "other")
  for (flag, points) in [("Your friend 8.05 s", 0), ("Your friend 24.00 s", 50)] {
    play_light(tab, 300)
    expect text_of(tab, ".flag.friend") == flag
    expect text_of(tab, ".race").starts_with("Your friend got {points}.")
    tab.click("Drive on")
  }
}

test "a race goes on without a mark that's missing, can't be read or has the wrong points" {
  set_time_limit(2m)
  (link, points, second_flag) = each(
    (anns_old_link, 84, ""),
    (anns_link.replace("01dd", "oops"), 84, "Ann 20.00 s"),
    (anns_link.replace("01dd", "01de"), 84, "Ann 20.00 s"),
    (anns_link.replace("=84-", "=86-"), 86, "Ann 20.00 s"),
  )
  tab = open_tab(link)
  expect text_of(tab, ".notice") == ""
  store_first_try(tab, [280])
  tab.click("Carry on")
  expect flags(tab) == "You 14.00 s | Together 14.50 s"
  expect text_of(tab, ".race").starts_with("Ann got {points}.")

  store_first_try(tab, [280, 400])
  tab.visit("/?route=7")
  tab.click("Carry on")
  expect text_of(tab, ".flag.friend") == second_flag
}

test "a saved challenge races with no flag if it has no marks, or damaged ones" {
  tab = open_tab("/?route=7")
  seals = each("", `,"seals":"x"`, `,"seals":[-1]`, `,"seals":[1,2,3,4,5,6,7]`)
  saved = `{"route":7,"name":"Ann","points":[84,86,62,62,94,96,76]` + seals + "}"
  tab.store(:unsent, "challenge/7", saved)
  store_first_try(tab, [280])
  expect text_of(tab, ".notice, .race") == "Ann scored 560 on route 7."
  tab.click("Carry on")
  expect flags(tab) == "You 14.00 s | Together 14.50 s"
  expect text_of(tab, ".race") == "Ann got 84. You're level."
}

test "a summary has the friend's first marks, and a replay shows none and sends the first try's" {
  set_time_limit(4m)
  ann = open_tab("/?route=7")
  skip_to_summary(ann, fair_marks)
  expect lines(ann) == "- - - - - - -" and key_of(ann) == "Together | Your mark"
  ann.type("Your name", "Ann")

  bo = start_driving(link: shared_link(ann), browser: "Bo's")
  drive_home(bo, [280, 400, 360, 480, 320, 420, 440])
  expect text_of(bo, ".race") == "Ann wins, 560 to 530."
  expect lines(bo) == "300 400 400 400 340 400 400" and key_of(bo) == "Together | Your mark | Ann"
  expect attribute_of(bo, "tbody tr:nth-child(2) svg", "aria-label")
    == "Together at 14.50 s, and marked at 14.00 s. Ann marked 15.00 s"
  bo.type("Your name", "Bo")

  ann.visit(shared_link(bo))
  bo.close()
  expect text_of(ann, ".race, .notice")
    == "Bo scored 530 on route 7. | Driving route 7 again would be a replay."
  ann.click("See who won")
  expect text_of(ann, ".race") == "You win, 560 to 530."
  expect lines(ann) == "280 400 360 480 320 420 440" and key_of(ann) == "Together | Your mark | Bo"

  // A row keeps its own line when the table is sorted, here by 62, 62, 76, 84, 86, 94 and 96.
  ann.click(css("th button", text: "Points"))
  expect lines(ann) == "360 480 440 280 400 320 420"

  ann.reload()
  ann.set_frame_rate(5)
  ann.click("Start driving")
  for _ in 0..7 {
    play_light(ann, 200)
    expect ann.count(css(".flag")) == 2
    leave_light(ann)
  }

  expect lines(ann) == "- - - - - - -" and key_of(ann) == "Together | Your mark"
  cy = start_driving(link: shared_link(ann), browser: "Cy's")
  play_light(cy, 280)
  expect text_of(cy, ".flag.friend") == "Ann 15.00 s"
}

test "an older link that replaces a challenge keeps none of its marks, even with the same points" {
  set_time_limit(2m)
  tab = open_tab(anns_link)
  for link in [anns_old_link.replace("Ann", "Cy"), "/?route=7"] {
    tab.visit(link)
    expect text_of(tab, ".notice, .race") == "Cy scored 560 on route 7."
  }

  tab.set_frame_rate(5)
  tab.click("Start driving")
  play_light(tab, 280)
  expect text_of(tab, ".race") == "Cy got 84. You're level."
  expect flags(tab) == "You 14.00 s | Together 14.50 s"
  tab.click("Drive on")
  drive_home(tab, meetings[1..])
  expect text_of(tab, ".theirs") == "84 | 86 | 62 | 62 | 94 | 96 | 76"
  expect lines(tab) == "- - - - - - -" and key_of(tab) == "Together | Your mark"
}

test "a link that was cut short has lines for the marks that are left" {
  tab = open_tab(anns_link[..anns_link.size - 6])
  skip_to_summary(tab, meetings)
  expect lines(tab) == "300 400 400 400 340 - -" and key_of(tab) == "Together | Your mark | Ann"
}
