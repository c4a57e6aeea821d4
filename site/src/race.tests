import test_tabs { css, open_blank_tab, open_tab, wait }
import ./driver {
  anns_link, bos_link, dees_link, drive_home, eves_marks, fair_marks, leave_light, lock_in_at,
  meetings, open_game, play_light, race_home, route_7, shared_link, skip_to_summary, start_driving,
  text_of, wait_for_fog,
}
import ./saves { store_first_try }

with test_tabs

test "the example in README.md goes as it says" {
  tab = open_game(link: anns_link)
  expect tab.is_visible("Ann scored 560 on route 7.")
  tab.click("Start driving")
  wait_for_fog()
  for key in ["shift+left", "shift+left", "enter"] { tab.press(key) }
  wait(7s)
  expect text_of(tab, ".flag") == "You 14.00 s | Together 14.50 s | Ann 15.00 s"
  expect text_of(tab, ".points, .race") == "84 points | Ann got 84. You're level."
}

test "a race is told light by light, carried on without its link, and left for a new route" {
  set_time_limit(3m)
  tab = start_driving(link: anns_link)
  expect race_home(tab, [290, 380, 360])
    == ["Ann got 84. You lead by 16.", "Ann got 86. You're level.", "Ann got 62. Ann leads by 26."]

  tab.visit("/")
  expect text_of(tab, ".race, .panel h2")
    == "Ann scored 560 on route 7. | Route 7, 3 of 7 lights behind you."
  tab.click("Carry on")
  expect text_of(tab, ".race") == "Ann got 62. Ann leads by 26."
  tab.click("Drive on")
  expect race_home(tab, meetings[3..]).last() == "Ann got 76. You lead by 46."
  expect text_of(tab, ".race") == "You win, 606 to 560."
  expect text_of(tab, "thead th:last-child") == "Ann"
  expect text_of(tab, ".theirs") == "84 | 86 | 62 | 62 | 94 | 96 | 76"
  expect tab.stored(:local, "best-total") == "606"
  tab.type("Your name", "Bo")
  expect shared_link(tab) == bos_link

  tab.click("Take a new route")
  expect race_home(tab, [300]) == [""]
  expect text_of(open_tab("/?route=7"), ".race") == "Ann scored 560 on route 7."
}

test "a trip keeps its challenge when another tab opens another" {
  set_time_limit(3m)

  // The trip's challenge is in its own link, or else is only the saved one.
  link = "/?route=7&beat=100-100-100-100-100-60-0"
  expect text_of(open_tab(link), ".race") == "Your friend scored 560 on route 7."
  tab = start_driving(link: if each(true, false) { link } else { "/?route=7" })
  open_tab(anns_link).close()
  expect race_home(tab, fair_marks)[0] == "Your friend got 100. Your friend leads by 16."
  expect text_of(tab, ".race") == "It's a tie, at 560."
  expect text_of(tab, "thead th:last-child") == "Your friend"
  tab.visit("/?route=7")
  expect text_of(tab, ".race") == "Ann scored 560 on route 7."
}

test "a lost race has the friend's total first, and each row keeps their points when it's sorted" {
  tab = open_tab(bos_link)
  skip_to_summary(tab, fair_marks)
  expect text_of(tab, ".race") == "Bo wins, 606 to 560."
  tab.click(css("th button", text: "Bo"))
  expect text_of(tab, ".theirs") == "36 | 70 | 100 | 100 | 100 | 100 | 100"
  expect text_of(tab, ".scored") == "62 | 86 | 84 | 62 | 94 | 96 | 76"
}

test "a trip's race ends as it becomes a replay" {
  set_time_limit(2m)
  tab = start_driving(link: anns_link)
  expect race_home(tab, meetings[..1]) == ["Ann got 84. You lead by 16."]
  store_first_try(tab, [290, 400])
  expect race_home(tab, meetings[1..]).all(said => said == "")
  expect not text_of(tab, ".page").contains("Ann") and text_of(tab, ".theirs") == ""
}

test "a link with no good challenge deals its route with no race" {
  tab = start_driving(
    link: "/?route=7{each("", "&from=Ann", "&from=Ann&beat=84-86-62-62-94-96-7")}"
  )
  play_light(tab, 300)
  expect text_of(tab, ".flag.meeting") == "Together 14.50 s" and text_of(tab, ".race") == ""
}

test "a new route from the title screen leaves the challenge behind" {
  tab = open_tab(anns_link)
  store_first_try(tab, [300])
  tab.click("Take a new route")
  expect race_home(tab, [300]) == [""]
}

test "with storage full, a link's race can still be driven" {
  set_time_limit(2m)
  tab = open_blank_tab()
  tab.set_storage_full(true)
  tab.visit(bos_link)
  tab.click("Start driving")
  expect race_home(tab, fair_marks)[0] == "Bo got 100. Bo leads by 16."
  expect text_of(tab, ".race") == "Bo wins, 606 to 560." and tab.stored_keys(:unsent).is_empty()
}

test "two challenges look alike until the result of the first light at which they differ" {
  set_time_limit(2m)
  other_link = anns_link.replace("86-62", "48-100")
  tabs = [start_driving(link: anns_link), start_driving(link: other_link, browser: "other")]
  for light in 0..2 {
    wait_for_fog()
    expect text_of(tabs[0], ".page") == text_of(tabs[1], ".page")
    for tab in tabs { lock_in_at(tab, 400) }
    expect text_of(tabs[0], ".page") == text_of(tabs[1], ".page")
    for tab in tabs { tab.click("Skip the wait") }
    expect (text_of(tabs[0], ".page") == text_of(tabs[1], ".page")) == (light == 0)
    for tab in tabs { tab.click("Drive on") }
  }
}

test "a race is won, answered, and seen again from a damaged link" {
  set_time_limit(3m)
  tab = start_driving(link: dees_link)
  play_light(tab, eves_marks[0])
  expect text_of(tab, ".flag.friend, .race") == "Dee 15.00 s | Dee got 80. You're level."
  leave_light(tab)
  drive_home(tab, eves_marks[1..6])
  play_light(tab, eves_marks[6])
  expect text_of(tab, ".flag.friend, .race") == "Dee 24.00 s | Dee got 52. You lead by 50."
  leave_light(tab)
  expect text_of(tab, ".race") == "You win, 608 to 558."

  tab.type("Your name", "Eve")
  expect shared_link(tab)
    == "/?route=4242&from=Eve&beat=80-90-82-100-82-90-84&marks=0d67-9e68-2e83-b95f-2420-1c35-26be"

  tab.visit("/?route=4242&from=Zed&beat=1")
  expect tab.texts(css(".message p, .message h2")) == [
    "That link's challenge is damaged.",
    "Dee scored 558 on route 4242.",
    "Driving route 4242 again would be a replay.",
    "You're both home",
  ]
  tab.click("See who won")
  expect text_of(tab, ".standing p") == "You win, 608 to 558. | Route 4242. Your best is 608."
}

test "a trip sets off with its link's newest challenge, and a random route with none" {
  tab = open_game(link: each(route_7, "/"))

  // This tab hears of neither.
  saved = `{"route":7,"name":"Ann","points":[84,86,62,62,94,96,76]}`
  tab.store(:unsent, "challenge/7", saved, is_heard: false)
  is_linked = tab.address() == route_7
  if not is_linked { store_first_try(tab, [300], is_heard: false) }

  tab.click("Start driving")
  expect race_home(tab, [280]) == [if is_linked { "Ann got 84. You're level." } else { "" }]
}
