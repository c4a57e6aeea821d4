// "See who won", for a player who has already finished a first try.
import test_tabs { open_tab }
import ./driver {
  anns_link, bos_link, fair_marks, meetings, race_home, shared_link, skip_to_summary, start_driving,
  text_of,
}
import ./saves { snapshot, store_first_try }

with test_tabs

test "a friend's answer is raced against the first try, before and after a replay" {
  set_time_limit(3m)
  tab = start_driving()
  expect race_home(tab, fair_marks).all(said => said == "")
  tab.type("Your name", " Ann ")

  tab.visit(bos_link)
  expect text_of(tab, ".race") == "Bo scored 606 on route 7."
  expect text_of(tab, ".buttons button") == "Start driving | See who won"
  expect text_of(tab, ".primary") == "See who won"
  tab.click("See who won")
  expect text_of(tab, ".final") == "560 of 700"
  expect text_of(tab, ".standing p") == "Bo wins, 606 to 560. | Route 7. Your best is 560."
  expect text_of(tab, ".theirs") == "100 | 70 | 36 | 100 | 100 | 100 | 100"
  expect tab.value("Your name") == "Ann" and shared_link(tab) == anns_link
  expect (tab.copied() else "").starts_with(
    "Wipers and Turn Signal, route 7\n🟡🟢🟡🟡🟢🟢🟡 560 of 700\n"
  )

  tab.visit("/?route=7")
  tab.click("Start driving")
  expect race_home(tab, meetings).all(said => said == "")
  expect text_of(tab, ".final") == "700 of 700" and not text_of(tab, ".page").contains("Bo")
  expect text_of(tab, ".standing p") == "Route 7, a replay. Your best is 560."
  expect shared_link(tab) == anns_link
  expect (tab.copied() else "").starts_with("Wipers and Turn Signal, route 7 (replay)\n")

  tab.visit("/?route=7")
  tab.click("See who won")
  expect text_of(tab, ".race") == "Bo wins, 606 to 560."
}

test "seeing who won saves nothing, and gives the best as it is, if there is one" {
  (best, standing): (Text?, Text) = each(
    (none, "Route 7."),
    ("300", "Route 7. Your best is 300."),
    ("650", "Route 7. Your best is 650."),
  )
  tab = open_tab(bos_link)
  store_first_try(tab, fair_marks, is_finished: true)
  tab.store(:local, "best-total", best, is_heard: false)
  before = snapshot(tab)
  tab.click("See who won")
  expect text_of(tab, ".standing p:last-child") == standing and snapshot(tab) == before
}

test "there's a winner to see only with both a finished first try and a challenge" {
  tab = open_tab("/?route=7")
  store_first_try(tab, fair_marks, is_finished: true)
  expect text_of(tab, ".buttons button") == "Start driving"
  expect text_of(tab, ".notice") == "You've driven route 7 before, so this is a replay."
  _ = open_tab(bos_link)
  expect text_of(tab, ".primary") == "See who won"
  expect text_of(tab, ".notice") == "Driving route 7 again would be a replay."
  store_first_try(tab, fair_marks)
  expect text_of(tab, ".buttons button") == "Take a new route | Carry on"

  // This tab doesn't hear that the first try has gone.
  store_first_try(tab, fair_marks, is_finished: true)
  tab.store(:unsent, "first-try/7", none, is_heard: false)
  tab.click("See who won")
  expect text_of(tab, ".buttons button") == "Start driving"
}

test "both buttons work by keys, and the trip after the summary is an ordinary one" {
  set_time_limit(2m)
  tab = open_tab(bos_link)
  skip_to_summary(tab, fair_marks)
  tab.reload()
  for key in ["shift+tab", "enter"] { tab.press(key) }
  expect tab.is_visible("Watch and listen")

  tab.reload()
  for key in ["enter", "enter"] { tab.press(key) }
  expect text_of(tab, ".race") == "Bo wins, 606 to 560."
  for key in ["tab", "tab", "tab", "enter"] { tab.press(key) }
  expect race_home(tab, [161; 7]).all(said => said == "")
  expect text_of(tab, ".race") == "" and not text_of(tab, ".standing p").contains("Route 7.")
}

test "opening your own link replaces a friend's challenge, and opening theirs brings it back" {
  tab = open_tab(bos_link)
  skip_to_summary(tab, fair_marks)
  for (link, dare) in [(shared_link(tab), "Your friend scored 560"), (bos_link, "Bo scored 606")] {
    for address in [link, "/?route=7"] { tab.visit(address) }
    expect text_of(tab, ".race") == "{dare} on route 7."
  }
}
