// What the title screen offers, and carrying on.
import test_tabs { open_tab }
import ./driver {
  anns_link, dees_link, drive_home, fair_marks, lock_in_at, play_light, start_driving, text_at,
  text_of, wait_for_fog,
}
import ./saves { store_first_try }

with test_tabs

const ordinary = "Seven red lights between you and home"

// The parts of the title screen that say what's offered.
const offered = ".panel .notice, .panel h2"

test "a trip survives a reload in the wait, and a new route erases none of it" {
  set_time_limit(3m)
  tab = start_driving()
  drive_home(tab, fair_marks[..1])
  wait_for_fog()
  lock_in_at(tab, 400)
  tab.reload()
  expect text_of(tab, offered) == "Route 7, 2 of 7 lights behind you."
  expect text_of(tab, ".buttons button") == "Take a new route | Carry on"
  expect text_of(tab, ".primary") == "Carry on"

  tab.click("Carry on")
  expect text_of(tab, ".street text") == "Canal Road" and text_of(tab, ".points") == "86 points"
  expect text_of(tab, ".flag") == "You 20.00 s | Together 20.85 s"
  expect text_of(tab, "li[data-grade]") == "Alder Street 84 | Canal Road 86"
  expect text_of(tab, ".total") == "Score 170"
  tab.click("Drive on")
  expect text_of(tab, ".street text") == "Foundry Lane" and tab.is_visible("Watch and listen")

  wait_for_fog()
  tab.type("Your mark", "400")
  tab.visit("/")
  expect text_of(tab, offered) == "Route 7, 2 of 7 lights behind you."
  tab.click("Take a new route")
  expect text_of(tab, ".street text") == "Alder Street" and text_of(tab, ".total") == "Score 0"
  expect text_at("/", offered) == "Route 7, 2 of 7 lights behind you."
  play_light(tab, 300)
  route = tab.stored(:unsent, "first-try/latest") else panic("no route is the latest")
  expect route != "7" and text_at("/", offered) == "Route {route}, 1 of 7 lights behind you."
  expect text_at("/?route=7", offered) == "Route 7, 2 of 7 lights behind you."
  expect text_at("/?route=8", offered) == ordinary
  expect text_at("/?route=7.", offered)
    == "That link doesn't name a route. | Route {route}, 1 of 7 lights behind you."
}

test "carrying on at the seventh light counts the trip, which isn't offered again" {
  set_time_limit(3m)
  tab = start_driving()
  drive_home(tab, fair_marks[..6])
  wait_for_fog()
  lock_in_at(tab, fair_marks[6])
  tab.reload()
  expect text_of(tab, offered) == "Route 7, 7 of 7 lights behind you."
  expect tab.stored(:local, "best-total") is none
  tab.click("Carry on")
  expect text_of(tab, ".street text") == "Orchard Hill" and text_of(tab, ".points") == "76 points"
  expect tab.stored(:local, "best-total") == "560"
  tab.click("Head home")
  expect text_of(tab, ".final") == "560 of 700"
  expect text_of(tab, ".standing p") == "Route 7. This was your first drive home."
  expect text_at("/", offered) == ordinary
  expect text_at("/?route=7.", offered) == "That link doesn't name a route. | {ordinary}"
}

test "a trip that's carried on to the end counts toward the best" {
  set_time_limit(2m)
  tab = open_tab("/")
  tab.set_frame_rate(5)
  store_first_try(tab, fair_marks[..6])
  for label in ["Carry on", "Drive on"] { tab.click(label) }
  play_light(tab, 400)
  expect tab.stored(:local, "best-total") == "560"
}

test "a mark that isn't a first one doesn't make its route the latest" {
  tab = start_driving()
  store_first_try(tab, [300])
  store_first_try(tab, [300], route: 8)
  play_light(tab, 290)
  expect text_at("/", offered) == "Route 8, 1 of 7 lights behind you."
}

test "the title screen follows other tabs, and carries on from marks that it never heard of" {
  tab = open_tab("/?route=7")
  expect text_of(tab, offered) == ordinary
  store_first_try(tab, [300])
  expect text_of(tab, offered) == "Route 7, 1 of 7 lights behind you."
  store_first_try(tab, [300, 400], is_heard: false)
  tab.click("Carry on")
  expect text_of(tab, ".total") == "Score 170"
}

test "a try that has been finished unheard isn't carried on" {
  tab = open_tab("/?route=7")
  store_first_try(tab, [300])
  store_first_try(tab, fair_marks, is_finished: true, is_heard: false)
  tab.click("Carry on")
  expect text_of(tab, offered) == "You've driven route 7 before, so this is a replay. | {ordinary}"
}

test "what's damaged is never offered, and the other routes still are" {
  tab = open_tab("/")
  store_first_try(tab, [300], route: 8)
  store_first_try(tab, [300, 9000])
  expect text_at("/", offered) == ordinary and text_at("/?route=7", offered) == ordinary
  tab.store(:unsent, "first-try/latest", "8x")
  expect text_at("/", offered) == ordinary
  expect text_at("/?route=8", offered) == "Route 8, 1 of 7 lights behind you."
}

test "a first try that can't be counted while the storage is full is offered until it can" {
  set_time_limit(2m)
  tab = open_tab("/?route=7")
  store_first_try(tab, fair_marks)
  tab.set_storage_full(true)
  for label in ["Carry on", "Head home"] { tab.click(label) }
  expect text_of(tab, ".final") == "560 of 700" and tab.stored(:local, "best-total") is none
  tab.set_storage_full(false)
  tab.reload()
  tab.click("Carry on")
  expect tab.stored(:local, "best-total") == "560"
}

test "both of the offer's buttons work by keys" {
  tab = open_tab("/?route=7")
  store_first_try(tab, [300])
  tab.reload()
  tab.press("enter")
  expect text_of(tab, ".points") == "84 points"
  tab.press("enter")
  expect text_of(tab, ".street text") == "Canal Road"

  tab.reload()
  for key in ["shift+tab", "enter"] { tab.press(key) }
  expect text_of(tab, ".street text") == "Alder Street" and tab.address() == "/"
  wait_for_fog()
  for key in ["right", "enter"] { tab.press(key) }
  expect tab.is_visible("Wait for it…")
}

test "a link to another route comes before the try that's under way, which is still offered" {
  tab = start_driving(link: anns_link)
  wait_for_fog()
  lock_in_at(tab, 280)
  tab.visit(dees_link)
  expect text_of(tab, ".race, .buttons button") == "Dee scored 558 on route 4242. | Start driving"
  tab.visit("/")
  expect text_of(tab, ".race, .panel h2")
    == "Ann scored 560 on route 7. | Route 7, 1 of 7 lights behind you."
}

test "the focus stays where it is when another tab only makes the trip a replay" {
  tab = open_tab("/?route=7")
  tab.focus("How to play")
  store_first_try(tab, fair_marks, is_finished: true)
  expect text_of(tab, ".notice") == "You've driven route 7 before, so this is a replay."
  expect tab.is_focused("How to play")
}
