import test_tabs { BrowserTab }
import ../driver { drive_home, lock_in_at, meetings, play_light, start_driving, wait_for_fog }
import ../saves { store_first_try }

with test_tabs

fn saved_in(tab: BrowserTab) -> Text { tab.stored(:unsent, "first-try/7") else "nothing" }

test "a mark is remembered as it's locked in, and no later one replaces it" {
  set_time_limit(2m)
  tab = start_driving()
  wait_for_fog()
  tab.type("Your mark", "300")
  expect saved_in(tab) == "nothing"
  second = start_driving()
  tab.click("Lock it in")
  expect saved_in(tab) == `{"marks":[300],"is_finished":false}`

  drive_home(second, meetings[..2])
  expect saved_in(tab) == `{"marks":[300,417],"is_finished":false}`
}

test "a first try is finished once it has counted, and not before" {
  set_time_limit(2m)
  tab = start_driving()
  drive_home(tab, meetings[..6])
  wait_for_fog()
  lock_in_at(tab, 161)
  expect saved_in(tab) == `{"marks":[290,417,453,453,345,397,161],"is_finished":false}`
  tab.click("Skip the wait")
  expect saved_in(tab) == `{"marks":[290,417,453,453,345,397,161],"is_finished":true}`
}

test "a mark that couldn't be saved is saved with the next one" {
  set_time_limit(2m)
  tab = start_driving()
  tab.set_storage_full(true)
  drive_home(tab, [300])
  expect saved_in(tab) == "nothing"
  tab.set_storage_full(false)
  play_light(tab, 400)
  expect saved_in(tab) == `{"marks":[300,400],"is_finished":false}`
}

test "a new mark replaces damaged ones, and leaves another route's alone" {
  tab = start_driving()
  store_first_try(tab, [200], route: 70)
  tab.store(:unsent, "first-try/7", `{"marks":[290,4`)
  play_light(tab, 300)
  expect saved_in(tab) == `{"marks":[300],"is_finished":false}`
  expect tab.stored(:unsent, "first-try/70") == `{"marks":[200],"is_finished":false}`
}
