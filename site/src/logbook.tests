import test_tabs { BrowserTab, TabStorageArea, css, open_tab }
import ./driver {
  anns_link, drive_home, lock_in_at, meetings, play_light, start_driving, text_of, wait_for_fog,
}
import ./saves { store_first_try }

with test_tabs

fn saved_in(tab: BrowserTab) -> Text { tab.stored(:unsent, "first-try/7") else "nothing" }

test "a mark is remembered as it's locked in, and no later one replaces it" {
  set_time_limit(2m)
  tab = start_driving()
  wait_for_fog()
  tab.type("Your mark", "300")
  expect saved_in(tab) == "nothing"
  second = start_driving()
  tab.click("Lock it in")
  expect saved_in(tab) == `{"marks":[300],"is_finished":false}`

  drive_home(second, meetings[..2])
  expect saved_in(tab) == `{"marks":[300,417],"is_finished":false}`
}

test "a first try is finished once it has counted, and not before" {
  set_time_limit(2m)
  tab = start_driving()
  drive_home(tab, meetings[..6])
  wait_for_fog()
  lock_in_at(tab, 161)
  expect saved_in(tab) == `{"marks":[290,417,453,453,345,397,161],"is_finished":false}`
  tab.click("Skip the wait")
  expect saved_in(tab) == `{"marks":[290,417,453,453,345,397,161],"is_finished":true}`
}

test "a mark that couldn't be saved is saved with the next one" {
  set_time_limit(2m)
  tab = start_driving()
  tab.set_storage_full(true)
  drive_home(tab, [300])
  expect saved_in(tab) == "nothing"
  tab.set_storage_full(false)
  play_light(tab, 400)
  expect saved_in(tab) == `{"marks":[300,400],"is_finished":false}`
}

test "a new mark replaces damaged ones, and leaves another route's alone" {
  tab = start_driving()
  store_first_try(tab, [200], route: 70)
  tab.store(:unsent, "first-try/7", `{"marks":[290,4`)
  play_light(tab, 300)
  expect saved_in(tab) == `{"marks":[300],"is_finished":false}`
  expect tab.stored(:unsent, "first-try/70") == `{"marks":[200],"is_finished":false}`
}

test "a saved challenge's seals that can't be read are left out, and the others are kept" {
  (saved, seals): (Text, [Seal?; 7]) = each(
    (`[1,2,3,4,5,6,7,8]`, [1, 2, 3, 4, 5, 6, 7]),
    (`[1,"x",65536,-1,5.5,6]`, [1, none, none, none, none, 6, none]),
    (`"x"`, [none; 7]),
    (`null`, [none; 7]),
  )
  text = `{"route":7,"name":"Ann","points":[2,2,2,2,2,2,2],"seals":` + saved + "}"
  expect without_damaged_seals(text)
    == Challenge { route: 7, name: "Ann", points: [2, 2, 2, 2, 2, 2, 2], seals }
  expect without_damaged_seals(text.replace("[2,", "[3,")) is none
}

const anns_saved_challenge = `{"route":7,"name":"Ann","points":[84,86,62,62,94,96,76],"seals":[477,62212,58860,30172,50649,45768,62288],"opened_at":"2027-01-09T09:00:00.000Z"}`

test "each kind of save that players already have is still read" {
  tab = open_tab("/")
  tab.store(:unsent, "first-try/7", `{"marks":[280,400,360,480,330,420,440],"is_finished":true}`)
  tab.store(:unsent, "total/540", "scored")
  tab.store(:local, "name", `"Eve"`)
  tab.store(:local, "muted", "true")
  tab.store(:local, "challenge/7", anns_saved_challenge, is_heard: false)
  tab.visit("/?route=7")
  tab.click("See who won")
  expect text_of(tab, ".standing p") == "Ann wins, 560 to 540. | Route 7. Your best is 540."
  expect tab.count(css("td line.friend")) == 7
  expect tab.value("Your name") == "Eve" and tab.is_visible("Turn the sound on")
}

test "a challenge is saved in the form that it always has been, in both copies" {
  tab = open_tab("/")

  // A link is given the next millisecond after a save that's ahead of the clock.
  ahead = anns_saved_challenge.replace("2027", "2099")
  tab.store(:local, "challenge/7", ahead.replace("Ann", "Cy"))
  tab.visit(anns_link)
  for area in [TabStorageArea.local, :unsent] {
    expect tab.stored(area, "challenge/7") == ahead.replace(".000Z", ".001Z")
  }
}
