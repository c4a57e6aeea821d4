// The keys and the texts that are already in players' browsers.
import test_tabs { TabStorageArea, css, open_tab }
import ../driver { anns_link, text_of }

with test_tabs

const anns_saved_challenge = `{"route":7,"name":"Ann","points":[84,86,62,62,94,96,76],"seals":[477,62212,58860,30172,50649,45768,62288],"opened_at":"2027-01-09T09:00:00.000Z"}`

test "each kind of save that players already have is still read" {
  tab = open_tab("/")
  tab.store(:unsent, "first-try/7", `{"marks":[280,400,360,480,330,420,440],"is_finished":true}`)
  tab.store(:unsent, "total/540", "scored")
  tab.store(:local, "name", `"Eve"`)
  tab.store(:local, "muted", "true")
  tab.store(:local, "challenge/7", anns_saved_challenge, is_heard: false)
  tab.visit("/?route=7")
  tab.click("See who won")
  expect text_of(tab, ".standing p") == "Ann wins, 560 to 540. | Route 7. Your best is 540."
  expect tab.count(css("td line.friend")) == 7
  expect tab.value("Your name") == "Eve" and tab.is_visible("Turn the sound on")
}

test "a challenge is saved in the form that it always has been, in both copies" {
  tab = open_tab("/")

  // A link is given the next millisecond after a save that's ahead of the clock.
  ahead = anns_saved_challenge.replace("2027", "2099")
  tab.store(:local, "challenge/7", ahead.replace("Ann", "Cy"))
  tab.visit(anns_link)
  for area in [TabStorageArea.local, :unsent] {
    expect tab.stored(area, "challenge/7") == ahead.replace(".000Z", ".001Z")
  }
}
