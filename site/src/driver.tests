// Steps that the page tests share. They drive route 7, whose first light has wipers that strike
// every 39 ticks from tick 17, and a signal every 36 from tick 2. Those meet at tick 290.
import test_tabs { BrowserTab, css, open_blank_tab, open_tab, wait }
import ./saves { store_first_try }

pub const route_7 = "/?route=7"

pub data Screen { width: Int, height: Int, has_touch: Bool = true }

// A test has to run every frame, so the tab gets few of them. Tabs share their storage if they're
// in the same browser.
pub fn open_game(link: Str = route_7, browser: Str = "tab", screen: Screen? = none) -> BrowserTab {
  tab = open_blank_tab(browser: browser)
  if screen is some(device) {
    if device.has_touch { tab.add_touch_screen() }
    tab.resize(device.width, device.height)
  }

  tab.visit(link)
  tab.set_frame_rate(10)
  tab
}

pub fn start_driving(link: Str = route_7, browser: Str = "tab") -> BrowserTab {
  tab = open_game(link, browser: browser)
  tab.click("Start driving")
  tab
}

// The car takes 2.5 seconds to roll up, and then the preview takes 8.
pub fn wait_for_fog() { wait(11s) }

pub fn lock_in_at(tab: BrowserTab, tick: Int) {
  // The slider starts at 320, and only a change to it places a mark.
  if tick == 320 { tab.type("Your mark", "321") }
  tab.type("Your mark", "{tick}")
  tab.click("Lock it in")
}

// Plays a light from its start to its result.
pub fn play_light(tab: BrowserTab, mark: Int) {
  wait_for_fog()
  lock_in_at(tab, mark)
  tab.click("Skip the wait")
}

pub fn text_of(tab: BrowserTab, selector: Str) -> Text { tab.texts(css(selector)).join(" | ") }

// What a new tab says at this address.
pub fn text_at(address: Str, selector: Str) -> Text {
  tab = open_tab(address)
  found = text_of(tab, selector)
  tab.close()
  found
}

pub fn attribute_of(tab: BrowserTab, selector: Str, name: Str) -> Text {
  tab.attribute(css(selector), name) else panic("{selector} has no {name}")
}

pub fn number_of(tab: BrowserTab, selector: Str, name: Str) -> F64 {
  attribute_of(tab, selector, name).to_float() else panic("{selector}'s {name} isn't a number")
}

// The ticks at which route 7's rhythms meet.
pub const meetings = [290, 417, 453, 453, 345, 397, 431]

// These get 84, 86, 62, 62, 94, 96 and 76 points there, which make 560.
pub const fair_marks = [300, 400, 400, 400, 340, 400, 400]

// Leaves a result by the button that it should have.
pub fn leave_light(tab: BrowserTab) {
  tab.click(if tab.count(css("li[data-grade]")) < 7 { "Drive on" } else { "Head home" })
}

// Plays and leaves a light for each mark, and returns what each result said of a race.
pub fn race_home(tab: BrowserTab, marks: [Int]) -> List<Text> {
  tab.set_frame_rate(5)
  var said = List<Text>()
  for mark in marks {
    play_light(tab, mark)
    said.push(text_of(tab, ".race"))
    leave_light(tab)
  }

  said
}

pub fn drive_home(tab: BrowserTab, marks: [Int]) { _ = race_home(tab, marks) }

// The seals of `fair_marks` on route 7.
pub const fair_seals = "01dd-f304-e5ec-75dc-c5d9-b2c8-f350"

// A link that was sent before they had marks.
pub const anns_old_link = "/?route=7&from=Ann&beat=84-86-62-62-94-96-76"
pub const anns_link = "{anns_old_link}&marks={fair_seals}"

// Bo's marks are exact, but for 380 and 360 at the second and third lights.
pub const bos_link =
  "/?route=7&from=Bo&beat=100-70-36-100-100-100-100&marks=d38f-9668-2cb4-3813-dd00-d817-1c75"

// Dee's route meets at ticks 315, 265, 298, 451, 271, 419 and 420. Eve is the friend who races her.
pub const dees_marks = [300, 280, 298, 440, 260, 400, 480]
pub const eves_marks = [330, 260, 310, 451, 280, 430, 400]

pub const dees_link =
  "/?route=4242&from=Dee&beat=80-70-100-92-80-84-52&marks=827d-fb04-c3bf-ecd6-c784-914b-992e"

// A link with no marks, from a friend who got the same points at every light.
pub fn link_from(friend: Str, route: Int, points: Int) -> Text {
  "/?route={route}&from={friend}&beat={List.filled(7, "{points}").join("-")}"
}

// Gets from route 7's title screen to the summary of these marks, without driving.
pub fn skip_to_summary(tab: BrowserTab, marks: [Int]) {
  store_first_try(tab, marks)
  for label in ["Carry on", "Head home"] { tab.click(label) }
}

// Shares the result, and returns its link from the path on.
pub fn shared_link(tab: BrowserTab) -> Text {
  tab.click("Challenge a friend")
  lines = tab.copied()?.lines() else panic("nothing was copied")
  expect lines.size == 3
  "/{lines[2].cut_last('/').1 else ""}"
}
