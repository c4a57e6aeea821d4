// Each screen of the game fits a phone either way up, or a tablet. A race is tried with the longest
// name. test/narrow.py and test/summary.py try many more sizes, and larger fonts.
import test_tabs { BrowserTab, css }
import ./challenge { Challenge }
import ./driver {
  Screen, anns_link, fair_marks, link_from, meetings, open_game, play_light, skip_to_summary,
  start_driving, text_of, wait_for_fog,
}
import ./round { HiddenTick }
import ./saves { store_first_try }
import ./trip { Trip }

with test_tabs

const phones: List<(Int, Int)> = [(320, 640), (360, 640), (390, 844), (667, 375), (844, 390)]
const phones_and_tablet = phones + [(700, 900)]

// The last is the narrowest of `phones`, and the one before it is a phone of 360 zoomed to 125%.
const narrowest_phones = [(280, 653), (288, 512), (320, 640)]

// Just past 768, the summary's rows stop being cards, and the table has the least room to spare.
const tablet_widths = [768, 770, 780, 800, 810, 820, 822]

fn link_with_marks(friend: Str, marks: [HiddenTick]) -> Text {
  "/?{Challenge.to_beat(Trip.resumed(7, marks), friend).query()}"
}

// The panel's words and buttons are all in view without scrolling, and none covers another.
fn expect_to_fit(tab: BrowserTab, main_button: Str) {
  for (width, height) in phones_and_tablet {
    tab.resize(width, height)
    buttons = tab.bounding_boxes(css(".buttons button"))
    lines = tab.bounding_boxes(css(".message p, .message h2"))
    for box in buttons
        + lines
        + [tab.bounding_box(css(".message")), tab.bounding_box(main_button)] {
      expect box.x >= 12.0 and box.x + box.width <= F64(width) and box.y + box.height <= F64(height)
    }

    expect not lines.any(line => buttons.any(button => line.overlaps(button)))
    expect not tab.overflows_horizontally(css("html"))
  }
}

fn expect_race_to_fit(tab: BrowserTab, main_button: Str) {
  expect tab.is_visible(css(".message .race"))
  expect_to_fit(tab, main_button)
}

test "each title screen with a notice fits" {
  set_time_limit(3m)
  tab = open_game(link: "/")
  store_first_try(tab, fair_marks, route: 99998, is_finished: true)
  for (route, button) in [("7.", "Start driving"), ("99998", "Start driving"), ("", "Carry on")] {
    if button == "Carry on" { store_first_try(tab, [300], route: 99999) }
    tab.visit("/?route={route}")
    expect tab.is_visible(css(".notice"))
    expect_to_fit(tab, button)
  }
}

test "each title screen with a challenge fits, even under a warning" {
  set_time_limit(3m)
  tab = open_game(link: link_from(each("W", "🐕").repeat(20), 99999, 100))
  tab.visit("/?route=99999&beat=")
  expect_race_to_fit(tab, "Start driving")

  store_first_try(tab, [300], route: 99999)
  tab.visit("/?route=0")
  expect_race_to_fit(tab, "Carry on")

  store_first_try(tab, fair_marks, route: 99999, is_finished: true)
  tab.visit("/?route=99999&beat=")
  expect_race_to_fit(tab, "See who won")
}

test "a light fits under the fog, with its mark at the end of the timeline" {
  set_time_limit(2m)
  tab = start_driving()
  wait_for_fog()
  tab.type("Your mark", "480")
  expect tab.is_visible("Watch again")
  expect_to_fit(tab, "Lock it in")
}

test "on a phone, no strike in the preview hides another, and the game fills the screen" {
  set_time_limit(2m)

  // The fourth light starts with all three rhythms close together, and the third has only two.
  tab = open_game()
  (lights_behind, strike_count) = each((2, 9), (3, 18))
  store_first_try(tab, [300, 400, 400][..lights_behind])
  for label in ["Carry on", "Drive on"] { tab.click(label) }
  wait_for_fog()
  for (width, height) in phones {
    tab.resize(width, height)
    boxes = tab.bounding_boxes(css(".strikes line"))
    expect boxes.size == strike_count
    for i, box in boxes {
      expect box.height >= 15.0
      for other in boxes[..i] {
        is_in_another_lane = other.y + other.height <= box.y
        expect is_in_another_lane or (other.x - box.x).abs() >= 6.0
      }
    }
  }

  tab.resize(390, 844)
  panel = tab.bounding_box(css(".panel"))
  expect (panel.y + panel.height).is_near(844.0, 2.0)
  expect tab.bounding_box(css(".track")).height >= 200.0
}

test "the longest result fits, and the main button keeps its spot on a phone that's upright" {
  set_time_limit(3m)
  tab = open_game(link: link_from(each("W", "🐕").repeat(20), 7, 100))
  tab.resize(320, 640)
  store_first_try(tab, [161, 161])
  for label in ["Carry on", "Drive on"] { tab.click(label) }
  wait_for_fog()
  spot = tab.bounding_box("Lock it in")
  play_light(tab, 161)
  expect tab.bounding_box("Drive on").y.is_near(spot.y, 0.5)
  expect_race_to_fit(tab, "Drive on")
}

test "all three labels can be read, even when their flags share a tick or stand at an end" {
  set_time_limit(3m)
  marks: List<HiddenTick> = [161, 480, 453, 453, 345, 397, 431]
  tab = open_game(link: link_with_marks(each("W", "🐕").repeat(20), marks))
  for lights in 1..=3 {
    store_first_try(tab, marks[..lights].map(mark => Int(mark)))
    tab.reload()
    tab.click("Carry on")
    for (width, height) in phones_and_tablet + [(1280, 800)] {
      tab.resize(width, height)
      labels = tab.bounding_boxes(css(".flag span"))
      others = tab.bounding_boxes(css(".legend li, .panel"))
      expect labels.size == 3
      for i, box in labels {
        expect box.x >= 12.0 and box.x + box.width <= F64(width) - 12.0
        expect box.y >= 0.0 and box.y + box.height <= F64(height)
        expect not (labels[..i] + others).any(other => other.overlaps(box))
      }

      expect not tab.overflows_horizontally(css(".flag.friend span"))
    }
  }
}

test "a race's summary fits across, with the whole name" {
  set_time_limit(3m)
  name = each("W", "🐕").repeat(20)
  tab = open_game(link: link_with_marks(name, [290, 417, 453, 453, 345, 397, 431]))
  store_first_try(tab, fair_marks, is_finished: true)
  tab.click("See who won")
  tab.type("Your name", name)
  for (width, height) in phones_and_tablet {
    tab.resize(width, height)
    expect not tab.overflows_horizontally(css("html"))
    for box in tab.bounding_boxes(css(".race, .top input, .top button, .theirs, .key span")) {
      expect box.x >= 12.0 and box.x + box.width <= F64(width) - 12.0
    }
  }

  // This is wide enough for a row of headings.
  tab.resize(844, 390)
  heading = tab.bounding_box(css("th:last-child"))
  for box in tab.bounding_boxes(css("th:last-child *")) { expect box.height <= heading.height }
  expect heading.height > 40.0
    and not tab.overflows_horizontally(css("th:last-child button > span"))
}

test "on a tablet, a race's summary has both players' points whole, beside wide pictures" {
  set_time_limit(3m)
  name = each("Ann", "WWWWWWWWWWWWWWWWWWWW")
  tab = open_game(link: anns_link.replace("Ann", name), screen: Screen { width: 780, height: 360 })
  skip_to_summary(tab, [280, 400, 360, 480, 330, 420, 440])
  expect text_of(tab, ".race") == "{name} wins, 560 to 540."
  for width in tablet_widths {
    tab.resize(width, 1080)
    expect text_of(tab, ".scored") == "84 | 86 | 36 | 80 | 82 | 80 | 92"
    expect text_of(tab, ".theirs") == "84 | 86 | 62 | 62 | 94 | 96 | 76"
    expect not tab.overflows_horizontally(css("html, [role=region], td"))
    expect tab.bounding_boxes(css("td svg")).all(picture => picture.width >= 200.0)

    // The rows are cards at 768, which have no headings.
    if width > 768 {
      expect text_of(tab, "th:last-child") == name
      expect not tab.overflows_horizontally(css("th:last-child span"))
    }
  }
}

fn expect_whole_buttons(tab: BrowserTab, count: Int) {
  for (width, height) in narrowest_phones {
    tab.resize(width, height)
    boxes = tab.bounding_boxes(css("button"))
    expect boxes.size == count
    for box in boxes { expect box.x >= 0.0 and box.x + box.width <= F64(width) }
    expect not tab.overflows_horizontally(css("html, button"))
  }
}

test "on a narrow touch screen, each button is whole under the fog, and with a total of 700" {
  set_time_limit(3m)
  tab = open_game(link: anns_link, screen: Screen { width: 320, height: 640 })
  tab.tap("Start driving")
  wait_for_fog()
  expect_whole_buttons(tab, 6)

  store_first_try(tab, meetings)
  tab.reload()
  tab.tap("Carry on")
  expect text_of(tab, ".total") == "700"
  expect_whole_buttons(tab, 3)
}

test "the picture and the header have the sizes that each layout gives them" {
  set_time_limit(3m)
  (screen, picture_width, picture_height, header_height) = each(
    (Screen { width: 1280, height: 800, has_touch: false }, 1132.0, 419.0, 60.0),
    (Screen { width: 810, height: 1080 }, 776.0, 370.0, 60.0),
    (Screen { width: 568, height: 320 }, 189.0, 131.0, 48.0),
    (Screen { width: 390, height: 844 }, 390.0, 269.0, 48.0),
  )
  tab = open_game(screen: screen)
  tab.click("Start driving")
  wait_for_fog()
  picture = tab.bounding_box(css(".scene"))
  expect picture.width.is_near(picture_width, 1.0) and picture.height.is_near(picture_height, 1.0)
  expect tab.bounding_box(css("header")).height.is_near(header_height, 1.0)
}
