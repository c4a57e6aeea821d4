import test_tabs { BrowserTab, css, open_blank_tab, wait }
import ./driver {
  attribute_of, lock_in_at, number_of, play_light, start_driving, text_of, wait_for_fog,
}

with test_tabs

fn strikes(tab: BrowserTab, part: Str) -> Text {
  lines = ".strikes.{part} line"
  ticks = List.filled_by(
    tab.count(css(lines)),
    i => attribute_of(tab, "{lines}:nth-child({i + 1})", "x1"),
  )
  ticks.join(" ")
}

test "strikes are drawn as they happen, and the fog gives nothing away however long it lasts" {
  tab = start_driving()
  wait(5s)
  expect strikes(tab, "wipers") == "17" and strikes(tab, "signal") == "2 38"
  wait(1m)
  expect strikes(tab, "wipers") == "17 56 95 134"
  expect strikes(tab, "signal") == "2 38 74 110 146"
  expect text_of(tab, ".flag") == "" and text_of(tab, ".legend li") == "Wipers | Signal"
}

test "the result shows the meeting, the mark and the periods" {
  tab = start_driving()
  play_light(tab, 303)
  expect strikes(tab, "wipers") == "17 56 95 134 173 212 251 290"
  expect strikes(tab, "signal") == "2 38 74 110 146 182 218 254 290"
  expect text_of(tab, ".flag") == "You 15.15 s | Together 14.50 s"
  expect text_of(tab, ".legend li") == "Wipers every 1.95 s | Signal every 1.80 s"
}

// The time on the timeline at which something's left edge is drawn.
fn second_at(tab: BrowserTab, selector: Str) -> F64 {
  track = tab.bounding_box(css(".track"))
  (tab.bounding_box(css(selector)).x - track.x) / track.width * 24.0
}

test "the axis is labeled in seconds, and the mist starts where the preview ends" {
  tab = start_driving()
  expect text_of(tab, ".axis span") == "0 s | 4 s | 8 s | 12 s | 16 s | 20 s | 24 s"
  expect second_at(tab, ".mist").is_near(8.0, 0.02)
}

test "each label is centered on its time, but for the two ends, which stay on the axis" {
  tab = start_driving()
  tab.resize(each(320, 1280), 800)
  track = tab.bounding_box(css(".track"))
  for i, share in [0.0, 0.5, 0.5, 0.5, 0.5, 0.5, 1.0] {
    label = tab.bounding_box(css(".axis span:nth-child({i + 1})"))
    expect (label.x + share * label.width).is_near(track.x + track.width * F64(i) / 6.0, 0.5)
  }
}

test "the ribbons appear once the mark is in, and are traced at the pace of the wait" {
  tab = start_driving()
  wait_for_fog()
  expect tab.count(css(".ribbon")) == 0
  lock_in_at(tab, 303)

  // The fog stopped the wipers 26 ticks into their 39, and the signal 14 into its 36.
  expect number_of(tab, ".bead.wipers", "y1").is_near(-80.0, 0.01)
  expect number_of(tab, ".bead.signal", "y1").is_near(-60.84, 0.01)

  wait(3s)
  expect 10.8 <= second_at(tab, ".mist") <= 11.05 and 10.8 <= second_at(tab, ".playhead") <= 11.05
  expect 216.0 <= number_of(tab, "#so-far rect", "width") <= 220.0
  expect attribute_of(tab, ".ribbon.wipers", "d").contains("M 251 0 Q 270.5 -180 290 0 ")
  expect attribute_of(tab, ".ribbon.signal", "d").contains("M 254 0 Q 272 -128 290 0 ")

  tab.click("Skip the wait")
  expect number_of(tab, "#so-far rect", "width") == 290.0
  expect number_of(tab, ".bead.wipers", "y1") == 0.0 and number_of(tab, ".bead.signal", "y1") == 0.0
}

// Moves the pointer to where this many of the timeline's 24 seconds have passed.
fn point_at_second(tab: BrowserTab, second: F64) {
  tab.point_at(css(".track"), tab.bounding_box(css(".track")).width * second / 24.0, 40.0)
}

test "the mark follows a drag, stays in the fog, and is left where it's dropped" {
  tab = start_driving()
  wait_for_fog()
  point_at_second(tab, 12.0)
  expect text_of(tab, ".flag") == ""
  tab.pointer_down()
  expect text_of(tab, ".flag") == "You 12.00 s"
  point_at_second(tab, 3.0)
  expect text_of(tab, ".flag") == "You 8.05 s"
  point_at_second(tab, 18.0)
  tab.pointer_up()
  point_at_second(tab, 20.0)
  expect text_of(tab, ".flag") == "You 18.00 s"
  expect second_at(tab, ".flag.mark").is_near(18.0, 0.02)
}

test "a mark that's locked in during a drag stops following the pointer" {
  tab = start_driving()
  wait_for_fog()
  point_at_second(tab, 12.0)
  tab.pointer_down()
  tab.press_in("Your mark", "enter")
  point_at_second(tab, 18.0)
  tab.pointer_up()
  expect tab.is_visible("Wait for it…") and text_of(tab, ".flag") == "You 12.00 s"
}

test "Enter locks in a mark that was placed with the pointer" {
  tab = start_driving()
  wait_for_fog()
  point_at_second(tab, 12.0)
  tab.pointer_down()
  tab.pointer_up()
  tab.press("enter")
  expect tab.is_visible("Wait for it…")
}

test "a touch that's interrupted leaves its mark, and the next one moves it" {
  tab = open_blank_tab()
  tab.add_touch_screen()
  tab.visit("/?route=7")
  tab.set_frame_rate(10)
  tab.tap("Start driving")
  wait_for_fog()

  width = tab.bounding_box(css(".track")).width
  tab.finger_down(css(".track"), width * 0.5, 40.0)
  tab.finger_move(css(".track"), width * 0.625, 40.0)
  tab.cancel_touch()
  point_at_second(tab, 20.0)
  expect text_of(tab, ".flag") == "You 15.00 s"
  tab.finger_down(css(".track"), width * 0.75, 40.0)
  tab.finger_up()
  expect text_of(tab, ".flag") == "You 18.00 s"
}
