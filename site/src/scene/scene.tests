import test_tabs { BrowserTab, css, wait }
import ../driver {
  attribute_of, lock_in_at, number_of, play_light, start_driving, text_of, wait_for_fog,
}
import ./handwriting

with test_tabs

test "the light turns green at the meeting, and not at the mark" {
  tab = start_driving()
  expect tab.count(css(".lamp.amber.lit")) == 1
  wait_for_fog()
  lock_in_at(tab, 200)
  wait(6.3s)
  expect tab.count(css(".lamp.red.lit")) == 1 and tab.count(css(".lamp.lit")) == 1
  wait(0.5s)
  expect tab.count(css(".lamp.green.lit")) == 1 and tab.count(css(".lamp.lit")) == 1

  expect text_of(tab, ".street text") == "Alder Street"
  tab.click("Drive on")
  expect text_of(tab, ".street text") == "Canal Road"
}

// How far something is turned clockwise. Its transform ends in "rotate(DEGREES)".
fn degrees_of(tab: BrowserTab, selector: Str) -> F64 {
  (_, turn) = attribute_of(tab, selector, "transform").cut_text("rotate(")
  turn?.strip_suffix(")")?.to_float() else panic("{selector}'s transform has another form")
}

fn wiper_degrees(tab: BrowserTab) -> F64 { -degrees_of(tab, ".wiper:last-child") }

fn flash_of(tab: BrowserTab, selector: Str) -> F64 {
  number_of(tab, "{selector} .flash", "opacity")
}

test "the wipers and the signal each keep to their own rhythm, and land together at the meeting" {
  tab = start_driving()
  wait_for_fog()

  // The fog stops the clock 1.3 seconds into a sweep of 1.95, and 0.7 after a click.
  expect wiper_degrees(tab).is_near(6.0 + 122.0 * 8.0 / 9.0, 0.01)
  expect flash_of(tab, ".wiper:last-child") == 0.0 and flash_of(tab, ".signal") == 0.0

  // The wipers land 0.65 seconds later, and the signal clicks after 1.1.
  lock_in_at(tab, 200)
  wait(0.9s)
  expect flash_of(tab, ".wiper:last-child") > 0.5 and flash_of(tab, ".signal") == 0.0
  wait(0.4s)
  expect flash_of(tab, ".wiper:last-child") == 0.0 and flash_of(tab, ".signal") > 0.5

  tab.click("Skip the wait")
  expect wiper_degrees(tab) == 6.0
  expect flash_of(tab, ".wiper:last-child") == 1.0 and flash_of(tab, ".signal") == 1.0
}

test "the dog sleeps through three lights, and at the fourth his nod is part of the meeting" {
  set_time_limit(2m)
  tab = start_driving()
  for _ in 0..3 {
    expect tab.count(css(".dog.asleep")) == 1 and tab.count(css(".strikes.dog")) == 0
    play_light(tab, 300)
    tab.click("Drive on")
  }

  // He nods every 26 ticks from tick 11, so the fog catches him 19 ticks into a nod.
  wait_for_fog()
  expect tab.count(css(".dog.asleep")) == 0 and tab.count(css(".strikes.dog line")) == 6
  expect tab.is_visible("When will all three next strike together?")
  expect degrees_of(tab, ".head").is_near(-24.0 + 42.0 * 4.0 * 19.0 * 7.0 / 676.0, 0.01)

  // His nose lands 0.35 seconds later, well ahead of the signal.
  lock_in_at(tab, 453)
  wait(0.6s)
  expect flash_of(tab, ".dog") > 0.5 and flash_of(tab, ".signal") == 0.0

  tab.click("Skip the wait")
  expect degrees_of(tab, ".head") == -24.0 and flash_of(tab, ".dog") == 1.0
  expect tab.is_visible("Dead on!") and tab.count(css(".ribbon")) == 3
}

test "the wipers leave a dry patch behind them, and most of the rain where it is" {
  tab = start_driving()
  wait_for_fog()

  // There are 170 drops in all.
  expect 100 < tab.count(css(".drop:not(.dry)")) < 155
}

test "the glass fogs over after the preview, shows the mark, and clears when it's locked in" {
  tab = start_driving()
  wait(10s)
  expect tab.count(css(".fog.thick")) == 0
  wait(1s)
  expect tab.count(css(".fog.thick")) == 1

  tab.type("Your mark", "347")
  for i, letter in handwriting.write("17.35 s") {
    expect attribute_of(tab, ".writing path:nth-child({i + 1})", "d") == letter.path
  }

  tab.click("Lock it in")
  expect tab.count(css(".fog.thick")) == 0
}
