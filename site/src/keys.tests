import test_tabs { BrowserTab, css, role, wait }
import ./driver {
  drive_home, lock_in_at, meetings, open_game, start_driving, text_of, wait_for_fog,
}

with test_tabs

test "a light can be played with the keyboard alone" {
  tab = start_driving()
  tab.press("right")
  wait_for_fog()
  tab.press("enter")
  expect text_of(tab, ".flag") == "" and tab.is_disabled("Lock it in")

  // The mark sets off from the middle of the fog.
  for key in ["shift+left", "shift+left", "right", "right", "left"] { tab.press(key) }
  expect text_of(tab, ".flag") == "You 14.05 s"

  tab.press("r")
  expect tab.is_visible("Watch and listen")
  wait_for_fog()
  for key in ["enter", "right", "r", "s"] { tab.press(key) }
  expect text_of(tab, ".flag") == "You 14.05 s | Together 14.50 s"
  tab.press("enter")
  expect text_of(tab, ".street text") == "Canal Road"
}

test "the arrows and Enter lock in a mark after the sound switch has been clicked" {
  tab = start_driving()
  wait_for_fog()
  tab.click("Turn the sound off")
  for key in ["right", "enter"] { tab.press(key) }
  expect tab.is_visible("Wait for it…") and text_of(tab, ".flag") == "You 16.05 s"
  expect tab.is_visible("Turn the sound on")
}

test "wherever the focus was, Enter locks in the mark that an arrow has just moved" {
  set_time_limit(3m)
  tab = start_driving()
  wait_for_fog()
  tab.type("Your mark", "300")

  // A click on the picture takes the focus off the slider, and Tab then goes through each control.
  tab.click(css(".scene"))
  for _ in 0..each(0..=8) { tab.press("tab") }
  for key in ["shift+left", "enter"] { tab.press(key) }
  expect tab.is_visible("Wait for it…") and text_of(tab, ".flag") == "You 14.00 s"
}

test "a held arrow keeps moving the mark" {
  tab = start_driving()
  wait_for_fog()
  tab.key_down("right")
  for _ in 0..3 { tab.key_repeat("right") }
  tab.key_up("right")
  expect text_of(tab, ".flag") == "You 16.20 s"
}

test "the buttons nudge the mark by a tick, and not off the end of the timeline" {
  tab = start_driving()
  wait_for_fog()
  tab.type("Your mark", "479")
  for _ in 0..3 { tab.click("A tick later") }
  expect text_of(tab, ".flag") == "You 24.00 s"
  tab.click("A tick earlier")
  expect text_of(tab, ".flag") == "You 23.95 s"
}

test "the game waits while the help is open" {
  tab = start_driving()
  wait(5s)
  tab.press("?")
  expect tab.is_visible(role(:dialog))
  wait(1m)
  tab.click("Got it")
  wait(5s)
  expect tab.is_visible("Watch and listen")
  wait(1s)
  expect tab.is_visible("Watch again")
}

// The moves don't cancel out, so if any of them gets through, the mark ends up somewhere else.
fn press_playing_keys(tab: BrowserTab) {
  for key in ["left", "right", "right", "shift+left", "shift+right", "shift+right", "s", "r"] {
    tab.press(key)
  }
}

test "no key plays the game behind the help, wherever in it the focus is" {
  set_time_limit(2m)
  tab = start_driving()
  wait_for_fog()
  tab.type("Your mark", "303")
  tab.press("?")
  press_playing_keys(tab)
  tab.press("enter")
  tab.click(css("dialog li:first-child"))
  press_playing_keys(tab)
  for _ in 0..3 {
    tab.press("tab")
    press_playing_keys(tab)
  }

  tab.press_in("Got it", "escape")
  expect not tab.is_visible(role(:dialog))
  expect text_of(tab, ".flag") == "You 15.15 s" and tab.is_visible("Watch again")

  // The keys work again once it's closed.
  for key in ["right", "enter"] { tab.press(key) }
  expect text_of(tab, ".flag") == "You 15.20 s" and tab.is_visible("Wait for it…")
}

test "the help holds up the wait, and the Enter that closes it doesn't pass the result" {
  tab = start_driving()
  wait_for_fog()
  lock_in_at(tab, 303)
  tab.press("?")
  press_playing_keys(tab)
  wait(1m)
  tab.press("escape")
  expect tab.is_visible("Wait for it…")

  for key in ["s", "?", "enter"] { tab.press(key) }
  tab.press_in("Got it", "enter")
  expect not tab.is_visible(role(:dialog)) and text_of(tab, ".points") == "80 points"
}

test "on the summary, only the keys for the sound and the help do anything" {
  set_time_limit(2m)
  tab = start_driving()
  drive_home(tab, meetings)
  summary = tab.screen()
  expect summary.contains("This was your first drive home.")

  press_playing_keys(tab)
  for key in ["enter", "space", "escape"] { tab.press(key) }
  wait(1m)
  expect tab.screen() == summary and tab.stored(:local, "best-total") == "700"

  tab.press("m")
  expect tab.is_visible("Turn the sound on")
  for key in ["m", "?"] { tab.press(key) }
  expect tab.is_visible(role(:dialog))
  press_playing_keys(tab)
  tab.press("escape")
  expect tab.screen() == summary
}

test "keys that are pressed on the title screen don't get the trip under way" {
  tab = open_game()
  wait_for_fog()
  press_playing_keys(tab)
  tab.press("enter")
  expect tab.is_visible("Watch and listen")
  expect text_of(tab, ".flag") == "" and tab.count(css(".strikes line")) == 0
}
