import test_tabs { role, wait }
import ./driver { start_driving, text_of, wait_for_fog }

with test_tabs

test "a light can be played with the keyboard alone" {
  tab = start_driving()
  tab.press("right")
  wait_for_fog()
  tab.press("enter")
  expect text_of(tab, ".flag") == "" and tab.is_disabled("Lock it in")

  // The mark sets off from the middle of the fog.
  for key in ["shift+left", "shift+left", "right", "right", "left"] { tab.press(key) }
  expect text_of(tab, ".flag") == "You 14.05 s"

  tab.press("r")
  expect tab.is_visible("Watch and listen")
  wait_for_fog()
  for key in ["enter", "right", "r", "s"] { tab.press(key) }
  expect text_of(tab, ".flag") == "You 14.05 s | Together 14.50 s"
  tab.press("enter")
  expect text_of(tab, ".street text") == "Canal Road"
}

test "a held arrow keeps moving the mark" {
  tab = start_driving()
  wait_for_fog()
  tab.key_down("right")
  for _ in 0..3 { tab.key_repeat("right") }
  tab.key_up("right")
  expect text_of(tab, ".flag") == "You 16.20 s"
}

test "the buttons nudge the mark by a tick, and not off the end of the timeline" {
  tab = start_driving()
  wait_for_fog()
  tab.type("Your mark", "479")
  for _ in 0..3 { tab.click("A tick later") }
  expect text_of(tab, ".flag") == "You 24.00 s"
  tab.click("A tick earlier")
  expect text_of(tab, ".flag") == "You 23.95 s"
}

test "the game waits while the help is open" {
  tab = start_driving()
  wait(5s)
  tab.press("?")
  expect tab.is_visible(role(:dialog))
  wait(1m)
  tab.click("Got it")
  wait(5s)
  expect tab.is_visible("Watch and listen")
  wait(1s)
  expect tab.is_visible("Watch again")
}
