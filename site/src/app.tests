// A light from its preview to its score, and what the page shows around it.
import test_tabs { css, open_tab, wait }
import ./driver {
  lock_in_at, number_of, open_game, play_light, start_driving, text_of, wait_for_fog,
}

with test_tabs

test "the title screen shows a meeting, and the trip doesn't begin until it's asked to" {
  tab = open_game()
  expect tab.count(css(".ribbon")) == 2 and text_of(tab, ".flag") == ""
  wait(6s)
  expect text_of(tab, ".flag") == "Together 16.50 s"
  wait(11s)
  expect text_of(tab, ".flag") == ""

  tab.click("Start driving")
  expect tab.is_visible("Watch and listen") and text_of(tab, ".total") == "Score 0"
  expect tab.count(css(".ribbon")) == 0 and tab.count(css(".strikes line")) == 0
}

test "the title screen holds still for someone who has asked for less motion" {
  tab = open_tab("/")
  tab.set_reduced_motion(true)
  wait(3s)
  expect number_of(tab, "#so-far rect", "width") == 330.0
}

test "the header has each light's points and their total, once they're revealed" {
  tab = start_driving()
  play_light(tab, 303)
  tab.click("Drive on")
  wait_for_fog()

  // The second meeting is at tick 417, after a wait of 257, so this is 14.4% early.
  lock_in_at(tab, 380)
  expect text_of(tab, ".total") == "Score 80"
  tab.click("Skip the wait")
  expect text_of(tab, ".total") == "Score 150"
  expect text_of(tab, "li[data-grade]") == "Alder Street 80 | Canal Road 70"
  expect text_of(tab, "li[aria-current=step]") == "Canal Road 70"
}

test "a light goes from the preview, through the fog and the wait, to its score" {
  tab = start_driving()
  wait(10s)
  expect tab.is_visible("Watch and listen") and tab.is_disabled("Lock it in")
  wait(1s)
  expect tab.is_visible("When will the two next strike together?")
  expect tab.is_disabled("Lock it in")

  lock_in_at(tab, 303)
  wait(6.3s)
  expect tab.is_visible("Wait for it…")
  wait(0.5s)
  expect text_of(tab, ".points") == "80 points" and tab.is_visible("Not far off")
  expect tab.is_visible(
    "You were 0.65 s late, which is 10% of the 6.50 s wait. The gap closed by 0.15 s with each sweep."
  )
}

test "watching again keeps the mark, which can be locked in once the fog is back" {
  tab = start_driving()
  wait_for_fog()
  tab.type("Your mark", "290")
  tab.click("Watch again")
  expect tab.is_visible("Watch and listen") and tab.is_disabled("Lock it in")
  wait_for_fog()
  tab.click("Lock it in")
  tab.click("Skip the wait")
  expect text_of(tab, ".points") == "100 points" and tab.is_visible("Dead on!")
}

test "the next light starts with no mark" {
  tab = start_driving()
  play_light(tab, 290)
  expect text_of(tab, ".flag.mark") == "You 14.50 s"
  tab.click("Drive on")
  wait_for_fog()
  expect text_of(tab, ".flag.mark") == "" and tab.is_disabled("Lock it in")
}

test "the preview waits while the tab is hidden" {
  tab = start_driving()
  wait(3s)
  tab.hide()
  wait(1m)
  tab.show()
  wait(6s)
  expect tab.is_visible("Watch and listen")
}

test "a double click neither skips the wait nor passes a light" {
  tab = start_driving()
  wait_for_fog()
  tab.type("Your mark", "303")
  tab.double_click("Lock it in")
  expect tab.is_visible("Wait for it…")
  tab.double_click("Skip the wait")
  expect text_of(tab, ".points") == "80 points"
  tab.double_click("Drive on")
  expect text_of(tab, ".street text") == "Canal Road" and text_of(tab, ".total") == "Score 80"
}

test "the page stands up to random steps" {
  set_time_limit(2m)
  tab = start_driving()
  wait_for_fog()
  tab.run_random_steps(40)
}
