import test_tabs { css, wait }
import ../driver { lock_in_at, start_driving, text_of, wait_for_fog }

with test_tabs

test "the light turns green at the meeting, and not at the mark" {
  tab = start_driving()
  expect tab.count(css(".lamp.amber.lit")) == 1
  wait_for_fog()
  lock_in_at(tab, 200)
  wait(6.3s)
  expect tab.count(css(".lamp.red.lit")) == 1 and tab.count(css(".lamp.lit")) == 1
  wait(0.5s)
  expect tab.count(css(".lamp.green.lit")) == 1 and tab.count(css(".lamp.lit")) == 1

  expect text_of(tab, ".street text") == "Alder Street"
  tab.click("Drive on")
  expect text_of(tab, ".street text") == "Canal Road"
}
