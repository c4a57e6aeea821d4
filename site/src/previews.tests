// Each preview begins with all that it needs in view. test/previews.py tries many more screens.
import test_tabs { BrowserTab, css }
import ./driver { Screen, fair_marks, open_game, text_of, wait_for_fog }
import ./saves { store_first_try }

with test_tabs

fn expect_preview_in_view(tab: BrowserTab, width: Int, height: Int) {
  expect tab.is_visible("Watch and listen")
  for box in tab.bounding_boxes(css(".scene, .arrow:not(.lit), .scene .dog, .timeline")) {
    expect box.x >= 0.0 and box.x + box.width <= F64(width)
    expect box.y >= 0.0 and box.y + box.height <= F64(height)
  }
}

test "on a small phone held sideways, each preview begins with the rhythms and the timeline in view" {
  set_time_limit(5m)
  (width, height, has_touch) =
    each((568, 320, true), (592, 336, true), (639, 360, true), (640, 360, true), (546, 256, false))
  tab = open_game(screen: Screen { width, height, has_touch })
  if has_touch { tab.tap("Start driving") } else { tab.click("Start driving") }
  expect_preview_in_view(tab, width, height)
  wait_for_fog()
  tab.click("Watch again")
  expect_preview_in_view(tab, width, height)

  store_first_try(tab, fair_marks[..3])
  tab.reload()
  for label in ["Carry on", "Drive on"] { tab.click(label) }
  expect text_of(tab, ".street text") == "Kennel Row" and tab.count(css(".dog.asleep")) == 0
  expect_preview_in_view(tab, width, height)
}
