import test_tabs { css, open_tab }
import ./driver {
  attribute_of, dees_link, drive_home, eves_marks, skip_to_summary, start_driving, text_of,
}
import ./saves { store_first_try }

with test_tabs

test "the summary has every light's wait, miss and points, and their total" {
  set_time_limit(2m)
  tab = start_driving()
  drive_home(tab, [303, 380, 453, 161, 350, 480, 430])

  expect text_of(tab, ".street-name")
    == "Alder Street | Canal Road | Foundry Lane | Kennel Row | Harbor Bridge | Market Cross | Orchard Hill"
  expect text_of(tab, ".wait")
    == "6.50 s | 12.85 s | 14.65 s | 14.65 s | 9.25 s | 11.85 s | 13.55 s"
  expect text_of(tab, ".miss")
    == "0.65 s late | 1.85 s early | exact | 14.60 s early | 0.25 s late | 4.15 s late | 0.05 s early"
  expect text_of(tab, ".scored") == "80 | 70 | 100 | 0 | 94 | 28 | 98"
  expect text_of(tab, ".final") == "470 of 700"
  expect tab.is_visible("Home at last. You've found the beat.")
  expect text_of(tab, ".standing p") == "Route 7. This was your first drive home."

  tab.click("Challenge a friend")
  copied = tab.copied() else panic("nothing was copied")
  expect copied.starts_with("Wipers and Turn Signal, route 7\n🟡🟡🎯🔴🟢🟠🟢 470 of 700\nhttp")
  expect copied.ends_with(
    "/?route=7&beat=80-70-100-0-94-28-98&marks=dc8e-9668-a823-bcc7-f427-2538-7e3a"
  )

  // A row keeps its own picture when the table is sorted.
  tab.click(css("th button", text: "Points"))
  expect text_of(tab, ".scored") == "0 | 28 | 70 | 80 | 94 | 98 | 100"
  row = "tr:has([data-grade=wide])"
  expect text_of(tab, "{row} .street-name") == "Market Cross"
  expect attribute_of(tab, "{row} .mark", "x1") == "480"
  expect attribute_of(tab, "{row} .meeting", "x1") == "397"
  expect attribute_of(tab, "{row} .ribbon.dog", "d").contains("M 369 0 Q 383 -80 397 0 ")
}

test "the total has the color of a light with the average points" {
  (marks, total, color) = each(
    ([290, 417, 453, 453, 345, 397, 431], 700, "exact"),
    ([290, 417, 453, 453, 345, 401, 161], 596, "close"),
    ([290, 417, 453, 453, 345, 404, 161], 594, "near"),
    ([290, 417, 161, 161, 161, 161, 161], 200, "wide"),
    ([161, 161, 161, 161, 161, 161, 161], 0, "lost"),
  )
  tab = open_tab("/?route=7")
  skip_to_summary(tab, marks)
  expect text_of(tab, ".final") == "{total} of 700"
  expect attribute_of(tab, ".final", "data-grade") == color
}

test "the rows sort by the wait, and by the size of the miss, whether early or late" {
  tab = open_tab(dees_link)
  store_first_try(tab, eves_marks, route: 4242, is_finished: true)
  tab.click("See who won")
  tab.click(css("th button", text: "Wait"))
  expect text_of(tab, ".street-name")
    == "Canal Road | Harbor Bridge | Foundry Lane | Alder Street | Market Cross | Orchard Hill | Kennel Row"
  tab.click(css("th button", text: "Your mark"))
  expect text_of(tab, ".street-name")
    == "Kennel Row | Canal Road | Harbor Bridge | Market Cross | Foundry Lane | Alder Street | Orchard Hill"
}
