// Which route a link names. What's made of its challenge is in receiving.tests.
import test_tabs { open_tab }
import ./driver { play_light, start_driving, text_of }
import ./saves { store_first_try }

with test_tabs

test "a link that names no real route says so, and still starts a game" {
  set_time_limit(2m)
  for rest in [
    "", "=", "=7.", "=0", "=-3", "=100000", "=seven", "=%zz", "=99999999999999999999999",
  ] {
    tab = open_tab("/?route{rest}")
    expect tab.is_visible("That link doesn't name a route.")
    tab.click("Start driving")
    expect tab.is_visible("Watch and listen") and text_of(tab, ".notice") == ""
    tab.close()
  }
}

test "there's no warning for a link that works, or for none" {
  for query in ["", "?from=friend", "?route=1", "?route=99999", "?route=007", "?route=%2B7"] {
    tab = open_tab("/{query}")
    expect tab.is_visible("Start driving") and text_of(tab, ".notice") == ""
    tab.close()
  }
}

test "a padded number deals its route, and a damaged one doesn't" {
  (number, is_route_7) = each(("007", true), ("7.", false))
  tab = start_driving(link: "/?route={number}")
  play_light(tab, 290)
  expect (text_of(tab, ".flag.meeting") == "Together 14.50 s") == is_route_7
}

test "a new route clears the address's query only if that has a route" {
  (link, address) = each(("/?route=0", "/"), ("/?from=friend", "/?from=friend"))
  tab = open_tab(link)
  store_first_try(tab, [280])
  tab.click("Take a new route")
  expect tab.is_visible("Watch and listen") and tab.address() == address
}
