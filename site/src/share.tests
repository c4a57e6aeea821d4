import test_tabs { BrowserTab, css, open_tab, role }
import ./driver {
  anns_link, dees_link, dees_marks, drive_home, fair_marks, fair_seals, meetings, shared_link,
  skip_to_summary, start_driving, text_of,
}
import ./saves { store_first_try }

with test_tabs

fn open_summary() -> BrowserTab {
  tab = open_tab("/?route=7")
  skip_to_summary(tab, fair_marks)
  tab
}

test "the link has each light's points and sealed mark, and the name once there is one" {
  set_time_limit(2m)
  tab = start_driving()
  drive_home(tab, fair_marks)
  expect text_of(tab, ".race, .theirs") == "" and tab.count(css("thead th")) == 5
  expect shared_link(tab) == "/?route=7&beat=84-86-62-62-94-96-76&marks={fair_seals}"
  tab.type("Your name", " Ann ")
  expect shared_link(tab) == anns_link
  tab.type("Your name", "  ")
  expect shared_link(tab) == "/?route=7&beat=84-86-62-62-94-96-76&marks={fair_seals}"
}

test "the browser remembers the name as it's typed" {
  tab = open_summary()
  tab.type("Your name", " Ann ")
  tab.reload()
  skip_to_summary(tab, fair_marks)
  expect tab.value("Your name") == "Ann" and shared_link(tab) == anns_link
}

test "a name can be typed and sent by keys, and sets off no shortcut" {
  tab = open_summary()
  tab.press("tab")
  for key in ["m", "r", "space", "s", "?", "left", "x"] { tab.press(key) }
  expect tab.value("Your name") == "mr sx?"
  expect not tab.is_visible(role(:dialog)) and tab.is_visible("Turn the sound off")
  for key in ["tab", "enter"] { tab.press(key) }
  expect (tab.copied() else "").ends_with(
    "?route=7&from=mr+sx%3F&beat=84-86-62-62-94-96-76&marks={fair_seals}"
  )
}

test "with storage full, a first try still sends its name and its points" {
  set_time_limit(2m)
  tab = start_driving()
  tab.set_storage_full(true)
  drive_home(tab, fair_marks)
  tab.type("Your name", "Ann")
  expect shared_link(tab) == anns_link
}

test "a replay sends the route alone, until the first try has every mark" {
  set_time_limit(2m)
  tab = start_driving()
  store_first_try(tab, fair_marks[..6])
  tab.set_storage_full(true)
  drive_home(tab, meetings)
  tab.type("Your name", "Ann")
  expect shared_link(tab) == "/?route=7"
  tab.set_storage_full(false)
  store_first_try(tab, fair_marks)
  expect shared_link(tab) == anns_link
}

test "the copy has a dot for each light and the total, and the page says that it was made" {
  set_time_limit(2m)
  tab = start_driving(link: "/?route=4242")
  drive_home(tab, dees_marks)
  expect text_of(tab, ".scored") == "80 | 70 | 100 | 92 | 80 | 84 | 52"
  tab.type("Your name", "Dee")
  expect shared_link(tab) == dees_link
  expect tab.is_visible("Copied, with a link to the same seven lights.")
  expect tab.copied()?.lines()[1] == "🟡🟡🎯🟢🟡🟡🟠 558 of 700"
}
