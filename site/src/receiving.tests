// What the title screen makes of a link's challenge.
import test_tabs { BrowserTab, css, open_blank_tab, open_tab, role }
import ./driver {
  anns_link, bos_link, fair_marks, shared_link, skip_to_summary, store_first_try, text_of,
}

with test_tabs

const ann_scored = "Ann scored 560 on route 7."
const damaged = "That link's challenge is damaged."
const nameless_link = "/?route=7&beat=100-100-100-100-100-60-2"

fn news(tab: BrowserTab) -> Text { text_of(tab, ".notice, .race") }

fn news_at(address: Str) -> Text {
  tab = open_tab(address)
  found = news(tab)
  tab.close()
  found
}

test "a link's challenge is remembered for its route, in place of the earlier one" {
  expect news_at(anns_link) == ann_scored and news_at("/?route=7") == ann_scored
  expect news_at("/") == "" and news_at("/?route=8") == ""
  expect news_at("/?route=8&from=Cy&beat=0-0-0-0-0-0-0") == "Cy scored 0 on route 8."
  expect news_at("/?route=7") == ann_scored
  expect news_at(nameless_link) == "Your friend scored 562 on route 7."
  expect news_at("/?route=7") == "Your friend scored 562 on route 7."
}

test "with no link, a challenge shows only while its route is offered to carry on" {
  tab = open_tab(anns_link)
  tab.store(:unsent, "first-try/latest", "7")
  store_first_try(tab, fair_marks[..3])
  expect news_at("/") == ann_scored
  expect news_at("/?route=0&from=Cy&beat=0-0-0-0-0-0-0")
    == "That link doesn't name a route. | {ann_scored}"
  store_first_try(tab, fair_marks, is_finished: true)
  expect news_at("/") == ""
}

test "a damaged challenge says so, and the link is then the route alone" {
  for beat in ["84-86-62-62-94-96", "84-86-62-62-94-96-7", "102-86-62-62-94-96-76", ""] {
    expect news_at("/?route=7&beat={beat}") == damaged
  }

  expect news_at(anns_link.replace("route=7", "route=0")) == "That link doesn't name a route."
  expect news_at("/?route=0&beat=") == "That link doesn't name a route."
  expect news_at(anns_link.replace("route=7&", "")) == ""
  expect news_at("/?route=7&from=Ann") == ""

  // Neither kind of link erases or renames the challenge that's there.
  expect news_at(anns_link) == ann_scored
  expect news_at("/?route=7&from=Bo&beat=") == "{damaged} | {ann_scored}"
  expect news_at("/?route=7&from=Bo") == ann_scored
}

test "a name gets to another browser letter for letter, and is cut to 20" {
  tab = open_tab("/?route=7")
  skip_to_summary(tab, fair_marks)
  tab.focus("Your name")
  for key in "<b>Zoë & Al?</b>".chars {
    tab.press(if key == ' ' { "space" } else { "{key}" })
  }

  expect not tab.is_visible(role(:dialog))
  friend = open_tab(shared_link(tab), browser: "phone")
  expect news(friend) == "<b>Zoë & Al?</b> scored 560 on route 7."
  expect friend.count(css(".race *")) == 0

  friend.visit(anns_link.replace("Ann", "ABCDEFGHIJKLMNOPQRSTUVWXYZ"))
  expect news(friend) == "ABCDEFGHIJKLMNOPQRST scored 560 on route 7."
  friend.visit(anns_link.replace("Ann", "+%20"))
  expect news(friend) == "Your friend scored 560 on route 7."
}

test "a saved challenge that's damaged is ignored" {
  tab = open_tab("/?route=7")
  good = `{"route":7,"name":"Ann","points":[84,86,62,62,94,96,76]}`
  for (part, damage) in [
    ("]}", ""), (",76", ""), ("76", "76,2"), ("76", "75"), ("76", "102"), ("76", "-2"),
    (":7,", ":8,"), ("Ann", "A".repeat(21)), (`"Ann"`, "3"),
  ] {
    tab.store(:unsent, "challenge/7", good)
    expect news(tab) == ann_scored
    tab.store(:unsent, "challenge/7", good.replace(part, damage))
    expect news(tab) == ""
  }
}

test "a title screen follows other tabs' challenges, unless its own link has one" {
  (plain, linked) = (open_tab("/?route=7"), open_tab(anns_link))
  expect news(plain) == ann_scored
  _ = open_tab(nameless_link)
  expect news(plain) == "Your friend scored 562 on route 7." and news(linked) == ann_scored
}

test "reloading a link makes it the challenge again, and another tab keeps to its own" {
  cy_scored = "Cy scored 606 on route 7."
  (first, second) = (open_tab(anns_link), open_tab(bos_link.replace("Bo", "Cy")))
  third = open_tab("/?route=7")
  expect [news(first), news(second), news(third)] == [ann_scored, cy_scored, cy_scored]
  first.reload()
  expect [news(first), news(second), news(third)] == [ann_scored, cy_scored, ann_scored]
}

test "with storage full, a link's challenge still comes before the saved one" {
  tab = open_blank_tab()
  tab.visit(nameless_link)
  tab.set_storage_full(true)
  tab.visit(anns_link)
  expect news(tab) == ann_scored
}
