// What the title screen makes of a link's challenge.
import test_tabs { BrowserTab, css, open_blank_tab, open_tab, role }
import ./driver { anns_link, bos_link, fair_marks, shared_link, skip_to_summary, text_at, text_of }
import ./saves { store_first_try }

with test_tabs

const ann_scored = "Ann scored 560 on route 7."
const damaged = "That link's challenge is damaged."
const nameless_link = "/?route=7&beat=100-100-100-100-100-60-2"

// The parts of the title screen that tell of a link or a challenge.
const news = ".notice, .race"

test "a link's challenge is remembered for its route, in place of the earlier one" {
  expect text_at(anns_link, news) == ann_scored and text_at("/?route=7", news) == ann_scored
  expect text_at("/", news) == "" and text_at("/?route=8", news) == ""
  expect text_at("/?route=8&from=Cy&beat=0-0-0-0-0-0-0", news) == "Cy scored 0 on route 8."
  expect text_at("/?route=7", news) == ann_scored
  expect text_at(nameless_link, news) == "Your friend scored 562 on route 7."
  expect text_at("/?route=7", news) == "Your friend scored 562 on route 7."
}

test "with no link, a challenge shows only while its route is offered to carry on" {
  tab = open_tab(anns_link)
  store_first_try(tab, fair_marks[..3])
  expect text_at("/", news) == ann_scored
  expect text_at("/?route=0&from=Cy&beat=0-0-0-0-0-0-0", news)
    == "That link doesn't name a route. | {ann_scored}"
  store_first_try(tab, fair_marks, is_finished: true)
  expect text_at("/", news) == ""
}

test "a damaged challenge says so, and the link is then the route alone" {
  for beat in ["84-86-62-62-94-96", "84-86-62-62-94-96-7", "102-86-62-62-94-96-76", ""] {
    expect text_at("/?route=7&beat={beat}", news) == damaged
  }

  expect text_at(anns_link.replace("route=7", "route=0"), news) == "That link doesn't name a route."
  expect text_at("/?route=0&beat=", news) == "That link doesn't name a route."
  expect text_at(anns_link.replace("route=7&", ""), news) == ""
  expect text_at("/?route=7&from=Ann", news) == ""

  // Neither kind of link erases or renames the challenge that's there.
  expect text_at(anns_link, news) == ann_scored
  expect text_at("/?route=7&from=Bo&beat=", news) == "{damaged} | {ann_scored}"
  expect text_at("/?route=7&from=Bo", news) == ann_scored
}

test "a name gets to another browser letter for letter, and is cut to 20" {
  tab = open_tab("/?route=7")
  skip_to_summary(tab, fair_marks)
  tab.focus("Your name")
  for key in "<b>Zoë & Al?</b>".chars {
    tab.press(if key == ' ' { "space" } else { "{key}" })
  }

  expect not tab.is_visible(role(:dialog))
  friend = open_tab(shared_link(tab), browser: "phone")
  expect text_of(friend, news) == "<b>Zoë & Al?</b> scored 560 on route 7."
  expect friend.count(css(".race *")) == 0

  friend.visit(anns_link.replace("Ann", "ABCDEFGHIJKLMNOPQRSTUVWXYZ"))
  expect text_of(friend, news) == "ABCDEFGHIJKLMNOPQRST scored 560 on route 7."
  friend.visit(anns_link.replace("Ann", "+%20"))
  expect text_of(friend, news) == "Your friend scored 560 on route 7."
}

test "a saved challenge that's damaged is ignored" {
  tab = open_tab("/?route=7")
  good = `{"route":7,"name":"Ann","points":[84,86,62,62,94,96,76]}`
  for (part, damage) in [
    ("]}", ""), (",76", ""), ("76", "76,2"), ("76", "75"), ("76", "102"), ("76", "-2"),
    (":7,", ":8,"), ("Ann", "A".repeat(21)), (`"Ann"`, "3"),
  ] {
    tab.store(:unsent, "challenge/7", good)
    expect text_of(tab, news) == ann_scored
    tab.store(:unsent, "challenge/7", good.replace(part, damage))
    expect text_of(tab, news) == ""
  }
}

test "a title screen follows other tabs' challenges, unless its own link has one" {
  (plain, linked) = (open_tab("/?route=7"), open_tab(anns_link))
  expect text_of(plain, news) == ann_scored
  _ = open_tab(nameless_link)
  expect text_of(plain, news) == "Your friend scored 562 on route 7."
    and text_of(linked, news) == ann_scored
}

test "reloading a link makes it the challenge again, and another tab keeps to its own" {
  bo_scored = "Bo scored 606 on route 7."
  tabs: List<BrowserTab> = [open_tab(anns_link), open_tab(bos_link), open_tab("/?route=7")]
  expect tabs.map(tab => text_of(tab, news)) == [ann_scored, bo_scored, bo_scored]
  tabs[0].reload()
  expect tabs.map(tab => text_of(tab, news)) == [ann_scored, bo_scored, ann_scored]
}

test "with storage full, a link's challenge still comes before the saved one" {
  tab = open_blank_tab()
  tab.visit(nameless_link)
  tab.set_storage_full(true)
  tab.visit(anns_link)
  expect text_of(tab, news) == ann_scored
}
