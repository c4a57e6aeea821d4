// A route's challenge is the one whose link was opened last, crash or no crash.
import random
import test_tabs { BrowserTab, TabStorageArea, open_tab, wait }
import ../driver { link_from, text_at }
import ../saves { Snapshot, snapshot }

with test_tabs

// The tab is closed again, since an open one would hear of the recovery and act on it.
fn saved_now() -> Snapshot {
  tab = open_tab("/")
  found = snapshot(tab)
  tab.close()
  found
}

fn put_back(tab: BrowserTab, area: TabStorageArea, texts: Map<Text, Text?>, is_heard: Bool) {
  for key in tab.stored_keys(area) + texts.keys() {
    tab.store(area, key, texts.get(key) else none, is_heard: is_heard)
  }
}

// Takes the storage back to what was last on disk, and returns what it had been.
fn crash(on_disk: Snapshot) -> Snapshot {
  lost = saved_now()
  tab = open_tab("/")
  put_back(tab, :local, on_disk.local, false)
  put_back(tab, :unsent, on_disk.unsent, false)
  tab.close()
  wait(5s)
  lost
}

// A moment after a page has opened, Stet makes `:unsent` what it was at the crash, even over what
// has been saved there since.
fn recover(tab: BrowserTab, lost: Snapshot) { put_back(tab, :unsent, lost.unsent, true) }

fn expect_challenge(route: Int, friend: Str) {
  expect text_at("/?route={route}", ".race") == "{friend} scored 0 on route {route}."
}

test "however links are opened between crashes, each route has the one that was opened last" {
  set_time_limit(10m)
  var rng = random.new(each(1, 2, 3, 4))
  var on_disk = saved_now(), latest = Map<Int, Text>()
  for turn in 0..6 {
    lost = if rng.below(3) > 0 { some(crash(on_disk)) } else { none }

    // Some links are closed at once, and some are still open at the recovery.
    var tabs = List<BrowserTab>()
    for link in 0..rng.below(3) {
      (route, friend) = (7 + rng.below(2), "F{turn}-{link}")
      latest[route] = friend
      tab = open_tab(link_from(friend, route, 0))
      if rng.below(2) == 0 { tab.close() } else { tabs.push(tab) }
    }

    if tabs.is_empty() { tabs.push(open_tab("/")) }
    if lost is some(before) { recover(tabs[0], before) }
    for tab in tabs { tab.close() }

    for route, friend in latest { expect_challenge(route, friend) }
    if rng.below(3) == 0 { on_disk = saved_now() }
  }
}

// Saves Ann's challenge to route 7 in both copies, with these fields after her points.
fn store_anns(more_fields: Str) {
  tab = open_tab("/")
  text = `{"route":7,"name":"Ann","points":[0,0,0,0,0,0,0]` + more_fields + "}"
  for area in [TabStorageArea.local, :unsent] { tab.store(area, "challenge/7", text) }
  tab.close()
}

test "a link outlasts a saved challenge that has no time, or is from a clock that was ahead" {
  store_anns(each("", `,"opened_at":"2099-01-01T00:00:00.000Z"`))
  expect_challenge(7, "Ann")
  on_disk = saved_now()

  // First the recovery brings Ann's back, and then a crash does.
  tab = open_tab(link_from("Cy", 7, 0))
  recover(tab, on_disk)
  tab.close()
  expect_challenge(7, "Cy")
  lost = crash(on_disk)
  recover(open_tab("/"), lost)
  expect_challenge(7, "Cy")
}

test "a copy that's damaged gives way to the other" {
  open_tab(link_from("Cy", 7, 0)).close()
  tab = open_tab("/")
  tab.store(each(TabStorageArea.local, :unsent), "challenge/7", `{"route":7,"na`, is_heard: false)
  expect_challenge(7, "Cy")
}
