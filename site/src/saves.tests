// Steps that put things in the browser's storage, and that read it back, for other tests to use.
import json
import test_tabs { BrowserTab, TabStorageArea }

// Saves a first try as another tab would, where a new mark also makes its route the latest.
pub fn store_first_try(
  tab: BrowserTab,
  marks: [Int],
  route: Int = 7,
  is_finished: Bool = false,
  is_heard: Bool = true,
) {
  text = json.fill(`{"marks": ?, "is_finished": ?}`, marks, is_finished)
  tab.store(:unsent, "first-try/{route}", text, is_heard: is_heard)
  if not is_finished {
    tab.store(:unsent, "first-try/latest", "{route}", is_heard: is_heard)
  }
}

pub data Snapshot { local: Map<Text, Text?>, unsent: Map<Text, Text?> }

pub fn snapshot(tab: BrowserTab) -> Snapshot {
  Snapshot { local: texts_in(tab, :local), unsent: texts_in(tab, :unsent) }
}

fn texts_in(tab: BrowserTab, area: TabStorageArea) -> Map<Text, Text?> {
  Map.of(tab.stored_keys(area), key => (key, tab.stored(area, key)))
}
