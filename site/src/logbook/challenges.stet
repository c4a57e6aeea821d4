// Each route's challenge, under a key of its own. There's a copy in `:local` and one in `:unsent`.
// A crash can take the first back to an older challenge, and the recovery a moment after the page
// opens can do the same to the second, so the later copy counts.
import format { Flat }
import json
import page
import storage
import ../challenge { Challenge }
import ../opening { Opening }
import ../route { Route }
import ../seal { Seal }
import ./numbered

const prefix = "challenge/"

fn key_for(route: Route) -> Text { "{prefix}{route}" }

pub fn saved_at(route: Route) -> Challenge? { latest_copy(route)?.challenge.value }

fn latest_copy(route: Route) -> Opening? {
  opening.latest(copy_in(:local, route), copy_in(:unsent, route))
}

// A copy that's damaged counts as none.
fn copy_in(area: page.StorageArea, route: Route) -> Opening? {
  text = try Storage.get(area, key_for(route))
  saved = json.try_decode<Opening>(text) else try without_damaged_seals(text)
  if saved.challenge.value.route == route { saved } else { none }
}

// A seal that can't be read costs the race only that mark.
fn without_damaged_seals(text: Str) -> Opening? {
  var fields = try json.Tree.read_json(text)
  seals = try fields.remove("seals")
  saved = try json.try_decode<Opening>(fields.json())
  var challenge = saved.challenge.value
  for i in 0..challenge.seals.size {
    if seals.root().item(i).as_int() is some(number) { challenge.seals[i] = Seal.of(number) }
  }

  Opening { ..saved, challenge: Flat(challenge) }
}

// If the storage is full, the link still has the challenge.
pub fn save(linked: Challenge) {
  saved = opening.opened(linked, Clock.now(), latest_copy(linked.route))
  write_copy(:unsent, saved)
  write_copy(:local, saved)
}

// Gives `:unsent` each challenge that a recovery has taken from it, so that another crash can't
// lose it.
pub fn restore() {
  for number in numbered.saved_under(:local, prefix) {
    route = Route.of(number) else continue
    if Storage.get(:local, key_for(route)) == Storage.get(:unsent, key_for(route)) { continue }
    latest = latest_copy(route) else continue
    if copy_in(:unsent, route) != latest { write_copy(:unsent, latest) }
  }
}

fn write_copy(area: page.StorageArea, saved: Opening) {
  _ = Storage.set(area, key_for(saved.challenge.value.route), json.encode(saved))
}

// Tells of a challenge that another tab has saved, or that has come back after a crash.
pub helper watch(on.change) {
  live listener = storage.watch(prefix, on.outside_change: on.change())
}
