// Each route's challenge, under a key of its own. There's a copy in `:local` and one in `:unsent`.
// A crash can take the first back to an older challenge, and the recovery a moment after the page
// opens can do the same to the second, so the later copy counts.
import json
import page
import storage
import ../challenge { Challenge }
import ../opening
import ../route { Route }
import ../seal { Seal }
import ./numbered

const prefix = "challenge/"

fn key_for(route: Route) -> Text { "{prefix}{route}" }

pub fn saved_at(route: Route) -> Challenge? {
  opening.latest(copy_in(:local, route), copy_in(:unsent, route))
}

// A copy that's damaged counts as none.
fn copy_in(area: page.StorageArea, route: Route) -> Challenge? {
  text = try Storage.get(area, key_for(route))
  saved = json.try_decode<Challenge>(text) else try without_damaged_seals(text)
  if saved.route == route { saved } else { none }
}

// A seal that can't be read costs the race only that mark.
fn without_damaged_seals(text: Str) -> Challenge? {
  var fields = try json.Tree.read_json(text)
  seals = try fields.remove("seals")
  var challenge = try json.try_decode<Challenge>(fields.json())
  for i in 0..challenge.seals.size {
    if seals.root().item(i).as_int() is some(number) { challenge.seals[i] = Seal.of(number) }
  }

  challenge
}

// If the storage is full, the link still has the challenge.
pub fn save(linked: Challenge) {
  challenge = opening.opened(linked, Clock.now(), saved_at(linked.route))
  write_copy(:unsent, challenge)
  write_copy(:local, challenge)
}

// Gives `:unsent` each challenge that a recovery has taken from it, so that another crash can't
// lose it.
pub fn restore() {
  for number in numbered.saved_under(:local, prefix) {
    route = Route.of(number) else continue
    if Storage.get(:local, key_for(route)) == Storage.get(:unsent, key_for(route)) { continue }
    latest = saved_at(route) else continue
    if copy_in(:unsent, route) != latest { write_copy(:unsent, latest) }
  }
}

fn write_copy(area: page.StorageArea, challenge: Challenge) {
  _ = Storage.set(area, key_for(challenge.route), json.encode(challenge))
}

// Tells of a challenge that another tab has saved, or that has come back after a crash.
pub helper watch(on.change) {
  live listener = storage.watch(prefix, on.outside_change: on.change())
}
