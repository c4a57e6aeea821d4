// The first tries and the challenges that the browser keeps. They're in `:unsent`, which outlasts a
// crash, and each has a key of its own, so damage to one can't spoil another.
import json
import page
import ./challenge { Challenge }
import ./first_try { FirstTry }
import ./opening
import ./route { Route }
import ./seal { Seal }
import ./trip { Trip }

pub const prefix = "first-try/"
const latest_key = "{prefix}latest"
pub const challenge_prefix = "challenge/"

// This asks the browser each time, since another tab may have added a mark. A try that's damaged
// counts as none.
pub fn first_try_at(route: Route) -> FirstTry {
  saved = Storage.get(:unsent, "{prefix}{route}") else return FirstTry()
  json.try_decode<FirstTry>(saved) else FirstTry()
}

// The route whose first try last got a mark.
pub fn latest_route() -> Route? { Route.of(try Storage.get(:unsent, latest_key)?.to_int()) }

pub fn add_marks(trip: Trip) {
  var first_try = first_try_at(trip.route)
  if first_try.fill_in(trip.marks()) and save(trip.route, first_try) {
    _ = Storage.set(:unsent, latest_key, "{trip.route}")
  }
}

pub fn finish(route: Route) {
  var first_try = first_try_at(route)
  first_try.finish()
  _ = save(route, first_try)
}

// Returns false if the storage is full, and the game then goes on without it.
fn save(route: Route, first_try: FirstTry) -> Bool {
  Storage.set(:unsent, "{prefix}{route}", json.encode(first_try))
}

// A challenge has a second copy in `:local`. A crash can take that one back to an older challenge,
// and the recovery a moment after the page opens can do the same to `:unsent`, so the later counts.
pub fn challenge_at(route: Route) -> Challenge? {
  opening.latest(challenge_in(:local, route), challenge_in(:unsent, route))
}

// A challenge that's damaged counts as none.
fn challenge_in(area: page.StorageArea, route: Route) -> Challenge? {
  text = try Storage.get(area, "{challenge_prefix}{route}")
  saved = json.try_decode<Challenge>(text) else try without_damaged_seals(text)
  if saved.route == route { saved } else { none }
}

// A seal that can't be read costs the race only that mark.
fn without_damaged_seals(text: Str) -> Challenge? {
  var fields = try json.Tree.read_json(text)
  seals = try fields.remove("seals")
  var challenge = try json.try_decode<Challenge>(fields.json())
  for i in 0..challenge.seals.size {
    if seals.root().item(i).as_int() is some(number) { challenge.seals[i] = Seal.of(number) }
  }

  challenge
}

// If the storage is full, the link still has the challenge.
pub fn save_challenge(linked: Challenge) {
  challenge = opening.opened(linked, Clock.now(), challenge_at(linked.route))
  put_challenge(:unsent, challenge)
  put_challenge(:local, challenge)
}

// Gives `:unsent` each challenge that a recovery has taken from it, so that another crash can't
// lose it.
pub fn restore_challenges() {
  for key in Storage.keys(:local) {
    route = route_named_by(key) else continue
    if Storage.get(:local, key) == Storage.get(:unsent, key) { continue }
    latest = challenge_at(route) else continue
    if challenge_in(:unsent, route) != latest { put_challenge(:unsent, latest) }
  }
}

fn route_named_by(key: Str) -> Route? { Route.of(try key.strip_prefix(challenge_prefix)?.to_int()) }

fn put_challenge(area: page.StorageArea, challenge: Challenge) {
  _ = Storage.set(area, "{challenge_prefix}{challenge.route}", json.encode(challenge))
}
