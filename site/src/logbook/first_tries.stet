// Each route's first try. They're in `:unsent`, which outlasts a crash, and each has a key of its
// own, so damage to one can't spoil another.
import json
import storage
import ../first_try { FirstTry }
import ../route { Route }
import ../trip { Trip }

const prefix = "first-try/"
const latest_key = "{prefix}latest"

// This asks the browser each time, since another tab may have added a mark. A try that's damaged
// counts as none.
pub fn at(route: Route) -> FirstTry {
  saved = Storage.get(:unsent, "{prefix}{route}") else return FirstTry()
  json.try_decode<FirstTry>(saved) else FirstTry()
}

// The route whose first try last got a mark.
pub fn latest_route() -> Route? { Route.of(try Storage.get(:unsent, latest_key)?.to_int()) }

pub fn add_marks(trip: Trip) {
  var first_try = at(trip.route)
  if first_try.fill_in(trip.marks()) and save(trip.route, first_try) {
    _ = Storage.set(:unsent, latest_key, "{trip.route}")
  }
}

pub fn finish(route: Route) {
  var first_try = at(route)
  first_try.finish()
  _ = save(route, first_try)
}

// Returns false if the storage is full, and the game then goes on without it.
fn save(route: Route, first_try: FirstTry) -> Bool {
  Storage.set(:unsent, "{prefix}{route}", json.encode(first_try))
}

// Tells of a first try that another tab has changed, or that has come back after a crash.
pub helper watch(on.change) {
  live listener = storage.watch(prefix, on.outside_change: on.change())
}
