// What the page's address says, as in `?route=7&from=Ann&beat=…&marks=…`.
import router
import ./challenge { Challenge }
import ./route { Route }

pub live is_route_damaged = router.query("route") is not none and route() is none

pub live is_challenge_damaged =
  route() is not none and router.query("beat") is not none and challenge() is none

pub fn route() -> Route? { Route.of(try router.query("route")?.to_int()) }

pub fn challenge() -> Challenge? {
  (from, marks) = (router.query("from") else "", router.query("marks") else "")
  Challenge.read(try route(), from, try router.query("beat"), marks)
}

// Clears a query that has a route, so that a reload won't go back to it.
pub fn forget() {
  if router.query("route") is not none { router.replace("?") }
}
