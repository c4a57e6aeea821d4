// What the title screen offers.
import ./first_try { FirstTry }
import ./route { Route }

// A start with no route is on a random one.
pub type Offer =
  | start(route: Route?)
  | replay(route: Route)
  | see_who_won(route: Route)
  | carry_on(route: Route, lights_behind: Int)

pub fn Offer.route(self) -> Route? {
  match self {
    :start(route) => route
    :replay(route) | :see_who_won(route) | :carry_on(route, _) => route
  }
}

// The route is the link's, or with no link the one that last got a first mark.
pub fn offer_for(route: Route, first_try: FirstTry, is_linked: Bool, has_challenge: Bool) -> Offer {
  spec lights = first_try.marks.size
  spec is_under_way = lights > 0 and not first_try.is_finished
  spec is_driven_again = is_linked and first_try.is_finished
  claim (result == :carry_on(route, lights)) == is_under_way
  claim (result == :replay(route)) == (is_driven_again and not has_challenge)
  claim (result == :see_who_won(route)) == (is_driven_again and has_challenge)
  claim (result is :start(_)) == (lights == 0 or (first_try.is_finished and not is_linked))

  // With no link, a route is offered only to carry on.
  claim result.route() == if is_linked or is_under_way { some(route) } else { none }

  if first_try.is_under_way() { return :carry_on(route, first_try.marks.size) }
  if not is_linked { return :start(none) }
  if not first_try.is_finished { return :start(route) }
  if has_challenge { :see_who_won(route) } else { :replay(route) }
}
