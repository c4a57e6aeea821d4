// What the title screen offers.
import ./first_try { FirstTry }
import ./route { Route }

pub type Offer = start | replay(route: Route) | carry_on(route: Route, lights_behind: Int)

// The route is the link's, or with no link the one that last got a first mark.
pub fn offer_for(route: Route, first_try: FirstTry, is_linked: Bool) -> Offer {
  spec lights = first_try.marks.size
  claim (result == :carry_on(route, lights)) == (lights > 0 and not first_try.is_finished)
  claim (result == :replay(route)) == (is_linked and first_try.is_finished)
  claim (result == :start) == (lights == 0 or (first_try.is_finished and not is_linked))

  if first_try.is_under_way() { return :carry_on(route, first_try.marks.size) }
  if first_try.is_finished and is_linked { :replay(route) } else { :start }
}
