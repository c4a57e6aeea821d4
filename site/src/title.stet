// The title screen's state, which comes from the link and the logbook.
import ./challenge { Challenge }
import ./link
import ./logbook/challenges
import ./logbook/first_tries
import ./offer { Offer, offer_for }
import ./route { Route }
import ./words

// The dare tells of the challenge at the offer's route. It's all that a view gets of that, since a
// light's points mustn't be shown before the player has driven it.
pub data Title { offer: Offer = :start(none), dare: Text? = none }

pub var shown = look_up()

fn look_up() -> Title {
  linked = link.route()
  route = linked else first_tries.latest_route() else return Title {}
  challenge = current_challenge(route)
  offer = offer_for(route, first_tries.at(route), linked is not none, challenge is not none)
  Title { offer, dare: if offer.route() == route { challenge.map(words.dare) } else { none } }
}

pub fn refresh() { @shown = look_up() }

// What a trip on this route sets off to race, which is nothing unless the offer is for that route.
// It's looked up afresh, since a tab that was frozen may have missed a new one.
pub fn challenge_for(route: Route) -> Challenge? {
  if @shown.offer.route() == route { current_challenge(route) } else { none }
}

// The link's own challenge comes first, as it may not have been saved.
fn current_challenge(route: Route) -> Challenge? {
  if link.challenge() is some(linked) and linked.route == route { return linked }
  challenges.saved_at(route)
}

task remember_challenge {
  if link.challenge() is some(linked) { challenges.save(linked) }
}

// Another tab may save something while the title screen is up, and so may the recovery from a
// crash. Nothing reads these two, but a helper only runs while it's held in a live value.
live first_try_watcher = first_tries.watch(on.change: refresh())
live challenge_watcher = challenges.watch(on.change: catch_up())

// The recovery may have written over a challenge that was saved as a page opened.
fn catch_up() {
  challenges.restore()
  refresh()
}
