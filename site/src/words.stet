// The page's figures and sentences.
import ./challenge { Challenge }
import ./offer { Offer }
import ./race { Race }
import ./rhythm { Rhythm, ms_per_tick }
import ./round { Round, preview_end }
import ./score { Guess, grade }
import ./trip { Trip, perfect_total }

// A tick is a whole number of hundredths, so this is exact.
pub fn seconds(ticks: Int) -> Text {
  hundredths = ticks * ms_per_tick / 10
  "{hundredths / 100}.{(hundredths % 100).zero_pad(2)} s"
}

pub fn miss(guess: Guess) -> Text {
  if guess.miss() == 0 { return "exact" }
  side = if guess.mark < guess.round.meeting { "early" } else { "late" }
  "{seconds(guess.miss())} {side}"
}

pub fn verdict(guess: Guess) -> Text {
  wait = seconds(guess.round.wait())
  if guess.miss() == 0 { return "You called it to the tick, after a wait of {wait}." }
  "You were {miss(guess)}, which is {guess.percent_off()}% of the {wait} wait."
}

// What there was to notice, so that the player can do better at the next light.
pub fn lesson(round: Round) -> Text {
  (wipers, signal) = (round.rhythms.wipers, round.rhythms.signal)
  if round.rhythms.dog is some(dog) {
    (sweeps, clicks) = (strikes_in_wait(round, wipers), strikes_in_wait(round, signal))
    return "It took {sweeps} sweeps, {clicks} clicks and {strikes_in_wait(round, dog)} nods."
  }

  (slow, quick, cycle) = if wipers.period >= signal.period {
    (wipers, signal, "sweep")
  } else {
    (signal, wipers, "click")
  }

  drift = min(slow.period % quick.period, quick.period - slow.period % quick.period)
  closing = "closed by {seconds(drift)} with each {cycle}."
  widest = widened_gap(slow, quick, round.meeting) else return "The gap {closing}"
  "The gap widened to {seconds(widest)}, then {closing}"
}

// The widest gap in the wait, if that's wider than at the slower one's last strike in the preview.
fn widened_gap(slow: Rhythm, quick: Rhythm, meeting: Int) -> Int? {
  last_seen = try slow.strikes_until(preview_end).last()
  hidden = slow.strikes_until(meeting).filter(tick => tick > preview_end)
  widest = try hidden.map(tick => gap_at(tick, quick)).max()
  if widest > gap_at(last_seen, quick) { widest } else { none }
}

// The ticks to the rhythm's nearest strike, whether that's before or after.
fn gap_at(tick: Int, rhythm: Rhythm) -> Int {
  since_strike = (tick - rhythm.offset).floor_mod(rhythm.period)
  min(since_strike, rhythm.period - since_strike)
}

fn strikes_in_wait(round: Round, rhythm: Rhythm) -> Int {
  rhythm.strikes_until(round.meeting).count(tick => tick > preview_end)
}

// What a whole trip's total says about the driver. Marking the middle every time gets about 260.
pub table rank(total: Int) -> Str {
  700       => "You are the metronome"
  620..=699 => "You could conduct traffic"
  520..=619 => "You have a drummer's ear"
  400..=519 => "You've found the beat"
  else      => "It was a foggy night"
}

// A result to share. It has a dot for each light, and gives none of the meetings away.
pub fn boast(trip: Trip) -> Text {
  dots = trip.guesses().map(guess => grade(guess.points()).emoji).join("")
  label = if trip.is_replay { " (replay)" } else { "" }
  "Wipers and Turn Signal, route {trip.route}{label}\n{dots} {trip.total()} of {perfect_total}"
}

pub fn dare(challenge: Challenge) -> Text {
  "{challenge.sender()} scored {challenge.total()} on route {challenge.route}."
}

pub fn replay_warning(offer: Offer) -> Text? {
  match offer {
    :replay(route) => "You've driven route {route} before, so this is a replay."
    :see_who_won(route) => "Driving route {route} again would be a replay."
    :start(_) | :carry_on(_, _) => none
  }
}

// How the race stands at the light that has just been scored.
pub fn race_so_far(race: Race) -> Text {
  latest = race.their_points.last() else panic("no light has been scored")
  got = "{race.friend} got {latest}."
  if race.lead() == 0 { return "{got} You're level." }
  leader = if race.lead() > 0 { "You lead" } else { "{race.friend} leads" }
  "{got} {leader} by {race.lead().abs()}."
}

pub fn outcome(race: Race) -> Text {
  (own, theirs) = (race.own_total, race.their_total())
  if race.lead() == 0 { return "It's a tie, at {own}." }
  if race.lead() > 0 {
    "You win, {own} to {theirs}."
  } else {
    "{race.friend} wins, {theirs} to {own}."
  }
}

// The summary's sentence about the route and the best total.
pub fn route_and_best(trip: Trip, is_looking_back: Bool, earlier_best: Int?) -> Text {
  if not trip.is_replay and not is_looking_back {
    return "Route {trip.route}. {record(trip.total(), earlier_best)}"
  }

  heading = if trip.is_replay { "Route {trip.route}, a replay." } else { "Route {trip.route}." }
  best = earlier_best else return heading
  "{heading} Your best is {best}."
}

// How a total stands beside the best from earlier trips, if there were any.
fn record(total: Int, earlier_best: Int?) -> Text {
  best = earlier_best else return "This was your first drive home."
  if total > best { "That beats your best of {best}." } else { "Your best is {best}." }
}
