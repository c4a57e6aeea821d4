// The page's figures and sentences.
import ./rhythm { ms_per_tick }
import ./score { Guess, grade }
import ./trip { Trip, perfect_total }

// A tick is a whole number of hundredths, so this is exact.
pub fn seconds(ticks: Int) -> Text {
  hundredths = ticks * ms_per_tick / 10
  "{hundredths / 100}.{(hundredths % 100).zero_pad(2)} s"
}

pub fn miss(guess: Guess) -> Text {
  if guess.miss() == 0 { return "exact" }
  side = if guess.mark < guess.round.meeting { "early" } else { "late" }
  "{seconds(guess.miss())} {side}"
}

pub fn verdict(guess: Guess) -> Text {
  wait = seconds(guess.round.wait())
  if guess.miss() == 0 { return "You called it to the tick, after a wait of {wait}." }
  "You were {miss(guess)}, which is {guess.percent_off()}% of the {wait} wait."
}

// What a whole trip's total says about the driver. Marking the middle every time gets about 260.
pub table rank(total: Int) -> Str {
  700       => "You are the metronome"
  620..=699 => "You could conduct traffic"
  520..=619 => "You have a drummer's ear"
  400..=519 => "You've found the beat"
  else      => "It was a foggy night"
}

// A result to share. It has a dot for each light, and gives none of the meetings away.
pub fn boast(trip: Trip) -> Text {
  dots = trip.guesses().map(guess => grade(guess.points()).emoji).join("")
  "Wipers and Turn Signal, route {trip.route}\n{dots} {trip.total()} of {perfect_total}"
}

// How a total stands beside the best from earlier trips, if there were any.
pub fn record(total: Int, earlier_best: Int?) -> Text {
  best = earlier_best else return "This was your first drive home."
  if total > best { "That beats your best of {best}." } else { "Your best is {best}." }
}
