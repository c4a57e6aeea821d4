// Which of a route's challenges had its link opened last. A crash can hide one for a while and then
// bring it back, so the order in which they were saved doesn't tell.
import format { Flat }
import json { Json }
import ./challenge { Challenge }

// A challenge as it's saved, with the time at which this browser opened its link. A save from
// before they had times counts as older than any other.
pub data Opening { challenge: Flat<Challenge>, opened_at: Moment = Moment.epoch() }

pub Opening is Json { is_saved = true }

// The link comes after the saved challenge, even if the clock has been set back.
pub fn opened(linked: Challenge, now: Moment, saved: Opening?) -> Opening {
  claim result.challenge.value == linked

  opened_at = if saved is some(earlier) { max(now, earlier.opened_at + 1ms) } else { now }
  Opening { challenge: Flat(linked), opened_at }
}

// A tie goes to the first.
pub fn latest(first: Opening?, second: Opening?) -> Opening? {
  claim result == first or result == second
  claim if first is some(one) { result is some(kept) and kept.opened_at >= one.opened_at }
  claim if second is some(other) { result is some(kept) and kept.opened_at >= other.opened_at }

  (one, other) = (first else return second, second else return first)
  if other.opened_at > one.opened_at { other } else { one }
}

// Nothing that a crash brings back takes a link's place, if the link saw it or the clock had passed
// it. That's so whichever of the two copies it's in.
pub proof fn link_outlasts(linked: Challenge, now: Moment, saved: Opening?, older: Opening) {
  spec is_before_end_of_time = older.opened_at < older.opened_at + 1ms

  require older.opened_at < now or (saved == older and is_before_end_of_time)

  spec newer = opened(linked, now, saved)
  claim latest(newer, older) == newer and latest(older, newer) == newer
}
