// How a trip stands against a challenge, over the lights that it has scored so far.
import ./challenge { Challenge }
import ./round { HiddenTick }
import ./route { Light }
import ./score { Points }
import ./trip { Total, Trip }

// A mark is none if the challenge has no good one at that light.
pub data Race {
  friend: Text,
  their_points: List<Points>,
  their_marks: List<HiddenTick?>,
  own_total: Total,
}

// A race is between first tries, so a replay has none.
pub fn Race.between(trip: Trip, challenge: Challenge) -> Race? {
  claim (result is none) == trip.is_replay

  // It has the friend's points at just the lights where the player has a result.
  claim if result is some(race) {
    race.their_points.size == trip.guesses().size
      and challenge.points.starts_with(race.their_points)
      and race.own_total == trip.total()
  }

  if trip.is_replay { return none }
  guesses = trip.guesses()
  Race {
    friend: challenge.sender(),
    their_points: challenge.points[..guesses.size],
    their_marks: List.filled_by(
      guesses.size,
      i => challenge.mark_at(Light.all[i], guesses[i].round),
    ),
    own_total: trip.total(),
  }
}

pub fn Race.their_total(self) -> Int { @their_points.sum(scored => Int(scored)) }

// It's below zero if the friend is ahead.
pub fn Race.lead(self) -> Int {
  claim result == @own_total - @their_points.sum(scored => Int(scored))

  @own_total - @their_total()
}
