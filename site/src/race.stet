// How a trip stands against a challenge, over the lights that it has scored so far.
import ./challenge { Challenge }
import ./round { HiddenTick }
import ./route { Light, deal }
import ./score { Guess, Points }
import ./trip { Total, Trip }

// A mark is none if the challenge has no good one at that light.
pub data Race {
  friend: Text,
  their_points: List<Points>,
  their_marks: List<HiddenTick?>,
  own_total: Total,
}

// A race is between first tries, so a replay has none.
pub fn Race.between(trip: Trip, challenge: Challenge) -> Race? {
  claim (result is none) == trip.is_replay

  // It has the friend's points at just the lights where the player has a result.
  claim if result is some(race) {
    race.their_points.size == trip.guesses().size
      and challenge.points.starts_with(race.their_points)
      and race.own_total == trip.total()
  }

  // The same goes for their marks.
  claim if result is some(race) {
    race.their_marks.size == trip.guesses().size and every i, guess in trip.guesses() {
      race.their_marks[i] == challenge.mark_at(Light.all[i], guess.round)
    }
  }

  // However a link was edited, no mark is shown beside points that it wouldn't score.
  claim if result is some(race) {
    every i, shown in race.their_marks {
      if shown is some(mark) {
        Guess { round: deal(trip.route, Light.all[i]), mark }.points() == race.their_points[i]
      }
    }
  }

  if trip.is_replay { return none }
  guesses = trip.guesses()
  Race {
    friend: challenge.sender(),
    their_points: challenge.points[..guesses.size],
    their_marks: List.filled_by(
      guesses.size,
      i => challenge.mark_at(Light.all[i], guesses[i].round),
    ),
    own_total: trip.total(),
  }
}

// Whoever races a friend's trip gets each of its marks, at the very tick, even one that scored 0.
pub proof fn marks_arrive(friends: Trip, name: Text, own: Trip) {
  require friends.guesses().size == 7 and own.route == friends.route and not own.is_replay
  claim if Challenge.to_beat(friends, name) returns sent {
    Race.between(own, sent) is some(race)
      and every i in 0..own.guesses().size { race.their_marks[i] == friends.guesses()[i].mark }
  }
}

pub fn Race.their_total(self) -> Int { @their_points.sum(scored => Int(scored)) }

// It's below zero if the friend is ahead.
pub fn Race.lead(self) -> Int {
  claim result == @own_total - @their_points.sum(scored => Int(scored))

  @own_total - @their_total()
}
