// How a trip stands against a challenge, over the lights that it has scored so far.
import ./challenge { Challenge }
import ./score { Points }
import ./trip { Total, Trip }

pub data Race { friend: Text, their_points: List<Points>, own_total: Total }

// A race is between first tries, so a replay has none.
pub fn Race.between(trip: Trip, challenge: Challenge) -> Race? {
  if trip.is_replay { return none }
  Race {
    friend: challenge.sender(),
    their_points: challenge.points[..trip.guesses().size],
    own_total: trip.total(),
  }
}

pub fn Race.their_total(self) -> Int { @their_points.sum(scored => Int(scored)) }

// It's below zero if the friend is ahead.
pub fn Race.lead(self) -> Int { @own_total - @their_total() }
