// The best total, which the browser keeps from one visit to the next.
import ./trip { Total, Trip }

// Counts a whole trip's total toward the best, and returns what the best was before.
pub fn raise(edit best: Total?, finished: Trip) -> Total? {
  proved require finished.guesses().size == 7
  claim result == old best
  claim best == finished.total() or best == old best

  // The best never goes down, and no trip has scored more.
  claim best is some(now) and now >= finished.total() and now >= (old best else 0)

  earlier = best
  best = max(earlier else 0, finished.total())
  earlier
}
