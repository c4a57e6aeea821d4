// The best total, which the browser keeps from one visit to the next.
import ./trip { Total }

// Counts a trip's total toward the best, and returns what the best was before.
pub fn raise(edit best: Total?, total: Total) -> Total? {
  claim result == old best
  claim best == total or best == old best

  // The best never goes down, and no trip has scored more.
  claim best is some(now) and now >= total and now >= (old best else 0)

  earlier = best
  best = max(earlier else 0, total)
  earlier
}
