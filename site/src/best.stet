// The best total, which the browser keeps from one visit to the next.
import ./trip { Total, Trip }

// The saved best may have been lost, so the totals of earlier trips count too.
pub fn so_far(saved: Total?, earlier_totals: [Total]) -> Total? {
  claim result == saved or (result is some(best) and earlier_totals.has(best))
  claim if saved is some(was) { result is some(best) and best >= was }
  claim every total in earlier_totals { result is some(best) and best >= total }

  highest = earlier_totals.max() else return saved
  max(saved else 0, highest)
}

// Counts a whole trip's total toward the best, and returns what the best was before.
pub fn raise(edit best: Total?, earlier_totals: [Total], finished: Trip) -> Total? {
  proved require finished.guesses().size == 7 and not finished.is_replay
  claim result == old best or (result is some(earlier) and earlier_totals.has(earlier))
  claim best == finished.total() or best == result

  // The best never goes down, and no trip has scored more.
  claim if old best is some(was) { result is some(earlier) and earlier >= was }
  claim every total in earlier_totals { result is some(earlier) and earlier >= total }
  claim best is some(now) and now >= finished.total() and now >= (result else 0)

  earlier = so_far(best, earlier_totals)
  best = max(earlier else 0, finished.total())
  earlier
}
