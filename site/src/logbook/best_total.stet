// The best total, which is in a slot. A slot can lose a save to a crash, or to another tab's at the
// same moment. So each total is also kept in `:unsent`, which outlasts a crash, under a key that no
// other total can write over.
import storage
import ../best
import ../trip { Total, Trip }
import ./first_tries
import ./numbered

const prefix = "total/"

// Anything that's saved here and isn't a Total reads as none.
live slot = storage.slot<Total?>("best-total", none)

// This asks the browser each time, since a tab that was frozen may have missed a new best.
pub fn so_far() -> Total? {
  @slot.read_again()
  best.so_far(@slot.value, saved_totals())
}

// Counts a first try toward the best, which finishes it. Returns what the best was before.
pub fn count(finished: Trip) -> Total? {
  proved require finished.guesses().size == 7 and not finished.is_replay

  earlier_totals = saved_totals()

  // `change` sees the newest best, even one from another tab that this one hasn't heard about.
  earlier_best = @slot.change(saved => best.raise(edit saved, earlier_totals, finished))

  // If the storage is full, the slot has already said so, and the first try can count another day.
  if Storage.set(:unsent, "{prefix}{finished.total()}", "scored") {
    first_tries.finish(finished.route)
  }

  earlier_best
}

fn saved_totals() -> List<Total> {
  numbered.saved_under(:unsent, prefix).filter_map(number => Total.of(number))
}
