// Scoring a mark. A miss counts for its share of the wait, so a second matters less at a long light
// than at a short one.
import ./round { HiddenTick, Round }

pub const full_points = 100
pub const points_per_percent = 2

pub type Points = Int where 0 <= it <= full_points

// A round, and where the player said that its meeting would be.
pub data Guess { round: Round, mark: HiddenTick }

// The ticks between the mark and the meeting.
pub fn Guess.miss(self) -> Int {
  claim result >= 0 and (@mark + result == @round.meeting or @mark - result == @round.meeting)

  (@mark - @round.meeting).abs()
}

// The miss as a percentage of the wait. It's rounded up, so that only an exact mark shows as 0%.
pub fn Guess.percent_off(self) -> Int {
  claim (result - 1) * @round.wait() < 100 * @miss() <= result * @round.wait()

  (100 * @miss() + @round.wait() - 1) / @round.wait()
}

pub fn Guess.points(self) -> Points {
  claim result == max(0, 100 - 2 * @percent_off())
  claim (result == 100) == (@mark == @round.meeting)

  max(0, full_points - points_per_percent * @percent_off())
}

// Whoever misses by a smaller share of their wait never scores less, even at another light.
pub proof fn closer_never_scores_less(closer: Guess, further: Guess) {
  require closer.miss() * further.round.wait() <= further.miss() * closer.round.wait()
  claim closer.points() >= further.points()

  rounding_up_keeps_order(
    closer.miss(),
    closer.round.wait(),
    closer.percent_off(),
    further.miss(),
    further.round.wait(),
    further.percent_off(),
  )
}

// If a/b is at most c/d, then their percentages p and q are in the same order once rounded up.
proof fn rounding_up_keeps_order(a: Int, b: Int, p: Int, c: Int, d: Int, q: Int) {
  require b > 0, d > 0, a * d <= c * b
  require (p - 1) * b < 100 * a, 100 * c <= q * d
  claim p <= q

  prove (p - 1) * b * d < 100 * a * d
}

pub table Grade | headline: Str         | emoji: Str {
  exact         | "Dead on!"            | "🎯"
  close         | "Right in the groove" | "🟢"
  near          | "Not far off"         | "🟡"
  wide          | "Out of step"         | "🟠"
  lost          | "Lost in the fog"     | "🔴"
}

pub table grade(points: Points) -> Grade {
  100     => :exact
  85..=99 => :close
  60..=84 => :near
  25..=59 => :wide
  else    => :lost
}
