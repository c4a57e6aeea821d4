// How a rhythm looks between its strikes. Everything that moves is a function of the clock, so the
// pictures can't drift from the ticks that are scored.
import ./rhythm { Rhythm, ms_per_tick }

// How far it is from one strike to the next, from 0 up to 1. It rests at 0 until it's time to set
// off for its first strike.
pub fn progress(rhythm: Rhythm, clock_ms: Int) -> F64 {
  period_ms = rhythm.period * ms_per_tick
  since_first = clock_ms - rhythm.offset * ms_per_tick
  if since_first < -period_ms { return 0.0 }
  F64(since_first.floor_mod(period_ms)) / F64(period_ms)
}

// The height of a bouncing ball, from 0 at a strike to 1 halfway to the next. It lands at full
// speed, which makes the instant of a strike much easier to see than a gentle swing would.
pub fn lift(rhythm: Rhythm, clock_ms: Int) -> F64 {
  part = progress(rhythm, clock_ms)
  4.0 * part * (1.0 - part)
}

// How far through its cycle a rhythm is when it first rises to this height. It comes back down
// through the same height that far from the end.
pub fn progress_at_lift(height: F64) -> F64 { (1.0 - (1.0 - height).sqrt()) / 2.0 }

// A glow that's 1 at a strike, and fades to 0 in two fifths of a second.
pub fn flash(rhythm: Rhythm, clock_ms: Int) -> F64 {
  since_first = clock_ms - rhythm.offset * ms_per_tick
  if since_first < 0 { return 0.0 }
  since_latest = F64(since_first % (rhythm.period * ms_per_tick))
  max(0.0, 1.0 - (since_latest / 400.0).powi(2))
}
