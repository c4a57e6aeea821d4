// How a rhythm looks between its strikes. Everything that moves is a function of the clock, so the
// pictures can't drift from the ticks that are scored.
import ./rhythm { Rhythm, ms_per_tick }

// How far it is from one strike to the next, from 0 up to 1. It rests at 0 until it's time to set
// off for its first strike.
pub fn progress(rhythm: Rhythm, clock_ms: Int) -> F64 {
  period_ms = rhythm.period * ms_per_tick
  since_first = clock_ms - rhythm.offset * ms_per_tick
  if since_first < -period_ms { return 0.0 }
  F64(since_first.floor_mod(period_ms)) / F64(period_ms)
}

// The height of a bouncing ball, from 0 at a strike to 1 halfway to the next. It lands at full
// speed, which makes the instant of a strike much easier to see than a gentle swing would.
pub fn lift(rhythm: Rhythm, clock_ms: Int) -> F64 {
  part = progress(rhythm, clock_ms)
  4.0 * part * (1.0 - part)
}
