// One stop at a red light, from the preview to the result.
import ./rhythm { longest_period, ms_per_tick }
import ./round { HiddenTick, Round, preview_end, timeline_end }
import ./score { Guess }

// The clock starts below zero, while the car rolls up to the light.
pub const arrival_ms = -longest_period * ms_per_tick
pub const fog_ms = preview_end * ms_per_tick

// A clock that has run this long has been forgotten about, and it stops.
pub const last_ms = 24 * 60 * 60 * 1000

pub type Phase = watching | marking | playing_out | revealed

pub type Stop {
  pub readonly round: Round,
  pub readonly phase: Phase = :watching,
  pub readonly clock_ms: Int = arrival_ms,
  pub readonly mark: HiddenTick? = none,
}
  // Nothing that comes after the preview is played until a mark has been locked in.
  claim if @phase == :watching { arrival_ms <= @clock_ms < fog_ms }
  claim if @phase == :marking { @clock_ms == fog_ms }
  claim if @phase is :playing_out | :revealed { @mark is not none }
  // The result comes with the meeting, and never before it.
  claim if @phase == :playing_out { fog_ms <= @clock_ms < @round.meeting * ms_per_tick }
  claim if @phase == :revealed { @round.meeting * ms_per_tick <= @clock_ms <= last_ms }

pub fn Stop.new(round: Round) -> Stop {
  claim result.round == round and result.phase == :watching and result.mark is none
  claim result.clock_ms == arrival_ms

  Stop { round }
}

// A stop whose wait has just played out.
pub fn Stop.scored(guess: Guess) -> Stop {
  claim result.guess() == guess and result.tick() == guess.round.meeting

  clock_ms = guess.round.meeting * ms_per_tick
  Stop { round: guess.round, phase: :revealed, clock_ms, mark: guess.mark }
}

pub fn Stop.is_locked(self) -> Bool {
  claim result == (@phase != :watching and @phase != :marking)

  @phase is :playing_out | :revealed
}

// The tick that the clock is in.
pub fn Stop.tick(self) -> Int {
  claim result * ms_per_tick <= @clock_ms < (result + 1) * ms_per_tick
  claim if not @is_locked() { result <= preview_end }

  @clock_ms.floor_div(ms_per_tick)
}

// What there is to score, once the wait has played out.
pub fn Stop.guess(self) -> Guess? {
  claim (result is not none) == (@phase == :revealed)
  claim if result is some(guess) { guess.round == @round and @mark == guess.mark }

  if @phase != :revealed { return none }
  Guess { round: @round, mark: try @mark }
}

// Lets some time pass. The clock stands still under the fog, or the player could simply listen.
pub fn Stop.advance(edit self, ms: u16) {
  claim @round == old @round and @mark == old @mark and @is_locked() == old @is_locked()
  claim @clock_ms == min(old @clock_ms + ms, if @is_locked() { last_ms } else { fog_ms })

  if @is_locked() {
    @clock_ms = min(@clock_ms + ms, last_ms)
    if @clock_ms >= @round.meeting * ms_per_tick { @phase = :revealed }
  } else {
    @clock_ms = min(@clock_ms + ms, fog_ms)
    if @clock_ms == fog_ms { @phase = :marking }
  }
}

// Puts the mark at this tick, or as near to it as the fog allows.
pub fn Stop.place_mark(edit self, tick: Int) {
  claim @round == old @round and @phase == old @phase and @clock_ms == old @clock_ms
  claim if @phase != :marking { @mark == old @mark }
  claim if @phase == :marking and HiddenTick.of(tick) is some(wanted) { @mark == wanted }
  claim if @phase == :marking and tick <= preview_end { @mark == preview_end + 1 }
  claim if @phase == :marking and tick > timeline_end { @mark == timeline_end }

  if @phase == :marking { @mark = tick.clamp(preview_end + 1, timeline_end) }
}

// Plays the preview again, and leaves the mark where it is.
pub fn Stop.watch_again(edit self) {
  claim @round == old @round and @mark == old @mark and @is_locked() == old @is_locked()
  claim if old @phase == :marking { @phase == :watching and @clock_ms == arrival_ms }
  claim if old @phase != :marking { self == old self }

  if @phase == :marking { self = Stop { round: @round, mark: @mark } }
}

pub fn Stop.lock_in(edit self) {
  claim @round == old @round and @mark == old @mark and @clock_ms == old @clock_ms
  claim @is_locked() == (old @is_locked() or (old @phase == :marking and @mark is not none))

  if @phase == :marking and @mark is not none { @phase = :playing_out }
}

// Jumps to the meeting, for a player who would rather not sit through the wait.
pub fn Stop.skip_wait(edit self) {
  claim @round == old @round and @mark == old @mark and @is_locked() == old @is_locked()
  claim if old @phase == :playing_out {
    @phase == :revealed and @clock_ms == @round.meeting * ms_per_tick
  }

  claim if old @phase != :playing_out { self == old self }

  if @phase == :playing_out {
    @clock_ms = @round.meeting * ms_per_tick
    @phase = :revealed
  }
}
