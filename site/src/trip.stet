// A drive home, through each of a route's lights in turn.
import ./round { HiddenTick, preview_end, timeline_end }
import ./route { Light, Route, deal }
import ./score { Guess, Points, full_points }
import ./stop { Stop, arrival_ms, fog_ms, last_ms }

pub const light_count = Light.all.size
pub const perfect_total = light_count * full_points

pub type Total = Int where 0 <= it <= perfect_total

pub type Trip {
  pub readonly route: Route,
  // The guesses at the lights before this one.
  passed: List<Guess> = [],
  pub readonly stop: Stop,
  // A replay has had a second go at a light, so it doesn't count toward the best.
  pub readonly is_replay: Bool = false,
}
  claim @passed.size < light_count
  // Each light has the round that the route deals, so a friend with the link gets the same ones.
  claim @stop.round == deal(@route, Light.all[@passed.size])
  claim every i, guess in @passed { guess.round == deal(@route, Light.all[i]) }

pub fn Trip.new(route: Route) -> Trip {
  claim result.route == route and result.guesses().is_empty() and result.total() == 0
  claim result.light() == :alder and result.stop == Stop(deal(route, :alder))
  claim not result.is_replay

  Trip { route, stop: Stop(deal(route, Light.all[0])) }
}

// The trip that locked in these marks, at the last one's result.
pub fn Trip.resumed(route: Route, marks: [HiddenTick]) -> Trip {
  require 1 <= marks.size <= light_count
  claim result.route == route and not result.is_replay
  claim result.marks() == marks and result.guesses().size == marks.size
  claim Int(result.light()) == marks.size - 1 and result.stop.phase == :revealed

  guesses =
    List.filled_by(marks.size, i => Guess { round: deal(route, Light.all[i]), mark: marks[i] })
  last = guesses.size - 1
  Trip { route, passed: guesses[..last], stop: Stop.scored(guesses[last]) }
}

pub fn Trip.light(self) -> Light { Light.all[@passed.size] }

pub fn Trip.is_at_last_light(self) -> Bool {
  claim result == (@light() == :orchard)

  @passed.size == light_count - 1
}

pub fn Trip.is_finished(self) -> Bool {
  claim result == (@guesses().size == 7)

  @is_at_last_light() and @stop.phase == :revealed
}

// The guesses that have been scored, in the order of their lights.
pub fn Trip.guesses(self) -> List<Guess> {
  claim result.size <= light_count
  claim result.size == Int(@light()) + if @stop.phase == :revealed { 1 } else { 0 }
  claim if @stop.phase == :revealed { result.last() == @stop.guess() }
  claim every i, guess in result { guess.round == deal(@route, Light.all[i]) }

  var guesses = @passed
  if @stop.guess() is some(guess) { guesses.push(guess) }
  guesses
}

// The marks that have been locked in, including one whose wait is still playing out.
pub fn Trip.marks(self) -> List<HiddenTick> {
  claim result.size == Int(@light()) + if @stop.is_locked() { 1 } else { 0 }
  claim every i, guess in @guesses() { result[i] == guess.mark }
  claim if @stop.is_locked() { result.last() == @stop.mark }

  var marks: List<HiddenTick> = @passed.map(guess => guess.mark)
  if @stop.is_locked() and @stop.mark is some(mark) { marks.push(mark) }
  marks
}

pub fn Trip.points(self) -> List<Points> {
  // No link is sent that a friend's page would call damaged.
  claim result.size == @guesses().size and every scored in result { scored % 2 == 0 }

  @guesses().map(guess => guess.points())
}

pub fn Trip.total(self) -> Total {
  claim result == @guesses().sum(guess => Int(guess.points()))
  claim 0 <= result <= 100 * @guesses().size
  claim never panics

  // It takes seven exact marks to get 700.
  spec is_all_exact = every guess in @guesses() { guess.mark == guess.round.meeting }
  claim (result == 700) == (@guesses().size == 7 and is_all_exact)

  @guesses().sum(guess => Int(guess.points()))
}

pub spec fn Trip.has_scored(self, marks: [HiddenTick]) -> Bool {
  marks.size <= @guesses().size and every i, mark in marks { mark == @guesses()[i].mark }
}

// Makes this a replay if the route has a first mark that isn't one of this trip's scored marks. So
// as a mark is locked in, any first mark at that light makes it one, even on the same tick.
pub fn Trip.compare_with(edit self, first_marks: [HiddenTick]) {
  claim self == Trip { ..old self, is_replay: @is_replay }
  claim @is_replay == (old @is_replay or not (old self).has_scored(first_marks))

  // A second go at the light that has just been locked in is never missed.
  claim if @stop.phase == :playing_out and first_marks.size > Int(@light()) { @is_replay }

  // And a trip that's first at every light is never robbed of counting.
  claim if @stop.is_locked() and @marks()[..Int(@light())].starts_with(first_marks) {
    @is_replay == old @is_replay
  }

  scored: List<HiddenTick> = @guesses().map(guess => guess.mark)
  if not scored.starts_with(first_marks) { @is_replay = true }
}

// What can happen during a trip. One that doesn't suit the moment is ignored.
pub type Step = pass(ms: u16) | mark(tick: Int) | watch_again | lock_in | skip_wait | drive_on

spec fn suits(step: Step, trip: Trip) -> Bool {
  match step {
    :pass(_) => true
    :mark(_) | :watch_again => trip.stop.phase == :marking
    :lock_in => trip.stop.phase == :marking and trip.stop.mark is not none
    :skip_wait => trip.stop.phase == :playing_out
    :drive_on => trip.stop.phase == :revealed and trip.light() != :orchard
  }
}

// What a step that suits the moment does to the phase, the clock and the mark.
spec fn was_taken(step: Step, was: Stop, now: Stop) -> Bool {
  is_at_start = now.phase == :watching and now.clock_ms == arrival_ms
  match step {
    :pass(ms) => now.is_locked() == was.is_locked()
      and now.mark == was.mark
      and now.clock_ms == min(was.clock_ms + ms, if was.is_locked() { last_ms } else { fog_ms })
    :mark(tick) =>
      now.phase == :marking and now.mark == max(preview_end + 1, min(tick, timeline_end))
    :watch_again => is_at_start and now.mark == was.mark
    :lock_in => now.phase == :playing_out and now.clock_ms == fog_ms and now.mark == was.mark
    :skip_wait =>
      now.phase == :revealed and now.tick() == was.round.meeting and now.mark == was.mark
    :drive_on => is_at_start and now.mark is none
  }
}

pub fn Trip.apply(edit self, step: Step) {
  // A guess that has been scored is never changed, lost or scored a second time.
  claim old @guesses().size <= @guesses().size <= old @guesses().size + 1
  claim every i, guess in old @guesses() { @guesses()[i] == guess }
  claim if step == :drive_on { @guesses() == old @guesses() }

  // There's no leaving a light before it has been scored.
  claim if old @stop.phase != :revealed { @stop.round == old @stop.round }

  // A mark that's locked in stays put for the rest of that light.
  claim if old @stop.is_locked() and step != :drive_on {
    @stop.is_locked() and @stop.mark == old @stop.mark
  }

  // The total changes only as a result is revealed, and then by that light's points.
  claim if old @stop.phase != :revealed and @stop.guess() is some(guess) {
    @total() == old @total() + guess.points()
  } else {
    @total() == old @total()
  }

  // Driving on is the only way to another light. It goes to the next one, which starts afresh.
  claim @route == old @route and @is_replay == old @is_replay
  claim if step == :drive_on and suits(step, old self) {
    Int(@light()) == Int(old @light()) + 1 and @stop.round == deal(@route, @light())
  } else {
    @light() == old @light() and @stop.round == old @stop.round
  }

  claim if suits(step, old self) { was_taken(step, old @stop, @stop) } else { self == old self }

  match step {
    :pass(ms) => @stop.advance(ms)
    :mark(tick) => @stop.place_mark(tick)
    :watch_again => @stop.watch_again()
    :lock_in => @stop.lock_in()
    :skip_wait => @stop.skip_wait()
    :drive_on => @drive_on()
  }
}

fn Trip.drive_on(edit self) {
  guess = @stop.guess() else return
  if @is_at_last_light() { return }

  @stop = Stop(deal(@route, Light.all[@passed.size + 1]))
  @passed.push(guess)
}
