// A drive home, through each of a route's lights in turn.
import ./route { Light, Route, deal }
import ./score { Guess, full_points }
import ./stop { Stop }

pub const light_count = Light.all.size
pub const perfect_total = light_count * full_points

pub type Trip {
  pub readonly route: Route,
  // The guesses at the lights before this one.
  passed: List<Guess> = [],
  pub readonly stop: Stop,
}
  claim @passed.size < light_count

pub fn Trip.new(route: Route) -> Trip {
  claim result.route == route and result.guesses().is_empty()

  Trip { route, stop: Stop(deal(route, Light.all[0])) }
}

pub fn Trip.light(self) -> Light { Light.all[@passed.size] }

pub fn Trip.is_at_last_light(self) -> Bool { @passed.size == light_count - 1 }

// The guesses that have been scored, in the order of their lights.
pub fn Trip.guesses(self) -> List<Guess> {
  claim result.size <= light_count

  var guesses = @passed
  if @stop.guess() is some(guess) { guesses.push(guess) }
  guesses
}

pub fn Trip.total(self) -> Int { @guesses().sum(guess => Int(guess.points())) }

// What can happen during a trip. One that doesn't suit the moment is ignored.
pub type Step = pass(ms: u16) | mark(tick: Int) | watch_again | lock_in | skip_wait | drive_on

pub fn Trip.apply(edit self, step: Step) {
  // A guess that has been scored is never changed, lost or scored a second time.
  claim old @guesses().size <= @guesses().size <= old @guesses().size + 1
  claim every i, guess in old @guesses() { @guesses()[i] == guess }
  claim if step == :drive_on { @guesses() == old @guesses() }

  // There's no leaving a light before it has been scored.
  claim if old @stop.phase != :revealed { @stop.round == old @stop.round }

  // A mark that's locked in stays put for the rest of that light.
  claim if old @stop.is_locked() and step != :drive_on {
    @stop.is_locked() and @stop.mark == old @stop.mark
  }

  match step {
    :pass(ms) => @stop.advance(ms)
    :mark(tick) => @stop.place_mark(tick)
    :watch_again => @stop.watch_again()
    :lock_in => @stop.lock_in()
    :skip_wait => @stop.skip_wait()
    :drive_on => @drive_on()
  }
}

fn Trip.drive_on(edit self) {
  guess = @stop.guess() else return
  if @is_at_last_light() { return }

  @stop = Stop(deal(@route, Light.all[@passed.size + 1]))
  @passed.push(guess)
}
