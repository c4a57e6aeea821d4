// The lights on the way home, and the dealing of a round for each.
import random
import ./rhythm { Period, Rhythm, Rhythms }
import ./round { Round }

// A route's number settles all of its rounds, so two people can drive the same one.
pub type Route = Int where 1 <= it <= last_route

pub const last_route = 99_999

pub table Light | street: Str     | hint: Str {
  alder         | "Alder Street"  | "The signal is a shade quicker than the wipers. Watch the gap between them change."
  canal         | "Canal Road"    | "The rates are closer now, and either one may be the quicker."
  foundry       | "Foundry Lane"  | "The signal clicks nearly twice to each sweep. Follow every second click."
  kennel        | "Kennel Row"    | "The dog has woken up and is nodding along. Now it takes all three."
  harbor        | "Harbor Bridge" | "A downpour, and the dog has dozed off. The wipers run nearly twice as fast as the signal."
  market        | "Market Cross"  | "The dog is back. Two of the three may land together first, and that doesn't count."
  orchard       | "Orchard Hill"  | "The last light: three rhythms, and a signal that's nearly twice as fast as the wipers."
}

data Periods { wipers: Period, signal: Period, dog: Period? = none }

fn pair(wipers: Period, signal: Period) -> Periods { Periods { wipers, signal } }

fn trio(wipers: Period, signal: Period, dog: Period) -> Periods { Periods { wipers, signal, dog } }

// In each pair, the gap changes on every sweep by the periods' greatest common divisor. So the two
// can't slip past each other without meeting, which would look like a meeting and not count as one.
table periods_at(light: Light) -> List<Periods> {
  :alder   => [pair(33, 30), pair(36, 33), pair(39, 36)]
  :canal   => [pair(28, 26), pair(30, 28), pair(32, 30), pair(26, 28), pair(28, 30), pair(30, 32)]
  :foundry => [pair(38, 20), pair(42, 22), pair(46, 24), pair(42, 20), pair(46, 22)]
  :kennel  => [trio(30, 28, 26), trio(30, 28, 32), trio(30, 27, 33)]
  :harbor  => [pair(20, 38), pair(22, 42), pair(20, 42), pair(22, 46)]
  :market  => [trio(28, 24, 32), trio(32, 24, 28), trio(32, 28, 36), trio(36, 30, 27)]
  :orchard => [trio(42, 22, 20), trio(42, 20, 44), trio(38, 20, 18), trio(34, 18, 32)]
}

// No wait is under three seconds, and no meeting is pressed against the end of the timeline. The
// first light's comes soon enough that its gap is already closing when the fog comes.
fn meetings_at(light: Light) -> List<Size> {
  (earliest, latest) = if light == :alder { (250, 320) } else { (220, 464) }
  List.filled_by(latest - earliest + 1, i => earliest + i)
}

// Lines the rhythms up to strike together at `tick`. They may also do so earlier.
fn Periods.through(self, tick: Size) -> Rhythms {
  Rhythms {
    wipers: Rhythm.through(tick, @wipers),
    signal: Rhythm.through(tick, @signal),
    dog: @dog.map(period => Rhythm.through(tick, period)),
  }
}

fn Periods.make_round_at(self, tick: Size) -> Bool { Round.from(@through(tick)) is not none }

// The first periods of each light take over 250 ticks to come round, so if they're lined up at tick
// 250, they haven't met before it.
proof fn first_periods_make_a_round(light: Light) {
  claim meetings_at(light).has(250)
  claim periods_at(light)[0].make_round_at(250)

  prove meetings_at(light)[250 - meetings_at(light)[0]] == 250
}

// Tries the light's candidates in an order that the route settles, and takes the first that makes a
// round. Every candidate gets a turn, so this can't fail on one route and succeed on another.
pub fn deal(route: Route, light: Light) -> Round {
  claim never panics
  claim (result.rhythms.dog is not none) == (light is :kennel | :market | :orchard)

  // The tests go through all of these candidates, so what they find holds on every route.
  claim any periods in periods_at(light) {
    any tick in meetings_at(light) { result.rhythms == periods.through(tick) }
  }

  var rng = random.stream(route, Int(light))
  var meetings = meetings_at(light), choices = periods_at(light)
  rng.shuffle(edit meetings)
  rng.shuffle(edit choices)

  for i, meeting in meetings {
    invariant every tick in meetings[..i] {
      every tried in choices { not tried.make_round_at(tick) }
    }

    for j, periods in choices {
      invariant every tried in choices[..j] { not tried.make_round_at(meeting) }

      if Round.from(periods.through(meeting)) is some(round) { return round }
    }
  }

  proof first_periods_make_a_round(light)
  panic("no round can be made for {light.street}")
}
