import ./rhythm { Period, Rhythms }
import ./route { Light, Route, deal }
import ./samples { round_meeting_at }

expect seconds(0) == "0.00 s"
expect seconds(21) == "1.05 s"
expect seconds(480) == "24.00 s"

test "a verdict says which way the mark missed, and by what share of the wait" {
  round = round_meeting_at(360)
  expect verdict(Guess { round, mark: 330 })
    == "You were 1.50 s early, which is 15% of the 10.00 s wait."
  expect verdict(Guess { round, mark: 361 })
    == "You were 0.05 s late, which is 1% of the 10.00 s wait."
  expect verdict(Guess { round, mark: 360 })
    == "You called it to the tick, after a wait of 10.00 s."
}

test rank {
  700 => "You are the metronome"
  698 => "You could conduct traffic"
  620 => "You could conduct traffic"
  618 => "You have a drummer's ear"
  520 => "You have a drummer's ear"
  518 => "You've found the beat"
  400 => "You've found the beat"
  398 => "It was a foggy night"
}

expect record(470, none) == "This was your first drive home."
expect record(470, 468) == "That beats your best of 468."
expect record(470, 470) == "Your best is 470."

fn lesson_for(wipers: Period, signal: Period, dog: Period? = none) -> Text {
  rhythms = Rhythms {
    wipers: Rhythm.through(300, wipers),
    signal: Rhythm.through(300, signal),
    dog: dog.map(period => Rhythm.through(300, period)),
  }

  lesson(Round.from(rhythms) else panic("these meet before tick 300"))
}

test "a pair's lesson is its drift for each cycle of the slower one" {
  expect lesson_for(36, 33) == "The gap closed by 0.15 s with each sweep."
  expect lesson_for(28, 30) == "The gap closed by 0.10 s with each click."
  expect lesson_for(38, 20) == "The gap closed by 0.10 s with each sweep."
  expect lesson_for(20, 42) == "The gap closed by 0.10 s with each click."
}

test "a pair's lesson gives the widest gap, if the gap went on widening under the fog" {
  expect lesson(deal(7, :alder)) == "The gap closed by 0.15 s with each sweep."
  expect lesson(deal(7, :canal))
    == "The gap widened to 0.70 s, then closed by 0.10 s with each click."
  expect lesson(deal(7, :foundry))
    == "The gap widened to 0.60 s, then closed by 0.10 s with each sweep."
  expect lesson(deal(7, :harbor)) == "The gap closed by 0.10 s with each click."
}

test "a trio's lesson counts the strikes in the wait, but not one as the fog comes" {
  // The wait is 140 ticks, which is exactly five of the wipers' periods.
  expect lesson_for(28, 24, dog: 36) == "It took 5 sweeps, 6 clicks and 4 nods."
}

test "223 of the first 400 routes have a light where the gap widens" {
  routes: List<Route> = List.filled_by(400, i => i + 1)
  expect routes.count(route => {
    Light.all.any(light => lesson(deal(route, light)).contains("widened"))
  }) == 223
}
