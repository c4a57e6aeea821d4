const wipers = Rhythm { period: 40, offset: 10 }

test "a rhythm rests until one period before its first strike" {
  expect lift(wipers, -2500) == 0.0 and lift(wipers, -1500) == 0.0
  expect lift(wipers, -1000) == 0.75 and lift(wipers, -500) == 1.0
}

test "a rhythm touches down on its strikes, and on no other tick" (rhythm: Rhythm) {
  for tick in 0..200 {
    expect (lift(rhythm, tick * 50) == 0.0) == rhythm.strikes_at(tick)
  }
}

test "a flash starts on each strike, and there's none before the first" {
  expect flash(wipers, -1500) == 0.0 and flash(wipers, 499) == 0.0
  expect flash(wipers, 500) == 1.0 and flash(wipers, 700) == 0.75 and flash(wipers, 900) == 0.0
  expect flash(wipers, 2500) == 1.0
}

expect progress_at_lift(0.75) == 0.25
