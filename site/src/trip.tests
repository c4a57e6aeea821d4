fn play_light(edit trip: Trip, ticks_late: Int) {
  trip.apply(:pass(11_000))
  trip.apply(:mark(trip.stop.round.meeting + ticks_late))
  trip.apply(:lock_in)
  trip.apply(:pass(16_000))
}

test "a perfect trip passes all seven lights in order, and scores 700" {
  var trip = Trip(7)
  for light in Light.all {
    expect trip.light() == light and trip.stop.round == deal(7, light)
    play_light(edit trip, 0)
    trip.apply(:drive_on)
  }

  expect trip.guesses().size == 7 and trip.total() == 700
  expect trip.light() == :orchard and trip.stop.phase == :revealed
}

test "a light counts as soon as it's revealed, and driving on twice skips nothing" {
  // This route's first wait is 130 ticks.
  var trip = Trip(7)
  play_light(edit trip, 13)
  expect trip.total() == 80
  trip.apply(:drive_on)
  trip.apply(:drive_on)
  expect trip.total() == 80 and trip.light() == :canal
}

test "whatever the steps, each light has the round that its route deals" (
  route: Route,
  steps: List<Step>,
) {
  var trip = Trip(route)
  play_light(edit trip, 0)
  for step in steps { trip.apply(step) }

  expect trip.stop.round == deal(route, trip.light())
  for i, guess in trip.guesses() { expect guess.round == deal(route, Light.all[i]) }
}

test "a resumed trip is just as it was when its last wait was skipped" (
  route: Route,
  marks: [HiddenTick; 7],
) {
  var trip = Trip(route)
  for i, mark in marks {
    for step in [Step.drive_on, :pass(11_000), :mark(mark), :lock_in, :skip_wait] {
      trip.apply(step)
    }

    expect Trip.resumed(route, marks[..i + 1]) == trip
  }
}
