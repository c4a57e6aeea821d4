import ./samples { round_meeting_at }

fn guess(meeting: Size, mark: HiddenTick) -> Guess {
  Guess { round: round_meeting_at(meeting), mark }
}

test "the same miss costs less when the wait is longer" {
  // The fog comes at tick 160, so these waits are 100 and 200 ticks.
  expect guess(260, 270).points() == 80
  expect guess(360, 370).points() == 90
  expect guess(360, 380).points() == 80
}

test "early and late cost the same" {
  expect guess(360, 330).points() == 70
  expect guess(360, 390).points() == 70
}

test "one tick off isn't full points, even after the longest wait" {
  expect guess(470, 470).points() == 100
  expect guess(470, 471).percent_off() == 1
  expect guess(470, 471).points() == 98
}

test "a miss of half the wait or more scores nothing" {
  expect guess(360, 458).points() == 2
  expect guess(360, 460).points() == 0
  expect guess(161, 480).points() == 0
}

test "each grade begins where it should" {
  expect [grade(100), grade(98), grade(85), grade(84)] == [:exact, :close, :close, :near]
  expect [grade(60), grade(59), grade(25), grade(24)] == [:near, :wide, :wide, :lost]
}
