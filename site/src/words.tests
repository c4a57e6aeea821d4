import ./samples { pair_meeting_at }

expect seconds(0) == "0.00 s"
expect seconds(21) == "1.05 s"
expect seconds(480) == "24.00 s"

test "a verdict says which way the mark missed, and by what share of the wait" {
  round = pair_meeting_at(360)
  expect verdict(Guess { round, mark: 330 })
    == "You were 1.50 s early, which is 15% of the 10.00 s wait."
  expect verdict(Guess { round, mark: 361 })
    == "You were 0.05 s late, which is 1% of the 10.00 s wait."
  expect verdict(Guess { round, mark: 360 })
    == "You called it to the tick, after a wait of 10.00 s."
}

expect record(470, none) == "This was your first drive home."
expect record(470, 468) == "That beats your best of 468."
expect record(470, 470) == "Your best is 470."
