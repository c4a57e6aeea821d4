fn score_light(edit session: Session) {
  for step in [Step.pass(11_000), :mark(300), :lock_in, :skip_wait] { session.apply(step) }
}

test "a session gets home once, after its seventh light, and only then takes a new route" {
  var session = Session(7)
  session.start(none)
  for _ in 0..7 {
    expect not session.arrive_home()
    session.take_new_route(8)
    score_light(edit session)
    session.apply(:drive_on)
  }

  expect session.arrive_home()
  expect not session.arrive_home()
  expect session.screen == :home and session.trip.route == 7
  session.take_new_route(8)
  expect session.screen == :driving and session.trip == Trip(8)
}

test "no light is played behind the title screen or the help" {
  var session = Session(7)
  score_light(edit session)
  session.start(none)
  session.show_help(true)
  score_light(edit session)
  expect session.trip == Trip(7)
  session.show_help(false)
  score_light(edit session)
  expect session.trip.guesses().size == 1
}

test "only an unfinished first try is carried on, and only from the title screen" {
  var session = Session(8), first_try = FirstTry()
  expect not session.carry_on(7, first_try, none)
  _ = first_try.fill_in([300, 400])
  expect session.carry_on(7, first_try, none) and session.trip.total() == 170
  expect not session.carry_on(9, first_try, none) and session.trip.route == 7

  _ = first_try.fill_in([300; 7])
  first_try.finish()
  session = Session(7)
  expect not session.carry_on(7, first_try, none)
}
