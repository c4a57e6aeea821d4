import ./round { preview_end }
import ./words { lesson, seconds }

// Every round that any route can be dealt at this light.
fn all_rounds(light: Light) -> List<Round> {
  periods_at(light).flat_map(periods => {
    meetings_at(light).filter_map(meeting => Round.from(periods.through(meeting)))
  })
}

test "each choice of periods makes plenty of rounds" (light: Light) {
  rounds = all_rounds(light)
  for periods in periods_at(light) {
    expect rounds.count(round => round.rhythms == periods.through(round.meeting)) >= 50
  }
}

test "no wait is under three seconds" (light: Light) {
  expect all_rounds(light).all(round => round.wait() >= 60)
}

// Whether every rhythm strikes at this tick or the next, which is too close to tell from a meeting.
fn seem_to_meet(rhythms: Rhythms, tick: Int) -> Bool {
  rhythms.parts().all(((_, rhythm)) => rhythm.strikes_at(tick) or rhythm.strikes_at(tick + 1))
}

test "nothing that looks like a meeting comes before the real one" (light: Light) {
  for round in all_rounds(light) {
    for tick in 0..round.meeting - 1 { expect not seem_to_meet(round.rhythms, tick) }
  }
}

test "a pair can't slip past each other without meeting" (light: Light) {
  for periods in periods_at(light) {
    if periods.dog is not none { continue }
    (slow, quick) = (max(periods.wipers, periods.signal), min(periods.wipers, periods.signal))
    expect min(slow - quick, (slow - 2 * quick).abs()) == slow.gcd(quick)
  }
}

// The gaps as a player would measure them on the timeline, from the slower one's last strike in the
// preview to the meeting.
fn measure_gaps(slow: Rhythm, quick: Rhythm, meeting: Int) -> List<Int> {
  strikes = slow.strikes_until(meeting)
  seen = strikes.count(tick => tick <= preview_end)
  strikes[seen - 1..].filter_map(tick => {
    quick.strikes_until(meeting).map(other => (other - tick).abs()).min()
  })
}

test "every pair's result says what its gap really did" {
  for round in all_rounds(each(Light.alder, Light.canal, Light.foundry, Light.harbor)) {
    (wipers, signal) = (round.rhythms.wipers, round.rhythms.signal)
    (gaps, cycle) = if wipers.period > signal.period {
      (measure_gaps(wipers, signal, round.meeting), "sweep")
    } else {
      (measure_gaps(signal, wipers, round.meeting), "click")
    }

    // Once the gap leaves its widest, it closes at one rate all the way to nothing.
    widest = gaps.max() else panic("there are no gaps")
    closing = gaps[(gaps.find_last_where(gap => gap == widest) else panic("it's one of them"))..]
    rate = closing[0] - closing[1]
    for i, gap in closing { expect gap == rate * (closing.size - 1 - i) }

    widening = if widest > gaps[0] { "widened to {seconds(widest)}, then " } else { "" }
    expect lesson(round) == "The gap {widening}closed by {seconds(rate)} with each {cycle}."
  }
}

test "the preview shows at least three strikes of everything" (light: Light) {
  for round in all_rounds(light) {
    for (_, rhythm) in round.rhythms.parts() { expect rhythm.strikes_until(preview_end).size >= 3 }
  }
}

fn is_nearly_twice(slow: Int, quick: Int) -> Bool { 0 < (slow - 2 * quick).abs() <= 2 }

test "each light is what its hint says" (route: Route, light: Light) {
  rhythms = deal(route, light).rhythms
  (wipers, signal) = (rhythms.wipers.period, rhythms.signal.period)
  expect (rhythms.dog is not none) == (light is :kennel | :market | :orchard)
  match light {
    :alder => expect wipers - signal == 3
    :canal => expect (wipers - signal).abs() == 2
    :foundry | :orchard => expect is_nearly_twice(wipers, signal)
    :harbor => expect is_nearly_twice(signal, wipers)
    :kennel | :market => expect 0 < wipers - signal <= 8
  }
}

test "a route always deals the same rounds, and other routes deal others" {
  expect deal(7, :canal) == deal(7, :canal)
  meetings = Set.of(List.filled_by(40, i => deal(i + 1, :canal).meeting))
  expect meetings.size >= 30
}

// These were recorded from the game. If they change, so does every link that has been shared.
test "the first and last routes deal the meetings that they always have" {
  expect Light.all.map(light => Int(deal(1, light).meeting)) == [298, 374, 264, 400, 327, 401, 418]
  expect Light.all.map(light => Int(deal(last_route, light).meeting))
    == [256, 433, 238, 321, 334, 458, 293]
}
