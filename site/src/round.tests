import ./rhythm { Rhythm }
import ./samples { pair_meeting_at }

test "a meeting has to be after the preview and within the timeline" {
  expect Round.from(pair_meeting_at(0)) is none
  expect Round.from(pair_meeting_at(160)) is none
  expect Round.from(pair_meeting_at(161))?.meeting == 161
  expect Round.from(pair_meeting_at(480))?.meeting == 480
  expect Round.from(pair_meeting_at(481)) is none
}

test "a later meeting doesn't make up for one in the preview" {
  // These meet at ticks 40 and 460.
  rhythms = Rhythms { wipers: Rhythm.through(460, 30), signal: Rhythm.through(460, 28) }
  expect Round.from(rhythms) is none
}

test "rhythms that never meet are refused" {
  on_even_ticks = Rhythm { period: 30, offset: 0 }
  on_odd_ticks = Rhythm { period: 28, offset: 1 }
  expect Round.from(Rhythms { wipers: on_even_ticks, signal: on_odd_ticks }) is none
}

test "the wait runs from the fog to the meeting" {
  expect Round.from(pair_meeting_at(300))?.wait() == 140
}

// This finds the first meeting without dividing, by moving on whichever rhythm is furthest behind.
fn leapfrog(rhythms: [Rhythm]) -> Int? {
  var next = rhythms.map(rhythm => rhythm.offset)
  while next.any(tick => tick != next[0]) {
    behind = try next.find(try next.min())
    next[behind] += rhythms[behind].period
    if next[behind] > 480 { return none }
  }

  next[0]
}

test "the meeting is the one that stepping through the strikes finds" (rhythms: Rhythms) {
  first = leapfrog(rhythms.parts().map(part => part.1))
  expected = if first is some(tick) and tick > 160 { first } else { none }
  expect Round.from(rhythms).map(round => Int(round.meeting)) == expected
}
