const wipers = Rhythm { period: 6, offset: 2 }
const signal = Rhythm { period: 5, offset: 4 }

test "a rhythm strikes at its offset, and then once in each period" {
  expect wipers.strikes_until(20) == [2, 8, 14, 20]
  expect wipers.strikes_until(19) == [2, 8, 14]
  expect wipers.strikes_until(1).is_empty()
  expect not wipers.strikes_at(-4)
}

test "a rhythm can be made to pass through a tick" { expect Rhythm.through(14, 6) == wipers }

test "with the dog along, it takes all three to make a meeting" {
  expect Rhythms { wipers, signal }.meet_at(14)
  trio = Rhythms { wipers, signal, dog: Rhythm { period: 4, offset: 0 } }
  expect not trio.meet_at(14)
  expect trio.meet_at(44)
}
