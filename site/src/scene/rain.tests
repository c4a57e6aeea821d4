// This is straight above the left wiper's pivot, and out of the right one's reach. The blade gets
// there 84 degrees into its sweep of 122, which is 22% of the way through the cycle.
const drop = Drop { x: 350.0, y: 162.0, radius: 3.0, wipes: wipes_at(350.0, 162.0), dry_for: 0.3 }

test "a drop goes as the blade passes in either direction, and comes back later" {
  expect drop.is_wet(0.21) and not drop.is_wet(0.23)
  expect drop.is_wet(0.77) and not drop.is_wet(0.79)
  expect not drop.is_wet(0.05) and drop.is_wet(0.1)
}

expect wipes_at(1200.0, 100.0).is_empty()
