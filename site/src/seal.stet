// A mark in a form that can be shared. A plain one beside its points would give the meeting away,
// and so would its distance from the meeting, since the points say what share of the wait that is.
import random
import ./round { HiddenTick }
import ./route { Light, Route }
import ./trip { light_count }

pub type Seal = u16

const seal_digits = 4

// Multiplying puts the marks' seals so far apart that a wrong digit never makes another mark's.
// It's undone by multiplying again, since the product of these two wraps to 1.
const scatter: u16 = 40507
const gather: u16 = 35571

// Links that have been sent rely on this. The route's first seven streams are the deal's.
fn mask(route: Route, light: Light) -> u16 {
  var rng = random.stream(route, light_count + Int(light))
  u16(rng.below(65536))
}

pub fn seal(route: Route, light: Light, mark: HiddenTick) -> Seal {
  claim unseal(route, light, result) == mark

  u16(mark) *% scatter +% mask(route, light)
}

// Returns none if the number is no mark's seal.
pub fn unseal(route: Route, light: Light, sealed: Seal) -> HiddenTick? {
  HiddenTick.of(Int((sealed -% mask(route, light)) *% gather))
}

pub fn write_seal(sealed: Seal) -> Text { Int(sealed).hex(seal_digits) }

pub fn read_seal(digits: Str) -> Seal? {
  if digits.size == seal_digits { u16.of(try digits.parse_digits(16)) } else { none }
}
