// Makes up the skyline and the distant lights that are seen from a traffic light.
import random { Rng }
import ../route { Light }
import ./layer

pub const horizon = 262

pub type Tint = warm | cool | rose

// A light that's too far off to be in focus.
pub data Glow { x: Int, y: Int, radius: Int, tint: Tint }

// The walls and the windows are SVG paths.
pub data City { walls: Text = "", windows: Text = "", glows: List<Glow> = [] }

pub fn seen_from(light: Light) -> City {
  var rng = random.new(Int(light)), city = City {}, left = -20
  while left < layer.width {
    width = rng.between(46, 104)

    // The buildings get lower toward the middle, where the street runs off into the distance.
    distance = (left + width / 2 - layer.width / 2).abs()
    city.add_building(edit rng, left, width, rng.between(20, 70) + distance * 3 / 10)
    left += width + rng.between(0, 6)
  }

  for _ in 0..34 {
    city.glows.push(Glow {
      x: rng.below(layer.width),
      y: horizon - rng.between(-8, 80),
      radius: rng.between(9, 27),
      tint: Tint.all[rng.below(Tint.all.size)],
    })
  }

  city
}

fn City.add_building(edit self, edit rng: Rng, left: Int, width: Int, height: Int) {
  @walls.add("M {left} {horizon} v {-height} h {width} v {height} z ")
  for y in horizon - height + 10..horizon - 14 by 17 {
    for x in left + 8..left + width - 12 by 14 {
      if rng.chance(0.22) { @windows.add("M {x} {y} h 6 v 8 h -6 z ") }
    }
  }
}
