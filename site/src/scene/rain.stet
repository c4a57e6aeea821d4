// The drops on the windshield, and when the wipers clear each of them away.
import random
import ../motion
import ./layer

// The wipers turn about these points. They lie to the right, and sweep up and over to the left.
pub const pivots_x = [350.0, 715.0]
pub const pivot_y = 362.0
pub const blade_start = 90.0
pub const blade_end = 320.0
pub const rest_degrees = 6.0
pub const sweep_degrees = 122.0

// Its times are parts of the wipers' cycle, from 0 to 1. `wipes` has those when a blade passes over
// it, and `dry_for` is how long it then takes for another drop to land there.
pub data Drop { x: F64, y: F64, radius: F64, wipes: List<F64>, dry_for: F64 }

pub fn scatter(count: Size) -> List<Drop> {
  var rng = random.new(4), drops = List<Drop>()
  for _ in 0..count {
    (x, y) = (F64(rng.between(80, layer.width - 80)), F64(rng.between(30, 340)))
    radius = 1.8 + 3.6 * rng.float().powi(2)
    drops.push(Drop { x, y, radius, wipes: wipes_at(x, y), dry_for: 0.08 + 0.4 * rng.float() })
  }

  drops
}

fn wipes_at(x: F64, y: F64) -> List<F64> {
  var wipes = List<F64>()
  for pivot_x in pivots_x {
    (across, up) = (x - pivot_x, pivot_y - y)
    height = (up.atan2(across).to_degrees() - rest_degrees) / sweep_degrees
    if blade_start <= across.hypot(up) <= blade_end and 0.0 <= height <= 1.0 {
      rising = motion.progress_at_lift(height)
      wipes.extend([rising, 1.0 - rising])
    }
  }

  wipes
}

pub fn Drop.is_wet(self, progress: F64) -> Bool {
  @wipes.all(wipe => (progress - wipe).floor_mod(1.0) >= @dry_for)
}
