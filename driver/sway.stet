// Notices a sideways push, which the shake doesn't show.
//
// Such a push hardly changes how much force the device feels, but it swings `down`. So does tilting
// the device, but that swings the field as well.

import ./magnetic { Vector }

// The share of each read in the recent directions. They lag a sway of half a swing a second.
const recent_share = 0.25

// The share of each read in the sway. It's the same as in the shake.
const sway_share = 0.125

// Both have a length of 1, until they're averaged.
type Pose { down: Vector, field: Vector }

pub type SwayMeter { recent: Pose? = none, sway_squared: F64 = 0.0 }

pub fn SwayMeter.new() -> SwayMeter { SwayMeter {} }

// Returns how many radians `down` has lately swung by, beyond what the corrected field has.
pub fn SwayMeter.measure(edit self, corrected: Vector, down: Vector) -> F64 {
  now = Pose { down, field: corrected.normalize_or_zero() }
  recent = @recent else now
  excess = max((now.down - recent.down).length() - (now.field - recent.field).length(), 0.0)
  @sway_squared += (excess * excess - @sway_squared) * sway_share
  @recent = Pose {
    down: recent.down.mix(now.down, recent_share),
    field: recent.field.mix(now.field, recent_share),
  }

  @sway_squared.sqrt()
}
