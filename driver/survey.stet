// Measures the field that a walk goes through.
//
// Only readings with footsteps count. Those from standing are far steadier, but the hiker may have
// stood beside steel, and footsteps can hide the change as it's left behind.

import ./correction { Field, Scatter }
import ./tilt { Tilt, Walk }

// In µT. Two measurements of the same field are closer than this.
pub const resolution = 0.6

// A tilt that's out shortens the vertical part whichever way it leans, so a walker's sway doesn't
// average away. The shake is mostly up and down, and the sway's variance may be this many times
// its.
const sway_factor = 3.0

pub type Survey { pub readonly walk: Walk = Walk(), means: Means = Means {} }
  // Nothing is left from before the walk began.
  claim if @walk.reads == 0 { identical(@means, Means {}) }

type Means {
  strength: F64 = 0.0,
  vertical: F64 = 0.0,
  vertical_squared: F64 = 0.0,
  shake_squared: F64 = 0.0,
}

pub fn Survey.new() -> Survey { Survey {} }

pub fn Survey.add(edit self, field: Field, tilt: Tilt) {
  claim @walk.follows(old @walk, tilt)

  // A reading without footsteps is never part of the field.
  claim tilt.shake > 0.08 or @walk.reads == 0 or identical(@means, old @means)

  @walk.add(tilt)
  if @walk.reads == 0 {
    @means = Means {}
  } else if tilt.is_walking() {
    // Earlier readings only weigh as much as standing has left of their walk.
    share = 1.0 / F64(@walk.reads)
    @means.strength += (field.strength - @means.strength) * share
    @means.vertical += (field.vertical - @means.vertical) * share
    @means.vertical_squared += (field.vertical * field.vertical - @means.vertical_squared) * share
    @means.shake_squared += (tilt.shake * tilt.shake - @means.shake_squared) * share
  }
}

// Sway scatters the vertical part as well as shortening it, which shows roughly how much to put
// back. Only a sway to the north or south scatters it, so any other is taken to be as large.
pub fn Survey.field(self) -> Field {
  Means { strength, vertical, vertical_squared, .. } = @means
  variance = vertical_squared - vertical * vertical
  horizontal_squared = strength * strength - vertical * vertical

  // This solves variance = horizontal² × sway² - vertical² × sway⁴. The last term matters where
  // the field is steep.
  discriminant = horizontal_squared * horizontal_squared - 4.0 * vertical * vertical * variance
  sway_squared = 2.0 * variance / (horizontal_squared + max(discriminant, 0.0).sqrt())
  Field { strength, vertical: vertical * (1.0 + sway_squared) }
}

// Whether the walk has shown that the field isn't the local one. Steadier readings let it show a
// smaller difference, but only if it finds the same field as they did.
pub fn Survey.rules_out(self, local: Field, steadier: Scatter) -> Bool {
  found = @field()
  is_confirmed = found.vertical.is_near(steadier.mean().vertical, resolution)
  tilt_variance = if is_confirmed { steadier.tilt_variance() } else { @means.shake_squared }
  sway_error = sway_factor * tilt_variance * found.strength
  not (found.strength.is_near(local.strength, resolution)
    and found.vertical.is_near(local.vertical, max(resolution, sway_error)))
}
