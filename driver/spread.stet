// Tells when a field has been seen from enough directions for a battery to have shown.
//
// Turning alone isn't enough, since while the device is level, a battery's field along z looks just
// like a railing's.

import ./directions { DirectionSet, direction_of }
import ./equations { Equations }
import ./magnetic { Vector }

// The directions have to spread this far along every axis, as a standard deviation. A battery of
// over 5 µT would then have shown.
const min_spread = 0.08

pub type Spread {
  pub readonly is_wide: Bool = false,

  // The equations are those that would find a battery's field from one reading in each direction.
  directions: DirectionSet = DirectionSet(),
  geometry: Equations<4> = Equations<4>(),
}

pub fn Spread.new() -> Spread { Spread {} }

pub fn Spread.add(edit self, corrected: Vector) {
  if @is_wide or not @directions.add(direction_of(corrected)) { return }

  unit = corrected.normalize_or_zero()
  @geometry.add([unit.x, unit.y, unit.z, 1.0], 0.0, 1.0)
  factors = @geometry.factor() else return
  variance = factors.variance(0) + factors.variance(1) + factors.variance(2)
  @is_wide = variance * F64(@directions.size()) * min_spread * min_spread <= 1.0
}
