// Removes the device's distortion from a reading, and measures how well that has worked.
//
// Under the right correction, two things are the same however the device is turned: the field's
// strength, and its vertical part.

import vectors { vec3 }

import ./directions { Sample }
import ./magnetic { Vector }
import ./tilt { Tilt }

// A symmetric matrix.
pub data Shape { xx: F64, yy: F64, zz: F64, xy: F64, xz: F64, yz: F64 }

// The offset is the device's own field (hard iron) in µT, and the shape undoes its stretching (soft
// iron).
pub data Correction { offset: Vector, shape: Shape }

// What can be said of a field without knowing where north is, in µT.
pub data Field { strength: F64, vertical: F64 }

// The Earth's field is between 22 and 67 µT everywhere. These leave room for a sensor's gain error.
pub const weakest_earth_field = 20.0
pub const strongest_earth_field = 70.0

pub const no_correction = Correction {
  offset: vec3(0.0, 0.0, 0.0),
  shape: Shape { xx: 1.0, yy: 1.0, zz: 1.0, xy: 0.0, xz: 0.0, yz: 0.0 },
}

pub fn Shape.apply(self, v: Vector) -> Vector {
  vec3(
    @xx * v.x + @xy * v.y + @xz * v.z,
    @xy * v.x + @yy * v.y + @yz * v.z,
    @xz * v.x + @yz * v.y + @zz * v.z,
  )
}

internal fn Shape.undo(self, v: Vector) -> Vector {
  (x, y, z) = (vec3(@xx, @xy, @xz), vec3(@xy, @yy, @yz), vec3(@xz, @yz, @zz))
  vec3(y.cross(z).dot(v), z.cross(x).dot(v), x.cross(y).dot(v)) / x.dot(y.cross(z))
}

// A shape that's less than 1 from leaving vectors alone can't flatten or mirror them.
internal fn Shape.is_mild(self) -> Bool {
  diagonal = vec3(@xx - 1.0, @yy - 1.0, @zz - 1.0)
  diagonal.length_squared() + 2.0 * vec3(@xy, @xz, @yz).length_squared() < 1.0
}

pub fn Correction.apply(self, field: Vector) -> Vector { @shape.apply(field - @offset) }

internal fn Correction.field_of(self, sample: Sample) -> Field {
  Field.at_tilt(@apply(sample.field), sample.tilt)
}

internal fn Field.at_tilt(corrected: Vector, tilt: Tilt) -> Field {
  Field { strength: corrected.length(), vertical: corrected.dot(tilt.down) }
}

// Whether each part, taken alone, is within the Earth's range. It doesn't compare the two, so it
// allows a vertical part that's larger than the strength.
pub fn Field.is_in_range(self) -> Bool {
  weakest_earth_field <= @strength <= strongest_earth_field
    and @vertical.abs() <= strongest_earth_field
}

// The earlier name of `is_in_range`, for programs that already call it.
pub fn Field.could_be_earths(self) -> Bool { @is_in_range() }

internal fn Field.is_near(self, other: Field, tolerance: F64) -> Bool {
  @strength.is_near(other.strength, tolerance) and @vertical.is_near(other.vertical, tolerance)
}

// A tilt that's out by this many radians does as much to the vertical part as noise does. The noise
// is taken as 0.2 µT, and the horizontal field as 25 µT.
const noise_angle = 0.2 / 25.0

// How much a squared error in the vertical part counts, beside one in the strength. It's less
// because it relies on the tilt, which is out by the shake and by some 0.015 radians that the shake
// doesn't show.
pub fn vertical_weight(tilt: Tilt) -> F64 {
  noise_angle * noise_angle / (0.015 * 0.015 + tilt.shake * tilt.shake)
}

// How much some readings' fields differ from one another. It's measured about their own mean, so a
// steady field from steel nearby doesn't count against a correction.
pub type Scatter { strength: Moments = Moments {}, vertical: Moments = Moments {} }

pub fn Scatter.new() -> Scatter { Scatter {} }

pub fn Scatter.add(edit self, field: Field, tilt: Tilt) {
  @strength.add(field.strength, 1.0)
  @vertical.add(field.vertical, vertical_weight(tilt))
}

pub fn Scatter.mean(self) -> Field { Field { strength: @strength.mean, vertical: @vertical.mean } }

// The mean square of the tilt's error in radians, with each reading weighted as it is in the mean.
pub fn Scatter.tilt_variance(self) -> F64 {
  noise_angle * noise_angle * @strength.weight / @vertical.weight
}

// The root mean square in µT, or NaN if nothing was added.
pub fn Scatter.error(self) -> F64 {
  ((@strength.squares + @vertical.squares) / @strength.weight).sqrt()
}

// A running mean and sum of squared differences from it, by Welford's method.
type Moments { weight: F64 = 0.0, mean: F64 = 0.0, squares: F64 = 0.0 }

fn Moments.add(edit self, value: F64, weight: F64) {
  difference = value - @mean
  @weight += weight
  @mean += difference * (weight / @weight)
  @squares += weight * difference * (value - @mean)
}
