// Fits an ellipsoid to the table's readings.
//
// Each reading gives two equations. That the corrected field has a fixed strength describes the
// ellipsoid. That it has a fixed vertical part pins the ellipsoid down from the small patch of it
// that ordinary handling covers.

import vectors { vec3 }

import ./correction { Correction, Scatter, Shape, no_correction, vertical_weight }
import ./directions { Table }
import ./equations { Equations }
import ./magnetic { Vector }

// The looseness is how many µT the corrected field could be out, in the middle of the readings, for
// each µT of noise. It's large when they lie in a ring or a narrow patch, however many they are.
pub data Fit { correction: Correction, looseness: F64 }

// The unknowns are five numbers for the shape, three for the offset and two for the field. The
// shape's diagonal adds up to 3, or shrinking everything to a point would be a perfect fit.
const unknowns = 10

// Readings that say little about the shape leave it near a sphere's. This is the square of the
// noise (0.2 µT) over a typical stretch (a tenth).
const sphere_pull = 4.0

const passes = 4

// Returns the center of the sphere that suits the readings best. It needs no first guess, and makes
// do with very few readings, by staying near their mean.
pub fn rough_center(readings: Table) -> Vector? {
  mean = mean_of(readings)
  var equations = Equations<5>()
  for slot in readings.slots {
    entry = slot else continue
    (p, tilt) = (entry.sample.field - mean, entry.sample.tilt)

    // |p - center|² is fixed. Over twice a typical strength, it's in µT, like the vertical part.
    equations.add([p.x * 0.02, p.y * 0.02, p.z * 0.02, 1.0, 0.0], p.length_squared() * 0.01, 1.0)
    down = tilt.down
    equations.add([down.x, down.y, down.z, 0.0, 1.0], p.dot(down), vertical_weight(tilt))
  }

  for axis in 0..3 { equations.pull_to_zero(axis, 1e-4) }
  x = (try equations.factor()).solution()
  mean + vec3(x[0], x[1], x[2])
}

// Improves on a sphere around `center` by Gauss-Newton. Returns none if the readings can't settle
// the unknowns at all.
pub fn fit(readings: Table, center: Vector) -> Fit? {
  var best = Fit { correction: Correction { ..no_correction, offset: center }, looseness: 0.0 }
  mean = mean_of(readings)
  for _ in 0..passes { best = try improve(readings, mean, best.correction) }
  best
}

pub fn scatter_of(readings: Table, correction: Correction) -> Scatter {
  var scatter = Scatter()
  for slot in readings.slots {
    entry = slot else continue
    scatter.add(correction.field_of(entry.sample), entry.sample.tilt)
  }

  scatter
}

fn mean_of(readings: Table) -> Vector {
  var sum = vec3(0.0, 0.0, 0.0), count = 0.0
  for slot in readings.slots {
    entry = slot else continue
    sum += entry.sample.field
    count += 1.0
  }

  sum / count
}

// Both equations say that the corrected field has a fixed part along some unit vector. For the
// strength, that's the direction that the last pass gave it.
simd fn improve(readings: Table, mean: Vector, last: Correction) -> Fit? {
  var equations = Equations<unknowns>()
  for slot in readings.slots {
    entry = slot else continue
    (p, tilt) = (entry.sample.field - mean, entry.sample.tilt)
    outward = last.apply(entry.sample.field).normalize_or_zero()
    equations.add(row(p, outward, 1.0, 0.0), -p.dot(outward), 1.0)
    equations.add(row(p, tilt.down, 0.0, 1.0), -p.dot(tilt.down), vertical_weight(tilt))
  }

  for part in 0..5 { equations.pull_to_zero(part, sphere_pull) }
  factors = try equations.factor()
  [xx, yy, xy, xz, yz, x, y, z, _, _] = factors.solution()
  shape = Shape { xx: 1.0 + xx, yy: 1.0 + yy, zz: 1.0 - xx - yy, xy, xz, yz }
  Fit {
    correction: Correction { offset: mean + shape.undo(vec3(x, y, z)), shape },
    looseness: (factors.variance(5) + factors.variance(6) + factors.variance(7)).sqrt(),
  }
}

// What each unknown adds to the corrected field along `unit`, less the field that's expected.
inline fn row(p: Vector, unit: Vector, strength: F64, vertical: F64) -> [F64; unknowns] {
  [
    unit.x * p.x - unit.z * p.z,
    unit.y * p.y - unit.z * p.z,
    unit.x * p.y + unit.y * p.x,
    unit.x * p.z + unit.z * p.x,
    unit.y * p.z + unit.z * p.y,
    -unit.x,
    -unit.y,
    -unit.z,
    -strength,
    -vertical,
  ]
}
