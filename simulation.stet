// A simulated handheld device, which provides both sensors. Fields are in µT, and angles in
// degrees.

pub module

import random
import vectors { Vec3, vec3 }

import ./sensors { Accelerometer, BusError, Counts, FieldOutput, Magnetometer, Polarity }

pub type Vector = Vec3<F64>

// A stronger field than this upsets the magnetometer.
const upsetting_field = 1000.0

// The heading is clockwise from north. A positive pitch lifts the nose, and a positive roll lowers
// the right side.
pub data Attitude { heading: F64 = 0.0, pitch: F64 = 0.0, roll: F64 = 0.0 }

// Takes a vector from the world's axes (north, east and down) to the device's.
pub fn Attitude.to_device(self, world: Vector) -> Vector {
  (forward, right) = turn_axes(world.x, world.y, @heading)
  (below, x) = turn_axes(world.z, forward, @pitch)
  (y, z) = turn_axes(right, below, @roll)
  vec3(x, y, z)
}

fn turn_axes(a: F64, b: F64, degrees: F64) -> (F64, F64) {
  sin = degrees.to_radians().sin()
  cos = degrees.to_radians().cos()
  (a * cos + b * sin, b * cos - a * sin)
}

// The Earth's field in the world's axes. The dip is how far it points below the horizon.
pub fn earth_field(strength: F64, dip: F64) -> Vector {
  vec3(dip.to_radians().cos(), 0.0, dip.to_radians().sin()) * strength
}

// What the device's own parts do to the field. Soft iron stretches it, by the matrix that has these
// rows, and hard iron adds to it.
pub data Iron {
  hard: Vector = vec3(0.0, 0.0, 0.0),
  soft: [Vector; 3] = [vec3(1.0, 0.0, 0.0), vec3(0.0, 1.0, 0.0), vec3(0.0, 0.0, 1.0)],
}

pub fn Iron.distort(self, field: Vector) -> Vector {
  vec3(@soft[0].dot(field), @soft[1].dot(field), @soft[2].dot(field)) + @hard
}

// Change the public fields between reads, to move the device or what's around it.
pub type Device {
  pub attitude: Attitude = Attitude {},
  pub earth: Vector = earth_field(50.0, 60.0),

  // The field of nearby steel or magnets, in the world's axes.
  pub nearby: Vector = vec3(0.0, 0.0, 0.0),

  // The hand's acceleration, in g and in the world's axes.
  pub acceleration: Vector = vec3(0.0, 0.0, 0.0),

  pub iron: Iron = Iron {},
  pub sensor_offset: Vector = vec3(31.0, -18.0, 44.0),

  // The standard deviation of the magnetometer's noise, on each axis of each read.
  pub noise: F64 = 0.2,

  pub is_connected: Bool = true,

  // The share of the magnetometer's domains that ignore ordinary pulses.
  pub readonly pinned: F64 = 0.0,

  // The last pulse, until a read uses it.
  polarity: Polarity? = none,
  rng: random.Rng,
}

pub fn Device.new(seed: Int) -> Device { Device { rng: random.new(seed) } }

// The field that reaches the magnetometer, in the device's axes.
pub fn Device.field(self) -> Vector { @iron.distort(@attitude.to_device(@earth + @nearby)) }

// A strong magnet comes and goes between two reads, and pins this share of the domains.
pub fn Device.brush_magnet(edit self, share: F64 = 0.3) {
  require 0.0 <= share <= 1.0

  @pinned = max(@pinned, share)
}

pub Device is Magnetometer {
  fn pulse(edit self, polarity: Polarity) {
    if not @is_connected { fail BusError {} }
    @polarity = polarity
  }

  fn read_field(edit self) -> FieldOutput {
    if not @is_connected { fail BusError {} }
    polarity = @polarity.take() else panic("the magnetometer was read without a pulse")
    field = @field()
    if field.length() > upsetting_field { @brush_magnet() }

    // Pinned domains stay as a set pulse would leave them.
    gain = if polarity is :set { 1.0 } else { 2.0 * @pinned - 1.0 }
    output = @sensor_offset + field * gain + normal_vector(edit @rng) * @noise
    scaled = output * F64(sensors.counts_per_microtesla)
    FieldOutput { counts: saturate(scaled), has_overflowed: scaled.max_abs_component() > 32767.0 }
  }

  fn restore(edit self) {
    if not @is_connected { fail BusError {} }
    @pinned = 0.0
    @polarity = none
  }
}

pub Device is Accelerometer {
  fn read_force(edit self) -> Counts {
    if not @is_connected { fail BusError {} }
    force = @attitude.to_device(@acceleration - vec3(0.0, 0.0, 1.0))
    saturate((force + normal_vector(edit @rng) * 0.002) * F64(sensors.counts_per_g))
  }
}

fn normal_vector(edit rng: random.Rng) -> Vector { vec3(rng.normal(), rng.normal(), rng.normal()) }

// Rounds to counts, which stop at the ends of their range as a real converter's do.
fn saturate(value: Vector) -> Counts {
  Counts { x: to_count(value.x), y: to_count(value.y), z: to_count(value.z) }
}

fn to_count(value: F64) -> i16 { i16(value.round().to_int_clamped(-32768, 32767)) }
