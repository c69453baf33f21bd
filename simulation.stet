// A simulated handheld device, which provides both sensors. Fields are in µT, and angles in
// degrees.

pub module

import random
import vectors { Vec3, vec3 }

import ./sensors { Accelerometer, BusError, Counts, FieldOutput, Magnetometer, Polarity }

pub type Vector = Vec3<F64>

// A stronger field than this upsets the magnetometer.
const upsetting_field = 1000.0

// The heading is clockwise from north. A positive pitch lifts the nose, and a positive roll lowers
// the right side.
pub data Attitude { heading: F64 = 0.0, pitch: F64 = 0.0, roll: F64 = 0.0 }

// Takes a vector from the world's axes (north, east and down) to the device's.
pub fn Attitude.to_device(self, world: Vector) -> Vector {
  (forward, right) = turn_axes(world.x, world.y, @heading)
  (below, x) = turn_axes(world.z, forward, @pitch)
  (y, z) = turn_axes(right, below, @roll)
  vec3(x, y, z)
}

fn turn_axes(a: F64, b: F64, degrees: F64) -> (F64, F64) {
  sin = degrees.to_radians().sin()
  cos = degrees.to_radians().cos()
  (a * cos + b * sin, b * cos - a * sin)
}

// The Earth's field in the world's axes. The dip is how far it points below the horizon.
pub fn earth_field(strength: F64, dip: F64) -> Vector {
  vec3(dip.to_radians().cos(), 0.0, dip.to_radians().sin()) * strength
}

// What the device's own parts do to the field. Soft iron stretches it, by the matrix that has these
// rows, and hard iron adds to it.
pub data Iron {
  hard: Vector = vec3(0.0, 0.0, 0.0),
  soft: [Vector; 3] = [vec3(1.0, 0.0, 0.0), vec3(0.0, 1.0, 0.0), vec3(0.0, 0.0, 1.0)],
}

pub fn Iron.distort(self, field: Vector) -> Vector {
  vec3(@soft[0].dot(field), @soft[1].dot(field), @soft[2].dot(field)) + @hard
}

// Change the public fields between reads, to move the device or what's around it.
pub type Device {
  pub attitude: Attitude = Attitude {},
  pub earth: Vector = earth_field(50.0, 60.0),

  // The field of nearby steel or magnets, in the world's axes.
  pub nearby: Vector = vec3(0.0, 0.0, 0.0),

  // The hand's acceleration, in g and in the world's axes.
  pub acceleration: Vector = vec3(0.0, 0.0, 0.0),

  pub iron: Iron = Iron {},
  pub sensor_offset: Vector = vec3(31.0, -18.0, 44.0),

  // The standard deviation of the magnetometer's noise, on each axis of each read.
  pub noise: F64 = 0.2,

  // The accelerometer multiplies the force by its gain, and then adds its bias, which is in g.
  pub accelerometer_gain: F64 = 1.0,
  pub accelerometer_bias: Vector = vec3(0.0, 0.0, 0.0),

  pub is_connected: Bool = true,

  // The share of the magnetometer's domains that ignore ordinary pulses.
  pub readonly pinned: F64 = 0.0,

  polarity: Polarity = :set,
  rng: random.Rng,
}

pub fn Device.new(seed: Int) -> Device { Device { rng: random.new(seed) } }

// The field that reaches the magnetometer, in the device's axes.
pub fn Device.field(self) -> Vector { @iron.distort(@attitude.to_device(@earth + @nearby)) }

// A strong magnet comes and goes between two reads, and pins this share of the domains.
pub fn Device.brush_magnet(edit self, share: F64 = 0.3) {
  require 0.0 <= share <= 1.0

  @pinned = max(@pinned, share)
}

pub Device is Magnetometer {
  fn pulse(edit self, polarity: Polarity) {
    if not @is_connected { fail BusError {} }
    @polarity = polarity
  }

  fn read_field(edit self) -> FieldOutput {
    if not @is_connected { fail BusError {} }
    field = @field()
    if field.length() > upsetting_field { @brush_magnet() }

    // Pinned domains stay as a set pulse would leave them.
    gain = if @polarity is :set { 1.0 } else { 2.0 * @pinned - 1.0 }
    output = @sensor_offset + field * gain + normal_vector(edit @rng) * @noise
    scaled = output * F64(sensors.counts_per_microtesla)
    FieldOutput { counts: saturate(scaled), has_overflowed: scaled.max_abs_component() > 32767.0 }
  }

  fn restore(edit self) {
    if not @is_connected { fail BusError {} }
    @pinned = 0.0
  }
}

pub Device is Accelerometer {
  fn read_force(edit self) -> Counts {
    if not @is_connected { fail BusError {} }
    force = @attitude.to_device(@acceleration - vec3(0.0, 0.0, 1.0))
    output = force * @accelerometer_gain + @accelerometer_bias + normal_vector(edit @rng) * 0.002
    saturate(output * F64(sensors.counts_per_g))
  }
}

fn normal_vector(edit rng: random.Rng) -> Vector { vec3(rng.normal(), rng.normal(), rng.normal()) }

// Rounds to counts, which stop at the ends of their range as a real converter's do.
fn saturate(value: Vector) -> Counts {
  Counts { x: to_count(value.x), y: to_count(value.y), z: to_count(value.z) }
}

fn to_count(value: F64) -> i16 { i16(value.round().to_int_clamped(-32768, 32767)) }

// What a hiker is doing with the device. Now and then they turn by up to `turn` degrees, and tilt
// it by up to `tilt`. The sway is sideways acceleration and the bounce is that of footsteps, in g.
pub table Activity | turn: F64 | tilt: F64 | sway: F64 | bounce: F64 {
  holding_still    | 0.0       | 3.0       | 0.01      | 0.0
  sighting         | 150.0     | 12.0      | 0.015     | 0.0
  handling         | 150.0     | 70.0      | 0.03      | 0.0
  walking_straight | 0.0       | 10.0      | 0.06      | 0.2
  walking          | 60.0      | 25.0      | 0.06      | 0.2
}

// Moves a device as a person would, and never in a calibration pattern.
pub type Hiker {
  activity: Activity = :holding_still,
  goal: Attitude = Attitude {},
  ticks_left: Int = 0,
  stride: F64 = 0.0,
  rng: random.Rng,
}

pub fn Hiker.new(seed: Int) -> Hiker { Hiker { rng: random.stream(seed, 1) } }

// Carries on for a tenth of a second.
pub fn Hiker.move(edit self, edit device: Device, activity: Activity) {
  now = device.attitude
  if @ticks_left <= 0 or activity != @activity {
    @activity = activity
    @ticks_left = @rng.between(10, 30)
    @goal = Attitude {
      heading: now.heading + @within(activity.turn),
      pitch: @within(activity.tilt),
      roll: @within(activity.tilt),
    }
  }

  @ticks_left -= 1
  device.attitude = Attitude {
    heading: approach(now.heading, @goal.heading),
    pitch: approach(now.pitch, @goal.pitch),
    roll: approach(now.roll, @goal.roll),
  }

  @stride = (@stride + 65.0).floor_mod(360.0)
  footstep = vec3(0.0, 0.0, @stride.to_radians().sin() * activity.bounce)
  device.acceleration = normal_vector(edit @rng) * activity.sway + footstep
}

fn Hiker.within(edit self, limit: F64) -> F64 { (@rng.float() * 2.0 - 1.0) * limit }

// A wrist slows as it arrives, and turns no faster than 150 degrees a second.
fn approach(angle: F64, goal: F64) -> F64 { angle + ((goal - angle) * 0.2).clamp(-15.0, 15.0) }
