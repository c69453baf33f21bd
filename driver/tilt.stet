// Finds which way is down, and the heading that a field gives at that tilt.

import vectors { vec3 }

import ../sensors { Accelerometer }
import ./magnetic { Vector }

pub type Degrees = Int where 0 <= it <= 359

// Further than this from 1 g, the device is falling or being knocked, or the sensor has overflowed.
const max_jolt = 0.5

// Within 5 degrees of the vertical, this being the sine, a vector has no useful direction on a map.
const min_horizontal_share = 0.087
const min_horizontal_square = min_horizontal_share * min_horizontal_share

// `down` has a length of 1. The shake is the hand's recent acceleration up and down, in g. If it
// moves as much sideways, that's roughly how many radians `down` may be out.
pub data Tilt { down: Vector, shake: F64 }

// Footsteps shake the device by more than this, in g, and a hand alone by less.
const walking_shake = 0.08

pub fn Tilt.is_walking(self) -> Bool { @shake > walking_shake }

// A minute, at ten reads a second.
pub const long_walk = 600

// Tells when the hiker has walked far enough to have left any railing behind. Standing still counts
// down, so that fidgeting through a long lunch doesn't add up to a walk.
pub type Walk { pub readonly reads: Int where 0 <= it <= long_walk = 0 }

pub fn Walk.new() -> Walk { Walk {} }

pub fn Walk.add(edit self, tilt: Tilt) {
  @reads = if tilt.is_walking() { min(@reads + 1, long_walk) } else { max(@reads - 1, 0) }
}

// Whether this walk claims no more than an earlier one and one more read allow. Only a shaken read
// adds to it, so it takes at least a minute of those to reach 600.
pub spec fn Walk.follows(self, earlier: Walk, tilt: Tilt) -> Bool {
  @reads <= earlier.reads + Int(tilt.shake > 0.08)
}

pub fn Walk.is_long(self) -> Bool { @reads == long_walk }

// The share of each read in the usual force. It follows a change in about five seconds, which is
// longer than a hand or a hiker can keep accelerating.
const usual_force_share = 0.02

pub type TiltMeter {
  // In g. The shake is measured from this and not from 1 g, or the sensor's own gain and bias would
  // look like a hand that's never steady, or like footsteps.
  usual_force: F64 = 1.0,

  shake_squared: F64 = 0.0,
}

pub fn TiltMeter.new() -> TiltMeter { TiltMeter {} }

// Returns none if the force that the device feels can't be mostly gravity.
pub fn TiltMeter.measure(edit self) -> Tilt? {
  counts = Accelerometer.read_force()
  force = vec3(F64(counts.x), F64(counts.y), F64(counts.z))
  length = force.length()
  felt = length * (1.0 / F64(sensors.counts_per_g))
  change = felt - @usual_force
  @shake_squared += (change * change - @shake_squared) * 0.125
  if (felt - 1.0).abs() > max_jolt { return none }
  @usual_force += change * usual_force_share
  Tilt { down: force * (-1.0 / length), shake: @shake_squared.sqrt() }
}

// Returns where the device's nose points, clockwise from the field's north. That's none if the nose
// or the field is vertical.
pub fn heading(field: Vector, down: Vector) -> Degrees? {
  // These two are as long as the horizontal part of the field.
  east = down.cross(field)
  north = east.cross(down)

  if 1.0 - down.x * down.x <= min_horizontal_square or is_vertical(field, down) { return none }

  // Rounding comes before wrapping, so that 359.6 is 0 and not 360.
  rounded = try east.x.atan2(north.x).to_degrees().round().to_int(-180, 180)
  rounded.floor_mod(360)
}

pub fn is_vertical(field: Vector, down: Vector) -> Bool {
  down.cross(field).length_squared() <= field.length_squared() * min_horizontal_square
}

// Estimates how many degrees noise and the hand's shake or sway put into a heading. An error in the
// tilt counts for more the steeper the field is, and the steeper the nose.
pub fn heading_noise(field: Vector, tilt: Tilt, sway: F64) -> F64 {
  horizontal = tilt.down.cross(field).length()
  nose_slope = tilt.down.x.abs() / (1.0 - tilt.down.x * tilt.down.x).sqrt()
  tilt_error = max(tilt.shake, sway) + 0.005
  field_error = tilt_error * field.dot(tilt.down).abs() + 0.3
  (field_error / horizontal + tilt_error * nose_slope).to_degrees()
}

// The cosine of 15 degrees, within which the device is level.
const level_cosine = 0.966

// In g. A hand that's held still mostly shakes and sways by less than the first, and hardly ever by
// more than the second.
const usual_tremor = 0.015
const max_tremor = 0.02

pub fn Tilt.is_level_and_steady(self, sway: F64) -> Bool {
  @down.z >= level_cosine and max(@shake, sway) <= max_tremor
}

// The noise that this field leaves in a heading when the nose is level and the hand is held still.
pub fn still_hand_noise(field: Vector, down: Vector) -> F64 {
  leveled = vec3(down.cross(field).length(), 0.0, field.dot(down))
  heading_noise(leveled, Tilt { down: vec3(0.0, 0.0, 1.0), shake: usual_tremor }, 0.0)
}
