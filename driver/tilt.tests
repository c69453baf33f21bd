import ../sensors { Counts }
import ../simulation { Attitude, Device, earth_field }

fn heading_at(attitude: Attitude, dip: F64 = 60.0) -> Degrees? {
  heading(attitude.to_device(earth_field(50.0, dip)), attitude.to_device(vec3(0.0, 0.0, 1.0)))
}

test "every heading is right at any tilt, in both hemispheres" {
  for degrees in 0..360 {
    for pitch in [-84.0, -30.0, 0.0, 45.0, 84.0] {
      for roll in [-120.0, 0.0, 35.0, 180.0] {
        for dip in [-70.0, 0.0, 84.0] {
          expect heading_at(Attitude { heading: F64(degrees), pitch, roll }, dip) == degrees
        }
      }
    }
  }
}

test "headings round to the nearest degree, across north and south" {
  expect heading_at(Attitude { heading: 359.4 }) == 359
  expect heading_at(Attitude { heading: 359.6 }) == 0
  expect heading_at(Attitude { heading: 0.6 }) == 1
  expect heading_at(Attitude { heading: 179.6 }) == 180
  expect heading_at(Attitude { heading: 180.4 }) == 180
}

test "there's no heading if the nose or the field is vertical, or there's no field" {
  expect heading_at(Attitude { pitch: each(-90.0, 86.0, 90.0) }) is none
  expect heading_at(Attitude {}, dip: each(-90.0, 86.0)) is none
  expect heading(vec3(0.0, 0.0, 0.0), vec3(0.0, 0.0, 1.0)) is none
}

fn noise_at(pitch: F64, dip: F64, shake: F64) -> F64 {
  attitude = Attitude { heading: 30.0, pitch }
  down = attitude.to_device(vec3(0.0, 0.0, 1.0))
  heading_noise(attitude.to_device(earth_field(50.0, dip)), Tilt { down, shake }, sway: 0.0)
}

test "the noise is at least what a tilt that's out by the shake does to a heading" {
  (pitch, dip) = (each(-75.0, 0.0, 45.0, 75.0), each(-77.0, 0.0, 40.0, 63.0))
  shake = 0.03
  var worst = 0
  for degrees in 0..360 by 5 {
    attitude = Attitude { heading: F64(degrees), pitch }
    for around in 0..360 by 15 {
      push = vec3(F64(around).to_radians().cos(), F64(around).to_radians().sin(), 0.0) * shake
      down = attitude.to_device((vec3(0.0, 0.0, 1.0) + push).normalize_or_zero())
      found = heading(attitude.to_device(earth_field(50.0, dip)), down) else panic("no heading")
      worst = max(worst, ((found - degrees + 180).floor_mod(360) - 180).abs())
    }
  }

  // The headings were rounded, and the estimate has a little to spare for the sensors' own noise.
  expect F64(worst) - 0.5 <= noise_at(pitch, dip, shake) <= F64(worst) * 1.25 + 1.5
}

test "there's no heading from just under 5 degrees of the vertical" {
  expect heading_at(Attitude { pitch: 84.9 }) == 0 and heading_at(Attitude {}, dip: 84.9) == 0
  expect heading_at(Attitude { pitch: 85.1 }) is none and heading_at(Attitude {}, dip: 85.1) is none
}

test "the sensors' own noise is too much for high confidence near a pole, even on a table" {
  expect noise_at(pitch: 0.0, dip: 80.0, shake: 0.0) < 4.0
  expect noise_at(pitch: 0.0, dip: 82.0, shake: 0.0) > 4.0
}

test "down is opposite to the force that's felt" {
  var meter = TiltMeter(), device = Device(1)
  device.attitude = Attitude { pitch: 20.0, roll: -50.0 }
  measured = with Accelerometer = edit device { meter.measure() }
  tilt = measured else panic("no tilt")
  expect (tilt.down - device.attitude.to_device(vec3(0.0, 0.0, 1.0))).length() < 0.01
  expect tilt.shake < 0.01
}

test "a fall or a knock gives no tilt, and the shake dies away" with Accelerometer = Device(1) {
  var meter = TiltMeter()
  Accelerometer.read_force.answer_next(Counts { x: 0, y: 0, z: each(i16(0), -2000) })
  expect meter.measure() is none
  expect meter.measure() is some(shaken) and shaken.shake > 0.3

  for _ in 0..60 { _ = meter.measure() }
  expect meter.measure() is some(calm) and calm.shake < 0.01
}

// Gives the meter a level device that feels this many thousandths of a g.
fn feel(edit meter: TiltMeter, force: Int) -> Tilt? {
  var device = Device(1)
  device.accelerometer_gain = F64(force) / 1000.0
  with Accelerometer = edit device { meter.measure() }
}

test "a force that's always out is no shake, but footsteps on top of it are" {
  var meter = TiltMeter()
  usual = each(850, 970, 1030, 1150)
  for _ in 0..200 { _ = feel(edit meter, usual) }
  expect feel(edit meter, usual) is some(still) and still.shake < 0.005

  for i in 0..200 {
    _ = feel(edit meter, usual + if i / 3 % 2 == 0 { 140 } else { -140 })
  }

  expect feel(edit meter, usual + 140) is some(walking) and walking.shake.is_near(0.14, 0.01)
}

test "a push that lasts two seconds is shake to its end" {
  var meter = TiltMeter()
  for _ in 1..20 { _ = feel(edit meter, 1100) }
  expect feel(edit meter, 1100) is some(pushed) and pushed.shake > 0.07
}

test "there's no tilt further than 0.5 g from 1 g, however long that lasts" {
  var meter = TiltMeter()
  (force, has_tilt) = each((490, false), (510, true), (1490, true), (1510, false))
  for _ in 0..200 { expect (feel(edit meter, force) is not none) == has_tilt }
}
