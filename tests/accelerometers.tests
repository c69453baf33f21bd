// Outings with the errors that a real accelerometer has.

import vectors { vec3 }

import ../simulation { earth_field }
import ./outing { Outing }

// These are the largest errors that sensors.stet allows. A bias is in g.
table Flaw      | gain: F64 | x: F64 | y: F64 | z: F64 {
  high_gain     | 1.1       | 0.0    | 0.0    | 0.0
  low_gain      | 0.9       | 0.0    | 0.0    | 0.0
  downward_bias | 1.0       | 0.0    | 0.0    | 0.09
  upward_bias   | 1.0       | 0.0    | 0.0    | -0.09
  sideways_bias | 1.03      | 0.012  | -0.016 | 0.0
}

fn calibrated_with(flaw: Flaw, seed: Int) -> Outing {
  var outing = Outing(seed)
  outing.device.accelerometer_gain = flaw.gain
  outing.device.accelerometer_bias = vec3(flaw.x, flaw.y, flaw.z)
  outing.spend(180, :handling)
  expect outing.compass.calibration is not none
  outing
}

test "a steady sighting has high confidence, though the gain is 3% out" (seed: u8) {
  var outing = Outing(seed)
  outing.device.accelerometer_gain = each(0.97, 1.03)
  outing.spend(240, :handling)
  expect outing.is_fit_to_steer_by()
}

test "a flawed accelerometer doesn't make standing beside a railing a walk" (seed: u8) {
  set_time_limit(120s)
  var outing = calibrated_with(each(Flaw.all), seed)
  outing.device.nearby = vec3(5.0, 12.0, 8.0)
  outing.spend(1, :handling)
  for tick in 0..2400 {
    heading = outing.step(if tick / 200 % 2 == 0 { :handling } else { :sighting }) else continue
    expect heading.confidence == :low and heading.is_flagged
  }
}

test "with a flawed accelerometer, a battery and a journey are still learned" (seed: u8) {
  set_time_limit(120s)
  var outing = calibrated_with(each(Flaw.all), seed)
  outing.change_battery(30.0)
  outing.spend(180, :handling)
  outing.hike(2)  // The next test shows why this may be needed.
  expect outing.worst_sighting() < 6.0

  outing.device.earth = earth_field(29.0, 20.0)
  outing.hike(5)
  expect not outing.sight().is_flagged and outing.worst_sighting() < 6.0
}

// A bias along z skews the field that a fit finds, so two fits can be over 3 µT apart.
test "a bias can make a new battery wait for a walk, and it isn't trusted meanwhile" {
  var outing = calibrated_with(:upward_bias, 109)
  outing.change_battery(30.0)
  outing.spend(1, :handling)
  for _ in 0..1800 {
    expect (outing.step(:handling)?.confidence else :low) == :low
  }

  outing.hike(2)
  expect outing.worst_sighting() < 6.0
}
