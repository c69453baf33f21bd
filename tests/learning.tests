// The first calibration.

import vectors { vec3 }

import ../simulation { Attitude, Iron }
import ./outing { Outing, Region, count_of_200 }

test "ordinary handling calibrates the compass, anywhere on Earth" (seed: u16) {
  outing = Outing.calibrated(seed, each(Region.all))
  expect outing.worst_sighting() < 5.0
}

test "a device with no distortion becomes calibrated too" (seed: u16) {
  var outing = Outing(seed)
  outing.device.iron = Iron {}
  outing.spend(180, :handling)
  expect outing.compass.calibration is not none and outing.worst_sighting() < 3.0
}

test "holding still teaches nothing" (seed: u16) {
  var outing = Outing(seed)
  outing.spend(120, :holding_still)
  expect outing.compass.calibration is none
}

test "spinning flat on a table teaches nothing, however many directions it passes" (seed: u16) {
  var outing = Outing(seed, each(Region.alps, :ecuador))
  outing.turn(reads: 1200, degrees: 7.0)
  expect outing.compass.calibration is none
}

// Turns it twice around the vertical, at this tilt.
fn spin(edit outing: Outing, pitch: F64 = 0.0, roll: F64 = 0.0) {
  outing.device.attitude = Attitude { pitch, roll }
  outing.device.acceleration = vec3(0.0, 0.0, 0.0)
  outing.turn(reads: 120)
}

fn handled_briefly_and_spun(seed: Int, region: Region, iron_along_z: F64) -> Outing {
  var outing = Outing(seed, region)
  outing.device.iron = Iron { hard: vec3(0.0, 0.0, iron_along_z) }
  outing.spend(12, :handling)
  spin(edit outing)
  outing
}

test "in 196 of 200 outings, level turns don't pass off iron along z as no distortion" {
  set_time_limit(120s)
  (region, iron) = each((Region.ecuador, 20.0), (Region.brazil, -20.0), (Region.ecuador, 0.0))
  expect count_of_200(seed => {
    outing = handled_briefly_and_spun(seed, region, iron)
    outing.compass.calibration is none or outing.worst_sighting() < 5.0
  }) >= 196

  expect count_of_200(seed => {
    var outing = handled_briefly_and_spun(seed, region, iron)
    outing.spend(120, :handling)
    outing.is_fit_to_steer_by()
  }) >= 196
}

// In degrees, and in tenths of a µT.
type Lean = Int where -80 <= it <= 80
type HardIron = Int where -400 <= it <= 400

// Turning about an axis hides any iron along it, and only a shallow field gives it 16 directions.
test "a first calibration is right, even if its trial only turned about the iron's own axis" (
  seed: u8,
  pitch: Lean,
  roll: Lean,
  iron: HardIron,
) {
  var outing = Outing(seed, each(Region.ecuador, :brazil))
  tilted = Attitude { pitch: F64(pitch), roll: F64(roll) }
  outing.device.iron = Iron { hard: tilted.to_device(vec3(0.0, 0.0, F64(iron) * 0.1)) }
  while outing.compass.progress() < 50 { _ = outing.step(:handling) }

  spin(edit outing, tilted.pitch, tilted.roll)
  expect outing.compass.calibration is none or outing.worst_sighting() < 5.0
}
