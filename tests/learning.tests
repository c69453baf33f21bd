import vectors { vec3 }

import ../simulation { Attitude, Iron }
import ./outing { Outing, Region, count_of_200, no_steel }

test "ordinary handling calibrates the compass, anywhere on Earth" (seed: u16) {
  outing = Outing.calibrated(seed, each(Region.all))
  expect outing.worst_sighting() < 5.0
}

test "a device with no distortion becomes calibrated too" (seed: u16) {
  var outing = Outing(seed)
  outing.device.iron = Iron {}
  outing.spend(180, :handling)
  expect outing.compass.calibration is not none and outing.worst_sighting() < 3.0
}

test "holding still teaches nothing" (seed: u16) {
  var outing = Outing(seed)
  outing.spend(120, :holding_still)
  expect outing.compass.calibration is none
}

test "spinning flat on a table teaches nothing, however many directions it passes" (seed: u16) {
  var outing = Outing(seed, each(Region.alps, :ecuador))
  outing.turn(reads: 1200, degrees: 7.0)
  expect outing.compass.calibration is none
}

fn learn_through_a_magnet(edit outing: Outing) {
  outing.spend(8, :handling)
  for strength in [30.0, 200.0, 600.0, 3000.0, 400.0, 20.0] {
    outing.device.nearby = vec3(0.0, strength, 0.0)
    outing.spend(1, :handling)
  }

  outing.device.nearby = no_steel
  outing.spend(180, :handling)
}

test "a magnet that comes near while the compass is learning only delays it" (seed: u16) {
  var outing = Outing(seed)
  learn_through_a_magnet(edit outing)

  // Rarely, it has skewed the local field so far that a better fit waits for a walk, as with seed
  // 1920 below. Two good calibrations can differ by about 1 µT.
  found = outing.calibration().field
  usual = Outing.calibrated(seed).calibration().field
  if not (found.strength.is_near(usual.strength, 2.0)
      and found.vertical.is_near(usual.vertical, 2.0)) {
    outing.hike(2)
  }

  expect outing.compass.calibration is not none and outing.worst_sighting() < 5.0
}

test "in 196 of 200 outings, a magnet that comes near while it's learning costs no walk" {
  set_time_limit(120s)
  expect count_of_200(seed => {
    var outing = Outing(seed)
    learn_through_a_magnet(edit outing)
    outing.compass.calibration is not none and outing.worst_sighting() < 5.0
  }) >= 196
}

// The rough calibration's field is over 3 µT from the true one, so a better fit is unfamiliar.
test "a first calibration that a magnet left rough is low, until it's refined after a walk" {
  var outing = Outing(1920)
  learn_through_a_magnet(edit outing)
  expect 5.0 < outing.worst_sighting() < 7.0
  for heading in 0..360 by 30 { expect outing.sight_at(F64(heading)).confidence == :low }

  outing.hike(2)
  expect outing.worst_sighting() < 3.0 and outing.sight().confidence == :high
}

// Its field is under 2 µT from the true one, but it isn't nearly right.
test "a first calibration that a magnet left far out waits for a walk, as a new battery does" {
  var outing = Outing(16322)
  learn_through_a_magnet(edit outing)
  expect outing.worst_sighting() > 10.0 and outing.sight().confidence == :low

  outing.hike(2)
  expect outing.worst_sighting() < 3.0 and outing.sight().confidence == :high
}

// Turns it twice around the vertical, at this tilt.
fn spin(edit outing: Outing, pitch: F64 = 0.0, roll: F64 = 0.0) {
  outing.device.attitude = Attitude { pitch, roll }
  outing.device.acceleration = vec3(0.0, 0.0, 0.0)
  outing.turn(reads: 120)
}

fn handled_briefly_and_spun(seed: Int, region: Region, iron_along_z: F64) -> Outing {
  var outing = Outing(seed, region)
  outing.device.iron = Iron { hard: vec3(0.0, 0.0, iron_along_z) }
  outing.spend(12, :handling)
  spin(edit outing)
  outing
}

test "in 196 of 200 outings, level turns don't pass off iron along z as no distortion" {
  set_time_limit(120s)
  (region, iron) = each((Region.ecuador, 20.0), (Region.brazil, -20.0), (Region.ecuador, 0.0))
  expect count_of_200(seed => {
    outing = handled_briefly_and_spun(seed, region, iron)
    outing.compass.calibration is none or outing.worst_sighting() < 5.0
  }) >= 196

  expect count_of_200(seed => {
    var outing = handled_briefly_and_spun(seed, region, iron)
    outing.spend(120, :handling)
    outing.is_fit_to_steer_by()
  }) >= 196
}

// In degrees, and in tenths of a µT.
type Lean = Int where -80 <= it <= 80
type HardIron = Int where -400 <= it <= 400

// Turning about an axis hides any iron along it, and only a shallow field gives it 16 directions.
test "a first calibration is right, even if its trial only turned about the iron's own axis" (
  seed: u8,
  pitch: Lean,
  roll: Lean,
  iron: HardIron,
) {
  var outing = Outing(seed, each(Region.ecuador, :brazil))
  tilted = Attitude { pitch: F64(pitch), roll: F64(roll) }
  outing.device.iron = Iron { hard: tilted.to_device(vec3(0.0, 0.0, F64(iron) * 0.1)) }
  while outing.compass.progress() < 50 { _ = outing.step(:handling) }

  spin(edit outing, tilted.pitch, tilted.roll)
  expect outing.compass.calibration is none or outing.worst_sighting() < 5.0
}
