// What a passing magnet does to the confidence, and to a first calibration. resets.tests has what
// it does to the sensor.

import vectors { vec3 }

import ../simulation { Attitude }
import ./outing { Outing, any_direction, count_of_200, no_steel }

// In µT. The sensor overflows from about 800.
type MagnetStrength = Int where 200 <= it <= 100_000

test "half a second of any magnet leaves the confidence low until a turn" (
  seed: u8,
  strength: MagnetStrength,
  more_reads: u8,
) {
  var outing = Outing.calibrated(seed)
  _ = outing.sight()
  outing.device.nearby = any_direction(edit outing.rng) * F64(strength)
  for _ in 0..5 + Int(more_reads) { _ = outing.read() }

  outing.device.nearby = no_steel
  var waited = 0
  for read in 0..119 {
    // There's no heading until a reset that was put off has come.
    heading = outing.read()
    if heading is none and waited == read {
      waited += 1
    } else {
      expect heading?.confidence == :low
    }
  }

  expect waited <= 19
  outing.device.attitude.heading += 120.0
  expect outing.sight().confidence == :high
}

test "a device that a clasp has magnetized isn't trusted, though its field looks right" {
  var outing = Outing.calibrated(1)
  outing.device.attitude = Attitude { heading: 40.0 }
  misleading = outing.device.field()
  outing.device.attitude = Attitude {}
  expect outing.sight().confidence == :high

  outing.device.nearby = vec3(3000.0, 0.0, 0.0)
  for _ in 0..50 { expect outing.read() is none }
  outing.device.nearby = no_steel
  outing.device.iron.hard += misleading - outing.device.field()
  heading = outing.sight()
  expect outing.error_of(heading) > 35.0 and not heading.is_flagged
  expect heading.confidence == :low
}

fn learn_through_a_magnet(edit outing: Outing) {
  outing.spend(8, :handling)
  for strength in [30.0, 200.0, 600.0, 3000.0, 400.0, 20.0] {
    outing.device.nearby = vec3(0.0, strength, 0.0)
    outing.spend(1, :handling)
  }

  outing.device.nearby = no_steel
  outing.spend(180, :handling)
}

test "a magnet that comes near while the compass is learning only delays it" (seed: u16) {
  var outing = Outing(seed)
  learn_through_a_magnet(edit outing)

  // Rarely, it has skewed the local field so far that a better fit waits for a walk, as with seed
  // 1920 below. Two good calibrations can differ by about 1 µT.
  found = outing.calibration().field
  usual = Outing.calibrated(seed).calibration().field
  if not (found.strength.is_near(usual.strength, 2.0)
      and found.vertical.is_near(usual.vertical, 2.0)) {
    outing.hike(2)
  }

  expect outing.compass.calibration is not none and outing.worst_sighting() < 5.0
}

test "in 196 of 200 outings, a magnet that comes near while it's learning costs no walk" {
  set_time_limit(120s)
  expect count_of_200(seed => {
    var outing = Outing(seed)
    learn_through_a_magnet(edit outing)
    outing.compass.calibration is not none and outing.worst_sighting() < 5.0
  }) >= 196
}

// The rough calibration's field is over 3 µT from the true one, so a better fit is unfamiliar.
test "a first calibration that a magnet left rough is low, until it's refined after a walk" {
  var outing = Outing(1920)
  learn_through_a_magnet(edit outing)
  expect 5.0 < outing.worst_sighting() < 7.0
  for heading in 0..360 by 30 { expect outing.sight_at(F64(heading)).confidence == :low }

  outing.hike(2)
  expect outing.worst_sighting() < 3.0 and outing.sight().confidence == :high
}

// Its field is under 2 µT from the true one, but it isn't nearly right.
test "a first calibration that a magnet left far out waits for a walk, as a new battery does" {
  var outing = Outing(16322)
  learn_through_a_magnet(edit outing)
  expect outing.worst_sighting() > 10.0 and outing.sight().confidence == :low

  outing.hike(2)
  expect outing.worst_sighting() < 3.0 and outing.sight().confidence == :high
}
