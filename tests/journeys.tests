// What a walk teaches in open country: a new region's field, or else nothing.

import ../simulation { earth_field }
import ./outing { Outing, Region }

test "after a journey, headings are flagged until the hiker has walked a while" (seed: u16) {
  var outing = Outing.calibrated(seed)
  outing.device.earth = each(earth_field(29.0, 20.0), earth_field(62.0, -72.0))
  outing.spend(60, :handling)
  expect outing.sight().is_flagged

  outing.hike(5)
  heading = outing.sight()
  expect not heading.is_flagged and heading.confidence == :high and outing.worst_sighting() < 5.0
}

test "a journey that only makes the field shallower is learned too" (seed: u8) {
  var outing = Outing.exact(seed)
  outing.device.earth = earth_field(Region.alps.strength, Region.alps.dip - each(4.0, 8.0, 20.0))
  expect outing.sight().confidence == :low

  outing.hike(5)
  expect outing.sight().confidence == :high
}

test "a walk with no stops learns a vertical part that's 15% of the strength out" (seed: u8) {
  var outing = Outing.calibrated(seed)
  outing.device.earth = earth_field(48.0, 48.0)
  outing.spend(300, :walking)
  expect outing.sight().confidence == :high
}

test "a walk with no stops doesn't learn a dip that footsteps could hide, or trust it" {
  var outing = Outing.exact(each(1..=20))
  calibration = outing.calibration()
  outing.device.earth = earth_field(48.0, 59.0)
  outing.spend(300, :walking)
  expect outing.calibration() == calibration

  heading = outing.sight()
  expect heading.confidence == :low and not heading.is_flagged
}

test "a battery that's changed on the journey is learned after a walk" (seed: u16) {
  var outing = Outing.calibrated(seed)
  outing.device.earth = earth_field(29.0, 20.0)
  outing.change_battery(30.0)
  outing.hike(8)
  expect outing.is_fit_to_steer_by()
}

test "a field too strong to be the Earth's is never expected" (seed: u8) {
  var outing = if each(false, true) { Outing.calibrated(seed) } else { Outing(seed) }
  outing.device.earth = earth_field(80.0, 40.0)
  outing.hike(5)
  expect outing.compass.expected_band().high <= 70.0
}

test "a sighting is trusted after a rough walk in open country" {
  var outing = Outing.calibrated(each(11, 22, 28))
  outing.walk_roughly(300, sway: 0.16)
  outing.spend(30, :sighting)
  expect outing.sight().confidence == :high
}

fn expect_walk_changes_nothing(seed: Int, region: Region, sway: F64) {
  var outing = Outing.exact(seed, region)
  right = outing.compass.calibration
  outing.walk_roughly(300, sway)
  expect outing.compass.calibration == right
}

test "no way of walking changes a calibration that's right" (seed: u8, milli_g: u8) {
  set_time_limit(120s)
  expect_walk_changes_nothing(seed, each(Region.all), sway: F64(milli_g) / 1000.0)
}

test "in a shallow field, the scatter that sway leaves in a walk's mean changes nothing" {
  expect_walk_changes_nothing(97, :ecuador, sway: 0.17)
}
