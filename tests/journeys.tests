import vectors { vec3 }

import ../simulation { earth_field }
import ./outing { Outing, Region, no_steel }

test "after a journey, headings are flagged until the hiker has walked a while" (seed: u16) {
  var outing = Outing.calibrated(seed)
  outing.device.earth = each(earth_field(29.0, 20.0), earth_field(62.0, -72.0))
  outing.spend(60, :handling)
  expect outing.sight().is_flagged

  outing.hike(5)
  heading = outing.sight()
  expect not heading.is_flagged and heading.confidence == :high and outing.worst_sighting() < 5.0
}

test "a journey that only makes the field shallower is learned too" (seed: u8) {
  var outing = Outing.exact(seed)
  outing.device.earth = earth_field(Region.alps.strength, Region.alps.dip - each(4.0, 8.0, 20.0))
  expect outing.sight().confidence == :low

  outing.hike(5)
  expect outing.sight().confidence == :high
}

test "a walk with no stops learns a vertical part that's 15% of the strength out" (seed: u8) {
  var outing = Outing.calibrated(seed)
  outing.device.earth = earth_field(48.0, 48.0)
  outing.spend(300, :walking)
  expect outing.sight().confidence == :high
}

test "a battery that's changed on the journey is learned after a walk" (seed: u16) {
  var outing = Outing.calibrated(seed)
  outing.device.earth = earth_field(29.0, 20.0)
  outing.change_battery(30.0)
  outing.hike(8)
  expect outing.is_fit_to_steer_by()
}

test "a long, fidgety lunch beside a railing doesn't make its field the Earth's" (seed: u8) {
  var outing = Outing.calibrated(seed)
  outing.device.nearby = vec3(5.0, 12.0, 8.0)
  for _ in 0..20 {
    outing.spend(20, :handling)
    outing.spend(10, :walking)
  }

  heading = outing.sight()
  expect heading.is_flagged and heading.confidence == :low
}

test "steady steel isn't trusted in the first minute of a walk beside it" (seed: u8) {
  var outing = Outing.calibrated(seed)
  before = outing.compass.expected_band()
  outing.device.nearby = vec3(5.0, 12.0, 8.0)
  outing.spend(30, :handling)
  for _ in 0..590 { expect (outing.step(:walking)?.confidence else :low) == :low }
  expect outing.compass.expected_band().high.is_near(before.high, 3.2)
}

// Nothing that the compass can sense tells this from a journey.
test "a long walk beside steady steel moves the band, but does no lasting harm" (seed: u16) {
  var outing = Outing.calibrated(seed)
  outing.device.nearby = vec3(5.0, 12.0, 8.0)
  outing.hike(5)
  expect not outing.sight().is_flagged

  // The headings are right as soon as the steel is left behind, and trusted after another walk.
  outing.device.nearby = no_steel
  heading = outing.sight()
  expect heading.is_flagged and heading.confidence == :low and outing.worst_sighting() < 5.0

  outing.hike(5)
  expect outing.is_fit_to_steer_by()
}

test "a compass that first learned beside a railing recovers on the trail" (seed: u16) {
  var outing = Outing(seed)
  outing.device.nearby = vec3(5.0, 12.0, 8.0)
  outing.spend(180, :handling)
  outing.device.nearby = no_steel
  outing.hike(8)
  expect outing.is_fit_to_steer_by()
}

test "a field too strong to be the Earth's is never expected" (seed: u8) {
  var outing = if each(false, true) { Outing.calibrated(seed) } else { Outing(seed) }
  outing.device.earth = earth_field(80.0, 40.0)
  outing.hike(5)
  expect outing.compass.expected_band().high <= 70.0
}

test "a sighting is trusted after a rough walk in open country" {
  var outing = Outing.calibrated(each(11, 22, 28))
  outing.walk_roughly(300, sway: 0.16)
  outing.spend(30, :sighting)
  expect outing.sight().confidence == :high
}

fn expect_walk_changes_nothing(seed: Int, region: Region, sway: F64) {
  var outing = Outing.exact(seed, region)
  right = outing.compass.calibration
  outing.walk_roughly(300, sway)
  expect outing.compass.calibration == right
}

test "no way of walking changes a calibration that's right" (seed: u8, milli_g: u8) {
  set_time_limit(120s)
  expect_walk_changes_nothing(seed, each(Region.all), sway: F64(milli_g) / 1000.0)
}

test "in a shallow field, the scatter that sway leaves in a walk's mean changes nothing" {
  expect_walk_changes_nothing(97, :ecuador, sway: 0.17)
}

test "walking past steel, whose field keeps changing, costs no calibration" (seed: u16) {
  var outing = Outing.calibrated(seed)
  for tick in 0..2400 {
    along = F64(tick) * 0.06
    outing.device.nearby = vec3(12.0 * along.sin(), 9.0 * (along * 0.37).cos(), 14.0 * along.cos())
    _ = outing.step(if tick / 200 % 2 == 0 { :handling } else { :walking })
  }

  outing.device.nearby = no_steel
  expect outing.worst_sighting() < 5.0 and not outing.sight().is_flagged
}
