// A change in the device's own field that's many times the Earth's, as a magnetic clip's is.

import ./obedient { Obedient }
import ./outing { Outing, Region, any_direction, count_of_200 }

test "in 196 of 200 outings, a clip is learned like a battery, with the power on or off" {
  set_time_limit(120s)
  (region, microtesla) = (each(Region.alps, :ecuador, :brazil), each(300.0, 500.0))
  is_resumed = each(false, true)
  expect count_of_200(seed => {
    var outing = Outing.calibrated(seed, region)
    outing.change_battery(microtesla)
    if is_resumed { outing.power_cycle() }
    outing.spend(120, :handling)
    var hiker = Obedient(outing)
    hiker.steers_true(120)
  }) >= 196
}

// In µT. With the Earth's field and the sensor's offset, any more could overflow.
type HardIron = Int where 0 <= it <= 690

test "any iron that the sensor can measure through is learned, whatever was there before" (
  seed: u8,
  region: Region,
  before: HardIron,
  after: HardIron,
  is_resumed: Bool,
) {
  set_time_limit(120s)
  var outing = Outing(seed, region)
  outing.device.iron.hard = any_direction(edit outing.rng) * F64(before)
  outing.spend(180, :handling)

  outing.device.iron.hard = any_direction(edit outing.rng) * F64(after)
  if is_resumed { outing.power_cycle() }
  outing.spend(120, :handling)
  var hiker = Obedient(outing)
  expect hiker.reaches([:steer, :best_here], 400)

  learned = hiker.outing.calibration().correction
  expect (learned.offset - hiker.outing.device.iron.hard).length() < 5.0
}
