// A new battery that's learned where the field may not be the Earth's.

import vectors { vec3 }

import ./outing { Outing, count_of_200, no_steel }

// This steel turns the heading by 25°, but only adds 2.4 µT to the strength.
fn with_new_battery_in_car_park(seed: Int) -> Outing {
  var outing = Outing.calibrated(seed)
  outing.change_battery(30.0)
  outing.device.nearby = vec3(0.0, 10.0, 1.5)
  outing.spend(120, :handling)
  outing
}

test "a battery that's changed beside weak steel isn't trusted there" {
  var outing = with_new_battery_in_car_park(1)
  expect outing.sight().confidence == :low
}

test "at most 15 of 200 batteries that are changed beside weak steel are trusted there" {
  set_time_limit(120s)
  expect count_of_200(seed => {
    var outing = with_new_battery_in_car_park(seed)
    outing.try_sight()?.confidence is some(:medium | :high)
  }) <= 15
}

// In these, the battery's first fit is rough enough to find the field within 1.2 µT.
test "refining a new battery's fit doesn't take the local field on to the steel's" {
  seed = each(8, 76, 88, 104, 170)
  before = Outing.calibrated(seed).calibration().field
  var outing = with_new_battery_in_car_park(seed)
  after = outing.calibration().field
  expect after.strength.is_near(before.strength, 1.2)
  expect after.vertical.is_near(before.vertical, 1.2)
  expect outing.sight().confidence == :low
}

test "in 196 of 200 outings, a battery changed beside weak steel is learned on the hike away" {
  set_time_limit(120s)
  expect count_of_200(seed => {
    var outing = with_new_battery_in_car_park(seed)
    _ = outing.try_sight()
    outing.device.nearby = no_steel
    outing.hike(5)
    outing.is_fit_to_steer_by()
  }) >= 196
}
