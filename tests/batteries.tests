// A new battery that's learned where the field may not be the Earth's.

import vectors { vec3 }

import ./outing { Outing, count_of_200 }

// This steel turns the heading by 25°, but only adds 2.4 µT to the strength.
fn with_new_battery_in_car_park(seed: Int) -> Outing {
  var outing = Outing.calibrated(seed)
  outing.change_battery(30.0)
  outing.device.nearby = vec3(0.0, 10.0, 1.5)
  outing.spend(120, :handling)
  outing
}

test "a battery that's changed beside weak steel isn't trusted there" {
  var outing = with_new_battery_in_car_park(1)
  expect outing.sight().confidence == :low
}

test "at most 15 of 200 batteries that are changed beside weak steel are trusted there" {
  set_time_limit(120s)
  expect count_of_200(seed => {
    var outing = with_new_battery_in_car_park(seed)
    outing.try_sight()?.confidence is some(:medium | :high)
  }) <= 15
}
