// A change in the device's own field that's many times the Earth's, as a magnetic clip's is.

import ./obedient { Obedient }
import ./outing { Outing, Region, count_of_200 }

test "in 196 of 200 outings, a clip is learned like a battery, with the power on or off" {
  set_time_limit(120s)
  (region, microtesla) = (each(Region.alps, :ecuador, :brazil), each(300.0, 500.0))
  is_resumed = each(false, true)
  expect count_of_200(seed => {
    var outing = Outing.calibrated(seed, region)
    outing.change_battery(microtesla)
    if is_resumed { outing.resume() }
    outing.spend(120, :handling)
    var hiker = Obedient(outing)
    hiker.steers_true(120)
  }) >= 196
}
