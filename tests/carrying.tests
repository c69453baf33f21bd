// A hiker who always carries the compass nose down and the same way up, and takes it out level.
// That hardly rolls it, so its readings lie in a band, which is narrower the steeper the field is.

import ../simulation { Activity, earth_field }
import ./outing { Outing }

// Takes a step with the nose lowered by this many degrees.
fn step_nose_down(edit outing: Outing, activity: Activity, degrees: F64) {
  outing.hiker.move(edit outing.device, activity)
  outing.device.attitude.pitch -= degrees
  _ = outing.read()
  outing.device.attitude.pitch += degrees
}

// Walks a winding trail, and looks at the compass once a minute, until it's calibrated.
pub fn carry(edit outing: Outing, max_looks: Int) {
  for _ in 0..max_looks {
    for tick in 0..540 {
      outing.device.attitude.heading += outing.rng.normal() * 4.0
      step_nose_down(edit outing, :walking_straight, min(F64(tick) * 10.0, 75.0))
    }

    for tick in 0..60 {
      step_nose_down(edit outing, :sighting, max(75.0 - F64(tick) * 10.0, 0.0))
    }

    if outing.compass.calibration is not none { return }
  }
}

pub fn outing_in(strength: F64, dip: F64, seed: Int) -> Outing {
  var outing = Outing(seed)
  outing.device.earth = earth_field(strength, dip)
  outing
}

test "carrying it nose down calibrates it where the field is shallow" {
  var outing = outing_in(each(29.0, 50.0), 40.0, each(0..12))
  carry(edit outing, max_looks: 20)
  expect outing.compass.calibration is not none and outing.worst_sighting() < 5.0
}

test "where the field is steep, it stays uncalibrated rather than learn from a narrow band" {
  set_time_limit(120s)
  var outing = outing_in(51.0, 66.0, each(0..24))
  carry(edit outing, max_looks: 40)
  expect outing.sight().confidence == :uncalibrated or outing.worst_sighting() < 5.0

  // Rolling it from side to side gives the fit what it lacked.
  outing.spend(120, :handling)
  expect outing.compass.calibration is not none and outing.worst_sighting() < 5.0
}
