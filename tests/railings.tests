// Walking away from steel whose field differs by less than footsteps hide.

import vectors { vec3 }

import ../simulation { Vector }
import ./outing { Outing, Region, count_of_200 }

const no_steel = vec3(0.0, 0.0, 0.0)

fn stop_and_walk_away(edit outing: Outing, steel: Vector) {
  outing.device.nearby = steel
  outing.spend(120, :handling)
  outing.device.nearby = no_steel
  outing.spend(75, :walking)
}

fn is_low_back_at(edit outing: Outing, steel: Vector) -> Bool {
  outing.device.nearby = steel
  outing.spend(20, :sighting)
  outing.try_sight()?.confidence == :low
}

test "in 196 of 200 outings, a walk from a railing leaves the trail high and the railing low" {
  set_time_limit(120s)
  (region, steel) = each(
    (Region.alps, vec3(1.0, 11.0, -2.0)),
    (Region.alps, vec3(-10.0, 5.0, 4.0)),
    (Region.ecuador, vec3(-4.0, 11.0, 3.0)),
  )

  expect count_of_200(seed => {
    var outing = Outing.calibrated(seed, region)
    stop_and_walk_away(edit outing, steel)
    outing.spend(20, :sighting)
    outing.is_fit_to_steer_by() and is_low_back_at(edit outing, steel)
  }) >= 196
}

test "in 190 of 200 outings, a battery changed at a railing is learned without its field" {
  set_time_limit(120s)
  steel = vec3(6.0, 13.0, -6.0)
  expect count_of_200(seed => {
    var outing = Outing.calibrated(seed)
    outing.change_battery(30.0)
    stop_and_walk_away(edit outing, steel)
    outing.spend(120, :handling)
    outing.is_fit_to_steer_by() and is_low_back_at(edit outing, steel)
  }) >= 190
}
