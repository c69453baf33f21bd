// Walking away from steel whose field differs by less than footsteps hide.

import vectors { vec3 }

import ../compass { Field }
import ../simulation { Attitude, Vector, earth_field }
import ./outing { Outing, Region, count_of_200, no_steel }

fn stop_and_walk_away(edit outing: Outing, steel: Vector) {
  outing.device.nearby = steel
  outing.spend(120, :handling)
  outing.device.nearby = no_steel
  outing.spend(75, :walking)
}

fn is_low_back_at(edit outing: Outing, steel: Vector) -> Bool {
  outing.device.nearby = steel
  outing.spend(20, :sighting)
  outing.try_sight()?.confidence == :low
}

test "in 196 of 200 outings, a walk from a railing leaves the trail high and the railing low" {
  set_time_limit(120s)
  (region, steel) = each(
    (Region.alps, vec3(1.0, 11.0, -2.0)),
    (Region.alps, vec3(-10.0, 5.0, 4.0)),
    (Region.ecuador, vec3(-4.0, 11.0, 3.0)),
  )

  expect count_of_200(seed => {
    var outing = Outing.calibrated(seed, region)
    stop_and_walk_away(edit outing, steel)
    outing.spend(20, :sighting)
    outing.is_fit_to_steer_by() and is_low_back_at(edit outing, steel)
  }) >= 196
}

test "in 190 of 200 outings, a battery changed at a railing is learned without its field" {
  set_time_limit(120s)
  steel = vec3(6.0, 13.0, -6.0)
  expect count_of_200(seed => {
    var outing = Outing.calibrated(seed)
    outing.change_battery(30.0)
    stop_and_walk_away(edit outing, steel)
    outing.spend(120, :handling)
    outing.is_fit_to_steer_by() and is_low_back_at(edit outing, steel)
  }) >= 190
}

// Steel that leaves the strength alone, and changes the dip by this many degrees.
fn steel_dipping(region: Region, degrees: F64) -> Vector {
  earth_field(region.strength, region.dip + degrees) - earth_field(region.strength, region.dip)
}

// How far a field is from that of open country, as the correction in use measures it. A rough one
// measures it differently at each heading, and the walk may have faced any way.
fn distance_from_open(outing: Outing, field: Field) -> F64 {
  correction = outing.calibration().correction
  var least = F64.infinity()
  for heading in 0..360 by 10 {
    earth = Attitude { heading: F64(heading) }.to_device(outing.device.earth)
    level = correction.apply(outing.device.iron.distort(earth))
    least = min(least, distance(field, Field { strength: level.length(), vertical: level.z }))
  }

  least
}

fn distance(a: Field, b: Field) -> F64 {
  max((a.strength - b.strength).abs(), (a.vertical - b.vertical).abs())
}

type DipChange = Int where -20 <= it <= 20
type Seconds = Int where 0 <= it <= 120

// Walks up to steel, stays beside it, and then walks on in open country. Times are in seconds.
fn expect_walk_teaches_its_own_field(
  edit outing: Outing,
  steel: Vector,
  has_new_battery: Bool,
  approach: Int,
  stay: Int,
  sway: F64,
) {
  outing.spend(approach, :walking)

  outing.device.nearby = steel
  if has_new_battery { outing.change_battery(30.0) }
  outing.spend(stay, :handling)
  before = outing.calibration().field

  outing.device.nearby = no_steel
  outing.walk_roughly(75, sway)

  // A rougher walk measures the field less exactly.
  after = outing.calibration().field
  expect distance(after, before) <= 1.2 or distance_from_open(outing, after) <= 1.2 + 2.0 * sway
}

test "a walk in open country teaches that field or none, wherever the hiker last stood" (
  seed: u8,
  region: Region,
  dip_change: DipChange,
  has_new_battery: Bool,
  approach: Seconds,
  stay: Seconds,
  milli_g: u8,
) {
  set_time_limit(120s)
  var outing = Outing.exact(seed, region)
  (steel, sway) = (steel_dipping(region, F64(dip_change)), F64(milli_g) / 1000.0)
  expect_walk_teaches_its_own_field(edit outing, steel, has_new_battery, approach, stay, sway)
}

test "a rough fit that's adopted on a walk gets the walk's field, and a hike then mends it" {
  var outing = Outing.exact(9, :brazil)
  steel = steel_dipping(:brazil, 7.0)
  expect_walk_teaches_its_own_field(edit outing, steel, true, approach: 14, stay: 15, sway: 0.0)
  expect outing.worst_sighting() > 5.0 and outing.sight().confidence == :low

  outing.hike(5)
  expect outing.is_fit_to_steer_by()
}

test "a minute's walk in the open ends the walk that a railing asked for" {
  var outing = Outing.calibrated(each(1..=20))
  outing.device.nearby = vec3(-10.0, 5.0, 4.0)
  outing.spend(120, :handling)
  expect outing.compass.advice() == :walk

  outing.device.nearby = no_steel
  outing.spend(62, :walking)
  expect outing.compass.advice() != :walk
}
