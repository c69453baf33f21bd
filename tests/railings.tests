// Steel that stays put: standing beside it, walking along it, and leaving it behind.

import vectors { vec3 }

import ../compass { Disturbance, Field }
import ../simulation { Attitude, Vector, earth_field }
import ./outing { Outing, Region, any_direction, count_of_200, no_steel }

test "a railing is called nearby, and costs no calibration" (seed: u16) {
  set_time_limit(120s)
  var outing = Outing.calibrated(seed, each(Region.alps, :ecuador, :tasmania))
  outing.device.nearby = each(vec3(9.0, 14.0, 0.0), vec3(-5.0, 3.0, 22.0), vec3(60.0, -40.0, 5.0))
  outing.spend(1, :handling)
  var seen = List<Disturbance>()
  for _ in 0..1200 {
    heading = outing.step(:handling) else continue
    expect heading.confidence == :low
    _ = seen.push_unique(heading.disturbance)
  }

  expect seen.has(:nearby) and not seen.has(:on_device)

  outing.device.nearby = no_steel
  expect outing.worst_sighting() < 5.0
  outing.spend(30, :handling)
  expect outing.sight().confidence == :high
}

test "a weak railing isn't trusted when a fit happens to be refined beside it" {
  var outing = Outing.calibrated(each(100, 125, 184))
  outing.device.nearby = vec3(0.0, 5.0, 2.0)
  outing.spend(120, :handling)
  heading = outing.sight()
  expect outing.error_of(heading) > 10.0 and heading.confidence == :low
}

// Spends three minutes beside steel that leaves this field, and then looks around away from it.
fn is_trusted_after_steel(seed: Int, strength: F64, dip: F64) -> Bool {
  var outing = Outing.calibrated(seed)
  outing.device.nearby = earth_field(strength, dip) - outing.device.earth
  outing.spend(180, :handling)
  outing.device.nearby = no_steel
  outing.spend(30, :sighting)
  outing.is_fit_to_steer_by()
}

test "a refinement that was waiting beside steel doesn't keep the confidence low further on" {
  expect is_trusted_after_steel(each(2, 36, 40), strength: 48.0, dip: 46.0)
}

test "in 196 of 200 outings, a look around is all that it takes after any steel" {
  set_time_limit(120s)
  (strength, dip) = (each(40.0, 48.0, 50.0), each(46.0, 54.0, 80.0))
  expect count_of_200(seed => is_trusted_after_steel(seed, strength, dip)) >= 196
}

// The heading is 30° out, and only the vertical part shows it, which footsteps blur.
fn expect_low_on_a_walk_by_steel(seed: Int, seconds_to_notice: Int) {
  var outing = Outing.calibrated(seed)
  outing.spend(10, :walking_straight)
  outing.device.nearby = vec3(10.0, 18.4, -11.9)
  expect (outing.device.earth + outing.device.nearby).length().is_near(48.0, 0.1)

  outing.spend(seconds_to_notice, :walking_straight)
  for _ in 0..200 {
    expect (outing.step(:walking_straight)?.confidence else :low) == :low
  }
}

test "steel that's noticed gives low confidence during a walk too" {
  expect_low_on_a_walk_by_steel(each(1..=200), seconds_to_notice: 4)
}

// This is the only one of seeds 0 to 4,999 that takes over four seconds.
test "heavy footsteps can hide steel for a few seconds more" {
  expect_low_on_a_walk_by_steel(221, seconds_to_notice: 7)
}

// This field does depend on the heading, so it can pass for the device's own while the hiker stays.
test "swinging the compass at arm's length by a post does no lasting harm" (seed: u16) {
  var outing = Outing.calibrated(seed)
  post = any_direction(edit outing.rng) * 15.0
  for _ in 0..1200 {
    distance = 1.2 - 0.4 * outing.device.attitude.heading.to_radians().cos()
    outing.device.nearby = post / (distance * distance)
    _ = outing.step(:handling)
  }

  outing.device.nearby = no_steel
  outing.spend(120, :handling)
  expect outing.is_fit_to_steer_by()
}

test "a long, fidgety lunch beside a railing doesn't make its field the Earth's" (seed: u8) {
  var outing = Outing.calibrated(seed)
  outing.device.nearby = vec3(5.0, 12.0, 8.0)
  for _ in 0..20 {
    outing.spend(20, :handling)
    outing.spend(10, :walking)
  }

  heading = outing.sight()
  expect heading.is_flagged and heading.confidence == :low
}

test "steady steel isn't trusted in the first minute of a walk beside it" (seed: u8) {
  var outing = Outing.calibrated(seed)
  before = outing.compass.expected_band()
  outing.device.nearby = vec3(5.0, 12.0, 8.0)
  outing.spend(30, :handling)
  for _ in 0..590 { expect (outing.step(:walking)?.confidence else :low) == :low }
  expect outing.compass.expected_band().high.is_near(before.high, 3.2)
}

// Nothing that the compass can sense tells this from a journey.
test "a long walk beside steady steel moves the band, but does no lasting harm" (seed: u16) {
  var outing = Outing.calibrated(seed)
  outing.device.nearby = vec3(5.0, 12.0, 8.0)
  outing.hike(5)
  expect not outing.sight().is_flagged

  // The headings are right as soon as the steel is left behind, and trusted after another walk.
  outing.device.nearby = no_steel
  heading = outing.sight()
  expect heading.is_flagged and heading.confidence == :low and outing.worst_sighting() < 5.0

  outing.hike(5)
  expect outing.is_fit_to_steer_by()
}

test "a compass that first learned beside a railing recovers on the trail" (seed: u16) {
  var outing = Outing(seed)
  outing.device.nearby = vec3(5.0, 12.0, 8.0)
  outing.spend(180, :handling)
  outing.device.nearby = no_steel
  outing.hike(8)
  expect outing.is_fit_to_steer_by()
}

test "walking past steel, whose field keeps changing, costs no calibration" (seed: u16) {
  var outing = Outing.calibrated(seed)
  for tick in 0..2400 {
    along = F64(tick) * 0.06
    outing.device.nearby = vec3(12.0 * along.sin(), 9.0 * (along * 0.37).cos(), 14.0 * along.cos())
    _ = outing.step(if tick / 200 % 2 == 0 { :handling } else { :walking })
  }

  outing.device.nearby = no_steel
  expect outing.worst_sighting() < 5.0 and not outing.sight().is_flagged
}

// In the tests that use this, the steel's field differs by less than footsteps hide.
fn stop_and_walk_away(edit outing: Outing, steel: Vector) {
  outing.device.nearby = steel
  outing.spend(120, :handling)
  outing.device.nearby = no_steel
  outing.spend(75, :walking)
}

fn is_low_back_at(edit outing: Outing, steel: Vector) -> Bool {
  outing.device.nearby = steel
  outing.spend(20, :sighting)
  outing.try_sight()?.confidence == :low
}

test "in 196 of 200 outings, a walk from a railing leaves the trail high and the railing low" {
  set_time_limit(120s)
  (region, steel) = each(
    (Region.alps, vec3(1.0, 11.0, -2.0)),
    (Region.alps, vec3(-10.0, 5.0, 4.0)),
    (Region.ecuador, vec3(-4.0, 11.0, 3.0)),
  )

  expect count_of_200(seed => {
    var outing = Outing.calibrated(seed, region)
    stop_and_walk_away(edit outing, steel)
    outing.spend(20, :sighting)
    outing.is_fit_to_steer_by() and is_low_back_at(edit outing, steel)
  }) >= 196
}

test "in 190 of 200 outings, a battery changed at a railing is learned without its field" {
  set_time_limit(120s)
  steel = vec3(6.0, 13.0, -6.0)
  expect count_of_200(seed => {
    var outing = Outing.calibrated(seed)
    outing.change_battery(30.0)
    stop_and_walk_away(edit outing, steel)
    outing.spend(120, :handling)
    outing.is_fit_to_steer_by() and is_low_back_at(edit outing, steel)
  }) >= 190
}

// Steel that leaves the strength alone, and changes the dip by this many degrees.
fn steel_dipping(region: Region, degrees: F64) -> Vector {
  earth_field(region.strength, region.dip + degrees) - earth_field(region.strength, region.dip)
}

// How far a field is from that of open country, as the correction in use measures it. A rough one
// measures it differently at each heading, and the walk may have faced any way.
fn distance_from_open(outing: Outing, field: Field) -> F64 {
  correction = outing.calibration().correction
  var least = F64.infinity()
  for heading in 0..360 by 10 {
    earth = Attitude { heading: F64(heading) }.to_device(outing.device.earth)
    level = correction.apply(outing.device.iron.distort(earth))
    least = min(least, distance(field, Field { strength: level.length(), vertical: level.z }))
  }

  least
}

fn distance(a: Field, b: Field) -> F64 {
  max((a.strength - b.strength).abs(), (a.vertical - b.vertical).abs())
}

type DipChange = Int where -20 <= it <= 20
type Seconds = Int where 0 <= it <= 120

// Walks up to steel, stays beside it, and then walks on in open country. Times are in seconds.
fn expect_walk_teaches_its_own_field(
  edit outing: Outing,
  steel: Vector,
  has_new_battery: Bool,
  approach: Int,
  stay: Int,
  sway: F64,
) {
  outing.spend(approach, :walking)

  outing.device.nearby = steel
  if has_new_battery { outing.change_battery(30.0) }
  outing.spend(stay, :handling)
  before = outing.calibration().field

  outing.device.nearby = no_steel
  outing.walk_roughly(75, sway)

  // A rougher walk measures the field less exactly.
  after = outing.calibration().field
  expect distance(after, before) <= 1.2 or distance_from_open(outing, after) <= 1.2 + 2.0 * sway
}

test "a walk in open country teaches that field or none, wherever the hiker last stood" (
  seed: u8,
  region: Region,
  dip_change: DipChange,
  has_new_battery: Bool,
  approach: Seconds,
  stay: Seconds,
  milli_g: u8,
) {
  set_time_limit(120s)
  var outing = Outing.exact(seed, region)
  (steel, sway) = (steel_dipping(region, F64(dip_change)), F64(milli_g) / 1000.0)
  expect_walk_teaches_its_own_field(edit outing, steel, has_new_battery, approach, stay, sway)
}

test "a rough fit that's adopted on a walk gets the walk's field, and a hike then mends it" {
  var outing = Outing.exact(9, :brazil)
  steel = steel_dipping(:brazil, 7.0)
  expect_walk_teaches_its_own_field(edit outing, steel, true, approach: 14, stay: 15, sway: 0.0)
  expect outing.worst_sighting() > 5.0 and outing.sight().confidence == :low

  outing.hike(5)
  expect outing.is_fit_to_steer_by()
}

test "a minute's walk in the open ends the walk that a railing asked for" {
  var outing = Outing.calibrated(each(1..=20))
  outing.device.nearby = vec3(-10.0, 5.0, 4.0)
  outing.spend(120, :handling)
  expect outing.compass.advice() == :walk

  outing.device.nearby = no_steel
  outing.spend(62, :walking)
  expect outing.compass.advice() != :walk
}
