// A change on the device, as from a new battery or a magnetic clip.

import vectors { vec3 }

import ../compass { Disturbance }
import ./obedient { Obedient }
import ./outing { Outing, Region, any_direction, any_iron, count_of_200, no_steel }

// Returns the disturbances that were reported in the next three minutes of handling.
fn handle_new_battery(edit outing: Outing, microtesla: F64) -> List<Disturbance> {
  outing.change_battery(microtesla)
  var seen = List<Disturbance>()
  for _ in 0..1800 {
    if outing.step(:handling) is some(heading) { _ = seen.push_unique(heading.disturbance) }
  }

  seen
}

fn is_battery_learned_with_no_walk(seed: Int, region: Region, microtesla: F64) -> Bool {
  var outing = Outing.calibrated(seed, region)
  seen = handle_new_battery(edit outing, microtesla)
  seen.has(:on_device) and not seen.has(:nearby) and outing.is_fit_to_steer_by()
}

fn expect_battery_is_learned(seed: Int, region: Region, microtesla: F64) {
  var outing = Outing.calibrated(seed, region)
  old_calibration = outing.compass.calibration
  seen = handle_new_battery(edit outing, microtesla)
  expect seen.has(:on_device) or outing.compass.calibration == old_calibration
  expect not seen.has(:nearby)

  outing.walk_if_battery_waits(old_calibration)
  expect outing.is_fit_to_steer_by()
}

test "a changed battery is called on the device, and is learned" (seed: u16) {
  set_time_limit(120s)
  expect_battery_is_learned(seed, each(Region.alps, :ecuador, :tasmania), each(10.0, 30.0, 150.0))
}

test "in 196 of 200 outings, a changed battery is learned with no walk" {
  set_time_limit(120s)
  (region, microtesla) = (each(Region.alps, :ecuador, :tasmania), each(10.0, 30.0, 150.0))
  expect count_of_200(seed => is_battery_learned_with_no_walk(seed, region, microtesla)) >= 196
}

test "a battery in open country that waits for a walk is learned on it" {
  expect not is_battery_learned_with_no_walk(415, :tasmania, 30.0)
  expect_battery_is_learned(415, :tasmania, 30.0)
}

test "batteries that were once mistaken for steel, or never blamed" {
  expect is_battery_learned_with_no_walk(18, :tasmania, 30.0)
  expect is_battery_learned_with_no_walk(1, :tasmania, 10.0)
  expect is_battery_learned_with_no_walk(9, :ecuador, 150.0)
  expect is_battery_learned_with_no_walk(6629, :ecuador, 150.0)
  expect is_battery_learned_with_no_walk(18, :alps, 10.0)
}

test "a battery that's too like the old one to raise a flag is learned too" (seed: u16) {
  var outing = Outing.calibrated(seed)
  outing.change_battery(2.5)
  outing.spend(240, :handling)
  expect outing.worst_sighting() < 3.0
}

test "a battery whose steel case changes only the soft iron is learned" (seed: u16) {
  var outing = Outing.calibrated(seed)
  outing.device.iron.soft = any_iron(edit outing.rng, 0.0).soft

  // It may change the field's apparent strength, which takes a walk to accept.
  for _ in 0..4 {
    outing.spend(40, :handling)
    outing.spend(70, :walking)
  }

  expect outing.is_fit_to_steer_by()
}

test "walking straight on with a changed battery doesn't hide it" (seed: u16) {
  var outing = Outing.calibrated(seed)
  outing.change_battery(20.0)
  outing.spend(5, :handling)
  outing.spend(300, :walking_straight)
  outing.spend(5, :holding_still)

  // There's no heading if the battery happens to cancel the horizontal field.
  heading = outing.step(:holding_still) else return
  expect heading.confidence == :low or outing.error_of(heading) < 5.0
}

// This steel turns the heading by 25°, but only adds 2.4 µT to the strength.
fn with_new_battery_in_car_park(seed: Int) -> Outing {
  var outing = Outing.calibrated(seed)
  outing.change_battery(30.0)
  outing.device.nearby = vec3(0.0, 10.0, 1.5)
  outing.spend(120, :handling)
  outing
}

test "a battery that's changed beside weak steel isn't trusted there" {
  var outing = with_new_battery_in_car_park(1)
  expect outing.sight().confidence == :low
}

test "at most 15 of 200 batteries that are changed beside weak steel are trusted there" {
  set_time_limit(120s)
  expect count_of_200(seed => {
    var outing = with_new_battery_in_car_park(seed)
    outing.try_sight()?.confidence is some(:medium | :high)
  }) <= 15
}

// In these, the battery's first fit is rough enough to find the field within 1.2 µT.
test "refining a new battery's fit doesn't take the local field on to the steel's" {
  seed = each(8, 76, 88, 104, 170)
  before = Outing.calibrated(seed).calibration().field
  var outing = with_new_battery_in_car_park(seed)
  after = outing.calibration().field
  expect after.strength.is_near(before.strength, 1.2)
  expect after.vertical.is_near(before.vertical, 1.2)
  expect outing.sight().confidence == :low
}

test "in 196 of 200 outings, a battery changed beside weak steel is learned on the hike away" {
  set_time_limit(120s)
  expect count_of_200(seed => {
    var outing = with_new_battery_in_car_park(seed)
    _ = outing.try_sight()
    outing.device.nearby = no_steel
    outing.hike(5)
    outing.is_fit_to_steer_by()
  }) >= 196
}

// A clip changes the device's own field by many times the Earth's.
test "in 196 of 200 outings, a clip is learned like a battery, with the power on or off" {
  set_time_limit(120s)
  (region, microtesla) = (each(Region.alps, :ecuador, :brazil), each(300.0, 500.0))
  is_resumed = each(false, true)
  expect count_of_200(seed => {
    var outing = Outing.calibrated(seed, region)
    outing.change_battery(microtesla)
    if is_resumed { outing.power_cycle() }
    outing.spend(120, :handling)
    var hiker = Obedient(outing)
    hiker.steers_true(120)
  }) >= 196
}

// In µT. With the Earth's field and the sensor's offset, any more could overflow.
type HardIron = Int where 0 <= it <= 690

test "any iron that the sensor can measure through is learned, whatever was there before" (
  seed: u8,
  region: Region,
  before: HardIron,
  after: HardIron,
  is_resumed: Bool,
) {
  set_time_limit(120s)
  var outing = Outing(seed, region)
  outing.device.iron.hard = any_direction(edit outing.rng) * F64(before)
  outing.spend(180, :handling)

  outing.device.iron.hard = any_direction(edit outing.rng) * F64(after)
  if is_resumed { outing.power_cycle() }
  outing.spend(120, :handling)
  var hiker = Obedient(outing)
  expect hiker.reaches([:steer, :best_here], 400)

  learned = hiker.outing.calibration().correction
  expect (learned.offset - hiker.outing.device.iron.hard).length() < 5.0
}
