// Where doing as the compass says leads.

import vectors { vec3 }

import ../simulation { Attitude, Iron, earth_field }
import ./carrying { carry, outing_in }
import ./obedient { Obedient, is_movement }
import ./outing { Outing, Region, any_direction, count_of_200 }

test "in 196 of 200 outings, obeying calibrates it within 90 s, anywhere on Earth" {
  set_time_limit(120s)
  region = each(Region.all)
  expect count_of_200(seed => {
    var hiker = Obedient(Outing(seed, region))
    is_done = hiker.reaches([:steer, :best_here], 90)
    expect region is :lapland | :tasmania or not hiker.told.has(:best_here)
    is_done
      and hiker.best_moving >= 75
      and (region is not :alps or hiker.outing.worst_sighting() < 5.0)
  }) >= 196
}

test "in 196 of 200 outings, obeying calibrates a device with hardly any iron within 90 s" {
  set_time_limit(120s)
  microtesla = each(0.0, 0.5, 0.7)
  expect count_of_200(seed => {
    var hiker = Obedient(Outing(seed))
    hiker.outing.device.iron = Iron { hard: any_direction(edit hiker.outing.rng) * microtesla }
    hiker.steers_true(90)
  }) >= 196
}

test "in 196 of 200 outings, obeying calibrates it within 60 s after it was carried nose down" {
  set_time_limit(120s)
  expect count_of_200(seed => {
    var outing = outing_in(51.0, 66.0, seed)
    carry(edit outing, max_looks: 5)
    var hiker = Obedient(outing)
    hiker.reaches([:steer, :best_here], 60)
  }) >= 196
}

test "in 196 of 200 outings, a railing is walked away from within 60 s" {
  set_time_limit(120s)
  expect count_of_200(seed => {
    var hiker = Obedient(Outing.calibrated(seed))
    hiker.outing.device.nearby = vec3(4.0, 16.0, 9.0)
    hiker.reaches([:walk], 20) and hiker.reaches([:steer], 60)
  }) >= 196
}

test "in 196 of 200 outings, obeying learns a new battery within 90 s" {
  set_time_limit(120s)
  expect count_of_200(seed => {
    var hiker = Obedient(Outing.calibrated(seed))
    hiker.outing.change_battery(30.0)
    hiker.steers_true(90)
  }) >= 196
}

test "in 196 of 200 outings, obeying learns a battery that leaves the field vertical" {
  set_time_limit(120s)
  expect count_of_200(seed => {
    var outing = Outing.exact(seed)
    for heading in [0.0, 45.0, 100.0, 0.0] { _ = outing.sight_at(heading) }

    outing.device.iron.hard += vec3(-21.8, 0.0, 0.0)
    expect outing.read() is none and is_movement(outing.compass.advice())
    var hiker = Obedient(outing)
    hiker.steers_true(90)
  }) >= 196
}

// Calibrates it in the Alps, and starts from that calibration in another field.
fn after_journey(seed: Int, strength: F64, dip: F64) -> Obedient {
  var outing = Outing.calibrated(seed)
  outing.power_cycle()
  outing.device.earth = earth_field(strength, dip)
  Obedient(outing)
}

test "in 196 of 200 outings, obeying learns Ecuador's field within 150 s" {
  set_time_limit(120s)
  expect count_of_200(seed => {
    var hiker = after_journey(seed, 29.0, 20.0)
    hiker.reaches([:walk], 30) and hiker.reaches([:steer], 150) and hiker.best_walking >= 90
  }) >= 196
}

test "in 196 of 200 outings, steel that's too weak to recognize is left behind within 240 s" {
  set_time_limit(120s)
  expect count_of_200(seed => {
    var hiker = Obedient(Outing.calibrated(seed))
    hiker.outing.device.nearby = vec3(0.0, 0.0, 2.0)
    hiker.steers_true(240)
  }) >= 196
}

test "in 196 of 200 outings, steel that's too strong to calibrate beside is left within 240 s" {
  set_time_limit(120s)
  expect count_of_200(seed => {
    var hiker = Obedient(Outing(seed))
    hiker.outing.device.nearby = vec3(0.0, 0.0, 40.0)
    hiker.steers_true(240)
  }) >= 196
}

test "steel that leaves the field vertical hides a turn, but doesn't keep the hiker turning" {
  seed = each(1..=20)
  var hiker = Obedient(if each(false, true) { Outing.calibrated(seed) } else { Outing(seed) })
  hiker.outing.device.nearby = vec3(-hiker.outing.device.earth.x, 0.0, each(0.0, 80.0))
  expect hiker.steers_true(900)
}

test "in 196 of 200 outings, a journey that's too small to be called nearby is learned in 360 s" {
  set_time_limit(120s)
  expect count_of_200(seed => {
    var hiker = after_journey(seed, 50.0, 63.0)
    hiker.steers_true(360)
  }) >= 196
}

test "in 196 of 200 outings, a journey that footsteps could hide is learned in 360 s" {
  set_time_limit(120s)
  dip = each(56.0, 72.0)
  expect count_of_200(seed => {
    var hiker = after_journey(seed, 48.0, dip)
    hiker.reaches([:steer, :best_here], 360) and hiker.outing.worst_sighting() < 5.0
  }) >= 196
}

// The steel is too strong to calibrate beside.
fn with_steel_in_the_pack(seed: Int) -> Obedient {
  var hiker = Obedient(Outing(seed))
  hiker.outing.device.nearby = vec3(0.0, 0.0, 40.0)
  hiker.does_steel_come_along = true
  hiker
}

// Obeys until the next walk is over, and returns how many reads it lasted.
fn next_walk(edit hiker: Obedient) -> Int? {
  if not hiker.reaches([:walk], 600) { return none }
  start = hiker.reads
  if hiker.reaches([:turn, :tip, :roll], 600) { hiker.reads - start } else { none }
}

test "in 196 of 200 outings, steel that comes along gets a walk of 10 s, and then walks of 70 s" {
  set_time_limit(120s)
  expect count_of_200(seed => {
    var hiker = with_steel_in_the_pack(seed)
    next_walk(edit hiker) is some(100..=120)
      and next_walk(edit hiker) is some(700..=720)
      and next_walk(edit hiker) is some(700..=720)
  }) >= 196
}

test "the second walk's progress is its share of 70 s, and lying still counts it back down" {
  var hiker = with_steel_in_the_pack(each(1..=20))
  expect next_walk(edit hiker) is not none and hiker.reaches([:walk], 600)
  for _ in 0..350 { hiker.step() }
  edit outing = hiker.outing
  expect outing.compass.advice() == :walk and 45 <= outing.compass.progress() <= 55

  outing.device.attitude = Attitude { heading: outing.device.attitude.heading }
  outing.device.acceleration = vec3(0.0, 0.0, 0.0)
  for _ in 0..140 { _ = outing.read() }
  expect outing.compass.advice() == :walk and 27 <= outing.compass.progress() <= 37
}

test "a nose that's too steep to face any way doesn't keep the hiker turning" {
  var outing = Outing.calibrated(each(1..=20))
  outing.power_cycle()
  outing.device.attitude.pitch = each(-90.0, -83.0, 78.0)
  var hiker = Obedient(outing)
  expect hiker.steers_true(30)
}

test "in 196 of 200 outings, obeying ends within 400 s with a small battery in a steep field" {
  set_time_limit(120s)
  microtesla = each(3.0, 4.0)
  expect count_of_200(seed => {
    var hiker = Obedient(Outing.calibrated(seed, :lapland))
    hiker.outing.change_battery(microtesla)
    hiker.reaches([:steer, :best_here], 400)
  }) >= 196
}
