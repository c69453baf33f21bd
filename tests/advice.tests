// The advice and the progress in each state.

import vectors { vec3 }

import ../compass { Advice }
import ../sensors { Accelerometer, BusError, Magnetometer }
import ../simulation { earth_field }
import ./carrying { carry, outing_in }
import ./outing { Outing, Region, count_of_200 }

fn shown_at(edit outing: Outing, heading: F64) -> (Advice, Int) {
  _ = outing.sight_at(heading)
  outing.shown()
}

fn read_disconnected(edit outing: Outing) {
  outing.device.is_connected = false
  with Magnetometer, Accelerometer = edit outing.device {
    expect outing.compass.read() fails BusError {}
  }

  outing.device.is_connected = true
}

test "before the first read, the advice is to turn" {
  outing = if each(false, true) { Outing.exact(1) } else { Outing(1) }
  expect outing.shown() == (:turn, 0)
}

test "a saved calibration asks for a quarter turn, and then says to steer" (seed: u8) {
  var outing = Outing.exact(seed)
  expect shown_at(edit outing, 0.0) is (:turn, 0..=9)
  expect shown_at(edit outing, 45.0) is (:turn, 40..=60)
  expect shown_at(edit outing, 100.0) == (:steer, 100)
}

test "a quarter turn that's done early stays at 99 until it has stood for 30 reads" (seed: u8) {
  var outing = Outing.exact(seed)
  for read in 1..=31 {
    outing.device.attitude.heading = if read <= 15 { 0.0 } else { 120.0 }
    outing.device.acceleration = vec3(0.0, 0.0, if read % 2 == 0 { 0.05 } else { -0.05 })
    _ = outing.read()
    if 25 <= read <= 30 { expect outing.shown() == (:turn, 99) }
  }

  expect outing.shown() == (:hold_still, 100)
}

test "a read that gives no heading still gives advice" (seed: u8) {
  var outing = Outing.exact(seed)
  for heading in [0.0, 45.0, 100.0] { _ = outing.sight_at(heading) }

  outing.device.attitude.pitch = 90.0
  expect outing.read() is none and outing.shown() == (:hold_still, 100)
  expect shown_at(edit outing, 100.0) == (:steer, 100)

  read_disconnected(edit outing)
  expect outing.shown() == (:hold_still, 100)

  outing.device.nearby = vec3(0.0, 0.0, 3000.0)
  expect outing.read() is none and outing.shown() == (:move_away, 0)
}

test "a knock or a lost read leaves a movement or a walk standing" (seed: u8) {
  var outing = Outing.exact(seed)
  outing.device.nearby = vec3(4.0, 16.0, 9.0)
  seconds = each(1, 30)
  outing.spend(seconds, :handling)
  advice = outing.compass.advice()
  expect advice == if seconds == 1 { Advice.turn } else { :walk }

  read_disconnected(edit outing)
  expect outing.compass.advice() == advice
  outing.device.acceleration = vec3(0.0, 0.0, 1.0)
  expect outing.read() is none and outing.compass.advice() == advice
}

test "a field that's flagged asks for a movement, though it's too close for the watch to doubt" {
  var outing = Outing.steering(1, :brazil)
  outing.device.noise = 0.0
  outing.device.earth *= 1.051
  heading = outing.sight()
  expect heading.is_flagged and heading.disturbance == :absent
  expect outing.compass.advice() is :turn | :tip | :roll
}

test "a winner that's waiting asks for a walk, though there's no disturbance" {
  var outing = Outing.calibrated(1)
  outing.change_battery(30.0)
  outing.device.nearby = vec3(0.0, 10.0, 1.5)
  outing.spend(120, :handling)
  expect outing.sight().disturbance != :nearby and outing.compass.advice() == :walk
}

test "a steep field is only the best there is while the device is level and steady" (seed: u8) {
  var outing = Outing.steering(seed, :lapland)
  outing.spend(5, :holding_still)
  var best = 0
  for _ in 0..100 {
    _ = outing.step(:holding_still)
    best += Int(outing.compass.advice() is :best_here | :steer)
  }

  expect best >= 90

  (roll, sway) = each((30.0, 0.01), (180.0, 0.01), (0.0, 0.04))
  outing.device.attitude.roll = roll
  for tick in 0..50 {
    outing.device.acceleration = vec3(0.0, 0.0, if tick % 2 == 0 { sway } else { -sway })
    _ = outing.read()
  }

  expect outing.compass.advice() == :hold_still
}

test "a hiker who has only turned is told to tip or roll" {
  var outing = Outing(each(1..=20), each(Region.all))
  for _ in 0..=6000 {
    _ = outing.read()
    expect outing.shown() is (:turn | :tip | :roll, 0..=10)
  }

  for tick in 1..600 {
    outing.turn(reads: 1)
    expect outing.compass.progress() < 50
    expect tick < 300 or outing.compass.advice() is :tip | :roll
  }
}

test "in 190 of 200 outings, a compass that was carried nose down asks for a roll" {
  set_time_limit(120s)
  expect count_of_200(seed => {
    var outing = outing_in(51.0, 66.0, seed)
    carry(edit outing, max_looks: 5)
    outing.compass.advice() == :roll or outing.compass.calibration is not none
  }) >= 190
}

test "a walk's progress is its share of a minute, and standing counts it back down" {
  var outing = Outing.calibrated(1)
  if each(false, true) { outing.change_battery(30.0) }
  outing.device.earth = earth_field(29.0, 20.0)
  outing.spend(120, :handling)
  expect outing.shown() == (:walk, 0)
  outing.spend(30, :walking)
  expect outing.shown() is (:walk, 49..=50)
  outing.spend(15, :holding_still)
  expect outing.shown() is (:walk, 25..=29)
}

test "after 90 s of ordinary handling, the progress is the share of a ten-second walk" (seed: u8) {
  var outing = Outing(seed)
  outing.device.nearby = vec3(0.0, 0.0, 40.0)
  outing.spend(90, :handling)
  expect outing.compass.advice() is :turn | :tip | :roll
  outing.spend(10, :handling)
  expect outing.shown() == (:walk, 0)
  outing.spend(5, :walking)
  expect outing.shown() is (:walk, 40..=50)  // The shake takes some reads to build up.
  outing.spend(6, :walking)
  expect outing.compass.advice() is :turn | :tip | :roll
}

test "the progress with a new battery starts low, and only grows with new directions" (seed: u8) {
  var outing = Outing.calibrated(seed)
  _ = outing.sight()
  outing.device.iron.hard += vec3(0.0, 0.0, 15.0)
  _ = outing.sight()
  expect outing.compass.progress() <= 5

  for _ in 0..15 {
    outing.turn(reads: 10)
    outing.turn(reads: 10, degrees: -6.0)
  }

  // Counting every step, or the readings that were already in the table, would give 49.
  expect outing.compass.progress() < 25
}
