// What the compass advises in each state.

import vectors { vec3 }

import ../compass { Advice }
import ../sensors { Accelerometer, BusError, Magnetometer }
import ../simulation { Attitude }
import ./carrying { carry, outing_in }
import ./outing { Outing, Region, count_of_200 }

fn resumed(seed: Int, region: Region = :alps) -> Outing {
  var outing = Outing(seed, region)
  outing.remove_distortion()
  outing
}

// Returns the advice after a sighting.
fn face(edit outing: Outing, heading: F64) -> Advice {
  outing.device.attitude.heading = heading
  _ = outing.try_sight()
  outing.compass.advice()
}

fn read_disconnected(edit outing: Outing) {
  outing.device.is_connected = false
  with Magnetometer, Accelerometer = edit outing.device {
    expect outing.compass.read() fails BusError {}
  }

  outing.device.is_connected = true
}

test "before the first read, the advice is to turn" {
  outing = if each(false, true) { resumed(1) } else { Outing(1) }
  expect outing.compass.advice() == :turn
}

test "a saved calibration asks for a quarter turn, and then says to steer" (seed: u8) {
  var outing = resumed(seed)
  expect face(edit outing, 0.0) == :turn
  expect face(edit outing, 45.0) == :turn
  expect face(edit outing, 100.0) == :steer
}

test "a read that gives no heading still gives advice" (seed: u8) {
  var outing = resumed(seed)
  for heading in [0.0, 45.0, 100.0] { _ = face(edit outing, heading) }

  outing.device.attitude.pitch = 90.0
  expect outing.read() is none and outing.compass.advice() == :hold_still
  expect face(edit outing, 100.0) == :steer

  read_disconnected(edit outing)
  expect outing.compass.advice() == :hold_still

  outing.device.nearby = vec3(0.0, 0.0, 3000.0)
  expect outing.read() is none and outing.compass.advice() == :move_away
}

test "a knock or a lost read leaves a movement or a walk standing" (seed: u8) {
  var outing = resumed(seed)
  outing.device.nearby = vec3(4.0, 16.0, 9.0)
  seconds = each(1, 30)
  outing.spend(seconds, :handling)
  advice = outing.compass.advice()
  expect advice == if seconds == 1 { Advice.turn } else { :walk }

  read_disconnected(edit outing)
  expect outing.compass.advice() == advice
  outing.device.acceleration = vec3(0.0, 0.0, 1.0)
  expect outing.read() is none and outing.compass.advice() == advice
}

test "a field that's flagged asks for a movement, though it's too close for the watch to doubt" {
  var outing = resumed(1, :brazil)
  for heading in [0.0, 100.0] { _ = face(edit outing, heading) }
  outing.device.noise = 0.0
  outing.device.earth *= 1.051
  heading = outing.sight()
  expect heading.is_flagged and heading.disturbance == :absent
  expect outing.compass.advice() is :turn | :tip | :roll
}

test "a winner that's waiting asks for a walk, though there's no disturbance" {
  var outing = Outing.calibrated(1)
  outing.change_battery(30.0)
  outing.device.nearby = vec3(0.0, 10.0, 1.5)
  outing.spend(120, :handling)
  expect outing.sight().disturbance != :nearby and outing.compass.advice() == :walk
}

test "a steep field is only the best there is while the device is level and steady" (seed: u8) {
  var outing = resumed(seed, :lapland)
  for heading in [0.0, 100.0] { _ = face(edit outing, heading) }
  outing.spend(5, :holding_still)
  var best = 0
  for _ in 0..100 {
    _ = outing.step(:holding_still)
    best += Int(outing.compass.advice() is :best_here | :steer)
  }

  expect best >= 90

  (roll, sway) = each((30.0, 0.01), (180.0, 0.01), (0.0, 0.04))
  outing.device.attitude.roll = roll
  for tick in 0..50 {
    outing.device.acceleration = vec3(0.0, 0.0, if tick % 2 == 0 { sway } else { -sway })
    _ = outing.read()
  }

  expect outing.compass.advice() == :hold_still
}

test "a hiker who has only turned is told to tip or roll" {
  var outing = Outing(each(1..=20), each(Region.all))
  for _ in 0..6000 {
    _ = outing.read()
    expect outing.compass.advice() is :turn | :tip | :roll
  }

  for tick in 0..600 {
    outing.device.attitude = Attitude { heading: F64(tick) * 6.0 }
    _ = outing.read()
    expect tick < 300 or outing.compass.advice() is :tip | :roll
  }
}

test "in 190 of 200 outings, a compass that was carried nose down asks for a roll" {
  set_time_limit(120s)
  expect count_of_200(seed => {
    var outing = outing_in(51.0, 66.0, seed)
    carry(edit outing, max_looks: 5)
    outing.compass.advice() == :roll or outing.compass.calibration is not none
  }) >= 190
}
