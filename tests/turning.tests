// What counts as the quarter turn that ends a doubt.

import vectors { vec3 }

import ../compass { Confidence }
import ../simulation { Attitude }
import ./outing { Outing, Region, count_of_200, no_steel }

test "after a railing on a straight trail, confidence is low until a turn" (seed: u16) {
  var outing = Outing.calibrated(seed)
  _ = outing.sight()
  outing.device.nearby = vec3(10.0, 10.0, 10.0)
  expect outing.sight().is_flagged

  outing.device.nearby = no_steel
  outing.spend(10, :walking_straight)
  heading = outing.sight()
  expect heading.confidence == :low and not heading.is_flagged

  outing.device.attitude.heading += 120.0
  expect outing.sight().confidence == :high
}

test "the quarter turn that ends a doubt starts again at an overflow" (seed: u8) {
  var outing = Outing.exact(seed)
  _ = outing.sight()
  _ = outing.sight_at(60.0)

  (steel, expected) = each((900.0, Confidence.low), (0.0, :high))
  outing.device.nearby = vec3(0.0, 0.0, steel)
  expect (outing.read() is none) == (steel > 0.0)
  outing.device.nearby = no_steel
  _ = outing.sight()
  expect outing.sight_at(110.0).confidence == expected

  expect outing.sight_at(160.0).confidence == :high
}

fn resume_face_down_and_roll_level(edit outing: Outing, heading: F64) {
  outing.power_cycle()
  outing.device.acceleration = vec3(0.0, 0.0, 0.0)
  outing.device.attitude = Attitude { heading, roll: 180.0 }
  for _ in 0..20 { _ = outing.read() }
  for _ in 0..30 {
    outing.device.attitude.roll -= 6.0
    _ = outing.read()
  }
}

test "a new battery isn't trusted when the compass is switched on face down and rolled level" {
  var outing = Outing.calibrated(44)
  outing.device.iron.hard.x += 40.0
  resume_face_down_and_roll_level(edit outing, heading: 188.0)
  expect outing.sight().confidence == :low

  outing.spend(120, :handling)
  expect outing.is_fit_to_steer_by()
}

test "rolling it face up never ends a doubt, and in 196 of 200 outings a turn then does" {
  set_time_limit(120s)
  expect count_of_200(seed => {
    var outing = Outing.calibrated(seed)
    resume_face_down_and_roll_level(edit outing, heading: 1.8 * F64(seed))
    expect outing.sight().confidence != :high

    outing.turn(reads: 30)
    outing.sight().confidence == :high
  }) >= 196
}

fn after_half_turn_nose_down(seed: Int, pitch: F64) -> Outing {
  var outing = Outing.exact(seed)
  outing.device.attitude = Attitude { pitch }
  for _ in 0..50 { _ = outing.read() }
  outing.turn(reads: 30)
  outing
}

test "a turn with the nose 60° down ends a doubt" {
  var outing = after_half_turn_nose_down(each(1..=20), pitch: -60.0)
  expect outing.sight_at(180.0).confidence == :high
}

test "a turn with the nose 83° down doesn't count, and a level one is still asked for" {
  var outing = after_half_turn_nose_down(each(1..=20), pitch: -83.0)
  expect outing.sight_at(180.0).confidence == :low and outing.compass.advice() == :turn
  expect outing.sight_at(280.0).confidence == :high
}

// In degrees. The nose may go over the vertical, and the device may end up face down.
type Angle = Int where -180 <= it <= 180
type Tilts = List<(Angle, Angle)> where 1 <= it.size <= 60

// So much tilting can earn a new calibration, and that mustn't end the doubt either.
test "no tilting ends a doubt while the device faces one way" (
  seed: u8,
  region: Region,
  heading: Angle,
  tilts: Tilts,
) {
  set_time_limit(120s)
  var outing = Outing.calibrated(seed, region)
  outing.change_battery(each(0.0, 30.0))
  outing.power_cycle()
  outing.device.acceleration = vec3(0.0, 0.0, 0.0)
  outing.device.attitude = Attitude { heading: F64(heading) }
  for (pitch, roll) in tilts {
    for _ in 0..25 {
      edit attitude = outing.device.attitude
      attitude.pitch += (F64(pitch) - attitude.pitch).clamp(-15.0, 15.0)
      attitude.roll += (F64(roll) - attitude.roll).clamp(-15.0, 15.0)
      expect (outing.read()?.confidence else :low) == :low
    }
  }
}

// In a steep field, a sway that tilts `down` by a few degrees swings the heading by far more.
test "a rough hand's sway doesn't pass for the quarter turn in a steep field" {
  var outing = Outing.calibrated(each(1..=60), :lapland)
  outing.power_cycle()
  heading = outing.device.attitude.heading
  for _ in 0..1200 {
    outing.hiker.move(edit outing.device, :handling)
    outing.device.attitude.heading = heading
    outing.device.acceleration *= 4.0
    _ = outing.read()
  }

  expect outing.sight().confidence == :low
}
