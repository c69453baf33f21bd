// Switching off, and resuming from a saved calibration, which may be outdated or damaged.

import vectors { vec3 }

import ../compass { Band, Calibration, Compass, Field, ImplausibleCalibration }
import ./outing { Outing, count_of_200 }

test "a saved calibration works at once, and is trusted after a turn" (seed: u16) {
  var outing = Outing.calibrated(seed)
  outing.power_cycle()
  heading = outing.sight()
  expect outing.error_of(heading) < 5.0 and heading.confidence == :low and not heading.is_flagged

  outing.device.attitude.heading += 100.0
  expect outing.sight().confidence == :high
}

// Changes the battery while the power is off, and then handles the compass for three minutes. The
// old calibration is never trusted meanwhile.
fn restart_with_new_battery(edit outing: Outing) {
  old_calibration = outing.calibration()
  outing.change_battery(25.0)
  outing.device.brush_magnet()
  outing.power_cycle()
  for _ in 0..1800 {
    heading = outing.step(:handling) else continue
    expect heading.confidence == :low or outing.calibration() != old_calibration
  }
}

fn expect_battery_is_learned_after_restart(seed: Int) {
  var outing = Outing.calibrated(seed)
  old_calibration = outing.calibration()
  restart_with_new_battery(edit outing)
  outing.walk_if_battery_waits(old_calibration)

  // Rarely, the new fit's own error has just raised a doubt, as with seed 1251 below.
  expect outing.worst_sighting() < 5.0
  if outing.sight().disturbance is :unexplained | :on_device { outing.spend(60, :handling) }
  expect outing.is_fit_to_steer_by()
}

test "a battery that was changed while the power was off is never trusted" (seed: u16) {
  expect_battery_is_learned_after_restart(seed)
}

test "a battery that was changed while the power was off may wait for a walk" {
  expect_battery_is_learned_after_restart(215)
}

test "a rough fit of a new battery that shows at a wide tilt is doubted, and then refined" {
  var outing = Outing.calibrated(1251)
  outing.change_battery(25.0)
  outing.device.brush_magnet()
  outing.power_cycle()
  outing.spend(180, :handling)
  expect outing.sight().confidence == :low and outing.worst_sighting() < 5.0

  outing.spend(60, :handling)
  expect outing.is_fit_to_steer_by()
}

test "in 196 of 200 outings, a battery changed while off needs no extra minute or walk" {
  set_time_limit(120s)
  expect count_of_200(seed => {
    var outing = Outing.calibrated(seed)
    restart_with_new_battery(edit outing)
    outing.is_fit_to_steer_by()
  }) >= 196
}

test "a damaged calibration is refused" {
  var saved = Outing.calibrated(1).calibration()
  match each(0..10) {
    0 => saved.correction.offset.y = F64.nan()
    1 => saved.correction.shape.xx = -1.0
    2 => saved.correction.shape.yz = F64.nan()
    3 => saved.field.strength = 0.0
    4 => saved.field.strength = F64.infinity()
    5 => saved.field.strength = 19.9
    6 => saved.field.strength = 70.1
    7 => saved.field.vertical = -70.1
    8 => saved.correction.shape.xy = 1.2  // This would mirror the field.
    else => saved.field.vertical = F64.nan()
  }

  expect Compass.resume(saved) fails ImplausibleCalibration {}
}

test "a local field at either end of the Earth's range is resumed, and gives its band" {
  (strength, low, high) = each((20.0, 19.0, 21.0), (70.0, 66.5, 73.5))
  var saved = Outing.exact(1).calibration()
  saved.field = Field { strength, vertical: 15.0 }
  expect Compass.resume(saved).expected_band() == Band { low, high }
}

test "a vertical part that's larger than the strength is still in range, and is resumed" {
  var saved = Outing.exact(1).calibration()
  saved.field =
    each(Field { strength: 20.0, vertical: 70.0 }, Field { strength: 48.0, vertical: -69.0 })
  expect saved.field.is_in_range() and saved.field.could_be_earths()
  expect Compass.resume(saved).calibration == saved
}

test "an offset of 1,500 µT is resumed, and no larger one" {
  var saved = Outing.exact(1).calibration()
  saved.correction.offset = vec3(1500.0, 0.0, 0.0)
  expect Compass.resume(saved).calibration == saved

  saved.correction.offset.x = 1500.1
  expect Compass.resume(saved) fails ImplausibleCalibration {}
}

test "an offset that one flipped bit has made enormous is refused" {
  var saved = Outing.calibrated(1).calibration()
  saved.correction.offset.x = F64.from_bits(saved.correction.offset.x.bits() ^ (u64(1) << 61))
  expect Compass.resume(saved) fails ImplausibleCalibration {}
}

// Picks one of the calibration's eleven numbers.
type Part = Int where 0 <= it < 11

fn part_of(calibration: Calibration, part: Part) -> edit F64 {
  match part {
    0 => calibration.correction.offset.x
    1 => calibration.correction.offset.y
    2 => calibration.correction.offset.z
    3 => calibration.correction.shape.xx
    4 => calibration.correction.shape.yy
    5 => calibration.correction.shape.zz
    6 => calibration.correction.shape.xy
    7 => calibration.correction.shape.xz
    8 => calibration.correction.shape.yz
    9 => calibration.field.strength
    else => calibration.field.vertical
  }
}

fn expect_refused_or_recovered(part: Part, damage: fn(F64) -> F64) {
  var outing = Outing.calibrated(1), saved = outing.calibration()
  edit number = part_of(edit saved, part)
  number = damage(number)
  outing.compass = Compass.resume(saved) catch _ { return }
  outing.spend(120, :handling)
  outing.hike(4)
  expect outing.is_fit_to_steer_by()
}

test "a calibration with any high bit flipped is refused, or else put right by a hike" {
  set_time_limit(120s)
  bit = each(50..64)
  expect_refused_or_recovered(each(0..11), number => F64.from_bits(number.bits() ^ (u64(1) << bit)))
}

test "a calibration with any number in it is refused, or else put right by a hike" (
  part: Part,
  number: F64,
) {
  expect_refused_or_recovered(part, _ => number)
}

test "an offset near the end of the sensor's range is still learned and resumed" {
  var outing = Outing(1)
  outing.device.iron.hard = vec3(680.0, -680.0, 680.0)
  outing.spend(180, :handling)
  outing.power_cycle()
  expect outing.worst_sighting() < 5.0
}
