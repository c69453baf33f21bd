// The confidence and the flag, where nothing but the hand disturbs a heading for long.

import vectors { vec3 }

import ../compass { Confidence }
import ../simulation { Activity, Attitude }
import ./outing { Outing, Region, any_direction, count_of_200 }

test "confidence starts as uncalibrated, and is high for a steady sighting" (seed: u16) {
  var outing = Outing(seed)
  for _ in 0..30 {
    if outing.step(:handling) is some(first) { expect first.confidence == :uncalibrated }
  }

  outing.spend(180, :handling)

  // Rarely, a first calibration's own error has just raised a doubt, as in the next test.
  if outing.sight().disturbance == :unexplained { outing.spend(60, :handling) }
  heading = outing.sight()
  expect heading.confidence == :high and heading.disturbance == :absent and not heading.is_flagged
}

test "a rough first calibration that shows at a wide tilt is doubted, and then refined" {
  var outing = Outing(each(3303, 6019))
  outing.spend(183, :handling)
  rough = outing.compass.calibration
  expect outing.sight().disturbance == :unexplained

  outing.spend(60, :handling)
  expect outing.compass.calibration != rough and outing.sight().confidence == :high
}

test "walking or a steep nose lowers the confidence" (seed: u16) {
  var outing = Outing.calibrated(seed)
  outing.spend(3, :walking)
  for _ in 0..100 { expect outing.step(:walking)?.confidence != :high }

  _ = outing.sight()
  outing.device.attitude = Attitude { pitch: 84.7 }
  expect outing.read()?.confidence != :high
}

// The vertical shake leaves `down` exact, so the field still looks right, and only the estimate of
// the noise can lower the confidence.
test "the confidence falls to medium and then to low, as the device gets shakier or steeper" {
  var outing = Outing.calibrated(each(0..4))
  (shake, pitch, expected) = each(
    (0.015, 0.0, Confidence.high),
    (0.04, 0.0, :medium),
    (0.18, 0.0, :medium),
    (0.26, 0.0, :low),
    (0.015, 75.0, :medium),
    (0.04, 75.0, :medium),
    (0.1, 75.0, :low),
  )

  outing.spend(60, :handling)
  outing.device.attitude = Attitude { pitch }
  for tick in 0..100 {
    outing.device.acceleration = vec3(0.0, 0.0, if tick % 2 == 0 { shake } else { -shake })
    _ = outing.read()
  }

  heading = outing.read() else panic("no heading")
  expect heading.confidence == expected
  expect heading.disturbance == :absent and not heading.is_flagged
}

// The hand moves by 5 cm either way, about once a second.
test "a hand that sways from side to side doesn't get high confidence" {
  var outing = Outing.calibrated(1)
  _ = outing.sight()
  for tick in 0..100 {
    outing.device.acceleration = vec3(0.0, 0.2 * (F64(tick) * 0.6).cos(), 0.0)
    expect outing.read()?.confidence != :high
  }
}

// In tenths of a swing each second.
type Pace = Int where 5 <= it <= 40

test "a heading of high confidence is within 10°, whichever way the hand is shaken" (
  seed: u8,
  milli_g: u8,
  pace: Pace,
) {
  var outing = Outing.exact(seed, each(Region.all))
  _ = outing.sight()
  expect outing.sight_at(100.0 + outing.rng.float() * 160.0).confidence == :high

  push = any_direction(edit outing.rng) * (F64(milli_g) / 1000.0)
  for tick in 0..100 {
    outing.device.acceleration = push * (F64(tick * pace) * 3.6).to_radians().sin()
    heading = outing.read() else continue
    expect heading.confidence != :high or outing.error_of(heading) <= 10.0
  }
}

test "the band narrows to 5% around the local field" (seed: u16) {
  var outing = Outing.calibrated(seed)
  (scale, is_outside) = each((0.93, true), (0.97, false), (1.03, false), (1.07, true))
  outing.device.earth *= scale
  expect outing.sight().is_flagged == is_outside
}

fn handled_with_noisier_sensor(seed: Int, region: Region) -> Outing {
  var outing = Outing(seed, region)
  outing.device.noise = 0.3
  outing.spend(180, :handling)
  outing
}

// Goes through every activity, each after a magnet, and judges the headings that were high.
fn is_high_confidence_earned(edit outing: Outing) -> Bool {
  var errors = List<F64>()
  for activity in Activity.all {
    outing.device.brush_magnet()
    for _ in 0..400 {
      if outing.step(activity) is some(heading) and heading.confidence == :high {
        errors.push(outing.error_of(heading))
      }
    }
  }

  errors.size > 500
    and errors.count(error => error > 5.0) * 20 < errors.size
    and errors.all(error => error < 20.0)
}

fn expect_high_confidence_is_earned(seed: Int, region: Region) {
  var outing = handled_with_noisier_sensor(seed, region)

  // If a rough first calibration has just raised a doubt, holding still wouldn't end it.
  if outing.read()?.disturbance is some(:unexplained | :on_device) { outing.spend(60, :handling) }
  expect is_high_confidence_earned(edit outing)
}

test "a high confidence is earned, on a day of magnets and a noisier sensor" (seed: u16) {
  expect_high_confidence_is_earned(seed, each(Region.alps, :ecuador))
}

test "a high confidence is earned, on a day that begins in doubt" {
  expect_high_confidence_is_earned(32768, :alps)
}

test "in 196 of 200 outings, a high confidence is earned with no extra minute" {
  set_time_limit(120s)
  region = each(Region.alps, :ecuador)
  expect count_of_200(seed => {
    var outing = handled_with_noisier_sensor(seed, region)
    is_high_confidence_earned(edit outing)
  }) >= 196
}
