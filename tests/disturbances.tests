import vectors { vec3 }

import ../compass { Confidence, Disturbance }
import ../simulation { Activity, Attitude, earth_field }
import ./outing { Outing, Region, any_direction, count_of_200, no_steel }

test "confidence starts as uncalibrated, and is high for a steady sighting" (seed: u16) {
  var outing = Outing(seed)
  for _ in 0..30 {
    if outing.step(:handling) is some(first) { expect first.confidence == :uncalibrated }
  }

  outing.spend(180, :handling)

  // Rarely, a first calibration's own error has just raised a doubt, as in the next test.
  if outing.sight().disturbance == :unexplained { outing.spend(60, :handling) }
  heading = outing.sight()
  expect heading.confidence == :high and heading.disturbance == :absent and not heading.is_flagged
}

test "a rough first calibration that shows at a wide tilt is doubted, and then refined" {
  var outing = Outing(each(3303, 6019))
  outing.spend(183, :handling)
  rough = outing.compass.calibration
  expect outing.sight().disturbance == :unexplained

  outing.spend(60, :handling)
  expect outing.compass.calibration != rough and outing.sight().confidence == :high
}

test "walking or a steep nose lowers the confidence" (seed: u16) {
  var outing = Outing.calibrated(seed)
  outing.spend(3, :walking)
  for _ in 0..100 { expect outing.step(:walking)?.confidence != :high }

  _ = outing.sight()
  outing.device.attitude = Attitude { pitch: 84.7 }
  expect outing.read()?.confidence != :high
}

// The vertical shake leaves `down` exact, so the field still looks right, and only the estimate of
// the noise can lower the confidence.
test "the confidence falls to medium and then to low, as the device gets shakier or steeper" {
  var outing = Outing.calibrated(each(0..4))
  (shake, pitch, expected) = each(
    (0.015, 0.0, Confidence.high),
    (0.04, 0.0, :medium),
    (0.18, 0.0, :medium),
    (0.26, 0.0, :low),
    (0.015, 75.0, :medium),
    (0.04, 75.0, :medium),
    (0.1, 75.0, :low),
  )

  outing.spend(60, :handling)
  outing.device.attitude = Attitude { pitch }
  for tick in 0..100 {
    outing.device.acceleration = vec3(0.0, 0.0, if tick % 2 == 0 { shake } else { -shake })
    _ = outing.read()
  }

  heading = outing.read() else panic("no heading")
  expect heading.confidence == expected
  expect heading.disturbance == :absent and not heading.is_flagged
}

// The hand moves by 5 cm either way, about once a second.
test "a hand that sways from side to side doesn't get high confidence" {
  var outing = Outing.calibrated(1)
  _ = outing.sight()
  for tick in 0..100 {
    outing.device.acceleration = vec3(0.0, 0.2 * (F64(tick) * 0.6).cos(), 0.0)
    expect outing.read()?.confidence != :high
  }
}

// In tenths of a swing each second.
type Pace = Int where 5 <= it <= 40

test "a heading of high confidence is within 10°, whichever way the hand is shaken" (
  seed: u8,
  milli_g: u8,
  pace: Pace,
) {
  var outing = Outing.exact(seed, each(Region.all))
  _ = outing.sight()
  expect outing.sight_at(100.0 + outing.rng.float() * 160.0).confidence == :high

  push = any_direction(edit outing.rng) * (F64(milli_g) / 1000.0)
  for tick in 0..100 {
    outing.device.acceleration = push * (F64(tick * pace) * 3.6).to_radians().sin()
    heading = outing.read() else continue
    expect heading.confidence != :high or outing.error_of(heading) <= 10.0
  }
}

test "the band narrows to 5% around the local field" (seed: u16) {
  var outing = Outing.calibrated(seed)
  (scale, is_outside) = each((0.93, true), (0.97, false), (1.03, false), (1.07, true))
  outing.device.earth *= scale
  expect outing.sight().is_flagged == is_outside
}

test "a railing is called nearby, and costs no calibration" (seed: u16) {
  set_time_limit(120s)
  var outing = Outing.calibrated(seed, each(Region.alps, :ecuador, :tasmania))
  outing.device.nearby = each(vec3(9.0, 14.0, 0.0), vec3(-5.0, 3.0, 22.0), vec3(60.0, -40.0, 5.0))
  outing.spend(1, :handling)
  var seen = List<Disturbance>()
  for _ in 0..1200 {
    heading = outing.step(:handling) else continue
    expect heading.confidence == :low
    _ = seen.push_unique(heading.disturbance)
  }

  expect seen.has(:nearby) and not seen.has(:on_device)

  outing.device.nearby = no_steel
  expect outing.worst_sighting() < 5.0
  outing.spend(30, :handling)
  expect outing.sight().confidence == :high
}

test "a weak railing isn't trusted when a fit happens to be refined beside it" {
  var outing = Outing.calibrated(each(100, 125, 184))
  outing.device.nearby = vec3(0.0, 5.0, 2.0)
  outing.spend(120, :handling)
  heading = outing.sight()
  expect outing.error_of(heading) > 10.0 and heading.confidence == :low
}

// Spends three minutes beside steel that leaves this field, and then looks around away from it.
fn is_trusted_after_steel(seed: Int, strength: F64, dip: F64) -> Bool {
  var outing = Outing.calibrated(seed)
  outing.device.nearby = earth_field(strength, dip) - outing.device.earth
  outing.spend(180, :handling)
  outing.device.nearby = no_steel
  outing.spend(30, :sighting)
  outing.is_fit_to_steer_by()
}

test "a refinement that was waiting beside steel doesn't keep the confidence low further on" {
  expect is_trusted_after_steel(each(2, 36, 40), strength: 48.0, dip: 46.0)
}

test "in 196 of 200 outings, a look around is all that it takes after any steel" {
  set_time_limit(120s)
  (strength, dip) = (each(40.0, 48.0, 50.0), each(46.0, 54.0, 80.0))
  expect count_of_200(seed => is_trusted_after_steel(seed, strength, dip)) >= 196
}

// The heading is 30° out, and only the vertical part shows it, which footsteps blur.
fn expect_low_on_a_walk_by_steel(seed: Int, seconds_to_notice: Int) {
  var outing = Outing.calibrated(seed)
  outing.spend(10, :walking_straight)
  outing.device.nearby = vec3(10.0, 18.4, -11.9)
  expect (outing.device.earth + outing.device.nearby).length().is_near(48.0, 0.1)

  outing.spend(seconds_to_notice, :walking_straight)
  for _ in 0..200 {
    expect (outing.step(:walking_straight)?.confidence else :low) == :low
  }
}

test "steel that's noticed gives low confidence during a walk too" {
  expect_low_on_a_walk_by_steel(each(1..=200), seconds_to_notice: 4)
}

// This is the only one of seeds 0 to 4,999 that takes over four seconds.
test "heavy footsteps can hide steel for a few seconds more" {
  expect_low_on_a_walk_by_steel(221, seconds_to_notice: 7)
}

test "after a railing on a straight trail, confidence is low until a turn" (seed: u16) {
  var outing = Outing.calibrated(seed)
  _ = outing.sight()
  outing.device.nearby = vec3(10.0, 10.0, 10.0)
  expect outing.sight().is_flagged

  outing.device.nearby = no_steel
  outing.spend(10, :walking_straight)
  heading = outing.sight()
  expect heading.confidence == :low and not heading.is_flagged

  outing.device.attitude.heading += 120.0
  expect outing.sight().confidence == :high
}

// In µT. The sensor overflows from about 800.
type MagnetStrength = Int where 200 <= it <= 100_000

test "half a second of any magnet leaves the confidence low until a turn" (
  seed: u8,
  strength: MagnetStrength,
  more_reads: u8,
) {
  var outing = Outing.calibrated(seed)
  _ = outing.sight()
  outing.device.nearby = any_direction(edit outing.rng) * F64(strength)
  for _ in 0..5 + Int(more_reads) { _ = outing.read() }

  outing.device.nearby = no_steel
  var waited = 0
  for read in 0..119 {
    // There's no heading until a reset that was put off has come.
    heading = outing.read()
    if heading is none and waited == read {
      waited += 1
    } else {
      expect heading?.confidence == :low
    }
  }

  expect waited <= 19
  outing.device.attitude.heading += 120.0
  expect outing.sight().confidence == :high
}

test "the quarter turn that ends a doubt starts again at an overflow" (seed: u8) {
  var outing = Outing.exact(seed)
  _ = outing.sight()
  _ = outing.sight_at(60.0)

  (steel, expected) = each((900.0, Confidence.low), (0.0, :high))
  outing.device.nearby = vec3(0.0, 0.0, steel)
  expect (outing.read() is none) == (steel > 0.0)
  outing.device.nearby = no_steel
  _ = outing.sight()
  expect outing.sight_at(110.0).confidence == expected

  expect outing.sight_at(160.0).confidence == :high
}

test "a device that a clasp has magnetized isn't trusted, though its field looks right" {
  var outing = Outing.calibrated(1)
  outing.device.attitude = Attitude { heading: 40.0 }
  misleading = outing.device.field()
  outing.device.attitude = Attitude {}
  expect outing.sight().confidence == :high

  outing.device.nearby = vec3(3000.0, 0.0, 0.0)
  for _ in 0..50 { expect outing.read() is none }
  outing.device.nearby = no_steel
  outing.device.iron.hard += misleading - outing.device.field()
  heading = outing.sight()
  expect outing.error_of(heading) > 35.0 and not heading.is_flagged
  expect heading.confidence == :low
}

// This field does depend on the heading, so it can pass for the device's own while the hiker stays.
test "swinging the compass at arm's length by a post does no lasting harm" (seed: u16) {
  var outing = Outing.calibrated(seed)
  post = any_direction(edit outing.rng) * 15.0
  for _ in 0..1200 {
    distance = 1.2 - 0.4 * outing.device.attitude.heading.to_radians().cos()
    outing.device.nearby = post / (distance * distance)
    _ = outing.step(:handling)
  }

  outing.device.nearby = no_steel
  outing.spend(120, :handling)
  expect outing.is_fit_to_steer_by()
}

fn handled_with_noisier_sensor(seed: Int, region: Region) -> Outing {
  var outing = Outing(seed, region)
  outing.device.noise = 0.3
  outing.spend(180, :handling)
  outing
}

// Goes through every activity, each after a magnet, and judges the headings that were high.
fn is_high_confidence_earned(edit outing: Outing) -> Bool {
  var errors = List<F64>()
  for activity in Activity.all {
    outing.device.brush_magnet()
    for _ in 0..400 {
      if outing.step(activity) is some(heading) and heading.confidence == :high {
        errors.push(outing.error_of(heading))
      }
    }
  }

  errors.size > 500
    and errors.count(error => error > 5.0) * 20 < errors.size
    and errors.all(error => error < 20.0)
}

fn expect_high_confidence_is_earned(seed: Int, region: Region) {
  var outing = handled_with_noisier_sensor(seed, region)

  // If a rough first calibration has just raised a doubt, holding still wouldn't end it.
  if outing.read()?.disturbance is some(:unexplained | :on_device) { outing.spend(60, :handling) }
  expect is_high_confidence_earned(edit outing)
}

test "a high confidence is earned, on a day of magnets and a noisier sensor" (seed: u16) {
  expect_high_confidence_is_earned(seed, each(Region.alps, :ecuador))
}

test "a high confidence is earned, on a day that begins in doubt" {
  expect_high_confidence_is_earned(32768, :alps)
}

test "in 196 of 200 outings, a high confidence is earned with no extra minute" {
  set_time_limit(120s)
  region = each(Region.alps, :ecuador)
  expect count_of_200(seed => {
    var outing = handled_with_noisier_sensor(seed, region)
    is_high_confidence_earned(edit outing)
  }) >= 196
}
