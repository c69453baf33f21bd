// A driver for a handheld compass.

pub module

must not panic

import ./driver/advice { Need, Outcome }
import ./driver/correction
import ./driver/directions { Sample }
import ./driver/guide { Guide }
import ./driver/learner { Learner, correction_of }
import ./driver/magnetic { Sampler, Vector }
import ./driver/sway { SwayMeter }
import ./driver/tilt { Tilt, TiltMeter }
import ./driver/watch { Watch }
import ./sensors

// Clockwise from magnetic north.
pub type Degrees = tilt.Degrees

// What the compass has learned, and its parts.
pub type Calibration = learner.Calibration
pub type Correction = correction.Correction
pub type Shape = correction.Shape
pub type Field = correction.Field

// What the hiker should do next, and how much of that is done, from 0 to 100.
pub type Advice = advice.Advice
pub type Progress = advice.Progress

// A range of field strengths, in µT.
pub data Band { low: F64, high: F64 }

// What's expected until the compass is calibrated: any strength that the Earth's field has.
pub const earth_band: Band = Band {
  low: correction.weakest_earth_field,
  high: correction.strongest_earth_field,
}

// Once it's calibrated, the compass expects the local field's strength, give or take this share.
const band_share = 0.05

// In degrees. A heading that noise may have put further out than the first isn't fit to steer by,
// and one that may be further out than the second isn't even fit for a glance.
const max_steering_noise = 4.0
const max_glancing_noise = 25.0

// The noise in a heading grows with the hand's shake and sway, and the steeper the field or the
// nose.
pub type Confidence =
  | uncalibrated  // The device's own field hasn't been removed, so the heading may be anything.
  | low           // Don't steer. The field or the calibration is in doubt, or it's far too noisy.
  | medium        // The field looks right, but it's so shaky or steep that it's only for a glance.
  | high          // The field looks right, and the noise is small enough to steer by.

pub type Disturbance =
  | absent
  | unexplained  // The field is wrong, or has been. More handling will show why.
  | nearby       // It stays put as the device turns, like a railing's. The calibration is kept.
  | on_device    // It turns with the device, like a battery's. A new calibration is on trial.

pub data Heading {
  degrees: Degrees,
  confidence: Confidence,
  disturbance: Disturbance,

  // The field's strength, in µT.
  strength: F64,

  // Whether the strength is outside the expected band.
  is_flagged: Bool,
}

// Why a read gave no heading. Keep reading, and show the advice. `awaiting_reset` ends by itself
// within 19 reads, but the others last as long as their cause does.
pub type NoHeading = overflow | jolted | vertical | awaiting_reset

pub NoHeading is Shown {
  fn text(self) -> Text {
    match self {
      :overflow => "the field is too strong to measure"
      :jolted => "the device is moving too sharply to tell which way is down"
      :vertical => "the device or the field points straight up or down"
      :awaiting_reset => "the sensor needs a reset, and it's too soon after the last one"
    }
  }
}

// No compass could have learned this calibration, so it's probably from blank or damaged memory.
pub data ImplausibleCalibration {}

pub ImplausibleCalibration is Shown {
  fn text(self) -> Text {
    "the saved calibration isn't one that a compass could have learned"
  }
}

pub type Compass {
  // This is none until the compass has been handled enough.
  pub readonly calibration: Calibration? = none,

  sampler: Sampler = Sampler(),
  tilt_meter: TiltMeter = TiltMeter(),
  sway_meter: SwayMeter = SwayMeter(),
  learner: Learner = Learner(),
  watch: Watch = Watch(),
  guide: Guide = Guide(),

  // Whether the last field that was measured was flagged. In a weak field, the watch can miss that.
  was_flagged: Bool = false,
}
  // A candidate is always tried against the correction that's in use.
  claim @learner.has_rival(correction_of(@calibration))

  // Whatever the compass has learned can be resumed.
  claim if @calibration is some(known) { known.is_plausible() }

  // Whatever it has learned or been given, it only expects a strength that the Earth could have.
  claim if @calibration is some(known) { 20.0 <= known.field.strength <= 70.0 }

pub fn Compass.new() -> Compass {
  claim result.resets_next()

  Compass {}
}

// Starts from a calibration that was kept while the power was off. The battery may have been
// changed since, so the confidence is low until the field has stayed right through a quarter turn.
pub fn Compass.resume(saved: Calibration) -> Compass fails ImplausibleCalibration {
  claim fails == not saved.is_plausible()
  claim if succeeds {
    identical(result.calibration, some(saved)) and result.resets_next()
  }

  if not saved.is_plausible() { fail ImplausibleCalibration {} }
  Compass { calibration: saved, watch: Watch.in_doubt() }
}

// The strengths that aren't flagged.
pub fn Compass.expected_band(self) -> Band {
  claim match @calibration {
    none => result.low == 20.0 and result.high == 70.0
    some(known) =>
      result.low == known.field.strength * 0.95 and result.high == known.field.strength * 1.05
  }

  local = (@calibration else return earth_band).field.strength
  Band { low: local * (1.0 - band_share), high: local * (1.0 + band_share) }
}

// What to do after the latest read, even if that failed.
pub fn Compass.advice(self) -> Advice { @guide.advice }

// How much of what the advice asks for is done. It may fall back when work is lost.
pub fn Compass.progress(self) -> Progress {
  claim (result == 100) == (@advice() is :steer | :best_here | :hold_still)
  claim if @advice() is :move_away { result == 0 }

  // The quarter turn aside, a movement that's still needed only gets halfway with a fit on trial.
  claim if @advice() is :turn | :tip | :roll and result >= 50 {
    @learner.trial is not none
      or @advice() is :turn and @watch.awaits_turn()
      or @need() is :nothing and result == 99
  }

  @guide.progress(@need(), @learner, @watch)
}

// Reads the sensors once, and learns from what they say. Call it about ten times a second.
pub fn Compass.read(edit self) -> Heading fails NoHeading | sensors.BusError
    uses sensors.Accelerometer, sensors.Magnetometer {
  claim terminates

  // The flag is about the field that was just measured.
  claim if succeeds {
    last Sampler.measure returned :field(measured)
      and identical(result.strength, correction_of(@calibration).apply(measured).length())
  }

  claim if succeeds {
    result.is_flagged == not (@expected_band().low <= result.strength <= @expected_band().high)
  }

  // The confidence is as high as the field and this read's tilt allow, and no higher. So a heading
  // is never trusted if it's flagged or has a disturbance, or while a winner is waiting.
  claim if succeeds {
    last Sampler.measure returned :field(measured)
      and last TiltMeter.measure returned some(felt)
      and last SwayMeter.measure returned swayed
      and @is_fair(
        result,
        tilt.heading_noise(correction_of(@calibration).apply(measured), felt, swayed),
      )
  }

  // An overflow gives no heading and teaches nothing, and the sensor is reset before it's believed
  // again.
  claim if magnetic.has_seen_overflow() {
    fails
      and identical(@learner, old @learner)
      and identical(@calibration, old @calibration)
      and @sampler.offset is none
  }

  claim if old @sampler.offset is none and not (sensors.Magnetometer.restore returned _) {
    fails
      and identical(@learner, old @learner)
      and identical(@calibration, old @calibration)
      and @sampler.offset is none
  }

  // A reset that's due comes before the sensor is read, unless it has to be put off.
  claim before sensors.Magnetometer.read_field {
    not (old @sampler).is_restore_due()
      or old @sampler.rest > 0
      or sensors.Magnetometer.restore returned _
  }

  // Resets are rationed by reads, and one that's due isn't put off for longer than that takes.
  claim before sensors.Magnetometer.restore {
    (old self).reads_without_reset() == 0 and sensors.Magnetometer.restore never called
  }

  claim @reads_without_reset()
    == if sensors.Magnetometer.restore returned _ {
      19
    } else {
      max((old self).reads_without_reset() - 1, 0)
    }

  claim if (old self).resets_next() { sensors.Magnetometer.restore called }

  // The calibration only changes by a trial that began before this read, or by a walk.
  claim identical(@calibration, old @calibration)
    or last Sampler.measure returned :field(measured)
      and last TiltMeter.measure returned some(felt)
      and (old self).may_change_to(@calibration, Sample { field: measured, tilt: felt })

  // The walk that can move the local field grows by at most one a read, and only by footsteps.
  claim @watch.walk().reads <= (old @watch).walk().reads
    or last TiltMeter.measure returned some(felt)
      and @watch.walk().follows((old @watch).walk(), felt)

  // The hiker is told to steer, or to move away, exactly when this read calls for it.
  claim (@advice() is :steer) == (succeeds and result.confidence is :high)
  claim (@advice() is :move_away) == magnetic.has_seen_overflow()

  // A walk comes next. Otherwise a heading gets one only when movements haven't helped.
  claim if @is_winner_waiting() { @advice() is :walk | :move_away }
  claim if succeeds {
    (@advice() is :walk) == (result.disturbance is :nearby or @is_winner_waiting())
      or @advice() is :walk and (old @guide).is_stuck()
  }

  // Holding still can't mend a calibration or a field, so the hiker is never left waiting for that.
  claim if @advice() is :best_here | :hold_still {
    @calibration is not none
      and if succeeds { not result.is_flagged and result.disturbance is :absent }
  }

  claim if @advice() is :best_here { succeeds }

  // Nor is the hiker kept moving once there's nothing to mend, beyond a movement's 30 reads.
  claim if succeeds and @advice() is :turn | :tip | :roll {
    @calibration is none
      or result.is_flagged
      or result.disturbance is not :absent
      or @watch.is_field_vertical()
      or (old @guide).has_new_movement() and @advice() == (old self).advice()
  }

  // The guide hears of every read just once, so its times are in reads.
  claim Guide.observe.calls.size == 1

  var seen = Seen {}
  heading = @find_heading(edit seen) catch e {
    @advise(seen)
    fail e
  }

  @advise(seen)
  heading
}

// What a read has to tell the guide, as far as it got.
type Seen { outcome: Outcome = :no_heading, sample: Sample? = none }

fn Compass.find_heading(edit self, edit seen: Seen) -> Heading {
  sample = @measure(edit seen)
  @learn(sample)
  field = correction_of(@calibration).apply(sample.field)
  disturbance = @watch_field(field, sample.tilt)
  @grade(field, sample.tilt, disturbance, edit seen)
}

// Reads both sensors, and fails unless they can both be believed.
fn Compass.measure(edit self, edit seen: Seen) -> Sample {
  measurement = @sampler.measure()
  if measurement is :overflow {
    @watch.observe_overflow()
    seen.outcome = :overflow
    fail NoHeading.overflow
  }

  // The shake is followed even while a reset is put off, so that it's up to date afterward.
  felt = @tilt_meter.measure() else fail NoHeading.jolted
  :field(raw) = measurement else {
    @watch.observe_upset()
    fail NoHeading.awaiting_reset
  }

  sample = Sample { field: raw, tilt: felt }
  seen.sample = sample
  sample
}

fn Compass.learn(edit self, sample: Sample) {
  claim identical(@calibration, old @calibration) or (old self).may_change_to(@calibration, sample)

  // What the watch saw under one calibration says nothing about the next, but a doubt may last.
  claim identical(@calibration, old @calibration)
    or identical(@watch, Watch())
    or identical(@watch, Watch.in_doubt())

  // Adopting a winner ends its trial, and the turn goes with it, so that's taken first.
  battery_turn = @learner.battery_turn()
  if @learner.observe(sample, @calibration) is some(adopted) {
    @calibration = adopted
    @watch = @watch.renewed(battery_turn)
  } else if @calibration is some(known) and @watch.new_local_field(known.field) is some(field) {
    @calibration = Calibration { ..known, field }
    @watch = @watch.renewed(battery_turn: none)
  }
}

// Compares the corrected field with the local one, if there is one yet.
fn Compass.watch_field(edit self, field: Vector, felt: Tilt) -> Disturbance {
  known = @calibration else return :absent
  match @watch.observe(field, felt, known.field) {
    :clear => {
      @learner.observe_local_field(known.field)
      :absent
    }
    :stays_put => :nearby
    :unsettled => if @learner.has_explanation(known.field) { :on_device } else { :unexplained }
  }
}

// Works out the corrected field's heading, and how far it can be trusted.
fn Compass.grade(
  edit self,
  field: Vector,
  felt: Tilt,
  disturbance: Disturbance,
  edit seen: Seen,
) -> Heading {
  strength = field.length()
  band = @expected_band()
  is_flagged = not (band.low <= strength <= band.high)
  @was_flagged = is_flagged

  sway = @sway_meter.measure(field, felt.down)
  noise = tilt.heading_noise(field, felt, sway)
  degrees = tilt.heading(field, felt.down) else fail NoHeading.vertical
  confidence = @confidence(is_flagged, disturbance, noise)
  seen.outcome = outcome_of(confidence, field, felt, sway)
  Heading { degrees, confidence, disturbance, strength, is_flagged }
}

// The noise is in degrees.
fn Compass.confidence(self, is_flagged: Bool, disturbance: Disturbance, noise: F64) -> Confidence {
  if @calibration is none { return :uncalibrated }
  if is_flagged or disturbance is not :absent or @learner.has_waiting_winner() { return :low }
  if noise <= max_steering_noise { return :high }
  if noise <= max_glancing_noise { :medium } else { :low }
}

fn outcome_of(confidence: Confidence, field: Vector, felt: Tilt, sway: F64) -> Outcome {
  if confidence is :high { return :high_heading }
  is_too_steep =
    felt.is_level_and_steady(sway) and tilt.still_hand_noise(field, felt.down) > max_steering_noise
  if is_too_steep { :steep_heading } else { :other_heading }
}

fn Compass.advise(edit self, seen: Seen) {
  claim identical(self, Compass { ..old self, guide: @guide })

  @guide.observe(seen.outcome, @need(), seen.sample, @learner.readings.center)
}

// A read that measures no field leaves this as it was, unless it overflows.
fn Compass.need(self) -> Need {
  if @learner.has_waiting_winner() { return :walk }
  known = @calibration else return :readings
  finding = @watch.finding(known.field)
  if finding is :stays_put { return :walk }
  if @was_flagged or @watch.is_field_vertical() { return :readings }
  if @watch.awaits_turn() { return :quarter_turn }
  if finding is :clear { :nothing } else { :readings }
}

// Whether a heading has the right confidence, when noise may have put it this many degrees out.
spec fn Compass.is_fair(self, heading: Heading, noise: F64) -> Bool {
  is_field_right =
    not heading.is_flagged and heading.disturbance is :absent and not @is_winner_waiting()
  match heading.confidence {
    :uncalibrated => @calibration is none
    :low => @calibration is not none and not (is_field_right and noise <= 25.0)
    :medium => @calibration is not none and is_field_right and 4.0 < noise <= 25.0
    :high => @calibration is not none and is_field_right and noise <= 4.0
  }
}

// How many more reads have to go by before there may be a full reset.
internal spec fn Compass.reads_without_reset(self) -> Int { @sampler.rest }

spec fn Compass.resets_next(self) -> Bool { @sampler.is_restore_due() and @sampler.rest == 0 }

// Whether a fit has beaten the correction in use, and is waiting for a walk.
spec fn Compass.is_winner_waiting(self) -> Bool {
  @learner.trial is some(running) and running.is_won()
}

// A trial may bring a new correction and its field. A walk may only bring a new field.
spec fn Compass.may_change_to(self, calibration: Calibration?, sample: Sample) -> Bool {
  next = calibration else return false
  learner.is_earned(next, @calibration, @learner.trial, sample)
    or @calibration is some(known)
      and identical(next.correction, known.correction)
      and @watch.has_walked_in(next.field)
}
