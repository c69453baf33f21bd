// A driver for a handheld compass.

pub module

must not panic

import ./driver/correction { no_correction }
import ./driver/directions { Sample }
import ./driver/learner { Learner }
import ./driver/magnetic { Sampler }
import ./driver/tilt { TiltMeter }
import ./sensors

// Clockwise from magnetic north.
pub type Degrees = tilt.Degrees

// What the compass has learned, and its parts.
pub type Calibration = learner.Calibration
pub type Correction = correction.Correction
pub type Shape = correction.Shape
pub type Field = correction.Field

// A range of field strengths, in µT.
pub data Band { low: F64, high: F64 }

// The Earth's field is between 22 and 67 µT everywhere. This leaves room for a sensor's gain error.
pub const earth_band: Band = Band { low: 20.0, high: 70.0 }

pub data Heading {
  degrees: Degrees,

  // The field's strength, in µT.
  strength: F64,

  // Whether the strength is outside the expected band.
  is_flagged: Bool,
}

// Why a read gave no heading. None of these lasts, so just read again.
pub type NoHeading = overflow | jolted | vertical

pub NoHeading is Shown {
  fn text(self) -> Text {
    match self {
      :overflow => "the field is too strong to measure"
      :jolted => "the device is moving too sharply to tell which way is down"
      :vertical => "the device or the field points straight up or down"
    }
  }
}

pub type Compass {
  // This is none until the compass has been handled enough.
  pub readonly calibration: Calibration? = none,

  sampler: Sampler = Sampler(),
  tilt_meter: TiltMeter = TiltMeter(),
  learner: Learner = Learner(),
}

pub fn Compass.new() -> Compass { Compass {} }

// Reads the sensors once, and learns from what they say. Call it about ten times a second.
pub fn Compass.read(edit self) -> Heading fails NoHeading | sensors.BusError
    uses sensors.Accelerometer, sensors.Magnetometer {
  raw = @sampler.measure() else fail NoHeading.overflow
  sample = Sample { field: raw, tilt: @tilt_meter.measure() else fail NoHeading.jolted }
  if @learner.observe(sample, @calibration) is some(adopted) { @calibration = adopted }

  field = (@calibration?.correction else no_correction).apply(raw)
  degrees = tilt.heading(field, sample.tilt.down) else fail NoHeading.vertical
  strength = field.length()
  Heading { degrees, strength, is_flagged: not (earth_band.low <= strength <= earth_band.high) }
}
