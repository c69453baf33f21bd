// Measures the magnetic field, without the sensor's own offset.

import vectors { Vec3, vec3 }

import ../sensors { FieldOutput, Magnetometer, Polarity }

pub type Vector = Vec3<F64>

// What a set read and a reset read say together, in µT.
pub data Pair { field: Vector, offset: Vector }

// Returns none if either read overflowed.
pub fn read_pair() -> Pair? {
  after_set = try pulse_and_read(:set)
  after_reset = try pulse_and_read(:reset)
  Pair { field: (after_set - after_reset) * 0.5, offset: (after_set + after_reset) * 0.5 }
}

fn pulse_and_read(polarity: Polarity) -> Vector? {
  Magnetometer.pulse(polarity)
  output = Magnetometer.read_field()
  if is_overflow(output) { return none }
  counts = output.counts
  vec3(F64(counts.x), F64(counts.y), F64(counts.z)) * (1.0 / F64(sensors.counts_per_microtesla))
}

fn is_overflow(output: FieldOutput) -> Bool {
  counts = output.counts
  output.has_overflowed or is_at_limit(counts.x) or is_at_limit(counts.y) or is_at_limit(counts.z)
}

fn is_at_limit(count: i16) -> Bool { count == i16.min_value() or count == i16.max_value() }
