// Measures the magnetic field without the sensor's own offset, and resets the sensor when a magnet
// has upset it.

import vectors { Vec3, vec3 }

import ../sensors { FieldOutput, Magnetometer, Polarity }

pub type Vector = Vec3<F64>

// How far the offset may move on any axis, in µT, before the sensor is taken to be upset. Pinned
// domains move it by as much as they take from the field, so this also limits that error.
const offset_tolerance = 1.0

// Restores are at least this many reads apart, since they take more power than the pulses.
const restore_spacing = 20

pub type Measurement =
  | field(Vector)  // In µT.
  | overflow
  | upset  // It didn't overflow, but the sensor can't be believed until it's restored.

pub type Sampler {
  // This was measured just after the last restore. It's none when the sensor can't be believed
  // until another, as it is at first, since a magnet may have passed while the power was off.
  pub readonly offset: Vector? = none,

  // A bus error makes a restore due too. But it's no sign of a magnet, so the offset is kept.
  has_lost_read: Bool = false,

  // How many more reads have to go by without a restore.
  pub readonly rest: Int where 0 <= it < restore_spacing = 0,
}

pub fn Sampler.new() -> Sampler { Sampler {} }

pub fn Sampler.is_restore_due(self) -> Bool { @offset is none or @has_lost_read }

// Call this once in every read.
pub fn Sampler.measure(edit self) -> Measurement {
  // An overflow loses the measurement. Nothing else does, unless a restore has to be put off, and
  // a lost measurement leaves a restore due.
  claim if succeeds { (result is :overflow) == has_seen_overflow() }
  claim if succeeds and result is :upset {
    old @rest > 0
      and if old @offset is some(trusted) {
        last read_pair returned some(pair) and not is_unmoved(pair.offset, trusted)
      }
  }

  claim if succeeds { (@offset is none) == (result is not :field(_)) }

  // A restore that's due comes before anything is read, unless it has to be put off.
  claim before Magnetometer.read_field {
    not (old self).is_restore_due() or old @rest > 0 or Magnetometer.restore returned _
  }

  // The field is from the latest pair of reads. Either that came just after a restore, or its
  // offset is within 1 µT of the one that did. That offset is kept, so that small moves add up.
  claim if succeeds and result is :field(field) {
    last read_pair returned some(pair)
      and identical(field, pair.field)
      and if Magnetometer.restore called {
        identical(@offset, some(pair.offset))
          and after Magnetometer.restore returned _ { read_pair called }
      } else {
        old @offset is some(trusted)
          and is_unmoved(pair.offset, trusted)
          and identical(@offset, old @offset)
      }
  }

  // A restore takes power, so a healthy sensor doesn't get one.
  claim before Magnetometer.restore {
    if old @offset is some(trusted) and not old @has_lost_read {
      last read_pair returned some(pair) and not is_unmoved(pair.offset, trusted)
    }
  }

  // A restore that's answered is followed by 19 reads without one, whatever becomes of those.
  claim before Magnetometer.restore { old @rest == 0 and Magnetometer.restore never called }
  claim @rest == if Magnetometer.restore returned _ { 19 } else { max(old @rest - 1, 0) }

  // A bus error leaves a restore due, and nothing but a restore ends that.
  claim if fails { @is_restore_due() }
  claim if (old self).is_restore_due() { @is_restore_due() or Magnetometer.restore returned _ }
  claim if @has_lost_read {
    fails or old @has_lost_read and not (Magnetometer.restore returned _)
  }

  // Pulses alternate, and each read has its own.
  claim before Magnetometer.pulse(polarity) {
    (polarity is :set) == (Magnetometer.pulse.calls.size % 2 == 0)
  }

  claim before Magnetometer.read_field {
    Magnetometer.pulse.calls.size == Magnetometer.read_field.calls.size + 1
  }

  if @rest > 0 {
    @rest -= 1
    return @measure_as_is()
  }

  if not @is_restore_due() {
    measured = @measure_as_is()
    if measured is not :upset { return measured }
  }

  Magnetometer.restore()
  self = Sampler { rest: restore_spacing - 1 }
  fresh = read_pair() else return :overflow
  @offset = fresh.offset
  :field(fresh.field)
}

// This reads even a sensor that can't be believed, since that still shows an overflow.
fn Sampler.measure_as_is(edit self) -> Measurement {
  latest = read_pair() catch e {
    @has_lost_read = true
    fail e
  }

  // The offset is taken out first, so that an overflow leaves a restore due.
  known = @offset.take()
  pair = latest else return :overflow
  if known is some(trusted) and (pair.offset - trusted).max_abs_component() <= offset_tolerance {
    @offset = trusted
    return :field(pair.field)
  }

  :upset
}

spec fn is_unmoved(offset: Vector, trusted: Vector) -> Bool {
  (offset.x - trusted.x).abs() <= 1.0
    and (offset.y - trusted.y).abs() <= 1.0
    and (offset.z - trusted.z).abs() <= 1.0
}

// What a set read and a reset read say together, in µT.
type Pair { field: Vector, offset: Vector }

// Returns none if either read overflowed.
fn read_pair() -> Pair? {
  after_set = try pulse_and_read(:set)
  after_reset = try pulse_and_read(:reset)
  Pair { field: (after_set - after_reset) * 0.5, offset: (after_set + after_reset) * 0.5 }
}

fn pulse_and_read(polarity: Polarity) -> Vector? {
  Magnetometer.pulse(polarity)
  output = Magnetometer.read_field()
  if is_overflow(output) { return none }
  counts = output.counts
  vec3(F64(counts.x), F64(counts.y), F64(counts.z)) * (1.0 / F64(sensors.counts_per_microtesla))
}

fn is_overflow(output: FieldOutput) -> Bool {
  counts = output.counts
  output.has_overflowed or is_at_limit(counts.x) or is_at_limit(counts.y) or is_at_limit(counts.z)
}

fn is_at_limit(count: i16) -> Bool { count == i16.min_value() or count == i16.max_value() }

// Whether any read so far has had its overflow bit set, or a count at the end of its range.
pub spec fn has_seen_overflow() -> Bool {
  any Magnetometer.read_field returned output {
    output.has_overflowed
      or not (-32768 < output.counts.x < 32767)
      or not (-32768 < output.counts.y < 32767)
      or not (-32768 < output.counts.z < 32767)
  }
}
