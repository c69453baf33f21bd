// The hardware that the compass needs. A program provides these two ports, or uses the simulation.
//
// Both sensors share the device's axes: x points forward, y to the right and z down.

pub module

// One count of the magnetometer is 25 nT, so it reaches about 819 µT either way.
pub const counts_per_microtesla = 40

// One count of the accelerometer is a thousandth of a g.
pub const counts_per_g = 1000

pub data Counts { x: i16, y: i16, z: i16 }

// A chip that has no overflow bit can leave it false, since a count at either end of its range is
// taken as an overflow too.
pub data FieldOutput { counts: Counts, has_overflowed: Bool }

pub type Polarity = set | reset

// A sensor didn't answer.
pub data BusError {}

pub BusError is Shown {
  fn text(self) -> Text { "a sensor didn't answer" }
}

// A magnetoresistive sensor. After a set pulse it reads its own offset plus the field, and after a
// reset pulse, its offset minus the field.
pub port Magnetometer {
  pulse(polarity: Polarity) fails BusError
  read_field() -> FieldOutput fails BusError

  // A strong magnet can pin some of the sensor's domains, so that ordinary pulses no longer flip
  // them. This frees them with a full-strength reset, which takes more power. Once this has
  // been answered, the compass doesn't call it again in the next 19 reads.
  restore() fails BusError
}

// The tilt sensor. It reads (0, 0, -1000) when the device is level and at rest.
//
// Its gain may be 10% out, or it may have a bias of 0.09 g along z. A bias across the device looks
// just like a tilt, so the provider has to remove that, to within 0.02 g.
pub port Accelerometer {
  read_force() -> Counts fails BusError
}
