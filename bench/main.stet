// Times the driver alone, by replaying what the sensors said in ten hours of simulated hiking.
import vectors { vec3 }

import compass { Compass }
import compass/sensors { Accelerometer, Counts, FieldOutput, Magnetometer, Polarity }
import compass/simulation { Activity, Device, Hiker }

const reads = 360_000

data Frame { after_set: FieldOutput, after_reset: FieldOutput, force: Counts }

type Replay { frame: Frame, polarity: Polarity = :set }

Replay is Magnetometer {
  fn pulse(edit self, polarity: Polarity) { @polarity = polarity }
  fn restore(self) {}

  fn read_field(self) -> FieldOutput {
    if @polarity is :set { @frame.after_set } else { @frame.after_reset }
  }
}

Replay is Accelerometer {
  fn read_force(self) -> Counts { @frame.force }
}

// Steel whose field is always changing keeps the compass fitting, which is its most costly state.
fn record(steel: F64) -> List<Frame> {
  var device = Device(1), hiker = Hiker(1), frames = List<Frame>()
  device.iron.hard = vec3(35.0, 48.0, -20.0)
  for tick in 0..reads {
    hiker.move(edit device, if tick % 3000 < 900 { Activity.handling } else { :walking })
    along = F64(tick) * 0.01
    if tick > 900 { device.nearby = vec3(along.sin(), 0.5, along.cos()) * steel }
    frames.push(with Magnetometer, Accelerometer = edit device { read_frame() })
  }

  frames
}

fn read_frame() -> Frame {
  Magnetometer.pulse(:set)
  after_set = Magnetometer.read_field()
  Magnetometer.pulse(:reset)
  Frame { after_set, after_reset: Magnetometer.read_field(), force: Accelerometer.read_force() }
}

fn replay(name: Str, frames: [Frame]) {
  var driver = Compass(), usable = 0
  start = Clock.monotonic()
  for frame in frames {
    heading = with Magnetometer, Accelerometer = Replay { frame } {
      driver.read()
    } catch compass.NoHeading(_) {
      continue
    }

    usable += Int(heading.confidence is :medium | :high)
  }

  nanoseconds = (Clock.monotonic() - start).micros() * 1000 / reads
  Console.print("{name}: {nanoseconds} ns a read, and {usable * 100 / reads}% were medium or high")
}

fn main() {
  replay("open country", record(steel: 0.0))
  replay("steel all day", record(steel: 10.0))
}
