import vectors { vec3 }

import ./sensors { Accelerometer, BusError, Counts, FieldOutput, Magnetometer }
import ./simulation { Attitude, Device, earth_field }

fn read_once(edit compass: Compass, edit device: Device) -> Heading {
  with Magnetometer, Accelerometer = edit device { compass.read() }
}

test "a tilted device gives its heading" {
  var compass = Compass(), device = Device(1)
  device.attitude = Attitude { heading: 237.0, pitch: 25.0, roll: -40.0 }
  heading = read_once(edit compass, edit device)
  expect (heading.degrees - 237).abs() <= 1
  expect (heading.strength - 50.0).abs() < 0.5 and not heading.is_flagged
}

test "a field that the Earth can't have made is flagged" {
  var compass = Compass(), device = Device(1)
  device.earth = earth_field(each(19.0, 71.0, 500.0), 60.0)
  expect read_once(edit compass, edit device).is_flagged
}

test "a read says why it has no heading, and a later one works" {
  var compass = Compass(), device = Device(1)
  device.nearby = vec3(0.0, 2000.0, 0.0)
  expect read_once(edit compass, edit device) fails NoHeading.overflow

  device.nearby = vec3(0.0, 0.0, 0.0)
  device.acceleration = vec3(0.0, 0.0, 1.0)
  expect read_once(edit compass, edit device) fails NoHeading.jolted

  device.acceleration = vec3(0.0, 0.0, 0.0)
  for _ in 3..=20 {
    expect read_once(edit compass, edit device) fails NoHeading.awaiting_reset
  }

  device.attitude.pitch = 90.0
  expect read_once(edit compass, edit device) fails NoHeading.vertical

  device.attitude = Attitude { heading: 90.0 }
  device.is_connected = false
  expect read_once(edit compass, edit device) fails BusError {}

  device.is_connected = true
  expect (read_once(edit compass, edit device).degrees - 90).abs() <= 1
}

test "each failure says what went wrong" {
  expect "{NoHeading.overflow}" == "the field is too strong to measure"
  expect "{NoHeading.jolted}" == "the device is moving too sharply to tell which way is down"
  expect "{NoHeading.vertical}" == "the device or the field points straight up or down"
  expect "{NoHeading.awaiting_reset}"
    == "the sensor needs a reset, and it's too soon after the last one"
  expect "{BusError {}}" == "a sensor didn't answer"
  expect "{ImplausibleCalibration {}}"
    == "the saved calibration isn't one that a compass could have learned"
}

test "an overflow leaves the table as it was" {
  var compass = Compass(), device = Device(1)
  _ = read_once(edit compass, edit device)
  before = compass.learner.readings.slots
  expect compass.learner.readings.size() == 1

  device.nearby = vec3(0.0, each(-900.0, 900.0, 50_000.0), 0.0)
  for _ in 0..100 {
    expect read_once(edit compass, edit device) fails NoHeading.overflow
  }

  expect compass.learner.readings.slots == before
}

test "a sensor that's waiting for its reset leaves the table as it was" {
  var compass = Compass(), device = Device(1)
  _ = read_once(edit compass, edit device)
  before = compass.learner.readings.slots

  device.brush_magnet()
  for _ in 2..=20 {
    device.attitude.heading += 18.0
    expect read_once(edit compass, edit device) fails NoHeading.awaiting_reset
  }

  expect compass.learner.readings.slots == before
}

// Sensors that say whatever they're told to, and then start over.
type Babble { outputs: List<Counts>, at: Int = 0 }

fn Babble.next(edit self) -> Counts {
  @at += 1
  @outputs[@at % @outputs.size]
}

Babble is Magnetometer {
  fn pulse(self, _polarity: sensors.Polarity) {}
  fn restore(self) {}
  fn read_field(edit self) -> FieldOutput { FieldOutput { counts: @next(), has_overflowed: false } }
}

Babble is Accelerometer {
  fn read_force(edit self) -> Counts {
    counts = @next()
    Counts { x: counts.x % 900, y: counts.y % 900, z: -700 }
  }
}

test "nonsense from the sensors is never learned" (first: Counts, rest: List<Counts>) {
  var compass = Compass(), babble = Babble { outputs: [first] + rest }
  for _ in 0..300 {
    heading = with Magnetometer, Accelerometer = edit babble { compass.read() } catch _ { continue }
    expect heading.confidence == :uncalibrated
    expect heading.is_flagged == (heading.strength < 20.0 or heading.strength > 70.0)
  }
}

test "the progress grows below 50 until a fit is on trial, and then with the trial" (seed: u8) {
  var compass = Compass(), device = Device(seed), hiker = simulation.Hiker(seed), highest = 0
  device.iron.hard = vec3(35.0, 48.0, -20.0)
  while compass.calibration is none {
    progress = compass.progress()
    if compass.advice() is :turn | :tip | :roll {
      if compass.learner.trial is some(running) and running.field.is_in_range() {
        expect progress == 50 + 49 * running.held_back.size() / 16
      } else {
        expect progress < 50
        highest = max(highest, progress)
      }
    }

    hiker.move(edit device, :handling)
    _ = read_once(edit compass, edit device) catch NoHeading(_) { continue }
  }

  expect highest > 10  // This is the most that lying still may show.
}

test "the advice has no part in a heading or a calibration" (seed: u8) {
  var compass = Compass(), device = Device(seed), hiker = simulation.Hiker(seed)
  var other = Compass()
  device.iron.hard = vec3(35.0, 48.0, -20.0)
  for tick in 0..2400 {
    if tick == 600 { device.nearby = vec3(0.0, 0.0, 2.0) }
    if tick == 1800 { device.iron.hard.x += 20.0 }
    hiker.move(
      edit device,
      if tick / 100 % 8 == 7 { simulation.Activity.walking } else { :handling },
    )

    // The other compass gets the same readings, but forgets all that it has advised.
    var same_device = copy device
    other.guide = Guide()
    expect try_read(edit compass, edit device) == try_read(edit other, edit same_device)
    expect compass.calibration == other.calibration
  }
}

fn try_read(edit compass: Compass, edit device: Device) -> Heading? {
  read_once(edit compass, edit device) catch _ { return none }
}
