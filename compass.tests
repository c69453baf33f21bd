import vectors { vec3 }

import ./sensors { Accelerometer, BusError, Magnetometer }
import ./simulation { Attitude, Device, earth_field }

fn read_once(edit compass: Compass, edit device: Device) -> Heading {
  with Magnetometer, Accelerometer = edit device { compass.read() }
}

test "a tilted device gives its heading" {
  var compass = Compass(), device = Device(1)
  device.attitude = Attitude { heading: 237.0, pitch: 25.0, roll: -40.0 }
  heading = read_once(edit compass, edit device)
  expect (heading.degrees - 237).abs() <= 1
  expect (heading.strength - 50.0).abs() < 0.5 and not heading.is_flagged
}

test "a field that the Earth can't have made is flagged" {
  var compass = Compass(), device = Device(1)
  device.earth = earth_field(each(19.0, 71.0, 500.0), 60.0)
  expect read_once(edit compass, edit device).is_flagged
}

test "a read says why it has no heading, and the next one works" {
  var compass = Compass(), device = Device(1)
  device.nearby = vec3(0.0, 2000.0, 0.0)
  expect read_once(edit compass, edit device) fails NoHeading.overflow

  device.nearby = vec3(0.0, 0.0, 0.0)
  device.acceleration = vec3(0.0, 0.0, 1.0)
  expect read_once(edit compass, edit device) fails NoHeading.jolted

  device.acceleration = vec3(0.0, 0.0, 0.0)
  device.attitude.pitch = 90.0
  expect read_once(edit compass, edit device) fails NoHeading.vertical

  device.attitude = Attitude { heading: 90.0 }
  device.is_connected = false
  expect read_once(edit compass, edit device) fails BusError {}

  device.is_connected = true
  expect (read_once(edit compass, edit device).degrees - 90).abs() <= 1
}
