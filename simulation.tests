fn is_near(a: Vector, b: Vector) -> Bool { (a - b).length() < 1e-9 }

test "the axes are forward, right and down" {
  north = vec3(1.0, 0.0, 0.0)
  down = vec3(0.0, 0.0, 1.0)
  expect is_near(Attitude { heading: 90.0 }.to_device(north), vec3(0.0, -1.0, 0.0))
  expect is_near(Attitude { pitch: 90.0 }.to_device(down), vec3(-1.0, 0.0, 0.0))
  expect is_near(Attitude { roll: 90.0 }.to_device(down), vec3(0.0, 1.0, 0.0))
}

test "a pulse chooses the field's sign, and leaves the offset alone" {
  var device = Device(1)
  device.earth = vec3(20.0, 0.0, 40.0)
  device.sensor_offset = vec3(1.0, 2.0, 3.0)
  device.noise = 0.0
  with Magnetometer = edit device {
    Magnetometer.pulse(:set)
    expect Magnetometer.read_field().counts == Counts { x: 840, y: 80, z: 1720 }
    Magnetometer.pulse(:reset)
    expect Magnetometer.read_field().counts == Counts { x: -760, y: 80, z: -1480 }
  }
}

test "a level device feels 1 g upward" {
  counts = with Accelerometer = Device(1) { Accelerometer.read_force() }
  expect counts.x.abs() < 10 and counts.y.abs() < 10 and (counts.z + 1000).abs() < 10
}

test "the accelerometer's gain and bias show in what it says" {
  var device = Device(1)
  device.accelerometer_gain = 1.1
  device.accelerometer_bias = vec3(0.05, -0.03, 0.2)
  counts = with Accelerometer = edit device { Accelerometer.read_force() }
  expect (counts.x - 50).abs() < 10 and (counts.y + 30).abs() < 10 and (counts.z + 900).abs() < 10
}

test "a hiker moves smoothly, and within the activity's tilt" (seed: u8) {
  activity = each(Activity.all)
  var hiker = Hiker(seed), device = Device(seed)
  for _ in 0..200 {
    before = device.attitude
    hiker.move(edit device, activity)
    now = device.attitude
    expect now.heading.is_near(before.heading, 15.001)
    expect now.pitch.abs() <= activity.tilt and now.roll.abs() <= activity.tilt
  }

  expect (device.attitude.heading == 0.0) == (activity.turn == 0.0)
}
