import ../sensors { Counts }
import ../simulation { Device }

test "the sensor's offset cancels, whatever it is" (x: i8, y: i8, z: i8) {
  var device = Device(1)
  device.noise = 0.0
  device.sensor_offset = vec3(F64(x), F64(y), F64(z)) * 3.0
  measured = with Magnetometer = edit device { read_pair() }
  pair = measured else panic("it overflowed")
  expect (pair.field - device.field()).length() < 0.025
  expect (pair.offset - device.sensor_offset).length() < 0.025
}

test "pulses alternate" with Magnetometer = Device(1) {
  for _ in 0..2 { _ = read_pair() }
  expect Magnetometer.pulse.calls.map(call => call.args.polarity) == [:set, :reset, :set, :reset]
}

test "an overflow in either read spoils the pair" with Magnetometer = Device(1) {
  good = FieldOutput { counts: Counts { x: 32766, y: -32767, z: 0 }, has_overflowed: false }
  bad = each(
    FieldOutput { ..good, has_overflowed: true },
    FieldOutput { ..good, counts: Counts { x: 32767, y: 0, z: 0 } },
    FieldOutput { ..good, counts: Counts { x: 0, y: -32768, z: 0 } },
    FieldOutput { ..good, counts: Counts { x: 0, y: 0, z: 32767 } },
  )

  if each(false, true) { Magnetometer.read_field.answer_next(good) }
  Magnetometer.read_field.answer_next(bad)
  expect read_pair() is none

  for _ in 0..2 { Magnetometer.read_field.answer_next(good) }
  expect read_pair() is not none
}
