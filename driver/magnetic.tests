import ../sensors { Counts }
import ../simulation { Device }

test "the sensor's offset cancels, whatever it is" (x: i8, y: i8, z: i8) {
  var device = Device(1)
  device.noise = 0.0
  device.sensor_offset = vec3(F64(x), F64(y), F64(z)) * 3.0
  measured = with Magnetometer = edit device { read_pair() }
  pair = measured else panic("it overflowed")
  expect (pair.field - device.field()).length() < 0.025
  expect (pair.offset - device.sensor_offset).length() < 0.025
}

test "pulses alternate" with Magnetometer = Device(1) {
  for _ in 0..2 { _ = read_pair() }
  expect Magnetometer.pulse.calls.map(call => call.args.polarity) == [:set, :reset, :set, :reset]
}

test "an overflow in either read spoils the pair" with Magnetometer = Device(1) {
  good = FieldOutput { counts: Counts { x: 32766, y: -32767, z: 0 }, has_overflowed: false }
  bad = each(
    FieldOutput { ..good, has_overflowed: true },
    FieldOutput { ..good, counts: Counts { x: 32767, y: 0, z: 0 } },
    FieldOutput { ..good, counts: Counts { x: 0, y: -32768, z: 0 } },
    FieldOutput { ..good, counts: Counts { x: 0, y: 0, z: 32767 } },
  )

  if each(false, true) { Magnetometer.read_field.answer_next(good) }
  Magnetometer.read_field.answer_next(bad)
  expect read_pair() is none

  for _ in 0..2 { Magnetometer.read_field.answer_next(good) }
  expect read_pair() is not none
}

// Returns how far the measured field is from the true one.
fn measuring_error(edit sampler: Sampler, edit device: Device) -> F64? {
  measured = with Magnetometer = edit device { sampler.measure() }
  :field(field) = measured else return none
  (field - device.field()).length()
}

// Returns a sampler that has measured this device for long enough to restore it again at once.
fn rested_sampler(edit device: Device) -> Sampler {
  var sampler = Sampler()
  for _ in 0..20 {
    expect measuring_error(edit sampler, edit device) is not none
  }

  sampler
}

test "a healthy sensor is only restored at the start" with Magnetometer = Device(1) {
  var sampler = Sampler()
  for _ in 0..500 { expect sampler.measure() is :field(_) }
  expect Magnetometer.restore.calls.size == 1
}

fn quiet_device() -> Device {
  var device = Device(1)
  device.noise = 0.0
  device
}

test "the sensor is restored once its offset has moved 1 µT on any axis, however slowly"
    with Magnetometer = quiet_device() {
  var sampler = Sampler()
  axis = each(vec3(1.0, 0.0, 0.0), vec3(0.0, 1.0, 0.0), vec3(0.0, 0.0, 1.0)) * each(-1.0, 1.0)
  _ = sampler.measure()
  for _ in 0..19 {
    Magnetometer.sensor_offset += axis * 0.05
    _ = sampler.measure()
  }

  expect Magnetometer.restore.calls.size == 1

  Magnetometer.sensor_offset += axis * 0.1
  for _ in 0..2 { _ = sampler.measure() }
  expect Magnetometer.restore.calls.size == 2
}

test "however weak a magnet is, it leaves the field no more than 1 µT out on any axis" {
  var device = quiet_device()
  device.attitude.heading = each(0.0, 120.0)
  var sampler = rested_sampler(edit device)
  device.brush_magnet(F64(each(0..60)) * 0.001)
  measured = with Magnetometer = edit device { sampler.measure() }

  // A count is 0.025 µT.
  expect measured is :field(field) and (field - device.field()).max_abs_component() <= 1.025
}

test "a magnet that passes unseen doesn't spoil the next measurement" {
  var sampler = Sampler(), device = Device(1)
  if each(false, true) { sampler = rested_sampler(edit device) }
  device.brush_magnet(each(0.04, 0.3, 1.0))
  expect measuring_error(edit sampler, edit device) is some(error) and error < 0.7
  expect device.pinned == 0.0
}

test "the sensor recovers at the first restore after a magnet is taken away" {
  var device = Device(1), sampler = rested_sampler(edit device)

  // The first overflow makes a restore due, so there's one in the second read, and the 22nd.
  (beside, waiting) = each((1, 0), (2, 19), (3, 18), (20, 1), (21, 0), (22, 19))
  device.nearby = vec3(5000.0, 0.0, 0.0)
  for _ in 0..beside { expect measuring_error(edit sampler, edit device) is none }
  expect device.pinned > 0.0

  device.nearby = vec3(0.0, 0.0, 0.0)
  for _ in 0..waiting { expect measuring_error(edit sampler, edit device) is none }
  expect measuring_error(edit sampler, edit device) is some(error) and error < 0.7
}

test "an offset that drifts with the temperature loses no measurement" {
  var sampler = Sampler(), device = Device(1)
  for _ in 0..1500 {
    device.sensor_offset.x += 0.01
    expect measuring_error(edit sampler, edit device) is some(error) and error < 0.7
  }
}

test "an offset that drifts by 1 µT in 20 reads only loses those in which a restore is put off" {
  var sampler = Sampler(), device = Device(1)
  for _ in 0..300 {
    device.sensor_offset.x += 0.05
    may_restore = sampler.rest == 0
    match measuring_error(edit sampler, edit device) {
      some(error) => expect error < 0.7
      none => expect not may_restore
    }
  }
}

test "a restore that the bus loses is tried again" {
  var sampler = Sampler(), device = Device(1)
  device.brush_magnet()
  device.is_connected = false
  expect measuring_error(edit sampler, edit device) fails sensors.BusError {}

  device.is_connected = true
  expect measuring_error(edit sampler, edit device) is some(error) and error < 0.7
}

test "a restore counts even if the read after it is lost, and leaves no offset to go by"
    with Magnetometer = Device(1) {
  var sampler = Sampler()
  Magnetometer.read_field.answer_next(sensors.BusError {})
  expect sampler.measure() fails sensors.BusError {}
  for _ in 2..=20 { expect sampler.measure() is :upset }
  expect Magnetometer.restore.calls.size == 1
  expect sampler.measure() is :field(_) and Magnetometer.restore.calls.size == 2
}

// A sampler that restores the sensor whenever that's due. It notes the reads in which it did.
type Unrationed { offset: Vector? = none, restores: List<Int> = [] }

fn Unrationed.measure(edit self, read: Int) -> Measurement {
  if @offset.take() is some(trusted) {
    pair = read_pair() else return :overflow
    if (pair.offset - trusted).max_abs_component() <= 1.0 {
      @offset = trusted
      return :field(pair.field)
    }
  }

  Magnetometer.restore()
  @restores.push(read)
  fresh = read_pair() else return :overflow
  @offset = fresh.offset
  :field(fresh.field)
}

// Each of these comes for one read, after some calm ones.
type Mishap = brush | clasp | disconnection | drift
type CalmReads = Int where 17 <= it <= 40

fn befall(edit device: Device, mishap: Mishap?) {
  device.nearby = vec3(0.0, 0.0, if mishap == :clasp { 3000.0 } else { 0.0 })
  device.is_connected = mishap != :disconnection
  if mishap == :brush { device.brush_magnet() }
  if mishap == :drift { device.sensor_offset.y += 0.7 }
}

test "rationing changes nothing for as long as restores are 20 reads apart anyway" (
  seed: u8,
  mishaps: List<(CalmReads, Mishap)>,
) {
  var sampler = Sampler(), device = Device(seed), model = Unrationed {}, twin = Device(seed)
  var read = 0
  for (calm_reads, mishap) in mishaps {
    for at in 0..=calm_reads {
      read += 1
      now: Mishap? = if at == calm_reads { mishap } else { none }
      befall(edit device, now)
      befall(edit twin, now)
      expected = with Magnetometer = edit twin { some(model.measure(read)) } catch _ { none }
      if model.restores.last_items(2) is [earlier, later] and later - earlier < 20 { return }

      measured = with Magnetometer = edit device { some(sampler.measure()) } catch _ { none }
      expect measured == expected
    }
  }
}
