// When the sensor gets a full reset, and what the compass says while one is put off.

import vectors { vec3 }

import ../compass { Advice, Heading, NoHeading }
import ../sensors { Accelerometer, BusError, Counts, FieldOutput, Magnetometer, Polarity }
import ../simulation { Device }
import ./outing { Outing, count_of_200, no_steel }

const clasp = vec3(0.0, 0.0, 3000.0)

type Answer = heading(Heading) | no_heading(NoHeading) | bus_error

// Passes each call on to a device, and counts the full resets that it answers.
type Probe { device: Device, resets: Int = 0 }

Probe is Magnetometer {
  fn pulse(edit self, polarity: Polarity) {
    with Magnetometer = edit @device { Magnetometer.pulse(polarity) }
  }

  fn read_field(edit self) -> FieldOutput {
    with Magnetometer = edit @device { Magnetometer.read_field() }
  }

  fn restore(edit self) {
    with Magnetometer = edit @device { Magnetometer.restore() }
    @resets += 1
  }
}

Probe is Accelerometer {
  fn read_force(edit self) -> Counts {
    with Accelerometer = edit @device { Accelerometer.read_force() }
  }
}

// Counts an outing's reads from 1, and notes those that had a full reset.
type Meter { outing: Outing, reads: Int = 0, resets: List<Int> = [] }

fn Meter.read(edit self) -> Answer {
  var probe = Probe { device: @outing.device }
  answer = with Magnetometer, Accelerometer = edit probe {
    Answer.heading(@outing.compass.read())
  } catch e {
    match e {
      NoHeading(why) => Answer.no_heading(why)
      BusError(_) => Answer.bus_error
    }
  }

  @outing.device = probe.device
  @reads += 1
  @resets.grow_by(probe.resets, @reads)
  answer
}

fn Meter.is_rationed(self) -> Bool {
  for i in 1..@resets.size {
    if @resets[i] - @resets[i - 1] < 20 { return false }
  }

  true
}

fn Meter.is_true(self, answer: Answer) -> Bool {
  answer is :heading(heading) and @outing.error_of(heading) < 5.0
}

test "an hour against a clasp takes no more than 1,800 resets" {
  var meter = Meter { outing: Outing(1) }
  meter.outing.device.nearby = clasp
  for _ in 0..36_000 {
    expect meter.read() == :no_heading(:overflow) and meter.outing.shown() == (:move_away, 0)
  }

  expect meter.resets.first() == 1 and meter.resets.size <= 1800 and meter.is_rationed()
  expect meter.outing.compass.calibration is none
}

test "a minute against a clasp takes no more than 30 resets, and costs no calibration" (seed: u8) {
  var meter = Meter { outing: Outing.calibrated(seed) }
  calibration = meter.outing.compass.calibration
  meter.outing.device.nearby = clasp
  for _ in 0..600 {
    _ = meter.read()
    expect meter.outing.compass.advice() == :move_away
  }

  expect meter.resets.size <= 30 and meter.is_rationed()
  expect meter.outing.compass.calibration == calibration
}

test "in 196 of 200 outings, a minute's handling takes only the first reset" {
  set_time_limit(120s)
  expect count_of_200(seed => {
    var meter = Meter { outing: Outing(seed) }
    for _ in 0..600 {
      meter.outing.hiker.move(edit meter.outing.device, :handling)
      _ = meter.read()
    }

    meter.resets == [1]
  }) >= 196
}

test "magnets that are 20 reads apart cost no heading, and resuming resets at once" {
  var meter = Meter { outing: Outing.exact(each(1..=20)) }
  for read in 1..=60 {
    if read is 21 | 41 { meter.outing.device.brush_magnet() }
    answer = meter.read()
    expect meter.is_true(answer)
  }

  expect meter.resets == [1, 21, 41]

  meter.outing.power_cycle()
  _ = meter.read()
  expect meter.resets == [1, 21, 41, 61]
}

test "a reset that the sensor didn't answer doesn't count" {
  var meter = Meter { outing: Outing(1) }
  meter.outing.device.is_connected = false
  for _ in 0..3 { expect meter.read() == :bus_error }

  meter.outing.device.is_connected = true
  expect meter.read() is :heading(_) and meter.resets == [4]
}

test "a magnet that comes too soon after a reset costs the headings until the next" {
  var meter = Meter { outing: Outing.exact(1) }
  (brushed, share) = (each(2..=20), each(0.04, 0.3, 1.0))
  for read in 1..=40 {
    if read == brushed { meter.outing.device.brush_magnet(share) }
    answer = meter.read()
    if brushed <= read < 21 {
      expect answer == :no_heading(:awaiting_reset) and meter.outing.shown() is (:turn, _)
    } else {
      expect meter.is_true(answer)
    }
  }

  expect meter.resets == [1, 21]
}

// The weaker steel overflows the sensor without upsetting it, so its offset looks as it did.
test "while a reset is put off, it says to move away only while the field is too strong" {
  var meter = Meter { outing: Outing.exact(1) }
  steel = each(clasp, vec3(0.0, 0.0, 850.0))
  for read in 1..=20 {
    is_beside = read is 3..=6 | 12..=13
    meter.outing.device.nearby = if is_beside { steel } else { no_steel }
    answer = meter.read()
    expect (meter.outing.compass.advice() == :move_away) == is_beside
    expect read < 3 or answer == :no_heading(if is_beside { :overflow } else { :awaiting_reset })
  }

  answer = meter.read()
  expect meter.is_true(answer) and meter.resets == [1, 21]
}

test "reads that fail count toward the 20" {
  var meter = Meter { outing: Outing.exact(1) }
  _ = meter.read()
  meter.outing.device.brush_magnet()
  match each(0..3) {
    0 => meter.outing.device.is_connected = false
    1 => meter.outing.device.acceleration = vec3(0.0, 0.0, 1.0)
    else => meter.outing.device.nearby = clasp
  }

  for _ in 2..=20 { expect meter.read() is not :heading(_) }
  meter.outing.device.is_connected = true
  _ = meter.read()
  expect meter.resets == [1, 21]
}

test "a bus error puts a reset off, but costs no heading unless a magnet came with it" {
  var meter = Meter { outing: Outing.exact(1) }
  (lost, is_brushed) = (each(2, 10, 19, 20), each(false, true))
  for read in 1..=60 {
    meter.outing.device.is_connected = read != lost
    if is_brushed and read == lost { meter.outing.device.brush_magnet() }
    answer = meter.read()
    if read == lost {
      expect answer == :bus_error
    } else if is_brushed and lost < read < 21 {
      expect answer == :no_heading(:awaiting_reset)
    } else {
      expect meter.is_true(answer)
    }
  }

  expect meter.resets == [1, 21]
}

test "a bus error that's long after the last reset brings one in the next read" {
  var meter = Meter { outing: Outing.exact(1) }
  for read in 1..=60 {
    meter.outing.device.is_connected = read != 30
    _ = meter.read()
  }

  expect meter.resets == [1, 31]
}

test "a magnet still raises a doubt when the wait for a reset hides most of its half second" {
  var meter = Meter { outing: Outing.steering(1) }

  // The second of these upsets the sensor, but doesn't overflow it.
  steel = each(clasp, vec3(650.0, 650.0, 650.0))
  meter.outing.device.attitude.heading = 0.0
  for share in [1.0, 0.95, 0.3, 0.2, 0.1] {
    meter.outing.device.nearby = steel * share
    _ = meter.read()
  }

  meter.outing.device.nearby = no_steel
  expect meter.outing.sight().confidence == :low
  expect meter.outing.sight_at(100.0).confidence == :high
}

test "the wait for a reset raises no doubt if the field was right when it began" {
  var meter = Meter { outing: Outing.steering(1) }
  for read in 1..=21 {
    if read <= 2 { meter.outing.device.brush_magnet() }
    _ = meter.read()
    expect meter.outing.compass.advice() == if read is 1 | 21 { Advice.steer } else { :hold_still }
  }
}

test "one read of overflow raises no doubt" {
  var meter = Meter { outing: Outing.steering(each(1..=20)) }
  meter.outing.device.nearby = clasp
  expect meter.read() == :no_heading(:overflow)

  meter.outing.device.nearby = no_steel
  expect meter.read() is :heading(heading) and heading.confidence == :high
}

test "two reads of overflow cost 19 more headings, and then a quarter turn" {
  var meter = Meter { outing: Outing.steering(each(1..=20)) }
  meter.outing.device.nearby = clasp
  for _ in 0..2 { expect meter.read() == :no_heading(:overflow) }

  meter.outing.device.nearby = no_steel
  for _ in 0..19 { expect meter.read() == :no_heading(:awaiting_reset) }
  expect meter.outing.sight_at(100.0).confidence == :low
  expect meter.outing.sight_at(200.0).confidence == :high
}

test "an unplugged sensor says to hold still, and to steer as soon as it's plugged in again" {
  var meter = Meter { outing: Outing.steering(each(1..=20)) }
  calibration = meter.outing.calibration()
  meter.outing.device.is_connected = false
  for _ in 0..6000 {
    expect meter.read() == :bus_error and meter.outing.shown() == (:hold_still, 100)
  }

  meter.outing.device.is_connected = true
  expect meter.read() is :heading(heading) and heading.confidence == :high
  expect meter.outing.compass.advice() == :steer and meter.outing.calibration() == calibration
}

type Mishap = calm | brush | clasp | knock | disconnection
type Reads = Int where 1 <= it <= 25

test "whatever happens, resets are rationed, and an upset sensor gives no heading" (
  mishaps: List<(Mishap, Reads)>,
) {
  var meter = Meter { outing: Outing.exact(1) }
  for (mishap, reads) in mishaps {
    meter.outing.device.nearby = if mishap is :clasp { clasp } else { no_steel }
    meter.outing.device.acceleration = vec3(0.0, 0.0, if mishap is :knock { 1.0 } else { 0.0 })
    meter.outing.device.is_connected = mishap is not :disconnection
    if mishap is :brush { meter.outing.device.brush_magnet() }
    for read in 1..=reads {
      answer = meter.read()
      expect (meter.outing.compass.advice() == :move_away) == (mishap is :clasp)
      if answer is :heading(_) { expect meter.outing.device.pinned == 0.0 }
      if mishap is :calm | :brush and read >= 20 { expect meter.is_true(answer) }
    }
  }

  expect meter.is_rationed()
}
