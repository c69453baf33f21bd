// A hiker with a compass, for tests that see only what the package's users do.

import bytes { Bytes }
import random
import vectors { vec3 }

import ../compass { Advice, Calibration, Compass, Correction, Field, Heading, NoHeading, Shape }
import ../sensors { Accelerometer, Magnetometer }
import ../simulation { Activity, Attitude, Device, Hiker, Iron, Vector, earth_field }

// The strength is in µT, and the dip in degrees.
pub table Region | strength: F64 | dip: F64 {
  alps           | 48.0          | 63.0
  ecuador        | 29.0          | 20.0
  brazil         | 23.0          | -35.0
  lapland        | 54.0          | 77.0
  tasmania       | 62.0          | -72.0
}

pub const no_steel = vec3(0.0, 0.0, 0.0)

pub data Outing { compass: Compass, device: Device, hiker: Hiker, rng: random.Rng }

// The device's own field is often several times the Earth's.
pub fn Outing.new(seed: Int, region: Region = :alps) -> Outing {
  var rng = random.stream(seed, 2), device = Device(seed)
  device.earth = earth_field(region.strength, region.dip)
  device.iron = any_iron(edit rng, 200.0 * rng.float())
  Outing { compass: Compass(), device, hiker: Hiker(seed), rng }
}

// An outing on which the compass has had three minutes of handling.
pub fn Outing.calibrated(seed: Int, region: Region = :alps) -> Outing {
  var outing = Outing(seed, region)
  outing.spend(180, :handling)
  expect outing.compass.calibration is not none
  outing
}

// The device has no iron, and the compass is resumed from the calibration that's exactly right.
pub fn Outing.exact(seed: Int, region: Region = :alps) -> Outing {
  var outing = Outing(seed, region)
  outing.device.iron = Iron {}
  field = Field { strength: outing.device.earth.length(), vertical: outing.device.earth.z }
  shape = Shape { xx: 1.0, yy: 1.0, zz: 1.0, xy: 0.0, xz: 0.0, yz: 0.0 }
  correction = Correction { offset: outing.device.iron.hard, shape }
  outing.resume_from(Calibration { correction, field })
  outing
}

// An exact outing that has made its quarter turn. It faces 100°, and may be reset again at once.
pub fn Outing.steering(seed: Int, region: Region = :alps) -> Outing {
  var outing = Outing.exact(seed, region)
  _ = outing.sight_at(0.0)
  expect outing.sight_at(100.0).confidence == :high
  outing
}

pub fn Outing.calibration(self) -> Calibration { @compass.calibration else panic("uncalibrated") }

pub fn Outing.shown(self) -> (Advice, Int) { (@compass.advice(), @compass.progress()) }

data Flash { calibration: Calibration }
Flash is Bytes

// Switches the compass off, and on again with the calibration that it stored as bytes.
pub fn Outing.power_cycle(edit self) {
  stored = bytes.encode(Flash { calibration: @calibration() })
  flash = bytes.try_decode<Flash>(stored) else panic("unreadable")
  @resume_from(flash.calibration)
}

fn Outing.resume_from(edit self, saved: Calibration) {
  @compass = Compass.resume(saved) catch _ { panic("implausible") }
}

pub fn any_iron(edit rng: random.Rng, hard_strength: F64) -> Iron {
  scale = any_direction(edit rng) * 0.12
  skew = any_direction(edit rng) * 0.07
  Iron {
    hard: any_direction(edit rng) * hard_strength,
    soft: [
      vec3(1.0 + scale.x, skew.x, skew.y),
      vec3(skew.x, 1.0 + scale.y, skew.z),
      vec3(skew.y, skew.z, 1.0 + scale.z),
    ],
  }
}

pub fn any_direction(edit rng: random.Rng) -> Vector {
  vec3(rng.normal(), rng.normal(), rng.normal()).normalize_or_zero()
}

pub fn Outing.read(edit self) -> Heading? {
  heading = with Magnetometer, Accelerometer = edit @device { @compass.read() } catch e {
    expect e is NoHeading(_)
    return none
  }

  heading
}

// A tenth of a second passes.
pub fn Outing.step(edit self, activity: Activity) -> Heading? {
  @hiker.move(edit @device, activity)
  @read()
}

pub fn Outing.spend(edit self, seconds: Int, activity: Activity) {
  for _ in 0..seconds * 10 { _ = @step(activity) }
}

// Walks for some minutes, and takes the compass out once in each.
pub fn Outing.hike(edit self, minutes: Int) {
  for _ in 0..minutes {
    @spend(10, :handling)
    @spend(50, :walking)
  }
}

// Walks without a stop, with this many g of extra sway from side to side and from front to back.
pub fn Outing.walk_roughly(edit self, seconds: Int, sway: F64) {
  for _ in 0..seconds * 10 {
    @hiker.move(edit @device, :walking)
    @device.acceleration += vec3(@rng.normal(), @rng.normal(), 0.0) * sway
    _ = @read()
  }
}

// Turns about the vertical by some degrees before each read, and keeps the tilt as it is.
pub fn Outing.turn(edit self, reads: Int, degrees: F64 = 6.0) {
  for _ in 0..reads {
    @device.attitude.heading += degrees
    _ = @read()
  }
}

// Looks at the compass as a hiker would to take a bearing, once their footsteps have died away.
pub fn Outing.sight(edit self) -> Heading { @try_sight() else panic("no heading") }

pub fn Outing.sight_at(edit self, heading: F64) -> Heading {
  @device.attitude.heading = heading
  @sight()
}

// There's no heading if a battery that hasn't been learned happens to cancel the horizontal field.
pub fn Outing.try_sight(edit self) -> Heading? {
  @device.attitude = Attitude { heading: @device.attitude.heading }
  @device.acceleration = vec3(0.0, 0.0, 0.0)
  for _ in 0..50 { _ = @read() }
  @read()
}

// The new battery moves the device's own field by this many µT.
pub fn Outing.change_battery(edit self, microtesla: F64) {
  @device.iron.hard += any_direction(edit @rng) * microtesla
}

// How many degrees a heading is from where the device really points.
pub fn Outing.error_of(self, heading: Heading) -> F64 {
  ((F64(heading.degrees) - @device.attitude.heading + 180.0).floor_mod(360.0) - 180.0).abs()
}

// Takes careful sightings all around, level and tilted, with a copy of the compass. Returns the
// worst of their errors, each averaged over a second.
pub fn Outing.worst_sighting(self) -> F64 {
  var worst = 0.0
  for i in 0..12 {
    var other = copy self, sum = 0.0
    other.device.acceleration = vec3(0.0, 0.0, 0.0)
    other.device.attitude = Attitude { heading: F64(i) * 30.0, roll: F64(i % 3 - 1) * 20.0 }
    for _ in 0..10 { sum += other.error_of(other.read() else panic("no heading")) }
    worst = max(worst, sum / 10.0)
  }

  worst
}

// How many of seeds 1 to 200 this is true of. A test that allows a rare outing some extra help also
// counts those that need none, so that they stay rare.
pub fn count_of_200(is_true: fn(Int) -> Bool) -> Int {
  var count = 0
  for seed in 1..=200 { count += Int(is_true(seed)) }
  count
}

// Whether a sighting is high, and all sightings are under 5° out.
pub fn Outing.is_fit_to_steer_by(edit self) -> Bool {
  @try_sight()?.confidence == :high and @worst_sighting() < 5.0
}

// Rarely, the local field was measured so roughly that a new battery's fit finds it over 1.2 µT
// off, even in open country. The old calibration then stays, untrusted, until a walk.
pub fn Outing.walk_if_battery_waits(edit self, old_calibration: Calibration?) {
  if @compass.calibration != old_calibration { return }
  expect (@try_sight()?.confidence else :low) == :low
  @hike(3)
}
