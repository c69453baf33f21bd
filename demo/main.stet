// A morning's hike with a simulated compass. It prints one sighting after each event.
import vectors { vec3 }

import compass { Compass, Heading }
import compass/sensors { Accelerometer, Magnetometer }
import compass/simulation { Activity, Attitude, Device, Hiker }

type Hike { compass: Compass, device: Device, hiker: Hiker }

// On real hardware, your own providers of the two ports take the place of the device.
fn Hike.read(edit self) -> Heading {
  with Magnetometer, Accelerometer = edit @device { @compass.read() }
}

// Returns whether the compass blamed something on the device.
fn Hike.spend(edit self, seconds: Int, activity: Activity) -> Bool {
  var was_on_device = false
  for _ in 0..seconds * 10 {
    @hiker.move(edit @device, activity)
    heading = @read() catch compass.NoHeading(_) { continue }
    if heading.disturbance is :on_device { was_on_device = true }
  }

  was_on_device
}

fn Hike.advice(self) -> Text {
  progress = "{@compass.progress()}%".pad_start(4)
  "{@compass.advice().name.pad_end(11)}{progress}  "
}

// The hiker faces a peak that's at 70 degrees, holds still, and looks at the compass.
fn Hike.sight(edit self, event: Str) {
  @device.attitude = Attitude { heading: 70.0, pitch: 10.0, roll: -8.0 }
  @device.acceleration = vec3(0.0, 0.0, 0.0)
  for _ in 0..50 {
    _ = @read() catch compass.NoHeading(_) { continue }
  }

  label = event.pad_end(26)
  heading = @read() catch compass.NoHeading(why) {
    Console.print("{label}{@advice()}no heading: {why}")
    return
  }

  degrees = "{heading.degrees}".pad_start(3)
  confidence = heading.confidence.name.pad_end(14)
  disturbance = heading.disturbance.name.pad_end(13)
  flag = if heading.is_flagged { " flagged" } else { "" }
  Console.print(
    "{label}{@advice()}{degrees}°  {confidence}{disturbance}{heading.strength.to_fixed(0)} µT{flag}"
  )
}

fn main() {
  var hike = Hike { compass: Compass(), device: Device(1), hiker: Hiker(1) }
  hike.device.iron.hard = vec3(35.0, 48.0, -20.0)
  hike.device.iron.soft = [vec3(1.08, 0.04, 0.0), vec3(0.04, 0.93, 0.02), vec3(0.0, 0.02, 0.99)]

  Console.print("The peak is at 70°.       advice                 confidence    disturbance")
  hike.sight("Out of the box")
  _ = hike.spend(60, :handling)
  hike.sight("A minute of handling")

  hike.device.nearby = vec3(4.0, 16.0, 9.0)
  _ = hike.spend(30, :handling)
  hike.sight("Beside a steel railing")
  hike.device.nearby = vec3(0.0, 0.0, 0.0)
  _ = hike.spend(30, :walking)
  hike.sight("Further down the trail")

  hike.device.nearby = vec3(3000.0, 0.0, 0.0)
  hike.sight("Against a magnetic clasp")
  hike.device.nearby = vec3(0.0, 0.0, 0.0)
  hike.sight("Away from the clasp")
  _ = hike.spend(10, :sighting)
  hike.sight("After a look around")

  hike.device.iron.hard += vec3(-14.0, 9.0, 12.0)
  hike.sight("A new battery")
  if hike.spend(60, :handling) {
    Console.print("  (It turns with the device, so it's relearned.)")
  }

  hike.sight("Another minute")
}
