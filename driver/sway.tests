import vectors { vec3 }

import ../simulation { Attitude, earth_field }

// Returns the sway after ten seconds of rocking the nose by `rock` degrees, and pushing the device
// east and west by `push` g.
fn sway_after(rock: F64, push: F64) -> F64 {
  var meter = SwayMeter(), sway = 0.0
  for tick in 0..100 {
    wave = (F64(tick) * 0.6).sin()
    attitude = Attitude { pitch: rock * wave }
    down = attitude.to_device(vec3(0.0, push * wave, 1.0).normalize_or_zero())
    sway = meter.measure(attitude.to_device(earth_field(50.0, 60.0)), down)
  }

  sway
}

test "a push is measured at about its root mean square" {
  push = each(0.0, 0.03, 0.2)
  expect sway_after(rock: 0.0, push: push).is_near(push * 0.707, push * 0.15 + 1e-9)
}

test "tilting isn't sway" { expect sway_after(rock: each(5.0, 60.0), push: 0.0) < 1e-9 }
