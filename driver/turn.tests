import vectors { vec3 }

import ../simulation { Attitude, earth_field }

fn Turn.hold(edit self, attitude: Attitude, reads: Int = 30) {
  tilt = Tilt { down: attitude.to_device(vec3(0.0, 0.0, 1.0)), shake: 0.0 }
  for _ in 0..reads { @observe(attitude.to_device(earth_field(48.0, 63.0)), tilt) }
}

test "a quarter turn is done at 90°, at any tilt" {
  start = Attitude { heading: 200.0, pitch: each(0.0, -75.0), roll: each(0.0, 90.0, 180.0) }
  degrees = each(45.0, -85.0, 95.0, -95.0)
  var turn = Turn()
  turn.hold(start)
  turn.hold(Attitude { ..start, heading: start.heading + degrees })
  expect turn.is_done == (degrees.abs() > 90.0) and turn.share().is_near(degrees.abs() / 90.0, 0.01)
}

test "going over the vertical is no turn, even between two reads" {
  heading = F64(each(0..12)) * 30.0
  var turn = Turn()
  turn.hold(Attitude { heading, pitch: each(0.0, 60.0) })
  turn.hold(Attitude { heading, pitch: each(120.0, 180.0) })
  expect not turn.is_done and turn.share() < 0.01
}

test "a turn doesn't begin while the nose is within 10° of the vertical" {
  (pitch, has_begun) = each((79.0, true), (81.0, false), (-81.0, false))
  var turn = Turn()
  turn.hold(Attitude { pitch })
  expect turn.has_begun() == has_begun
}
