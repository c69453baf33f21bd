import ../simulation { Attitude }
import ./samples { earth }

test "a full turn only spreads the field widely if the device tilts too" {
  (rock, is_wide) = each((0.0, false), (35.0, true))
  var spread = Spread()
  for heading in 0..360 by 4 {
    attitude = Attitude { heading: F64(heading), roll: rock * (F64(heading) / 15.0).sin() }
    spread.add(attitude.to_device(earth))
  }

  expect spread.is_wide == is_wide
}
