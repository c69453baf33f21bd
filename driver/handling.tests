import random
import vectors { vec3 }

import ../simulation { Attitude, Iron, earth_field }
import ./tilt { Tilt }

// Its own field is four times the Earth's, and it stretches the Earth's by up to a tenth.
const iron = Iron {
  hard: vec3(150.0, -90.0, 100.0),
  soft: [vec3(1.08, 0.04, 0.0), vec3(0.04, 0.93, 0.02), vec3(0.0, 0.02, 0.99)],
}

// Swings the device back and forth for twenty seconds, by these many degrees, in a hand that sways.
fn swing(edit handling: Handling, dip: F64, turn: F64 = 0.0, tip: F64 = 0.0, roll: F64 = 0.0) {
  var rng = random.new(1)
  for tick in 0..200 {
    attitude = Attitude {
      heading: 40.0 + turn * (F64(tick) * 0.07).sin(),
      pitch: tip * (F64(tick) * 0.15).sin(),
      roll: roll * (F64(tick) * 0.19).sin(),
    }

    felt = vec3(rng.normal() * 0.03, rng.normal() * 0.03, 1.0).normalize_or_zero()
    field = iron.distort(attitude.to_device(earth_field(50.0, dip)))
    _ = handling.observe(Sample {
      field,
      tilt: Tilt { down: attitude.to_device(felt), shake: 0.03 },
    })
  }
}

test "a wobble is no movement at all" {
  var handling = Handling()
  swing(edit handling, each(20.0, 63.0, 77.0), turn: 3.0, tip: 3.0, roll: 3.0)
  preferred = each(Movement.all)
  expect handling.is_still() and handling.most_lacking(preferred) == preferred
}

test "the only movement that has been made isn't the one that's lacking" {
  var handling = Handling()
  (made, dip) = (each(Movement.all), each(20.0, 63.0, 77.0))
  match made {
    :turn => swing(edit handling, dip, turn: 120.0)
    :tip => swing(edit handling, dip, tip: 60.0)
    :roll => swing(edit handling, dip, roll: 60.0)
  }

  expect not handling.is_still() and handling.most_lacking(made) != made
}

test "two movements made together lack the third" {
  var handling = Handling()
  (missing, dip) = (each(Movement.all), each(20.0, 63.0, 77.0))
  match missing {
    :turn => swing(edit handling, dip, tip: 45.0, roll: 45.0)
    :tip => swing(edit handling, dip, turn: 120.0, roll: 45.0)
    :roll => swing(edit handling, dip, turn: 120.0, tip: 45.0)
  }

  expect handling.most_lacking(each(Movement.all)) == missing
}

test "standing still forgets nothing, but other movements do" {
  var handling = Handling()
  for _ in 0..10 { swing(edit handling, 63.0, turn: 120.0, tip: 45.0) }
  for _ in 0..10 { swing(edit handling, 63.0) }
  expect handling.is_still() and handling.most_lacking(:tip) == :roll

  swing(edit handling, 63.0, turn: 120.0, roll: 45.0)
  expect handling.most_lacking(:roll) == :tip
}

test "a movement that was never made is lacking, however long ago the others were" {
  var handling = Handling()
  dip = each(20.0, 63.0, 77.0)
  swing(edit handling, dip, tip: 60.0)
  for _ in 0..10 { swing(edit handling, dip, turn: 120.0) }
  expect handling.most_lacking(each(Movement.all)) == :roll
}

test "a turn in a steep field is noticed, at whatever tilt the device was left" {
  var handling = Handling(), attitude = Attitude {}
  (pitch, roll) = (each(0.0, -30.0, 60.0), 6 * each(0..=10))
  for tick in 0..200 {
    attitude.pitch += (pitch - attitude.pitch).clamp(-6.0, 6.0)
    if tick >= 20 {
      attitude.roll += (F64(roll) - attitude.roll).clamp(-6.0, 6.0)
    }

    if tick >= 30 { attitude.heading += 6.0 }
    field = iron.distort(attitude.to_device(earth_field(54.0, 77.0)))
    down = attitude.to_device(vec3(0.0, 0.0, 1.0))
    _ = handling.observe(Sample { field, tilt: Tilt { down, shake: 0.0 } })
  }

  expect not handling.is_still() and handling.most_lacking(:turn) != :turn
}
