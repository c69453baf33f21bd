import vectors { vec3 }

import ../simulation { Attitude }
import ./samples { each_steel_of, earth, local, steel_adding }

const nothing = vec3(0.0, 0.0, 0.0)

// Holds a device at each heading in turn, rocking it by `rock` degrees. `steel` stays put, and
// `battery` turns with it.
fn findings(
  edit watch: Watch,
  headings: [Int],
  steel: Vector = nothing,
  battery: Vector = nothing,
  rock: F64 = 0.0,
  shake: F64 = 0.0,
) -> List<Finding> {
  var found = List<Finding>()
  for heading in headings {
    attitude = Attitude { heading: F64(heading), roll: rock * (F64(heading) / 15.0).sin() }
    field = attitude.to_device(earth + steel) + battery
    found.push(
      watch.observe(field, Tilt { down: attitude.to_device(vec3(0.0, 0.0, 1.0)), shake }, local)
    )
  }

  found
}

fn phases(take found: List<Finding>) -> List<Finding> {
  found.dedup()
  found
}

fn turn_to(degrees: Int) -> List<Int> { List.filled_by(degrees / 4, i => i * 4) }

test "the local field raises no doubt" {
  var watch = Watch()
  expect findings(edit watch, turn_to(360)).all(finding => finding == :clear)
}

test "steel stays put once the device has turned and tilted" {
  var watch = Watch()
  found = findings(edit watch, turn_to(360), steel: vec3(8.0, 3.0, 0.0), rock: 35.0)
  expect phases(found) == [:unsettled, :stays_put]
}

test "a battery's field along z isn't taken for steel while the device is level" {
  var watch = Watch()
  expect phases(findings(edit watch, turn_to(720), battery: vec3(0.0, 0.0, 10.0))) == [:unsettled]
}

test "a change of dip alone is noticed" {
  var watch = Watch()
  expect findings(edit watch, [0], steel: steel_adding(0.0, vertical: -18.0)) == [:unsettled]
}

test "a doubt only ends with a turn" {
  var watch = Watch()
  _ = findings(edit watch, List.filled(5, 0), steel: vec3(8.0, 0.0, 0.0))
  expect phases(findings(edit watch, List.filled(100, 0))) == [:unsettled]
  expect phases(findings(edit watch, turn_to(120))) == [:unsettled, :clear]
}

test "a glitch needs no turn" {
  var watch = Watch()
  expect findings(edit watch, [0, 0], steel: vec3(8.0, 0.0, 0.0)) == [:unsettled, :unsettled]
  expect phases(findings(edit watch, List.filled(5, 0))) == [:unsettled, :clear]
}

test "a battery's field neither stays put nor clears, though it looks right at some headings" {
  var watch = Watch()
  battery = vec3(each(6.0, 15.0, 40.0), 0.0, 0.0)
  found = findings(edit watch, turn_to(720), battery: battery, rock: each(0.0, 35.0))
  expect found.all(finding => finding == :unsettled)
}

test "a field is wrong once its strength or its vertical part is 1.2 µT out" {
  var watch = Watch()
  (microtesla, expected) = each((1.15, Finding.clear), (1.25, :unsettled))
  expect phases(findings(edit watch, turn_to(360), steel: each_steel_of(microtesla))) == [expected]
}

test "steel is only said to stay put if it changes the field by 2.4 µT" {
  var watch = Watch()
  (microtesla, is_named) = each((2.3, false), (2.5, true))
  found = findings(edit watch, turn_to(360), steel: each_steel_of(microtesla), rock: 35.0)
  expect found.has(:stays_put) == is_named
}

test "half a second of a wrong field raises a doubt that lasts" {
  var watch = Watch()
  (reads, expected) = each((4, Finding.clear), (5, :unsettled))
  _ = findings(edit watch, List.filled(reads, 0), steel: vec3(8.0, 0.0, 0.0))
  expect findings(edit watch, List.filled(100, 0)).last() == expected
}

test "less than a quarter turn doesn't end a doubt" {
  var watch = Watch.in_doubt()
  (degrees, expected) =
    each((85, Finding.unsettled), (-85, :unsettled), (95, :clear), (-95, :clear))
  found = findings(edit watch, List.filled(20, 0) + List.filled(50, degrees))
  expect found.last() == expected
}

test "one wrong read starts the quarter turn again, and an overflow is one" {
  var watch = Watch.in_doubt()
  _ = findings(edit watch, List.filled(20, 0) + List.filled(20, 60))
  if each(false, true) {
    watch.observe_overflow()
  } else {
    _ = findings(edit watch, [60], steel: steel_adding(each(1.3, -1.3, 8.0)))
  }

  expect phases(findings(edit watch, List.filled(20, 60) + List.filled(50, 145))) == [:unsettled]
  expect findings(edit watch, List.filled(50, 155)).last() == :clear
}

// In the next two, the field changes too little to start a new run by itself.
test "a turn from before a doubt doesn't end it" {
  var watch = Watch()
  expect phases(findings(edit watch, turn_to(180), steel: steel_adding(0.8))) == [:clear]
  _ = findings(edit watch, List.filled(5, 180), steel: steel_adding(1.5))
  expect phases(findings(edit watch, List.filled(100, 180), steel: steel_adding(0.8)))
    == [:unsettled]
}

test "a turn in the wrong field doesn't end a doubt" {
  var watch = Watch()
  _ = findings(edit watch, turn_to(360), steel: steel_adding(1.6))
  waiting = List.filled(each(20, 1000), 0)
  expect phases(findings(edit watch, waiting, steel: steel_adding(1.0))) == [:unsettled]
}

// How many µT steel adds to the strength. The first two pass for the local field.
table Steel | strength: F64 {
  absent    | 0.0
  faint     | 1.0
  weak      | 1.6
  strong    | 8.0
}

type Motion = wait | turn_left | turn_right
type Stretches = List<(Steel, Motion, u8)> where it.size <= 12

test "a doubt lasts until the device has turned in the right field, whatever came before" (
  stretches: Stretches,
) {
  // These are the furthest headings since the field was last wrong.
  var watch = Watch.in_doubt(), heading = 0, leftmost = 0, rightmost = 0
  for (steel, motion, more_reads) in stretches {
    for _ in 0..10 + Int(more_reads) {
      heading += 4 * (Int(motion is :turn_right) - Int(motion is :turn_left))
      (leftmost, rightmost) = (min(leftmost, heading), max(rightmost, heading))

      // The smoothed heading lags a few degrees behind.
      found = findings(edit watch, [heading], steel: steel_adding(steel.strength))
      if found == [:clear] { expect rightmost - leftmost >= 84 }
    }

    if steel is :weak | :strong { (leftmost, rightmost) = (heading, heading) }
  }
}

test "a walk moves the local field if it has turned and tilted, and the field differs by 0.6 µT" {
  var watch = Watch()
  (microtesla, rock, shake, is_moved) = each(
    (0.7, 35.0, 0.085, true),
    (0.5, 35.0, 0.085, false),
    (10.0, 35.0, 0.085, true),
    (10.0, 0.0, 0.085, false),
    (10.0, 35.0, 0.075, false),
    (21.0, 35.0, 0.085, false),  // This is too strong to be the Earth's.
  )

  _ = findings(
    edit watch,
    turn_to(4 * 650),
    steel: steel_adding(microtesla),
    rock: rock,
    shake: shake,
  )
  moved = watch.new_local_field(local)
  expect (moved is not none) == is_moved
  if moved is some(field) {
    expect field.strength.is_near(local.strength + microtesla, 0.01)
  }
}

// A shake of 0.15 g is that of ordinary footsteps.
test "a walk with no stops moves the vertical part if it differs by some 7% of the strength" {
  var watch = Watch()
  (share, is_moved) = each((0.06, false), (0.08, true))
  steel = steel_adding(0.0, vertical: each(share, -share) * local.strength)
  _ = findings(edit watch, turn_to(4 * 650), steel: steel, rock: 35.0, shake: 0.15)
  expect (watch.new_local_field(local) is not none) == is_moved
}

test "a journey's field only ends a doubt if the device has turned in it" {
  var watch = Watch()
  (degrees, is_in_doubt) = each((60, true), (120, false))
  _ = findings(edit watch, List.filled(30, 0) + turn_to(degrees), steel: steel_adding(8.0))
  expect watch.renewed(battery_turn: none).is_in_doubt == is_in_doubt
}
