import vectors { vec3 }

import ../simulation { Attitude }

const earth = vec3(25.0, 0.0, 43.0)
const nothing = vec3(0.0, 0.0, 0.0)

// Holds a device at each heading in turn, rocking it by `rock` degrees. `steel` stays put, and
// `battery` turns with it.
fn findings(
  edit watch: Watch,
  headings: [Int],
  steel: Vector = nothing,
  battery: Vector = nothing,
  rock: F64 = 0.0,
) -> List<Finding> {
  local = Field { strength: earth.length(), vertical: earth.z }
  var found = List<Finding>()
  for heading in headings {
    attitude = Attitude { heading: F64(heading), roll: rock * (F64(heading) / 15.0).sin() }
    field = attitude.to_device(earth + steel) + battery
    found.push(
      watch.observe(
        field,
        Tilt { down: attitude.to_device(vec3(0.0, 0.0, 1.0)), shake: 0.0 },
        local,
      )
    )
  }

  found
}

fn phases(take found: List<Finding>) -> List<Finding> {
  found.dedup()
  found
}

fn turn_to(degrees: Int) -> List<Int> { List.filled_by(degrees / 4, i => i * 4) }

test "the local field raises no doubt" {
  var watch = Watch()
  expect findings(edit watch, turn_to(360)).all(finding => finding == :clear)
}

test "steel stays put once the device has turned and tilted" {
  var watch = Watch()
  found = findings(edit watch, turn_to(360), steel: vec3(8.0, 3.0, 0.0), rock: 35.0)
  expect phases(found) == [:unsettled, :stays_put]
}

test "a battery's field along z isn't taken for steel while the device is level" {
  var watch = Watch()
  expect phases(findings(edit watch, turn_to(720), battery: vec3(0.0, 0.0, 10.0))) == [:unsettled]
}

test "a change of dip alone is noticed" {
  var watch = Watch()
  expect findings(edit watch, [0], steel: vec3(18.0, 0.0, -18.0)) == [:unsettled]
}

test "a doubt only ends with a turn" {
  var watch = Watch()
  _ = findings(edit watch, List.filled(5, 0), steel: vec3(8.0, 0.0, 0.0))
  expect phases(findings(edit watch, List.filled(100, 0))) == [:unsettled]
  expect phases(findings(edit watch, turn_to(120))) == [:unsettled, :clear]
}

test "a glitch needs no turn" {
  var watch = Watch()
  expect findings(edit watch, [0, 0], steel: vec3(8.0, 0.0, 0.0)) == [:unsettled, :unsettled]
  expect phases(findings(edit watch, List.filled(5, 0))) == [:unsettled, :clear]
}

test "a battery's field neither stays put nor clears, though it looks right at some headings" {
  var watch = Watch()
  battery = vec3(each(6.0, 15.0, 40.0), 0.0, 0.0)
  found = findings(edit watch, turn_to(720), battery: battery, rock: each(0.0, 35.0))
  expect found.all(finding => finding == :unsettled)
}
