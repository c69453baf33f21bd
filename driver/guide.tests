import vectors { vec3 }
import ../simulation { Attitude, earth_field }
import ./tilt { Tilt }

type Doing = lying | handling | walking

// A guide, and a device that keeps swinging while it isn't lying still.
type Rig { guide: Guide = Guide(), swing: F64 = 0.0 }

// Returns the advice after each of some reads.
fn Rig.run(
  edit self,
  reads: Int,
  doing: Doing,
  need: Need = :readings,
  outcome: Outcome = :other_heading,
) -> List<Advice> {
  var given = List<Advice>()
  for _ in 0..reads {
    if doing is not :lying { @swing += 0.2 }
    attitude = Attitude { heading: @swing * 30.0, pitch: 50.0 * @swing.sin() }
    tilt = Tilt {
      down: attitude.to_device(vec3(0.0, 0.0, 1.0)),
      shake: if doing is :walking { 0.15 } else { 0.03 },
    }

    sample = Sample { field: attitude.to_device(earth_field(48.0, 63.0)), tilt }
    taken = if outcome is :overflow { none } else { some(sample) }
    @guide.observe(outcome, need, taken, center: vec3(0.0, 0.0, 0.0))
    given.push(@guide.advice)
  }

  given
}

fn are_movements(given: [Advice]) -> Bool { given.all(advice => advice is :turn | :tip | :roll) }

// How many more reads of handling it takes to be told to walk. The first few show no movement yet.
fn Rig.reads_until_walk(edit self) -> Int {
  var reads = 1
  while @run(1, :handling) != [Advice.walk] { reads += 1 }
  reads
}

// How many more reads of walking it takes to be asked for a movement.
fn Rig.reads_until_movement(edit self) -> Int {
  var reads = 1
  while @run(1, :walking) == [Advice.walk] { reads += 1 }
  expect are_movements([@guide.advice])
  reads
}

// Handles the device until it says to walk, and returns how many reads that walk then takes.
fn Rig.next_walk(edit self) -> Int {
  _ = @reads_until_walk()
  @reads_until_movement()
}

test "after 90 s of handling it says to walk, for 10 s in all, and then starts again" {
  var rig = Rig {}
  for _ in 0..2 {
    expect 900 <= rig.reads_until_walk() <= 910
    given =
      rig.run(60, :walking) + rig.run(2000, each(Doing.lying, :handling)) + rig.run(39, :walking)
    expect given.all(advice => advice == :walk)
    expect are_movements(rig.run(1, :walking) + rig.run(29, :lying, :nothing))
    expect rig.run(1, :lying, :nothing) == [Advice.hold_still]
  }
}

test "each time that 90 s of handling fail again, the walk is 70 s" {
  var rig = Rig {}
  expect rig.next_walk() == 100
  for _ in 0..3 {
    expect 900 <= rig.reads_until_walk() <= 910
    expect rig.reads_until_movement() == 700
  }
}

test "standing counts the longer walk back down, as far as its start" {
  var rig = Rig {}
  _ = rig.next_walk()
  _ = rig.reads_until_walk()
  (stop, left) = each((1, 301), (150, 450), (400, 700), (2000, 700))
  given = rig.run(400, :walking) + rig.run(stop, each(Doing.lying, :handling))
  expect given.all(advice => advice == :walk) and rig.reads_until_movement() == left
}

test "a read with no sample counts the longer walk neither up nor down" {
  var rig = Rig {}
  _ = rig.next_walk()
  _ = rig.reads_until_walk()
  _ = rig.run(400, :walking) + rig.run(50, :walking, outcome: :overflow)
  expect rig.reads_until_movement() == 300
}

test "once nothing is lacking, the longer walk ends, and the next is 10 s again" {
  var rig = Rig {}
  _ = rig.next_walk()
  if each(false, true) {
    _ = rig.reads_until_walk()
    _ = rig.run(400, :walking)
  } else {
    _ = rig.run(29, :walking)  // The movement has to stand for these.
  }

  (outcome, advice) = each(
    (Outcome.high_heading, Advice.steer),
    (Outcome.steep_heading, Advice.best_here),
    (Outcome.other_heading, Advice.hold_still),
    (Outcome.no_heading, Advice.hold_still),
  )
  expect rig.run(1, :walking, :nothing, outcome) == [advice]
  expect rig.next_walk() == 100 and rig.next_walk() == 700
}

test "no other advice makes the next walk short again" {
  var rig = Rig {}
  _ = rig.next_walk()
  (need, outcome) = each(
    (Need.readings, Outcome.overflow),
    (Need.walk, Outcome.other_heading),
    (Need.quarter_turn, Outcome.other_heading),
  )
  _ = rig.run(50, :handling, need, outcome)
  expect rig.next_walk() == 700
}

test "a walk for nearby steel doesn't count as the short one" {
  var rig = Rig {}
  _ = rig.run(500, :handling) + rig.run(200, :walking, :walk)
  expect rig.next_walk() == 100
}

test "lying still and walking neither count toward the 90 s, nor restart them" {
  var rig = Rig {}
  expect are_movements(rig.run(500, :handling) + rig.run(3000, each(Doing.lying, :walking)))
  expect 370 <= rig.reads_until_walk() <= 410
}

test "a read with no heading doesn't restart the 90 s, whatever it advises" {
  var rig = Rig {}
  _ = rig.run(500, :handling)
  (need, outcome) = each(
    (Need.readings, Outcome.overflow),
    (Need.nothing, Outcome.no_heading),
    (Need.walk, Outcome.no_heading),
  )
  expect not are_movements(rig.run(1, :handling, need, outcome))
  expect 400 <= rig.reads_until_walk() <= 410
}

test "handling counts toward the 90 s even while the field is vertical" {
  var rig = Rig {}
  expect rig.run(910, :handling, outcome: :no_heading).last() == :walk
}

test "a heading with any advice but a movement restarts the 90 s" {
  var rig = Rig {}
  _ = rig.run(800, :handling)
  (need, outcome) = each(
    (Need.nothing, Outcome.high_heading),
    (Need.nothing, Outcome.steep_heading),
    (Need.nothing, Outcome.other_heading),
    (Need.walk, Outcome.other_heading),
  )
  _ = rig.run(1, :handling, need, outcome)
  expect rig.reads_until_walk() == 901
}

test "the walk goes on through an overflow, and ends once no movement is needed" {
  var rig = Rig {}
  _ = rig.reads_until_walk()
  expect rig.run(1, :walking, outcome: :overflow) == [Advice.move_away]
  expect rig.run(1, :walking, :quarter_turn) == [Advice.walk]
  expect rig.run(1, :walking, :nothing) == [Advice.hold_still]
  expect rig.reads_until_walk() == 901
}

test "a movement stands for 30 reads before a quarter turn or hold_still replaces it" {
  var rig = Rig {}
  _ = rig.run(100, :handling)
  expect rig.run(1, :handling, :walk) == [Advice.walk]
  expect rig.run(1, :handling) == [Advice.roll]
  expect rig.run(30, :handling, :quarter_turn) == List.filled(29, Advice.roll) + [Advice.turn]
  expect rig.run(30, :handling, :nothing) == List.filled(29, Advice.turn) + [Advice.hold_still]
}

test "no other advice waits for a movement, and a movement doesn't wait for hold_still" {
  var rig = Rig {}
  expect rig.run(1, :handling) == [Advice.turn]
  (need, outcome, advice) = each(
    (Need.nothing, Outcome.high_heading, Advice.steer),
    (Need.nothing, Outcome.steep_heading, Advice.best_here),
    (Need.nothing, Outcome.overflow, Advice.move_away),
    (Need.walk, Outcome.other_heading, Advice.walk),
  )
  expect rig.run(1, :handling, need, outcome) == [advice]
  expect rig.run(1, :handling, :nothing) == [Advice.hold_still]
  expect are_movements(rig.run(1, :handling))
}

test "a turn that shows nothing gives way to a tilt, unless it's the quarter turn" {
  var rig = Rig {}
  expect rig.run(200, :lying, :quarter_turn).all(advice => advice == :turn)

  rig = Rig {}
  expect rig.run(300, :lying) == List.filled(100, Advice.turn) + List.filled(200, Advice.tip)
}
