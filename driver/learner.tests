import random
import vectors { vec3 }

import ../simulation { earth_field }
import ./samples { any_sample, each_steel_of, earth, local, steel_adding }

const battery = vec3(12.0, -9.0, 5.0)

// This was right before the battery was changed.
const outdated = Calibration { correction: no_correction, field: local }

// Returns a learner that has just put a fit of the new battery on trial.
fn learner_with_candidate(edit rng: random.Rng) -> Learner {
  var learner = Learner()
  while learner.trial is none {
    expect learner.observe(any_sample(edit rng, earth, battery), outdated) is none
  }

  learner
}

// Returns the first calibration that's adopted in two minutes.
fn next_adopted(
  edit learner: Learner,
  edit rng: random.Rng,
  world: Vector,
  shake: F64 = 0.0,
) -> Calibration? {
  for _ in 0..1200 {
    adopted = learner.observe(any_sample(edit rng, world, battery, shake), outdated)
    if adopted is not none { return adopted }
  }

  none
}

test "a battery is learned without a walk, and leaves the local field as it was" (seed: u8) {
  var rng = random.new(seed), learner = learner_with_candidate(edit rng)
  adopted = next_adopted(edit learner, edit rng, earth) else panic("nothing was adopted")
  expect (adopted.correction.offset - battery).length() < 0.1
  expect adopted.field.is_near(outdated.field, 0.1)
}

test "steel that's reached during a trial doesn't become the local field, without a walk" (
  seed: u8,
) {
  var rng = random.new(seed), learner = learner_with_candidate(edit rng)

  // It changes only the dip, so the candidate still finds the strength that it was fitted to.
  beside_steel = earth_field(50.0, each(40.0, -60.0))
  expect next_adopted(edit learner, edit rng, beside_steel) is none

  walked = next_adopted(edit learner, edit rng, beside_steel, shake: 0.15)
  expect walked is some(adopted) and adopted.field.vertical.is_near(beside_steel.z, 0.1)
}

test "a trial that's waiting for a walk gives way once the steel is left behind" (seed: u8) {
  var rng = random.new(seed), learner = Learner()
  expect next_adopted(edit learner, edit rng, earth_field(50.0, 40.0)) is none
  expect learner.trial is some(waiting) and waiting.needs_walk

  adopted = next_adopted(edit learner, edit rng, earth) else panic("nothing was adopted")
  expect (adopted.correction.offset - battery).length() < 1.0
  expect adopted.field.is_near(outdated.field, 1.0)
}

test "a battery's fit that was waiting is tried again once the steel is left behind" (seed: u8) {
  var rng = random.new(seed), learner = Learner()
  expect next_adopted(edit learner, edit rng, earth * 1.1) is none
  waiting = learner.trial?.candidate else panic("no trial")

  // It wins if the field is the local one again, and has to wait again if that's other steel.
  (world, is_adopted) = each((earth, true), (earth * 0.96, false))
  adopted = next_adopted(edit learner, edit rng, world)
  expect adopted?.correction == if is_adopted { some(waiting) } else { none }
  expect learner.has_waiting_winner() == not is_adopted
}

// In tenths of a µT. The watch notices 1.2 µT, and a rough correction can hide some more.
type Noticeable = Int where 20 <= it <= 60
type Slight = Int where 0 <= it <= 10

test "steel that's noticed is never blamed on the device, or made the local field by handling" (
  seed: u8,
  steel: Noticeable,
  roughness: Slight,
) {
  // The steel changes the strength or the vertical part, and the correction could be refined.
  world = earth + each_steel_of(F64(steel) * 0.1)
  hard_iron = battery.normalize_or_zero() * (F64(roughness) * 0.1)

  var rng = random.new(seed), learner = Learner(), current = outdated
  for _ in 0..300 {
    current = learner.observe(any_sample(edit rng, world, hard_iron), current) else current
    expect current.field == outdated.field and not learner.has_explanation(current.field)
  }
}

test "a new battery waits for a walk if, and only if, it finds the field over 1.2 µT off" {
  (microtesla, has_to_wait) = each((1.1, false), (1.3, true), (2.9, true))
  world = earth + each_steel_of(microtesla)
  var rng = random.new(each(0..8)), learner = Learner()
  expect (next_adopted(edit learner, edit rng, world) is none) == has_to_wait
  expect learner.has_waiting_winner() == has_to_wait
  if has_to_wait {
    expect next_adopted(edit learner, edit rng, world, shake: 0.15) is not none
  }
}

// In tenths of a µT: how far the field's strength and vertical part are from the Earth's, and how
// much the device's own field has changed since the stretch before.
type Drift = Int where -30 <= it <= 30
type IronChange = Int where 0 <= it <= 50
type Stretches = List<(Drift, Drift, IronChange)> where 2 <= it.size <= 6

test "without a walk, the fits that follow a new battery move the local field by 1.2 µT in all" (
  seed: u8,
  stretches: Stretches,
) {
  var rng = random.new(seed), learner = Learner(), current = outdated, hard_iron = battery
  for (strength, vertical, iron_change) in stretches {
    world = earth + steel_adding(F64(strength) * 0.1, F64(vertical) * 0.1)
    hard_iron.x += F64(iron_change) * 0.1
    for _ in 0..300 {
      current = learner.observe(any_sample(edit rng, world, hard_iron), current) else current
      expect current.field.is_near(outdated.field, 1.2)
    }
  }
}

test "a minute's walk after a new battery lets a refinement move the local field by 3 µT again" {
  var rng = random.new(each(0..8)), learner = Learner()
  var current = next_adopted(edit learner, edit rng, earth) else panic("nothing was adopted")
  (steps, is_moved) = each((599, false), (600, true))
  for _ in 0..steps {
    expect learner.observe(any_sample(edit rng, earth, battery, shake: 0.15), current) is none
  }

  // This field is 2 µT from the one before the battery, but too near the local one to be noticed.
  current.field.strength += 1.0
  hard_iron = battery + vec3(1.0, 0.0, 0.0)
  for _ in 0..1200 {
    sample = any_sample(edit rng, earth + steel_adding(2.0), hard_iron)
    current = learner.observe(sample, current) else current
  }

  expect current.field.strength.is_near(if is_moved { 52.0 } else { 51.0 }, 0.1)
}
