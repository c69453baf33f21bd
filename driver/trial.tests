import random
import vectors { vec3 }

import ../simulation { Attitude, earth_field }
import ./correction { no_correction }
import ./magnetic { Vector }
import ./samples { any_sample, earth }
import ./tilt { Tilt }

fn off_by(microtesla: F64) -> Correction {
  Correction { ..no_correction, offset: vec3(microtesla, 0.0, 0.0) }
}

fn trial_of(
  candidate: Correction,
  rival: Correction,
  directions: Int = 30,
  local: Field? = none,
) -> Trial? {
  var rng = random.new(1), readings = Table()
  while readings.size() < directions { readings.offer(any_sample(edit rng)) }
  Trial.start(readings, candidate, Rival { correction: rival, local })
}

fn verdict_of(candidate: Correction, rival: Correction, world: Vector = earth) -> Verdict {
  var rng = random.new(2), trial = trial_of(candidate, rival) else panic("no trial")
  loop {
    verdict = trial.observe(any_sample(edit rng, world))
    if verdict is :adopt { expect trial.held_back.size() == 16 }
    if verdict is not :undecided { return verdict }
  }
}

test "a trial needs 16 directions, as the candidate sees them" {
  expect trial_of(no_correction, off_by(5.0), directions: 15) is none
  expect trial_of(no_correction, off_by(5.0), directions: 16) is not none
  expect trial_of(off_by(300.0), off_by(5.0), directions: 96) is none
}

test "only a candidate that's good, and clearly better, is adopted" {
  expect verdict_of(no_correction, off_by(1.0)) == :adopt
  expect verdict_of(no_correction, off_by(0.1)) == :keep
  expect verdict_of(no_correction, no_correction) == :keep
  expect verdict_of(off_by(0.5), no_correction) == :keep
  expect verdict_of(off_by(2.0), off_by(30.0)) == :reject
}

test "a rival that the table showed to be out isn't kept, though a ring of readings hides that" {
  shallow = earth_field(50.0, 10.0)
  (microtesla, expected) = each((0.1, Verdict.keep), (0.4, :keep), (1.0, :reject), (20.0, :reject))
  rival = Correction { ..no_correction, offset: vec3(0.0, 0.0, microtesla) }
  var trial = trial_of(no_correction, rival) else panic("no trial")
  var verdict = Verdict.undecided, attitude = Attitude {}
  while verdict is :undecided {
    attitude.heading += 6.0
    level = Tilt { down: vec3(0.0, 0.0, 1.0), shake: 0.0 }
    verdict = trial.observe(Sample { field: attitude.to_device(shallow), tilt: level })
  }

  expect verdict == expected
}

test "a candidate is rejected if the field changes under it" {
  expect verdict_of(no_correction, off_by(5.0), world: earth * 1.1) == :reject
  expect verdict_of(no_correction, off_by(5.0), world: earth * each(0.94, 1.06)) == :reject
  expect verdict_of(no_correction, off_by(5.0), world: earth * each(0.96, 1.04)) == :adopt
}

test "holding still decides nothing" {
  var rng = random.new(3), trial = trial_of(no_correction, off_by(5.0)) else panic("no trial")
  sample = any_sample(edit rng)
  for _ in 0..100 { expect trial.observe(sample) == :undecided }
}

test "lingering in one direction doesn't drown out the others" {
  // This candidate is too far out to win, except on many readings that are all alike.
  var rng = random.new(2), trial = trial_of(off_by(1.5), off_by(30.0)) else panic("no trial")
  resting = any_sample(edit rng)
  for _ in 0..1000 { expect trial.observe(resting) == :undecided }

  var verdict = Verdict.undecided
  while verdict is :undecided { verdict = trial.observe(any_sample(edit rng)) }
  expect verdict == :reject
}

test "a trial scores the first reading from each direction, and no other" (seed: u8) {
  var rng = random.new(seed), trial = trial_of(off_by(1.0), off_by(5.0)) else panic("no trial")
  var seen = Set<Int>(), candidate_scatter = Scatter(), rival_scatter = Scatter()
  for _ in 0..100 {
    sample = any_sample(edit rng)
    _ = trial.observe(sample)
    direction = direction_of(off_by(1.0).apply(sample.field))
    if seen.has(direction) { continue }
    seen.add(direction)
    candidate_scatter.add(off_by(1.0).field_of(sample), sample.tilt)
    rival_scatter.add(off_by(5.0).field_of(sample), sample.tilt)
  }

  expect trial.held_back.size() == seen.size
  expect trial.candidate_scatter == candidate_scatter and trial.rival_scatter == rival_scatter
}

test "a candidate that finds an unfamiliar field waits for a minute's walk" {
  local = Field { strength: 40.0, vertical: 30.0 }
  var rng = random.new(4)
  var trial = trial_of(no_correction, off_by(5.0), local: local) else panic("no trial")
  for _ in 0..1000 { expect trial.observe(any_sample(edit rng)) == :undecided }

  var shaken = any_sample(edit rng)
  shaken.tilt.shake = 0.15
  for _ in 1..600 { expect trial.observe(shaken) == :undecided }
  expect trial.observe(shaken) == :adopt
}

test "a rival that was far out in the table isn't being refined, however well it does later" {
  (microtesla, is_refinement) = each((1.0, true), (5.0, false))
  var rng = random.new(2)
  var trial = trial_of(no_correction, off_by(microtesla)) else panic("no trial")

  // On a single reading, any correction has no error at all.
  _ = trial.observe(any_sample(edit rng))
  expect trial.is_refinement() == is_refinement
}

test "steel is only clear from a trial if the rival finds the field over 2.4 µT off" {
  var rng = random.new(2), trial = trial_of(no_correction, off_by(0.1)) else panic("no trial")
  while trial.held_back.size() < 16 { _ = trial.observe(any_sample(edit rng)) }

  (microtesla, is_clear) = each((2.3, false), (2.5, true))
  local = Field { strength: 50.0, vertical: earth.z + microtesla }
  expect trial.is_beside_steel(local) and trial.is_clearly_beside_steel(local) == is_clear
}
