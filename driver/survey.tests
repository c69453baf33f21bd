import random
import vectors { vec3 }

import ../simulation { earth_field }

const local = Field { strength: 48.0, vertical: 43.0 }

fn steeper_by(microtesla: F64) -> Field { Field { ..local, vertical: local.vertical + microtesla } }

fn shaken_by(shake: F64) -> Tilt { Tilt { down: vec3(0.0, 0.0, 1.0), shake } }

fn Survey.walk_in(edit self, field: Field, reads: Int) {
  for _ in 0..reads { @add(field, shaken_by(0.15)) }
}

fn Survey.stand_in(edit self, field: Field, reads: Int) {
  for _ in 0..reads { @add(field, shaken_by(0.01)) }
}

test "a stop has no part in the field, before the walk or during it" {
  var survey = Survey()
  for _ in 0..3 {
    survey.stand_in(steeper_by(-5.0), 100)
    survey.walk_in(local, 300)
  }

  expect survey.walk.is_long() and survey.field().is_near(local, 0.001)
}

test "footsteps beside steel only count for as much as standing has left of them" {
  var survey = Survey()
  survey.walk_in(steeper_by(-2.0), 500)
  (stop, share) = each((500, 0.0), (440, 0.1), (200, 0.5))
  survey.stand_in(local, stop)
  while not survey.walk.is_long() { survey.walk_in(local, 1) }
  expect survey.field().is_near(steeper_by(-2.0 * share), 0.1)
}

test "what sway takes from the vertical part is put back" {
  (earth, sway) = (earth_field(50.0, each(-72.0, 20.0, 63.0, 77.0)), each(0.06, 0.17))
  var rng = random.new(1), survey = Survey()
  for _ in 0..600 {
    down = vec3(rng.normal() * sway, rng.normal() * sway, 1.0).normalize_or_zero()
    survey.add(Field { strength: 50.0, vertical: earth.dot(down) }, Tilt { down, shake: 0.15 })
  }

  expect survey.field().vertical.is_near(earth.z, 0.4)
}

test "a difference that footsteps could hide only counts if a stop found the same" {
  (walked, stopped, is_ruled_out) = each(
    (2.0, 2.0, true),
    (-2.0, -2.0, true),
    (0.0, -2.0, false),
    (-2.0, 0.0, false),
    (-1.0, -2.0, false),
    (-4.0, 0.0, true),
  )

  var survey = Survey(), steadier = Scatter()
  steadier.add(steeper_by(stopped), shaken_by(0.01))
  survey.walk_in(steeper_by(walked), 600)
  expect survey.rules_out(local, steadier) == is_ruled_out
}
