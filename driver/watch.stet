// Compares each corrected reading with the local field, and works out what's disturbing it.
//
// Steel nearby changes the field, but by the same amount however the device is turned. A change in
// the device gives a field that differs with every turn, and that even looks right at some
// headings. So one good reading doesn't end a doubt. Only a field that stays right through a turn
// does.

import ./correction { Field, Scatter }
import ./magnetic { Vector }
import ./tilt { Tilt }

// In µT. This is several times the noise and the error of a good calibration.
const tolerance = 1.2

// A turning device passes a heading where a bad calibration looks right in fewer reads than this.
const calm_reads = 30

// The cosines of the turns that a field has to stay the same through. To be right, 90 degrees will
// do. To stay put takes 150, since a battery's error hardly changes around its peak.
const right_angle = 0.0
const about_turn = -0.866

pub type Finding =
  | clear        // The field has been right through a turn.
  | unconfirmed  // It has been right for a while, but the device hasn't turned.
  | unsettled    // It's wrong, or was a moment ago.
  | stays_put    // It's wrong, and was just as wrong through a turn.

pub type Watch {
  is_in_doubt: Bool = false,

  // How many reads in a row have matched the local field.
  calm: Int where 0 <= it <= calm_reads = calm_reads,

  smoothed: Field? = none,
  run: Run? = none,
}

// A stretch of readings that all had the same field.
type Run {
  fields: Scatter = Scatter(),
  weakest: F64,
  strongest: F64,

  // Turns are measured by how far east, as the device sees it, has swung from where it began.
  first_east: Vector,
  widest_turn_cosine: F64 = 1.0,
}

pub fn Watch.new() -> Watch { Watch {} }

pub fn Watch.observe(edit self, corrected: Vector, tilt: Tilt, local: Field) -> Finding {
  latest = Field { strength: corrected.length(), vertical: corrected.dot(tilt.down) }
  smoothed = smooth(@smoothed else latest, latest)
  @smoothed = smoothed

  // Every movement of the hand shows in the vertical part, so that's judged more leniently.
  east = tilt.down.cross(corrected)
  slack = 1.5 * tilt.shake * east.length()
  is_right = latest.strength.is_near(local.strength, tolerance)
    and smoothed.vertical.is_near(local.vertical, tolerance + slack)

  @calm = if is_right { min(@calm + 1, calm_reads) } else { 0 }
  if is_right and not @is_in_doubt { return :clear }

  @is_in_doubt = true
  var run = match @run {
    some(going) if going.goes_on_with(smoothed, slack) => going
    else => Run.starting_with(smoothed, east)
  }

  run.add(smoothed, tilt, east)
  @run = run

  // The margin is narrower here, so that a field at the edge doesn't go in and out of doubt.
  is_run_right = run.fields.mean().is_near(local, 0.6 * tolerance)
  if is_run_right and is_right and run.widest_turn_cosine < right_angle {
    (@is_in_doubt, @run) = (false, none)
    return :clear
  }

  if not is_run_right and run.widest_turn_cosine < about_turn { return :stays_put }
  if @calm == calm_reads { :unconfirmed } else { :unsettled }
}

fn smooth(last: Field, latest: Field) -> Field {
  Field {
    strength: last.strength + (latest.strength - last.strength) * 0.25,
    vertical: last.vertical + (latest.vertical - last.vertical) * 0.25,
  }
}

fn Run.starting_with(field: Field, east: Vector) -> Run {
  Run { weakest: field.strength, strongest: field.strength, first_east: east.normalize_or_zero() }
}

fn Run.goes_on_with(self, field: Field, slack: F64) -> Bool {
  @strongest - tolerance <= field.strength <= @weakest + tolerance
    and field.vertical.is_near(@fields.mean().vertical, tolerance + slack)
}

fn Run.add(edit self, field: Field, tilt: Tilt, east: Vector) {
  @fields.add(field, tilt)
  @weakest = min(@weakest, field.strength)
  @strongest = max(@strongest, field.strength)
  @widest_turn_cosine = min(@widest_turn_cosine, east.normalize_or_zero().dot(@first_east))
}
