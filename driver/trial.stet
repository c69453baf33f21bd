// Decides whether a fitted correction may replace the one in use.
//
// The two are compared on readings that arrive after the fit. Those are held back in time as well
// as from the fit, so a passing disturbance that happened to look like an ellipsoid won't win.

import ./correction { Correction, Field, Scatter }
import ./directions { Direction, DirectionSet, Sample, Table, direction_of }
import ./ellipsoid { scatter_of }
import ./survey { Survey }
import ./turn { Turn }
import ./watch

// Of the 96 directions, a candidate has to be fitted to this many, and then tried on this many.
pub const min_fitted_directions = 16
pub const min_held_back_directions = 16

// In µT. The right correction leaves about 0.25, from noise.
pub const max_error = 0.45

// A candidate has to win by this much, in µT, so that noise alone doesn't change the calibration.
pub const min_gain = 0.12

// A field that moves by more than this share of its strength is no longer the same field.
const field_tolerance = 0.05

// In µT. A rough correction may have measured the local field this far out, so refining it may move
// the field as far. A new battery's fit has no such excuse, and gets the watch's tolerance.
const refining_tolerance = 3.0

// `keep` says that the rival is good and wasn't beaten, and `reject` says nothing for either.
pub type Verdict = undecided | adopt | keep | reject

// What a candidate is up against: the correction in use, and the fields that it's held to.
pub data Rival {
  correction: Correction,

  // This is none until there's a calibration.
  local: Field? = none,

  // The local field from before any new battery that hasn't been walked with yet.
  anchor: Field? = none,
}

// Whether it takes a walk to accept this field in place of the local one.
pub fn Rival.is_unfamiliar(self, field: Field, is_refinement: Bool) -> Bool {
  if @anchor is some(earlier) and not field.is_near(earlier, watch.tolerance) { return true }
  tolerance = if is_refinement { refining_tolerance } else { watch.tolerance }
  @local is some(known) and not field.is_near(known, tolerance)
}

pub type Trial {
  pub readonly candidate: Correction,
  pub readonly rival: Correction,

  // The field that the candidate found in the table, or the local one after a restart.
  pub readonly field: Field,

  // Whether the rival was nearly right in the table.
  was_rival_close: Bool,

  // Whether it was as good as the candidate there. The held-back readings can't show that alone,
  // since they may lie in a ring, which hides any error along its axis.
  pub readonly was_rival_good: Bool,

  // Removing a disturbance that's on the device leaves the Earth's field as it was. If the
  // candidate finds another field, either the hiker has traveled or there's steel nearby, whose
  // field can vary with the heading when the compass is swung at arm's length. Only a walk tells
  // those apart.
  pub readonly needs_walk: Bool,
  pub readonly survey: Survey = Survey(),

  // The turn as the candidate sees it. With a new battery, the watch goes by this one.
  pub readonly turn: Turn = Turn(),

  pub readonly fitted_directions: Int,
  pub readonly held_back: DirectionSet = DirectionSet(),
  pub readonly candidate_scatter: Scatter = Scatter(),
  pub readonly rival_scatter: Scatter = Scatter(),
}
  claim @fitted_directions >= 16

// What a candidate has to show, in the README's numbers.
pub spec fn Trial.is_won(self) -> Bool {
  @fitted_directions >= 16
    and @held_back.size() >= 16
    and @candidate_scatter.error() <= 0.45
    and @candidate_scatter.error() + 0.12 <= @rival_scatter.error()
}

// What the correction in use has to show, if it's to be called good.
pub spec fn Trial.has_good_rival(self) -> Bool {
  @fitted_directions >= 16
    and @was_rival_good
    and @held_back.size() >= 16
    and @rival_scatter.error() <= 0.45
}

// Whether no reading has been scored yet, not even one from the table, and no walk counted.
pub spec fn Trial.is_fresh(self) -> Bool {
  @held_back.size() == 0
    and identical(@candidate_scatter, Scatter())
    and identical(@rival_scatter, Scatter())
    and @survey.walk.reads == 0
}

// The trial as it stands once it has seen one more sample.
pub spec fn Trial.after(self, sample: Sample) -> Trial {
  var later = self
  _ = later.observe(sample)
  later
}

// Returns none if the readings have too few directions. They're counted as the candidate sees them,
// since from a poor center, a table can fill up with noise.
pub fn Trial.start(readings: Table, candidate: Correction, rival: Rival) -> Trial? {
  claim if result is some(started) {
    identical(started.candidate, candidate) and identical(started.rival, rival.correction)
  }

  claim if result is some(started) { started.is_fresh() }

  // The rival was only good if it was good in the table. If it was beaten, it found the same field.
  spec in_table = scatter_of(readings, rival.correction)
  spec fitted = scatter_of(readings, candidate)

  claim if result is some(started) and started.was_rival_good {
    in_table.error() <= 0.45
      and if is_better(fitted.error(), in_table.error()) {
        in_table.mean().is_near(fitted.mean(), 0.6)
      }
  }

  // Each direction counts once, and 16 are enough.
  spec distinct = range_list(0, directions.direction_count)
    .count(direction => is_covered(readings, directions.direction_count, candidate, direction))

  claim (result is none) == (distinct < 16)
  claim if result is some(started) { started.fitted_directions == distinct }

  var seen = DirectionSet()
  for at, slot in readings.slots {
    invariant every direction: Direction {
      seen.has(direction) == is_covered(readings, at, candidate, direction)
    }

    entry = slot else continue
    _ = seen.add(direction_of(candidate.apply(entry.sample.field)))
  }

  // The set holds just the directions that the readings cover, so its size is their count.
  proof count_same(
    range_list(0, directions.direction_count),
    direction => seen.has(direction),
    direction => is_covered(readings, directions.direction_count, candidate, direction),
  )
  if seen.size() < min_fitted_directions { return none }

  candidate_scatter = scatter_of(readings, candidate)
  rival_scatter = scatter_of(readings, rival.correction)
  field = candidate_scatter.mean()
  was_rival_close = is_nearly_right(rival_scatter)
  Trial {
    candidate,
    rival: rival.correction,
    field,
    was_rival_close,
    was_rival_good: is_as_good(rival_scatter, candidate_scatter),
    needs_walk: rival.is_unfamiliar(field, is_refinement: was_rival_close),
    fitted_directions: seen.size(),
  }
}

// A new trial of the same candidate, which now has to find the local field.
pub fn Trial.restarted(self, local: Field) -> Trial {
  Trial {
    candidate: @candidate,
    rival: @rival,
    field: local,
    was_rival_close: @was_rival_close,
    was_rival_good: @was_rival_good,
    needs_walk: false,
    fitted_directions: @fitted_directions,
  }
}

// Whether any of the table's first few slots has a reading from this direction, once it's
// corrected.
spec fn is_covered(readings: Table, slots: Int, correction: Correction, direction: Int) -> Bool {
  any at, slot in readings.slots {
    at < slots
      and slot is some(entry)
      and direction_of(correction.apply(entry.sample.field)) == direction
  }
}

// A fit flatters itself in its own table, so a gain there only counts if it finds another field.
// Otherwise a slight distortion could lose in every table, and yet never lose a trial.
fn is_as_good(rival: Scatter, fit: Scatter) -> Bool {
  rival.error() <= max_error
    and (not is_better(fit.error(), rival.error())
      or rival.mean().is_near(fit.mean(), survey.resolution))
}

fn is_nearly_right(scatter: Scatter) -> Bool { scatter.error() <= watch.tolerance }

// Whether the correction in use is nearly right, in the table and on the held-back readings. If it
// isn't, the candidate is taken to be for a new battery.
pub fn Trial.is_refinement(self) -> Bool { @was_rival_close and is_nearly_right(@rival_scatter) }

// Whether the correction in use has found a wrong field that stays put as the device turns, and the
// candidate doesn't put it right. It may still be the better correction.
pub fn Trial.is_beside_steel(self, local: Field) -> Bool {
  is_nearly_right(@rival_scatter)
    and not @rival_scatter.mean().is_near(local, watch.tolerance)
    and not @candidate_scatter.mean().is_near(local, watch.tolerance)
}

// Whether that field is so far off that the rival's own error can't be why.
pub fn Trial.is_clearly_beside_steel(self, local: Field) -> Bool {
  @is_beside_steel(local) and not @rival_scatter.mean().is_near(local, watch.clear_difference)
}

// Only the first reading from each direction is scored, so holding still counts for nothing.
pub fn Trial.observe(edit self, sample: Sample) -> Verdict {
  spec direction = direction_of((old @candidate).apply(sample.field))

  // Either the reading is left out, or its direction is new and both corrections are scored on it.
  claim if identical(@held_back, old @held_back) {
    identical(@candidate_scatter, old @candidate_scatter)
      and identical(@rival_scatter, old @rival_scatter)
      and (result is :reject or @held_back.has(direction))
  } else {
    not (old @held_back).has(direction)
      and every other: Direction {
        @held_back.has(other) == ((old @held_back).has(other) or other == direction)
      }
      and identical(@candidate_scatter, scored(old @candidate_scatter, @candidate, sample))
      and identical(@rival_scatter, scored(old @rival_scatter, @rival, sample))
  }

  claim identical(@candidate, old @candidate) and identical(@rival, old @rival)
  claim @fitted_directions == old @fitted_directions and @was_rival_good == old @was_rival_good
  claim if result is :adopt { @is_won() }
  claim if result is :keep { @has_good_rival() and not @is_won() }
  claim @survey.walk.follows(old @survey.walk, sample.tilt)

  field = @candidate.field_of(sample)
  if not field.strength.is_near(@field.strength, @field.strength * field_tolerance) {
    return :reject
  }

  @survey.add(field, sample.tilt)
  if not @turn.is_done { @turn.observe(@candidate.apply(sample.field), sample.tilt) }
  if @held_back.add(direction_of(@candidate.apply(sample.field))) {
    @candidate_scatter.add(field, sample.tilt)
    @rival_scatter.add(@rival.field_of(sample), sample.tilt)
  }

  if @held_back.size() < min_held_back_directions { return :undecided }
  if @has_winner() {
    return if @needs_walk and not @survey.walk.is_long() { :undecided } else { :adopt }
  }

  if @was_rival_good and @rival_scatter.error() <= max_error { :keep } else { :reject }
}

spec fn scored(scatter: Scatter, correction: Correction, sample: Sample) -> Scatter {
  var updated = scatter
  updated.add(correction.field_of(sample), sample.tilt)
  updated
}

pub fn Trial.has_winner(self) -> Bool {
  @held_back.size() >= min_held_back_directions
    and is_better(@candidate_scatter.error(), @rival_scatter.error())
}

// Whether the candidate is winning, or is at least far ahead, with at least half of the directions
// in.
pub fn Trial.is_promising(self) -> Bool {
  if 2 * @held_back.size() < min_held_back_directions { return false }
  (error, rival_error) = (@candidate_scatter.error(), @rival_scatter.error())
  is_better(error, rival_error) or 4.0 * error <= rival_error
}

pub fn is_better(candidate_error: F64, rival_error: F64) -> Bool {
  candidate_error <= max_error and candidate_error + min_gain <= rival_error
}
