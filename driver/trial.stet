// Decides whether a fitted correction may replace the one in use.
//
// The two are compared on readings that arrive after the fit. Those are held back in time as well
// as from the fit, so a passing disturbance that happened to look like an ellipsoid won't win.

import ./correction { Correction, Field, Scatter }
import ./directions { DirectionSet, Sample, Table, direction_of }
import ./tilt { Walk }

// Of the 96 directions, a candidate has to be fitted to this many, and then tried on this many.
pub const min_fitted_directions = 16
pub const min_held_back_directions = 16

// In µT. The right correction leaves about 0.25, from noise.
pub const max_error = 0.45

// A candidate has to win by this much, in µT, so that noise alone doesn't change the calibration.
pub const min_gain = 0.12

// A field that moves by more than this share of its strength is no longer the same field.
const field_tolerance = 0.05

// In µT. Two calibrations measure the same field at least this much alike.
const familiar_tolerance = 3.0

// `keep` says that the rival is good and wasn't beaten, and `reject` says nothing for either.
pub type Verdict = undecided | adopt | keep | reject

pub type Trial {
  pub readonly candidate: Correction,
  pub readonly rival: Correction,

  // The field that the candidate found in the table.
  pub readonly field: Field,

  // Removing a disturbance that's on the device leaves the Earth's field as it was. If the
  // candidate finds another field, either the hiker has traveled or there's steel nearby, whose
  // field can vary with the heading when the compass is swung at arm's length. Only a walk tells
  // those apart.
  pub readonly needs_walk: Bool,
  pub readonly walk: Walk = Walk(),

  pub readonly fitted_directions: Int,
  pub readonly held_back: DirectionSet = DirectionSet(),
  pub readonly candidate_scatter: Scatter = Scatter(),
  pub readonly rival_scatter: Scatter = Scatter(),
}
  claim @fitted_directions >= 16

// What a candidate has to show, in the README's numbers.
pub spec fn Trial.is_won(self) -> Bool {
  @fitted_directions >= 16
    and @held_back.size() >= 16
    and @candidate_scatter.error() <= 0.45
    and @candidate_scatter.error() + 0.12 <= @rival_scatter.error()
}

// Returns none if the readings have too few directions. They're counted as the candidate sees them,
// since from a poor center, a table can fill up with noise.
pub fn Trial.start(
  readings: Table,
  candidate: Correction,
  rival: Correction,
  field: Field,
  local: Field?,
) -> Trial? {
  // No reading from the table is scored.
  claim if result is some(started) {
    started.held_back.size() == 0
      and identical(started.candidate_scatter, Scatter())
      and identical(started.rival_scatter, Scatter())
  }

  var seen = DirectionSet()
  for slot in readings.slots {
    entry = slot else continue
    _ = seen.add(direction_of(candidate.apply(entry.sample.field)))
  }

  if seen.size() < min_fitted_directions { return none }
  needs_walk = is_unfamiliar(field, local)
  Trial { candidate, rival, field, needs_walk, fitted_directions: seen.size() }
}

// Whether it takes a walk to accept this field in place of the local one.
pub fn is_unfamiliar(field: Field, local: Field?) -> Bool {
  local is some(known) and not field.is_near(known, familiar_tolerance)
}

// Only the first reading from each direction is scored, so holding still counts for nothing.
pub fn Trial.observe(edit self, sample: Sample) -> Verdict {
  field = @candidate.field_of(sample)
  if not field.strength.is_near(@field.strength, @field.strength * field_tolerance) {
    return :reject
  }

  @walk.add(sample.tilt)
  if @held_back.add(direction_of(@candidate.apply(sample.field))) {
    @candidate_scatter.add(field, sample.tilt)
    @rival_scatter.add(@rival.field_of(sample), sample.tilt)
  }

  if @held_back.size() < min_held_back_directions { return :undecided }
  if is_better(@candidate_scatter.error(), @rival_scatter.error()) {
    return if @needs_walk and not @walk.is_long() { :undecided } else { :adopt }
  }

  if @rival_scatter.error() <= max_error { :keep } else { :reject }
}

// Whether the candidate is winning, or is at least far ahead, with at least half of the directions
// in.
pub fn Trial.is_promising(self) -> Bool {
  if 2 * @held_back.size() < min_held_back_directions { return false }
  (error, rival_error) = (@candidate_scatter.error(), @rival_scatter.error())
  is_better(error, rival_error) or 4.0 * error <= rival_error
}

pub fn is_better(candidate_error: F64, rival_error: F64) -> Bool {
  candidate_error <= max_error and candidate_error + min_gain <= rival_error
}
