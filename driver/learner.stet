// Learns a calibration from ordinary handling: it fills the table, fits a candidate now and then,
// and puts that on trial.

import ./correction { Correction, Field, Scatter, no_correction }
import ./directions { Sample, Table }
import ./ellipsoid { Fit, scatter_of }
import ./magnetic { Vector }
import ./tilt { Walk }
import ./trial { Rival, Trial, Verdict }
import ./turn { Turn }

// The field is the Earth's where the hiker is, as that correction measures it.
pub data Calibration { correction: Correction, field: Field }

// The table is looked at once in this many samples.
const review_period = 16

// With a looser fit than this, noise alone could put the corrected field out by over 0.6 µT.
const max_looseness = 4.0

// In µT. Noise leaves even a perfect fit about this much error.
const least_error = 0.2

// In µT. The Earth's field can't make a larger sphere, even with soft iron to stretch it.
const max_radius = 90.0

// Moving the table's center can merge directions, so it's left alone within this many µT.
const center_tolerance = 4.0

// In µT. The magnetometer's range ends at 1,419 along a diagonal, so with a larger offset than
// this, every reading would overflow.
const max_offset = 1500.0

// Every number is bounded, so a wrong calibration still has an error that a fit can beat.
pub fn Calibration.is_plausible(self) -> Bool {
  @correction.offset.length() <= max_offset and @correction.shape.is_mild() and @field.is_in_range()
}

pub fn correction_of(calibration: Calibration?) -> Correction {
  calibration?.correction else no_correction
}

// The local field as it was before a new battery, and the walk since that was learned. Later fits
// are held to it too, or a rough fit and its refinement could reach steel's field in two steps.
data Anchor { field: Field, walk: Walk = Walk() }

pub type Learner {
  pub readonly readings: Table = Table(),
  pub readonly trial: Trial? = none,
  anchor: Anchor? = none,
  until_review: Int = review_period,
}

pub fn Learner.new() -> Learner { Learner {} }

// Returns a calibration when there's one to adopt.
pub fn Learner.observe(edit self, sample: Sample, current: Calibration?) -> Calibration? {
  claim if result is not none { @trial is none }
  claim if (old self).has_rival(correction_of(current)) {
    @has_rival(correction_of(current))
      and if result is some(next) { is_earned(next, current, old @trial, sample) }
  }

  // A trial is only ever scored on samples that came after its fit, and on each of them once.
  claim if @trial is some(running) {
    running.is_fresh() or old @trial is some(earlier) and identical(running, earlier.after(sample))
  }

  // A new battery sets an anchor. That stays until a minute's walk, and the field stays near it.
  spec judged = (old @trial).map(running => running.after(sample))

  claim if result is not none and current is some(known) and judged is some(ended) {
    if ended.survey.walk.reads < 600 and not (ended.rival_scatter.error() <= 1.2) {
      @anchor is some(held)
        and held.walk.reads == 0
        and (identical(held.field, known.field) or identical(some(held.field), old @anchor?.field))
    }
  }

  claim if old @anchor is some(earlier) {
    earlier.walk.reads >= 599 and sample.tilt.shake > 0.08
      or @anchor is some(held)
        and identical(held.field, earlier.field)
        and held.walk.follows(earlier.walk, sample.tilt)
  }

  claim if result is some(next) and current is some(known) and @anchor is some(held) {
    judged?.survey.walk.reads == 600
      or identical(next.field, known.field)
      or is_within(next.field, held.field, 1.2)
  }

  if edit @anchor is some(held) {
    held.walk.add(sample.tilt)
    if held.walk.is_long() { @anchor = none }
  }

  @readings.offer(sample)
  if @continue_trial(sample, current) is some(adopted) { return adopted }

  if @until_review > 1 {
    @until_review -= 1
  } else {
    @until_review = review_period
    @review(current)
  }

  none
}

// Whether a trial that was running before this sample has, with it, earned `next` the place of
// `current`.
pub spec fn is_earned(
  next: Calibration,
  current: Calibration?,
  running: Trial?,
  sample: Sample,
) -> Bool {
  earlier = running else return false
  judged = earlier.after(sample)
  if not identical(judged.rival, correction_of(current)) { return false }

  is_candidate = judged.is_won() and identical(next.correction, judged.candidate)
  found = judged.candidate_scatter.mean()
  known = current else {
    // A first calibration may instead leave the raw readings alone, if they're good as they are.
    is_raw = judged.has_good_rival()
      and not judged.is_won()
      and identical(next.correction, no_correction)
      and identical(next.field, judged.rival_scatter.mean())
    return is_candidate and identical(next.field, found) or is_raw
  }

  // A walk brings the field that it went through, or none. The held-back readings may be older.
  if judged.survey.walk.reads == 600 {
    return is_candidate
      and (identical(next.field, judged.survey.field()) or identical(next.field, known.field))
  }

  // Only a refinement of a correction that's nearly right may move the field by over 1.2 µT.
  limit = if judged.rival_scatter.error() <= 1.2 { 3.0 } else { 1.2 }
  field = if judged.is_beside_steel(known.field) { known.field } else { found }
  is_candidate and is_within(found, known.field, limit) and identical(next.field, field)
}

spec fn is_within(a: Field, b: Field, limit: F64) -> Bool {
  (a.strength - b.strength).abs() <= limit and (a.vertical - b.vertical).abs() <= limit
}

// Whether any trial that's running is against this correction.
pub spec fn Learner.has_rival(self, rival: Correction) -> Bool {
  if @trial is some(running) { identical(running.rival, rival) } else { true }
}

// Whether a candidate that would bring back the local field is winning its trial.
pub fn Learner.has_explanation(self, local: Field) -> Bool {
  running = @trial else return false
  running.is_promising() and not running.needs_walk and not running.is_beside_steel(local)
}

// Whether a candidate has beaten the correction in use. Only the lack of a walk keeps such a trial
// running.
pub fn Learner.has_waiting_winner(self) -> Bool { @trial is some(running) and running.has_winner() }

// The turn in the trial of a new battery's fit. The watch can't see it, since the correction in use
// is far out.
pub fn Learner.battery_turn(self) -> Turn? {
  if @trial is some(running) and not running.is_refinement() { running.turn } else { none }
}

// Call this when the field is known to be the local one. A winner that was waiting beside steel has
// then been carried away from it, and would only keep the confidence low.
pub fn Learner.observe_local_field(edit self, local: Field) {
  claim identical(self, old self) or identical(self, Learner { ..old self, trial: none })

  if @trial is some(running) and running.has_winner() and running.is_clearly_beside_steel(local) {
    @trial = none
  }
}

fn Learner.rival(self, current: Calibration?) -> Rival {
  Rival { correction: correction_of(current), local: current?.field, anchor: @anchor?.field }
}

// Scores the sample in any trial that's running, and acts on the verdict if that ends it.
fn Learner.continue_trial(edit self, sample: Sample, current: Calibration?) -> Calibration? {
  was_waiting = @has_waiting_winner()
  edit running = try @trial
  verdict = running.observe(sample)
  if verdict is :undecided { return none }

  ended = copy running
  @trial = none
  known = current else return first_calibration(ended, verdict)
  if verdict is :adopt { return @adopt(ended, known) }

  // A battery's fit that was waiting beside steel fails when the steel is left behind, though it's
  // still right. Trying it again is quicker than replacing the table's readings for a new fit.
  if was_waiting and not ended.is_refinement() { @trial = ended.restarted(known.field) }
  none
}

// A first calibration takes its trial's field, even if the trial ended on a walk.
fn first_calibration(ended: Trial, verdict: Verdict) -> Calibration? {
  match verdict {
    :adopt => if_plausible(ended.candidate, ended.candidate_scatter.mean())

    // No fit can beat the raw readings of a device that has no distortion.
    :keep => if_plausible(no_correction, ended.rival_scatter.mean())
    :reject | :undecided => none
  }
}

// Returns the calibration that a winner brings. A new battery that has had no walk sets the anchor.
fn Learner.adopt(edit self, winner: Trial, known: Calibration) -> Calibration? {
  field = try @local_field_for(winner, known)
  if not winner.is_refinement() and not winner.survey.walk.is_long() {
    @anchor = Anchor { field: @anchor?.field else known.field }
  }

  if_plausible(winner.candidate, field)
}

// The local field that a winner gets, or none if it has to be dropped.
fn Learner.local_field_for(self, winner: Trial, known: Calibration) -> Field? {
  // After a walk, it's the walk's or the old one. The held-back readings may be from steel that the
  // walk has left behind.
  if winner.survey.walk.is_long() {
    is_new = winner.survey.rules_out(known.field, winner.candidate_scatter)
    return if is_new { winner.survey.field() } else { known.field }
  }

  // Otherwise it's that of the held-back readings, unless they were beside steel. The hiker may
  // have reached steel since the fit, so the table's having had the local field isn't enough.
  found = winner.candidate_scatter.mean()
  if @rival(known).is_unfamiliar(found, winner.is_refinement()) { return none }
  if winner.is_beside_steel(known.field) { known.field } else { found }
}

fn if_plausible(correction: Correction, field: Field) -> Calibration? {
  calibration = Calibration { correction, field }
  if calibration.is_plausible() { calibration } else { none }
}

// Keeps the table in order, and puts a fit of it on trial if that could win. A trial that's waiting
// for a walk gives way to one that needn't.
fn Learner.review(edit self, current: Calibration?) {
  claim identical(@trial, old @trial)
    or @trial is some(started)
      and started.is_fresh()
      and identical(started.rival, correction_of(current))

  // The candidate is a tight fit, of the very readings whose directions the trial has counted.
  claim identical(@trial, old @trial)
    or @trial is some(started)
      and any ellipsoid.fit(fitted, _) returned found {
        found is some(fit)
          and identical(fit.correction, started.candidate)
          and fit.looseness <= 4.0
          and identical(fitted, @readings)
      }
      and any Trial.start(counted, _, _) returned proposed {
        identical(proposed, @trial) and identical(counted, @readings)
      }

  if @trial is some(running) and not running.needs_walk { return }

  rival = @rival(current)
  rival_scatter = scatter_of(@readings, rival.correction)
  if current is not none and is_unbeatable(rival_scatter) {
    follow_center(edit @readings, rival.correction.offset)
    return
  }

  // This is done even with too few directions, since a spoiled reading can be why there are few.
  candidate = tidy_and_fit(edit @readings) else return
  proposed = propose(@readings, candidate, rival, rival_scatter.error()) else return
  if @trial is none or not proposed.needs_walk { @trial = proposed }
}

// Whether a correction does so well in the table that no fit could win, as is usual. But from an
// offset that's far out, all the readings share a slot or two, and so few have no error under any
// correction.
fn is_unbeatable(scatter: Scatter) -> Bool {
  scatter.error() < least_error + trial.min_gain and scatter.mean().strength <= max_radius
}

// A fit of the table, and the error that it leaves there, in µT.
data Candidate { fit: Fit, error: F64 }

// Centers the table on its readings, and fits them. If no ellipsoid does, it drops the oldest.
fn tidy_and_fit(edit readings: Table) -> Candidate? {
  center = try ellipsoid.rough_center(readings)
  radius = scatter_of(readings, Correction { ..no_correction, offset: center }).mean().strength
  if radius <= max_radius {
    follow_center(edit readings, center)
    fit = try ellipsoid.fit(readings, center)
    error = scatter_of(readings, fit.correction).error()
    if error <= trial.max_error { return Candidate { fit, error } }
  }

  forget_oldest(edit readings)
  none
}

// A candidate gets a trial if its fit is tight, and beats any calibration in the table.
fn propose(readings: Table, candidate: Candidate, rival: Rival, rival_error: F64) -> Trial? {
  if not (candidate.fit.looseness <= max_looseness) { return none }
  if rival.local is not none and not trial.is_better(candidate.error, rival_error) { return none }
  Trial.start(readings, candidate.fit.correction, rival)
}

fn follow_center(edit readings: Table, center: Vector) {
  if (center - readings.center).length() > center_tolerance { readings.recenter(center) }
}

// Readings that no ellipsoid fits weren't all taken in the same field, or with the same battery.
// Dropping the oldest leads to some that were.
fn forget_oldest(edit readings: Table) {
  for _ in 0..readings.size().ceil_div(4) { readings.drop_oldest() }
}
