// Compares each corrected reading with the local field, and works out what's disturbing it.
//
// Steel nearby changes the field, but by the same amount however the device is turned. A change in
// the device gives a field that differs with every turn, and that even looks right at some
// headings. So one good reading doesn't end a doubt. Only a field that stays right through a turn
// does.
//
// That turn has to be made in the field that's to be trusted, and be seen through the correction
// that will be used. So three are followed, one for each way that a doubt can end:
// - The field comes right again. The watch's own turn starts over at every wrong read.
// - A walk or a refinement brings a new calibration, under which a wrong field may be right. The
//   run's turn goes on in any field that stays the same.
// - A new battery is learned. Until then the correction in use is too far out to show a turn, so
//   the trial follows one through its candidate.

import ./correction { Field, Scatter }
import ./magnetic { Vector }
import ./spread { Spread }
import ./survey { Survey }
import ./tilt { Tilt, Walk, is_vertical }
import ./turn { Turn }

// In µT. This is several times the noise and the error of a good calibration.
pub const tolerance = 1.2

// In µT. A run, or a nearly right correction's readings, may vary by the tolerance. So a field has
// to be out by twice that before the device can't be the cause.
pub const clear_difference = 2.0 * tolerance

// The tilt is out by about the shake, in radians, and smoothing leaves under half of that. So this
// many times the shake covers all but a rare jerk.
const shake_margin = 1.5

// The share of each new reading in a smoothed one.
const smoothing = 0.25

// A run skips this many reads, while the smoothed reading still lags the change that began it.
const settling_reads = 8

// A jerk of the hand can spoil a few reads. It takes this many to raise a doubt that lasts.
const misses_to_doubt = 5

// A field that has long been vertical is still taken to be so for this many reads. A sway gets a
// heading out of one now and then.
const max_verticals = 10

pub type Finding =
  | clear      // The field is right, and has stayed right through a turn since any doubt.
  | unsettled  // It's wrong, or has been, and the cause isn't known.
  | stays_put  // It's wrong, and just as wrong however the device is held.

pub type Watch {
  is_in_doubt: Bool = false,

  // This goes up with each read that doesn't match the local field, and down with each that does.
  misses: Int where 0 <= it <= misses_to_doubt = 0,

  // This does the same with reads that find the field vertical. It has no part in a finding.
  verticals: Int where 0 <= it <= max_verticals = 0,

  // Every movement of the hand shows in the tilt, so what depends on that is smoothed.
  smoothed: Field? = none,

  // The turn since the field came right.
  turn: Turn = Turn(),

  run: Run = Run {},
}

// A stretch of readings that all had the same field.
type Run {
  to_skip: Int where 0 <= it <= settling_reads = settling_reads,
  fields: Scatter = Scatter(),
  weakest: F64 = F64.infinity(),
  strongest: F64 = 0.0,
  spread: Spread = Spread(),
  survey: Survey = Survey(),

  // The turn since the field last changed, whether it's right or wrong.
  turn: Turn = Turn(),
}

pub fn Watch.new() -> Watch { Watch {} }

pub fn Watch.in_doubt() -> Watch { Watch { is_in_doubt: true } }

// The watch to go on with under a new calibration. Tilting alone can earn one, so it only ends a
// doubt if it came with a quarter turn. That's the one in a new battery's trial, or else the run's.
pub fn Watch.renewed(self, battery_turn: Turn?) -> Watch {
  has_turned = (battery_turn else @run.turn).is_done
  if @is_in_doubt and not has_turned { Watch.in_doubt() } else { Watch() }
}

pub fn Watch.observe(edit self, corrected: Vector, tilt: Tilt, local: Field) -> Finding {
  claim @walk().follows((old self).walk(), tilt)

  latest = Field.at_tilt(corrected, tilt)
  field = moved_toward(@smoothed else latest, latest)
  @smoothed = field

  change = if is_vertical(corrected, tilt.down) { 1 } else { -1 }
  @verticals = (@verticals + change).clamp(0, max_verticals)

  // This much of the vertical part may be the hand's doing, since a tilt that's out moves it by
  // that angle times the horizontal part.
  slack = shake_margin * tilt.shake * tilt.down.cross(corrected).length()
  @tally(
    latest.strength.is_near(local.strength, tolerance)
      and field.vertical.is_near(local.vertical, tolerance + slack)
  )

  if not @run.goes_on_with(field, local, slack) or @run.is_left_behind(local) { @run = Run {} }
  @run.add(field, corrected, tilt)

  is_right = @misses == 0 and @run.fields.mean().is_near(local, tolerance)
  @turn.observe(corrected, tilt)
  if not is_right { @turn.restart() }
  if @turn.is_done { @is_in_doubt = false }
  @finding(local)
}

pub fn Watch.finding(self, local: Field) -> Finding {
  if @run.spread.is_wide and not @run.fields.mean().is_near(local, clear_difference) {
    return :stays_put
  }

  if @is_in_doubt or @misses > 0 { :unsettled } else { :clear }
}

pub fn Watch.is_field_vertical(self) -> Bool { @verticals > 0 }

// Whether the field looks right, and only has to stay so through a quarter turn.
pub fn Watch.awaits_turn(self) -> Bool { @is_in_doubt and @misses == 0 and @turn.has_begun() }

// How much of that quarter turn is done, where 1 is all of it.
pub fn Watch.share_turned(self) -> F64 { @turn.share() }

// A field that's too strong to measure is wrong too, and may have magnetized the device.
pub fn Watch.observe_overflow(edit self) {
  @tally(false)
  @run = Run {}
}

// A field that was wrong is taken to stay so while the sensor waits for a reset. Otherwise a magnet
// could come and go in that time, and leave no doubt behind.
pub fn Watch.observe_upset(edit self) {
  if @misses > 0 { @tally(false) }
}

// Another region's field looks like a railing's, except that it can't be walked away from. Returns
// such a field, if it differs from the local one by enough to matter.
pub fn Watch.new_local_field(self, local: Field) -> Field? {
  claim if result is some(field) { @has_walked_in(field) and field.is_in_range() }

  if not @walk().is_long() or not @run.spread.is_wide { return none }
  field = @run.survey.field()
  if field.is_in_range() and @run.survey.rules_out(local, @run.fields) { field } else { none }
}

// The walk since the field last changed.
pub fn Watch.walk(self) -> Walk { @run.survey.walk }

// Whether this was the field through a minute's walk, and through some turns and tilts.
pub spec fn Watch.has_walked_in(self, field: Field) -> Bool {
  @walk().reads == 600 and @run.spread.is_wide and identical(field, @run.survey.field())
}

fn Watch.tally(edit self, is_match: Bool) {
  @misses = if is_match { max(@misses - 1, 0) } else { min(@misses + 1, misses_to_doubt) }
  if @misses == misses_to_doubt and not @is_in_doubt {
    @is_in_doubt = true
    @run = Run {}  // Readings from before the doubt can't settle it.
  }
}

fn moved_toward(smoothed: Field, latest: Field) -> Field {
  // The hand can't change the strength, so a jump in that is followed at once.
  if not latest.strength.is_near(smoothed.strength, tolerance) { return latest }

  Field {
    strength: smoothed.strength + (latest.strength - smoothed.strength) * smoothing,
    vertical: smoothed.vertical + (latest.vertical - smoothed.vertical) * smoothing,
  }
}

fn Run.goes_on_with(self, field: Field, local: Field, slack: F64) -> Bool {
  if @weakest > @strongest { return true }  // It has no readings yet.

  // A stronger field shows more of the calibration's own error.
  limit = tolerance + 0.03 * (field.strength - local.strength).abs()
  @strongest - limit <= field.strength <= @weakest + limit
    and field.vertical.is_near(@fields.mean().vertical, limit + slack)
}

// Whether the run has another field that a minute's walk hasn't borne out. Its steady readings
// would otherwise outweigh the walk's for many minutes.
fn Run.is_left_behind(self, local: Field) -> Bool {
  @survey.walk.is_long()
    and not @fields.mean().is_near(local, survey.resolution)
    and not @survey.rules_out(local, @fields)
}

fn Run.add(edit self, field: Field, corrected: Vector, tilt: Tilt) {
  if @to_skip > 0 {
    @to_skip -= 1
    return
  }

  // Smoothing would hide the sway from the survey.
  @survey.add(Field.at_tilt(corrected, tilt), tilt)
  if not @turn.is_done { @turn.observe(corrected, tilt) }
  @fields.add(field, tilt)
  @weakest = min(@weakest, field.strength)
  @strongest = max(@strongest, field.strength)
  @spread.add(corrected)
}
