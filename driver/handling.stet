// Tells turning, tipping and rolling apart, and keeps count of which the device has had least of.
//
// It needs no calibration, since it only looks at how the readings change, and the device's own
// field is the same in all of them.

import ./correction { strongest_earth_field }
import ./directions { Sample }
import ./magnetic { Vector }

pub type Movement = turn | tip | roll

// The share of each read in the smoothed pose. It takes most of the sway out of `down`.
const smoothing = 0.25

// Movement is counted in steps, so that noise and a wobble don't add up. A step is a tilt of this
// many radians, which is about as wide as one of the table's directions.
const tilt_step = 0.35

// In µT. A turn of that size moves a typical field this far.
const turn_step = 6.0

// Each step leaves this share of the earlier ones, so the last few seconds of movement count the
// most.
const fading = 0.9

// A hand pauses between movements, so it's only still after this many reads without a step.
const longest_pause = 25

type Pose { down: Vector, field: Vector }

// The pose now, and the one that the next step is measured from.
type Poses { now: Pose, mark: Pose }

pub type Handling {
  poses: Poses? = none,
  turns: F64 = 0.0,
  tips: F64 = 0.0,
  rolls: F64 = 0.0,
  pause: Int where 0 <= it <= longest_pause = longest_pause,
}

pub fn Handling.new() -> Handling { Handling {} }

// Returns whether this sample completes a step.
pub fn Handling.observe(edit self, sample: Sample) -> Bool {
  latest = Pose { down: sample.tilt.down, field: sample.field }
  var poses = @poses else Poses { now: latest, mark: latest }
  poses.now = Pose {
    down: poses.now.down.mix(latest.down, smoothing),
    field: poses.now.field.mix(latest.field, smoothing),
  }

  is_step = @count_step(poses.mark, poses.now)

  // What's left of a tilt could hide a turn, so it's dropped as the device comes to rest.
  if is_step or @pause == longest_pause - 1 { poses.mark = poses.now }
  @poses = poses
  @pause = if is_step { 0 } else { min(@pause + 1, longest_pause) }
  is_step
}

pub fn Handling.is_still(self) -> Bool { @pause == longest_pause }

// The movement that there has been least of. A tie goes to the one that's preferred.
pub fn Handling.most_lacking(self, preferred: Movement) -> Movement {
  var least = preferred
  for movement in Movement.all {
    if @amount_of(movement) < @amount_of(least) { least = movement }
  }

  least
}

pub fn Handling.most_lacking_tilt(self) -> Movement {
  if @rolls < @tips { :roll } else { :tip }
}

fn Handling.amount_of(self, movement: Movement) -> F64 {
  match movement {
    :turn => @turns
    :tip => @tips
    :roll => @rolls
  }
}

// Counts the way from one pose to another, if it's far enough to be a step.
fn Handling.count_step(edit self, from: Pose, to: Pose) -> Bool {
  (tilt, swing) = ((to.down - from.down).length(), from.down.cross(to.down))

  // A tip and a roll add up to a rotation about this axis. That can't move the field along the
  // axis, or by more than its angle allows. What it can't have done, a turn did.
  down = from.down.mix(to.down, 0.5)
  axis = (swing * (1.0 - down.x * down.x) + down * (down.x * swing.x)).normalize_or_zero()
  shift = to.field - from.field
  turn = max(shift.dot(axis).abs(), shift.length() - tilt * strongest_earth_field)
  if tilt < tilt_step and turn < turn_step { return false }

  // Only tipping moves `down` along the nose, and only rolling moves it around the nose.
  is_tip = (to.down.x - from.down.x).abs() > swing.x.abs()
  @turns = tallied(@turns, turn / turn_step)
  @tips = tallied(@tips, if is_tip { tilt / tilt_step } else { 0.0 })
  @rolls = tallied(@rolls, if is_tip { 0.0 } else { tilt / tilt_step })
  true
}

// Under half a step may just be soft iron or sway, and would hide that a movement was never made.
fn tallied(amount: F64, steps: F64) -> F64 {
  amount * fading + if steps >= 0.5 { min(steps, 1.0) } else { 0.0 }
}
