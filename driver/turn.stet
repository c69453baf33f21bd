// Tells when the device has turned to face another way.
//
// It goes by where the nose points on a map. Rolling doesn't move that, and nor does tipping, until
// the nose goes over the vertical. So the turn starts again whenever it may have.

import vectors { Vec2, vec2 }

import ./magnetic { Vector }
import ./tilt { Tilt, heading_noise }

// The share of each read in the smoothed facing.
const smoothing = 0.25

// The smoothed facing takes this many reads to settle, at first or once it has been reversed.
const settling_reads = 8

// The sine of 10 degrees. Nearer the vertical than that and the shake, a wobble can point the nose
// any way.
const min_reach = 0.174

pub type Turn {
  pub readonly is_done: Bool = false,

  // The nose's parts along north and east, now and when the turn began.
  facing: Vec2<F64> = vec2(0.0, 0.0),
  first: Vec2<F64>? = none,

  // The parts of `down` across the nose, at the last read. Going over the vertical reverses them.
  across: Vec2<F64>? = none,
  to_skip: Int where 0 <= it <= settling_reads = settling_reads,
}

pub fn Turn.new() -> Turn { Turn {} }

pub fn Turn.observe(edit self, corrected: Vector, tilt: Tilt) {
  down = tilt.down
  east = down.cross(corrected).normalize_or_zero()
  @facing = @facing.mix(vec2(east.cross(down).x, east.x), smoothing)

  across = vec2(down.y, down.z)
  is_reversed = across.dot(@across else across) < 0.0
  @across = across
  if is_reversed or across.length() < min_reach + tilt.shake {
    @first = none
    @to_skip = settling_reads
  } else if @to_skip > 0 {
    @to_skip -= 1
  } else {
    first = @first else @facing
    @first = first

    // A shake swings the facing too, so the turn has to be larger by what that could account for.
    if not @is_done and @facing.dot(first) < 0.0 {
      @is_done = (@share() - 1.0) * 90.0 > heading_noise(corrected, tilt, sway: 0.0)
    }
  }
}

pub fn Turn.restart(edit self) { (@first, @is_done) = (none, false) }

pub fn Turn.has_begun(self) -> Bool { @first is not none }

// How much of a quarter turn is done, where 1 is all of it.
pub fn Turn.share(self) -> F64 {
  first = @first else return 0.0
  first.cross(@facing).abs().atan2(first.dot(@facing)).to_degrees() / 90.0
}
