// Decides when movements have had their chance, and counts the walk that's then asked for.
//
// Some steel is too weak to be recognized, and some too strong to calibrate beside, so a short walk
// leaves it behind. If that doesn't help either, the local field may be a little out. Learning it
// takes a minute's walk, so later walks are a little longer than that.

import ./advice { Advice, Need, Outcome, Progress, movement_in }
import ./directions { Sample }
import ./handling { Handling }

// It's time to walk when this many reads of handling haven't helped.
const max_handling = 900

table Length | reads: Int {
  short      | 100
  longer     | 700
}

// The reads of handling with only movements asked for, or of walking once those have run out.
type Stage = handling(Size) | walking(Size)

pub type Patience {
  stage: Stage = :handling(0),

  // This is of the walk that's on, or else of the next.
  length: Length = :short,
}
  claim match @stage {
    :handling(handled) => handled < max_handling
    :walking(walked) => walked < @length.reads
  }

pub fn Patience.new() -> Patience { Patience {} }

// Call this after every read, with the advice that it led to.
pub fn Patience.observe(
  edit self,
  advice: Advice,
  outcome: Outcome,
  need: Need,
  sample: Sample?,
  handling: Handling,
) {
  proved require if advice is :steer | :best_here | :hold_still {
    need is :nothing or outcome is :high_heading
  }

  spec has_footsteps = sample is some(taken) and taken.tilt.shake > 0.08
  spec is_handling = advice is :turn | :tip | :roll and sample is not none and not has_footsteps
  spec was_short = old @length is :short
  spec is_walk_done = old @stage is :walking(walked)
    and has_footsteps
    and walked + 1 == if was_short { 100 } else { 700 }

  // The 90 seconds only go by in handling, and a read with no heading doesn't restart them.
  claim if old @stage is :handling(before) {
    match @stage {
      :handling(now) => now < 900
        and now <= before + Int(is_handling)
        and if outcome is :overflow | :no_heading { now >= before }
      :walking(walked) => before == 899 and is_handling and walked == 0
    }
  }

  // The walk that follows takes 100 reads with footsteps, or 700 if it's a later one. Standing
  // counts a later one back down, and a read with no sample leaves either as it was.
  claim if old @stage is :walking(before) and @stage is :walking(now) {
    is_standing = not was_short and sample is not none
    now == if has_footsteps { before + 1 } else { max(before - Int(is_standing), 0) }
      and now < if was_short { 100 } else { 700 }
  }

  // A walk ends with its last footstep, or as soon as no movement is needed, and at no other time.
  // The 90 seconds then start again.
  claim if old @stage is :walking(_) {
    (@stage is :handling(_)) == (is_walk_done or need is :nothing or outcome is :high_heading)
      and if @stage is :handling(now) { now <= 1 }
  }

  // From then on walks are long, until the compass lacks nothing.
  claim (@length is :longer)
    == ((not was_short or is_walk_done) and advice is not :steer | :best_here | :hold_still)

  match @stage {
    :handling(before) => @stage = after_handling(before, advice, outcome, sample, handling)
    :walking(before) => {
      walked = @length.walked_after(before, sample)
      is_done = walked == @length.reads
      if is_done { @length = :longer }
      @stage = if is_done or need is :nothing or outcome is :high_heading {
        after_handling(0, advice, outcome, sample, handling)
      } else {
        :walking(walked)
      }
    }
  }

  if advice is :steer | :best_here | :hold_still { @length = :short }
}

// The patience as it stands after one more read.
pub spec fn Patience.after(
  self,
  advice: Advice,
  outcome: Outcome,
  need: Need,
  sample: Sample?,
  handling: Handling,
) -> Patience {
  var later = self
  later.observe(advice, outcome, need, sample, handling)
  later
}

pub spec fn Patience.is_walk_on(self) -> Bool { @stage is :walking(_) }

// Whether a walk is on, and this sample isn't its last footstep.
pub fn Patience.asks_for_walk(self, sample: Sample?) -> Bool {
  @stage is :walking(before) and @length.walked_after(before, sample) < @length.reads
}

pub fn Patience.walk_progress(self) -> Progress {
  match @stage {
    :handling(_) => 0
    :walking(walked) => walked * 100 / @length.reads
  }
}

fn after_handling(
  before: Size,
  advice: Advice,
  outcome: Outcome,
  sample: Sample?,
  handling: Handling,
) -> Stage {
  if movement_in(advice) is none {
    return :handling(if outcome is :overflow | :no_heading { before } else { 0 })
  }

  is_handled = sample is some(taken) and not taken.tilt.is_walking() and not handling.is_still()
  handled = before + Int(is_handled)
  if handled < max_handling { :handling(handled) } else { :walking(0) }
}

// A stop doesn't count the short walk back down, since the steel stays as far behind. It does count
// the longer one down, as it does the minute that the local field is learned from.
fn Length.walked_after(self, before: Size, sample: Sample?) -> Int {
  taken = sample else return before
  if taken.tilt.is_walking() { return before + 1 }
  match self {
    :short => before
    :longer => max(before - 1, 0)
  }
}
