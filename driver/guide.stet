// Tells the hiker what to do next. It only looks at the rest of the driver, and changes none of it.

import ./directions { DirectionSet, Sample, direction_of }
import ./handling { Handling, Movement }
import ./learner { Learner }
import ./magnetic { Vector }
import ./tilt
import ./trial
import ./watch { Watch }

pub type Advice =
  | steer       // The heading that was just given has high confidence.
  | move_away   // The field is too strong to measure.
  | walk        // There's steel nearby, or only a walk can show that there isn't.
  | turn        // Face another way.
  | tip         // Swing the nose up and down.
  | roll        // Swing it from side to side.
  | best_here   // The field is too steep for high confidence, and nothing else is lacking.
  | hold_still  // Hold it level and steady.

pub type Progress = Int where 0 <= it <= 100

// What one read gave.
pub type Outcome =
  | high_heading
  | steep_heading  // The device was level and steady, but the field is too steep for high.
  | other_heading
  | overflow
  | no_heading

// What the compass has to have before it can trust a heading.
pub type Need = walk | readings | quarter_turn | nothing

// A movement stands for this many reads, so that the hiker has time to read it.
const reading_time = 30

// In a vertical field, neither sensor can tell a turn from lying still. So a turn that shows no
// movement gives way to a tilt after this many reads, or the hiker could be left turning for ever.
const longest_unseen_turn = 100

// Some steel is too weak to be recognized, and some too strong to calibrate beside. So when this
// many reads of handling haven't helped, it's time to walk for this many.
const patience = 900
const short_walk = 100

// If that doesn't help either, the local field may be a little out. Learning it takes a minute's
// walk, so later walks are a little longer than that.
const longer_walk = 700

// A fit has usually gone on trial once the device has moved through this many directions.
const usual_directions = 24

pub type Guide {
  pub readonly advice: Advice = :turn,

  // How many reads have given that advice, up to the most that matter.
  age: Int where 0 <= it <= longest_unseen_turn = 0,

  handling: Handling = Handling(),

  // The directions that the device has moved through since it began to need readings. The table
  // can't say that, since it may be full of old readings, or of noise from lying still.
  gathered: DirectionSet = DirectionSet(),

  // The reads of handling with only movements asked for, and of walking once they've run out.
  handled: Int where 0 <= it <= patience = 0,
  walked: Int where 0 <= it < longer_walk = 0,

  // Whether the short walk has been done since the compass last lacked nothing.
  has_tried_short_walk: Bool = false,
}
  claim @walked < @walk_length() and (@walked == 0 or @is_stuck())

pub fn Guide.new() -> Guide { Guide {} }

// Call this after every read, with its sample if it got one. Directions are seen from `center`.
pub fn Guide.observe(edit self, outcome: Outcome, need: Need, sample: Sample?, center: Vector) {
  // It's the first advice that applies.
  claim match (outcome, need) {
    (:high_heading, _) => @advice is :steer
    (:overflow, _) => @advice is :move_away
    (_, :walk) => @advice is :walk
    (_, :readings | :quarter_turn) =>
      @advice is :turn | :tip | :roll or @advice is :walk and (old self).is_stuck()
    (:steep_heading, :nothing) => @advice is :best_here
    (_, :nothing) => if (old self).has_new_movement() {
      @advice == old @advice
    } else {
      @advice is :hold_still
    }
  }

  // A movement stands for 30 reads before another movement or `hold_still` replaces it.
  claim if @advice == old @advice { @age <= old @age + 1 } else { @age == 1 }
  claim if old @advice is :turn | :tip | :roll and @advice is :turn | :tip | :roll | :hold_still {
    @advice == old @advice or old @age >= 30
  }

  // The 90 seconds only go by in handling, and a read with no heading doesn't restart them.
  claim @handled <= old @handled
    or @handled == old @handled + 1
      and @advice is :turn | :tip | :roll
      and sample is some(taken)
      and not (taken.tilt.shake > 0.08)

  claim if outcome is :overflow | :no_heading and old @handled < 900 { @handled >= old @handled }

  // The walk that follows takes no more than 100 reads with footsteps, or 700 if it's a later one.
  claim if old @handled == 900 and sample is some(taken) and taken.tilt.shake > 0.08 {
    @handled <= 1
      or @walked == old @walked + 1 and @walked < if old @has_tried_short_walk { 700 } else { 100 }
  }

  claim if old @handled == 900 and @handled == 900 and not old @has_tried_short_walk {
    @walked >= old @walked
  }

  // Standing counts a later walk back down, and a read with no sample leaves it as it was.
  spec has_footsteps = sample is some(taken) and taken.tilt.shake > 0.08

  claim if old @handled == 900 and @handled == 900 and not has_footsteps {
    is_standing = old @has_tried_short_walk and sample is not none
    @walked == max(old @walked - Int(is_standing), 0)
  }

  // A walk ends with its last footstep, or as soon as no movement is needed, and at no other time.
  spec is_walk_done = old @handled == 900
    and has_footsteps
    and old @walked + 1 == if old @has_tried_short_walk { 700 } else { 100 }

  claim if old @handled == 900 {
    (@handled < 900) == (is_walk_done or need is :nothing or outcome is :high_heading)
  }

  // From then on walks are long, until the compass lacks nothing.
  claim @has_tried_short_walk
    == ((old @has_tried_short_walk or is_walk_done)
      and @advice is not :steer | :best_here | :hold_still)

  if sample is some(taken) and @handling.observe(taken) {
    _ = @gathered.add(direction_of(taken.field - center))
  }

  if need is :nothing | :walk { @gathered = DirectionSet() }

  if @is_stuck() { @count_walking(outcome, need, sample) }
  next = @choose(outcome, need)
  if not @is_stuck() { @count_handling(next, outcome, sample) }
  if next is :steer | :best_here | :hold_still { @has_tried_short_walk = false }

  @age = if next == @advice { min(@age + 1, longest_unseen_turn) } else { 1 }
  @advice = next
}

pub fn Guide.progress(self, need: Need, learner: Learner, watch: Watch) -> Progress {
  match @advice {
    :steer | :best_here | :hold_still => 100
    :move_away => 0
    :walk => @walk_progress(need, learner, watch)
    :turn | :tip | :roll if need is :nothing => 99  // It only has to stand for its 30 reads.
    :turn if need is :quarter_turn => (100.0 * watch.share_turned()).to_int_clamped(0, 99)
    :turn | :tip | :roll => @learning_progress(learner)
  }
}

// A winner's walk comes first, since the advice can't change until that's over, and adopting the
// winner makes the watch start again.
fn Guide.walk_progress(self, need: Need, learner: Learner, watch: Watch) -> Progress {
  if need is not :walk { return @walked * 100 / @walk_length() }
  walk = if learner.trial is some(running) and running.has_winner() {
    running.survey.walk
  } else {
    watch.walk()
  }

  min(walk.reads * 100 / tilt.long_walk, 99)
}

fn Guide.learning_progress(self, learner: Learner) -> Progress {
  // Even the noise of lying still gets a fit now and then, but that could never be adopted.
  if learner.trial is some(running) and running.field.could_be_earths() {
    needed = trial.min_held_back_directions
    return 50 + 49 * min(running.held_back.size(), needed) / needed
  }

  // Readings that the table has dropped are work lost.
  useful = min(@gathered.size(), learner.readings.size())
  49 * min(useful, usual_directions) / usual_directions
}

pub spec fn Guide.has_new_movement(self) -> Bool { @advice is :turn | :tip | :roll and @age < 30 }

pub fn Guide.is_stuck(self) -> Bool { @handled == patience }

fn Guide.walk_length(self) -> Int {
  if @has_tried_short_walk { longer_walk } else { short_walk }
}

// A stop doesn't count the short walk back down, since the steel stays as far behind. It does count
// the longer one down, as it does the minute that the local field is learned from.
fn Guide.count_walking(edit self, outcome: Outcome, need: Need, sample: Sample?) {
  require @is_stuck()

  var walked: Int = @walked
  if sample is some(taken) {
    if taken.tilt.is_walking() {
      walked += 1
    } else if @has_tried_short_walk {
      walked = max(walked - 1, 0)
    }
  }

  is_done = walked == @walk_length()
  if is_done { @has_tried_short_walk = true }
  if is_done or need is :nothing or outcome is :high_heading {
    (@handled, @walked) = (0, 0)
  } else {
    @walked = walked
  }
}

fn Guide.count_handling(edit self, advice: Advice, outcome: Outcome, sample: Sample?) {
  require not @is_stuck()

  if movement_in(advice) is none {
    if outcome is not :overflow | :no_heading { @handled = 0 }
  } else if sample is some(taken) and not taken.tilt.is_walking() and not @handling.is_still() {
    @handled += 1
  }
}

fn Guide.choose(self, outcome: Outcome, need: Need) -> Advice {
  if outcome is :high_heading { return :steer }
  if outcome is :overflow { return :move_away }
  match need {
    :walk => :walk
    :readings | :quarter_turn => if @is_stuck() { :walk } else { advice_to(@choose_movement(need)) }
    :nothing if outcome is :steep_heading => :best_here
    :nothing => if @unread_movement() is some(movement) { advice_to(movement) } else { :hold_still }
  }
}

// The movement that's advised, if the hiker hasn't had time to read it.
fn Guide.unread_movement(self) -> Movement? {
  if @age < reading_time { movement_in(@advice) } else { none }
}

fn Guide.choose_movement(self, need: Need) -> Movement {
  if @unread_movement() is some(movement) { return movement }
  if need is :quarter_turn { return :turn }
  standing = movement_in(@advice)
  if standing is some(:turn) and @age == longest_unseen_turn and @handling.is_still() {
    return @handling.most_lacking_tilt()
  }

  @handling.most_lacking(preferred: standing else :turn)
}

table advice_to(movement: Movement) -> Advice {
  :turn => :turn
  :tip  => :tip
  :roll => :roll
}

table movement_in(advice: Advice) -> Movement? {
  :turn => :turn
  :tip  => :tip
  :roll => :roll
  else  => none
}
