// Tells the hiker what to do next. It only looks at the rest of the driver, and changes none of it.

import ./advice { Advice, Need, Outcome, Progress, advice_to, movement_in }
import ./directions { DirectionSet, Sample, direction_of }
import ./handling { Handling, Movement }
import ./learner { Learner }
import ./magnetic { Vector }
import ./patience { Patience }
import ./tilt
import ./trial
import ./watch { Watch }

// A movement stands for this many reads, so that the hiker has time to read it.
const reading_time = 30

// In a vertical field, neither sensor can tell a turn from lying still. So a turn that shows no
// movement gives way to a tilt after this many reads, or the hiker could be left turning for ever.
const longest_unseen_turn = 100

// A fit has usually gone on trial once the device has moved through this many directions.
const usual_directions = 24

pub type Guide {
  pub readonly advice: Advice = :turn,

  // How many reads have given that advice, up to the most that matter.
  age: Int where 0 <= it <= longest_unseen_turn = 0,

  handling: Handling = Handling(),

  // The directions that the device has moved through since it began to need readings. The table
  // can't say that, since it may be full of old readings, or of noise from lying still.
  gathered: DirectionSet = DirectionSet(),

  // This says whether movements have failed, so that a walk is on.
  patience: Patience = Patience(),
}

pub fn Guide.new() -> Guide { Guide {} }

// Call this after every read, with its sample if it got one. Directions are seen from `center`.
pub fn Guide.observe(edit self, outcome: Outcome, need: Need, sample: Sample?, center: Vector) {
  // It's the first advice that applies.
  claim match (outcome, need) {
    (:high_heading, _) => @advice is :steer
    (:overflow, _) => @advice is :move_away
    (_, :walk) => @advice is :walk
    (_, :readings | :quarter_turn) =>
      @advice is :turn | :tip | :roll or @advice is :walk and (old self).is_stuck()
    (:steep_heading, :nothing) => @advice is :best_here
    (_, :nothing) => if (old self).has_new_movement() {
      @advice == old @advice
    } else {
      @advice is :hold_still
    }
  }

  // A movement stands for 30 reads before another movement or `hold_still` replaces it.
  claim if @advice == old @advice { @age <= old @age + 1 } else { @age == 1 }
  claim if old @advice is :turn | :tip | :roll and @advice is :turn | :tip | :roll | :hold_still {
    @advice == old @advice or old @age >= 30
  }

  // The walks are counted once a read, from the advice that's given.
  claim identical(@patience, (old @patience).after(@advice, outcome, need, sample, @handling))

  if sample is some(taken) and @handling.observe(taken) {
    _ = @gathered.add(direction_of(taken.field - center))
  }

  if need is :nothing | :walk { @gathered = DirectionSet() }

  next = @choose(outcome, need, sample)
  @patience.observe(next, outcome, need, sample, @handling)
  @age = if next == @advice { min(@age + 1, longest_unseen_turn) } else { 1 }
  @advice = next
}

pub fn Guide.progress(self, need: Need, learner: Learner, watch: Watch) -> Progress {
  match @advice {
    :steer | :best_here | :hold_still => 100
    :move_away => 0
    :walk => @walk_progress(need, learner, watch)
    :turn | :tip | :roll if need is :nothing => 99  // It only has to stand for its 30 reads.
    :turn if need is :quarter_turn => (100.0 * watch.share_turned()).to_int_clamped(0, 99)
    :turn | :tip | :roll => @learning_progress(learner)
  }
}

// A winner's walk comes first, since the advice can't change until that's over, and adopting the
// winner makes the watch start again.
fn Guide.walk_progress(self, need: Need, learner: Learner, watch: Watch) -> Progress {
  if need is not :walk { return @patience.walk_progress() }
  walk = if learner.trial is some(running) and running.has_winner() {
    running.survey.walk
  } else {
    watch.walk()
  }

  min(walk.reads * 100 / tilt.long_walk, 99)
}

fn Guide.learning_progress(self, learner: Learner) -> Progress {
  // Even the noise of lying still gets a fit now and then, but that could never be adopted.
  if learner.trial is some(running) and running.field.is_in_range() {
    needed = trial.min_held_back_directions
    return 50 + 49 * min(running.held_back.size(), needed) / needed
  }

  // Readings that the table has dropped are work lost.
  useful = min(@gathered.size(), learner.readings.size())
  49 * min(useful, usual_directions) / usual_directions
}

pub spec fn Guide.has_new_movement(self) -> Bool { @advice is :turn | :tip | :roll and @age < 30 }

pub spec fn Guide.is_stuck(self) -> Bool { @patience.is_walk_on() }

fn Guide.choose(self, outcome: Outcome, need: Need, sample: Sample?) -> Advice {
  if outcome is :high_heading { return :steer }
  if outcome is :overflow { return :move_away }
  match need {
    :walk => :walk
    :readings | :quarter_turn if @patience.asks_for_walk(sample) => :walk
    :readings | :quarter_turn => advice_to(@choose_movement(need))
    :nothing if outcome is :steep_heading => :best_here
    :nothing => if @unread_movement() is some(movement) { advice_to(movement) } else { :hold_still }
  }
}

// The movement that's advised, if the hiker hasn't had time to read it.
fn Guide.unread_movement(self) -> Movement? {
  if @age < reading_time { movement_in(@advice) } else { none }
}

fn Guide.choose_movement(self, need: Need) -> Movement {
  if @unread_movement() is some(movement) { return movement }
  if need is :quarter_turn { return :turn }
  standing = movement_in(@advice)
  if standing is some(:turn) and @age == longest_unseen_turn and @handling.is_still() {
    return @handling.most_lacking_tilt()
  }

  @handling.most_lacking(preferred: standing else :turn)
}
