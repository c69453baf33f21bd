// Tells the hiker what to do next. It only looks at the rest of the driver, and changes none of it.

import ./directions { Sample }
import ./handling { Handling, Movement }

pub type Advice =
  | steer       // The heading that was just given has high confidence.
  | move_away   // The field is too strong to measure.
  | walk        // There's steel nearby, or only a walk can show that there isn't.
  | turn        // Face another way.
  | tip         // Swing the nose up and down.
  | roll        // Swing it from side to side.
  | best_here   // The field is too steep for high confidence, and nothing else is lacking.
  | hold_still  // Hold it level and steady.

// What one read gave.
pub type Outcome =
  | high_heading
  | steep_heading  // Only the field's steepness kept it from being high.
  | other_heading
  | overflow
  | no_heading

// What the compass has to have before it can trust a heading.
pub type Need = walk | readings | quarter_turn | nothing

// A movement stands for this many reads, so that the hiker has time to read it.
const reading_time = 30

pub type Guide {
  pub readonly advice: Advice = :turn,

  // How many reads have given that advice, up to the most that matter.
  age: Int where 0 <= it <= reading_time = 0,

  handling: Handling = Handling(),
}

pub fn Guide.new() -> Guide { Guide {} }

// Call this after every read, with its sample if it got one.
pub fn Guide.observe(edit self, outcome: Outcome, need: Need, sample: Sample?) {
  if sample is some(taken) { _ = @handling.observe(taken) }

  next = @choose(outcome, need)
  @age = if next == @advice { min(@age + 1, reading_time) } else { 1 }
  @advice = next
}

fn Guide.choose(self, outcome: Outcome, need: Need) -> Advice {
  if outcome is :high_heading { return :steer }
  if outcome is :overflow { return :move_away }
  match need {
    :walk => :walk
    :readings | :quarter_turn => advice_to(@choose_movement(need))
    :nothing => if outcome is :steep_heading { :best_here } else { :hold_still }
  }
}

fn Guide.choose_movement(self, need: Need) -> Movement {
  standing = movement_in(@advice)
  if standing is some(movement) and @age < reading_time { return movement }
  if need is :quarter_turn { return :turn }
  @handling.most_lacking(preferred: standing else :turn)
}

table advice_to(movement: Movement) -> Advice {
  :turn => :turn
  :tip  => :tip
  :roll => :roll
}

table movement_in(advice: Advice) -> Movement? {
  :turn => :turn
  :tip  => :tip
  :roll => :roll
  else  => none
}
