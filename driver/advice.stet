// The advice, and what it's chosen from.

import ./handling { Movement }

pub type Advice =
  | steer       // The heading that was just given has high confidence.
  | move_away   // The field is too strong to measure.
  | walk        // There's steel nearby, or only a walk can show that there isn't.
  | turn        // Face another way.
  | tip         // Swing the nose up and down.
  | roll        // Swing it from side to side.
  | best_here   // The field is too steep for high confidence, and nothing else is lacking.
  | hold_still  // Hold it level and steady.

pub type Progress = Int where 0 <= it <= 100

// What one read gave.
pub type Outcome =
  | high_heading
  | steep_heading  // The device was level and steady, but the field is too steep for high.
  | other_heading
  | overflow
  | no_heading

// What the compass has to have before it can trust a heading.
pub type Need = walk | readings | quarter_turn | nothing

pub table advice_to(movement: Movement) -> Advice {
  :turn => :turn
  :tip  => :tip
  :roll => :roll
}

pub table movement_in(advice: Advice) -> Movement? {
  :turn => :turn
  :tip  => :tip
  :roll => :roll
  else  => none
}
