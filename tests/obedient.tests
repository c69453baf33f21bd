// A hiker who acts on the latest advice before each read.

import vectors { vec3 }

import ../compass { Advice }
import ../simulation { Attitude }
import ./outing { Outing, no_steel }

pub data Obedient {
  outing: Outing,

  // Which way the pitch and the roll are swinging, in degrees a read.
  pitch_rate: F64 = 6.0,
  roll_rate: F64 = 6.0,

  // Otherwise, ten seconds' walk leaves it behind.
  does_steel_come_along: Bool = false,

  reads: Int = 0,
  walked: Int = 0,

  // How many reads in a row have given the latest advice, and every advice that was given.
  age: Int = 0,
  told: Set<Advice> = Set(),

  // The highest progress that came with a movement, and with a walk.
  best_moving: Int = 0,
  best_walking: Int = 0,
}

pub fn Obedient.new(take outing: Outing) -> Obedient {
  // Advice that was given before now may have stood for any time.
  Obedient { outing, age: 30 }
}

pub fn is_movement(advice: Advice) -> Bool { advice is :turn | :tip | :roll }

// Does as the compass says for one read, and checks what has to hold after any read.
pub fn Obedient.step(edit self) {
  before = @outing.compass.advice()
  @act_on(before)
  heading = @outing.read()
  advice = @outing.compass.advice()
  expect (advice == :steer) == (heading?.confidence == :high)

  // A medium heading has a field that's right, unless a sway got it out of one that's vertical. So
  // only a movement that's still new may go on, and one from before the hiker began may be new.
  field = @outing.device.earth + @outing.device.nearby
  if heading?.confidence == :medium and field.xy().length() > 0.087 * field.length() {
    expect advice is :best_here | :hold_still
      or is_movement(advice) and advice == before and min(@age, @reads) < 30
  }

  progress = @outing.compass.progress()
  expect (progress == 100) == (advice is :steer | :best_here | :hold_still)
  if is_movement(before) and advice != before and (is_movement(advice) or advice is :hold_still) {
    expect @age >= 30
  }

  @reads += 1
  @age = if advice == before { @age + 1 } else { 1 }
  @told.add(advice)
  if is_movement(advice) { @best_moving = max(@best_moving, progress) }
  if advice is :walk { @best_walking = max(@best_walking, progress) }
}

// Obeys until one of these is advised, and returns whether that was within so many seconds of the
// start.
pub fn Obedient.reaches(edit self, goals: [Advice], seconds: Int) -> Bool {
  while @reads < seconds * 10 {
    @step()
    if goals.has(@outing.compass.advice()) { return true }
  }

  false
}

pub fn Obedient.steers_true(edit self, seconds: Int) -> Bool {
  @reaches([:steer], seconds) and @outing.worst_sighting() < 5.0
}

fn Obedient.act_on(edit self, advice: Advice) {
  if advice is :walk {
    @outing.hiker.move(edit @outing.device, :walking)
    @walked += 1
    if @walked == 100 and not @does_steel_come_along { @outing.device.nearby = no_steel }
    return
  }

  edit attitude = @outing.device.attitude
  match advice {
    :turn => attitude.heading += 6.0
    :tip => swing(edit attitude.pitch, edit @pitch_rate)
    :roll => swing(edit attitude.roll, edit @roll_rate)
    else => attitude = leveled(attitude)
  }

  edit rng = @outing.rng
  sway = if is_movement(advice) { 0.03 } else { 0.01 }
  @outing.device.acceleration = vec3(rng.normal(), rng.normal(), rng.normal()) * sway
}

fn swing(edit angle: F64, edit rate: F64) {
  if angle >= 60.0 { rate = -6.0 }
  if angle <= -60.0 { rate = 6.0 }
  angle = (angle + rate).clamp(min(angle, -60.0), max(angle, 60.0))
}

fn leveled(attitude: Attitude) -> Attitude {
  Attitude {
    heading: attitude.heading,
    pitch: attitude.pitch - attitude.pitch.clamp(-6.0, 6.0),
    roll: attitude.roll - attitude.roll.clamp(-6.0, 6.0),
  }
}
