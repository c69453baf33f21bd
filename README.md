# compass
A driver for a handheld compass that calibrates itself from ordinary handling. It resets a sensor that a magnet has upset, tells a changed battery from a steel railing, and gives a tilt-corrected heading with a confidence level. When you can't steer by it, it says what to do. It uses no heap and no clock.

## Using it
Add the package with `stet add DIR trail/compass`, where DIR is this folder, and call `read` about ten times a second.

```stet
import trail/compass { Compass }
import trail/compass/sensors { Accelerometer, Magnetometer }
import trail/compass/simulation { Device, Hiker }

fn main() {
  var driver = Compass(), device = Device(1), hiker = Hiker(1)
  for tick in 0..900 {
    hiker.move(edit device, :handling)
    heading = (with Magnetometer, Accelerometer = edit device { some(driver.read()) })
      catch compass.NoHeading(_) { none }

    if tick % 30 != 0 { continue }
    Console.print("{driver.advice()} {driver.progress()}%")
    if heading is some(found) and found.confidence is :medium | :high {
      Console.print("{found.degrees}°")
    }
  }
}
```

For real hardware, provide the two ports in sensors.stet, which gives their axes and units. To keep a calibration while the power is off, store `driver.calibration` when it changes, and start with `Compass.resume(saved)`.

| A heading has | Meaning |
|-|-|
| `degrees` | 0 to 359, clockwise from magnetic north |
| `confidence` | `high`: steer by it. `medium`: the hand is unsteady, or the field is steep. `low`: the field is in doubt, a better calibration is waiting for a minute's walk, or the device is far too shaky. `uncalibrated`: it could be anything |
| `disturbance` | `absent`, `unexplained` so far, `nearby` (it stays put, like a railing) or `on_device` (it turns with the device, and is being learned) |
| `strength`, `is_flagged` | The field in µT, and whether it's outside `expected_band()`. That's 20 to 70 µT at first, and the local field ±5% once calibrated |

A read fails with `NoHeading` if the sensor overflows, the device is falling or knocked, its nose or the field is vertical, or the sensor is waiting for a full reset. It passes on a provider's `BusError`. After either, just read again.

A full reset takes more power than the ordinary pulses, so they're at least 20 reads apart. At ten reads a second, **an hour takes at most 1,800 full resets**, even against a magnet. Each `Compass()` or `resume` starts a new count, and resets in its first read. While a reset is put off, an overflow still says `move_away`, but a sensor that a magnet has upset isn't believed. So once the magnet has gone, up to 19 reads may fail with `awaiting_reset`.

demo/main.stet takes a short hike, and prints this:

```text
The peak is at 70°.       advice                 confidence    disturbance
Out of the box            turn         0%  327°  uncalibrated  absent       45 µT
A minute of handling      steer      100%   70°  high          absent       49 µT
Beside a steel railing    walk         0%   40°  low           nearby       61 µT flagged
Further down the trail    steer      100%   69°  high          absent       49 µT
Against a magnetic clasp  move_away    0%  no heading: the field is too strong to measure
Away from the clasp       turn         0%   70°  low           unexplained  49 µT
After a look around       steer      100%   70°  high          absent       49 µT
A new battery             roll         2%  103°  low           unexplained  56 µT flagged
  (It turns with the device, so it's relearned.)
Another minute            steer      100%   70°  high          absent       50 µT
```

## Following the advice
After every read, even one that fails, `advice()` says what to do, and `progress()` says how much of that is done, from 0 to 100. The progress falls back when work is lost.

| Advice | What to do | Progress |
|-|-|-|
| `steer` | Steer by the heading. Its confidence is `high` | 100 |
| `move_away` | Take it away from the magnet | 0 |
| `walk` | Walk on, away from any steel, with the compass in your hand | The share of a minute's walk, though leaving the steel ends that sooner. If movements haven't helped in 90 s, the share of ten seconds, or of 70 if they fail again |
| `turn` | Keep turning, to face another way. Tipping or rolling it doesn't count | If only a quarter turn is missing, the share of that. Otherwise as for `tip` |
| `tip` | Swing the nose up and down, by some 60° each way | Under 50 while it gathers readings, and from 50 while it tries a fit |
| `roll` | Swing it from side to side, as widely | As for `tip` |
| `best_here` | The field is too steep for `high`, as it is from a dip of about 70°. Use the heading as far as its confidence allows, or rest the compass on something | 100 |
| `hold_still` | Hold it level and steady | 100 |

Standing counts a walk back down, unless it's the one of ten seconds. After that one, each walk for failed movements is 70 seconds, until the advice has been `steer`, `best_here` or `hold_still`. Either ends as soon as no movement is needed.

A movement stands for at least three seconds before another movement or `hold_still` replaces it. If nothing is lacking before then, its progress waits at 99. This is how long 1,000 simulated hikers took to reach `steer` or `best_here`, moving it by 60° a second. They were in the Alps (48 µT, dip 63°) unless it says otherwise, and ten seconds' walk left any steel behind.

| Starting from | Typically | 98 in 100 |
|-|-|-|
| A saved calibration | 4 s | 6 s |
| No calibration, at a dip of 20° to 35° | 25 s | 35 s |
| No calibration | 35 s | 50 s |
| No calibration, at a dip of 72° to 77° | 40 to 50 s | 60 to 75 s |
| No calibration, on a device whose own field is only 0.5 to 1 µT | 35 s | 50 to 65 s |
| No calibration, after five minutes nose down in a pocket, at a dip of 66° | 20 s | 35 s |
| A new battery of 30 µT | 30 s | 45 s |
| A magnetic clip of 300 or 500 µT | 45 s | 60 s |
| A magnet that has just been taken away | 7 s | 10 s |
| A railing | 20 s | 30 s |
| Steel that's too weak to be called `nearby` | 105 s | 110 s |
| No calibration, beside steel that's too strong to calibrate by | 130 s | 145 s |
| A journey to Ecuador | 65 s | 70 s |
| A journey that adds 2 µT, which is too little to be called `nearby` | 255 s | 260 s |
| A first calibration that was made beside steel of 2 µT, which has since been left | 255 s | 270 s |

### Where following it doesn't help
- With the nose steep, it can go on saying `roll` to a hiker who is rolling it, so level the nose first. In a steep field, leveling it between movements can keep it from calibrating, so tilt it both ways at once. These are bugs 6 and 7 in REVIEWS.md.
- A small battery in a steep field can make the advice go back and forth between a movement and `hold_still`, which restarts the 90 s. At a dip of 77°, with 2 to 8 µT, 98 in 100 hikers were through in about two minutes, and the slowest of 4,000 in six.
- A local field that's out by 1.2 to 2.4 µT is only mended by the second walk, so that takes over four minutes. Up to 2 in 100 took over six, and one of 11,000 over half an hour.
- Within 5° of a vertical field, as near a magnetic pole, it asks for movements and walks for ever. If steel made the field vertical during the first calibration, getting out takes five minutes or more, and can take over fifteen.
- It can't tell you which way to walk. If the steel comes along, as in a vehicle or a rucksack, it can go on asking for walks, or for walks and movements, or else learn the steel's field (see below).
- It only knows a walk by a shake of over 0.08 g. Gliding on skis may never finish one. Movements that shake as much, or that are slower than about 10° a second, put off the walk that follows 90 s of them.
- A hand that can't keep within about 0.02 g may be told to `hold_still` for as long as it shakes.

### Where following it ends in a wrong heading
`steer` is only as good as high confidence, so all of "What it can't do" applies to it and to `best_here`. Of 1,000 hikers in the Alps who stopped at the first of those two, these had some sighting over 5° out:

| Starting from | Wrong | By up to |
|-|-|-|
| No calibration, in open country | None | |
| **No calibration, beside steel of 2, 5 or 12 µT.** It learns that field as the Earth's, and never asks for a walk, so calibrate in the open | 20, 67 or 87 in 100 | 8°, 15° or 36°, and any amount beside stronger steel |
| A calibration, and then steel of 2, 5 or 12 µT | 14, 11 or 3 in 100 | 7°, 14° or 34° |
| **A calibration, and then steel of 2, 5 or 12 µT that comes along.** A walk of a minute or 70 s learns its field as the Earth's | 14, 63 or 86 in 100 | 7°, 14° or 34° |
| A battery of 2, 4 or 8 µT, changed with the power on. It's more at a steeper dip | 28, 14 or 5 in 100 | 7°, 13° or 24° |
| A battery of 30 µT, changed with the power on, which can look right until the device turns | 5 in 1,000 | 175° |
| A battery of 4, 8 or 30 µT, and then `resume` | 2 in 100, none, or none | 12° |

## How it works
| In driver/ | |
|-|-|
| magnetic | Reads after a set pulse and after a reset pulse. Half their difference is the field, and half their sum is the sensor's offset. An overflow, a jump in that offset or a bus error brings a full reset, once 20 reads have passed since the last |
| tilt | Finds down, the hand's shake, and the heading |
| sway | Notices a sideways push, which swings down but not the field |
| directions | Keeps one reading for each of 96 directions |
| ellipsoid, equations | Fit the correction that makes the field's strength and vertical part the same in all of those |
| learner, trial | Try a fit against the correction in use, on readings that arrive afterward |
| watch | Compares the field with the local one, and sees whether a difference stays put |
| survey | Measures the field that a walk goes through, from its footsteps alone |
| turn | Tells when the nose has turned to face another way |
| handling | Tells turning, tipping and rolling apart, and counts which there has been least of |
| guide | Chooses the advice, and works out its progress |

In simulation, calibrating typically takes 20 to 55 seconds of handling (turning it, and tilting it by up to 70° both ways), the longest near the poles, and leaves the worst heading about 1° out. A read takes about 0.15 µs on a desktop processor, or 0.4 µs on average beside steel (bench/main.stet).

## What's proved
These hold for any sensor output, and any calls that came before. A calibration has two parts: the *correction*, which removes the device's own distortion, and the *local field*, which is the strength and vertical part that it expects of the Earth's. A newly fitted correction is a *candidate*. Its *trial* compares it with the one in use on later, *held-back* readings, and one that does well enough is a *winner*. A winner that finds a different field *waits* for a minute's walk before it's used.

**Nothing proves that the local field is really the Earth's.** It can be steel's, and wrong headings then get high confidence. "What it can't do" says when.

| Proved | Where the proof stops |
|-|-|
| A read never panics, and always ends if the sensors answer. Its heading is from 0 to 359 | That the heading is the right one is only tested |
| With the simulated sensors, a read allocates nothing | Your own providers might |
| A heading is flagged exactly when the corrected field's strength is outside `expected_band()`. That's 20 to 70 µT until it's calibrated, and then ±5% around a local field that's from 20 to 70 µT | |
| The confidence is `uncalibrated` exactly when there's no calibration. Otherwise it's `low` if a fit that has won its trial is still waiting, or the heading is flagged, has a disturbance, or has an estimated noise of over 25°. It's `medium` if that's over 4°, and `high` if not | Estimating the noise from the shake and the sway, noticing a disturbance, and how long a winner keeps waiting, are only tested |
| A read in which the magnetometer overflows gives no heading, and changes neither the table nor the calibration. The same goes for every later read, until the sensor has been reset | |
| After a full reset that the sensor answered, a compass tries no other in that read or the next 19, even if they fail. One that's due is tried as soon as that allows. A new or resumed compass starts a new count, and tries one in its first read | That this changes nothing where resets were 20 reads apart anyway is only tested |
| A field is only used if it was measured just after a reset, or the sensor's offset is within 1 µT, on every axis, of what it was then. The sensor is only reset at first, when its offset has moved further, or after it has overflowed or failed to answer | That a magnet moves the offset, and working out the field and the offset from two reads, are only tested |
| Within a read, set and reset pulses alternate, with one before each measurement | |
| A candidate is fitted to readings from at least 16 distinct directions, and its fit isn't loose. It's then scored beside the correction in use, only on later readings, and only on the first from each direction | Which direction a reading is in, the fit, its looseness and the sum that gives an error are only tested |
| The correction only changes to a candidate that has won that trial: on 16 or more directions, its error is at most 0.45 µT, and at least 0.12 µT better | |
| A first calibration is such a winner, or else leaves the raw readings alone, if they had an error of at most 0.45 µT both in such a trial and in the table. A compass never goes back to having none | That one is ever reached is only tested |
| The local field only changes to the one that a minute's walk measured, or without a walk, to the one that a winner found in its trial. A walk's measurement has no reading from before the walk began, and none without footsteps. A walk begins again once standing has counted it down to nothing. Without that walk, one winner moves the strength or the vertical part by 3 µT at most. A minute's walk takes at least 600 reads with a shake of over 0.08 g | Working out the field from those readings, and whether it differs enough to be adopted, are only tested. Several winners can add up to over 3 µT. Any such shake counts as walking, even on the spot |
| If the correction in use has an error of over 1.2 µT in the trial, as it does with a new battery, a winner that has had no walk moves the local field by 1.2 µT at most. Until a minute's walk, later winners don't take it over 1.2 µT from where it was before, either | A very small battery can give a smaller error, and `resume` forgets the earlier field (see below). The second sentence is proved of each step of learning, and only tested from one read to the next |
| `resume` accepts any calibration that a compass has learned | It also accepts a damaged one whose numbers are within its limits. That handling and a walk then put it right is only tested |
| The advice is `steer` exactly when the read has just given a heading of high confidence, and `move_away` exactly when it overflowed | |
| Otherwise it's `walk` while a winner is waiting. With a heading, it's `walk` if the disturbance is `nearby`, and else only for a winner, or when movements haven't helped | That this takes 90 s of handling is only tested |
| It's only `best_here` or `hold_still` with a calibration, and never with a heading that's flagged or has a disturbance. `best_here` always has a heading. With a heading, it's only a movement if there's no calibration, the heading is flagged or has a disturbance, the field has just been vertical, or the movement is still in its first 30 reads | Which movement is lacking, whether the field is vertical, and choosing between `best_here` and `hold_still`, are only tested |
| A movement stands for 30 reads before another movement or `hold_still` replaces it. A read with no heading doesn't restart the 90 s of handling that lead to a walk, and a read with footsteps doesn't count toward them | This row and the next are proved of the part that chooses the advice, given what it's told once a read. That it's rightly told of footsteps, a missing heading or the need for a movement is only tested. So is telling handling from lying still |
| The first walk for failed movements takes 100 reads with footsteps. Later ones take 700, which standing counts back down, until the advice has been `steer`, `best_here` or `hold_still`. Either ends as soon as nothing is left to mend | That the walk mends anything is only tested |
| The progress is from 0 to 100. It's 100 exactly with `steer`, `best_here` and `hold_still`, and 0 with `move_away`. Except in a quarter turn, a movement's is under 50 unless a fit is on trial, or it's 99 because nothing is lacking | The shares of a walk, a turn and a trial are only tested |
| Choosing the advice changes nothing else in the compass | That the next read's heading doesn't depend on it is only tested |

## What's only tested
Everything about accuracy is tested against the simulation, and none of it on real hardware. Besides the right-hand column above, that covers telling a battery from a railing, that a railing costs no calibration, that a journey or a change of any size on the device is learned, when a doubt begins and ends, that tilting doesn't pass for the quarter turn, and that following the advice leads to `steer` or `best_here`.

The simulated hiker tilts the device at random on both axes, and is shaken as much up and down as sideways, and the accelerometer has only noise. Only a few tests depart from that. The outings are random, so a long `stet test --for` can find a rare one that misses a test's limit. Four tests allow a rare outing an extra minute or a walk, and also ask that 196 of 200 outings need none.

## What it can't do
- It can't see a disturbance that changes neither the field's strength nor its vertical part by 1.2 µT. A sideways one of some 10 µT can turn the heading by 25° unnoticed, and by more near the poles. Footsteps hide some 5 to 8 µT more of the vertical part, and can delay noticing 12 µT by a few seconds.
- A changed battery can hide in the same way until the device turns, and a small one until it's tilted widely. At a dip of 77°, with only level sightings, 7 in 100 batteries of 8 µT got medium or high confidence while 15° to 56° out.
- A battery that's changed beside steel usually stays `low` until the steel is left behind, or a walk. But its fit can be 1 µT or so out, and so pass weak steel as the local field. **Wrong headings then get high confidence** there. After two minutes' handling with a battery of 30 µT:

  | The steel | Trusted |
  |-|-|
  | Changes the strength or the vertical part by 1.5 µT | About 40 to 50 in 100 |
  | By 2 µT | 6 to 12 in 100 |
  | By 2.4 µT, and turns the heading by 25° | 1.5 in 100 |
  | By 4 µT | None of 3,000 |
  | Adds 12 µT in any direction | 2 in 100, up to 34° out |

- A battery that differs by only a few µT can leave the calibration nearly right, so that its fit passes for a refinement, and moves the local field by up to 3 µT. Beside that steel of 2.4 µT, 11 to 13 in 100 batteries of 2 or 3 µT were trusted at 25° out, and the right headings further on were low until a walk. It was rare from 5 µT. A larger battery's rough fit can be refined in the same way, if the power is cycled before a walk.
- In open country, up to 3 in 1,000 batteries aren't learned until a walk, and are `low` until then. Up to 2 in 100 that differ by only 2 to 4 µT are learned, but stay low until a walk.
- A walk of over a minute beside steel whose field stays the same, as a long bridge's or a pipeline's might, passes for a journey. That field is then taken for the Earth's, and **wrong headings get high confidence**. After three minutes in an added 15 µT, 87% of simulated sightings had it, and were up to 45° out. Away from the steel the headings are right at once, but low until another such walk. It's the same if the first calibration is made beside steel. Only a position or the hiker's word could tell the two apart, and the driver takes neither. Anything that shakes the device as footsteps do counts as walking.
- Very rarely, a new battery's fit is made from readings both beside steel and away from it, and wins on a walk although it's rough. The one that's known was 11° out, and `low` at the next sighting. A hike mended it.
- A refined calibration has to win the same trial as a new one, so a small error can stay until the device has been turned and tilted widely.
- It only calibrates once it has been tilted widely, and where the field is steep, that has to be from side to side as well as nose up and down. Walking with it level isn't usually enough. Carried nose down, always the same way up, and taken out level once a minute, it typically took 3 to 9 looks at a dip of up to 60°. At 66°, 95% of outings were still `uncalibrated` after 40 looks, and at 77° all were. A minute or two of turning it about in the hand is then needed.
- A magnet that passes while it's first learning left about 1 in 100 first calibrations over 5° out. More handling refines most of them, but about 2 in 1,000 stayed 5° to 15° out until the hiker had walked. They're `low` while a better fit that has won its trial waits, but can be `high` before it has won, or between two trials. One in 47 was, after three minutes.
- Swinging it at arm's length beside a post gives a field that really does vary with the heading. In about 2 of 100 simulated five-minute stays that was learned as the device's own. Handling it elsewhere undoes that.
- It sees no field while an upset sensor waits for its reset. If the field was wrong just before, the wait counts as more of the same, so even two reads of overflow call for a quarter turn. If it was right, a magnet that comes and goes within the wait, and is too weak to overflow, raises no doubt.
- An offset that moves by 1 µT within 20 reads of a reset looks like a magnet, whatever moved it, and costs the headings until the next. A very noisy sensor can do that.
- It assumes that the two sensors' axes are aligned, and that the magnetometer's noise is at most about 0.3 µT.
- It doesn't calibrate the accelerometer. A gain that's 10% out does no harm. A bias of 0.09 g along z can put headings 5° out, and the strength by a tenth. A bias across the device looks like a tilt, and has to be under 0.02 g: at a dip of 63°, 0.04 g gave headings of high confidence that were 5° out, and 0.09 g gave 11°.
- It takes a steady push for gravity, as in a vehicle on a long bend. It also misses a sideways sway while the device is turning by as much. With 0.1 g of sway while looking around, 5 in 100 reads had high confidence and were 10° to 17° out.
- **Where footsteps hide whether the field has changed, the old local field stays.** A walk alone can't show a change in the vertical part of under some 7 or 8% of the strength, if the strength is the same. Such a journey stays `low` until a stop and a walk find the same field, as they do for a hiker who follows the advice.
- A walk's sway is only estimated. With 0.16 g of it, a journey's field was learned up to 1.2 µT out, and in a steep field hardly ever, until a gentler walk. A heavy sway that's only to the east and west can mimic steel that the hiker has just left: at 0.3 g, 5 in 100 such walks moved the local field by over 1.2 µT.
- A turn doesn't count while the nose is within 10° of the vertical, or about 20° on a walk, so carrying it nose down may not end a doubt. Tilting can pass for a turn if the device is shaken as hard as by footsteps. After two minutes of that at 0.12 g, it had in up to 2 in 100 outings that took the nose over the vertical, and otherwise in 1 in 200 at a dip of 77°.
