# compass
This package is a driver for a handheld compass. It calibrates itself from ordinary handling, so a hiker needn't wave it in circles at every trailhead. It resets a sensor that a magnet has upset, tells a changed battery from a steel railing, and gives a tilt-corrected heading with a confidence level. When you can't steer by it, it says what to do.

It has only been tested in simulation, and **a heading of high confidence can still be wrong**. [Limits](#limits) says when.

## Getting a heading
In your project, run `stet add DIR trail/compass`, where DIR is this folder. Then call `read` about ten times a second. This program lets a simulated hiker handle a new compass for a minute, and looks at it every ten seconds. Save it as src/main.stet, and start it with `stet run`.

```stet
import trail/compass { Compass, NoHeading }
import trail/compass/sensors { Accelerometer, Magnetometer }
import trail/compass/simulation { Device, Hiker }

fn main() {
  var driver = Compass(), device = Device(1), hiker = Hiker(1)
  for tick in 1..=600 {
    hiker.move(edit device, :handling)
    heading = (with Magnetometer, Accelerometer = edit device { some(driver.read()) })
      catch NoHeading(_) { none }

    if tick % 100 != 0 { continue }
    if heading is some(found) and found.confidence is :medium | :high {
      Console.print("{found.degrees}°, with {found.confidence} confidence")
    } else {
      Console.print("{driver.advice()} ({driver.progress()}% done)")
    }
  }
}
```

It prints this:

```text
roll (24% done)
tip (62% done)
roll (86% done)
hold_still (100% done)
91°, with medium confidence
164°, with medium confidence
```

For a longer hike, with a railing, a magnet and a new battery, run `stet run demo/main.stet` in this folder.

On real hardware, provide the two ports in sensors.stet, which gives their axes and units. To keep a calibration while the power is off, store `driver.calibration` when it changes, and start with `Compass.resume(saved)`.

### What a read gives
A heading's `degrees` go from 0 to 359, clockwise from magnetic north. Its `confidence` is one of these:
- `high` means that you can steer by it.
- `medium` is fit for a glance. The hand is unsteady, or the field or the device's nose is steep.
- `low` means that the field or the calibration is in doubt, or that the device is far too shaky or steep.
- `uncalibrated` means that the heading could be anything.

Its `disturbance` is `absent` until a calibrated compass finds a wrong field, and then `unexplained` until the cause is known. It becomes `nearby` if it stays put, like a railing's, or `on_device` if it turns with the device and is being learned. `strength` is the field in µT, and `is_flagged` says whether that's outside `expected_band()`.

A read fails with `NoHeading` if the field is too strong to measure, the device is falling or knocked, its nose or the field is vertical, or the sensor is waiting for a full reset. It also passes on a sensor's `BusError`. A failure can last as long as its cause, so keep reading and show the advice.

### What to tell the hiker
After every read, even one that fails, `advice()` says what to do:
- `steer` says to steer by the heading.
- `move_away` says to take the compass away from a magnet.
- `walk` says to walk on, away from any steel, with the compass in your hand. It's also given when 90 seconds of movements haven't helped. That walk takes ten seconds the first time, and 70 after that.
- `turn`, `tip` and `roll` are the *movements*. They say to face another way, to swing the nose up and down, or to swing the device from side to side. Swing it by 60° or more each way.
- `best_here` says that the field is too steep for `high`, as it is from a dip of about 70°. Use the heading as far as its confidence allows, or rest the compass on something.
- `hold_still` says to hold it level and steady.

`progress()` says how much of that is done, from 0 to 100, and falls back when work is lost. For a walk or a quarter turn, it's the share that has been made.

A simulated hiker who follows the advice can typically steer after 4 seconds with a saved calibration, and after 25 to 50 with none or with a new battery. Leaving a railing takes about 20 seconds, and learning a distant region's field takes just over a minute.

## How it works
A calibration has two parts. The *correction* removes the device's own distortion. The *local field* is the strength and the vertical part that the compass expects of the Earth's field.

The driver keeps a table with one reading for each of 96 directions, and fits an ellipsoid to it to get a new correction. That goes on *trial* against the correction in use, on *held-back* readings that arrive after the fit. A fit that does clearly better is a *winner*. If a winner finds a different local field, the hiker has either traveled or is standing beside steel, so it *waits* for a minute's walk.

The driver also compares each reading with the local field. A field that has been wrong raises a *doubt*, and so does `resume`. A changed battery can look right at some headings, so the doubt lasts until the field has been right through a quarter turn.

A read takes about 0.15 µs on a desktop processor, or 0.4 µs beside steel (bench/main.stet), and uses no clock. To follow the code, start at `Compass.find_heading` in compass.stet. Each file in driver/ begins by saying what it does, and NOTES.md has the detailed rules.

## What's proved
These hold whatever the sensors say, and whatever calls came before. `stet prove` checks them.

**Headings.** A read never panics, and it ends if the sensors answer. With the simulated sensors, it allocates nothing. A heading is from 0 to 359, and is flagged exactly when the corrected field's strength is outside the expected band. That band is 20 to 70 µT until the compass is calibrated, and then 5% either side of a local strength that's in that range.

**Confidence.** It's `uncalibrated` exactly when there's no calibration. Otherwise it's `low` if the heading is flagged or has a disturbance, a winner is waiting, or the heading's estimated noise is over 25°. Failing those, it's `medium` if the noise is over 4°, and `high` if it isn't.

**The sensor.** Set and reset pulses alternate within a read, with one before each measurement. An overflow gives no heading, and changes neither the table nor the calibration. Nor does any later read, until the sensor has had a full reset. A field is only used if the sensor's offset is within 1 µT, on every axis, of what it was just after that reset.

**Full resets.** One is only due in the first read of a new or resumed compass, after an overflow or a magnetometer's bus error, or when the offset has moved by more than that. They take more power than the pulses, so after one that was answered, the next 19 reads have none. One that's due is tried as soon as that allows. That makes at most 1,800 in an hour, though a new or resumed compass starts the count again.

**The correction.** It only changes to a winner. That was fitted to at least 16 distinct directions, by a fit that isn't loose, and then scored on the first held-back reading from each of at least 16. Its error there is at most 0.45 µT, and at least 0.12 µT better than that of the correction in use. A first calibration may instead leave the raw readings alone, if their error is at most 0.45 µT both there and in the table. A compass never loses its calibration, and `resume` accepts any that a compass has learned.

**The local field.** After the first calibration, it only changes to the one that a winner found in its trial, or that a minute's walk measured. Such a walk takes at least 600 reads with footsteps, and its measurement has no other reading, and none from before it began. Without a walk, one winner moves the strength or the vertical part by 3 µT at most. If the correction in use had an error of over 1.2 µT in the trial, as with a new battery, it moves them by 1.2 µT at most.

**The advice.** Choosing it changes nothing else in the compass. It's `steer` exactly when the read gave a heading of high confidence, and `move_away` exactly when it overflowed. Otherwise it's `walk` while a winner waits or a heading's disturbance is `nearby`, and a heading only gets any other walk when movements haven't helped. `best_here` and `hold_still` need a calibration, and never come with a flagged or disturbed heading. `best_here` always has a heading. A movement stands for 30 reads before another movement or `hold_still` replaces it. After those, a heading only gets a movement if it's uncalibrated, flagged or disturbed, or the field has just been vertical.

**The progress.** It's 100 exactly with `steer`, `best_here` and `hold_still`, and 0 with `move_away`. Except in a quarter turn, a movement's is under 50 until a fit is on trial, or else it's 99 because the movement is only standing for its 30 reads.

Two more rules are proved of one part of the driver, and only tested of the whole. After a new battery, later winners keep the local field within 1.2 µT of the earlier one, until a minute's walk. And the walks for failed movements take 100 reads with footsteps, or later 700 that standing counts back down, unless nothing is left to mend before then.

## What's only tested
**Nothing proves that a heading is the right one, or that the local field is really the Earth's.** These are only tested, with `stet test`:
- Calibration is reached at all, and is accurate. It typically leaves the worst heading about 1° out.
- The measurements that the proved rules rely on are right. Those are the field and the sensor's offset, a reading's direction, a fit's error and looseness, a heading's noise, and a walk's footsteps and field.
- A magnet or a disturbance is noticed, a battery is told from a railing, and a railing costs no calibration.
- A journey is learned, and so is a change of any size on the device. Handling and a walk put a damaged calibration right.
- A doubt or a winner's wait begins and ends when it should, and tilting doesn't pass for the quarter turn.
- The advice asks for the movement that's lacking, gives it 90 seconds, chooses rightly between `best_here` and `hold_still`, and leads to `steer` or `best_here`. The progress is the right share.
- The advice doesn't affect later headings, and putting off resets changes nothing where they were 20 reads apart anyway.

The simulated hiker tilts the device at random on both axes, and the simulated accelerometer has only noise. Just a few tests depart from that. The outings are random, so many tests ask for success in 196 of 200, and a long `stet test --for` can find a rare outing that misses a test's limit.

## Limits
The figures come from simulated outings, in the Alps (48 µT, dip 63°) unless they say otherwise.

### Limits that can mislead a hiker
These can give a wrong heading with `high`, `steer` or `best_here`, or hide a fault.

- **Calibrate in the open.** A first calibration takes its trial's field for the Earth's, even if it ends on a walk, and it never asks for a walk. Beside steel of 2, 5 or 12 µT, 20, 67 or 87 in 100 hikers had headings over 5° out, by up to 36°. Stronger steel can give any error.
- **A minute's walk in steady steel passes for a journey.** The steel may be a long bridge, or come along in a vehicle or a rucksack, and any shake like that of footsteps counts as walking. After three minutes in an added 15 µT, 87% of sightings were `high`, and up to 45° out. Away from the steel, headings are right at once, but `low` until another walk.
- **Sideways steel can go unnoticed.** The compass can't see a field that changes neither the strength nor the vertical part by 1.2 µT. One of 10 µT can turn the heading by 25°, and by more near the poles. Steel of 2, 5 or 12 µT in any direction misled 14, 11 or 3 in 100 hikers, by up to 34°. Footsteps hide 5 to 8 µT more of the vertical part, and can delay noticing 12 µT by a few seconds.
- **A changed battery can hide until the device turns,** and a small one until it's tilted widely. With the power on, a change of 2, 4 or 8 µT misled 28, 14 or 5 in 100 hikers, by up to 24°, and one of 30 µT misled 5 in 1,000, by up to 175°. At a dip of 77°, with only level sightings, 7 in 100 batteries of 8 µT were trusted at 15° to 56° out. After `resume`, a change of 4 µT misled 2 in 100, by up to 12°, and larger ones misled none.
- **A battery that's changed beside weak steel can pass that as the local field.** With a battery of 30 µT, up to half were trusted if the steel changed the strength or the vertical part by 1.5 µT, and none at 4 µT. With steel of 12 µT in any direction, 2 in 100 were, at up to 34° out.
- **Small changes can move the local field without a walk.** A battery of only a few µT passes for a refinement, which may move it by 3 µT. Beside weak steel, about 12 in 100 such batteries were trusted at 25° out. A larger battery's rough fit can be refined in that way after `resume`. Small steps of steel and battery can add up to over 3 µT.
- **A brief magnet raises no doubt** if it overflows just one read, or none, as when it comes and goes during the wait for a reset. Where it left 4 µT on the device, about 25 of 200 sightings were a wrong `high`.
- **The accelerometer isn't calibrated.** A gain that's 10% out does no harm, but a bias of 0.09 g along z can put headings 5° out, and the strength by a tenth. A bias across the device has to be under 0.02 g, since 0.04 g gave errors of 5°, and 0.09 g gave 11°. The driver also assumes that the two sensors' axes are aligned, and that the magnetometer's noise is at most about 0.3 µT.
- **A steady push passes for gravity,** as in a vehicle on a long bend. A sideways sway is also missed while the device turns. With 0.1 g of it, 5 in 100 reads were `high` and 10° to 17° out.
- **A rough calibration stays until a better one wins a trial,** which takes wide turns and tilts. A magnet that passed during the first calibration left 1 in 100 over 5° out, and 2 in 1,000 stayed up to 15° out until a walk. Very rarely, a battery's fit from both beside steel and away from it wins on a walk. The one known case was 11° out, and `low`, until a hike mended it.
- **Swinging it at arm's length beside a post** gives a field that really does vary with the heading. In 2 of 100 five-minute stays, that was learned as the device's own. Handling it elsewhere undoes that.
- **Tilting can pass for the quarter turn in a hand that shakes as hard as footsteps.** After two minutes, it had in up to 2 in 100 outings that took the nose over the vertical, and otherwise in 1 in 200 at a dip of 77°.
- **A walk's sway is only estimated.** With 0.16 g of it, a journey's field was learned up to 1.2 µT out, and in a steep field hardly ever. A sway of 0.3 g that's only east and west mimicked steel that had just been left in 5 of 100 walks.
- **An unplugged sensor can say `hold_still`, with a progress of 100.** Only the `BusError` shows that anything is wrong.
- **`resume` can't detect all damage.** It only checks that each part of a calibration is within its range, so it even accepts a vertical part that's larger than the strength.

### Limits that keep a hiker waiting
- **It only calibrates once it has been tilted widely,** and in a steep field that has to be on both axes. Carried nose down and taken out level once a minute, it took 3 to 9 looks at a dip of up to 60°, and from 66° hardly ever calibrated in 40. Turn it about in the hand for a minute or two.
- **Level the nose before you roll it.** With the nose 75° down, `roll` never ended in 38 of 200 outings.
- **In a steep field, swing it widely.** Leveling it between swings of 60° left 20 of 200 uncalibrated after fifteen minutes in Lapland, where the dip is 77°. Swings of 75° left none.
- **Carried nose down, it usually stays in doubt** until it's taken out and given its quarter turn. A turn doesn't count with the nose within 10° of the vertical, or about 20° on a walk.
- **A field that reads over 70 µT may never calibrate,** as with a sensor that reads high in a strong region.
- **Within 5° of a vertical field, it asks for movements and walks for ever,** as near a magnetic pole. If steel made the field vertical during the first calibration, getting out takes five minutes or more, and can take over fifteen.
- **It can't tell you which way to walk.** Steel that's too weak to be called `nearby`, or too strong to calibrate beside, takes about two minutes to leave. If it comes along, the compass can go on asking for walks and movements.
- **It only knows a walk by a shake of over 0.08 g,** so gliding on skis may never finish one. Movements that shake as much, or are slower than about 10° a second, put off the walk that follows 90 seconds of them.
- **A small journey is slow to learn.** A change of 1.2 to 2.4 µT takes over four minutes of following the advice, and took over six for up to 2 in 100 hikers, and half an hour for one of 11,000. A walk with no stop can't show a change in the vertical part alone of under 7 or 8% of the strength, so that stays `low`.
- **A new battery can be `low` until a walk.** That's usual beside steel. In open country, it happened with up to 3 in 1,000, or 2 in 100 if they differed by only 2 to 4 µT.
- **A small battery in a steep field can make the advice flicker** between a movement and `hold_still`. At a dip of 77°, 98 in 100 hikers were through in about two minutes, and the slowest of 4,000 in six.
- **A hand that can't keep within about 0.02 g** may be told to `hold_still` for as long as it shakes.
- **Waiting for a full reset costs up to 19 headings,** which fail with `awaiting_reset`. That happens after a magnet, or if the offset moves by 1 µT too soon after a reset for any other reason, as a very noisy sensor's can. A bus error in the read of a reset costs 19 more headings too. The wait counts toward a doubt, so even two reads of overflow call for a quarter turn.
