# compass
A driver for a handheld compass that calibrates itself from ordinary handling. It resets a sensor that a magnet has upset, tells a changed battery from a steel railing, and gives a tilt-corrected heading with a confidence level. It uses no heap and no clock.

## Using it
Add the package with `stet add DIR trail/compass`, where DIR is this folder, and call `read` about ten times a second.

```stet
import trail/compass { Compass }
import trail/compass/sensors { Accelerometer, Magnetometer }
import trail/compass/simulation { Device, Hiker }

fn main() {
  var driver = Compass(), device = Device(1), hiker = Hiker(1)
  for tick in 0..900 {
    hiker.move(edit device, :handling)
    heading = (with Magnetometer, Accelerometer = edit device { driver.read() })
      catch compass.NoHeading(_) { continue }

    if tick % 30 == 0 and heading.confidence is :medium | :high {
      Console.print("{heading.degrees}°")
    }
  }
}
```

For real hardware, provide the two ports in sensors.stet, which gives their axes and units. To keep a calibration while the power is off, store `driver.calibration` when it changes, and start with `Compass.resume(saved)`.

| A heading has | Meaning |
|-|-|
| `degrees` | 0 to 359, clockwise from magnetic north |
| `confidence` | `high`: steer by it. `medium`: the hand is unsteady, or the field is steep. `low`: the field is in doubt, or the device is far too shaky. `uncalibrated`: it could be anything |
| `disturbance` | `absent`, `unexplained` so far, `nearby` (it stays put, like a railing) or `on_device` (it turns with the device, and is being learned) |
| `strength`, `is_flagged` | The field in µT, and whether it's outside `expected_band()`. That's 20 to 70 µT at first, and the local field ±5% once calibrated |

A read fails with `NoHeading` if the sensor overflows, the device is falling or knocked, or its nose or the field is vertical. It passes on a provider's `BusError`. After either, just read again.

demo/main.stet takes a short hike, and prints this:

```text
The peak is at 70°.             confidence    disturbance
Out of the box            327°  uncalibrated  absent       45 µT
A minute of handling       70°  high          absent       49 µT
Beside a steel railing     40°  low           nearby       61 µT flagged
Further down the trail     69°  high          absent       49 µT
Against a magnetic clasp  no heading: the field is too strong to measure
Away from the clasp        70°  high          absent       49 µT
A new battery             104°  low           unexplained  57 µT flagged
  (It turns with the device, so it's relearned.)
Another minute             69°  high          absent       50 µT
```

## How it works
| In driver/ | |
|-|-|
| magnetic | Reads after a set pulse and after a reset pulse. Half their difference is the field, and half their sum is the sensor's offset. An overflow, or a jump in that offset, brings a full reset |
| tilt | Finds down, the hand's shake, and the heading |
| directions | Keeps one reading for each of 96 directions |
| ellipsoid, equations | Fit the correction that makes the field's strength and vertical part the same in all of those |
| learner, trial | Try a fit against the correction in use, on readings that arrive afterward |
| watch | Compares the field with the local one, and sees whether a difference stays put |

In simulation, calibrating typically takes 20 to 55 seconds of handling (turning it, and tilting it by up to 70° both ways), the longest near the poles, and leaves the worst heading about 1° out. A read takes about 0.1 µs on a desktop processor, or 0.35 µs on average beside steel (bench/main.stet).

## What's proved
For any sensor output, and any calls that came before:
- A read never panics, and always ends if the sensors answer. Its heading is from 0 to 359. With the simulated sensors, it allocates nothing.
- A heading is flagged exactly when the corrected field's strength is outside `expected_band()`. One that's flagged, or has a disturbance, never has medium or high confidence. The band's width is only tested.
- A read in which the magnetometer overflows gives no heading, and changes neither the table nor the calibration. The sensor is reset before it's read again.
- Within a read, set and reset pulses alternate, with one before each measurement.
- The correction only changes to a candidate that was fitted before that read, and has won its trial against the correction in use: 16 directions fitted, 16 held back, and on those an error of at most 0.45 µT that's at least 0.12 µT better. Counting the directions and measuring the errors are only tested.
- `resume` accepts any calibration that a compass has learned.

## What's only tested
Everything about accuracy is tested against the simulation, and none of it on real hardware: headings at any tilt, cancelling the offset, noticing an upset sensor, the fit, that a calibration is reached at all, the confidence levels, and telling a battery from a railing.

## What it can't do
- It can't see a disturbance that changes neither the field's strength nor its vertical part by 1.2 µT. A sideways one of some 10 µT can turn the heading by 25° unnoticed, and by more near the poles. A changed battery can hide in the same way until the device turns.
- A walk of over a minute beside steel whose field stays the same, as a long bridge's or a pipeline's might, passes for a journey. That field is then taken for the Earth's, and **wrong headings get high confidence**. After three minutes in an added 15 µT, 87% of simulated sightings had it, and were up to 45° out. Away from the steel the headings are right at once, but low until another such walk. It's the same if the first calibration is made beside steel. Anything that shakes the device as footsteps do counts as walking.
- It only calibrates once it has been tilted widely, and where the field is steep, that has to be from side to side as well as nose up and down. Walking with it level isn't usually enough. Carried nose down, always the same way up, and taken out level once a minute, it typically took 3 to 9 looks at a dip of up to 60°. At 66°, 95% of outings were still `uncalibrated` after 40 looks, and at 77° all were. A minute or two of turning it about in the hand is then needed.
- Swinging it at arm's length beside a post gives a field that really does vary with the heading. In about 2 of 100 simulated five-minute stays that was learned as the device's own. Handling it elsewhere undoes that.
- It assumes that the two sensors' axes are aligned, and that the magnetometer's noise is at most about 0.3 µT.
- It doesn't calibrate the accelerometer. A gain that's 10% out does no harm. A bias of 0.09 g along z can put headings 5° out, and the strength by a tenth. A bias across the device looks like a tilt, and has to be under 0.02 g: at a dip of 63°, 0.04 g gave headings of high confidence that were 5° out, and 0.09 g gave 11°.
- It takes a steady push for gravity, as in a vehicle on a long bend.
