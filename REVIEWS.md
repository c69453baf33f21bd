# Reviews

## 2027-01-09, of d8ee570
I drove the library from a caller of my own, with the outings in tests/outing.tests, in the Alps unless it says otherwise. Fields are in µT, and steel is north, east and down. I tried stopping beside steel and walking away, with and without a new battery; a bus that fails at random; a noisier sensor; strong hard and soft iron; sensor gain; damaged calibrations; eight hours' rest; and long days of mixed activity in all five regions. Those days had no wrong `high` in 40,000 sightings, and no hour had over 1,800 resets.

### Bugs
**1. Walking away from a railing can make its field the Earth's.**

```stet
var outing = Outing.calibrated(1)
outing.device.nearby = vec3(1.0, 11.0, -2.0)
outing.spend(120, :handling)
outing.device.nearby = vec3(0.0, 0.0, 0.0)
outing.spend(75, :walking)  // All of the walk is in open country.
outing.device.nearby = vec3(1.0, 11.0, -2.0)
outing.spend(20, :sighting)
heading = outing.sight()
```

- Right: the local field stays as it was, so the open trail is `high` and the railing is still `low`. By rule 6, a field that stays put never costs the calibration, and NOTES.md only takes a field for the Earth's if it stayed the same through the walk. The hiker never walked in this one.
- Seen: during the walk, the calibration's vertical part goes from 44.5 to 42.7, which is the railing's. In the open, a right heading is then `low`. Back at the railing, where it had been `low`, the heading is **`high`, with `steer`, and 26° out**. Without the first stop, that last sighting is `low`.
- How often: 196 of seeds 1 to 200. With steel of (-10, 5, 4), where the advice itself is `walk`, it's 117, and in Ecuador with (-4, 11, 3) it's 186. With steel of 5 or 12 µT in any direction, it's 40 or 15 of 1,000.

**2. A battery that's changed beside a railing is learned with the railing's field, on the walk away.**

As above, but with steel of (6, 13, -6) both times, and `outing.change_battery(30.0)` before the handling. The advice after the handling is `walk`.

- Right: the battery is learned, and the local field stays as it was. NOTES.md says that if the field changes while a new battery's fit is waiting, the fit gets a new trial, in which it has to find the local field. Here the vertical part changes by 6 µT as the walk begins.
- Seen: the calibration's vertical part goes from 44.5 to 38.2, which is the railing's. The open trail is `low`, and back at the railing the heading is **`high`, with `steer`, and 25° out**. README.md has none of 3,000 trusted beside steel of 4 µT, and doesn't say that walking away changes that.
- How often: 197 of 200, against 1 of 200 for this steel with no new battery. It also happens with steel that changes the vertical part by over 10 µT and leaves the strength alone. With steel of 5, 12 or 25 µT in any direction, it's 103, 104 or 49 of 1,000.

**3. `resume` accepts a field whose vertical part is larger than its whole strength.** This one is minor.

- Input: a good calibration with `Field { strength: 20.0, vertical: 70.0 }`, or with 48 and -69.
- Right: `ImplausibleCalibration`. NOTES.md says that it refuses a field that the Earth couldn't have.
- Seen: it's accepted. The first was `low` until 71 s of following the advice had put it right.

### For the owner to decide
These aren't in README.md's limits:
- **A sensor that reads high never calibrates in a strong field.** At 66 µT with a gain of 1.07, none of 200 obedient hikers reached `steer` or `best_here` in fifteen minutes. In Tasmania, with 1.1 and the tests' soft iron, 21 of 100 didn't, and at 22.5 µT with 0.9, 43 didn't. NOTES.md does refuse a fit outside 20 to 70 µT, but rule 9 has no such exception.
- **A flaky bus costs headings with no magnet near.** With 1 in 100 magnetometer calls failing, an hour had 1,479 bus errors and 812 more reads with no heading. With 5 in 100, it had 6,869 and 4,973.
- **A sensor that's unplugged while it says `steer` then says `hold_still`, 100,** still after ten minutes. Only the `BusError` shows that anything is wrong.
- **Small steps add up without a walk.** After four rounds of 1.1 µT more steel, a battery of 1.5 µT and three minutes' handling, the local field had moved by over 3 µT in 81 of 200, and by up to 5.4.

These are named in README.md or NOTES.md, and can hurt a hiker. Each of the table's gave `high` on a heading that was over 5° out:

| Case | Of 200 | By up to |
|-|-|-|
| Sideways steel of (-2, 9, 0) | 200 | 26° |
| Handling it for 90 s beside steel of (5, 12, 8), with a vibration of 0.1 g that passes for a walk | 198 | 26° |
| A steady sideways push of 0.1 g | 197 | 13° |
| A first calibration beside steel of 12 µT | 170 | 35° |
| Steel of 12 µT that comes along on a hike | 162 | 34° |
| An accelerometer bias of 0.09 g across the device | 67 | 11° |
| A magnet that comes and goes in the wait for a reset, and leaves 4 µT on the device | 28 | 11° |
| A battery of 4 or 30 µT, changed with the power on, before any turn | 24 or 1 | 11° or 117° |
| A battery of 3 µT beside steel of (1, 11, -2.4), or of 30 µT beside any of 12 µT | 11 or 4 | 26° or 32° |
| A battery of 8 µT in Lapland, with only level sightings | 2 | 41° |

Following the advice also led nowhere in fifteen minutes for 8 of 200 hikers with a battery of 4 µT in Lapland (see the open question in NOTES.md), and for all 200 at a dip of 87°.
