# Reviews

## 2027-01-09, of d8ee570
I drove the library from a caller of my own, with the outings in tests/outing.tests, in the Alps unless it says otherwise. Fields are in µT, and steel is north, east and down. I tried stopping beside steel and walking away, with and without a new battery; a bus that fails at random; a noisier sensor; strong hard and soft iron; sensor gain; damaged calibrations; eight hours' rest; and long days of mixed activity in all five regions. Those days had no wrong `high` in 40,000 sightings, and no hour had over 1,800 resets.

### Bugs
**1. Walking away from a railing can make its field the Earth's.**

```stet
var outing = Outing.calibrated(1)
outing.device.nearby = vec3(1.0, 11.0, -2.0)
outing.spend(120, :handling)
outing.device.nearby = vec3(0.0, 0.0, 0.0)
outing.spend(75, :walking)  // All of the walk is in open country.
outing.device.nearby = vec3(1.0, 11.0, -2.0)
outing.spend(20, :sighting)
heading = outing.sight()
```

- Right: the local field stays as it was, so the open trail is `high` and the railing is still `low`. By rule 6, a field that stays put never costs the calibration, and NOTES.md only takes a field for the Earth's if it stayed the same through the walk. The hiker never walked in this one.
- Seen: during the walk, the calibration's vertical part goes from 44.5 to 42.7, which is the railing's. In the open, a right heading is then `low`. Back at the railing, where it had been `low`, the heading is **`high`, with `steer`, and 26° out**. Without the first stop, that last sighting is `low`.
- How often: 196 of seeds 1 to 200. With steel of (-10, 5, 4), where the advice itself is `walk`, it's 117, and in Ecuador with (-4, 11, 3) it's 186. With steel of 5 or 12 µT in any direction, it's 40 or 15 of 1,000.

**2. A battery that's changed beside a railing is learned with the railing's field, on the walk away.**

As above, but with steel of (6, 13, -6) both times, and `outing.change_battery(30.0)` before the handling. The advice after the handling is `walk`.

- Right: the battery is learned, and the local field stays as it was. NOTES.md says that if the field changes while a new battery's fit is waiting, the fit gets a new trial, in which it has to find the local field. Here the vertical part changes by 6 µT as the walk begins.
- Seen: the calibration's vertical part goes from 44.5 to 38.2, which is the railing's. The open trail is `low`, and back at the railing the heading is **`high`, with `steer`, and 25° out**. README.md has none of 3,000 trusted beside steel of 4 µT, and doesn't say that walking away changes that.
- How often: 197 of 200, against 1 of 200 for this steel with no new battery. It also happens with steel that changes the vertical part by over 10 µT and leaves the strength alone. With steel of 5, 12 or 25 µT in any direction, it's 103, 104 or 49 of 1,000.

**3. `resume` accepts a field whose vertical part is larger than its whole strength.** This one is minor.

- Input: a good calibration with `Field { strength: 20.0, vertical: 70.0 }`, or with 48 and -69.
- Right: `ImplausibleCalibration`. NOTES.md says that it refuses a field that the Earth couldn't have.
- Seen: it's accepted. The first was `low` until 71 s of following the advice had put it right.

### For the owner to decide
These aren't in README.md's limits:
- **A sensor that reads high never calibrates in a strong field.** At 66 µT with a gain of 1.07, none of 200 obedient hikers reached `steer` or `best_here` in fifteen minutes. In Tasmania, with 1.1 and the tests' soft iron, 21 of 100 didn't, and at 22.5 µT with 0.9, 43 didn't. NOTES.md does refuse a fit outside 20 to 70 µT, but rule 9 has no such exception.
- **A flaky bus costs headings with no magnet near.** With 1 in 100 magnetometer calls failing, an hour had 1,479 bus errors and 812 more reads with no heading. With 5 in 100, it had 6,869 and 4,973.
- **A sensor that's unplugged while it says `steer` then says `hold_still`, 100,** still after ten minutes. Only the `BusError` shows that anything is wrong.
- **Small steps add up without a walk.** After four rounds of 1.1 µT more steel, a battery of 1.5 µT and three minutes' handling, the local field had moved by over 3 µT in 81 of 200, and by up to 5.4.

These are named in README.md or NOTES.md, and can hurt a hiker. Each of the table's gave `high` on a heading that was over 5° out:

| Case | Of 200 | By up to |
|-|-|-|
| Sideways steel of (-2, 9, 0) | 200 | 26° |
| Handling it for 90 s beside steel of (5, 12, 8), with a vibration of 0.1 g that passes for a walk | 198 | 26° |
| A steady sideways push of 0.1 g | 197 | 13° |
| A first calibration beside steel of 12 µT | 170 | 35° |
| Steel of 12 µT that comes along on a hike | 162 | 34° |
| An accelerometer bias of 0.09 g across the device | 67 | 11° |
| A magnet that comes and goes in the wait for a reset, and leaves 4 µT on the device | 28 | 11° |
| A battery of 4 or 30 µT, changed with the power on, before any turn | 24 or 1 | 11° or 117° |
| A battery of 3 µT beside steel of (1, 11, -2.4), or of 30 µT beside any of 12 µT | 11 or 4 | 26° or 32° |
| A battery of 8 µT in Lapland, with only level sightings | 2 | 41° |

Following the advice also led nowhere in fifteen minutes for 8 of 200 hikers with a battery of 4 µT in Lapland (see the open question in NOTES.md), and for all 200 at a dip of 87°.

## 2027-01-09, of fe43fde
The code is as it was in the review above, so its bugs are still open, and these are numbered on from them. With the same outings and units, I tried changes of up to 500 µT in the device's own field, iron along one axis, rolling in place of a turn, and hikers who obey in other ways than the tests' one does: slower, faster, late, with other swings, leveling between movements, or walking straight.

I also tried hour-long hikes with a noiseless sensor, a sensor offset of 500 µT, a dip of 0°, running, carrying it face down, weak magnets, and slow drift in the offset, the iron and the Earth's field. None of those 72,000 sightings was a wrong `high`, and over 99 in 100 were `high`.

### Bugs
**4. A large change in the device's own field is never learned,** as when a magnetic clip is put on or taken off.

```stet
var outing = Outing.calibrated(1, :ecuador)
outing.change_battery(300.0)
outing.spend(120, :handling)
var hiker = Obedient(outing)
expect hiker.reaches([:steer, :best_here], 1800)  // This fails.
```

- Right: it's learned, by rules 6 and 9. Nothing overflows, and README.md sets no limit on the change. A new `Compass()` calibrated every one of the stuck devices within 90 s.
- Seen: after half an hour it still asks for a movement, with a progress of 2. Headings are `low`, `unexplained` and up to 164° out, and still are after eight hours' hiking. It also happens if the change comes just before `resume`.
- How often: the table has how many of seeds 1 to 200 were stuck. It's about the same for a compass that calibrated with the magnet on, and then had it taken off. With `resume`, 3 were stuck at 150 µT in Brazil. None was at 100 µT or less.

| Change | 200 µT | 300 µT | 500 µT |
|-|-|-|-|
| Alps | 0 | 3 | 50 |
| Ecuador | 0 | 42 | 86 |
| Brazil | 2 | 66 | 102 |

**5. A device with 20 µT of its own along z can be "calibrated" with no correction, and is then trusted.**

```stet
var outing = Outing(3, :ecuador)
outing.device.iron = Iron { hard: vec3(0.0, 0.0, 20.0) }  // A battery under the sensor.
outing.spend(12, :handling)
outing.device.attitude = Attitude {}
outing.device.acceleration = vec3(0.0, 0.0, 0.0)
for _ in 0..120 {  // Two level turns.
  outing.device.attitude.heading += 6.0
  _ = outing.read()
}

outing.device.attitude = Attitude { heading: 0.0, roll: 15.0 }
for _ in 0..50 { _ = outing.read() }
heading = outing.read()
```

- Right: it learns the 20 µT, or stays `uncalibrated`. NOTES.md only leaves the raw readings alone if they're as good as a fit, and these are 20 µT out, in open country.
- Seen: the calibration has an offset of 0 and a local field of 40.4 µT, where the Earth's is 29. The heading is **`high`, with `steer`, and 10° out**. Five more minutes of handling make it `low`, but only a walk mends it.
- How often: 71 of 200, by up to 12°, and in Brazil with -20 µT, 95, by up to 17°. It's 200 of 200 if the level turns begin just as the progress reaches 50. It needs the iron to be within about 1 µT of the z axis. I never saw it in the Alps, or with a hiker who obeyed from the start.

**6. With the nose steep, it can say `roll` for ever to a hiker who is rolling it.**

```stet
var outing = Outing(4)
for _ in 0..600 {
  if outing.compass.advice() == :roll { break }
  _ = outing.step(:handling)
}

outing.device.attitude.pitch = -75.0
var hiker = Obedient(outing)
expect hiker.reaches([:steer, :best_here], 900)  // This fails.
```

- Right: another movement, or a walk after 90 s of handling, and then `steer`, by rule 9. README.md doesn't say to level it for `roll`, and its only limit on speed is for slow movements.
- Seen: every read for fifteen minutes says `roll`, while the device rolls by 60° each way at 60° a second.
- How often: 38 of 200, or 3 with a pitch of -70°. Hikers also get there by themselves, when `tip` gives way at the end of a swing. Of 200 who swung by README.md's 60° at 150° a second, it caught 4 with a new compass, 6 with a battery of 30 µT, and 39 after a journey that added 2 µT. Swinging by 65° at 100° a second, it caught 12, 6 and 38.

**7. In a steep field, a hiker who makes one movement at a time may never get a calibration.**

- Input: `Outing(4, :lapland)`, and a hiker like `Obedient`, except that whichever of the pitch and the roll isn't being asked for goes back to level, at the same speed. So `turn` is a level turn, and `tip` and `roll` are swings of 60° each way about one axis, as README.md describes them.
- Right: `best_here`, by rule 9. README.md gives 60 to 75 s for 98 in 100 at this dip, and doesn't say that the device has to stay tilted between movements.
- Seen: it's still `uncalibrated` after fifteen minutes. Two minutes of ordinary handling then calibrated nearly all such outings.
- How often: 22 of 200 at 60° a second, where the typical time is 291 s, against 47 s without leveling. It's 124 at 30° a second, and all 200 with swings of 50°. At a dip of 80°, it's 126 at 60° a second. None was stuck in the Alps, or with swings of 70°.

**8. Turning the device face up passes for the quarter turn, so a new battery can be trusted after `resume`.** This one is rare.

- Input: `Outing.calibrated(44)`, with 40 µT added to `iron.hard.x`, and then `resume`. Hold it steady and face down (heading 188°, roll 180°) for 20 reads, as when the battery door has just been shut. Roll it level by 6° a read, and call `sight()`.
- Right: `low`, since it has only ever faced one way. NOTES.md asks for a quarter turn just because a changed battery looks right at some headings. It's `low` if it's resumed face up.
- Seen: 354°, which is **`high`, with `steer`, and 166° out**.
- How often: with no new battery, the roll alone gave `high` at 361 of 1,000 headings. With a battery along x, a wrong `high` came in 1 of 1,000 at 30 or 40 µT, and in Lapland in 4 at 8 µT and 19 at 20 µT, by up to 153°. Batteries in random directions gave none.

### For the owner to decide
- **A magnet that overflows just one read, or upsets the sensor between two, raises no doubt,** though the compass notices it and resets the sensor. If it left 4 or 8 µT on the device, the next sighting was a wrong `high` in about 25 or 6 of 200, by up to 12° or 23°. After two reads of overflow, none was. NOTES.md does ask for half a second.
- **Obeying slowly takes far longer than README.md's times.** At 15° a second in the Alps, a new compass typically took 99 s, or 324 s if it was leveled between movements.
