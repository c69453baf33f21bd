# Notes
README.md explains the terms, and gives the limits. Times are counted in reads, at ten a second.

## Rules that must always hold
1. A heading is a whole number of degrees from 0 to 359.
2. A heading is flagged whenever the field's strength is outside the expected band, and a flagged heading is never presented as trustworthy.
3. A sample that overflowed never enters the table or becomes a heading. After a magnet has overflowed or upset the sensor, the sensor is reset before it's believed again.
4. While the power stays on, full resets are never under 20 reads apart. Every read counts, even one that fails, and a reset that the sensor didn't answer doesn't count as one.
5. A calibration is only replaced by one that was fitted to enough distinct directions, and that does better on readings that it wasn't fitted to.
6. A field that stays put as the device turns never costs the calibration. A change on the device is learned without the hiker's asking, however large it is, so long as the sensor can still measure the field.
7. Without a walk, a new battery that gives the correction in use an error of over 1.2 µT never moves the local field by more than 1.2 µT, even with the refinements that follow while the power stays on.
8. A walk never teaches the compass a field that it only measured before the walk began. A first calibration isn't taught by a walk: it takes its trial's field.
9. Tilting the compass while it faces one way never passes for the quarter turn.
10. The advice is `steer` exactly when the read has just given a heading of `high` confidence. The advice never affects a heading, a confidence or a calibration.
11. Doing as the advice says leads to `steer` or `best_here`. It never leaves the hiker waving the compass or walking for ever, outside the limits that README.md gives.

## Other rules
### Sensors
- There's no heading when the nose or the field is within 5° of the vertical, or when the force felt is more than 0.5 g from 1 g.
- While a full reset is put off, the sensors are still read. If only a bus error made the reset due, the sensor is still believed for as long as its offset is the one that was measured at the last reset.
- The shake is measured from the force that was usual over the last five seconds or so. Sway is however much more down has swung than the field has. It lowers the confidence as a shake does, but never counts as a walk.

### Calibrations
- A fit is refused if its readings lie in a ring or a narrow patch, or if the strength that it finds isn't from 20 to 70 µT.
- The first calibration leaves the raw readings alone if they're as good as a fit, both in the table and on the held-back readings. In the table, a fit's gain only counts against them if it finds a field over 0.6 µT from theirs.
- A fit is a refinement if the correction in use has an error of at most 1.2 µT, both in the table and on the held-back readings. Any other fit is taken to be for a new battery.
- A winner waits for a minute's walk if it finds the strength or the vertical part too far from the local field's. That's over 3 µT for a refinement, and over 1.2 µT for a new battery. From a new battery until such a walk, any winner also waits if it finds a field over 1.2 µT from the one before the battery. If only its held-back readings find such a field, the fit is dropped, and the table is fitted again.
- If the field changes while a new battery's winner is waiting, that fit gets a new trial, in which it has to find the local field. A winner whose trial showed the correction in use to be nearly right, in a field over 2.4 µT off, stops waiting once the field is right again and any doubt has ended.
- If the correction in use is nearly right, and both it and a winner find a steady field that's over 1.2 µT from the local one, the winner is adopted, but the local field stays until a walk.
- `resume` refuses an offset of over 1,500 µT, a strength outside 20 to 70 µT, a vertical part of over 70 µT either way, and any number that isn't finite. It also refuses a shape whose nine entries differ from the identity's by squares that add up to 1 or more, which covers any that could flatten or mirror the field.

### Walks
- A walk is any shake of over 0.08 g. Its field is measured only on those reads. Standing counts a walk back down, and what's counted down is forgotten.
- A field that stays the same through a minute's walk, and through some turns and tilts, becomes the local field, and the correction stays. A winner that has waited for its walk is adopted, with the walk's field or the old one.
- In both cases the walk's field has to differ from the local one by over 0.6 µT, in its strength or its vertical part. Sway skews the vertical part, so that has to differ by some 7% of the strength, unless a stop before or during the walk found the same as the walk did, to within 0.6 µT. Otherwise the old local field stays, and a minute's walk makes the compass forget what the stop found.

### Doubt
- A doubt begins at `resume`, and once the field has been wrong, or too strong to measure, for about half a second. The wait for a reset counts toward that if the field was wrong or too strong when the wait began.
- The confidence is then low until the field has been right through a quarter turn. The turn is that of the nose's heading, and has to pass 90° by the heading's estimated noise. It starts again at any wrong read, and whenever the nose goes over the vertical or comes too near it.
- A new calibration only ends a doubt if the device made a quarter turn in a new battery's trial, or else since the field last changed.
- A disturbance is only called `nearby` if it changes the strength or the vertical part by over 2.4 µT, and the device has tilted as well as turned. It may be `absent` while a winner waits.

### Advice
- The advice is the first that applies of `steer`, `move_away`, `walk`, a movement, `best_here` and `hold_still`. A movement applies if the compass is uncalibrated, or the field is wrong, flagged, in doubt or vertical. Before the first read, the advice is `turn`.
- A read that measures no field goes by the last field that was measured, so a knock or a bus error doesn't interrupt a walk or a movement. A field that has been vertical for a while still counts as vertical for up to a second after.
- The movement is `turn` if only the quarter turn is missing. Otherwise it's one that was never made, or else the one with least in the last few seconds of handling, however long ago that was. Movements are counted in steps of about 20°, and the device is lying still once it has gone 2.5 s without a step.
- A `turn` that has stood for ten seconds with the device seeming to lie still gives way to `tip` or `roll`, since a turn can't be seen in a vertical field. The quarter turn never gives way.
- `best_here` takes a heading, with the device within 15° of level, and a shake and a sway of at most 0.02 g. The field is too steep if it would keep a hand that moves by 0.015 g from `high`.
- Lying still and walking don't count toward the 90 seconds of movements that lead to a walk. A heading with any advice but a movement restarts them, however briefly it stands, but a read with no heading never does.
- A stop doesn't count the ten-second walk back down, as it does those of 70 seconds. Either ends as soon as no movement is needed. After any `steer`, `best_here` or `hold_still`, the next such walk is ten seconds again.
- The progress of a walk for `nearby` or a waiting winner is its share of a minute, though leaving the steel ends it sooner. A movement's progress grows with the distinct directions that the device has moved through since it began to need them, as far as the table still holds that many, and then with the trial's. A fit whose field is outside the Earth's range doesn't count as being on trial.
