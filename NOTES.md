# Notes

## Open questions about the spec
- **Should a first calibration go by the walk that it ends in?** It takes the field of its trial's readings, even if most were taken beside steel before a walk. That's taken to be a first calibration beside steel, which README.md lists as a limit, and not something that the walk taught (rule 13).

## Rules that must always hold
1. A heading is a whole number of degrees from 0 to 359.
2. A heading is flagged whenever the field's strength is outside the expected band, and a flagged heading is never presented as trustworthy.
3. A sample that overflowed never enters the table, and never becomes a heading.
4. After a magnet has overflowed or upset the sensor, the sensor is reset before it's believed again.
5. A calibration is only replaced by one that was fitted to enough distinct directions, and that does better on readings that it wasn't fitted to.
6. A field that stays put as I turn never costs me my calibration, and a changed battery is learned without my asking.
7. Without a walk, a new battery that gives the correction in use an error of over 1.2 µT never moves the local field by more than 1.2 µT, even with the refinements that follow while the power stays on. That leaves out a very small battery, which counts as a refinement, and a refinement after a power cycle.
8. The advice is `steer` exactly when the read has just given a heading of `high` confidence.
9. Doing as the advice says leads to `steer` or `best_here`. It never leaves me waving the compass or walking for ever, outside the limits that README.md gives.
10. Advice changes nothing else. The same readings give the same headings, confidences and calibrations with it as without it.
11. While the power stays on, full resets are never under 20 reads apart. Every read counts, even one that fails, and a reset that the sensor didn't answer doesn't count as one.
12. Rationing changes nothing else. Where full resets would have been 20 reads apart anyway, the same readings give the same headings, confidences and calibrations with it as without it.
13. A walk never teaches the compass a field that it only measured before the walk began.
14. Tilting the compass while it faces one way never passes for the quarter turn.
15. No change on the device is too large to be learned, so long as the sensor can still measure the field.

## Other rules
- Once the compass is calibrated, the expected band is the local field ±5%. The Earth's whole range would let most railings through.
- A field that stays the same through a minute's walk, and through some turns and tilts, is taken to be the Earth's, and moves the band. The correction stays. The driver takes no position or word from the hiker for that.
- A device that's turning may get `high`.
- Refining a calibration goes by the same trial as relearning, even if nothing was flagged.
- A loose fit is refused, also when the compass is carried nose down. Allowing twice the looseness left 1 in 100 such calibrations 5° to 8° out.
- A walk's field is measured only on its reads with footsteps, and what standing counts down is forgotten. That goes for the walk that a winner waits for too, after which the winner is adopted, with the walk's field or the old one.
- The local field follows a walk once it differs by over 0.6 µT in its strength or its vertical part. Sway skews the vertical part, so that has to differ by some 7% of the strength, unless a stop before or during the walk found the same as the walk did, to within 0.6 µT. Otherwise the old local field stays, and a minute's walk makes the compass forget what the stop found.
- Once the field has been wrong, or too strong to measure, for about half a second, and after `resume`, the confidence stays low until the field has been right through a quarter turn. A changed battery looks right at some headings, so waiting isn't enough. The turn is that of the nose's heading, and has to pass 90° by the heading's estimated noise. It starts again at any wrong read, and whenever the nose goes over the vertical or comes within 10° of it, or somewhat more in a shaky hand.
- A new calibration only ends that doubt if the device made a quarter turn in a new battery's trial, or else since the field last changed. Otherwise a quarter turn is still needed.
- A disturbance is only called `nearby` if it changes the strength or the vertical part by over 2.4 µT, and the device has tilted as well as turned.
- A fit is a refinement if the correction in use is nearly right, with an error of at most 1.2 µT both in the table and on the held-back readings. Any other fit is taken to be for a new battery.
- A new battery's fit waits for a minute's walk if it finds the strength or the vertical part over 1.2 µT from the local field's, and a refinement if it's over 3 µT. If only its held-back readings find that, it's dropped, and the table is fitted again.
- From a new battery until a minute's walk, rule 7 holds for all fits together: a refinement also waits if it finds a field over 1.2 µT from the one before the battery. That field isn't saved, so `resume` forgets it.
- If the field changes while a new battery's fit is waiting, that fit gets a new trial, in which it has to find the local field.
- While a fit that has won its trial waits for a walk, the confidence is low. The disturbance may still be `absent`. If the correction in use was nearly right, and found a field over 2.4 µT off in that trial, the wait ends once the field is right again and any doubt has ended.
- If the correction in use is nearly right, and both it and a better fit find a steady field that's over 1.2 µT from the local one, the fit is adopted, but the local field stays until a walk.
- `resume` refuses an offset of over 1,500 µT, a shape that could flatten or mirror the field, and a field that the Earth couldn't have.
- A fit is refused if its readings lie in a ring or a narrow patch, or if its field isn't between 20 and 70 µT.
- If the raw readings are already as good as a fit, both in the table and on the held-back readings, the first calibration is to leave them alone. In the table, a fit's gain only counts against them if it finds a field over 0.6 µT from theirs.
- A full reset falls due at the first read of a new or resumed compass, after the magnetometer has overflowed or failed to answer, and whenever its offset has moved by 1 µT on any axis since the last reset. One that falls due too soon is put off to the first read that rule 11 allows. The ordinary pulses aren't rationed.
- While a reset is put off, the sensors are still read, and an overflow still says `move_away`. By rule 4, any other field gives no heading (`awaiting_reset`) and teaches nothing. If only a bus error made the reset due, the sensor is still believed for as long as its offset is the one that was measured at the last reset.
- If the field was wrong or too strong when the sensor stopped being believed, the wait for the reset counts toward the half second that raises a doubt.
- There's no heading within 5° of vertical, for the nose or the field, or when the force felt is more than 0.5 g from 1 g.
- The shake is measured from the force that was usual over the last five seconds or so, and not from 1 g. A walk is any shake of over 0.08 g, and standing counts it back down.
- A sideways sway lowers the confidence as a shake does, but never counts as a walk. It's however much more down has swung than the field has.
- Every read leaves an advice, even one that fails. It's the first that applies of `steer`, `move_away` (it overflowed), `walk` (the disturbance is `nearby`, a winner is waiting, or movements haven't helped), a movement (it's uncalibrated, or the field is wrong, in doubt or vertical), `best_here` (a heading, level and steady, in too steep a field) and `hold_still`. Before the first read it's `turn`.
- The movement is `turn` if only the quarter turn is missing, and otherwise the one that the handling lacks most. It stands for 30 reads before another movement or `hold_still` replaces it, even if nothing is lacking any more. Any other advice takes over at once.
- A movement is counted in steps of about 20°, and each step makes the earlier ones count for a little less. So the one that's lacking is one that was never made, or else the one with least in the last few seconds of handling, however long ago that was.
- A `turn` that has stood for ten seconds with the device seeming to lie still gives way to `tip` or `roll`, since a turn can't be seen in a vertical field. The quarter turn never gives way.
- For `best_here`, level is within 15°, and steady is a shake and a sway of at most 0.02 g. The field is too steep if it would keep a hand that moves by 0.015 g from `high`.
- A read that measures no field goes by the last field that was measured, so a knock or a bus error doesn't interrupt a walk or a movement. A flagged field counts as wrong. A field that has been vertical for a while still counts as vertical for up to a second after.
- After 90 seconds of handling with only movements asked for, the advice is `walk`, until the walk is done or no movement is needed. Lying still and walking don't count toward the 90. Any `hold_still` with a heading restarts them, however brief, but a read with no heading never does. The device is lying still once it has gone 2.5 s without a step of movement.
- The first such walk is ten seconds, which add up, and a stop doesn't count them back down. Once it's done, each later one is 70 seconds, and standing counts those back down. After any `steer`, `best_here` or `hold_still`, the next is ten seconds again.
- The progress is 100 exactly with `steer`, `best_here` and `hold_still`, and 0 with `move_away`. It's the share that's done of a walk or a quarter turn. With other movements it's under 50 until a fit is on trial, and then from 50 to 99. It's 99 while a movement that's no longer needed stands for its 30 reads.
- The walk that's needed is a minute's for `nearby` or a waiting winner, though leaving the steel ends it sooner. The useful readings are the distinct directions that the device has moved through since it began to need them, as far as the table still holds that many. A fit whose field couldn't be the Earth's doesn't count as being on trial.
- Times are counted in reads, and assume ten a second.
