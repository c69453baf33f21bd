# Notes

## Open questions about the spec
- **What is "the expected band"?** The Earth's whole range would let most railings through, so once the compass is calibrated, the band is narrowed to the strength that it measured there.
- **What should happen after a journey?** Another region's field looks just like a railing, since neither turns with the device. A field that stays the same while the hiker walks is taken to be the Earth's, and moves the band. It doesn't change the calibration.

## Rules that must always hold
1. A heading is a whole number of degrees from 0 to 359.
2. A heading is flagged whenever the field's strength is outside the expected band, and a flagged heading is never presented as trustworthy.
3. A sample that overflowed never enters the table, and never becomes a heading.
4. After a magnet has overflowed or upset the sensor, the sensor is reset before it's believed again.
5. A calibration is only replaced by one that was fitted to enough distinct directions, and that does better on readings that it wasn't fitted to.
6. Steel nearby never costs me my calibration, and a changed battery is learned without my asking.
