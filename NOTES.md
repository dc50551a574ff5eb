# Notes

## Open questions
SPEC.md names no instrument and gives no sample, so these are guesses. Please try real exports.

- **Which letters mean "at the limit"?** We follow HP, Keysight and Keithley: C (compliance),
  T (another channel at compliance), and V or O (over range). Any other letter is kept and reported.
- **Is a reading a line or a cell?** We take it to be a line: all that was read at one point.
- **Which pass has the turning point?** The one that arrives there. If the instrument read the point
  twice, each pass gets one.

## Rules that must always hold
1. Every reading is in exactly one curve: none is lost, repeated or reordered.
2. Every reading carries the number of the line that it came from.
3. Converting a unit prefix moves the decimal point, and never changes a digit.
4. A reading that was taken at the instrument's limit is always marked so.
5. A run is never called complete when the file shows that it stopped early.
6. My export and my earlier results are never overwritten, and I never get half a folder.
