# Notes

## Rules that must always hold
1. A fraction of an inch is never rounded, and a measurement on its limit passes while one past it
   fails. The one exception is an amount to cut when the chart has an `adjustment_unit`, which is
   then always a whole number of units.
2. A flat width is never compared with a full circumference until one has been converted.
3. A washed measurement is never judged against an unwashed target.
4. Samples are never approved when a larger size measures smaller where it should grow, even if
   both are within tolerance.
5. Samples are never approved with a measurement that's out of tolerance, or missing.
6. When I'm told to correct, the adjustments that I'm given clear every fault.
7. One badly sewn sample never supplies a pattern error. Nor does fabric that shrank more than it
   may, even at a point with no limit, though a point with a limit goes by that alone. Either is
   still judged, so it may decide which way a real error's cut is rounded.
8. When a size is taken to be off like another, the adjustments never change the step between it and
   its neighbor toward the base size. If only the base size was sampled, that's every step.
9. Unless I'm told to remake a point, no size's pattern changes there by more than the largest
   adjustment allowed, even as advice.
10. Rounding never turns "correct" into a remake if all amounts rounded up, or all down, would do.
11. The same chart and readings get the same judgment and report, from the command or in another
    project, and as grids or as JSON and a row for each reading.
12. In a grid, no filled cell but a note is ever ignored, and an empty cell is never taken as on
    target.
13. A form that's completely filled in is never refused for a missing measurement.

## Other rules
These are the ones that neither SPEC.md nor README.md gives.

### Charts and sheets
- The names of sizes and points match whatever their case, but Bengali digits and leading zeros
  count in them.
- A label's first spelling is shown for it in every size, so `S #01` and `M #1` may both be shown
  as 01.
- A fraction such as 211/2, whose top isn't below its bottom, is refused as a typing slip.
- An `adjustment_unit` that's `null` in JSON counts as left out.
- Sizes may go unsampled, and only some samples need be washed. But every sample is held to a target
  at every point, a sample that's measured at a stage needs every point that has targets then, each
  stage that has targets needs a sample, and a shrinkage limit needs one garment measured twice.
  Otherwise a measurement is missing, and the refusal says what to measure.

### Grids
- A chart's name may end in `.csv` in any case. A sheet with the heading `Inches` isn't a grid, and
  is refused, since a row for each reading needs its headings in lower case.
- An inch mark needn't be in a quoted cell. A row that has only a note is empty. A line is the one
  in the file where the cell's row begins.
- Every row of a sheet grid that isn't empty needs one of the chart's points, a stage and a basis
  that suits the point, even if it has no readings. Two rows may have the same point and stage, if
  no sample is filled in on both.
- A size with a `#` in its name can stand bare as a heading, unless what's before its last `#` is a
  size too.
- A size that's named like a needed heading, such as Plus, can't be in a chart grid. One that's
  named like an optional heading, such as Note, takes that heading for itself.
- In a chart grid, a setting with no value counts as left out, and a gap among the sizes is refused.
  A point is spelled as on its first row, and its rows agree if their numbers are equal, however
  they're written. A shrinkage limit is a plain number, as in JSON, so `4%` is refused.

### Faults
- A reading at a stage with no targets counts only for shrinkage and the order of sizes. There, the
  other stage's targets say which sizes should grow, and nothing else.
- Two sizes that measure the same aren't reversed, though their step may be wrong.
- A step is checked between every two samples of neighboring sampled sizes. Every sample that's in a
  wrong step or a reversal is listed, though not with every other.

### Pattern errors
- The pattern is judged from unwashed measurements. If a point has only washed targets, it's judged
  from the garments that are known to have shrunk like the median, and aren't bad fabric there.
- Where a tolerance is 0 on one side, samples that share an error may differ by only half as much as
  elsewhere, since good sewing stays within the tolerance.
- An error across sizes has to be more than good sewing, fit most samples, and explain stray ones in
  two sizes or more. The one that explains most wins. But a grade that isn't the median of the
  measured steps has to explain more than the other errors would, counting single sizes' own, or as
  much with fewer errors. It also has to fit two samples more than any one amount does. A grade
  takes no more evidence than that, unless `min_sizes` asks for more.
- Each size that's taken to be off like another gets a line after the other pattern errors, smallest
  first. A size counts as sampled if it's on the sheet, even if it can't show the pattern.

### Adjustments
- The forecast behind "correct" moves a size's unwashed measurements by the cut that's given, and
  its washed ones by the cut less the median shrinkage. With no median it goes by the base size's
  two targets, and without both of those, by the whole cut. It's compared exactly, so samples that
  went from 19 to 18 1/4 and get +1 are forecast at 19 4/19, and a limit of 19 1/4 sends them back.
- If the exact advice would make approved samples fail, the report gives neither the pattern error
  nor any advice, whatever the unit. If advice is withheld for any other reason, the report gives
  the error and says why.
- Rounding can turn a remake into "correct", if it brings a cut within `max_adjustment`, or happens
  to clear a fault that the exact cut would leave.

### Other causes
- Sewing and shrinkage are judged with the pattern's errors taken out exactly, so a fault that only
  rounding would leave is never put down to them. If the amounts given would leave every sample in
  tolerance, in order and in step, only garments past the point's limit are blamed.
- With only washed targets, a pattern error is taken out of a reading after the median shrinkage is
  applied, since that's where it was measured. With both, it's taken out whole at each stage.
- A garment shrank normally at a point if it shrank like the median there, and within that point's
  own limit. So bad fabric may count as normal when sewing is judged.
- In a wrong step or a reversal, the sample that's further from its target is blamed. Without
  targets it's both, unless just one shrank normally and was well sewn at the other stage. That one
  is blameless, if three garments or more were measured twice.
- A sample that's off by no more than the sewing variation is put down to sewing. One that's further
  off is only if it stands out from samples that aren't off the same way: of its own size, or if
  it's alone there, of enough others to make `min_sizes`. A washed one counts among those only if
  it shrank normally. Otherwise, or if it wasn't measured before washing, the report says that the
  cause can't be told.
- A fault that comes from growing in the wash is reported under shrinkage.
