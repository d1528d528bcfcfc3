# Notes

## Open questions
- Should bad fabric, or one badly sewn sample, have a say in which way a cut is rounded? For now it
  does, since "correct" has to clear every reading (rules 6 and 17). It never supplies the error,
  but it can move a cut by one unit from the nearest, even from 0, which strains rule 7.
- With no unwashed target and no median, is the making's part how far off the garment would be had
  it not shrunk at all, or is it nothing? For now it's the first.

## Rules that must always hold
1. A fraction of an inch is never rounded, but for an amount to cut when the chart has an
   `adjustment_unit`. A measurement on its limit passes, and one past it fails.
2. A flat width is never compared with a full circumference until one has been converted.
3. A washed measurement is never judged against an unwashed target.
4. Samples are never approved when a larger size measures smaller where it should grow, even if
   both are within tolerance.
5. Samples are never approved with a measurement that's out of tolerance, or missing.
6. When I'm told to correct, the adjustments that I'm given clear every fault.
7. I'm never told to alter a pattern because of one badly sewn sample, or fabric that shrank more
   than it may, even at a point with no limit. A point with a limit goes by that alone.
8. When only the base size was sampled, the adjustments never change a step between sizes.
9. Unless I'm told to remake a point, no size's pattern changes there by more than the largest
   adjustment allowed, even as advice.
10. When a size is taken to be off like another, the adjustments never change the step between it
    and its neighbor toward the base size.
11. Another project gets the same judgment and report as the command, for the same chart and sheet.
12. Grids get exactly the report that the same chart and readings get as JSON and as a row for each
    reading.
13. In a grid, no filled cell but a note is ever ignored, and an empty cell is never taken as on
    target.
14. A form that's completely filled in is never refused for a missing measurement.
15. With `adjustment_unit`, every amount that I'm told to add to a pattern, or take from it, is a
    whole number of units.
16. The rules for rounding change nothing in the report for a chart without `adjustment_unit`.
17. Rounding never turns "correct" into a remake if all amounts rounded up, or all down, would do.

## Other rules
- Names match whatever their case. A sample is known by its size and its label together.
- A label is shown as it's written for its first reading, in any size. So `S #01` and `M #1` may
  both be shown as 01. Bengali digits and leading zeros still count in the names of sizes and
  points.
- A fraction such as 211/2, whose top isn't below its bottom, is refused as a typing slip.
- Sizes may go unsampled, and only some samples need be washed. But every sample is held to a target
  at every point, a sample that's measured at a stage needs every point that has targets then, each
  stage that has targets needs a sample, and a shrinkage limit needs one garment measured twice.
- A sheet with a measurement missing is refused, and the message says what to measure.
- A reading at a stage with no targets counts only for shrinkage and the order of sizes. There, the
  other stage's targets say which sizes should grow, and nothing else.
- A reversed size range is always a remake, even when a pattern error explains it.
- Two sizes that measure the same aren't reversed, though their step may be wrong.
- A step is checked between every two samples of neighboring sampled sizes. Every sample that's in a
  wrong step or a reversal is listed, though not with every other. The one that's further from its
  target is blamed. Without targets it's both, unless just one shrank normally and was well sewn at
  the other stage. That clears it, if three garments or more were measured twice.
- Growth in the wash has no limit but the washed tolerance. It's reported under shrinkage.
- An error across sizes is one amount for all, a grade that's off at every step, or one wrong
  increase. It has to be more than good sewing, fit most samples, and explain stray ones in two
  sizes or more. The one that explains most wins, and its adjustments cover unsampled sizes too. But
  a grade that isn't the median of the measured steps has to explain more than the other errors
  would, counting single sizes' own, or as much with fewer errors. It also has to fit two samples
  more than any one amount does.
- A grade takes no more evidence than that. Samples of S, M and L that are 1/2, 5/8 and 1 too large
  get "correct", with a grade that's 1/8 off, though one amount for all and a badly sewn L would
  look the same. A larger `min_sizes` asks for more.
- Each size that's taken to be off like another gets a line after the other pattern errors, smallest
  first. A size counts as sampled if it's on the sheet, even if it can't show the pattern.
- Good sewing stays within both the sewing variation and the tolerance. So where a tolerance is 0 on
  one side, samples that share an error may differ by only half as much as elsewhere.
- The pattern is judged from unwashed measurements. If a point has only washed targets, it's judged
  from the samples that are known to have shrunk within the limit and like the others, and its
  adjustments are scaled up exactly by their median shrinkage.
- A garment that's past any point's limit isn't "within the limit" at a point that has none. But if
  it shrank like the median there, it still counts as shrinking normally when sewing is judged.
- The forecast behind "correct" moves a size's unwashed measurements by the cut that's given. Its
  washed ones move by the cut less the median shrinkage of the garments that are within the limit.
  If there are none, it goes by the base size's two targets, and without both of those, by the whole
  cut.
- The forecast uses that median, and not each garment's own shrinkage. One that shrinks 2% more than
  the median would end 1/50 inch short on a cut of 1.
- The forecast is compared exactly, with no margin. Samples that went from 19 to 18 1/4 and get +1
  are forecast at 19 4/19, so a limit of 19 1/4 sends them back.
- A sample that's off by no more than the sewing variation is put down to sewing. One that's further
  off is only if it stands out from samples that aren't off the same way: of its own size, or if
  it's alone there, of enough others to make `min_sizes`. A washed one counts among those only if
  it shrank normally. Otherwise, or if it wasn't measured before washing, the report says that the
  cause can't be told.
- With only washed targets, a pattern error is taken out of a reading after the median shrinkage is
  applied, since that's where it was measured. With both, it's taken out whole at each stage.
- A shared error within the tolerances is approved, with advice.
- Approved samples get no advice that would make them fail. If it would be over the largest
  adjustment allowed, the report gives the pattern error, and says why it advises no adjustment. It
  does the same if only rounding to `adjustment_unit` would make them fail. If the exact advice
  would, the report gives neither the error nor any advice, whatever the unit.
- Rounding can also turn a remake into "correct", if it brings a cut within `max_adjustment`, or
  happens to clear a fault that the exact cut would leave.
- A fault that only rounding would leave is never put down to sewing or shrinkage. Those causes are
  found with the pattern's errors taken out exactly, and are left out if the amounts given clear
  every fault.
- Each size is rounded by itself, so a step between sizes may end up to a unit from where the exact
  cuts would leave it. The forecast checks that only between sampled sizes.
- An `adjustment_unit` that's `null` in JSON counts as left out.
- A chart's name may end in `.csv` in any case. A sheet with the heading `Inches` isn't a grid, and
  is refused, since a row for each reading needs its headings in lower case.
- In a grid, an inch mark needn't be in a quoted cell. A row that has only a note is empty. A line
  is the one in the file where the cell's row begins.
- Every other row of a sheet grid needs one of the chart's points, a stage and a basis that suits
  the point, even if it has no readings. Two rows may have the same point and stage, if no sample is
  filled in on both.
- `M`, `M #1` and `M #01` are the same heading. A size with a `#` in its name can stand bare, unless
  what's before its last `#` is a size too.
- A size that's named like a needed heading, such as Plus, can't be in a chart grid. One that's
  named like an optional heading, such as Note, takes that heading for itself.
- In a chart grid, a setting with no value counts as left out, and a gap among the sizes is refused.
  A target is always a length, even with a plus sign. A point is spelled as on its first row, and
  its rows agree if their numbers are equal, however they're written.
- A shrinkage limit in a grid is a plain number, as in JSON, so `4%` is refused.
