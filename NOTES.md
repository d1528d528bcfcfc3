# Notes

## Open questions
- **Does a reversed size range mean "remake"?** SPEC.md says only that it fails. "Correct" could be
  read as a conditional pass, so it's always remake, even when a pattern error explains it.
- **Is a shared error inside the tolerances a reason to hold the samples?** The buyer's tolerances
  decide, so they're approved, and the error is reported as advice.
- **What if measurements are missing?** None of the three verdicts fits, so the sheet is refused,
  and the message says what to measure.

## Rules that must always hold
1. A fraction of an inch is never rounded. A measurement on its limit passes, and one past it fails.
2. A flat width is never compared with a full circumference until one has been converted.
3. A washed measurement is never judged against an unwashed target.
4. Samples are never approved when a larger size measures smaller where it should grow, even if
   both are within tolerance.
5. Samples are never approved with a measurement that's out of tolerance, or missing.
6. When I'm told to correct, the adjustments that I'm given clear every fault.
7. I'm never told to alter a pattern because of one badly sewn sample, or fabric that shrank more
   than it may.
