# Reviews

## 2027-01-09, at 05029ee

**No bug found.**

### What I tried
- 20,000 random jobs, each with a unit and without, against a separate model in exact fractions. It
  checked the verdict, the rounding, "Left after washing" and samples sewn again from the printed
  cuts, and shuffled each sheet. A tenth had extreme lengths and units. None differed or crashed.
- 12,000 jobs with a planted pattern error under good sewing. With two or more samples of each size,
  every one was corrected, or approved as within tolerance.
- About 1,900 forms with awkward names (quotes, `#`, line breaks, Bengali), filled in and read back.
- Odd lengths and criteria, sheets cut short at every byte, and files that were doubled, swapped,
  empty, linked, or in another encoding. A full disk gives exit code 3.
- 39,600 readings, mostly faulty, and 2,970 samples at one point. Each took about 2 seconds.
- A caller in another project, with a one-size chart and units from 1/256 to 10,000.

### Gaps for the owner to decide
I saw each of these. The first six follow README.md or NOTES.md, but could hurt a room. Unless it
says otherwise, S, M and L have unwashed flat targets of 19, 20 and 21, M is the base size, the
tolerance is 1/2 each way, `sewing_variation` is 1/8, `step_tolerance` 3/8 and `max_adjustment` 1.

1. **One badly sewn sample can double an unsampled size's cut,** though rule 7 in NOTES.md says that
   one never alters a pattern. Take S to 3XL at 19 to 24, with `max_adjustment` 1 1/2. Samples of S,
   M and L at +1/2, +5/8 and +5/8 give every size -5/8. With L at +1 it's still "correct", but now
   3XL gets -1 1/4, and nothing says that this rests on one garment.
2. **"Correct" may fix the base size and leave the next size down larger than it.** Take S to XL at
   19, 19 1/2, 20 and 20 1/2, with `step_tolerance` 1/2. Two of M at +5/8 and one L at +1/2 get
   "correct", with -5/8 for M alone. If S is off like the others, it stays at 19 5/8 while M becomes
   19 1/2. Samples of M alone would have had every size adjusted.
3. **Rounding can put unsampled sizes out of order.** Take a cuff from XS to XXL, at 3 3/4 and up by
   1/8, with tolerances and `step_tolerance` of 1/8, `sewing_variation` 1/32 and `adjustment_unit`
   1/4. S, M and L at +3/16, +1/4 and +5/16 get "correct", with -1/4 for XL and -1/2 for XXL. By the
   report's own pattern error, XL then measures 4 3/8 and XXL 4 5/16. There's no warning.
4. **A shrinkage limit can pass with no real check.** With a limit of 4% and no washed target, a
   length of 28 that's typed as 62 after washing, for 26, is approved, since growth has no limit.
   And a washed garment's cell may be left empty on that row, if one other garment's is filled.
5. **A dropped plus sign can approve a small point.** With a target of 1/4 and a tolerance of 1/16,
   `+1/4` that a spreadsheet saved as `0.25` is read as on target.
6. **"Correct" can leave a washed sample just out.** M has targets of 20 unwashed and 19 1/2 washed.
   Three samples go from 19 to 18 1/2, 18 1/2 and 18 1/32, and get +1. At its own shrinkage, the
   third would come to about 18.98, where the limit is 19.
7. **A ditto mark in a hand-typed note can hide a row.** In this sheet, CSV takes everything between
   the two `"` as one note. So S is approved, and L, which is 4 inches over, is "Not sampled". A
   spreadsheet would quote the marks, and the sheet is refused if the lost row is a needed one.

       point,stage,basis,S,M,L,note
       Chest,unwashed,flat,19,,,"
       Chest,unwashed,flat,,,25,"

8. **A sheet with a row for each reading ignores other columns,** even one with no heading, which a
   grid refuses. Under `size,sample,point,stage,basis,inches,` the row
   `M,1,Chest,unwashed,flat,20,7/8` is approved as 20, where 20 7/8 would be out.
