# Reviews

## 2027-01-09, at 05029ee

**No bug found.**

### What I tried
- 20,000 random jobs, each with a unit and without, against a separate model in exact fractions. It
  checked the verdict, the rounding, "Left after washing" and samples sewn again from the printed
  cuts, and shuffled each sheet. A tenth had extreme lengths and units. None differed or crashed.
- 12,000 jobs with a planted pattern error under good sewing. With two or more samples of each size,
  every one was corrected, or approved as within tolerance.
- About 1,900 forms with awkward names (quotes, `#`, line breaks, Bengali), filled in and read back.
- Odd lengths and criteria, sheets cut short at every byte, and files that were doubled, swapped,
  empty, linked, or in another encoding. A full disk gives exit code 3.
- 39,600 readings, mostly faulty, and 2,970 samples at one point. Each took about 2 seconds.
- A caller in another project, with a one-size chart and units from 1/256 to 10,000.

### Gaps for the owner to decide
I saw each of these. The first six follow README.md or NOTES.md, but could hurt a room. Unless it
says otherwise, S, M and L have unwashed flat targets of 19, 20 and 21, M is the base size, the
tolerance is 1/2 each way, `sewing_variation` is 1/8, `step_tolerance` 3/8 and `max_adjustment` 1.

1. **One badly sewn sample can double an unsampled size's cut,** though rule 7 in NOTES.md says that
   one never alters a pattern. Take S to 3XL at 19 to 24, with `max_adjustment` 1 1/2. Samples of S,
   M and L at +1/2, +5/8 and +5/8 give every size -5/8. With L at +1 it's still "correct", but now
   3XL gets -1 1/4, and nothing says that this rests on one garment.
2. **"Correct" may fix the base size and leave the next size down larger than it.** Take S to XL at
   19, 19 1/2, 20 and 20 1/2, with `step_tolerance` 1/2. Two of M at +5/8 and one L at +1/2 get
   "correct", with -5/8 for M alone. If S is off like the others, it stays at 19 5/8 while M becomes
   19 1/2. Samples of M alone would have had every size adjusted.
3. **Rounding can put unsampled sizes out of order.** Take a cuff from XS to XXL, at 3 3/4 and up by
   1/8, with tolerances and `step_tolerance` of 1/8, `sewing_variation` 1/32 and `adjustment_unit`
   1/4. S, M and L at +3/16, +1/4 and +5/16 get "correct", with -1/4 for XL and -1/2 for XXL. By the
   report's own pattern error, XL then measures 4 3/8 and XXL 4 5/16. There's no warning.
4. **A shrinkage limit can pass with no real check.** With a limit of 4% and no washed target, a
   length of 28 that's typed as 62 after washing, for 26, is approved, since growth has no limit.
   And a washed garment's cell may be left empty on that row, if one other garment's is filled.
5. **A dropped plus sign can approve a small point.** With a target of 1/4 and a tolerance of 1/16,
   `+1/4` that a spreadsheet saved as `0.25` is read as on target.
6. **"Correct" can leave a washed sample just out.** M has targets of 20 unwashed and 19 1/2 washed.
   Three samples go from 19 to 18 1/2, 18 1/2 and 18 1/32, and get +1. At its own shrinkage, the
   third would come to about 18.98, where the limit is 19.
7. **A ditto mark in a hand-typed note can hide a row.** In this sheet, CSV takes everything between
   the two `"` as one note. So S is approved, and L, which is 4 inches over, is "Not sampled". A
   spreadsheet would quote the marks, and the sheet is refused if the lost row is a needed one.

       point,stage,basis,S,M,L,note
       Chest,unwashed,flat,19,,,"
       Chest,unwashed,flat,,,25,"

8. **A sheet with a row for each reading ignores other columns,** even one with no heading, which a
   grid refuses. Under `size,sample,point,stage,basis,inches,` the row
   `M,1,Chest,unwashed,flat,20,7/8` is approved as 20, where 20 7/8 would be out.

## 2027-01-09, at 73ffe4b

**Two bugs found,** both in telling shrinkage from the pattern or the sewing. In each, the verdict
for the whole is right. Both have since been fixed, as have gaps 11 and 12.

### What I tried
The first review checked verdicts and arithmetic, so this one looked mostly at the causes.
- 15,000 jobs with a planted error across sizes, half with sizes skipped. Each was run again with a
  full chart for a flat one, and with its signs flipped. Each of those changed only three
  verdicts. Another 15,000 jobs had errors planted in single sizes.
- 3,000 jobs with only washed targets, one badly sewn garment, and fabric that shrinks unevenly.
- Quotes, inch marks, byte-order marks and line endings in grids, line numbers in messages, about
  60 spellings of lengths and criteria, and files through pipes. Gap 12 is the only new misreading.
- A chart written to JSON and read back in another project, which came back the same.
- 79,200 scattered readings in decimals took 12 seconds, and a chart of 150 sizes took one.

### Bugs
Both use this chart:

    style,T
    sizes,S,M,L
    base_size,M
    sewing_variation,1/8
    step_tolerance,3/8
    max_adjustment,1
    point,stage,basis,plus,minus,S,M,L,max_shrinkage_percent
    Chest,washed,flat,1/2,1/2,19,20,21,4
    Waist,washed,flat,1/2,1/2,9,10,11,

**A. Fabric that shrank more than it may gets a pattern altered, at a point with no limit of its
own.** Both widths of these garments lose 8.54%:

    point,stage,basis,M #1,M #2
    Chest,unwashed,flat,20 1/2,20 1/2
    Chest,washed,flat,18 3/4,18 3/4
    Waist,unwashed,flat,10 1/4,10 1/4
    Waist,washed,flat,9 3/8,9 3/8

- **Right answer:** no adjustment at the waist. Rule 7 in NOTES.md says that I'm never told to alter
  a pattern because of fabric that shrank more than it may. The pattern is true: on fabric that
  takes the chest to 20, the waist comes to 10, and both are approved.
- **What it did:** it remakes the chest, since both garments shrank "8.54%, where the limit is
  4.00%". From those same garments it then says `Waist (flat): correct` and `pattern error: the base
  size M is off by -5/8`, and gives every size +41/60. A room that changes the fabric and makes that
  cut gets a waist of 10 2/3, which is out.
- The chart sets its limits point by point, and with 4 on the waist's row too there's no cut. But
  rule 7 is about the fabric, and makes no exception for a chart that limits only its main points.

**B. A badly sewn garment is blamed on shrinkage alone, even if it didn't shrink.** Leave the waist
out of the chart. Sample 3 is 1 1/2 smaller than the others before washing, and loses nothing:

    point,stage,basis,M #1,M #2,M #3
    Chest,unwashed,flat,20 1/2,20 1/2,19
    Chest,washed,flat,20,20,19

- **Right answer:** uneven sewing, or at the least that the cause can't be told, which are the two
  that NOTES.md gives. SPEC.md asks that sewing be told from shrinkage. Had this garment shrunk like
  the others, it would be further out still.
- **What it did:** the only cause is `shrinkage: M sample 3`, so the room would look at its fabric.
- It's the same for one that goes from 19 1/4 to 19, and for one that's too large though it shrank
  more than the others (21 3/4 to 21). It's common: with one garment of three sewn 1 to 1 1/2 off,
  and each shrinking by 2 to 4% of 20 to 40 inches, a third of the jobs blamed it on shrinkage.
- It happens with targets at both stages too. Make the washed tolerance 1/4, and give M an unwashed
  target of 20 1/2, with 1/2 each way. A sample 3 that goes from 20 to 19 11/16 gets only
  `shrinkage`, though the wash took less than the chart expects, and brought it nearer its target.

### More gaps for the owner to decide
I saw each of these, with the criteria above. Tolerances are 1/2 each way unless it says otherwise.

9. **A wrong increase is never found next to an unsampled size.** A test pins that, but NOTES.md
   doesn't say it. Take S to 2XL, unwashed, at 18 and up by 2. Skip L, and have S and M on target.
   - One each of XL and 2XL, both at -1, get `uneven sewing`, with no hint of the pattern.
   - Two of each sampled size, with XL and 2XL at -5/8, get "correct" with a grade error. That adds
     1/8 to M and takes 1/16 from S, though all four of those samples are exactly right.
   - With L sampled, whether it's right or off like XL, both get "one wrong increase".
10. **An error that stops at the base size is called sewing.** On that chart, with one sample of
    every size, S and M at -1 and the rest on target get `uneven sewing: S sample 1, M sample 1`.
11. **A label that's written two ways can get past a shrinkage limit.** With M's targets at 20 1/2
    and 20, and a limit of 4%, sample 1 is on target and sample 2 goes from 21 to 19 1/2. That's a
    remake. If its washed row says `২` or `02`, it counts as another garment, and all is approved.
12. **A target with its difference beside it is read the wrong way.** `20 -1/2`, meant as 19 1/2, is
    read as 20 1/2. With a target of 20 and tolerances of +1/2 and -1/4, it's approved.
13. **Increases typed into a chart grid become targets.** A cuff of `10,+1/4,+1/2`, with base size S
    and tolerances of 1/4, gets targets of 10, 1/4 and 1/2. A sheet of `+1/4,-1/8,ok` is then
    approved, though M is really smaller than S. With `10,10 1/4,10 1/2` it's a remake.
14. **`max_adjustment` is half as large for a full width as for a flat one,** though
    `adjustment_unit` is flat for both. Two of M at 19 1/4 flat get +3/4 flat either way. That's
    "correct" against a flat target of 20, and a remake against a full one of 40.
