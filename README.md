# Garment sample measurements

This program checks sewn samples against a buyer's size chart before a sampling room ships them. You
give it the chart and what the samples measure. It tells you whether to approve them, correct the
pattern or remake them, what probably went wrong, and how much to add to each size's pattern or take
from it. It works in exact fractions of an inch. You can run it as a command, or
[use it as a library](#using-the-library).

## Judging your first samples

You need two files, which a spreadsheet can save as CSV. The first is the chart. It has a few
settings, and then each size's target at each *point* of measure, with how far above (`plus`) and
below (`minus`) a sample may be. This is [example/chart-grid.csv](example/chart-grid.csv):

```chart-grid
style,Polo P-204
sizes,S,M,L,XL
base_size,M
sewing_variation,1/8
step_tolerance,3/8
max_adjustment,1
point,stage,basis,plus,minus,S,M,L,XL,max_shrinkage_percent
Chest,unwashed,flat,1/2,1/4,19 1/2,20 1/2,21 1/2,23,4
Chest,washed,flat,1/2,-1/4,19,20,21,22 1/2,
Body length,unwashed,straight,1/2,3/8,27 1/4,28,28 3/4,29 1/2,5
```

The second is the sheet, which has a column for each sample. A cell holds a length, a difference
from the target such as `-1/2`, or `ok`. This is [example/sheet-grid.csv](example/sheet-grid.csv):

```sheet-grid
point,stage,basis,S #1,M #1,L #1,XL #1
Chest,unwashed,flat,-1/2,20,21 1/16,
Chest,washed,flat,,-1/2,,
Body length,unwashed,straight,ok,+1/8,0,
Body length,washed,straight,,27 1/4,,
```

In this folder, run `stet build` once to build the command. Then give it both files:

```job
tmp/main example/chart-grid.csv example/sheet-grid.csv
```

It prints this report:

```report
Polo P-204: CORRECT
Not sampled: XL

Chest (flat): correct, as adjusting the pattern would clear every fault
  Size  Sample  Stage     Measured  Target  Tolerance  Off by
  S     1       unwashed  19        19 1/2  +1/2 -1/4  -1/2    OUT
  M     1       unwashed  20        20 1/2  +1/2 -1/4  -1/2    OUT
  L     1       unwashed  21 1/16   21 1/2  +1/2 -1/4  -7/16   OUT
  M     1       washed    19 1/2    20      +1/2 -1/4  -1/2    OUT
  Likely causes:
    pattern error: every size is off by -1/2
  Adjustments:
    Size  Pattern, flat  Pattern, full
    S     +1/2           +1
    M     +1/2           +1
    L     +1/2           +1
    XL    +1/2           +1

Body length (straight): approve, as it meets the chart
  Size  Sample  Stage     Measured  Target  Tolerance  Off by
  S     1       unwashed  27 1/4    27 1/4  +1/2 -3/8  0
  M     1       unwashed  28 1/8    28      +1/2 -3/8  +1/8
  L     1       unwashed  28 3/4    28 3/4  +1/2 -3/8  0
  M     1       washed    27 1/4    none
```

Every chest is about 1/2 inch small, so the pattern is the likely cause and not the sewing. Adding
1/2 inch to the flat pattern, which is 1 inch all the way round, would bring the samples within
tolerance. The body length is fine.

At each point, the program looks for four kinds of fault. A sample may be out of tolerance, a larger
size may measure smaller, the step between two sizes may be wrong, or a garment may shrink past the
limit. Each point then gets a verdict, and the first line gives the worst of them.

| Verdict | When |
|-|-|
| approve | There's no fault. If the samples still show a pattern error, its adjustments are given as advice, unless they're over `max_adjustment` or would make the samples fail. |
| correct | The samples show pattern errors, and the adjustments for those, none over `max_adjustment`, would clear every fault. |
| remake | Anything else, and always when a larger size measures smaller or a sample shrinks past its limit. |

The exit code is 0 for approve, 1 for correct or remake, 2 if the input is refused, and 3 if the
output couldn't be written.

## How far to trust it

The verdict and the arithmetic of the adjustments are proved, which means that the compiler has
checked them for every chart and sheet. Reading the files, finding the likely causes and printing
the report are, for the most part, only tested. Please read the [known limits](#known-limits) too.

### What is proved

**Each reading is held to the right target.** Once the files are read, every size gets just the
target that the base size and the increases give it, with the tolerances, limits and criteria that
the chart has. A width is doubled or halved exactly where it has to be, and a washed reading never
gets an unwashed target. A sheet that has a measurement missing, or given twice, is refused. Any
other is judged, so long as its names are on the chart and its lengths can be converted.

**The verdict follows the table above.** A point is approved just when it has no fault. A point with
a fault gets "correct" just when its sizes are in order, nothing shrank past its limit, and the
adjustments given are within `max_adjustment` and are forecast to clear every fault. The reason
that's given for a remake is true, though whether a fault that's left is put down to rounding or to
the samples is only tested. Advice is held to `max_adjustment` too, and is never forecast to make
approved samples fail. It may be withheld instead, and when that happens is only tested.

The forecast covers only the samples on the sheet. It's proved to add the whole cut before washing,
and afterward what the median shrinkage would leave of it, if any good fabric was measured twice.

**It takes two samples to alter a pattern.** Both have to be off by more than good sewing allows,
which means past `sewing_variation` or past the tolerance. A washed reading can be one of them only
if the point has no unwashed targets, and its garment was also measured before washing and isn't
[bad fabric](#bad-fabric) there. Bad fabric is kept out of the median shrinkage too. That it has no
say in an error that two other samples show is only tested. And once two are off, one badly sewn
sample may still sway which error is found.

**A plain error is never missed.** Suppose that a point's samples aren't approved, and that before
washing each is off its target by over twice what good sewing allows, while they differ from each
other by no more than it allows. If they cover `min_sizes` sizes, or are `min_samples` of one size,
their error is found, and taking it out would leave them all well sewn. Finding any other error,
such as a wrong grade or one that shows only after washing, is only tested.

**The cuts undo the errors that were found.** Without an `adjustment_unit` they do so exactly,
allowing for the median shrinkage if the point has only washed targets. With one, they're rounded
just as [described below](#adjustments-that-can-be-marked). If only the base size was sampled, every
size gets the same cut. If only single sizes are blamed, the others get their neighbors' cuts, or
none, as the [rules for unsampled sizes](#sizes-that-werent-sampled) say.

**A few steps in reading grids are proved too.** A chart's row grades back to exactly its targets. A
difference is added exactly to its target, and is refused if there's none. Below the headings, a
filled cell with no heading is refused, no row with more than a note is dropped, and just the filled
cells in a sample's column are picked up. If each garment is measured on every row that the form
calls for, no measurement is missing.

The proofs don't rule out a crash, and they trust the `unicode` library to say which names are the
same. The ranges of numbers are checked as they're read, and an overflow would stop the program.

### What is only tested

The rest is only tested. That includes reading lengths, files and grids, accepting a valid chart,
telling which labels are one garment, listing the samples that are at fault, and printing the report
and the form. It also includes the likely causes, which haven't been compared with a real sampling
room's.

Besides worked cases, the tests generate jobs of up to three points and seven sizes. They compare
the verdicts with a separate, plain model, and sew the samples again from the cuts in the report.
They plant pattern errors, badly sewn garments and bad fabric, to see what gets the blame. They also
write each job as grids, and expect the same report. Scripts run the examples on this page, use the
library from a new project, and judge a sheet of 198,000 readings, which takes about 5 seconds.

## Known limits

Each of these is how the program behaves today, and could hurt a room.

**An adjustment can be wrong, even after "correct".** Nothing checks where an unsampled size would
end up, so a room that needs to know should sample it.
- One badly sewn sample can sway which error is found, and so double an unsampled size's cut with no
  warning. If S, M and L are 1/2, 5/8 and 5/8 too large, every size gets -5/8, but with L at +1 a
  wrong grade is found, and 3XL gets -1 1/4.
- The base size may be corrected alone, and leave the next size down larger than it. Two of M at
  +5/8 and one L at +1/2 can get -5/8 for M only, though an unsampled S may be off just as much.
- Each size's cut is rounded by itself, which can move a step by up to a unit and put unsampled
  sizes out of order with no warning. A cuff that grows by 1/8 and is marked in quarters can get
  -1/4 for XL and -1/2 for XXL.
- The forecast uses the median shrinkage, so a garment that shrinks more or less than that can end
  just out of tolerance. One that shrinks 2% more would end 1/50 inch short on a cut of 1.
- `max_adjustment` is on each point's own basis, though `adjustment_unit` is always flat. So with a
  limit of 1, a cut of +3/4 flat gets "correct" against a flat target, but a remake against a full
  one.

**A pattern error can be missed.**
- A wrong increase is never found next to an unsampled size. It may be called uneven sewing, or be
  taken for a wrong grade, whose cuts then alter sizes that were right.
- An error that stops at the base size can be called sewing. With one sample of each size, S and the
  base size M both 1 inch small and the rest on target, the report blames uneven sewing.

**A slip in a file can get bad samples approved.**
- Growth in the wash always passes a shrinkage limit, so with no washed target, a 26 that's typed as
  62 is approved. A washed garment's cell may also be left empty on that row, and go unchecked, if
  one other garment's is filled.
- A spreadsheet may drop a plus sign and save `+1/4` as `0.25`, which is read as a length, and so
  is on target if the target is 1/4. Format the cells as text before you fill them in, which also
  keeps fractions from turning into dates.
- In a file that's typed by hand, CSV takes everything between two ditto marks (`"`) in the notes as
  one note. That hides the rows between them, and the sheet is refused only if it needed one.
- A sheet with a row for each reading ignores other columns, even one with no heading. So a length
  that's typed as `20,7/8` is read as 20.
- A target in a chart grid is always a length, even with a plus sign. So increases that are typed as
  `10,+1/4,+1/2` become targets of 10, 1/4 and 1/2, and a sheet of differences is judged by those.

## Writing charts and sheets

A chart may be a grid or JSON, and a sheet may be a grid or have a row for each reading. Either kind
of chart goes with either kind of sheet.

Write a length as `20 1/2`, `20-1/2`, `20½`, `20.5` or `২০ ১/২`. Every half down to 1/256, every
denominator up to 16 and four decimal places are kept exactly, up to 10,000 inches. A length that
would have to be rounded is refused. So is a length or a difference with a space on either side of
the hyphen before its fraction, since `20 -1/2` could mean half an inch under 20. The message quotes
it.

A `stage` is `unwashed` or `washed`. A `basis` is `flat` (across), `full` (all the way round, which
is twice that) or `straight` (such as a body length, which is never converted). A point's lengths
and criteria are all on its own basis, but for `adjustment_unit`.

**A sample's label** may be in any case, and a Bengali digit is the same as its English one. If it's
all digits, leading zeros don't count. So `2`, `02` and `২` are one garment of their size, in a
grid's headings and in other projects too. The report shows a label as it's first written, and a
measurement that's given twice is refused. Any other spelling is another garment, as `A2` and `A02`
are, and a garment that's split in that way isn't checked for shrinkage.

### The chart's criteria

| Criterion | Meaning |
|-|-|
| `sewing_variation` | How far a well-sewn sample may be from its pattern |
| `step_tolerance` | How far a measured step between sizes may be from the chart's |
| `max_adjustment` | The most that may be added to a pattern or taken from it without new samples. It's compared with the cut that's given, and not with what's left after washing |
| `min_sizes` | How many sizes have to fit an error for it to count as shared (3 if left out) |
| `min_samples` | How many samples of one size have to agree to blame its own pattern (2 if left out) |
| `adjustment_unit` | How finely the room marks a pattern, such as `1/8`. It's a length above 0, for the whole chart. If it's left out, adjustments are exact |

A point may have its own `sewing_variation` or `step_tolerance`. It may also have a
`max_shrinkage_percent`, which applies to the garments that were measured there both before and
after washing.

### Grids and the form

A grid is CSV in UTF-8, as a spreadsheet saves it. Both files in the example above are grids.

**A chart** is a grid if its name ends in `.csv`. The settings come first, in any order, and are
`style`, `sizes` (smallest first), `base_size` and the criteria. Each row below the headings has one
point's target for every size at one stage, and points are reported in the order of their first
rows. `minus` means the same with or without a minus sign. `max_shrinkage_percent`,
`sewing_variation` and `step_tolerance` are optional columns. Fill them in on either of a point's
rows, or on both if they agree.

**A sheet** is a grid if none of its headings is `inches`. `M #2` is sample 2 of M, and a bare size
is its sample 1. An empty column is no sample.

| A cell | Means |
|-|-|
| empty | It wasn't measured. |
| `ok` or `0` | It's on target. |
| `+1/8` or `-1/2` | It's that far from the target for its size and stage, on its row's basis. |
| any other number | It's that long. |

`ok`, zero and differences are refused where that stage has no target.

**In both grids,** `point` is the first heading, and the others come in any order. Capitals, spaces
around cells, empty rows and a `note` column are ignored. A row may be short, or padded with empty
cells, and a length or a difference may end in an inch mark (`"`). Anything else that doesn't belong
is refused, and the message gives a bad cell's line and heading.

**The form** is an empty sheet grid for the room to fill in. `--form N` prints one for N samples of
each size, from 1 to 99, and exits with 0. Each point has an unwashed row, and a washed one if it
has washed targets or a shrinkage limit.

```form-job
tmp/main example/chart-grid.csv --form 1
```

That prints the form that the example's sheet began as:

```form
point,stage,basis,S #1,M #1,L #1,XL #1
Chest,unwashed,flat,,,,
Chest,washed,flat,,,,
Body length,unwashed,straight,,,,
Body length,washed,straight,,,,
```

**A spreadsheet may run a name as a formula.** The form keeps every name just as the chart has it,
even one that begins with `=`, `+`, `-` or `@`. So look over the sizes and points in someone else's
chart before you open its form, or import the form's columns as text.

### JSON, and a row for each reading

This is the same job as the first example, and prints the same report:

```long-job
tmp/main example/chart.json example/sheet.csv
```

In [example/chart.json](example/chart.json), `sizes` go smallest first. Each point has a `basis`,
and targets for `unwashed`, `washed` or both: the `base` size's length, the `increases` (one for
each step, or one for all), and the `plus` and `minus` tolerances.
[example/sheet.csv](example/sheet.csv) gives each reading's size, sample, point, stage, basis and
inches.

## The finer rules

[NOTES.md](NOTES.md) has the rules that must always hold, and the details that this page leaves out,
such as which measurements a sheet needs and how a cause is chosen.

### Sizes that weren't sampled

An unsampled size is adjusted at a point, or gets advice there, in just three cases:
- An error is found across sizes. That's one amount for all, a grade that's off at every step, or
  one wrong increase.
- The base size is the only size on the sheet, and its pattern is blamed. Every size gets its
  adjustment, since the others are graded from it.
- No error is found across sizes, two or more sizes were sampled, the base size is one of them, and
  each is blamed for an error of its own. An unsampled size gets the adjustment of the first sampled
  size on its way to the base size, which may be the base size itself.

In the last two, the unsampled size's error is assumed, and not measured. And an unsampled size
that's left alone hasn't been shown to be right.

### Bad fabric

A garment is bad fabric at a point if it shrank past that point's limit, or if the point has no
limit and the garment shrank past another's. Its washed reading there is left out of the pattern
errors and the median shrinkage. That reading is still judged against its target, and unwashed
readings count as usual. A point with its own limit goes by that alone, so a loose one there can let
a garment that failed elsewhere alter its pattern. And a garment is known to be past a limit only if
it was measured at that point both before and after washing.

### Sewing or shrinkage?

With pattern errors taken out, how far a washed reading is from its target is split in two. The
making's part is how far the garment was from its unwashed target. Without such a target, it's how
far off the garment would be had it shrunk by the median, or had it not shrunk if there's no median.
The rest is the wash's part. If the making's part goes further than the wash's, in the direction
that the reading is off, the garment gets the cause that it would get had it shrunk normally: uneven
sewing, or too few samples to tell. Otherwise it's shrinkage, unless the wash's part is too small to
tell from sewing. A garment past the point's limit is always named under shrinkage too. The split
needs a reading from before washing, and a median is no better than the garments behind it: of just
two, it's the one that lost less.

### Adjustments that can be marked

An exact adjustment may be an amount that nobody can mark, such as +123/154. Put
`"adjustment_unit": "1/8"` among a chart's criteria, or `adjustment_unit,1/8` among a grid's
settings, and each size's adjustment is taken to the nearest whole number of eighths. That goes for
advice and for a remake's adjustments too.

- A tie goes to the smaller change, so +11/16 becomes +5/8, and -13/16 becomes -3/4.
- Patterns are marked flat. So a width is rounded on its flat figure, whatever the chart's basis,
  and the full figure is twice that.
- "Left after washing" is exactly what the amount given should leave, however odd the fraction.
- A size that comes to 0 gets no row. If every size does, the report says `none, as they'd be too
  small to mark`.
- Measurements, targets, faults and the sizes of pattern errors stay exact.

**The verdict goes by the amounts that are given.** The nearest may leave a fault, or be past
`max_adjustment`, where the exact ones would get "correct". Then all of that point's amounts are
rounded up, toward a larger garment, and if that wouldn't get "correct" either, they're all rounded
down. So samples that are 11/16 small, with a tolerance of +1/2 -0, get +3/4.

- If neither would do, the point is remade with the nearest, `as the nearest adjustments that can be
  marked wouldn't clear every fault`, or as they're past `max_adjustment`. Rounding some sizes up
  and others down isn't tried, and nor is going a whole unit or more from the exact amount.
- Every reading has to be cleared, so even one from bad fabric, or from a badly sewn sample, may
  decide which way they're rounded.
- Advice is always the nearest. If rounding would make approved samples fail, or the advice is past
  `max_adjustment`, they stay approved but no size gets any, and the report says why.

## Using the library

With this project in the folder samples, make your own beside it and add the library. It needs no
permissions, since it only works on what you give it.

```sh
stet new factory tool empty
cd factory
stet add ../samples room/samples
```

Put this in src/main.stet:

```stet
import room/samples { Chart, judge, readings_from_csv, report }

const chart_json = `
  {
    "style": "Tee", "sizes": ["S", "M", "L", "XL"], "base_size": "M",
    "criteria": { "sewing_variation": "1/8", "step_tolerance": "3/8", "max_adjustment": "1" },
    "points": [{
      "name": "Chest", "basis": "flat",
      "unwashed": { "base": "20", "increases": ["1"], "plus": "1/2", "minus": "1/2" }
    }]
  }
  `

const sheet_csv = """
  size,sample,point,stage,basis,inches
  M,1,Chest,unwashed,flat,19 1/4
  M,2,Chest,unwashed,flat,19 1/4
  """

fn main() {
  chart = Chart.from_json(chart_json)
  judgment = judge(chart, readings_from_csv(sheet_csv))
  Console.print(judgment.verdict.name)
  for size, adjustment in judgment.findings[0].adjustments {
    Console.print("{chart.sizes[size]} {adjustment.to_cut.signed()}")
  }

  Console.print(report(chart, judgment).lines()[0])
}
```

Then `stet run` prints:

```text
correct
S +3/4
M +3/4
L +3/4
XL +3/4
Tee: CORRECT
```

For grids, `chart_from_grid(text)` reads a chart, `readings_from_sheet(chart, text)` reads either
kind of sheet, and `form(chart, 2)` returns the form.

`Criteria` has `adjustment_unit` too. An adjustment's `to_cut` is the amount in the report, on the
point's own basis, and its `change` is what that should do to the garment. Both are a `Fraction`.

[example/records.stet](example/records.stet) makes the chart and readings from plain records, and
reads the faults and causes too. [samples.stet](samples.stet) lists all that you can import, and
[src/judge.stet](src/judge.stet) describes what comes back.

In your project, `stet prove deps` runs the library's proofs again. A claim of your own can't yet
build on `judge`'s, since the prover gets stuck at `unicode.name_key`.

## Changing the program

Start at `judge_point` in [src/judge.stet](src/judge.stet), which leads to each step of a judgment.
[src/promises.stet](src/promises.stet) states what's proved of it.

The tests in src/ are filed by subject, and a file whose name ends in `_jobs` tries its subject on
generated jobs. jobs.tests generates those, and plain.tests is the plain model, which has to stay
apart from the code that it checks. fixtures.tests, command.tests and answers.tests hold the helpers
that tests share. Before a change lands, `stet prove --thorough` and
`stet test --thorough --scripts` have to pass.
