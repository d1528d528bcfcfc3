# Garment sample measurements

A library, and a small command, that judge sewn samples against a buyer's size chart. They check
tolerances, the order of the sizes, the steps between them and shrinkage, all in exact fractions of
an inch. The answer comes with likely causes and pattern adjustments:

| Verdict | When |
|-|-|
| approve | There's no fault. |
| correct | The samples show pattern errors, and the adjustments for those, none over `max_adjustment`, would clear every fault. |
| remake | Anything else, and always when a larger size measures smaller or a sample shrinks past its limit. |

An unsampled size is adjusted at a point, or gets advice there, in just three cases:
- An error is found across sizes.
- The base size is the only size on the sheet, and its pattern is blamed. Every size gets its
  adjustment, since the others are graded from it.
- No error is found across sizes, two or more sizes were sampled, the base size is one of them, and
  each is blamed for an error of its own. An unsampled size gets the adjustment of the first sampled
  size on its way to the base size, which may be the base size itself.

**In the last two, the unsampled size's error is assumed, and not measured. And an unsampled size
that's left alone hasn't been shown to be right.** A room that needs to know should sample it.

**Bad fabric doesn't alter a pattern.** At a point with no shrinkage limit of its own, a garment
that's past a limit anywhere else has its washed reading left out of the pattern errors and the
median shrinkage. That reading is still judged against its target, and unwashed readings count as
usual. A point with its own limit goes by that alone, so a loose one there can let such a garment
alter its pattern. And a garment is known to be past a limit only if it was measured at that point
both before and after washing.

**Sewing or shrinkage?** With pattern errors taken out, how far a washed reading is from its target
is split in two. The making's part is how far the garment was from its unwashed target. Without such
a target, it's how far off the garment would be had it shrunk by the median, or had it not shrunk if
there's no median. The rest is the wash's part. If the making's part goes further than the wash's,
in the direction that the reading is off, the garment gets the cause that it would get had it shrunk
normally: uneven sewing, or too few samples to tell. Otherwise it's shrinkage, unless the wash's
part is too small to tell from sewing. A garment past the point's limit is always named under
shrinkage too. The split needs a reading from before washing, and a median is no better than the
garments behind it: of just two, it's the one that lost less.

## Running it

    stet build
    tmp/main example/chart.json example/sheet.csv

This prints a report that begins `Polo P-204: CORRECT`, since every chest is about 1/2 inch small,
and gives each size's adjustment. The exit code is 0 for approve, 1 for correct or remake, 2 if the
input is refused, and 3 if the output couldn't be written.

Write a length as `20 1/2`, `20-1/2`, `20½`, `20.5` or `২০ ১/২`. Every half down to 1/256, every
denominator up to 16 and four decimal places are kept exactly, up to 10,000 inches. A length that
would have to be rounded is refused. So is a length or a difference with a space on either side of
the hyphen before its fraction, since `20 -1/2` could mean half an inch under 20. The message quotes
it. These are the long ways to write a sheet and a chart, and [grids](#grids-and-the-form) are the
short ones.

**The sheet** is CSV, like [example/sheet.csv](example/sheet.csv), with a row for each reading. Its
`stage` is `unwashed` or `washed`. Its `basis` is `flat` (across), `full` (all the way round, which
is twice that) or `straight` (such as a body length, which is never converted).

**A sample's label** may be in any case, and a Bengali digit is the same as its English one. If it's
all digits, leading zeros don't count. So `2`, `02` and `২` are one garment of their size, in a
grid's headings and in other projects too. The report shows a label as it's first written, and a
measurement that's given twice is refused. Any other spelling is another garment, as `A2` and `A02`
are, and a garment that's split in that way isn't checked for shrinkage.

**The chart** is JSON, like [example/chart.json](example/chart.json). `sizes` go smallest first.
Each point has a `basis`, and targets for `unwashed`, `washed` or both: the `base` size's length,
the `increases` (one for each step, or one for all), and the `plus` and `minus` tolerances. It may
have a `max_shrinkage_percent`, and its own `sewing_variation` or `step_tolerance`. A point's
lengths and criteria are all on its own basis.

| Criterion | Meaning |
|-|-|
| `sewing_variation` | How far a well-sewn sample may be from its pattern |
| `step_tolerance` | How far a measured step between sizes may be from the chart's |
| `max_adjustment` | The most that may be added to a pattern or taken from it without new samples. It's compared with the cut that's given, and not with what's left after washing |
| `min_sizes` | How many sizes have to fit an error for it to count as shared (3 if left out) |
| `min_samples` | How many samples of one size have to agree to blame its own pattern (2 if left out) |
| `adjustment_unit` | How finely the room marks a pattern, such as `1/8`. It's a length above 0, for the whole chart. If it's left out, adjustments are exact |

## Adjustments that can be marked

An exact adjustment may be an amount that nobody can mark, such as +123/154. Put
`"adjustment_unit": "1/8"` among a chart's criteria, or `adjustment_unit,1/8` among a grid's
settings, and each size's adjustment is taken to the nearest whole number of eighths. That goes for
advice and for a remake's adjustments too.

- A tie goes to the smaller change, so +11/16 becomes +5/8, and -13/16 becomes -3/4.
- Patterns are marked flat. So a width is rounded on its flat figure, whatever the chart's basis,
  and the full figure is twice that.
- "Left after washing" is exactly what the amount given should leave, however odd the fraction.
- A size that comes to 0 gets no row. If every size does, the report says `none, as they'd be too
  small to mark`.
- Measurements, targets, faults and the sizes of pattern errors stay exact.

**The verdict goes by the amounts that are given.** The nearest may leave a fault, or be past
`max_adjustment`, where the exact ones would get "correct". Then all of that point's amounts are
rounded up, toward a larger garment, and if that wouldn't get "correct" either, they're all rounded
down. So samples that are 11/16 small, with a tolerance of +1/2 -0, get +3/4.

- If neither would do, the point is remade with the nearest, `as the nearest adjustments that can be
  marked wouldn't clear every fault`, or as they're past `max_adjustment`. Rounding some sizes up
  and others down isn't tried, and nor is going a whole unit or more from the exact amount.
- Every reading has to be cleared, so even one from bad fabric may decide which way they're rounded.
- Advice is always the nearest. If that would make approved samples fail, or is past
  `max_adjustment`, they stay approved but get no advice, and the report says why.

## Grids and the form

A chart or a sheet may also be a grid, as a spreadsheet saves it in CSV (UTF-8). Either kind of
chart goes with either kind of sheet, and with the form. This is the same job as above:

```grid-job
tmp/main example/chart-grid.csv --form 1
tmp/main example/chart-grid.csv example/sheet-grid.csv
```

**A chart** is a grid if its name ends in `.csv`. This is
[example/chart-grid.csv](example/chart-grid.csv):

```chart-grid
style,Polo P-204
sizes,S,M,L,XL
base_size,M
sewing_variation,1/8
step_tolerance,3/8
max_adjustment,1
point,stage,basis,plus,minus,S,M,L,XL,max_shrinkage_percent
Chest,unwashed,flat,1/2,1/4,19 1/2,20 1/2,21 1/2,23,4
Chest,washed,flat,1/2,-1/4,19,20,21,22 1/2,
Body length,unwashed,straight,1/2,3/8,27 1/4,28,28 3/4,29 1/2,5
```

The settings come first, in any order, with the same names and defaults as in JSON. Each row below
the headings has one point's target for every size at one stage, and points are reported in the
order of their first rows. `minus` means the same with or without a minus sign.
`max_shrinkage_percent`, `sewing_variation` and `step_tolerance` are optional columns. Fill them in
on either of a point's rows, or on both if they agree.

**The form** is an empty sheet grid. `--form N` prints one for N samples of each size, from 1 to 99,
and exits with 0. Each point has an unwashed row, and a washed one if it has washed targets or a
shrinkage limit. So the first command prints:

```form
point,stage,basis,S #1,M #1,L #1,XL #1
Chest,unwashed,flat,,,,
Chest,washed,flat,,,,
Body length,unwashed,straight,,,,
Body length,washed,straight,,,,
```

**A spreadsheet may run a name as a formula.** The form keeps every name just as the chart has it,
even one that begins with `=`, `+`, `-` or `@`. So look over the sizes and points in someone else's
chart before you open its form, or import the form's columns as text.

**A sheet** is a grid if none of its headings is `inches`. Here's the form above filled in, as
[example/sheet-grid.csv](example/sheet-grid.csv), for which the second command prints the same
report as above:

```sheet-grid
point,stage,basis,S #1,M #1,L #1,XL #1
Chest,unwashed,flat,-1/2,20,21 1/16,
Chest,washed,flat,,-1/2,,
Body length,unwashed,straight,ok,+1/8,0,
Body length,washed,straight,,27 1/4,,
```

`M #2` is sample 2 of M, and a bare size is its sample 1. An empty column is no sample.

| A cell | Means |
|-|-|
| empty | It wasn't measured. |
| `ok` or `0` | It's on target. |
| `+1/8` or `-1/2` | It's that far from the target for its size and stage, on its row's basis. |
| any other number | It's that long. |

`ok`, zero and differences are refused where that stage has no target.

**A spreadsheet may drop a plus sign,** and save `+1/4` as `0.25` or `1/4`. That's read as a length
of a quarter of an inch, and not as a difference. So format the cells as text before you fill them
in, which also keeps fractions from turning into dates.

**In both grids,** `point` is the first heading, and the others come in any order. Capitals, spaces
around cells, empty rows and a `note` column are ignored. A row may be short, or padded with empty
cells, and a length or a difference may end in an inch mark (`"`). Anything else that doesn't belong
is refused, and the message gives a bad cell's line and heading.

## Using the library

With this project in the folder samples, make your own beside it and add the library. It needs no
permissions, since it only works on what you give it.

```sh
stet new factory tool empty
cd factory
stet add ../samples room/samples
```

Put this in src/main.stet:

```stet
import room/samples { Chart, judge, readings_from_csv, report }

const chart_json = `
  {
    "style": "Tee", "sizes": ["S", "M", "L", "XL"], "base_size": "M",
    "criteria": { "sewing_variation": "1/8", "step_tolerance": "3/8", "max_adjustment": "1" },
    "points": [{
      "name": "Chest", "basis": "flat",
      "unwashed": { "base": "20", "increases": ["1"], "plus": "1/2", "minus": "1/2" }
    }]
  }
  `

const sheet_csv = """
  size,sample,point,stage,basis,inches
  M,1,Chest,unwashed,flat,19 1/4
  M,2,Chest,unwashed,flat,19 1/4
  """

fn main() {
  chart = Chart.from_json(chart_json)
  judgment = judge(chart, readings_from_csv(sheet_csv))
  Console.print(judgment.verdict.name)
  for size, adjustment in judgment.findings[0].adjustments {
    Console.print("{chart.sizes[size]} {adjustment.to_cut.signed()}")
  }

  Console.print(report(chart, judgment).lines()[0])
}
```

Then `stet run` prints:

```text
correct
S +3/4
M +3/4
L +3/4
XL +3/4
Tee: CORRECT
```

For grids, `chart_from_grid(text)` reads a chart, `readings_from_sheet(chart, text)` reads either
kind of sheet, and `form(chart, 2)` returns the form.

`Criteria` has `adjustment_unit` too. An adjustment's `to_cut` is the amount in the report, on the
point's own basis, and its `change` is what that should do to the garment. Both are a `Fraction`.

[example/records.stet](example/records.stet) makes the chart and readings from plain records, and
reads the faults and causes too. [samples.stet](samples.stet) lists all that you can import,
[src/judge.stet](src/judge.stet) describes what comes back,
[src/promises.stet](src/promises.stet) has what's proved of it, and [NOTES.md](NOTES.md) says how
causes are chosen.

## How far to trust it

Apart from a few steps in grids and the form, the proofs start at the records that `Chart.new` and
`judge` take, and stop at the judgment that's returned. They cover calls that return, so they don't
rule out a crash. They take it on trust that the `unicode` library says which names are the same,
and which labels are the same is only tested. In another project, `stet prove deps` runs the proofs
again. A claim of your own there can't yet build on `judge`'s, since the prover gets stuck at
`unicode.name_key`.

**Proved of every chart that's accepted:**
- The base size is the one that's named. Its target is the base length, each step is exactly its
  increase, and the tolerances are as written.
- Each point has the shrinkage limit and the criteria that the chart gives it.

**Proved of every sheet:**
- Every reading is judged as the size, sample and point that it names, exactly doubled or halved
  where its basis differs from the chart's. Its target is that of its own stage, or none, so a
  washed one never gets an unwashed target.
- A sheet with a measurement missing, as NOTES.md counts them, or given twice is refused. Any other
  is judged, if its names are on the chart and its lengths can be put on their points' bases.
- A point is approved just when its samples are within tolerance, in order, right in their steps and
  within the shrinkage limit. That limit applies only to garments that were measured at that point
  both before and after washing, and growth always passes it.
- Otherwise it gets "correct" just when it's in order and within the shrinkage limit, the
  adjustments that were found would leave every sample within tolerance, in order and right in its
  steps, and no cut is over `max_adjustment`.
- The reason that's given for a remake is true. Whether a fault that's left is put down to rounding
  or to the samples is only tested.
- The verdict is that of the worst point.

**Proved of the adjustments.** Here, good sewing is within both `sewing_variation` and the
tolerance. A garment is "within the limit" if it's within the point's own, or at a point with none,
if it's past no other point's.
- A point's pattern is left alone unless at least two samples are off there by more than good
  sewing. A washed measurement counts only if the point has no unwashed targets, and its garment is
  known to have shrunk within the limit. Once two are off, one badly sewn sample may still sway
  which error is found, and so every size's cut.
- If samples that aren't approved plainly share an error, it's found, and the exact cuts would bring
  every one within good sewing before washing. Finding any other error is only tested. "Plainly"
  means all of these:
  - The point has unwashed targets, and each unwashed sample is off by over twice what good sewing
    allows.
  - They differ from each other by no more than good sewing allows.
  - They cover `min_sizes` sizes, or they're all of one size and there are `min_samples` of them.
- Without `adjustment_unit`, each size's cut exactly undoes the errors that were found for it.
- With it, each cut is the nearest whole number of units to that, and a tie goes to the smaller. A
  full width is rounded on its flat figure. The one exception is where the exact cuts would get
  "correct" and the nearest wouldn't. Then they're all rounded up if that would, or else all down if
  that would. So rounding turns "correct" into a remake only if none of the three would do.
- Advice never makes approved samples fail, and is held to `max_adjustment`. It may be withheld, and
  then no size gets any. When it's withheld, and why, is only tested.
- An adjustment's `change` is exactly its cut. With only washed targets, it's exactly what's left of
  the cut after the median shrinkage of the garments that are within the limit.
- When only the base size was sampled, every size gets the same adjustment, so no step changes.
- When a size is taken to be off like another, it gets the same adjustment as its neighbor toward
  the base size, so that step doesn't change.
- If only single sizes are blamed, the unsampled sizes get their neighbors' adjustments in that way
  when the base size and every other sampled size is blamed. Otherwise they get none.

**What adjustments would do is a forecast, and it covers only the samples on the sheet.** Nothing
checks that an unsampled size would end up within tolerance, or in order. So even after "correct",
or advice, a larger size could measure smaller than its neighbor if either wasn't sampled.
[REVIEWS.md](REVIEWS.md) has examples.

The forecast is proved to add the whole cut before washing, and the share of it that NOTES.md gives
afterward. That's the median share that was measured, if any was. So a garment that shrinks more or
less than that, and is forecast to be near a limit, could come out just past it.

**Proved of grids and the form:**
- The increases that are worked out from a chart's row grade back to exactly its targets.
- A difference is added exactly to its target, whichever bases the row and the chart have, and is
  refused if there's none. Telling it from a length, and finding its target, are only tested.
- Below the headings, a filled cell that has no heading is refused, and no row with more than a note
  is dropped. Every filled cell in a sample's column is picked up, and no empty one. Splitting the
  file into rows and cells, telling which columns are samples or notes, and turning cells into
  readings are only tested.
- If each garment is measured on every row that the form calls for, no measurement is missing.
  Printing the form and reading it back are only tested.

**Checked at run time:** the ranges of a chart's and a sheet's numbers, as they're read, and
overflow, which would stop the program.

**Only tested:** reading lengths and files, that a valid chart is accepted, finding grade errors,
wrong increases and errors that are small or show only after washing, the causes, which samples are
listed as faults, that bad fabric has no say in an error that two other samples show, and the
report, including the cuts that it prints and the words of each reason. Generated jobs have up to
three points and seven sizes, and samples that are measured before washing, after it or both.
They're compared with a plain model, and sewn again from the cuts in the report, with a unit and
without. Grade errors are planted under good sewing, single bad garments among good ones, and bad
fabric where there's no limit. A script runs 50,000 readings, which take under a second. The causes
are likely ones, and haven't been compared with a real sampling room's. Another script adds the
library to a new project, runs both callers there, and checks that it gives the same reports there
as the command does.

The rest of reading grids is only tested too. Generated jobs are written as grids, and have to give
the same chart, readings and report as they do the long way. A mark in any cell but a note has to be
refused or change what's read. A script runs the grid job above as it's shown, and another fills in
a form of 198,000 readings, which take about 5 seconds.
