# Garment sample measurements

A library, and a small command, that judge sewn samples against a buyer's size chart. They check
tolerances, the order of the sizes, the steps between them and shrinkage, all in exact fractions of
an inch. The answer comes with likely causes and pattern adjustments:

| Verdict | When |
|-|-|
| approve | There's no fault. |
| correct | The samples show pattern errors, and undoing those, by no more than `max_adjustment`, would clear every fault. |
| remake | Anything else, and always when a larger size measures smaller or a sample shrinks past its limit. |

If the base size is the only size on the sheet and its pattern is blamed, every size gets its
adjustment, since the others are graded from it. **That they share its error is assumed, and not
measured.** Otherwise an unsampled size is adjusted only for an error found across sizes.

## Running it

    stet build
    tmp/main example/chart.json example/sheet.csv

This prints a report that begins `Polo P-204: CORRECT`, since every chest is about 1/2 inch small,
and gives each size's adjustment. The exit code is 0 for approve, 1 for correct or remake, 2 if the
input is refused, and 3 if the report couldn't be written.

Write a length as `20 1/2`, `20-1/2`, `20½`, `20.5` or `২০ ১/২`. Every half down to 1/256, every
denominator up to 16 and four decimal places are kept exactly, up to 10,000 inches. A length that
would have to be rounded is refused.

**The sheet** is CSV, like [example/sheet.csv](example/sheet.csv), with a row for each reading. Its
`stage` is `unwashed` or `washed`. Its `basis` is `flat` (across), `full` (all the way round, which
is twice that) or `straight` (such as a body length, which is never converted).

**The chart** is JSON, like [example/chart.json](example/chart.json). `sizes` go smallest first.
Each point has a `basis`, and targets for `unwashed`, `washed` or both: the `base` size's length,
the `increases` (one for each step, or one for all), and the `plus` and `minus` tolerances. It may
have a `max_shrinkage_percent`, and its own `sewing_variation` or `step_tolerance`. A point's
lengths and criteria are all on its own basis.

| Criterion | Meaning |
|-|-|
| `sewing_variation` | How far a well-sewn sample may be from its pattern |
| `step_tolerance` | How far a measured step between sizes may be from the chart's |
| `max_adjustment` | The most that may be added to a pattern or taken from it without new samples. It's compared with the exact cut, and not with what's left after washing |
| `min_sizes` | How many sizes have to fit an error for it to count as shared (3 if left out) |
| `min_samples` | How many samples of one size have to agree to blame its own pattern (2 if left out) |

## Using the library

From a file in src/:

```stet
import io
import ./chart { Chart }
import ./judge { judge }
import ./sheet { readings_from_csv }

fn main() {
  chart = Chart.from_json(io.read("example/chart.json"))
  judgment = judge(chart, readings_from_csv(io.read_text("example/sheet.csv")))
  Console.print(judgment.verdict.name)
  for size, adjustment in judgment.findings[0].adjustments {
    Console.print("{chart.sizes[size]} {adjustment.to_cut.signed()}")
  }
}
```

`Chart.new` and `judge` also take plain records, with no files. [src/judge.stet](src/judge.stet)
describes what comes back, and [NOTES.md](NOTES.md) says how causes are chosen.

## How far to trust it

**Proved,** for every chart and sheet that's accepted:
- The base size's target is the base length, and each step is exactly its increase.
- Every reading is judged, exactly doubled or halved where its basis differs from the chart's. Its
  target is that of its own stage, or none, so a washed one never gets an unwashed target.
- Nothing is approved with a measurement out of tolerance, or with a larger size that measures
  smaller where that stage's targets grow. Nor does a reversed range ever get "correct".
- Samples that are within tolerance and in order are approved, unless a wrong step or too much
  shrinkage was found. Finding those two is only tested.
- At a point that's to be corrected, no size's pattern changes by more than `max_adjustment`, and
  a remake blames that limit only if some size's change passes it. Advice has no such limit.
- When only the base size was sampled, every size gets the same adjustment, so no step changes.
- The verdict is that of the worst point.

**Checked on every call:** before it says "correct", it applies the adjustments to the measurements
and repeats the checks of tolerance, order and steps.

**Only tested:** reading lengths and files, matching names, refusing an incomplete sheet, the order
of sizes at a stage that has no targets, the causes, the amounts of the adjustments, and the report,
including that the reason in each heading is true.
Generated jobs are compared with a plain model, and a script runs 50,000 readings, which take under
a second. The causes are likely ones, and haven't been compared with a real sampling room's.
