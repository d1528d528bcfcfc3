// Judges samples from plain records, and reads each part of the answer. In another project, import
// room/samples.
import samples {
  Change, Chart, ChartSpec, Criteria, Extent, Length, Margin, PatternError, PointSpec, Reading,
  Stage, StageSpec, inches, judge, report,
}

fn eighths(count: Int) -> Length {
  inches(count, 8) else panic("these lengths are all on a tape")
}

fn tee() -> Chart {
  half = Margin(eighths(4))
  unwashed = StageSpec {
    base: Extent(eighths(160)),
    increases: [Change(eighths(8))],
    plus: half,
    minus: half,
  }

  Chart.new(ChartSpec {
    style: "Tee",
    sizes: ["S", "M", "L"],
    base_size: "M",
    criteria: Criteria {
      sewing_variation: Margin(eighths(1)),
      step_tolerance: half,
      max_adjustment: Margin(eighths(8)),
    },
    points: [PointSpec { name: "Chest", basis: :flat, unwashed, max_shrinkage_percent: 5 }],
  })
}

fn chest(size: Str, sample: Str, written: Str, stage: Stage = :unwashed) -> Reading {
  length = Length.read(written) else panic("these lengths are all on a tape")
  Reading { size, sample, point: "Chest", stage, basis: :flat, inches: Extent(length) }
}

fn describe(chart: Chart, error: PatternError) -> Text {
  match error {
    :size(own) => "{chart.sizes[own.size]} is off by {own.amount}"
    :assumed(one) => "{chart.sizes[one.size]} goes by {chart.sizes[one.like]}"
    else => "the base size is off by {error.at(chart.base_size)}"
  }
}

fn main() {
  chart = tee()
  judgment = judge(chart, [
    chest("M", "1", "19 1/2"),
    chest("M", "2", "19 1/2"),
    chest("L", "1", "20 1/4"),
    chest("L", "2", "20 1/4"),
    chest("M", "1", "18", :washed),
  ])

  finding = judgment.findings[0]
  Console.print("{judgment.verdict.name}, as {finding.reason.text}")
  for measure in finding.faults.out_of_tolerance {
    Console.print("fault: {measure.sample.name(chart)} measures {measure.length}")
  }

  for wash in finding.faults.over_shrunk {
    Console.print("fault: {wash.sample.name(chart)} lost {wash.percent_lost()}%")
  }

  for error in finding.pattern_errors { Console.print("cause: {describe(chart, error)}") }
  for blame in finding.other_causes {
    Console.print("cause: {blame.cause.text} in {blame.sample.name(chart)}")
  }

  for size, adjustment in finding.adjustments {
    Console.print("cut: {chart.sizes[size]} {adjustment.to_cut.signed()}")
  }

  Console.print("")
  Console.print(report(chart, judgment).trim_end())
}
