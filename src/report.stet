// Writes a judgment as plain text, for the sampling room to read.
import printf
import unicode
import ./causes { Cause }
import ./chart { Chart, Point }
import ./faults { SizePair, deviation, is_within_tolerance }
import ./judge { Finding, Judgment }
import ./pattern { PatternError }
import ./sheet { Measure }

// `judgment` has to have been made with this chart.
pub fn report(chart: Chart, judgment: Judgment) -> Text {
  var lines: List<Text> = ["{chart.style}: {judgment.verdict.name.upper_ascii()}"]
  sampled = Set.of(judgment.measures.map(measure => measure.sample.size))
  var unsampled = List<Text>()
  for size, name in chart.sizes {
    if not sampled.has(size) { unsampled.push(name) }
  }

  if not unsampled.is_empty() { lines.push("Not sampled: {unsampled.join(", ")}") }
  for at, finding in judgment.findings {
    lines.push("")
    lines.append(point_lines(chart, chart.points[at], finding))
  }

  // Names come from other people's files, and mustn't be able to start a line of their own.
  lines.map(line => printf.replace_control_chars(line) + "\n").join("")
}

fn point_lines(chart: Chart, point: Point, finding: Finding) -> List<Text> {
  reason = finding.reason
  heading: List<Text> = [
    "{point.name} ({point.basis.name}): {reason.verdict.name}, as {reason.text}",
  ]
  adjustment_title = if reason.verdict is :approve { "Advised adjustments" } else { "Adjustments" }
  heading
    + indented(measure_table(chart, finding))
    + section("Other faults", fault_lines(chart, point, finding))
    + section("Likely causes", cause_lines(chart, finding))
    + section(adjustment_title, adjustment_table(chart, point, finding))
}

fn section(title: Str, lines: [Text]) -> List<Text> {
  if lines.is_empty() { return [] }
  heading: List<Text> = ["{title}:"]
  indented(heading + indented(lines))
}

fn indented(lines: [Text]) -> List<Text> { lines.map(line => "  {line}") }

fn table_lines(take header: List<Text>, rows: [List<Text>]) -> List<Text> {
  var all: List<List<Text>> = [header]
  all.extend(rows)
  unicode.format_table(all, []).lines().map(line => Text(line.trim_end()))
}

fn measure_table(chart: Chart, finding: Finding) -> List<Text> {
  measures = finding.measures.sorted_by(measure => (Int(measure.stage), measure.sample.size))
  table_lines(
    ["Size", "Sample", "Stage", "Measured", "Target", "Tolerance", "Off by"],
    measures.map(measure => measure_row(chart, measure)),
  )
}

fn measure_row(chart: Chart, measure: Measure) -> List<Text> {
  sample = measure.sample
  var row: List<Text> = [
    chart.sizes[sample.size],
    sample.label,
    measure.stage.name,
    "{measure.length}",
  ]
  if measure.target is some(target) and deviation(measure) is some(off) {
    row += ["{target.length}", "+{target.plus} -{target.minus}", off.signed()]
    if not is_within_tolerance(measure) { row.push("OUT") }
  } else {
    row.push("none")
  }

  row
}

fn fault_lines(chart: Chart, point: Point, finding: Finding) -> List<Text> {
  faults = finding.faults
  reversals =
    faults.reversals.map(pair => { "reversed {pair_text(chart, pair)}, where it should grow" })
  steps = faults.wrong_steps.map(pair => {
    (some(from), some(to)) =
      (pair.smaller.target, pair.larger.target) else panic("steps are only checked between targets")
    "wrong step {pair_text(chart, pair)}, where the chart has {(to.length - from.length).signed()}"
  })

  shrunk = faults.over_shrunk.map(wash => {
    limit = point.max_shrinkage else panic("it's over a limit")
    "{wash.sample.name(chart)} shrank from {wash.before} to {wash.after}: "
      + "{wash.percent_lost()}%, where the limit is {limit}%"
  })

  reversals + steps + shrunk
}

fn pair_text(chart: Chart, pair: SizePair) -> Text {
  (smaller, larger) = (pair.smaller, pair.larger)
  "from {smaller.sample.name(chart)} to {larger.sample.name(chart)}, {larger.stage.name}: "
    + (larger.length - smaller.length).signed()
}

fn cause_lines(chart: Chart, finding: Finding) -> List<Text> {
  var lines = finding.pattern_errors.map(error => "pattern error: {error_text(chart, error)}")
  for cause in Cause.all {
    blames = finding.other_causes.filter(blame => blame.cause == cause)
    if blames.is_empty() { continue }
    lines.push("{cause.text}: {blames.map(blame => blame.sample.name(chart)).join(", ")}")
  }

  lines
}

fn error_text(chart: Chart, error: PatternError) -> Text {
  sizes = chart.sizes
  match error {
    :shared(shared) => "every size is off by {shared.amount.signed()}"
    :grade(grade) => {
      base = if grade.at_base == 0 {
        ""
      } else {
        ", and {sizes[grade.base_size]} by {grade.at_base.signed()}"
      }

      "every increase is off by {grade.per_size.signed()}{base}"
    }
    :step(step) => "one wrong increase leaves {sizes[step.first]} to {sizes[step.last]} off by {step.amount.signed()}"
    :size(one) => "{sizes[one.size]} has an error of its own, of {one.amount.signed()}"
    :base(base) => "the base size {sizes[chart.base_size]} is off by {base.amount.signed()}, "
      + "and the other sizes are graded from it"
    :assumed(one) =>
      "{sizes[one.size]} wasn't sampled, and is taken to be off like {sizes[one.like]}"
  }
}

// A width is given both ways, so that nobody has to double or halve it by hand.
fn adjustment_table(chart: Chart, point: Point, finding: Finding) -> List<Text> {
  is_washed = point.first_stage() is :washed
  var rows = List<List<Text>>()
  for size, adjustment in finding.adjustments {
    if adjustment.to_cut.is_zero() { continue }
    var row: List<Text> = [chart.sizes[size]]
    row += match point.basis {
      :flat => [adjustment.to_cut.signed(), adjustment.to_cut.scaled(2, 1).signed()]
      :full => [adjustment.to_cut.scaled(1, 2).signed(), adjustment.to_cut.signed()]
      :straight => [adjustment.to_cut.signed()]
    }

    if is_washed { row.push(adjustment.change.signed()) }
    rows.push(row)
  }

  if finding.pattern_errors.is_empty() { return [] }
  if finding.withheld is some(why) { return ["none, as {why.text}"] }
  if rows.is_empty() { return ["none, as they'd be too small to mark"] }

  var header: List<Text> = ["Size"]
  header += if point.basis is :straight { ["Pattern"] } else { ["Pattern, flat", "Pattern, full"] }
  if is_washed { header.push("Left after washing, {point.basis.name}") }
  table_lines(header, rows)
}
