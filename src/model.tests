// Tries the whole library on generated jobs, against a plain model written from SPEC.md.
import ./chart { Chart, ChartSpec, PointSpec, Stage, StageSpec }
import ./fixtures { chart_of, chart_spec, inch }
import ./judge { Judgment, judge }
import ./length { Change, Extent, Margin }
import ./report { report }
import ./sheet { Reading }

// The model counts in eighths of an inch, on the flat width.
type Small = Int where -1 <= it <= 1
type Eighths = Int where -6 <= it <= 6
type Tolerance = Int where 0 <= it <= 4
type Increase = Int where -1 <= it <= 4
type SizeAt = Int where 0 <= it <= 3

data Garment { size: SizeAt, sewing: Small, is_botched: Bool, wash: Small, is_full: Bool }

// The sizes are S, M, L and XL. The chart's M is 20 before washing and 19 after.
data Job {
  increases: [Increase; 3],
  plus: Tolerance,
  minus: Tolerance,
  has_unwashed: Bool,
  has_washed: Bool,
  pattern_offset: Eighths,
  pattern_slope: Small,
  garments: List<Garment>,
} where (has_unwashed or has_washed) and 1 <= garments.size <= 8

const names: List<Text> = ["S", "M", "L", "XL"]

fn Job.target(self, stage: Stage, size: SizeAt) -> Int {
  from_base = [-@increases[0], 0, @increases[1], @increases[1] + @increases[2]]
  (if stage is :washed { 152 } else { 160 }) + from_base[size]
}

fn Job.measured(self, stage: Stage, garment: Garment) -> Int {
  pattern = @pattern_offset + @pattern_slope * (garment.size - 1)
  sewing = garment.sewing * if garment.is_botched { 3 } else { 1 }
  @target(stage, garment.size) + pattern + sewing + if stage is :washed { garment.wash } else { 0 }
}

fn Job.has_targets(self, stage: Stage) -> Bool {
  if stage is :washed { @has_washed } else { @has_unwashed }
}

fn Job.is_reversed(self) -> Bool {
  Stage.all.any(stage => @garments.any(a => @garments.any(b => {
    a.size < b.size
      and @target(stage, a.size) < @target(stage, b.size)
      and @measured(stage, b) < @measured(stage, a)
  })))
}

fn Job.passes(self) -> Bool {
  for stage in Stage.all {
    if not @has_targets(stage) { continue }
    for a in @garments {
      off = @measured(stage, a) - @target(stage, a.size)
      if off > @plus or -off > @minus { return false }
      for b in @garments {
        is_next = a.size < b.size and not @garments.any(other => a.size < other.size < b.size)
        step = @measured(stage, b) - @measured(stage, a)
        if is_next and (step - (@target(stage, b.size) - @target(stage, a.size))).abs() > 4 {
          return false
        }
      }
    }
  }

  not @is_reversed()
}

fn Job.stage_spec(self, stage: Stage) -> StageSpec? {
  if not @has_targets(stage) { return none }
  eighth = inch("1/8")
  StageSpec {
    base: Extent(eighth * @target(stage, 1)),
    increases: @increases.map(increase => Change(eighth * increase)),
    plus: Margin(eighth * @plus),
    minus: Margin(eighth * @minus),
  }
}

fn Job.written_chart(self) -> ChartSpec {
  (unwashed, washed) = (@stage_spec(:unwashed), @stage_spec(:washed))
  chart_spec([PointSpec { name: "Chest", basis: :flat, unwashed, washed }])
}

fn Job.chart(self) -> Chart { Chart.new(@written_chart()) }

// With `corrections`, these are the same garments made again from the adjusted pattern.
fn Job.readings(self, corrections: Judgment? = none) -> List<Reading> {
  var rows = List<Reading>()
  for at, garment in @garments {
    for stage in Stage.all {
      var flat = inch("1/8") * @measured(stage, garment)
      if corrections is some(judgment) {
        flat += judgment.findings[0].adjustments[garment.size].change
      }

      rows.push(Reading {
        size: names[garment.size],
        sample: "{at}",
        point: "Chest",
        stage,
        basis: if garment.is_full { :full } else { :flat },
        inches: Extent(if garment.is_full { flat * 2 } else { flat }),
      })
    }
  }

  rows
}

test "samples are approved just when the model passes them" (job: Job) {
  verdict = judge(job.chart(), job.readings()).verdict
  expect (verdict is :approve) == job.passes()
  if job.is_reversed() { expect verdict == :remake }
}

test "unless told to remake, samples from the adjusted pattern are approved" (job: Job) {
  judgment = judge(job.chart(), job.readings())
  if judgment.verdict is :remake { return }
  expect judge(job.chart(), job.readings(judgment)).verdict == :approve
}

test "samples that aren't approved are given a cause" (job: Job) {
  finding = judge(job.chart(), job.readings()).findings[0]
  if job.passes() { return }
  expect finding.pattern_errors.size + finding.other_causes.size > 0
}

// Whether the garments would pass if they were made again with the adjustments given.
fn Job.is_cleared_by(self, judgment: Judgment) -> Bool {
  judge(@chart(), @readings(judgment)).verdict is :approve
}

// The words are taken from the report, so that a new or reworded reason has to be given a meaning.
test "the reason in a point's heading is true of its samples" (
  job: Job,
  max_adjustment: Tolerance,
  limits_shrinkage: Bool,
) {
  var written = job.written_chart()
  written.criteria.max_adjustment = Margin(inch("1/8") * max_adjustment)
  if limits_shrinkage { written.points[0].max_shrinkage_percent = 5 }
  chart = Chart.new(written)
  judgment = judge(chart, job.readings())
  text = report(chart, judgment)
  (_, some(rest)) = text.cut_text(", as ") else panic("a heading gives a reason")
  (reason, _) = rest.cut('\n')

  is_over_shrunk = limits_shrinkage and job.garments.any(garment => {
    job.measured(:washed, garment) * 100 < job.measured(:unwashed, garment) * 95
  })

  is_too_far = judgment.findings[0].adjustments.any(adjustment => {
    cut = adjustment.to_cut
    max(cut.numerator, -cut.numerator) * 8 > cut.denominator * max_adjustment
  })

  expect match reason {
    "it meets the chart" => job.passes() and not is_over_shrunk
    "a larger size measures smaller" => job.is_reversed()
    "it shrinks more than it may" => is_over_shrunk
    "the samples don't show that the pattern accounts for every fault" =>
      not job.passes() and not job.is_cleared_by(judgment)
    "the pattern needs more than the largest adjustment allowed" =>
      is_too_far and job.is_cleared_by(judgment)
    "adjusting the pattern would clear every fault" =>
      not is_too_far and job.is_cleared_by(judgment)
    else => false
  }
}

test "the order of the rows doesn't change the verdict or the adjustments" (job: Job) {
  forward = judge(job.chart(), job.readings())
  backward = judge(job.chart(), job.readings().reversed())
  expect forward.verdict == backward.verdict
  expect forward.findings[0].adjustments == backward.findings[0].adjustments
}

test "a true pattern isn't altered for one botched sample, or for the wash" (job: Job) {
  var true_pattern = Job { ..job, has_unwashed: true, pattern_offset: 0, pattern_slope: 0 }
  for at in 1..job.garments.size { true_pattern.garments[at].sewing = 0 }
  finding = judge(true_pattern.chart(), true_pattern.readings()).findings[0]
  expect finding.adjustments.all(adjustment => adjustment.change == 0)
}

test "from the base size alone, every size gets what it would get as the only size" (job: Job) {
  garments = job.garments.map(garment => Garment { ..garment, size: 1 })
  rows = Job { ..job, garments }.readings()
  var one_size = ChartSpec { ..job.written_chart(), sizes: ["M"] }
  if edit one_size.points[0].unwashed is some(stage) { stage.increases = [] }
  if edit one_size.points[0].washed is some(stage) { stage.increases = [] }
  alone = judge(Chart.new(one_size), rows).findings[0]
  graded = judge(job.chart(), rows).findings[0]
  expect graded.adjustments == List.filled(names.size, alone.adjustments[0])
  expect graded.reason == alone.reason
  expect alone.pattern_errors.all(error => error is :size(_))
}

test "with any other size sampled, only an error across sizes reaches the unsampled" (job: Job) {
  finding = judge(job.chart(), job.readings()).findings[0]
  if job.garments.all(garment => garment.size == 1) { return }
  if finding.pattern_errors.any(error => error is :shared(_) | :grade(_) | :step(_)) { return }
  for size, adjustment in finding.adjustments {
    expect adjustment.change == 0 or job.garments.any(garment => garment.size == size)
  }
}

test "lengths of any size are judged without overflow" (
  base: Extent,
  tolerance: Margin,
  is_washed: Bool,
  garments: List<(SizeAt, Extent, Extent)>,
) {
  if garments.is_empty() { return }
  stage = StageSpec { base, increases: [0], plus: tolerance, minus: tolerance }
  point = PointSpec { name: "Chest", basis: :full, washed: stage, max_shrinkage_percent: 50 }
  chart = chart_of(if is_washed { point } else { PointSpec { ..point, unwashed: stage } })
  var rows = List<Reading>()
  for at, (size, before, after) in garments {
    row = Reading {
      size: names[size],
      sample: "{at}",
      point: "Chest",
      stage: :unwashed,
      basis: :flat,
      inches: before,
    }

    rows += [row, Reading { ..row, stage: :washed, inches: after }]
  }

  expect report(chart, judge(chart, rows)).starts_with("Tee: ")
}
