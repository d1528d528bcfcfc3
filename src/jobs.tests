// Generates whole jobs: a chart, and the garments that were sewn for it. Lengths are in eighths of
// an inch, on each point's own basis.
import random
import ./chart { Basis, Chart, ChartSpec, Criteria, Percent, PointSpec, Stage, StageSpec }
import ./fixtures { inch }
import ./judge { Judgment, judge }
import ./length { Change, Extent, Margin }
import ./sheet { Reading }

// `increases` has one for each step between sizes.
pub data Grade { base: Int, increases: List<Int>, plus: Int, minus: Int }

// One reading. `garment` is its sample's label, and `basis` is how the sheet gives it.
pub data Row { garment: Int, size: Int, stage: Stage, eighths: Int, basis: Basis }

// A point of measure, with all of its readings.
pub data JobPoint {
  basis: Basis,
  base_size: Int,
  unwashed: Grade?,
  washed: Grade?,
  max_shrinkage: Int?,
  sewing_variation: Int,
  step_tolerance: Int,
  rows: List<Row> = [],
}

// The first point has the chart's criteria, and the others override them where they differ.
pub data Job {
  size_count: Int,
  base_size: Int,
  max_adjustment: Int,
  min_sizes: Int,
  min_samples: Int,
  unit_sixteenths: Int? = none,
  points: List<JobPoint> = [],
  seed: u64,
}

// What goes wrong in a job's making.
pub data Flaws { pattern: Bool = true, sewing: Bool = true }

pub const size_names: List<Text> = ["XS", "S", "M", "L", "XL", "2XL", "3XL"]
const point_names: List<Text> = ["Chest", "Hem", "Sleeve"]
const tolerances = [0, 1, 2, 2, 3, 3, 4, 4]

// Returns each of a dozen jobs in turn, since most jobs are of little interest to any one test.
pub fn each_job(seed: u64, flaws: Flaws = Flaws {}) -> Job { job_from(seed, each(0..12), flaws) }

pub fn job_from(seed: u64, number: Int, flaws: Flaws = Flaws {}) -> Job {
  var rng = random.stream(seed, number)
  draw_job(edit rng, flaws)
}

// The same job, for a room that marks its patterns in some unit.
pub fn Job.with_unit(self) -> Job {
  var rng = random.new(@seed)
  Job { ..self, unit_sixteenths: pick(edit rng, [1, 2, 3, 4, 4, 6, 8, 12]) }
}

pub fn Job.with_and_without_unit(self) -> Job {
  if each(false, true) { @with_unit() } else { self }
}

data Garment { size: Int, stages: List<Stage> }

fn pick<T: Copy>(edit rng: random.Rng, choices: [T]) -> T { choices[rng.below(choices.size)] }

fn draw_job(edit rng: random.Rng, flaws: Flaws) -> Job {
  size_count = rng.between(1, size_names.size)
  var job = Job {
    size_count,
    base_size: rng.below(size_count),
    max_adjustment: pick(edit rng, [0, 2, 4, 6, 12, 12]),
    min_sizes: pick(edit rng, [2, 3, 3, 4]),
    min_samples: pick(edit rng, [2, 2, 3]),
    seed: rng.next(),
  }

  for _ in 0..rng.between(1, point_names.size) { job.points.push(draw_point(edit rng, job)) }
  garments = draw_garments(edit rng, job)
  for edit point in job.points { point.rows = draw_rows(edit rng, point, garments, flaws) }
  job
}

fn draw_point(edit rng: random.Rng, job: Job) -> JobPoint {
  usual = rng.between(0, 8)
  increases = List.filled_by(job.size_count - 1, _ => if rng.chance(0.7) {
    usual
  } else {
    rng.between(-1, 4)
  })

  before = Grade {
    base: 160,
    increases,
    plus: pick(edit rng, tolerances),
    minus: pick(edit rng, tolerances),
  }

  after = Grade {
    base: 152,
    increases: increases.map(increase => if rng.chance(0.9) { increase } else { increase - 1 }),
    plus: pick(edit rng, tolerances),
    minus: pick(edit rng, tolerances),
  }

  targets = rng.below(3)
  JobPoint {
    basis: pick(edit rng, Basis.all),
    base_size: job.base_size,
    unwashed: if targets == 0 { none } else { before },
    washed: if targets == 1 { none } else { after },
    max_shrinkage: if rng.chance(0.5) { none } else { pick(edit rng, [5, 6, 8, 8]) },
    sewing_variation: pick(edit rng, [0, 1, 1, 2]),
    step_tolerance: pick(edit rng, [0, 2, 3, 4, 4, 6]),
  }
}

// The first is measured at both stages, and the others at both or at one that's enough.
fn draw_garments(edit rng: random.Rng, job: Job) -> List<Garment> {
  var options: List<List<Stage>> = [[:unwashed, :washed], [:unwashed, :washed]]
  for stage in Stage.all {
    if job.points.all(point => point.grade(stage) is not none) { options.push([stage]) }
  }

  is_base_alone = rng.chance(0.15)
  List.filled_by(rng.between(1, 10), at => Garment {
    size: if is_base_alone { job.base_size } else { rng.below(job.size_count) },
    stages: if at == 0 { options[0] } else { pick(edit rng, options) },
  })
}

fn draw_rows(
  edit rng: random.Rng,
  point: JobPoint,
  garments: [Garment],
  flaws: Flaws,
) -> List<Row> {
  (offset, slope, odd_size) = (rng.between(-6, 6), rng.between(-2, 2), rng.below(size_names.size))
  pattern_kind = if flaws.pattern { rng.below(6) } else { 0 }
  botch_chance = if flaws.sewing { pick(edit rng, [0.0, 0.0, 0.0, 0.1, 0.5]) } else { 0.0 }
  play = if flaws.sewing { rng.below(2) } else { 0 }
  (fabric_loss, wash_play) =
    (pick(edit rng, [0, 0, 0, 0, 0, 0, 1, 4, -9]), pick(edit rng, [0, 0, 0, 1, 2]))

  var rows = List<Row>()
  for at, garment in garments {
    from_base = garment.size - point.base_size
    pattern = match pattern_kind {
      0 => 0
      1 | 2 => offset
      3 => slope * from_base + if odd_size % 2 == 0 { offset } else { 0 }
      4 => if garment.size >= odd_size { offset } else { 0 }
      else => if garment.size == odd_size { offset } else { 0 }
    }

    sewing = if rng.chance(botch_chance) { rng.between(-4, 4) } else { rng.between(-play, play) }
    for stage in garment.stages {
      // Where there's no target, a room may skip the reading.
      if at > 0 and point.grade(stage) is none and rng.chance(0.2) { continue }
      loss = if stage is :washed { fabric_loss + rng.between(-wash_play, wash_play) } else { 0 }
      rows.push(Row {
        garment: at,
        size: garment.size,
        stage,
        eighths: point.intended(stage, garment.size) + pattern + sewing - loss,
        basis: if point.basis is :straight {
          :straight
        } else {
          pick(edit rng, [Basis.flat, :full])
        },
      })
    }
  }

  rows
}

pub fn JobPoint.grade(self, stage: Stage) -> Grade? {
  if stage is :washed { @washed } else { @unwashed }
}

pub fn JobPoint.target(self, stage: Stage, size: Int) -> Int? {
  grade = try @grade(stage)
  grade.base + grade.increases[..size].sum() - grade.increases[..@base_size].sum()
}

// What a faultless garment measures. Without a target, it's an inch longer before washing.
pub fn JobPoint.intended(self, stage: Stage, size: Int) -> Int {
  if @target(stage, size) is some(target) { return target }
  if stage is :washed { @intended(:unwashed, size) - 8 } else { @intended(:washed, size) + 8 }
}

fn margin(eighths: Int) -> Margin { Margin(inch("1/8") * eighths) }

fn Grade.written(self) -> StageSpec {
  is_even = @increases.size > 1 and @increases.all(increase => increase == @increases[0])
  increases = if is_even { @increases[..1] } else { @increases[..] }
  StageSpec {
    base: Extent(inch("1/8") * @base),
    increases: increases.map(increase => Change(inch("1/8") * increase)),
    plus: margin(@plus),
    minus: margin(@minus),
  }
}

fn override(own: Int, usual: Int) -> Margin? {
  if own == usual { none } else { margin(own) }
}

pub fn Job.chart(self) -> Chart {
  first = @points[0]
  Chart.new(ChartSpec {
    style: "Tee",
    sizes: List.filled_by(@size_count, size => size_names[size]),
    base_size: size_names[@base_size].lower_ascii(),
    criteria: Criteria {
      sewing_variation: margin(first.sewing_variation),
      step_tolerance: margin(first.step_tolerance),
      max_adjustment: margin(@max_adjustment),
      min_sizes: @min_sizes,
      min_samples: @min_samples,
      adjustment_unit: @unit_sixteenths.map(count => Extent(inch("1/16") * count)),
    },
    points: List.filled_by(@points.size, at => {
      point = @points[at]
      PointSpec {
        name: point_names[at],
        basis: point.basis,
        unwashed: point.unwashed?.written(),
        washed: point.washed?.written(),
        max_shrinkage_percent: point.max_shrinkage.map(most => Percent.units(most * 100)),
        sewing_variation: override(point.sewing_variation, first.sewing_variation),
        step_tolerance: override(point.step_tolerance, first.step_tolerance),
      }
    }),
  })
}

// The rows are shuffled, and their names are in either case.
pub fn Job.readings(self) -> List<Reading> {
  var rng = random.new(@seed), readings = List<Reading>()
  for at, point in @points {
    for row in point.rows {
      sixteenths = row.eighths * match (point.basis, row.basis) {
        (:flat, :full) => 4
        (:full, :flat) => 1
        else => 2
      }

      readings.push(Reading {
        size: in_either_case(edit rng, size_names[row.size]),
        sample: in_either_case(edit rng, "No. {row.garment}"),
        point: in_either_case(edit rng, point_names[at]),
        stage: row.stage,
        basis: row.basis,
        inches: Extent(inch("1/16") * sixteenths),
      })
    }
  }

  rng.shuffle(edit readings)
  readings
}

fn in_either_case(edit rng: random.Rng, name: Str) -> Text {
  if rng.chance(0.8) { name } else { name.lower_ascii() }
}

pub fn judged(job: Job) -> Judgment { judge(job.chart(), job.readings()) }

// The same garments, as if each had been sewn in the base size.
pub fn in_base_size(take job: Job) -> Job {
  for edit point in job.points {
    point.rows = point.rows.map(row => {
      off = row.eighths - point.intended(row.stage, row.size)
      Row {
        ..row,
        size: point.base_size,
        eighths: point.intended(row.stage, point.base_size) + off,
      }
    })
  }

  job
}
