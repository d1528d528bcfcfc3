// Refuses a sheet that leaves something out, since what wasn't measured would pass every check.
import ./chart { Chart, Point, Stage, targets_at }
import ./sheet { Measure, Sample }

pub type Gap =
  | empty_sheet
  | missing_reading(sample: Text, point: Text, stage: Stage)
  | unmeasured_stage(point: Text, stage: Stage)
  | unmeasured_shrinkage(point: Text)

pub Gap is Shown {
  fn text(self) -> Text {
    match self {
      :empty_sheet => "the sheet has no measurements"
      :missing_reading(sample, point, stage) => "{sample} has no {stage.name} {point}"
      :unmeasured_stage(point, stage) =>
        "{point} has {stage.name} targets, but no {stage.name} sample"
      :unmeasured_shrinkage(point) =>
        "{point} has a shrinkage limit, but no sample measured both before and after washing"
    }
  }
}

pub spec fn was_measured(measures: [Measure], sample: Sample, at: Int, stage: Stage) -> Bool {
  any measure in measures {
    measure.sample == sample and measure.point == at and measure.stage == stage
  }
}

// The sample is held to a target here, and to the target of each stage at which it was measured.
spec fn covers_sample(measures: [Measure], point: Point, at: Int, sample: Sample) -> Bool {
  ((not point.unwashed.is_empty() and was_measured(measures, sample, at, :unwashed))
      or (not point.washed.is_empty() and was_measured(measures, sample, at, :washed)))
    and every measure in measures {
      if measure.sample == sample and not targets_at(point, measure.stage).is_empty() {
        was_measured(measures, sample, at, measure.stage)
      }
    }
}

spec fn has_stage(measures: [Measure], at: Int, stage: Stage) -> Bool {
  any measure in measures { measure.point == at and measure.stage == stage }
}

spec fn has_wash(measures: [Measure], at: Int) -> Bool {
  any measure in measures {
    was_measured(measures, measure.sample, at, :unwashed)
      and was_measured(measures, measure.sample, at, :washed)
  }
}

spec fn covers_point(measures: [Measure], point: Point, at: Int) -> Bool {
  every measure in measures { covers_sample(measures, point, at, measure.sample) }
    and (point.unwashed.is_empty() or has_stage(measures, at, :unwashed))
    and (point.washed.is_empty() or has_stage(measures, at, :washed))
    and (point.max_shrinkage is none or has_wash(measures, at))
}

pub spec fn is_complete(chart: Chart, measures: [Measure]) -> Bool {
  not measures.is_empty() and every at, point in chart.points { covers_point(measures, point, at) }
}

pub fn check_complete(chart: Chart, measures: [Measure]) fails Gap {
  claim succeeds == is_complete(chart, measures)

  if measures.is_empty() { fail :empty_sheet }
  tally = Tally.new(measures)
  for at in 0..chart.points.size { tally.check_point(chart, at) }
}

// What's on the sheet, in a form that's quick to look up.
type Tally {
  measures: [Measure],
  samples: List<Sample>,
  stages: Set<(Sample, Stage)>,
  taken: Set<(Sample, Size, Stage)>,
}
  claim every sample: Sample {
    @samples.has(sample) == any measure in @measures { measure.sample == sample }
  }
  claim every sample: Sample {
    every stage: Stage {
      @stages.has((sample, stage))
        == any measure in @measures { measure.sample == sample and measure.stage == stage }
    }
  }
  claim every sample: Sample {
    every at: Size {
      every stage: Stage {
        @taken.has((sample, at, stage)) == was_measured(@measures, sample, at, stage)
      }
    }
  }

fn Tally.new(measures: [Measure]) -> Tally {
  Tally {
    measures,
    samples: Set.of(measures.map(measure => measure.sample)).keys(),
    stages: Set.of(measures.map(measure => (measure.sample, measure.stage))),
    taken: Set.of(measures.map(measure => (measure.sample, measure.point, measure.stage))),
  }
}

fn Tally.check_point(self, chart: Chart, at: Size) fails Gap {
  require at < chart.points.size
  claim succeeds == covers_point(@measures, chart.points[at], at)

  point = chart.points[at]
  for sample in @samples {
    if @missing_stage(point, at, sample) is some(stage) {
      fail :missing_reading(sample.name(chart), point.name, stage)
    }
  }

  for stage in Stage.all {
    if point.has_targets(stage) and not @has_stage(at, stage) {
      fail :unmeasured_stage(point.name, stage)
    }
  }

  if point.max_shrinkage is not none and not @has_wash(at) {
    fail :unmeasured_shrinkage(point.name)
  }
}

// A room may wash only some of its samples, but each has to be held to a target at every point.
fn Tally.missing_stage(self, point: Point, at: Size, sample: Sample) -> Stage? {
  proved require not point.unwashed.is_empty() or not point.washed.is_empty()
  claim (result is none) == covers_sample(@measures, point, at, sample)

  var is_held = false
  for stage in Stage.all {
    if not point.has_targets(stage) or not @stages.has((sample, stage)) { continue }
    if not @taken.has((sample, at, stage)) { return stage }
    is_held = true
  }

  if is_held { none } else { point.first_stage() }
}

fn Tally.has_stage(self, at: Size, stage: Stage) -> Bool {
  claim result == has_stage(@measures, at, stage)

  @samples.any(sample => @taken.has((sample, at, stage)))
}

fn Tally.has_wash(self, at: Size) -> Bool {
  claim result == has_wash(@measures, at)

  @samples.any(sample => @taken.has((sample, at, :unwashed)) and @taken.has((sample, at, :washed)))
}
