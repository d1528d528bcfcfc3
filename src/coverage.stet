// Refuses a sheet that leaves something out, since what wasn't measured would pass every check.
pub module

import ./chart { Chart, Point, Stage }
import ./sheet { Measure, Sample }

pub type Gap =
  | empty_sheet
  | missing_reading(sample: Text, point: Text, stage: Stage)
  | unmeasured_stage(point: Text, stage: Stage)
  | unmeasured_shrinkage(point: Text)

pub Gap is Shown {
  fn text(self) -> Text {
    match self {
      :empty_sheet => "the sheet has no measurements"
      :missing_reading(sample, point, stage) => "{sample} has no {stage.name} {point}"
      :unmeasured_stage(point, stage) =>
        "{point} has {stage.name} targets, but no {stage.name} sample"
      :unmeasured_shrinkage(point) =>
        "{point} has a shrinkage limit, but no sample measured both before and after washing"
    }
  }
}

pub fn check_complete(chart: Chart, measures: [Measure]) fails Gap {
  if measures.is_empty() { fail :empty_sheet }
  samples = Set.of(measures.map(measure => measure.sample)).keys()
  stages = Set.of(measures.map(measure => (measure.sample, measure.stage)))
  taken = Set.of(measures.map(measure => (measure.sample, measure.point, measure.stage)))
  for at, point in chart.points {
    for sample in samples {
      for stage in stages_needed(point, sample, stages) {
        if not taken.has((sample, at, stage)) {
          fail :missing_reading(sample.name(chart), point.name, stage)
        }
      }
    }

    for stage in Stage.all {
      if point.has_targets(stage) and not samples.any(sample => taken.has((sample, at, stage))) {
        fail :unmeasured_stage(point.name, stage)
      }
    }

    has_pair = samples.any(sample => Stage.all.all(stage => taken.has((sample, at, stage))))
    if point.max_shrinkage is not none and not has_pair { fail :unmeasured_shrinkage(point.name) }
  }
}

// A room may wash only some of its samples, but each has to be held to a target at every point.
fn stages_needed(point: Point, sample: Sample, measured: Set<(Sample, Stage)>) -> List<Stage> {
  stages = Stage.all.filter(stage => point.has_targets(stage) and measured.has((sample, stage)))
  if stages.is_empty() { [point.first_stage()] } else { stages }
}
