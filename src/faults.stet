// Finds what's wrong with the measures of one point, without asking why.
pub module

import ./chart { Point, Stage, targets_at }
import ./length { Length }
import ./sheet { Measure }
import ./wash { Wash, find_washes, is_pair, is_unambiguous, shrank_too_much }

// Two samples of different sizes, at the same stage.
pub data SizePair { smaller: Measure, larger: Measure }

// A sample is listed as the larger of a pair at most once for each stage.
pub data Faults {
  out_of_tolerance: List<Measure>,
  reversals: List<SizePair>,
  wrong_steps: List<SizePair>,
  over_shrunk: List<Wash>,
}

pub fn Faults.is_empty(self) -> Bool {
  @out_of_tolerance.is_empty()
    and @reversals.is_empty()
    and @wrong_steps.is_empty()
    and @over_shrunk.is_empty()
}

pub spec fn all_within_tolerance(measures: [Measure]) -> Bool {
  every measure in measures {
    if measure.target is some(target) {
      target.length - target.minus <= measure.length <= target.length + target.plus
    }
  }
}

// The chart grows from the size of `a` to that of `b`, at the stage that both are of. A stage
// without targets goes by the other's.
pub spec fn is_growth(point: Point, a: Measure, b: Measure) -> Bool {
  own = targets_at(point, b.stage)
  targets = if own.is_empty() {
    targets_at(point, if b.stage is :washed { :unwashed } else { :washed })
  } else {
    own
  }

  a.stage == b.stage
    and a.sample.size < b.sample.size < targets.size
    and targets[a.sample.size].length < targets[b.sample.size].length
}

// Wherever the chart grows from one size to another, no sample of the second measures smaller.
pub spec fn all_in_order(point: Point, measures: [Measure]) -> Bool {
  every larger in measures {
    every smaller in measures {
      if is_growth(point, smaller, larger) { smaller.length <= larger.length }
    }
  }
}

// At their stage, `b` is of the next size up from `a` that was measured.
pub spec fn is_step(measures: [Measure], a: Measure, b: Measure) -> Bool {
  a.stage == b.stage and a.sample.size < b.sample.size and not any other in measures {
    other.stage == b.stage and a.sample.size < other.sample.size < b.sample.size
  }
}

// A step of this many ticks is near enough to the chart's step from `a` to `b`, if there is one.
pub spec fn is_right_step(point: Point, a: Measure, b: Measure, step: Int) -> Bool {
  most = Int(point.criteria.step_tolerance)
  if a.target is some(from) and b.target is some(to) {
    -most <= step - (Int(to.length) - Int(from.length)) <= most
  }
}

pub spec fn all_steps_right(point: Point, measures: [Measure]) -> Bool {
  every larger in measures {
    every smaller in measures {
      if is_step(measures, smaller, larger) {
        is_right_step(point, smaller, larger, Int(larger.length) - Int(smaller.length))
      }
    }
  }
}

pub spec fn none_over_shrunk(point: Point, measures: [Measure]) -> Bool {
  every before in measures {
    every after in measures {
      if is_pair(before, after) {
        not shrank_too_much(point.max_shrinkage, before.length, after.length)
      }
    }
  }
}

pub fn find_faults(point: Point, measures: [Measure]) -> Faults {
  claim result.out_of_tolerance.is_empty() == all_within_tolerance(measures)
  claim result.reversals.is_empty() == all_in_order(point, measures)
  claim result.wrong_steps.is_empty() == all_steps_right(point, measures)
  claim if is_unambiguous(measures) {
    result.over_shrunk.is_empty() == none_over_shrunk(point, measures)
  }

  Faults {
    out_of_tolerance: find_out_of_tolerance(measures),
    reversals: find_reversals(point, measures),
    wrong_steps: find_wrong_steps(point, measures),
    over_shrunk: find_washes(measures).filter(wash => wash.exceeds(point.max_shrinkage)),
  }
}

pub fn find_out_of_tolerance(measures: [Measure]) -> List<Measure> {
  claim result.is_empty() == all_within_tolerance(measures)

  measures.filter(measure => not is_within_tolerance(measure))
}

// How far the measure is above its target.
pub fn deviation(measure: Measure) -> Length? { measure.length - (try measure.target).length }

pub fn is_within_tolerance(measure: Measure) -> Bool {
  target = measure.target else return true
  -target.minus <= measure.length - target.length <= target.plus
}

// A stage without targets takes just the direction of growth from the other stage.
pub fn should_grow(point: Point, stage: Stage, smaller: Size, larger: Size) -> Bool {
  spec own = if stage is :washed { point.washed } else { point.unwashed }
  claim if smaller < larger < own.size { result == (own[smaller].length < own[larger].length) }

  targets = point.targets(if point.has_targets(stage) { stage } else { point.first_stage() })
  smaller < larger < targets.size and targets[smaller].length < targets[larger].length
}

// Neighbors aren't enough to compare, since a drop can hide between sizes that share a target.
pub fn find_reversals(point: Point, measures: [Measure]) -> List<SizePair> {
  claim result.is_empty() == all_in_order(point, measures)

  var reversals = List<SizePair>()
  for larger in measures {
    smaller = measures.first_where(smaller => is_reversed(point, smaller, larger)) else continue
    reversals.push(SizePair { smaller, larger })
  }

  reversals
}

pub fn is_reversed(point: Point, smaller: Measure, larger: Measure) -> Bool {
  smaller.stage == larger.stage
    and larger.length < smaller.length
    and should_grow(point, larger.stage, smaller.sample.size, larger.sample.size)
}

pub fn find_wrong_steps(point: Point, measures: [Measure]) -> List<SizePair> {
  claim result.is_empty() == all_steps_right(point, measures)

  measures.filter_map(larger => find_wrong_step(point, measures, larger))
}

// Checks the step up from each sample of the nearest smaller size that was measured at this stage.
fn find_wrong_step(point: Point, measures: [Measure], larger: Measure) -> SizePair? {
  claim (result is none) == every smaller in measures {
    if is_step(measures, smaller, larger) {
      is_right_step(point, smaller, larger, Int(larger.length) - Int(smaller.length))
    }
  }

  larger_deviation = try deviation(larger)
  size = try size_below(measures, larger)
  smaller = try measures.first_where(smaller => {
    smaller.stage == larger.stage
      and smaller.sample.size == size
      and deviation(smaller) is some(smaller_deviation)
      and (larger_deviation - smaller_deviation).abs() > point.criteria.step_tolerance
  })

  SizePair { smaller, larger }
}

fn size_below(measures: [Measure], larger: Measure) -> Size? {
  claim every measure in measures {
    if measure.stage == larger.stage and measure.sample.size < larger.sample.size {
      result is some(size) and measure.sample.size <= size
    }
  }

  claim if result is some(size) {
    size < larger.sample.size and any measure in measures {
      measure.stage == larger.stage and measure.sample.size == size
    }
  }

  var nearest: Size? = none
  for measure in measures {
    size = measure.sample.size
    if measure.stage != larger.stage or size >= larger.sample.size { continue }
    nearest = max(size, nearest else size)
  }

  nearest
}
