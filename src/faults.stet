// Finds what's wrong with the measures of one point, without asking why.
import ./chart { Point, Stage, targets_at }
import ./length { Length }
import ./sheet { Measure, label_key }
import ./wash { Wash, find_washes, is_pair, is_unambiguous, shrank_too_much }

// Two samples of different sizes, at the same stage.
pub data SizePair { smaller: Measure, larger: Measure }

// Every sample that's reversed or out of step is in one of the pairs, but not every pair is listed.
pub data Faults {
  out_of_tolerance: List<Measure>,
  reversals: List<SizePair>,
  wrong_steps: List<SizePair>,
  over_shrunk: List<Wash>,
}

pub fn Faults.is_empty(self) -> Bool { @all_fit() and @over_shrunk.is_empty() }

// Every sample is in tolerance, in order and in step, however much it shrank.
internal fn Faults.all_fit(self) -> Bool {
  @out_of_tolerance.is_empty() and @reversals.is_empty() and @wrong_steps.is_empty()
}

pub spec fn all_within_tolerance(measures: [Measure]) -> Bool {
  every measure in measures {
    if measure.target is some(target) {
      target.length - target.minus <= measure.length <= target.length + target.plus
    }
  }
}

// The chart grows from the size of `a` to that of `b`, at the stage that both are of. A stage
// without targets goes by the other's.
pub spec fn is_growth(point: Point, a: Measure, b: Measure) -> Bool {
  own = targets_at(point, b.stage)
  targets = if own.is_empty() {
    targets_at(point, if b.stage is :washed { :unwashed } else { :washed })
  } else {
    own
  }

  a.stage == b.stage
    and a.sample.size < b.sample.size < targets.size
    and targets[a.sample.size].length < targets[b.sample.size].length
}

// Wherever the chart grows from one size to another, no sample of the second measures smaller.
pub spec fn all_in_order(point: Point, measures: [Measure]) -> Bool {
  every larger in measures {
    every smaller in measures {
      if is_growth(point, smaller, larger) { smaller.length <= larger.length }
    }
  }
}

// At their stage, `b` is of the next size up from `a` that was measured.
pub spec fn is_step(measures: [Measure], a: Measure, b: Measure) -> Bool {
  a.stage == b.stage and a.sample.size < b.sample.size and not any other in measures {
    other.stage == b.stage and a.sample.size < other.sample.size < b.sample.size
  }
}

// A step of this many ticks is near enough to the chart's step from `a` to `b`, if there is one.
pub spec fn is_right_step(point: Point, a: Measure, b: Measure, step: Int) -> Bool {
  most = Int(point.criteria.step_tolerance)
  if a.target is some(from) and b.target is some(to) {
    -most <= step - (Int(to.length) - Int(from.length)) <= most
  }
}

pub spec fn all_steps_right(point: Point, measures: [Measure]) -> Bool {
  every larger in measures {
    every smaller in measures {
      if is_step(measures, smaller, larger) {
        is_right_step(point, smaller, larger, Int(larger.length) - Int(smaller.length))
      }
    }
  }
}

pub spec fn none_over_shrunk(point: Point, measures: [Measure]) -> Bool {
  every before in measures {
    every after in measures {
      if is_pair(before, after) {
        not shrank_too_much(point.max_shrinkage, before.length, after.length)
      }
    }
  }
}

pub fn find_faults(point: Point, measures: [Measure]) -> Faults {
  claim result.out_of_tolerance.is_empty() == all_within_tolerance(measures)
  claim result.reversals.is_empty() == all_in_order(point, measures)
  claim result.wrong_steps.is_empty() == all_steps_right(point, measures)
  claim if is_unambiguous(measures) {
    result.over_shrunk.is_empty() == none_over_shrunk(point, measures)
  }

  Faults {
    out_of_tolerance: find_out_of_tolerance(measures),
    reversals: find_reversals(point, measures),
    wrong_steps: find_wrong_steps(point, measures),
    over_shrunk: find_washes(measures).filter(wash => wash.exceeds(point.max_shrinkage)),
  }
}

fn find_out_of_tolerance(measures: [Measure]) -> List<Measure> {
  claim result.is_empty() == all_within_tolerance(measures)

  measures.filter(measure => not is_within_tolerance(measure))
}

// How far the measure is above its target.
pub fn deviation(measure: Measure) -> Length? { measure.length - (try measure.target).length }

pub fn is_within_tolerance(measure: Measure) -> Bool {
  target = measure.target else return true
  -target.minus <= measure.length - target.length <= target.plus
}

// A stage without targets takes just the direction of growth from the other stage.
pub fn should_grow(point: Point, stage: Stage, smaller: Size, larger: Size) -> Bool {
  spec own = if stage is :washed { point.washed } else { point.unwashed }
  claim if smaller < larger < own.size { result == (own[smaller].length < own[larger].length) }

  targets = point.targets(if point.has_targets(stage) { stage } else { point.first_stage() })
  smaller < larger < targets.size and targets[smaller].length < targets[larger].length
}

// Neighbors aren't enough to compare, since a drop can hide between sizes that share a target.
fn find_reversals(point: Point, measures: [Measure]) -> List<SizePair> {
  claim result.is_empty() == all_in_order(point, measures)

  find_pairs(measures, (smaller, larger) => is_reversed(point, measures[smaller], measures[larger]))
}

pub fn is_reversed(point: Point, smaller: Measure, larger: Measure) -> Bool {
  smaller.stage == larger.stage
    and larger.length < smaller.length
    and should_grow(point, larger.stage, smaller.sample.size, larger.sample.size)
}

fn find_wrong_steps(point: Point, measures: [Measure]) -> List<SizePair> {
  claim result.is_empty() == all_steps_right(point, measures)

  find_steps(measures, (from, to) => {
    deviation(measures[from]) is some(smaller_off)
      and deviation(measures[to]) is some(larger_off)
      and (larger_off - smaller_off).abs() > point.criteria.step_tolerance
  })
}

// Finds faulty pairs among those of neighboring sampled sizes.
pub fn find_steps(measures: [Measure], is_faulty: pure fn(Size, Size) -> Bool) -> List<SizePair> {
  claim result.is_empty() == every to, larger in measures {
    every from, smaller in measures {
      if is_step(measures, smaller, larger) { not is_faulty(from, to) }
    }
  }

  below = measures.map(measure => size_below(measures, measure))
  find_pairs(measures, (from, to) => {
    measures[from].stage == measures[to].stage
      and below[to] == measures[from].sample.size
      and is_faulty(from, to)
  })
}

// `is_faulty` takes the positions of a smaller size's measure and a larger one's. There may be too
// many such pairs to list, so each measure is paired, on each side, with the one that's nearest its
// target. Then a measure that's the further off in any faulty pair is so in one that's listed.
pub fn find_pairs(measures: [Measure], is_faulty: pure fn(Size, Size) -> Bool) -> List<SizePair> {
  claim result.is_empty() == every larger in 0..measures.size {
    every smaller in 0..measures.size { not is_faulty(smaller, larger) }
  }

  positions = List.filled_by(measures.size, at => Size(at))
  faulty = positions.filter(larger => positions.any(smaller => is_faulty(smaller, larger)))
  if faulty.is_empty() { return [] }

  ranks = measures.map(measure => {
    ((deviation(measure) else 0).abs(), measure.sample.size, label_key(measure.sample.label))
  })

  nearest_first = positions.sorted_by(at => ranks[at])
  downward = faulty.map(larger => {
    smaller = nearest_first.first_where(smaller => is_faulty(smaller, larger))
    (smaller else panic("it's in a faulty pair"), larger)
  })

  upward = positions.filter_map(smaller => {
    (smaller, try nearest_first.first_where(larger => is_faulty(smaller, larger)))
  })

  Set.of(downward + upward).keys().map(((smaller, larger)) => {
    SizePair { smaller: measures[smaller], larger: measures[larger] }
  })
}

// The nearest smaller size that was measured at the same stage.
fn size_below(measures: [Measure], larger: Measure) -> Size? {
  claim every measure in measures {
    if measure.stage == larger.stage and measure.sample.size < larger.sample.size {
      result is some(size) and measure.sample.size <= size
    }
  }

  claim if result is some(size) {
    size < larger.sample.size and any measure in measures {
      measure.stage == larger.stage and measure.sample.size == size
    }
  }

  var nearest: Size? = none
  for measure in measures {
    size = measure.sample.size
    if measure.stage != larger.stage or size >= larger.sample.size { continue }
    nearest = max(size, nearest else size)
  }

  nearest
}
