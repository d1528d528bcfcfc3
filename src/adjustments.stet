// Turns one point's pattern errors into adjustments.
import ./chart { Chart, Point, has_every_size, has_one_tolerance, targets_at }
import ./faults { deviation }
import ./length { Fraction, Length, Rounding, is_multiple, is_rounded, is_ticks, ticks_per_inch }
import ./pattern { BaseError, Deviation, PatternError, Search }
import ./sheet { Measure }
import ./shrinkage { Shrinkage, has_wash_of }
import ./unsampled { are_carried, error_in, with_assumed_errors }
import ./wash { Share, Wash, product }

// `change` is what the finished garment should gain, on the chart's basis, at the point's first
// stage with targets. `to_cut` is what to add to the pattern, which is more if the wash takes some.
pub data Adjustment { change: Fraction, to_cut: Fraction }

// The point is one that a chart could have, and the measures have its targets.
pub spec fn belong_together(chart: Chart, point: Point, measures: [Measure]) -> Bool {
  has_every_size(point, chart.sizes.size)
    and has_one_tolerance(point.unwashed)
    and has_one_tolerance(point.washed)
    and every measure in measures {
      measure.sample.size < chart.sizes.size
        and measure.target == targets_at(point, measure.stage).get(measure.sample.size)
    }
}

// A length of this many ticks is within both the sewing variation and the measure's tolerance.
pub spec fn is_well_sewn(point: Point, measure: Measure, length: Int) -> Bool {
  target = measure.target else return true
  off = length - Int(target.length)
  play = Int(point.criteria.sewing_variation)
  -play <= off <= play and -Int(target.minus) <= off <= Int(target.plus)
}

// The measure is off, and the wash can't be why: it was taken before washing, or the point has only
// washed targets and this garment's wash is among the `good` ones.
pub spec fn casts_doubt(point: Point, good: [Wash], measure: Measure) -> Bool {
  not is_well_sewn(point, measure, Int(measure.length))
    and (measure.stage is :unwashed
      or (point.unwashed.is_empty() and has_wash_of(good, measure.sample)))
}

spec fn off_by(measure: Measure) -> Int { Int(measure.length) - Int(measure.target?.length else 0) }

// How far above its unwashed target, and below it, good sewing may leave a sample.
spec fn play_above(point: Point) -> Int {
  min(Int(point.criteria.sewing_variation), Int(point.unwashed.first()?.plus else 0))
}

spec fn play_below(point: Point) -> Int {
  min(Int(point.criteria.sewing_variation), Int(point.unwashed.first()?.minus else 0))
}

// Before washing, every sample is off by more than twice what sewing allows, and sewing explains
// how they differ. They're of enough sizes, or there are enough of them and all of one size.
pub spec fn shows_plain_error(chart: Chart, point: Point, measures: [Measure]) -> Bool {
  unwashed = measures.filter(measure => measure.stage is :unwashed)
  sizes =
    range_list(0, chart.sizes.size).filter(size => unwashed.any(each => each.sample.size == size))
  not point.unwashed.is_empty()
    and every a in unwashed {
      (off_by(a) > 2 * play_above(point) or off_by(a) < -2 * play_below(point))
        and every b in unwashed {
          off_by(a) - off_by(b) <= play_below(point) + play_above(point)
        }
    }
    and (sizes.size >= point.criteria.min_sizes
      or (unwashed.size >= point.criteria.min_samples
        and every each in unwashed { each.sample.size == unwashed[0].sample.size }))
}

// The error is the same in every unwashed sample, and they'd all be well sewn without it.
spec fn explains(point: Point, measures: [Measure], error: PatternError) -> Bool {
  every a in measures {
    if a.stage is :unwashed {
      is_well_sewn(point, a, Int(a.length) - Int(error.at(a.sample.size))) and every b in measures {
        if b.stage is :unwashed { error.at(a.sample.size) == error.at(b.sample.size) }
      }
    }
  }
}

internal fn find_pattern_errors(
  chart: Chart,
  point: Point,
  measures: [Measure],
  shrinkage: Shrinkage,
) -> List<PatternError> {
  proved require belong_together(chart, point, measures)
  claim if measures.count(measure => casts_doubt(point, shrinkage.good, measure)) <= 1 {
    result.is_empty()
  }

  claim if shows_plain_error(chart, point, measures) {
    result.size == 1 and result[0] is not :grade(_) and explains(point, measures, result[0])
  }

  claim if is_base_size_alone(chart, measures) {
    every error in result { error is :base(_) }
  }

  claim are_carried(chart, measures, result)

  deviations = measures.filter(measure => is_evidence(point, shrinkage, measure)).map(measure => {
    amount = deviation(measure) else panic("a point's first stage has targets")
    Deviation { size: measure.sample.size, amount }
  })

  // Sewing that takes a sample out of tolerance isn't good sewing, whatever the criteria allow.
  tolerance = point.targets(point.first_stage())[chart.base_size]
  search = Search {
    size_count: chart.sizes.size,
    base_size: chart.base_size,
    below: min(point.criteria.sewing_variation, tolerance.minus),
    above: min(point.criteria.sewing_variation, tolerance.plus),
    criteria: point.criteria,
  }

  errors = search.find_errors(deviations)
  prove if shows_plain_error(chart, point, measures) {
    search.are_off_alike(deviations)
      and (search.has_enough_sizes(deviations) or search.has_enough_of_one_size(deviations))
  }

  prove if shows_plain_error(chart, point, measures) {
    errors.size == 1 and errors[0] is not :grade(_) and explains(point, measures, errors[0])
  }

  prove every measure in measures {
    if is_evidence(point, shrinkage, measure) and measure.stage is :washed {
      point.unwashed.is_empty() and has_wash_of(shrinkage.good, measure.sample)
    }
  }

  prove deviations.count(each => not search.is_well_sewn(each.amount))
    <= measures.count(measure => casts_doubt(point, shrinkage.good, measure))

  if not is_base_size_alone(chart, measures) { return with_assumed_errors(chart, measures, errors) }
  errors.map(error => PatternError.base(BaseError { amount: error.at(chart.base_size) }))
}

// Any sample of another size counts, even one that can't show the pattern.
fn is_base_size_alone(chart: Chart, measures: [Measure]) -> Bool {
  chart.sizes.size > 1 and measures.all(measure => measure.sample.size == chart.base_size)
}

// A washed measure can be evidence of the pattern only when there's no unwashed target.
fn is_evidence(point: Point, shrinkage: Shrinkage, measure: Measure) -> Bool {
  measure.stage == point.first_stage()
    and (measure.stage is :unwashed or shrinkage.shows_pattern(measure.sample))
}

// The cut is exactly the change. With only washed targets, it's exactly what leaves the change.
pub spec fn cut_gives_change(point: Point, adjustment: Adjustment, kept: Share) -> Bool {
  cut = adjustment.to_cut.numerator * adjustment.change.denominator
  change = adjustment.change.numerator * adjustment.to_cut.denominator
  if point.unwashed.is_empty() {
    cut * Int(kept.after) == change * Int(kept.before)
  } else {
    cut == change
  }
}

// Each size changes by exactly as much as the errors leave it off.
pub spec fn undo_errors(adjustments: [Adjustment], errors: [PatternError]) -> Bool {
  every size, adjustment in adjustments { is_ticks(adjustment.change, -error_in(errors, size)) }
}

// Returns an exact adjustment for every size of the chart, sampled or not.
pub fn adjustments_for(
  chart: Chart,
  point: Point,
  errors: [PatternError],
  kept: Share,
) -> List<Adjustment> {
  claim result.size == chart.sizes.size
  claim undo_errors(result, errors)
  claim every size, adjustment in result {
    if error_in(errors, size) == 0 { adjustment.to_cut.numerator == 0 }
  }

  claim every a in 0..result.size {
    every b in 0..result.size {
      if error_in(errors, a) == error_in(errors, b) { result[a] == result[b] }
    }
  }

  claim every adjustment in result { cut_gives_change(point, adjustment, kept) }
  claim if every error in errors { error is :base(_) } {
    every adjustment in result { adjustment == result[0] }
  }

  List.filled_by(chart.sizes.size, size => {
    change = -errors.sum(error => error.at(size))
    to_cut = match point.first_stage() {
      :unwashed => change.as_fraction()
      :washed => kept.allow_for(change)
    }

    Adjustment { change: change.as_fraction(), to_cut }
  })
}

// How many ticks on the point's own basis make one unit on the flat pattern.
pub spec fn marking_step(point: Point) -> Int? {
  unit = Int(try point.criteria.adjustment_unit)
  if point.basis is :full { unit + unit } else { unit }
}

// `given` cuts the whole number of units that `exact` rounds to, or is `exact` if there's no unit.
pub spec fn is_marked(
  point: Point,
  exact: Adjustment,
  given: Adjustment,
  rounding: Rounding,
) -> Bool {
  step = marking_step(point) else return given == exact
  ticks = given.to_cut.numerator * ticks_per_inch / given.to_cut.denominator
  is_multiple(given.to_cut, step) and is_rounded(ticks, exact.to_cut, step, rounding)
}

pub spec fn are_marked(
  point: Point,
  exact: [Adjustment],
  given: [Adjustment],
  rounding: Rounding,
) -> Bool {
  given.size == exact.size
    and every size, each in given { is_marked(point, exact[size], each, rounding) }
}

// However they were rounded, each cut still gives its change, a size that needs none gets none, and
// sizes that need the same get the same.
pub spec fn stand_in_for(
  point: Point,
  exact: [Adjustment],
  given: [Adjustment],
  kept: Share,
) -> Bool {
  given.size == exact.size and every a, each in given {
    (if cut_gives_change(point, exact[a], kept) { cut_gives_change(point, each, kept) })
      and (if exact[a].to_cut.numerator == 0 { each.to_cut.numerator == 0 })
      and every b in 0..exact.size {
        if exact[a] == exact[b] { each == given[b] }
      }
  }
}

// Adjustments that can be marked, each with just what its own cut should leave.
pub fn as_marked(
  point: Point,
  exact: [Adjustment],
  kept: Share,
  rounding: Rounding,
) -> List<Adjustment> {
  claim are_marked(point, exact, result, rounding) and stand_in_for(point, exact, result, kept)
  claim if point.criteria.adjustment_unit is none { result == exact }

  exact.map(adjustment => adjustment.marked(point, kept, rounding))
}

fn Adjustment.marked(self, point: Point, kept: Share, rounding: Rounding) -> Adjustment {
  claim is_marked(point, self, result, rounding)
  claim if cut_gives_change(point, self, kept) { cut_gives_change(point, result, kept) }
  claim if @to_cut.numerator == 0 { result.to_cut.numerator == 0 }

  unit = point.criteria.adjustment_unit else return self

  // A pattern is marked flat, so a unit there is two all the way round.
  ticks = @to_cut.rounded(if point.basis is :full { unit * 2 } else { unit }, rounding)
  to_cut = Fraction.new(ticks, ticks_per_inch)
  change = match point.first_stage() {
    :unwashed => to_cut
    :washed => Fraction.new(ticks * Int(kept.after), product(kept.before, Length(ticks_per_inch)))
  }

  Adjustment { change, to_cut }
}
