// Turns one point's pattern errors into adjustments, and forecasts what they'd do to the samples.
pub module

import ./chart { Chart, Point, has_every_size, has_one_tolerance, targets_at }
import ./faults {
  Faults, SizePair, all_in_order, all_steps_right, deviation, find_out_of_tolerance,
  find_wrong_steps, is_growth, is_right_step, is_step, should_grow,
}
import ./length { Fraction, Length, ticks_per_inch }
import ./pattern { BaseError, Deviation, PatternError, Search }
import ./sheet { Measure }
import ./wash { Shrinkage, Wash, is_typical, is_unambiguous, shrank_within_limit }

// `change` is what the finished garment should gain, on the chart's basis, at the point's first
// stage with targets. `to_cut` is what to add to the pattern, which is more if the wash takes some.
pub data Adjustment { change: Length, to_cut: Fraction }

// The point is one that a chart could have, and the measures have its targets.
pub spec fn belong_together(chart: Chart, point: Point, measures: [Measure]) -> Bool {
  has_every_size(point, chart.sizes.size)
    and has_one_tolerance(point.unwashed)
    and has_one_tolerance(point.washed)
    and every measure in measures {
      measure.sample.size < chart.sizes.size
        and measure.target == targets_at(point, measure.stage).get(measure.sample.size)
    }
}

// A length of this many ticks is within both the sewing variation and the measure's tolerance.
pub spec fn is_well_sewn(point: Point, measure: Measure, length: Int) -> Bool {
  target = measure.target else return true
  off = length - Int(target.length)
  play = Int(point.criteria.sewing_variation)
  -play <= off <= play and -Int(target.minus) <= off <= Int(target.plus)
}

// The measure is off, and the wash can't be why: it was taken before washing, or the point has only
// washed targets and this garment is known to have shrunk within the limit.
pub spec fn casts_doubt(point: Point, measures: [Measure], measure: Measure) -> Bool {
  not is_well_sewn(point, measure, Int(measure.length))
    and (measure.stage is :unwashed
      or (point.unwashed.is_empty() and shrank_within_limit(point, measures, measure.sample)))
}

// How far the measure is above its target, and how far above and below it sewing may leave it.
spec fn off_by(measure: Measure) -> Int { Int(measure.length) - Int(measure.target?.length else 0) }

spec fn play_above(point: Point) -> Int {
  min(Int(point.criteria.sewing_variation), Int(point.unwashed.first()?.plus else 0))
}

spec fn play_below(point: Point) -> Int {
  min(Int(point.criteria.sewing_variation), Int(point.unwashed.first()?.minus else 0))
}

// Before washing, every sample is off by more than twice what sewing allows, and sewing explains
// how they differ. They're of enough sizes, or there are enough of them and all of one size.
pub spec fn shows_plain_error(chart: Chart, point: Point, measures: [Measure]) -> Bool {
  unwashed = measures.filter(measure => measure.stage is :unwashed)
  sizes =
    range_list(0, chart.sizes.size).filter(size => unwashed.any(each => each.sample.size == size))
  not point.unwashed.is_empty()
    and every a in unwashed {
      (off_by(a) > 2 * play_above(point) or off_by(a) < -2 * play_below(point))
        and every b in unwashed {
          off_by(a) - off_by(b) <= play_below(point) + play_above(point)
        }
    }
    and (sizes.size >= point.criteria.min_sizes
      or (unwashed.size >= point.criteria.min_samples
        and every each in unwashed { each.sample.size == unwashed[0].sample.size }))
}

// The error is the same in every unwashed sample, and they'd all be well sewn without it.
spec fn explains(point: Point, measures: [Measure], error: PatternError) -> Bool {
  every a in measures {
    if a.stage is :unwashed {
      is_well_sewn(point, a, Int(a.length) - Int(error.at(a.sample.size))) and every b in measures {
        if b.stage is :unwashed { error.at(a.sample.size) == error.at(b.sample.size) }
      }
    }
  }
}

pub fn find_pattern_errors(chart: Chart, point: Point, measures: [Measure]) -> List<PatternError> {
  proved require belong_together(chart, point, measures)
  claim if measures.count(measure => casts_doubt(point, measures, measure)) <= 1 {
    result.is_empty()
  }

  claim if shows_plain_error(chart, point, measures) {
    result.size == 1 and result[0] is not :grade(_) and explains(point, measures, result[0])
  }

  claim if is_base_size_alone(chart, measures) {
    every error in result { error is :base(_) }
  }

  shrinkage = Shrinkage.new(point, measures)
  deviations = measures.filter(measure => shows_pattern(point, shrinkage, measure)).map(measure => {
    amount = deviation(measure) else panic("a point's first stage has targets")
    Deviation { size: measure.sample.size, amount }
  })

  // Sewing that takes a sample out of tolerance isn't good sewing, whatever the criteria allow.
  tolerance = point.targets(point.first_stage())[chart.base_size]
  search = Search {
    size_count: chart.sizes.size,
    base_size: chart.base_size,
    below: min(point.criteria.sewing_variation, tolerance.minus),
    above: min(point.criteria.sewing_variation, tolerance.plus),
    criteria: point.criteria,
  }

  errors = search.find_errors(deviations)
  if not is_base_size_alone(chart, measures) { return errors }
  errors.map(error => PatternError.base(BaseError { amount: error.at(chart.base_size) }))
}

// Any sample of another size counts, even one that can't show the pattern.
fn is_base_size_alone(chart: Chart, measures: [Measure]) -> Bool {
  chart.sizes.size > 1 and measures.all(measure => measure.sample.size == chart.base_size)
}

// A washed measure is evidence only when there's no unwashed target, and that very garment is known
// to have shrunk normally.
fn shows_pattern(point: Point, shrinkage: Shrinkage, measure: Measure) -> Bool {
  measure.stage == point.first_stage()
    and (measure.stage is :unwashed or shrinkage.is_normal(measure.sample) == true)
}

pub spec fn is_allowance(point: Point, measures: [Measure], allowance: Wash?) -> Bool {
  if point.unwashed.is_empty() { is_typical(point, measures, allowance) } else { allowance is none }
}

// The cut is exactly the change, or it's exactly what leaves the change after a wash like this one.
pub spec fn cut_gives_change(adjustment: Adjustment, allowance: Wash?) -> Bool {
  cut = adjustment.to_cut.numerator * ticks_per_inch
  change = Int(adjustment.change) * adjustment.to_cut.denominator
  if allowance is some(wash) {
    wash.before > 0 and wash.after > 0 and cut * Int(wash.after) == change * Int(wash.before)
  } else {
    cut == change
  }
}

// The wash that a cut has to allow for. There's none if the point has unwashed targets.
pub fn find_allowance(point: Point, measures: [Measure]) -> Wash? {
  proved require is_unambiguous(measures)
  claim is_allowance(point, measures, result)
  claim if result is some(wash) { wash.before > 0 and wash.after > 0 }

  if point.first_stage() is :washed { Shrinkage.new(point, measures).typical } else { none }
}

// Returns an adjustment for every size of the chart, sampled or not.
pub fn adjustments_for(chart: Chart, errors: [PatternError], allowance: Wash?) -> List<Adjustment> {
  proved require if allowance is some(wash) { wash.before > 0 and wash.after > 0 }
  claim result.size == chart.sizes.size
  claim every size, adjustment in result {
    Int(adjustment.change) == -errors.sum(error => Int(error.at(size)))
  }

  claim every adjustment in result { cut_gives_change(adjustment, allowance) }
  claim if every error in errors { error is :base(_) } {
    every adjustment in result { adjustment == result[0] }
  }

  List.filled_by(chart.sizes.size, size => {
    change = -errors.sum(error => error.at(size))
    to_cut =
      allowance.map(wash => wash.allow_for(change)) else Fraction.new(Int(change), ticks_per_inch)
    Adjustment { change, to_cut }
  })
}

// What a sample would measure with the adjustments made, in ticks, going by its size's change.
pub spec fn changed(measure: Measure, adjustments: [Adjustment]) -> Int {
  Int(measure.length) + Int(adjustments.get(measure.sample.size)?.change else 0)
}

pub spec fn would_fit(measures: [Measure], adjustments: [Adjustment]) -> Bool {
  every measure in measures {
    if measure.target is some(target) {
      -Int(target.minus) <= changed(measure, adjustments) - Int(target.length) <= Int(target.plus)
    }
  }
}

pub spec fn would_step_right(point: Point, measures: [Measure], adjustments: [Adjustment]) -> Bool {
  every larger in measures {
    every smaller in measures {
      if is_step(measures, smaller, larger) {
        is_right_step(
          point,
          smaller,
          larger,
          changed(larger, adjustments) - changed(smaller, adjustments),
        )
      }
    }
  }
}

// Before washing, each has gained the whole of its size's cut.
spec fn would_measure_less(a: Measure, b: Measure, adjustments: [Adjustment]) -> Bool {
  if a.stage is :washed { return changed(a, adjustments) < changed(b, adjustments) }
  adjustments.get(a.sample.size) is some(for_a)
    and adjustments.get(b.sample.size) is some(for_b)
    and is_less_when_cut(Int(a.length), for_a.to_cut, Int(b.length), for_b.to_cut)
}

spec fn is_less_when_cut(a: Int, a_cut: Fraction, b: Int, b_cut: Fraction) -> Bool {
  (a * a_cut.denominator + a_cut.numerator * ticks_per_inch) * b_cut.denominator
    < (b * b_cut.denominator + b_cut.numerator * ticks_per_inch) * a_cut.denominator
}

pub spec fn would_be_in_order(
  point: Point,
  measures: [Measure],
  adjustments: [Adjustment],
) -> Bool {
  every larger in measures {
    every smaller in measures {
      if is_growth(point, smaller, larger) { not would_measure_less(larger, smaller, adjustments) }
    }
  }
}

// Sizes that all gain the same before washing keep their order and their steps.
pub proof fn one_change_keeps_steps(point: Point, measures: [Measure], adjustments: [Adjustment]) {
  require every adjustment in adjustments { cut_gives_change(adjustment, none) }
  require every a in measures {
    a.sample.size < adjustments.size and every b in measures {
      changed(a, adjustments) - Int(a.length) == changed(b, adjustments) - Int(b.length)
    }
  }

  claim if all_steps_right(point, measures) { would_step_right(point, measures, adjustments) }
  claim if all_in_order(point, measures) { would_be_in_order(point, measures, adjustments) }
}

// The faults that would be left with the adjustments made, apart from shrinkage.
pub fn forecast_faults(
  point: Point,
  measures: [Measure],
  adjustments: [Adjustment],
  allowance: Wash?,
) -> Faults {
  proved require every adjustment in adjustments { cut_gives_change(adjustment, allowance) }
  claim result.out_of_tolerance.is_empty() == would_fit(measures, adjustments)
  claim result.reversals.is_empty() == would_be_in_order(point, measures, adjustments)
  claim result.wrong_steps.is_empty() == would_step_right(point, measures, adjustments)

  adjusted = forecast(measures, adjustments)
  Faults {
    out_of_tolerance: find_out_of_tolerance(adjusted),
    reversals: forecast_reversals(point, measures, adjustments, allowance),
    wrong_steps: find_wrong_steps(point, adjusted),
    over_shrunk: [],
  }
}

// The same samples, each moved by its size's change.
pub fn forecast(measures: [Measure], adjustments: [Adjustment]) -> List<Measure> {
  measures.map(measure => moved(measure, adjustments))
}

fn moved(measure: Measure, adjustments: [Adjustment]) -> Measure {
  Measure { ..measure, length: measure.length + adjustments[measure.sample.size].change }
}

// The forecast's own lengths can't show these. Before washing, a garment gains the whole cut and
// not just the change, and a cut may be too fine a fraction to be a Length.
fn forecast_reversals(
  point: Point,
  measures: [Measure],
  adjustments: [Adjustment],
  allowance: Wash?,
) -> List<SizePair> {
  proved require every adjustment in adjustments { cut_gives_change(adjustment, allowance) }
  claim result.is_empty() == would_be_in_order(point, measures, adjustments)

  var reversals = List<SizePair>()
  for at, larger in measures {
    invariant reversals.is_empty() == every done in measures[..at] {
      every smaller in measures {
        if is_growth(point, smaller, done) { not would_measure_less(done, smaller, adjustments) }
      }
    }

    smaller = measures.first_where(smaller => {
      smaller.stage == larger.stage
        and would_be_shorter(larger, smaller, adjustments, allowance)
        and should_grow(point, larger.stage, smaller.sample.size, larger.sample.size)
    }) else continue

    reversals.push(SizePair {
      smaller: moved(smaller, adjustments),
      larger: moved(larger, adjustments),
    })
  }

  reversals
}

fn would_be_shorter(a: Measure, b: Measure, adjustments: [Adjustment], allowance: Wash?) -> Bool {
  proved require every adjustment in adjustments { cut_gives_change(adjustment, allowance) }
  claim result == would_measure_less(a, b, adjustments)

  (for_a, for_b) = (adjustments[a.sample.size], adjustments[b.sample.size])
  (lead, gain) = (a.length - b.length, for_a.change - for_b.change)
  if a.stage is :washed { return lead + gain < 0 }
  proof cuts_compare(Int(a.length), for_a, Int(b.length), for_b, allowance)
  if allowance is some(wash) { wash.leaves_short(lead, gain) } else { lead + gain < 0 }
}

// Two cuts can be compared by their changes, since both allow for the same wash.
proof fn cuts_compare(a: Int, for_a: Adjustment, b: Int, for_b: Adjustment, allowance: Wash?) {
  require cut_gives_change(for_a, allowance) and cut_gives_change(for_b, allowance)

  (before, after) = (Int(allowance?.before else 1), Int(allowance?.after else 1))
  scaled_lead = (a - b) * after + (Int(for_a.change) - Int(for_b.change)) * before
  claim is_less_when_cut(a, for_a.to_cut, b, for_b.to_cut) == (scaled_lead < 0)

  (p, q) = (for_a.to_cut, for_b.to_cut)
  lead = (a * p.denominator + p.numerator * ticks_per_inch) * q.denominator
    - (b * q.denominator + q.numerator * ticks_per_inch) * p.denominator

  // The two leads are the same length, each multiplied by something positive.
  prove lead * after == scaled_lead * (p.denominator * q.denominator)
  same_sign(lead, after, scaled_lead, p.denominator * q.denominator)
}

proof fn same_sign(a: Int, a_scale: Int, b: Int, b_scale: Int) {
  require a_scale > 0 and b_scale > 0 and a * a_scale == b * b_scale
  claim (a < 0) == (b < 0)
}
