// Turns one point's pattern errors into adjustments, and forecasts what they'd do to the samples.
pub module

import ./chart { Chart, Point }
import ./faults { SizePair, deviation, should_grow }
import ./length { Fraction, Length, ticks_per_inch }
import ./pattern { BaseError, Deviation, PatternError, Search }
import ./sheet { Measure }
import ./wash { Shrinkage, Wash, is_typical, is_unambiguous }

// `change` is what the finished garment should gain, on the chart's basis, at the point's first
// stage with targets. `to_cut` is what to add to the pattern, which is more if the wash takes some.
pub data Adjustment { change: Length, to_cut: Fraction }

pub fn find_pattern_errors(chart: Chart, point: Point, measures: [Measure]) -> List<PatternError> {
  claim if is_base_size_alone(chart, measures) {
    every error in result { error is :base(_) }
  }

  shrinkage = Shrinkage.new(point, measures)
  deviations = measures.filter(measure => shows_pattern(point, shrinkage, measure)).map(measure => {
    amount = deviation(measure) else panic("a point's first stage has targets")
    Deviation { size: measure.sample.size, amount }
  })

  // Sewing that takes a sample out of tolerance isn't good sewing, whatever the criteria allow.
  tolerance = point.targets(point.first_stage())[chart.base_size]
  search = Search {
    size_count: chart.sizes.size,
    base_size: chart.base_size,
    below: min(point.criteria.sewing_variation, tolerance.minus),
    above: min(point.criteria.sewing_variation, tolerance.plus),
    criteria: point.criteria,
  }

  errors = search.find_errors(deviations)
  if not is_base_size_alone(chart, measures) { return errors }
  errors.map(error => PatternError.base(BaseError { amount: error.at(chart.base_size) }))
}

// Any sample of another size counts, even one that can't show the pattern.
fn is_base_size_alone(chart: Chart, measures: [Measure]) -> Bool {
  chart.sizes.size > 1 and measures.all(measure => measure.sample.size == chart.base_size)
}

// A washed measure is evidence only when there's no unwashed target, and that very garment is known
// to have shrunk normally.
fn shows_pattern(point: Point, shrinkage: Shrinkage, measure: Measure) -> Bool {
  measure.stage == point.first_stage()
    and (measure.stage is :unwashed or shrinkage.is_normal(measure.sample) == true)
}

pub spec fn is_allowance(point: Point, measures: [Measure], allowance: Wash?) -> Bool {
  if point.unwashed.is_empty() { is_typical(point, measures, allowance) } else { allowance is none }
}

// The cut is exactly the change, or it's exactly what leaves the change after a wash like this one.
pub spec fn cut_gives_change(adjustment: Adjustment, allowance: Wash?) -> Bool {
  cut = adjustment.to_cut.numerator * ticks_per_inch
  change = Int(adjustment.change) * adjustment.to_cut.denominator
  if allowance is some(wash) {
    wash.before > 0 and wash.after > 0 and cut * Int(wash.after) == change * Int(wash.before)
  } else {
    cut == change
  }
}

// The wash that a cut has to allow for. There's none if the point has unwashed targets.
pub fn find_allowance(point: Point, measures: [Measure]) -> Wash? {
  proved require is_unambiguous(measures)
  claim is_allowance(point, measures, result)
  claim if result is some(wash) { wash.before > 0 and wash.after > 0 }

  if point.first_stage() is :washed { Shrinkage.new(point, measures).typical } else { none }
}

// Returns an adjustment for every size of the chart, sampled or not.
pub fn adjustments_for(chart: Chart, errors: [PatternError], allowance: Wash?) -> List<Adjustment> {
  proved require if allowance is some(wash) { wash.before > 0 and wash.after > 0 }
  claim result.size == chart.sizes.size
  claim every adjustment in result { cut_gives_change(adjustment, allowance) }
  claim if every error in errors { error is :base(_) } {
    every adjustment in result { adjustment == result[0] }
  }

  List.filled_by(chart.sizes.size, size => {
    change = -errors.sum(error => error.at(size))
    to_cut =
      allowance.map(wash => wash.allow_for(change)) else Fraction.new(Int(change), ticks_per_inch)
    Adjustment { change, to_cut }
  })
}

// The same samples, each moved by its size's change.
pub fn forecast(measures: [Measure], adjustments: [Adjustment]) -> List<Measure> {
  measures.map(measure => moved(measure, adjustments))
}

fn moved(measure: Measure, adjustments: [Adjustment]) -> Measure {
  Measure { ..measure, length: measure.length + adjustments[measure.sample.size].change }
}

// The forecast's own lengths can't show these. Before washing, a garment gains the whole cut and
// not just the change, and a cut may be too fine a fraction to be a Length.
pub fn forecast_reversals(
  point: Point,
  measures: [Measure],
  adjustments: [Adjustment],
  allowance: Wash?,
) -> List<SizePair> {
  var reversals = List<SizePair>()
  for larger in measures {
    smaller = measures.first_where(smaller => {
      smaller.stage == larger.stage
        and would_be_shorter(larger, smaller, adjustments, allowance)
        and should_grow(point, larger.stage, smaller.sample.size, larger.sample.size)
    }) else continue

    reversals.push(SizePair {
      smaller: moved(smaller, adjustments),
      larger: moved(larger, adjustments),
    })
  }

  reversals
}

fn would_be_shorter(a: Measure, b: Measure, adjustments: [Adjustment], allowance: Wash?) -> Bool {
  lead = a.length - b.length
  gain = adjustments[a.sample.size].change - adjustments[b.sample.size].change
  if a.stage is :unwashed and allowance is some(wash) {
    wash.leaves_short(lead, gain)
  } else {
    lead + gain < 0
  }
}
