// Turns one point's pattern errors into adjustments, and forecasts what they'd do to the samples.
pub module

import ./chart { Chart, Point }
import ./faults { deviation }
import ./length { Fraction, Length, ticks_per_inch }
import ./pattern { BaseError, Deviation, PatternError, Search }
import ./sheet { Measure }
import ./wash { Shrinkage }

// `change` is what the finished garment should gain, on the chart's basis, at the point's first
// stage with targets. `to_cut` is what to add to the pattern, which is more if the wash takes some.
pub data Adjustment { change: Length, to_cut: Fraction }

pub fn find_pattern_errors(chart: Chart, point: Point, measures: [Measure]) -> List<PatternError> {
  claim if is_base_size_alone(chart, measures) {
    every error in result { error is :base(_) }
  }

  shrinkage = Shrinkage.new(point, measures)
  deviations = measures.filter(measure => shows_pattern(point, shrinkage, measure)).map(measure => {
    amount = deviation(measure) else panic("a point's first stage has targets")
    Deviation { size: measure.sample.size, amount }
  })

  // Sewing that takes a sample out of tolerance isn't good sewing, whatever the criteria allow.
  tolerance = point.targets(point.first_stage())[chart.base_size]
  search = Search {
    size_count: chart.sizes.size,
    base_size: chart.base_size,
    below: min(point.criteria.sewing_variation, tolerance.minus),
    above: min(point.criteria.sewing_variation, tolerance.plus),
    criteria: point.criteria,
  }

  errors = search.find_errors(deviations)
  if not is_base_size_alone(chart, measures) { return errors }
  errors.map(error => PatternError.base(BaseError { amount: error.at(chart.base_size) }))
}

// Any sample of another size counts, even one that can't show the pattern.
fn is_base_size_alone(chart: Chart, measures: [Measure]) -> Bool {
  chart.sizes.size > 1 and measures.all(measure => measure.sample.size == chart.base_size)
}

// A washed measure is evidence only when there's no unwashed target, and that very garment is known
// to have shrunk normally.
fn shows_pattern(point: Point, shrinkage: Shrinkage, measure: Measure) -> Bool {
  measure.stage == point.first_stage()
    and (measure.stage is :unwashed or shrinkage.is_normal(measure.sample) == true)
}

// Returns an adjustment for every size of the chart, sampled or not.
pub fn adjustments_for(
  chart: Chart,
  point: Point,
  measures: [Measure],
  errors: [PatternError],
) -> List<Adjustment> {
  claim result.size == chart.sizes.size
  claim if every error in errors { error is :base(_) } {
    every adjustment in result { adjustment == result[0] }
  }

  wash = if point.first_stage() is :washed { Shrinkage.new(point, measures).typical } else { none }
  List.filled_by(chart.sizes.size, size => {
    change = -errors.sum(error => error.at(size))
    to_cut =
      wash.map(typical => typical.allow_for(change)) else Fraction.new(Int(change), ticks_per_inch)
    Adjustment { change, to_cut }
  })
}

// The same samples, as they'd measure if they were sewn and washed alike from the adjusted pattern.
pub fn forecast(measures: [Measure], adjustments: [Adjustment]) -> List<Measure> {
  measures.map(measure => {
    Measure { ..measure, length: measure.length + adjustments[measure.sample.size].change }
  })
}
