// Forecasts what one point's adjustments would do to its samples.
pub module

import ./adjustments { Adjustment, cut_gives_change }
import ./chart { Point }
import ./faults {
  SizePair, all_in_order, all_steps_right, find_out_of_tolerance, find_pairs, find_reversals,
  find_wrong_steps, is_growth, is_right_step, is_step, should_grow,
}
import ./length { Fraction, ticks_per_inch }
import ./sheet { Measure }
import ./wash { Wash }

// The same samples, each moved by its size's change, and the faults that they'd be left with.
pub data Forecast {
  measures: List<Measure>,
  out_of_tolerance: List<Measure>,
  reversals: List<SizePair>,
  wrong_steps: List<SizePair>,
}

// What a sample would measure with the adjustments made, in ticks, going by its size's change.
pub spec fn changed(measure: Measure, adjustments: [Adjustment]) -> Int {
  Int(measure.length) + Int(adjustments.get(measure.sample.size)?.change else 0)
}

pub spec fn would_fit(measures: [Measure], adjustments: [Adjustment]) -> Bool {
  every measure in measures {
    if measure.target is some(target) {
      -Int(target.minus) <= changed(measure, adjustments) - Int(target.length) <= Int(target.plus)
    }
  }
}

pub spec fn would_step_right(point: Point, measures: [Measure], adjustments: [Adjustment]) -> Bool {
  every larger in measures {
    every smaller in measures {
      if is_step(measures, smaller, larger) {
        is_right_step(
          point,
          smaller,
          larger,
          changed(larger, adjustments) - changed(smaller, adjustments),
        )
      }
    }
  }
}

// Before washing, each has gained the whole of its size's cut.
spec fn would_measure_less(a: Measure, b: Measure, adjustments: [Adjustment]) -> Bool {
  if a.stage is :washed { return changed(a, adjustments) < changed(b, adjustments) }
  adjustments.get(a.sample.size) is some(for_a)
    and adjustments.get(b.sample.size) is some(for_b)
    and is_less_when_cut(Int(a.length), for_a.to_cut, Int(b.length), for_b.to_cut)
}

spec fn is_less_when_cut(a: Int, a_cut: Fraction, b: Int, b_cut: Fraction) -> Bool {
  (a * a_cut.denominator + a_cut.numerator * ticks_per_inch) * b_cut.denominator
    < (b * b_cut.denominator + b_cut.numerator * ticks_per_inch) * a_cut.denominator
}

pub spec fn would_be_in_order(
  point: Point,
  measures: [Measure],
  adjustments: [Adjustment],
) -> Bool {
  every larger in measures {
    every smaller in measures {
      if is_growth(point, smaller, larger) { not would_measure_less(larger, smaller, adjustments) }
    }
  }
}

// Sizes that all gain the same before washing keep their order and their steps.
pub proof fn one_change_keeps_steps(point: Point, measures: [Measure], adjustments: [Adjustment]) {
  require every adjustment in adjustments { cut_gives_change(adjustment, none) }
  require every a in measures {
    a.sample.size < adjustments.size and every b in measures {
      changed(a, adjustments) - Int(a.length) == changed(b, adjustments) - Int(b.length)
    }
  }

  claim if all_steps_right(point, measures) { would_step_right(point, measures, adjustments) }
  claim if all_in_order(point, measures) { would_be_in_order(point, measures, adjustments) }
}

pub fn forecast(
  point: Point,
  measures: [Measure],
  adjustments: [Adjustment],
  allowance: Wash?,
) -> Forecast {
  proved require every adjustment in adjustments { cut_gives_change(adjustment, allowance) }
  claim result.out_of_tolerance.is_empty() == would_fit(measures, adjustments)
  claim result.reversals.is_empty() == would_be_in_order(point, measures, adjustments)
  claim result.wrong_steps.is_empty() == would_step_right(point, measures, adjustments)

  adjusted = measures.map(measure => moved(measure, adjustments))

  // With no wash to allow for, the cut is the change, and the moved lengths are quicker to compare.
  reversals = if allowance is none {
    find_reversals(point, adjusted)
  } else {
    forecast_reversals(point, measures, adjustments, allowance)
  }

  Forecast {
    out_of_tolerance: find_out_of_tolerance(adjusted),
    reversals,
    wrong_steps: find_wrong_steps(point, adjusted),
    measures: adjusted,
  }
}

fn moved(measure: Measure, adjustments: [Adjustment]) -> Measure {
  Measure { ..measure, length: measure.length + adjustments[measure.sample.size].change }
}

// The moved lengths can't show these. Before washing, a garment gains the whole cut and
// not just the change, and a cut may be too fine a fraction to be a Length.
fn forecast_reversals(
  point: Point,
  measures: [Measure],
  adjustments: [Adjustment],
  allowance: Wash?,
) -> List<SizePair> {
  proved require every adjustment in adjustments { cut_gives_change(adjustment, allowance) }
  claim result.is_empty() == would_be_in_order(point, measures, adjustments)

  find_pairs(measures.map(measure => moved(measure, adjustments)), (from, to) => {
    (smaller, larger) = (measures[from], measures[to])
    smaller.stage == larger.stage
      and would_be_shorter(larger, smaller, adjustments, allowance)
      and should_grow(point, larger.stage, smaller.sample.size, larger.sample.size)
  })
}

fn would_be_shorter(a: Measure, b: Measure, adjustments: [Adjustment], allowance: Wash?) -> Bool {
  proved require every adjustment in adjustments { cut_gives_change(adjustment, allowance) }
  claim result == would_measure_less(a, b, adjustments)

  (for_a, for_b) = (adjustments[a.sample.size], adjustments[b.sample.size])
  (lead, gain) = (a.length - b.length, for_a.change - for_b.change)
  if a.stage is :washed { return lead + gain < 0 }
  proof cuts_compare(Int(a.length), for_a, Int(b.length), for_b, allowance)
  if allowance is some(wash) { wash.leaves_short(lead, gain) } else { lead + gain < 0 }
}

// Two cuts can be compared by their changes, since both allow for the same wash.
proof fn cuts_compare(a: Int, for_a: Adjustment, b: Int, for_b: Adjustment, allowance: Wash?) {
  require cut_gives_change(for_a, allowance) and cut_gives_change(for_b, allowance)

  (before, after) = (Int(allowance?.before else 1), Int(allowance?.after else 1))
  scaled_lead = (a - b) * after + (Int(for_a.change) - Int(for_b.change)) * before
  claim is_less_when_cut(a, for_a.to_cut, b, for_b.to_cut) == (scaled_lead < 0)

  (p, q) = (for_a.to_cut, for_b.to_cut)
  lead = (a * p.denominator + p.numerator * ticks_per_inch) * q.denominator
    - (b * q.denominator + q.numerator * ticks_per_inch) * p.denominator

  // The two leads are the same length, each multiplied by something positive.
  prove lead * after == scaled_lead * (p.denominator * q.denominator)
  same_sign(lead, after, scaled_lead, p.denominator * q.denominator)
}

proof fn same_sign(a: Int, a_scale: Int, b: Int, b_scale: Int) {
  require a_scale > 0 and b_scale > 0 and a * a_scale == b * b_scale
  claim (a < 0) == (b < 0)
}
