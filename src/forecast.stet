// Forecasts what one point's adjustments would do to its samples.
import ./adjustments { Adjustment, cut_gives_change, undo_errors }
import ./chart { Point, Stage }
import ./evidence { Evidence }
import ./faults {
  Faults, SizePair, all_in_order, all_steps_right, find_pairs, find_steps, is_growth, is_step,
  should_grow,
}
import ./length { Fraction, Length, is_ticks, ticks_per_inch }
import ./pattern { PatternError }
import ./sheet { Measure }
import ./unsampled { error_in }
import ./wash { Share, product }

// What a sample would measure at the point's first stage with targets, if the pattern were true.
pub spec fn without_errors(measure: Measure, errors: [PatternError]) -> Int {
  Int(measure.length) - error_in(errors, measure.sample.size)
}

// An exact number of ticks.
spec data Ratio { top: Int, bottom: Int }

// A garment gains the whole cut before washing, and keeps a share of it afterward.
spec fn gain(cut: Fraction, stage: Stage, kept: Share) -> Ratio {
  (before, after) = if stage is :washed { (Int(kept.before), Int(kept.after)) } else { (1, 1) }
  Ratio { top: cut.numerator * ticks_per_inch * after, bottom: cut.denominator * before }
}

spec fn gain_of(measure: Measure, adjustments: [Adjustment], kept: Share) -> Ratio {
  adjustment = adjustments.get(measure.sample.size) else return Ratio { top: 0, bottom: 1 }
  gain(adjustment.to_cut, measure.stage, kept)
}

// This has the sign of `lead + plus - minus`.
spec fn excess(lead: Int, plus: Ratio, minus: Ratio) -> Int {
  (lead * plus.bottom + plus.top) * minus.bottom - minus.top * plus.bottom
}

// Above zero if the sample would measure more than `length`, and below it if less.
spec fn against(measure: Measure, length: Int, adjustments: [Adjustment], kept: Share) -> Int {
  excess(Int(measure.length) - length, gain_of(measure, adjustments, kept), Ratio {
    top: 0,
    bottom: 1,
  })
}

// Above zero if the step from `a` to `b` would be more than `step`, and below it if less.
spec fn step_against(
  a: Measure,
  b: Measure,
  step: Int,
  adjustments: [Adjustment],
  kept: Share,
) -> Int {
  excess(
    Int(b.length) - Int(a.length) - step,
    gain_of(b, adjustments, kept),
    gain_of(a, adjustments, kept),
  )
}

spec fn would_be_within(measure: Measure, adjustments: [Adjustment], kept: Share) -> Bool {
  if measure.target is some(target) {
    against(measure, Int(target.length) - Int(target.minus), adjustments, kept) >= 0
      and against(measure, Int(target.length) + Int(target.plus), adjustments, kept) <= 0
  }
}

spec fn would_be_right_step(
  point: Point,
  a: Measure,
  b: Measure,
  adjustments: [Adjustment],
  kept: Share,
) -> Bool {
  most = Int(point.criteria.step_tolerance)
  if a.target is some(from) and b.target is some(to) {
    step_against(a, b, Int(to.length) - Int(from.length) - most, adjustments, kept) >= 0
      and step_against(a, b, Int(to.length) - Int(from.length) + most, adjustments, kept) <= 0
  }
}

pub spec fn would_fit(measures: [Measure], adjustments: [Adjustment], kept: Share) -> Bool {
  every measure in measures { would_be_within(measure, adjustments, kept) }
}

pub spec fn would_step_right(
  point: Point,
  measures: [Measure],
  adjustments: [Adjustment],
  kept: Share,
) -> Bool {
  every larger in measures {
    every smaller in measures {
      if is_step(measures, smaller, larger) {
        would_be_right_step(point, smaller, larger, adjustments, kept)
      }
    }
  }
}

pub spec fn would_be_in_order(
  point: Point,
  measures: [Measure],
  adjustments: [Adjustment],
  kept: Share,
) -> Bool {
  every larger in measures {
    every smaller in measures {
      if is_growth(point, smaller, larger) {
        step_against(smaller, larger, 0, adjustments, kept) >= 0
      }
    }
  }
}

// The faults that the adjustments would leave. What a sample would then measure may be too fine a
// fraction to be a Length, so they list it as `Evidence.with_errors_out` has it.
internal fn forecast(evidence: Evidence, adjustments: [Adjustment]) -> Faults {
  claim result.out_of_tolerance.is_empty()
    == would_fit(evidence.measures, adjustments, evidence.kept)
  claim result.reversals.is_empty()
    == would_be_in_order(evidence.point, evidence.measures, adjustments, evidence.kept)
  claim result.wrong_steps.is_empty()
    == would_step_right(evidence.point, evidence.measures, adjustments, evidence.kept)
  claim result.over_shrunk == evidence.faults.over_shrunk

  (point, measures, kept) = (evidence.point, evidence.measures, evidence.kept)
  parts_per_inch = product(kept.after, Length(ticks_per_inch))
  cuts = adjustments.map(adjustment => adjustment.to_cut.in_parts(parts_per_inch))
  outlook = Outlook { point, adjustments, kept, cuts }
  listed = evidence.with_errors_out()
  Faults {
    out_of_tolerance: measures
      .filter(measure => not outlook.is_within(measure))
      .map(measure => evidence.errors_out_of(measure)),
    reversals: find_pairs(listed, (from, to) => outlook.is_reversed(measures[from], measures[to])),
    wrong_steps: outlook.wrong_steps(measures, listed),
    // A new pattern doesn't change the share that the fabric shrinks by.
    over_shrunk: evidence.faults.over_shrunk,
  }
}

// `cuts` has each size's cut as a whole number of parts. A tick has `kept.after` of them before
// washing, and since they shrink, `kept.before` of them afterward.
type Outlook { point: read Point, adjustments: [Adjustment], kept: Share, cuts: List<i128> }
  claim @cuts.size == @adjustments.size and every size, adjustment in @adjustments {
    is_in_parts(adjustment.to_cut, @cuts[size], @kept)
  }

spec fn is_in_parts(cut: Fraction, parts: Int, kept: Share) -> Bool {
  parts * cut.denominator == cut.numerator * ticks_per_inch * Int(kept.after)
}

fn Outlook.cut(self, measure: Measure) -> i128 {
  claim has_cut(measure, @adjustments, result, @kept)

  @cuts[measure.sample.size]
}

fn Outlook.is_within(self, measure: Measure) -> Bool {
  claim result == would_be_within(measure, @adjustments, @kept)

  target = measure.target else return true
  @against(measure, target.length - target.minus) >= 0
    and @against(measure, target.length + target.plus) <= 0
}

fn Outlook.is_reversed(self, smaller: Measure, larger: Measure) -> Bool {
  claim result
    == (is_growth(@point, smaller, larger)
      and step_against(smaller, larger, 0, @adjustments, @kept) < 0)

  smaller.stage == larger.stage
    and @step_against(smaller, larger, 0) < 0
    and should_grow(@point, larger.stage, smaller.sample.size, larger.sample.size)
}

fn Outlook.wrong_steps(self, measures: [Measure], listed: [Measure]) -> List<SizePair> {
  proved require listed.size == measures.size and every at, measure in measures {
    listed[at].stage == measure.stage and listed[at].sample.size == measure.sample.size
  }

  claim result.is_empty() == would_step_right(@point, measures, @adjustments, @kept)

  prove every to, larger in measures {
    every from, smaller in measures {
      is_step(listed, listed[from], listed[to]) == is_step(measures, smaller, larger)
    }
  }

  find_steps(listed, (from, to) => @is_wrong_step(measures[from], measures[to]))
}

fn Outlook.is_wrong_step(self, smaller: Measure, larger: Measure) -> Bool {
  claim if smaller.stage == larger.stage {
    result == not would_be_right_step(@point, smaller, larger, @adjustments, @kept)
  }

  (some(from), some(to)) = (smaller.target, larger.target) else return false
  (step, most) = (to.length - from.length, @point.criteria.step_tolerance)
  @step_against(smaller, larger, step - most) < 0 or @step_against(smaller, larger, step + most) > 0
}

fn Outlook.against(self, measure: Measure, length: Length) -> i128 {
  claim have_same_sign(result, against(measure, Int(length), @adjustments, @kept))

  cut = @cut(measure)
  proof length_by_parts(measure, Int(length), @adjustments, @kept, cut)
  @excess(measure.stage, measure.length - length, cut)
}

fn Outlook.step_against(self, a: Measure, b: Measure, step: Length) -> i128 {
  claim if a.stage == b.stage {
    have_same_sign(result, step_against(a, b, Int(step), @adjustments, @kept))
  }

  cuts = (@cut(a), @cut(b))
  proof step_by_parts(a, b, Int(step), @adjustments, @kept, (cuts.0, cuts.1))
  @excess(b.stage, b.length - a.length - step, cuts.1 - cuts.0)
}

// This has the sign of `lead` plus what `parts` come to at this stage.
fn Outlook.excess(self, stage: Stage, lead: Length, parts: i128) -> i128 {
  product(lead, if stage is :washed { @kept.before } else { @kept.after }) + parts
}

spec fn have_same_sign(a: Int, b: Int) -> Bool { (a < 0) == (b < 0) and (a > 0) == (b > 0) }

spec fn parts_per_tick(stage: Stage, kept: Share) -> Int {
  Int(if stage is :washed { kept.before } else { kept.after })
}

spec fn comes_to(parts: Int, gained: Ratio, per_tick: Int) -> Bool {
  gained.bottom > 0 and gained.top * per_tick == parts * gained.bottom
}

spec fn has_cut(measure: Measure, adjustments: [Adjustment], parts: Int, kept: Share) -> Bool {
  adjustments.get(measure.sample.size) is some(adjustment)
    and is_in_parts(adjustment.to_cut, parts, kept)
}

// Two gains can be compared by their parts, since those are all the same size.
proof fn excess_scales(lead: Int, plus: (Ratio, Int), minus: (Ratio, Int), per_tick: Int) {
  require per_tick > 0
    and comes_to(plus.1, plus.0, per_tick)
    and comes_to(minus.1, minus.0, per_tick)

  (by_gain, by_parts) = (excess(lead, plus.0, minus.0), lead * per_tick + plus.1 - minus.1)
  claim have_same_sign(by_parts, by_gain)

  prove by_gain * per_tick == by_parts * (plus.0.bottom * minus.0.bottom)
}

proof fn length_by_parts(
  measure: Measure,
  length: Int,
  adjustments: [Adjustment],
  kept: Share,
  parts: Int,
) {
  require has_cut(measure, adjustments, parts, kept)

  (lead, per_tick) = (Int(measure.length) - length, parts_per_tick(measure.stage, kept))
  claim have_same_sign(lead * per_tick + parts, against(measure, length, adjustments, kept))

  excess_scales(
    lead,
    (gain_of(measure, adjustments, kept), parts),
    (Ratio { top: 0, bottom: 1 }, 0),
    per_tick,
  )
}

proof fn step_by_parts(
  a: Measure,
  b: Measure,
  step: Int,
  adjustments: [Adjustment],
  kept: Share,
  parts: (Int, Int),
) {
  require has_cut(a, adjustments, parts.0, kept) and has_cut(b, adjustments, parts.1, kept)

  (lead, per_tick) = (Int(b.length) - Int(a.length) - step, parts_per_tick(b.stage, kept))
  claim if a.stage == b.stage {
    have_same_sign(lead * per_tick + parts.1 - parts.0, step_against(a, b, step, adjustments, kept))
  }

  if a.stage == b.stage {
    excess_scales(
      lead,
      (gain_of(b, adjustments, kept), parts.1),
      (gain_of(a, adjustments, kept), parts.0),
      per_tick,
    )
  }
}

// Sizes that all change alike keep their order and their steps.
pub proof fn one_change_keeps_steps(
  point: Point,
  measures: [Measure],
  adjustments: [Adjustment],
  kept: Share,
) {
  require every a in measures {
    every b in measures {
      adjustments.get(a.sample.size) == adjustments.get(b.sample.size)
    }
  }

  claim if all_steps_right(point, measures) { would_step_right(point, measures, adjustments, kept) }
  claim if all_in_order(point, measures) { would_be_in_order(point, measures, adjustments, kept) }
}

// The changed lengths are the forecast, if nothing changes or no wash comes into it.
pub proof fn changed_lengths_fit(
  point: Point,
  measures: [Measure],
  errors: [PatternError],
  adjustments: [Adjustment],
  kept: Share,
) {
  require every adjustment in adjustments { cut_gives_change(point, adjustment, kept) }
  require undo_errors(adjustments, errors)
  require every measure in measures {
    measure.sample.size < adjustments.size
      and (errors.is_empty() or (measure.stage is :unwashed and not point.unwashed.is_empty()))
      and if measure.target is some(target) {
        -Int(target.minus)
          <= without_errors(measure, errors) - Int(target.length)
          <= Int(target.plus)
      }
  }

  claim would_fit(measures, adjustments, kept)

  prove every measure in measures { would_be_within(measure, adjustments, kept) } by {
    (adjustment, change) =
      (adjustments[measure.sample.size], -error_in(errors, measure.sample.size))
    cut_is_change(point, adjustment, change, kept)
  }
}

proof fn cut_is_change(point: Point, adjustment: Adjustment, change: Int, kept: Share) {
  require cut_gives_change(point, adjustment, kept) and is_ticks(adjustment.change, change)
  claim if change == 0 or not point.unwashed.is_empty() { is_ticks(adjustment.to_cut, change) }
}
