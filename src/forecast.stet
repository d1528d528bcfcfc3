// Forecasts what one point's adjustments would do to its samples.
import ./adjustments { Adjustment, cut_gives_change }
import ./chart { Point, Stage }
import ./faults {
  SizePair, all_in_order, all_steps_right, deviation, find_pairs, find_steps, is_growth, is_step,
  should_grow,
}
import ./length { Fraction, Length, ticks_per_inch }
import ./sheet { Measure }
import ./wash { Share, product }

// The same samples, each moved by its size's change, and the faults that they'd be left with.
pub data Forecast {
  measures: List<Measure>,
  out_of_tolerance: List<Measure>,
  reversals: List<SizePair>,
  wrong_steps: List<SizePair>,
}

spec fn change_of(measure: Measure, adjustments: [Adjustment]) -> Int {
  Int(adjustments.get(measure.sample.size)?.change else 0)
}

// What a sample would measure at the point's first stage with targets, in ticks.
pub spec fn changed(measure: Measure, adjustments: [Adjustment]) -> Int {
  Int(measure.length) + change_of(measure, adjustments)
}

// An exact number of ticks.
spec data Ratio { top: Int, bottom: Int }

// A garment gains the whole cut before washing, and keeps a share of it afterward.
spec fn gain(cut: Fraction, stage: Stage, kept: Share) -> Ratio {
  (before, after) = if stage is :washed { (Int(kept.before), Int(kept.after)) } else { (1, 1) }
  Ratio { top: cut.numerator * ticks_per_inch * after, bottom: cut.denominator * before }
}

spec fn gain_of(measure: Measure, adjustments: [Adjustment], kept: Share) -> Ratio {
  adjustment = adjustments.get(measure.sample.size) else return Ratio { top: 0, bottom: 1 }
  gain(adjustment.to_cut, measure.stage, kept)
}

// This has the sign of `lead + plus - minus`.
spec fn excess(lead: Int, plus: Ratio, minus: Ratio) -> Int {
  (lead * plus.bottom + plus.top) * minus.bottom - minus.top * plus.bottom
}

// Above zero if the sample would measure more than `length`, and below it if less.
spec fn against(measure: Measure, length: Int, adjustments: [Adjustment], kept: Share) -> Int {
  excess(Int(measure.length) - length, gain_of(measure, adjustments, kept), Ratio {
    top: 0,
    bottom: 1,
  })
}

// Above zero if the step from `a` to `b` would be more than `step`, and below it if less.
spec fn step_against(
  a: Measure,
  b: Measure,
  step: Int,
  adjustments: [Adjustment],
  kept: Share,
) -> Int {
  excess(
    Int(b.length) - Int(a.length) - step,
    gain_of(b, adjustments, kept),
    gain_of(a, adjustments, kept),
  )
}

spec fn would_be_within(measure: Measure, adjustments: [Adjustment], kept: Share) -> Bool {
  if measure.target is some(target) {
    against(measure, Int(target.length) - Int(target.minus), adjustments, kept) >= 0
      and against(measure, Int(target.length) + Int(target.plus), adjustments, kept) <= 0
  }
}

spec fn would_be_right_step(
  point: Point,
  a: Measure,
  b: Measure,
  adjustments: [Adjustment],
  kept: Share,
) -> Bool {
  most = Int(point.criteria.step_tolerance)
  if a.target is some(from) and b.target is some(to) {
    step_against(a, b, Int(to.length) - Int(from.length) - most, adjustments, kept) >= 0
      and step_against(a, b, Int(to.length) - Int(from.length) + most, adjustments, kept) <= 0
  }
}

pub spec fn would_fit(measures: [Measure], adjustments: [Adjustment], kept: Share) -> Bool {
  every measure in measures { would_be_within(measure, adjustments, kept) }
}

pub spec fn would_step_right(
  point: Point,
  measures: [Measure],
  adjustments: [Adjustment],
  kept: Share,
) -> Bool {
  every larger in measures {
    every smaller in measures {
      if is_step(measures, smaller, larger) {
        would_be_right_step(point, smaller, larger, adjustments, kept)
      }
    }
  }
}

pub spec fn would_be_in_order(
  point: Point,
  measures: [Measure],
  adjustments: [Adjustment],
  kept: Share,
) -> Bool {
  every larger in measures {
    every smaller in measures {
      if is_growth(point, smaller, larger) {
        step_against(smaller, larger, 0, adjustments, kept) >= 0
      }
    }
  }
}

internal fn forecast(
  point: Point,
  measures: [Measure],
  adjustments: [Adjustment],
  kept: Share,
) -> Forecast {
  proved require every adjustment in adjustments { cut_gives_change(point, adjustment, kept) }
  claim result.out_of_tolerance.is_empty() == would_fit(measures, adjustments, kept)
  claim result.reversals.is_empty() == would_be_in_order(point, measures, adjustments, kept)
  claim result.wrong_steps.is_empty() == would_step_right(point, measures, adjustments, kept)

  // The moved lengths can't show the faults, since a gain may be too fine a fraction to be a
  // Length.
  outlook = Outlook { point, adjustments, kept }
  adjusted = measures.map(measure => outlook.moved(measure))
  Forecast {
    out_of_tolerance: measures
      .filter(measure => not outlook.is_within(measure))
      .map(measure => outlook.moved(measure)),
    reversals: find_pairs(
      adjusted,
      (from, to) => outlook.is_reversed(measures[from], measures[to]),
    ),
    wrong_steps: outlook.wrong_steps(measures, adjusted),
    measures: adjusted,
  }
}

type Outlook { point: read Point, adjustments: [Adjustment], kept: Share }
  claim every adjustment in @adjustments { cut_gives_change(@point, adjustment, @kept) }

fn Outlook.change(self, measure: Measure) -> Length { @adjustments[measure.sample.size].change }

fn Outlook.moved(self, measure: Measure) -> Measure {
  Measure { ..measure, length: measure.length + @change(measure) }
}

fn Outlook.is_within(self, measure: Measure) -> Bool {
  claim result == would_be_within(measure, @adjustments, @kept)

  target = measure.target else return true
  @against(measure, target.length - target.minus) >= 0
    and @against(measure, target.length + target.plus) <= 0
}

fn Outlook.is_reversed(self, smaller: Measure, larger: Measure) -> Bool {
  smaller.stage == larger.stage
    and @step_against(smaller, larger, 0) < 0
    and should_grow(@point, larger.stage, smaller.sample.size, larger.sample.size)
}

fn Outlook.wrong_steps(self, measures: [Measure], adjusted: [Measure]) -> List<SizePair> {
  proved require adjusted.size == measures.size and every at, measure in measures {
    adjusted[at].stage == measure.stage and adjusted[at].sample.size == measure.sample.size
  }

  claim result.is_empty() == would_step_right(@point, measures, @adjustments, @kept)

  prove every to, larger in measures {
    every from, smaller in measures {
      is_step(adjusted, adjusted[from], adjusted[to]) == is_step(measures, smaller, larger)
    }
  }

  find_steps(adjusted, (from, to) => @is_wrong_step(measures[from], measures[to]))
}

fn Outlook.is_wrong_step(self, smaller: Measure, larger: Measure) -> Bool {
  claim if smaller.stage == larger.stage {
    result == not would_be_right_step(@point, smaller, larger, @adjustments, @kept)
  }

  (some(from), some(to)) = (smaller.target, larger.target) else return false
  (step, most) = (to.length - from.length, @point.criteria.step_tolerance)
  @step_against(smaller, larger, step - most) < 0 or @step_against(smaller, larger, step + most) > 0
}

fn Outlook.against(self, measure: Measure, length: Length) -> i128 {
  claim have_same_sign(result, against(measure, Int(length), @adjustments, @kept))

  proof length_by_change(@point, measure, Int(length), @adjustments, @kept)
  @excess(measure.stage, measure.length - length, @change(measure))
}

fn Outlook.step_against(self, a: Measure, b: Measure, step: Length) -> i128 {
  claim if a.stage == b.stage {
    have_same_sign(result, step_against(a, b, Int(step), @adjustments, @kept))
  }

  proof step_by_change(@point, a, b, Int(step), @adjustments, @kept)
  @excess(b.stage, b.length - a.length - step, @change(b) - @change(a))
}

// This has the sign of `lead` plus what `change` comes to at this stage.
fn Outlook.excess(self, stage: Stage, lead: Length, change: Length) -> i128 {
  if stage == @point.first_stage() { return Int(lead + change) }
  match stage {
    :washed => product(lead, @kept.before) + product(change, @kept.after)
    :unwashed => product(lead, @kept.after) + product(change, @kept.before)
  }
}

spec fn have_same_sign(a: Int, b: Int) -> Bool { (a < 0) == (b < 0) and (a > 0) == (b > 0) }

// What a garment gains at this stage, for each tick of its size's change.
spec fn rate(point: Point, stage: Stage, kept: Share) -> Ratio {
  match (stage, point.unwashed.is_empty()) {
    (:washed, false) => Ratio { top: Int(kept.after), bottom: Int(kept.before) }
    (:unwashed, true) => Ratio { top: Int(kept.before), bottom: Int(kept.after) }
    else => Ratio { top: 1, bottom: 1 }
  }
}

// This has the sign of `lead + change * scale`.
spec fn scaled(lead: Int, change: Int, scale: Ratio) -> Int {
  lead * scale.bottom + change * scale.top
}

spec fn comes_to(change: Int, gained: Ratio, scale: Ratio) -> Bool {
  gained.bottom > 0 and gained.top * scale.bottom == change * scale.top * gained.bottom
}

// Two gains can be compared by their changes, since both have the same rate.
proof fn excess_scales(lead: Int, plus: (Ratio, Int), minus: (Ratio, Int), scale: Ratio) {
  require scale.bottom > 0 and comes_to(plus.1, plus.0, scale) and comes_to(minus.1, minus.0, scale)

  (by_gain, by_change) = (excess(lead, plus.0, minus.0), scaled(lead, plus.1 - minus.1, scale))
  claim have_same_sign(by_change, by_gain)

  prove by_gain * scale.bottom == by_change * (plus.0.bottom * minus.0.bottom)
}

proof fn length_by_change(
  point: Point,
  measure: Measure,
  length: Int,
  adjustments: [Adjustment],
  kept: Share,
) {
  require every adjustment in adjustments { cut_gives_change(point, adjustment, kept) }

  (lead, change) = (Int(measure.length) - length, change_of(measure, adjustments))
  scale = rate(point, measure.stage, kept)
  claim have_same_sign(scaled(lead, change, scale), against(measure, length, adjustments, kept))

  excess_scales(
    lead,
    (gain_of(measure, adjustments, kept), change),
    (Ratio { top: 0, bottom: 1 }, 0),
    scale,
  )
}

proof fn step_by_change(
  point: Point,
  a: Measure,
  b: Measure,
  step: Int,
  adjustments: [Adjustment],
  kept: Share,
) {
  require every adjustment in adjustments { cut_gives_change(point, adjustment, kept) }

  (lead, scale) = (Int(b.length) - Int(a.length) - step, rate(point, b.stage, kept))
  (for_a, for_b) = (change_of(a, adjustments), change_of(b, adjustments))
  claim if a.stage == b.stage {
    have_same_sign(scaled(lead, for_b - for_a, scale), step_against(a, b, step, adjustments, kept))
  }

  if a.stage == b.stage {
    excess_scales(
      lead,
      (gain_of(b, adjustments, kept), for_b),
      (gain_of(a, adjustments, kept), for_a),
      scale,
    )
  }
}

// Sizes that all change alike keep their order and their steps.
pub proof fn one_change_keeps_steps(
  point: Point,
  measures: [Measure],
  adjustments: [Adjustment],
  kept: Share,
) {
  require every adjustment in adjustments { cut_gives_change(point, adjustment, kept) }
  require every a in measures {
    every b in measures { change_of(a, adjustments) == change_of(b, adjustments) }
  }

  claim if all_steps_right(point, measures) { would_step_right(point, measures, adjustments, kept) }
  claim if all_in_order(point, measures) { would_be_in_order(point, measures, adjustments, kept) }

  prove every a in measures {
    every b in measures {
      every step: Int {
        if a.stage == b.stage {
          have_same_sign(
            Int(b.length) - Int(a.length) - step,
            step_against(a, b, step, adjustments, kept),
          )
        }
      }
    }
  } by {
    step_by_change(point, a, b, step, adjustments, kept)
  }
}

// The changed lengths are the forecast, if nothing changes or no wash comes into it.
pub proof fn changed_lengths_fit(
  point: Point,
  measures: [Measure],
  adjustments: [Adjustment],
  kept: Share,
) {
  require every adjustment in adjustments { cut_gives_change(point, adjustment, kept) }
  require every measure in measures {
    (change_of(measure, adjustments) == 0
        or (measure.stage is :unwashed and not point.unwashed.is_empty()))
      and if measure.target is some(target) {
        -Int(target.minus) <= changed(measure, adjustments) - Int(target.length) <= Int(target.plus)
      }
  }

  claim would_fit(measures, adjustments, kept)
}
