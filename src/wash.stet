// What washing did to each sample at one point. It compares a garment with itself, never with a
// target.
import ./chart { Percent, Point, ShrinkageLimit }
import ./length { Fraction, Length, ticks_per_inch }
import ./sheet { Measure, Sample, has_no_doubles }

pub data Wash { sample: Sample, before: Length, after: Length }

// Each sample has one length at each stage, which is above zero.
pub spec fn is_unambiguous(measures: [Measure]) -> Bool {
  every a in measures {
    a.length > 0 and every b in measures {
      if a.sample == b.sample and a.stage == b.stage { a.length == b.length }
    }
  }
}

// These are one garment, before and after washing.
pub spec fn is_pair(before: Measure, after: Measure) -> Bool {
  before.sample == after.sample and before.stage is :unwashed and after.stage is :washed
}

pub spec fn was_washed(measures: [Measure], wash: Wash) -> Bool {
  any before in measures {
    before.sample == wash.sample and before.stage is :unwashed and before.length == wash.before
  }
    and any after in measures {
      after.sample == wash.sample and after.stage is :washed and after.length == wash.after
    }
}

// What's left is less than the share that has to be left. A unit is a hundredth of a percent.
pub spec fn shrank_too_much(limit: ShrinkageLimit?, before: Length, after: Length) -> Bool {
  limit is some(most) and Int(after) * 10_000 < Int(before) * (10_000 - most.units)
}

spec fn is_past_limit(point: Point, measures: [Measure], sample: Sample) -> Bool {
  any before in measures {
    any after in measures {
      after.sample == sample
        and is_pair(before, after)
        and shrank_too_much(point.max_shrinkage, before.length, after.length)
    }
  }
}

// These are just the garments that shrank more than they may, at one point or another.
pub spec fn is_bad_fabric(points: [Point], sheet: [Measure], garments: Set<Sample>) -> Bool {
  every sample: Sample {
    garments.has(sample) == any at, point in points {
      is_past_limit(point, sheet.filter(measure => measure.point == at), sample)
    }
  }
}

// A point goes by its own limit alone. Without one, it goes by those of all the others.
spec fn is_allowed(point: Point, bad_fabric: Set<Sample>, wash: Wash) -> Bool {
  if point.max_shrinkage is none {
    not bad_fabric.has(wash.sample)
  } else {
    not shrank_too_much(point.max_shrinkage, wash.before, wash.after)
  }
}

spec fn wash_ending_in(measures: [Measure], after: Measure) -> Wash? {
  before = try measures.first_where(before => is_pair(before, after))
  Wash { sample: after.sample, before: before.length, after: after.length }
}

pub spec fn washes_within_limit(
  point: Point,
  measures: [Measure],
  bad_fabric: Set<Sample>,
) -> [Wash] {
  measures
    .filter_map(after => wash_ending_in(measures, after))
    .filter(wash => is_allowed(point, bad_fabric, wash))
}

// This is the median of the washes that are within the limit, or none if there aren't any.
spec fn is_typical(
  point: Point,
  measures: [Measure],
  bad_fabric: Set<Sample>,
  typical: Wash?,
) -> Bool {
  washes = washes_within_limit(point, measures, bad_fabric)
  if typical is some(wash) { is_median(washes, wash) } else { washes.is_empty() }
}

// The garment was measured before and after washing, and lost no more than it may.
pub spec fn shrank_within_limit(
  point: Point,
  measures: [Measure],
  bad_fabric: Set<Sample>,
  sample: Sample,
) -> Bool {
  any before in measures {
    any after in measures {
      after.sample == sample and is_pair(before, after) and is_allowed(point, bad_fabric, Wash {
        sample,
        before: before.length,
        after: after.length,
      })
    }
  }
}

// Pairs the measures of each sample that has both.
pub fn find_washes(measures: [Measure]) -> List<Wash> {
  claim if is_unambiguous(measures) {
    result == measures.filter_map(after => wash_ending_in(measures, after))
  }

  claim every wash in result { was_washed(measures, wash) }
  claim if is_unambiguous(measures) {
    every before in measures {
      every after in measures {
        if is_pair(before, after) {
          result.has(Wash { sample: after.sample, before: before.length, after: after.length })
        }
      }
    }
  }

  var unwashed = Map<Sample, Length>()
  for at, measure in measures {
    invariant every done in measures[..at] {
      if done.stage is :unwashed { unwashed.has(done.sample) }
    }

    invariant every sample, length in unwashed {
      any before in measures {
        before.sample == sample and before.stage is :unwashed and before.length == length
      }
    }

    if measure.stage is :unwashed { unwashed[measure.sample] = measure.length }
  }

  measures.filter_map(washed => {
    if washed.stage is not :washed { return none }
    Wash { sample: washed.sample, before: try unwashed.get(washed.sample), after: washed.length }
  })
}

// The garments that are past a shrinkage limit, at any point on the sheet.
internal fn find_bad_fabric(points: [Point], sheet: [Measure]) -> Set<Sample> {
  proved require has_no_doubles(sheet) and every measure in sheet { measure.length > 0 }
  claim is_bad_fabric(points, sheet, result)

  var garments = Set<Sample>()
  for at, point in points {
    invariant is_bad_fabric(points[..at], sheet, garments)

    garments.extend(past_limit(point, sheet.filter(measure => measure.point == at)))
  }

  garments
}

fn past_limit(point: Point, measures: [Measure]) -> List<Sample> {
  proved require is_unambiguous(measures)
  claim every sample: Sample { result.has(sample) == is_past_limit(point, measures, sample) }

  find_washes(measures).filter(wash => wash.exceeds(point.max_shrinkage)).map(wash => wash.sample)
}

// Such a garment's washed measure says nothing of the pattern here, or of the typical wash.
pub fn is_left_out(point: Point, bad_fabric: Set<Sample>, sample: Sample) -> Bool {
  point.max_shrinkage is none and bad_fabric.has(sample)
}

// Ratios are compared by multiplying across, which keeps them exact.
pub fn product(a: Length, b: Length) -> i128 { i128(Int(a)) * Int(b) }

pub fn Wash.exceeds(self, limit: ShrinkageLimit?) -> Bool {
  claim result == shrank_too_much(limit, @before, @after)

  most = limit else return false
  i128(Int(@before - @after)) * 10_000 > i128(Int(@before)) * most.units
}

// This is only for display. It rounds up, so that a loss over a limit never prints as the limit.
pub fn Wash.percent_lost(self) -> Percent {
  Percent.units((Int(@before - @after) * 10_000).ceil_div(Int(@before)))
}

// The median by share lost. Of two in the middle, it's the one that lost less.
pub spec fn is_median(washes: [Wash], wash: Wash) -> Bool {
  washes.has(wash)
    and washes.count(other => lost_less(other, wash)) * 2 < washes.size
    and washes.count(other => lost_less(wash, other)) * 2 <= washes.size
}

spec fn lost_less(a: Wash, b: Wash) -> Bool {
  Int(a.after) * Int(b.before) > Int(b.after) * Int(a.before)
}

fn typical_wash(washes: [Wash]) -> Wash? {
  claim (result is none) == washes.is_empty()
  claim if result is some(typical) { washes.has(typical) }
  claim if result is some(typical) and every wash in washes { wash.before > 0 } {
    is_median(washes, typical)
  }

  if washes.is_empty() { return none }
  var by_loss = copy washes
  by_loss.sort_with((a, b) => product(a.after, b.before) > product(b.after, a.before))
  proof if every wash in washes { wash.before > 0 } { middle_is_median(by_loss, washes) }

  by_loss[(by_loss.size - 1) / 2]
}

proof fn middle_is_median(by_loss: [Wash], washes: [Wash]) {
  require not washes.is_empty() and is_permutation(by_loss, washes)
  require every i in 0..by_loss.size {
    every j in 0..i { not lost_less(by_loss[i], by_loss[j]) }
  }

  claim is_median(washes, by_loss[(by_loss.size - 1) / 2])

  at = (by_loss.size - 1) / 2
  prove by_loss[at..].count(other => lost_less(other, by_loss[at])) == 0
  prove by_loss[..at + 1].count(other => lost_less(by_loss[at], other)) == 0
  prove by_loss.count(other => lost_less(other, by_loss[at])) <= at
  prove by_loss.count(other => lost_less(by_loss[at], other)) <= by_loss.size - at - 1
}

// How much longer this came out than if it had shrunk like `other`, times `other.before`.
fn Wash.lead_over(self, other: Wash) -> i128 {
  product(@after, other.before) - product(@before, other.after)
}

// True if this came out more than `margin` from where shrinking like `other` would have left it.
fn Wash.differs_from(self, other: Wash, margin: Length) -> Bool {
  difference = @lead_over(other)
  max(difference, -difference) > product(margin, other.before)
}

// Of every `before` that's cut, `after` is left once it's washed.
pub data Share { before: Length, after: Length } where before > 0 and after > 0

// The length to cut, so that `washed` is left.
pub fn Share.allow_for(self, washed: Length) -> Fraction {
  claim result.numerator * ticks_per_inch * Int(@after)
    == Int(washed) * Int(@before) * result.denominator

  Fraction.new(product(washed, @before), product(@after, Length(ticks_per_inch)))
}

// It's the median of the washes that are within the limit. If there are none, it's what the chart
// expects of the base size, and if the chart doesn't say, it's all.
pub spec fn is_share_kept(
  point: Point,
  base_size: Int,
  measures: [Measure],
  bad_fabric: Set<Sample>,
  kept: Share,
) -> Bool {
  washes = washes_within_limit(point, measures, bad_fabric)
  if not washes.is_empty() {
    any wash in washes {
      is_median(washes, wash) and kept.before == wash.before and kept.after == wash.after
    }
  } else if point.unwashed.get(base_size) is some(before)
      and point.washed.get(base_size) is some(after) {
    kept.before == before.length and kept.after == after.length
  } else {
    kept.before == kept.after
  }
}

// How much of a cut can be expected to be left after washing.
internal fn share_kept(
  point: Point,
  base_size: Size,
  measures: [Measure],
  bad_fabric: Set<Sample>,
) -> Share {
  proved require is_unambiguous(measures)
  claim is_share_kept(point, base_size, measures, bad_fabric, result)

  if Shrinkage.new(point, measures, bad_fabric).typical is some(wash) {
    Share { before: wash.before, after: wash.after }
  } else if point.unwashed.get(base_size) is some(before)
      and point.washed.get(base_size) is some(after) {
    Share { before: before.length, after: after.length }
  } else {
    Share { before: 1, after: 1 }
  }
}

// How a point's samples came through the wash. `typical` leaves out those over the limit, or if it
// has no limit, those over another point's.
pub type Shrinkage {
  pub readonly typical: Wash?,
  washes: Map<Sample, Wash>,
  normal: Map<Sample, Bool>,
}

pub fn Shrinkage.new(point: Point, measures: [Measure], bad_fabric: Set<Sample>) -> Shrinkage {
  claim if is_unambiguous(measures) { is_typical(point, measures, bad_fabric, result.typical) }
  claim every sample: Sample {
    if result.is_normal(sample) == true and not is_left_out(point, bad_fabric, sample) {
      shrank_within_limit(point, measures, bad_fabric, sample)
    }
  }

  washes = find_washes(measures)
  allowed = washes.filter(
    wash => not wash.exceeds(point.max_shrinkage)
      and not is_left_out(point, bad_fabric, wash.sample)
  )
  prove if is_unambiguous(measures) { allowed == washes_within_limit(point, measures, bad_fabric) }
  typical = typical_wash(allowed)
  normal = Map.of(washes, wash => {
    is_alike =
      typical is some(usual) and not wash.differs_from(usual, point.criteria.sewing_variation)
    (wash.sample, is_alike and not wash.exceeds(point.max_shrinkage))
  })

  Shrinkage { typical, washes: Map.of(washes, wash => (wash.sample, wash)), normal }
}

// Whether the sample shrank within the limit and like the others, or none if that wasn't measured.
pub fn Shrinkage.is_normal(self, sample: Sample) -> Bool? { @normal.get(sample) }

// How much longer the sample came out than if it had shrunk by the median, or not at all if there's
// no median. It's none if it wasn't measured twice.
pub fn Shrinkage.beyond_typical(self, sample: Sample) -> Fraction? {
  wash = try @washes.get(sample)
  usual = @typical else return (wash.after - wash.before).as_fraction()
  Fraction.new(wash.lead_over(usual), product(usual.before, Length(ticks_per_inch)))
}

// Of just two garments that shrank differently, either could be the normal one.
pub fn Shrinkage.can_show_odd_one(self) -> Bool { @normal.size >= 3 }
