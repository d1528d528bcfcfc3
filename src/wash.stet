// What washing did to each sample at one point. It compares a garment with itself, never with a
// target.
pub module

import ./chart { Percent, Point, ShrinkageLimit }
import ./length { Fraction, Length, ticks_per_inch }
import ./sheet { Measure, Sample }

pub data Wash { sample: Sample, before: Length, after: Length }

// Pairs the measures of each sample that has both.
pub fn find_washes(measures: [Measure]) -> List<Wash> {
  var before = Map<Sample, Length>()
  for measure in measures {
    if measure.stage is :unwashed { before[measure.sample] = measure.length }
  }

  measures.filter(measure => measure.stage is :washed).filter_map(washed => {
    Wash { sample: washed.sample, before: try before.get(washed.sample), after: washed.length }
  })
}

// Ratios are compared by multiplying across, which keeps them exact.
fn product(a: Length, b: Length) -> i128 { i128(Int(a)) * Int(b) }

pub fn Wash.exceeds(self, limit: ShrinkageLimit?) -> Bool {
  // What's left is less than the share that has to be left. A unit is a hundredth of a percent.
  claim result
    == (limit is some(most) and Int(@after) * 10_000 < Int(@before) * (10_000 - most.units))

  most = limit else return false
  i128(Int(@before - @after)) * 10_000 > i128(Int(@before)) * most.units
}

// This is only for display. It rounds up, so that a loss over a limit never prints as the limit.
pub fn Wash.percent_lost(self) -> Percent {
  Percent.units((Int(@before - @after) * 10_000).ceil_div(Int(@before)))
}

// The median by share lost. Of two in the middle, it's the one that lost less.
fn typical_wash(washes: [Wash]) -> Wash? {
  if washes.is_empty() { return none }
  var by_loss = copy washes
  by_loss.sort_with((a, b) => product(a.after, b.before) > product(b.after, a.before))
  by_loss[(by_loss.size - 1) / 2]
}

// True if this came out more than `margin` from where shrinking like `other` would have left it.
fn Wash.differs_from(self, other: Wash, margin: Length) -> Bool {
  difference = product(@after, other.before) - product(@before, other.after)
  max(difference, -difference) > product(margin, other.before)
}

// The length to cut, so that `washed` is left after shrinking like this.
pub fn Wash.allow_for(self, washed: Length) -> Fraction {
  Fraction.new(product(washed, @before), product(@after, Length(ticks_per_inch)))
}

// True if `length` would be below zero, once enough was cut to add `washed` to it after washing.
pub fn Wash.leaves_short(self, length: Length, washed: Length) -> Bool {
  product(length, @after) + product(washed, @before) < 0
}

// How a point's samples came through the wash. `typical` leaves out those over the limit.
pub type Shrinkage { pub readonly typical: Wash?, normal: Map<Sample, Bool> }

pub fn Shrinkage.new(point: Point, measures: [Measure]) -> Shrinkage {
  washes = find_washes(measures)
  typical = typical_wash(washes.filter(wash => not wash.exceeds(point.max_shrinkage)))
  normal = Map.of(washes, wash => {
    is_typical =
      typical is some(usual) and not wash.differs_from(usual, point.criteria.sewing_variation)
    (wash.sample, is_typical and not wash.exceeds(point.max_shrinkage))
  })

  Shrinkage { typical, normal }
}

// Whether the sample shrank within the limit and like the others, or none if that wasn't measured.
pub fn Shrinkage.is_normal(self, sample: Sample) -> Bool? { @normal.get(sample) }
