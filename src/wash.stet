// What washing did to each sample at one point. It compares a garment with itself, never with a
// target.
import ./chart { Percent, ShrinkageLimit }
import ./length { Fraction, Length, ticks_per_inch }
import ./sheet { Measure, Sample }

pub data Wash { sample: Sample, before: Length, after: Length }

// Each sample has one length at each stage, which is above zero.
pub spec fn is_unambiguous(measures: [Measure]) -> Bool {
  every a in measures {
    a.length > 0 and every b in measures {
      if a.sample == b.sample and a.stage == b.stage { a.length == b.length }
    }
  }
}

// These are one garment, before and after washing.
pub spec fn is_pair(before: Measure, after: Measure) -> Bool {
  before.sample == after.sample and before.stage is :unwashed and after.stage is :washed
}

pub spec fn was_washed(measures: [Measure], wash: Wash) -> Bool {
  any before in measures {
    before.sample == wash.sample and before.stage is :unwashed and before.length == wash.before
  }
    and any after in measures {
      after.sample == wash.sample and after.stage is :washed and after.length == wash.after
    }
}

// What's left is less than the share that has to be left. A unit is a hundredth of a percent.
pub spec fn shrank_too_much(limit: ShrinkageLimit?, before: Length, after: Length) -> Bool {
  limit is some(most) and Int(after) * 10_000 < Int(before) * (10_000 - most.units)
}

pub spec fn wash_ending_in(measures: [Measure], after: Measure) -> Wash? {
  before = try measures.first_where(before => is_pair(before, after))
  Wash { sample: after.sample, before: before.length, after: after.length }
}

// Pairs the measures of each sample that has both.
pub fn find_washes(measures: [Measure]) -> List<Wash> {
  claim if is_unambiguous(measures) {
    result == measures.filter_map(after => wash_ending_in(measures, after))
  }

  claim every wash in result { was_washed(measures, wash) }
  claim if is_unambiguous(measures) {
    every before in measures {
      every after in measures {
        if is_pair(before, after) {
          result.has(Wash { sample: after.sample, before: before.length, after: after.length })
        }
      }
    }
  }

  var unwashed = Map<Sample, Length>()
  for at, measure in measures {
    invariant every done in measures[..at] {
      if done.stage is :unwashed { unwashed.has(done.sample) }
    }

    invariant every sample, length in unwashed {
      any before in measures {
        before.sample == sample and before.stage is :unwashed and before.length == length
      }
    }

    if measure.stage is :unwashed { unwashed[measure.sample] = measure.length }
  }

  measures.filter_map(washed => {
    if washed.stage is not :washed { return none }
    Wash { sample: washed.sample, before: try unwashed.get(washed.sample), after: washed.length }
  })
}

// Ratios are compared by multiplying across, which keeps them exact.
pub fn product(a: Length, b: Length) -> i128 { i128(Int(a)) * Int(b) }

pub fn Wash.exceeds(self, limit: ShrinkageLimit?) -> Bool {
  claim result == shrank_too_much(limit, @before, @after)

  most = limit else return false
  i128(Int(@before - @after)) * 10_000 > i128(Int(@before)) * most.units
}

// This is only for display. It rounds up, so that a loss over a limit never prints as the limit.
pub fn Wash.percent_lost(self) -> Percent {
  Percent.units((Int(@before - @after) * 10_000).ceil_div(Int(@before)))
}

// The median by share lost. Of two in the middle, it's the one that lost less.
pub spec fn is_median(washes: [Wash], wash: Wash) -> Bool {
  washes.has(wash)
    and washes.count(other => lost_less(other, wash)) * 2 < washes.size
    and washes.count(other => lost_less(wash, other)) * 2 <= washes.size
}

spec fn lost_less(a: Wash, b: Wash) -> Bool {
  Int(a.after) * Int(b.before) > Int(b.after) * Int(a.before)
}

pub fn typical_wash(washes: [Wash]) -> Wash? {
  claim (result is none) == washes.is_empty()
  claim if result is some(typical) { washes.has(typical) }
  claim if result is some(typical) and every wash in washes { wash.before > 0 } {
    is_median(washes, typical)
  }

  if washes.is_empty() { return none }
  var by_loss = copy washes
  by_loss.sort_with((a, b) => product(a.after, b.before) > product(b.after, a.before))
  proof if every wash in washes { wash.before > 0 } { middle_is_median(by_loss, washes) }

  by_loss[(by_loss.size - 1) / 2]
}

proof fn middle_is_median(by_loss: [Wash], washes: [Wash]) {
  require not washes.is_empty() and is_permutation(by_loss, washes)
  require every i in 0..by_loss.size {
    every j in 0..i { not lost_less(by_loss[i], by_loss[j]) }
  }

  claim is_median(washes, by_loss[(by_loss.size - 1) / 2])

  at = (by_loss.size - 1) / 2
  prove by_loss[at..].count(other => lost_less(other, by_loss[at])) == 0
  prove by_loss[..at + 1].count(other => lost_less(by_loss[at], other)) == 0
  prove by_loss.count(other => lost_less(other, by_loss[at])) <= at
  prove by_loss.count(other => lost_less(by_loss[at], other)) <= by_loss.size - at - 1
}

// How much longer this came out than if it had shrunk like `other`, times `other.before`.
internal fn Wash.lead_over(self, other: Wash) -> i128 {
  product(@after, other.before) - product(@before, other.after)
}

// True if this came out more than `margin` from where shrinking like `other` would have left it.
internal fn Wash.differs_from(self, other: Wash, margin: Length) -> Bool {
  difference = @lead_over(other)
  max(difference, -difference) > product(margin, other.before)
}

// Of every `before` that's cut, `after` is left once it's washed.
pub data Share { before: Length, after: Length } where before > 0 and after > 0

// The length to cut, so that `washed` is left.
pub fn Share.allow_for(self, washed: Length) -> Fraction {
  claim result.numerator * ticks_per_inch * Int(@after)
    == Int(washed) * Int(@before) * result.denominator

  Fraction.new(product(washed, @before), product(@after, Length(ticks_per_inch)))
}
