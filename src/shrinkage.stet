// Decides which washes count at a point, and for what.
import ./chart { Point }
import ./length { Fraction, Length, ticks_per_inch }
import ./sheet { Measure, Sample, has_no_doubles }
import ./wash {
  Share, Wash, find_washes, is_median, is_pair, is_unambiguous, product, shrank_too_much,
  typical_wash, wash_ending_in,
}

// What a garment's wash counts for at a point. To show the pattern or the sewing, it also has to be
// like the median. Whatever its fabric, the garment is still judged against its targets.
table Fabric         | sets_median: Bool | shows_pattern: Bool | shows_sewing: Bool {
  good               | true              | true                | true
  past_another_limit | false             | false               | true
  past_own_limit     | false             | false               | false
}

// A point goes by its own limit alone. Without one, it goes by those of all the others.
fn fabric_at(point: Point, bad_fabric: Set<Sample>, wash: Wash) -> Fabric {
  if point.max_shrinkage is none and bad_fabric.has(wash.sample) { return :past_another_limit }
  if wash.exceeds(point.max_shrinkage) { :past_own_limit } else { :good }
}

// A garment that was measured at the point both before and after washing.
data Washed { wash: Wash, fabric: Fabric, is_like_median: Bool }

// How a point's samples came through the wash. `good` has the washes of good fabric, and `typical`
// is their median.
pub type Shrinkage { pub readonly good: List<Wash>, typical: Wash?, garments: Map<Sample, Washed> }
  claim if @typical is some(wash) { is_median(@good, wash) } else { @good.is_empty() }
  claim every sample, garment in @garments {
    if garment.fabric.shows_pattern { has_wash_of(@good, sample) }
  }

// `bad_fabric` is what `find_bad_fabric` returns for the whole sheet.
internal fn Shrinkage.new(point: Point, measures: [Measure], bad_fabric: Set<Sample>) -> Shrinkage {
  proved require is_unambiguous(measures)
  claim result.good == good_washes(point, measures, bad_fabric)

  washes = find_washes(measures)
  good = washes.filter(wash => fabric_at(point, bad_fabric, wash).sets_median)
  typical = typical_wash(good)
  garments = Map.of(washes, wash => {
    is_like_median =
      typical is some(usual) and not wash.differs_from(usual, point.criteria.sewing_variation)
    (wash.sample, Washed { wash, fabric: fabric_at(point, bad_fabric, wash), is_like_median })
  })

  Shrinkage { good, typical, garments }
}

// Whether what the sample measures after washing can be evidence of a pattern error.
pub fn Shrinkage.shows_pattern(self, sample: Sample) -> Bool {
  claim if result { has_wash_of(@good, sample) }

  @garments.get(sample) is some(garment) and garment.is_like_median and garment.fabric.shows_pattern
}

// Whether the sample shrank normally here, so that what it measures then shows how it was sewn.
pub fn Shrinkage.shows_sewing(self, sample: Sample) -> Bool {
  @garments.get(sample) is some(garment) and garment.is_like_median and garment.fabric.shows_sewing
}

// How much longer the sample came out than if it had shrunk by the median, or not at all if there's
// no median. It's none if it wasn't measured twice.
pub fn Shrinkage.beyond_typical(self, sample: Sample) -> Fraction? {
  wash = (try @garments.get(sample)).wash
  usual = @typical else return (wash.after - wash.before).as_fraction()
  Fraction.new(wash.lead_over(usual), product(usual.before, Length(ticks_per_inch)))
}

// Of just two garments that shrank differently, either could be the normal one.
pub fn Shrinkage.can_show_odd_one(self) -> Bool { @garments.size >= 3 }

// How much of a cut can be expected to be left after washing.
pub fn Shrinkage.share_kept(self, point: Point, base_size: Size) -> Share {
  claim is_share_kept(point, base_size, @good, result)

  if @typical is some(wash) {
    Share { before: wash.before, after: wash.after }
  } else if point.unwashed.get(base_size) is some(before)
      and point.washed.get(base_size) is some(after) {
    Share { before: before.length, after: after.length }
  } else {
    Share { before: 1, after: 1 }
  }
}

// The garments that are past a shrinkage limit, at any point on the sheet.
internal fn find_bad_fabric(points: [Point], sheet: [Measure]) -> Set<Sample> {
  proved require has_no_doubles(sheet) and every measure in sheet { measure.length > 0 }
  claim is_bad_fabric(points, sheet, result)

  var garments = Set<Sample>()
  for at, point in points {
    invariant is_bad_fabric(points[..at], sheet, garments)

    garments.extend(past_limit(point, sheet.filter(measure => measure.point == at)))
  }

  garments
}

fn past_limit(point: Point, measures: [Measure]) -> List<Sample> {
  proved require is_unambiguous(measures)
  claim every sample: Sample { result.has(sample) == is_past_limit(point, measures, sample) }

  find_washes(measures).filter(wash => wash.exceeds(point.max_shrinkage)).map(wash => wash.sample)
}

spec fn is_past_limit(point: Point, measures: [Measure], sample: Sample) -> Bool {
  any before in measures {
    any after in measures {
      after.sample == sample
        and is_pair(before, after)
        and shrank_too_much(point.max_shrinkage, before.length, after.length)
    }
  }
}

// These are just the garments that shrank more than they may, at one point or another.
pub spec fn is_bad_fabric(points: [Point], sheet: [Measure], garments: Set<Sample>) -> Bool {
  every sample: Sample {
    garments.has(sample) == any at, point in points {
      is_past_limit(point, sheet.filter(measure => measure.point == at), sample)
    }
  }
}

// The garments that were measured at the point before and after washing, and are within its limit,
// or if it has none, aren't bad fabric.
pub spec fn good_washes(point: Point, measures: [Measure], bad_fabric: Set<Sample>) -> [Wash] {
  measures.filter_map(after => wash_ending_in(measures, after)).filter(wash => {
    if point.max_shrinkage is none {
      not bad_fabric.has(wash.sample)
    } else {
      not shrank_too_much(point.max_shrinkage, wash.before, wash.after)
    }
  })
}

pub spec fn has_wash_of(washes: [Wash], sample: Sample) -> Bool {
  any wash in washes { wash.sample == sample }
}

// It's the median of the `good` washes. If there are none, it's what the chart expects of the base
// size, and if the chart doesn't say, it's all.
pub spec fn is_share_kept(point: Point, base_size: Int, good: [Wash], kept: Share) -> Bool {
  if not good.is_empty() {
    any wash in good {
      is_median(good, wash) and kept.before == wash.before and kept.after == wash.after
    }
  } else if point.unwashed.get(base_size) is some(before)
      and point.washed.get(base_size) is some(after) {
    kept.before == before.length and kept.after == after.length
  } else {
    kept.before == kept.after
  }
}
