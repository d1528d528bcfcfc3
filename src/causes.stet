// Gives a likely cause for each fault at one point that adjusting the pattern wouldn't clear.
import ./chart { Point }
import ./faults { Faults, SizePair, deviation, is_reversed }
import ./length { Fraction, Length, ticks_per_inch }
import ./sheet { Measure, Sample }
import ./shrinkage { Shrinkage }

pub table Cause   | text: Str {
  uneven_sewing   | "uneven sewing"
  shrinkage       | "shrinkage"
  too_few_samples | "pattern or sewing (measure more samples to tell)"
  unknown_wash    | "pattern, sewing or shrinkage (measure before washing to tell)"
}

pub data Blame { cause: Cause, sample: Sample }

// `measures` have the pattern's errors taken out, and `remaining` are the faults that adjusting it
// would leave. `shrinkage` is as it was really measured.
pub fn find_causes(
  point: Point,
  measures: [Measure],
  remaining: Faults,
  shrinkage: Shrinkage,
) -> List<Blame> {
  inquiry = Inquiry { point, measures, shrinkage }
  var blames = Set<Blame>()
  for wash in remaining.over_shrunk { blames.add(Blame { cause: :shrinkage, sample: wash.sample }) }
  for measure in remaining.out_of_tolerance { blames.add(inquiry.blame(measure)) }
  for pair in remaining.reversals + remaining.wrong_steps {
    for measure in inquiry.suspects(pair) { blames.add(inquiry.blame(measure)) }
  }

  blames.keys().sorted_by(blame => (Int(blame.cause), blame.sample.size))
}

type Inquiry { point: read Point, measures: [Measure], shrinkage: read Shrinkage }

// The one that's further from its target, or without targets the one that isn't blameless. It's
// both if there's no telling them apart.
fn Inquiry.suspects(self, pair: SizePair) -> List<Measure> {
  (smaller, larger) = (pair.smaller, pair.larger)
  if deviation(smaller) is some(a) and deviation(larger) is some(b) {
    if a.abs() != b.abs() {
      return [if a.abs() > b.abs() { smaller } else { larger }]
    }
  } else if larger.stage is :washed and @was_reversed_before_wash(pair) {
    return []  // The unwashed reversal has a cause of its own.
  } else if @is_blameless(smaller) != @is_blameless(larger) {
    return [if @is_blameless(larger) { smaller } else { larger }]
  }

  [smaller, larger]
}

// The measure has no target, but its garment shrank normally, and was right at the other stage.
fn Inquiry.is_blameless(self, measure: Measure) -> Bool {
  @shrinkage.can_show_odd_one()
    and @shrinkage.shows_sewing(measure.sample)
    and @measures.any(other => {
      other.sample == measure.sample
        and deviation(other) is some(off)
        and off.abs() <= @point.criteria.sewing_variation
    })
}

fn Inquiry.was_reversed_before_wash(self, pair: SizePair) -> Bool {
  @before_wash(pair.smaller) is some(smaller)
    and @before_wash(pair.larger) is some(larger)
    and is_reversed(@point, smaller, larger)
}

fn Inquiry.before_wash(self, washed: Measure) -> read Measure? {
  @measures.first_where(measure => measure.stage is :unwashed and measure.sample == washed.sample)
}

fn Inquiry.blame(self, measure: Measure) -> Blame {
  cause = match measure.stage {
    :unwashed => @cause_in_making(measure)
    :washed => @cause_after_wash(measure)
  }

  Blame { cause, sample: measure.sample }
}

fn Inquiry.cause_after_wash(self, washed: Measure) -> Cause {
  unwashed = @before_wash(washed) else return :unknown_wash

  // Without a washed target the fault is a reversal, and one that wasn't there before the wash.
  washed_off = deviation(washed) else return :shrinkage
  sewn_off = deviation(unwashed) else {
    wash_part = @shrinkage.beyond_typical(washed.sample) else panic("it was measured twice")
    is_from_making =
      @shrinkage.shows_sewing(washed.sample) or is_mostly_making(washed_off, wash_part)
    return if is_from_making { @cause_in_making(washed) } else { :shrinkage }
  }

  // The washed measure may look right here too, since it doesn't show how the cut itself shrinks.
  if sewn_off == 0 { return :shrinkage }

  // Each stage is held to its own target, and the wash accounts for the change between the two.
  wash_part = washed_off - sewn_off
  is_from_making = wash_part.abs() <= min(@point.criteria.sewing_variation, sewn_off.abs())
    or is_mostly_making(washed_off, wash_part.as_fraction())
  if is_from_making { @cause_in_making(unwashed) } else { :shrinkage }
}

// The making's part is the rest of `off`. True if that goes further than the wash's, in the
// direction that the measure is off.
fn is_mostly_making(off: Length, wash_part: Fraction) -> Bool {
  wash = wash_part.numerator * ticks_per_inch
  making = wash_part.denominator * Int(off) - wash
  (off > 0 and making > wash) or (off < 0 and making < wash)
}

// Sewing is only named if other samples could have shown a pattern error, and didn't.
fn Inquiry.cause_in_making(self, measure: Measure) -> Cause {
  play = @point.criteria.sewing_variation
  if deviation(measure) is some(off) and off.abs() <= play { return :uneven_sewing }

  peers = @measures.filter(other => @is_peer(other, measure))
  same_size = peers.filter(other => other.sample.size == measure.sample.size)
  witnesses = (if same_size.is_empty() { peers } else { same_size }).filter(
    other => not are_off_same_way(other, measure, play)
  )
  other_sizes = Set.of(witnesses.map(other => other.sample.size)).size
  are_enough = not same_size.is_empty() or other_sizes + 1 >= @point.criteria.min_sizes
  stands_out = witnesses.any(other => difference(other, measure).abs() > play)
  if are_enough and stands_out { :uneven_sewing } else { :too_few_samples }
}

// A washed garment shows how it was made only if it's known to have shrunk normally.
fn Inquiry.is_peer(self, other: Measure, measure: Measure) -> Bool {
  other.stage == measure.stage
    and other.sample != measure.sample
    and (other.stage is :unwashed or @shrinkage.shows_sewing(other.sample))
}

fn are_off_same_way(a: Measure, b: Measure, play: Length) -> Bool {
  deviation(a) is some(a_off)
    and deviation(b) is some(b_off)
    and (min(a_off, b_off) > play or max(a_off, b_off) < -play)
}

// How far apart two measures are, beyond any step that the chart has between them.
fn difference(a: Measure, b: Measure) -> Length {
  (deviation(a) else a.length) - (deviation(b) else b.length)
}
