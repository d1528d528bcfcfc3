// Finds the error in the grade that the most samples lie along, however good sewing scatters them.
import ./length { Length, ticks_per_inch }
import ./pattern { Deviation }

// Errors per size, in ticks, from `low` through `high`.
data Slopes { low: Int, high: Int }

// Returns the error per size that, once taken out, leaves the most samples within `spread` of each
// other. It's none if the samples are all of one size.
pub fn best_slope(deviations: [Deviation], spread: Length) -> Length? {
  // In the best group, some sample is left lowest. Sorting keeps the sheet's order out of ties.
  groups = Set.of(deviations)
    .keys()
    .sorted_by(each => (each.size, each.amount))
    .filter_map(lowest => { largest_group(lowest, deviations, spread) })

  group = try groups.max_by(each => each.size)
  var shared = Slopes { low: Int.min_value(), high: Int.max_value() }
  for a in group {
    for b in group {
      slopes = slopes_between(a, b, -spread, spread) else continue
      shared = Slopes { low: max(shared.low, slopes.low), high: min(shared.high, slopes.high) }
    }
  }

  Length(shared.on_the_tape())
}

// The most samples that any one slope leaves from 0 to `spread` above `lowest`.
fn largest_group(lowest: Deviation, deviations: [Deviation], spread: Length) -> List<Deviation>? {
  ranges = deviations.filter_map(other => slopes_between(lowest, other, 0, spread))
  lows = ranges.map(range => range.low).sorted()
  highs = ranges.map(range => range.high).sorted()

  // The ranges that hold a slope are those that have begun, less those that have ended.
  slope = try lows.max_by(slope => {
    lows.partition_point(low => low <= slope) - highs.partition_point(high => high < slope)
  })

  deviations.filter(other => {
    left = Int(other.amount - lowest.amount) - i128(slope) * (other.size - lowest.size)
    0 <= left <= Int(spread)
  })
}

// The slopes that leave `to` from `least` to `most` above `from`, if they're of different sizes.
fn slopes_between(from: Deviation, to: Deviation, least: Length, most: Length) -> Slopes? {
  (rise, steps) = (to.amount - from.amount, to.size - from.size)
  if steps == 0 { return none }
  (low, high) = if steps > 0 { (rise - most, rise - least) } else { (least - rise, most - rise) }
  slopes = Slopes { low: Int(low).ceil_div(steps.abs()), high: Int(high).floor_div(steps.abs()) }
  if slopes.low <= slopes.high { slopes } else { none }
}

// The slope nearest the middle on the coarsest scale of a tape that has one in the range.
fn Slopes.on_the_tape(self) -> Int {
  middle = @low + (@high - @low) / 2
  for parts in [8, 16, 32, 64, 128, 256] {
    mark = ticks_per_inch / parts
    nearest = (middle + mark / 2).floor_div(mark) * mark
    if @low <= nearest <= @high { return nearest }
  }

  middle
}
