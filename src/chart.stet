// The buyer's size chart: as it's written, and graded into a target for every size.
import json { Json }
import unicode
import ./length { Change, Extent, Length, Margin, hyphen_hint }

pub type Stage = unwashed | washed

// How a point is measured: across the garment laid flat, all the way round, or along a line such as
// a sleeve's length, which has no flat or full form.
pub type Basis = flat | full | straight

pub type Name = Text where not unicode.trim(it).is_empty(), "can't be blank"
pub type Percent = Decimal(2)
pub type ShrinkageLimit = Percent where 0 <= it <= 100, "must be a percentage from 0 to 100"

// One of anything can't show that an error is shared.
pub type Several = Int where it >= 2, "must be at least 2"

pub data Criteria {
  // How far a well-sewn sample may be from its pattern.
  sewing_variation: Margin,
  // How far a measured step between sizes may be from the chart's.
  step_tolerance: Margin,
  // The largest change to a pattern that doesn't call for new samples.
  max_adjustment: Margin,
  // How many sizes have to show an error for it to count as shared.
  min_sizes: Several = 3,
  // How many samples of one size have to agree before that size's own pattern is blamed.
  min_samples: Several = 2,
  // The finest amount that the room marks on a flat pattern. Without it, adjustments are exact.
  adjustment_unit: Extent? = none,
}

pub data ChartSpec {
  style: Name,
  // Smallest first.
  sizes: List<Name>,
  base_size: Name,
  criteria: Criteria,
  points: List<PointSpec>,
}

// A point of measure, such as the chest. Its last two fields override the chart's criteria.
pub data PointSpec {
  name: Name,
  basis: Basis,
  unwashed: StageSpec? = none,
  washed: StageSpec? = none,
  max_shrinkage_percent: ShrinkageLimit? = none,
  sewing_variation: Margin? = none,
  step_tolerance: Margin? = none,
}

// `increases` has one length for each step between sizes, or a single one for all of them.
pub data StageSpec { base: Extent, increases: List<Change>, plus: Margin, minus: Margin }

pub ChartSpec is Json

pub data Target { length: Extent, plus: Margin, minus: Margin }

// `unwashed` and `washed` have a target for each size, or are empty if the chart gives none.
pub data Point {
  name: Text,
  basis: Basis,
  unwashed: List<Target>,
  washed: List<Target>,
  max_shrinkage: ShrinkageLimit?,
  criteria: Criteria,
}

// Other modules refer to a size or a point by its position here.
pub type Chart {
  pub readonly style: Text,
  pub readonly sizes: List<Name>,
  pub readonly base_size: Size,
  pub readonly points: List<Point>,
}
  claim @base_size < @sizes.size and not @points.is_empty()
  claim every point in @points { has_every_size(point, @sizes.size) }
  claim every point in @points {
    has_one_tolerance(point.unwashed) and has_one_tolerance(point.washed)
  }

pub spec fn has_one_tolerance(targets: [Target]) -> Bool {
  every target in targets {
    target.plus == targets[0].plus and target.minus == targets[0].minus
  }
}

// A point has targets at one stage or both, and then for every size.
pub spec fn has_every_size(point: Point, size_count: Int) -> Bool {
  (point.unwashed.size == size_count or point.washed.size == size_count)
    and every targets in [point.unwashed, point.washed] {
      targets.is_empty() or targets.size == size_count
    }
}

pub type ChartError =
  | no_points
  | repeated_name(Text)
  | unknown_base_size(Text)
  | no_targets(point: Text)
  | wrong_increase_count(point: Text, steps: Int)
  | impossible_target(point: Text)

pub ChartError is Shown {
  fn text(self) -> Text {
    match self {
      :no_points => "the chart has no points of measure"
      :repeated_name(name) => "{name} is listed twice"
      :unknown_base_size(size) => "the base size {size} isn't one of the sizes"
      :no_targets(point) => "{point} has neither unwashed nor washed targets"
      :wrong_increase_count(point, steps) => "{point} needs one increase, or one per step ({steps})"
      :impossible_target(point) => "{point} grades to 0 or less, or to over 10,000 inches"
    }
  }
}

// A misspelled field is refused, since skipping it would drop a target or a limit.
pub fn Chart.from_json(source: [u8]) -> Chart fails json.Error | ChartError {
  Chart.new(json.decode_strict<ChartSpec>(source) catch e { fail quoting_bad_string(e, source) })
}

// The error doesn't have the string that was refused, so that's read again.
fn quoting_bad_string(take error: json.Error, source: [u8]) -> json.Error {
  if error.reason != Length.misfit { return error }
  if string_at(source, error.offset) is some(written) and hyphen_hint(written) is some(hint) {
    error.reason = "{error.reason} ({written} {hint})"
  }

  error
}

fn string_at(source: [u8], offset: Size?) -> Text? {
  rest = source[(try offset)..]
  end = try (try rest.strip_prefix(`"`)).find('"')
  json.try_decode<Text>(try rest[..end + 2].utf8())
}

// Names match whatever their case.
pub spec fn is_same_name(a: Str, b: Str) -> Bool { unicode.name_key(a) == unicode.name_key(b) }

// Maps each name's key to its position, to look names up whatever their case.
pub fn positions_of(names: [Text]) -> Map<Text, Size> {
  claim every key, at in result { at < names.size and unicode.name_key(names[at]) == key }
  claim every name in names { result.has(unicode.name_key(name)) }

  var positions = Map<Text, Size>()
  for at, name in names { positions[unicode.name_key(name)] = at }
  positions
}

pub fn Chart.new(written: ChartSpec) -> Chart fails ChartError {
  claim if succeeds {
    result.sizes == written.sizes
      and is_same_name(result.sizes[result.base_size], written.base_size)
  }

  claim if succeeds {
    result.points.size == written.points.size and every at, point in written.points {
      is_as_written(result.points[at], point, written.criteria)
        and is_graded(
          result.points[at].unwashed,
          point.unwashed,
          written.sizes.size,
          result.base_size,
        )
        and is_graded(result.points[at].washed, point.washed, written.sizes.size, result.base_size)
    }
  }

  // A name can only mean one size, or one point.
  claim if succeeds {
    every a in 0..result.sizes.size {
      every b in 0..a { not is_same_name(result.sizes[a], result.sizes[b]) }
    }
  }

  claim if succeeds {
    every a in 0..result.points.size {
      every b in 0..a {
        not is_same_name(result.points[a].name, result.points[b].name)
      }
    }
  }

  if written.points.is_empty() { fail ChartError.no_points }
  check_distinct(written.sizes)
  check_distinct(written.points.map(point => point.name))
  base_key = unicode.name_key(written.base_size)
  base_size = written.sizes.find_where(size => unicode.name_key(size) == base_key)
    else fail ChartError.unknown_base_size(written.base_size)

  var points = List<Point>()
  for point in written.points {
    points.push(grade_point(point, written.criteria, written.sizes.size, base_size))
  }

  Chart { style: written.style, sizes: written.sizes, base_size, points }
}

fn check_distinct(names: [Name]) {
  claim if succeeds {
    every a in 0..names.size {
      every b in 0..a { not is_same_name(names[a], names[b]) }
    }
  }

  var seen = Set<Text>()
  for name in names {
    if not seen.add(unicode.name_key(name)) { fail ChartError.repeated_name(name) }
  }
}

fn grade_point(point: PointSpec, criteria: Criteria, size_count: Size, base_size: Size) -> Point {
  require base_size < size_count
  claim if succeeds {
    is_as_written(result, point, criteria) and has_every_size(result, size_count)
  }

  claim if succeeds {
    is_graded(result.unwashed, point.unwashed, size_count, base_size)
  }

  claim if succeeds {
    is_graded(result.washed, point.washed, size_count, base_size)
  }

  if point.unwashed is none and point.washed is none { fail ChartError.no_targets(point.name) }
  Point {
    name: point.name,
    basis: point.basis,
    unwashed: grade(point.name, point.unwashed, size_count, base_size),
    washed: grade(point.name, point.washed, size_count, base_size),
    max_shrinkage: point.max_shrinkage_percent,
    criteria: Criteria {
      ..criteria,
      sewing_variation: point.sewing_variation else criteria.sewing_variation,
      step_tolerance: point.step_tolerance else criteria.step_tolerance,
    },
  }
}

// A point has its own limit and criteria where they're given, and otherwise the chart's criteria.
spec fn is_as_written(point: Point, written: PointSpec, criteria: Criteria) -> Bool {
  point.name == written.name
    and point.basis == written.basis
    and point.max_shrinkage == written.max_shrinkage_percent
    and point.criteria.sewing_variation == (written.sewing_variation else criteria.sewing_variation)
    and point.criteria.step_tolerance == (written.step_tolerance else criteria.step_tolerance)
    and point.criteria.max_adjustment == criteria.max_adjustment
    and point.criteria.adjustment_unit == criteria.adjustment_unit
    and point.criteria.min_sizes == criteria.min_sizes
    and point.criteria.min_samples == criteria.min_samples
}

// The base size has the base length, each step is its increase, and the tolerances are the chart's.
pub spec fn is_graded(
  targets: [Target],
  written: StageSpec?,
  size_count: Int,
  base_size: Int,
) -> Bool {
  stage = written else return targets.is_empty()
  targets.size == size_count
    and targets.get(base_size)?.length == stage.base
    and every target in targets { target.plus == stage.plus and target.minus == stage.minus }
    and every size in 1..targets.size {
      stage.increases.get(if stage.increases.size == 1 { 0 } else { size - 1 }) is some(increase)
        and targets[size].length == targets[size - 1].length + increase
    }
}

fn grade(point: Str, written: StageSpec?, size_count: Size, base_size: Size) -> List<Target> {
  require base_size < size_count
  claim if succeeds { is_graded(result, written, size_count, base_size) }

  stage = written else return []
  steps = size_count - 1
  increases = match stage.increases {
    [increase] => List.filled(steps, increase)
    else => copy stage.increases
  }

  if increases.size != steps { fail ChartError.wrong_increase_count(point, steps) }

  lengths =
    spread_from_base(stage.base, base_size, increases) else fail ChartError.impossible_target(point)
  lengths.map(length => Target { length, plus: stage.plus, minus: stage.minus })
}

fn spread_from_base(base: Extent, base_size: Size, increases: [Change]) -> List<Extent>? {
  require base_size <= increases.size
  claim if result is some(lengths) {
    lengths.size == increases.size + 1
      and lengths[base_size] == base
      and every step, increase in increases { lengths[step + 1] == lengths[step] + increase }
  }

  var lengths = List.filled(increases.size + 1, base)
  for step in base_size..increases.size {
    lengths[step + 1] = try Extent.of(lengths[step] + increases[step])
  }

  for step in reverse 0..base_size {
    lengths[step] = try Extent.of(lengths[step + 1] - increases[step])
  }

  lengths
}

// Claims use this and not `Point.targets`, so that a slip there can't change them too.
pub spec fn targets_at(point: Point, stage: Stage) -> [Target] {
  if stage is :washed { point.washed } else { point.unwashed }
}

pub fn Point.targets(self, stage: Stage) -> [Target] {
  match stage {
    :unwashed => @unwashed
    :washed => @washed
  }
}

pub fn Point.has_targets(self, stage: Stage) -> Bool { not @targets(stage).is_empty() }

// The earliest stage that has targets, which is the one that says most about the pattern.
pub fn Point.first_stage(self) -> Stage {
  if @has_targets(:unwashed) { :unwashed } else { :washed }
}
