// Reads a chart that has its settings first, and then a row of targets for each point and stage.
import csv
import unicode
import ./chart {
  Chart, ChartError, ChartSpec, Criteria, Name, Percent, PointSpec, Several, ShrinkageLimit,
  StageSpec, Target, is_graded, positions_of,
}
import ./grid { Cell, Grid, GridError, Row, read_grid, read_rows }
import ./length { Change, Extent, Margin }

type Setting =
  | style
  | sizes
  | base_size
  | sewing_variation
  | step_tolerance
  | max_adjustment
  | min_sizes
  | min_samples
  | adjustment_unit

type Field = plus | minus | max_shrinkage_percent | sewing_variation | step_tolerance
type ChartColumn = field(Field) | size(Size)

// The grid is put into the records that a JSON chart has, so that both are checked and graded
// alike.
pub fn chart_from_grid(text: Str) -> Chart fails csv.ParseError | GridError | ChartError {
  rows = read_rows(text)
  headings_at = rows.find_where(row => row.cell(0).key() == "point") else rows.size
  settings = Settings.new(rows[..headings_at])
  style = Name(settings.needed(:style).text)
  sizes = settings.sizes()
  base_cell = settings.needed(:base_size)
  base_size = positions_of(sizes).get(base_cell.key()) else fail base_cell.error(:unknown_size)
  criteria = settings.criteria()
  points = read_points(read_targets_grid(rows[headings_at..], sizes), sizes.size, base_size)
  Chart.new(ChartSpec { style, sizes, base_size: sizes[base_size], criteria, points })
}

type Settings { rows: Map<Setting, Row> }

fn Settings.new(rows: [Row]) -> Settings fails GridError {
  var by_name = Map<Setting, Row>()
  for row in rows {
    name = row.cell(0)
    if name.text.is_empty() { check_empty(row, from: 1) }
    setting = Setting.from_name(name.key()) else fail name.error(:unknown_setting)
    if by_name.has(setting) { fail name.error(:repeated_setting) }
    if setting is not :sizes { check_empty(row, from: 2) }
    by_name[setting] = row
  }

  Settings { rows: by_name }
}

fn check_empty(row: Row, from: Size) fails GridError {
  for at, text in row.cells {
    if at >= from and not text.is_empty() { fail row.cell(at).error(:stray) }
  }
}

// Returns none if the setting is left out, or has no value.
fn Settings.get(self, setting: Setting) -> Cell? { (try @rows.get(setting)).cell(1).if_filled() }

fn Settings.needed(self, setting: Setting) -> Cell fails GridError {
  @get(setting) else fail GridError.missing_setting(setting.name)
}

fn Settings.sizes(self) -> List<Name> fails GridError {
  row = @rows.get(:sizes) else fail GridError.missing_setting("sizes")
  last = row.cells.find_last_where(text => not text.is_empty()) else panic("the row has a name")
  if last == 0 { fail GridError.missing_setting("sizes") }

  var sizes = List<Name>(), seen = Set<Text>()
  for at in 1..=last {
    cell = row.cell(at)
    sizes.push(Name.of(cell.text) else fail cell.error(:blank))
    if not seen.add(cell.key()) { fail cell.error(:repeated_size) }
  }

  sizes
}

fn Settings.criteria(self) -> Criteria fails GridError {
  var criteria = Criteria {
    sewing_variation: margin(@needed(:sewing_variation)),
    step_tolerance: margin(@needed(:step_tolerance)),
    max_adjustment: margin(@needed(:max_adjustment)),
  }

  if @get(:min_sizes) is some(cell) { criteria.min_sizes = several(cell) }
  if @get(:min_samples) is some(cell) { criteria.min_samples = several(cell) }
  if @get(:adjustment_unit) is some(cell) { criteria.adjustment_unit = cell.extent() }
  criteria
}

fn margin(cell: Cell) -> Margin fails GridError {
  Margin.of(cell.length()) else fail cell.error(:bad_margin)
}

fn several(cell: Cell) -> Several fails GridError {
  count = cell.text.to_int() else fail cell.error(:bad_count)
  Several.of(count) else fail cell.error(:bad_count)
}

fn shrinkage_limit(cell: Cell) -> ShrinkageLimit fails GridError {
  percent = Percent.read(cell.text) else fail cell.error(:bad_percent)
  ShrinkageLimit.of(percent) else fail cell.error(:bad_percent)
}

// `rows` begin with the headings.
fn read_targets_grid(rows: [Row], sizes: [Name]) -> Grid<ChartColumn> fails GridError {
  positions = positions_of(sizes)
  grid = read_grid(rows, heading => column_of(positions, unicode.name_key(heading)))
  for field in [Field.plus, :minus] {
    if not grid.has(:own(:field(field))) { fail GridError.missing_heading(field.name) }
  }

  for at, size in sizes {
    if not grid.has(:own(:size(at))) { fail GridError.missing_heading(size) }
  }

  grid
}

fn column_of(sizes: Map<Text, Size>, key: Str) -> ChartColumn? {
  if sizes.get(key) is some(size) { :size(size) } else { :field(try Field.from_name(key)) }
}

// The points are in the order of their first rows.
fn read_points(grid: Grid<ChartColumn>, size_count: Size, base_size: Size) -> List<PointSpec>
    fails GridError {
  var points = Map<Text, PointSpec>()
  for row in grid.rows {
    (point_cell, stage_cell) = (grid.cell(row, :point), grid.cell(row, :stage))
    name = Name.of(point_cell.text) else fail point_cell.error(:blank)
    stage = stage_cell.stage()
    basis_cell = grid.cell(row, :basis)
    basis = basis_cell.basis()

    edit point = points.get_or_insert(point_cell.key(), PointSpec { name, basis })
    edit targets = if stage is :washed { point.washed } else { point.unwashed }
    if targets is not none { fail stage_cell.error(:repeated_row) }
    targets = read_stage(grid, row, size_count, base_size)
    if point.basis != basis { fail basis_cell.error(:disagrees) }

    if optional_cell(grid, row, :max_shrinkage_percent) is some(cell) {
      fill_in(edit point.max_shrinkage_percent, shrinkage_limit(cell), cell)
    }

    if optional_cell(grid, row, :sewing_variation) is some(cell) {
      fill_in(edit point.sewing_variation, margin(cell), cell)
    }

    if optional_cell(grid, row, :step_tolerance) is some(cell) {
      fill_in(edit point.step_tolerance, margin(cell), cell)
    }
  }

  points.values()
}

fn optional_cell(grid: Grid<ChartColumn>, row: Row, field: Field) -> Cell? {
  if grid.has(:own(:field(field))) { grid.cell(row, :own(:field(field))).if_filled() } else { none }
}

// Either of a point's rows may give the value, and so may both if they agree.
fn fill_in<T: Equal>(edit known: T?, take value: T, cell: Cell) fails GridError {
  if known is some(earlier) and earlier != value { fail cell.error(:disagrees) }
  known = value
}

fn read_stage(grid: Grid<ChartColumn>, row: Row, size_count: Size, base_size: Size) -> StageSpec
    fails GridError {
  plus = margin(grid.cell(row, :own(:field(:plus))))
  minus = Margin(grid.cell(row, :own(:field(:minus))).length().abs())
  var targets = List<Extent>()
  for size in 0..size_count { targets.push(grid.cell(row, :own(:size(size))).extent()) }
  stage_with(targets, base_size, plus, minus)
}

// Works out the increases that grade the base size to these targets.
fn stage_with(targets: [Extent], base_size: Size, plus: Margin, minus: Margin) -> StageSpec {
  increases = List.filled_by(targets.size - 1, step => Change(targets[step + 1] - targets[step]))
  StageSpec { base: targets[base_size], increases, plus, minus }
}

// `Chart.new` grades those increases back to just the targets that the row has.
pub proof fn grades_back(
  lengths: [Extent],
  base_size: Size,
  plus: Margin,
  minus: Margin,
  graded: [Target],
) {
  require base_size < lengths.size
  claim if stage_with(lengths, base_size, plus, minus) returns stage
      and is_graded(graded, stage, lengths.size, base_size) {
    every size, length in lengths { graded.get(size) == Target { length, plus, minus } }
  } by {
    same_steps_keep_gap(lengths, graded, lengths.size - 1)
  }
}

// Two runs of sizes that take the same steps are as far apart at every size as at the first.
proof fn same_steps_keep_gap(lengths: [Extent], graded: [Target], last: Int) {
  require 0 <= last < lengths.size and graded.size == lengths.size
  require every size in 1..lengths.size {
    Int(graded[size].length) - Int(graded[size - 1].length)
      == Int(lengths[size]) - Int(lengths[size - 1])
  }

  claim every size in 0..=last {
    Int(graded[size].length) - Int(lengths[size]) == Int(graded[0].length) - Int(lengths[0])
  }

  if last > 0 { same_steps_keep_gap(lengths, graded, last - 1) }
}
