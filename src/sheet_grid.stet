// Reads a sheet that has a row for each point and stage, and a column for each garment.
import csv
import unicode
import ./chart { Basis, Chart, Point, Stage, Target, positions_of }
import ./grid { Cell, GridError, read_grid, read_rows }
import ./length { Extent, Length }
import ./sheet { Reading, Sample, convert, label_key, readings_from_csv }

// Reads either kind of sheet. It's a grid if none of its headings is `inches`.
pub fn readings_from_sheet(chart: Chart, text: Str) -> List<Reading>
    fails csv.ParseError | csv.RecordError | GridError {
  has_inches = read_rows(text, most: 1)
    .any(headings => headings.cells.any(heading => unicode.name_key(heading) == "inches"))
  if has_inches { readings_from_csv(text) } else { readings_from_grid(chart, text) }
}

// `judge` would also refuse a reading that doesn't suit the chart, but couldn't say where it is.
fn readings_from_grid(chart: Chart, text: Str) -> List<Reading> fails csv.ParseError | GridError {
  sizes = positions_of(chart.sizes)
  points = positions_of(chart.points.map(point => point.name))
  grid = read_grid(read_rows(text), heading => {
    sample_of(sizes, heading).map(sample => (sample.size, label_key(sample.label)))
  })

  var readings = List<Reading>(), seen = Set<(Size, Stage, Int)>()
  for row in grid.rows {
    point_cell = grid.cell(row, :point)
    point_at = points.get(point_cell.key()) else fail point_cell.error(:unknown_point)
    point = chart.points[point_at]
    stage = grid.cell(row, :stage).stage()
    row_basis = basis_for(point, grid.cell(row, :basis))
    for cell in grid.own_cells(row) {
      sample = sample_of(sizes, cell.heading) else panic("the heading has been read before")
      target = point.targets(stage).get(sample.size)
      (inches, basis) = measurement(cell, row_basis, target, point.basis)
      _ = convert(inches, basis, point.basis) catch _ { fail cell.error(:too_fine) }
      if not seen.add((point_at, stage, cell.column)) { fail cell.error(:repeated_reading) }
      size = chart.sizes[sample.size]
      readings.push(Reading { size, sample: sample.label, point: point.name, stage, basis, inches })
    }
  }

  readings
}

// The label follows the last #, and a bare size is its sample 1. Trying the label first lets every
// heading of a form be read back, even if a size has a # of its own.
fn sample_of(sizes: Map<Text, Size>, heading: Str) -> Sample? {
  (before, after) = heading.cut_last('#')
  if after is some(written) and sizes.get(unicode.name_key(before)) is some(size) {
    label = unicode.trim(written)
    if not label.is_empty() { return Sample { size, label } }
  }

  Sample { size: try sizes.get(unicode.name_key(heading)), label: "1" }
}

fn basis_for(point: Point, cell: Cell) -> Basis fails GridError {
  basis = cell.basis()
  if (basis is :straight) != (point.basis is :straight) { fail cell.error(:wrong_basis) }
  basis
}

spec fn all_round(length: Length, basis: Basis) -> Int {
  if basis is :flat { 2 * Int(length) } else { Int(length) }
}

// Returns the length that a filled cell stands for, and the basis that it's on.
fn measurement(cell: Cell, row_basis: Basis, target: Target?, chart_basis: Basis) -> (Extent, Basis)
    fails GridError {
  require (row_basis is :straight) == (chart_basis is :straight)

  // A difference is exactly how far the garment is from its target, and needs one.
  claim if succeeds and difference_in(cell) returns some(difference) {
    target is some(wanted)
      and all_round(result.0, result.1)
        == all_round(wanted.length, chart_basis) + all_round(difference, row_basis)
  }

  claim if succeeds and difference_in(cell) returns none {
    cell.length() returns written and result.0 == written and result.1 == row_basis
  }

  difference = difference_in(cell) else return (cell.extent(), row_basis)
  wanted = target else fail cell.error(:no_target)
  (length, basis) = add_difference(wanted.length, chart_basis, difference, row_basis)
  (Extent.of(length) else fail cell.error(:bad_extent), basis)
}

// Returns none if the cell is a length of its own.
fn difference_in(cell: Cell) -> Length? fails GridError {
  if cell.key() == "ok" { return Length(0) }
  number = cell.length()
  if number == 0 or cell.text.starts_with("+") or cell.text.starts_with("-") {
    number
  } else {
    none
  }
}

// The sum is on the row's basis, unless the target is too fine a fraction to halve.
fn add_difference(
  target: Extent,
  chart_basis: Basis,
  difference: Length,
  row_basis: Basis,
) -> (Length, Basis) {
  match (chart_basis, row_basis) {
    (:flat, :full) => (target * 2 + difference, :full)
    (:full, :flat) if target % 2 == 0 => (target / 2 + difference, :flat)
    (:full, :flat) => (target + difference * 2, :full)
    else => (target + difference, row_basis)
  }
}
