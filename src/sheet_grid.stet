// Reads a sheet that has a row for each point and stage, and a column for each garment.
import csv
import unicode
import ./chart { Basis, Chart, Point, Stage }
import ./grid { Cell, GridError, positions_of, read_grid, read_rows }
import ./sheet { Reading, Sample, convert, readings_from_csv }

// Reads either kind of sheet. It's a grid if none of its headings is `inches`.
pub fn readings_from_sheet(chart: Chart, text: Str) -> List<Reading>
    fails csv.ParseError | csv.RecordError | GridError {
  has_inches = read_rows(text, most: 1)
    .any(headings => headings.cells.any(heading => unicode.name_key(heading) == "inches"))
  if has_inches { readings_from_csv(text) } else { readings_from_grid(chart, text) }
}

// `judge` would also refuse a reading that doesn't suit the chart, but couldn't say where it is.
fn readings_from_grid(chart: Chart, text: Str) -> List<Reading> fails csv.ParseError | GridError {
  sizes = positions_of(chart.sizes)
  points = positions_of(chart.points.map(point => point.name))
  grid = read_grid(read_rows(text), heading => {
    sample_of(sizes, heading).map(sample => (sample.size, unicode.name_key(sample.label)))
  })

  var readings = List<Reading>(), seen = Set<(Size, Stage, Int)>()
  for row in grid.rows {
    point_cell = grid.cell(row, :point)
    point_at = points.get(point_cell.key()) else fail point_cell.error(:unknown_point)
    point = chart.points[point_at]
    stage = grid.cell(row, :stage).stage()
    basis = basis_for(point, grid.cell(row, :basis))
    for cell in grid.own_cells(row) {
      sample = sample_of(sizes, cell.heading) else panic("the heading has been read before")
      reading = Reading {
        size: chart.sizes[sample.size],
        sample: sample.label,
        point: point.name,
        stage,
        basis,
        inches: cell.extent(),
      }

      _ = convert(reading.inches, reading.basis, point.basis) catch _ { fail cell.error(:too_fine) }
      if not seen.add((point_at, stage, cell.column)) { fail cell.error(:repeated_reading) }
      readings.push(reading)
    }
  }

  readings
}

// The label follows the last #, and a bare size is its sample 1. Trying the label first lets every
// heading of a form be read back, even if a size has a # of its own.
fn sample_of(sizes: Map<Text, Size>, heading: Str) -> Sample? {
  (before, after) = heading.cut_last('#')
  if after is some(written) and sizes.get(unicode.name_key(before)) is some(size) {
    label = unicode.trim(written)
    if not label.is_empty() { return Sample { size, label } }
  }

  Sample { size: try sizes.get(unicode.name_key(heading)), label: "1" }
}

fn basis_for(point: Point, cell: Cell) -> Basis fails GridError {
  basis = cell.basis()
  if (basis is :straight) != (point.basis is :straight) { fail cell.error(:wrong_basis) }
  basis
}
