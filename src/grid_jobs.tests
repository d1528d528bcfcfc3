// Writes the generated jobs out as grids, in the many ways that people may, and reads them back.
import csv
import random
import unicode
import ./chart { Basis, Chart, ChartSpec, PointSpec, Stage }
import ./chart_grid { chart_from_grid }
import ./fixtures { chart_spec, chest, inch }
import ./form { SampleCount, form }
import ./jobs { Job, JobPoint, Row, each_job, size_names }
import ./judge { judge }
import ./report { report }
import ./sheet { readings_from_csv }
import ./sheet_grid { readings_from_sheet }

type Cells = List<List<Text>>

const note = "see photo, \"left\"\nside"

fn as_csv(cells: Cells) -> Text {
  var writer = csv.Writer.for_programs(',')
  for row in cells { writer.write_row(row) }
  writer.take_text()
}

fn eighths(count: Int) -> Text { "{inch("1/8") * count}" }

// Adds a note column, and shuffles all the columns but the first.
fn scrambled(edit rng: random.Rng, cells: Cells) -> Cells {
  var order = List.filled_by(cells[0].size + 1, at => at)
  rng.shuffle(edit order[1..])
  List.filled_by(cells.size, line => order.map(at => {
    Text(cells[line].get(at) else if line == 0 { "Note" } else { note })
  }))
}

fn chart_cells(edit rng: random.Rng, job: Job) -> Cells {
  sizes = copy size_names[..job.size_count]
  var settings: Cells = [
    ["style", "Tee"],
    [Text("Sizes")] + sizes,
    ["base_size", size_names[job.base_size].lower_ascii()],
    ["sewing_variation", eighths(job.points[0].sewing_variation)],
    ["step_tolerance", eighths(job.points[0].step_tolerance)],
    ["max_adjustment", eighths(job.max_adjustment) + `"`],
    ["min_sizes", "{job.min_sizes}"],
    ["min_samples", "{job.min_samples}"],
  ]
  if job.unit_sixteenths is some(count) {
    settings.push(["adjustment_unit", "{inch("1/16") * count}"])
  }

  rng.shuffle(edit settings)

  names = "point,stage,basis,plus,minus,max_shrinkage_percent,sewing_variation,step_tolerance"
  var first_rows: Cells = [names.split(',').map(name => Text(name)) + sizes], second_rows = Cells()
  for at, point in job.points {
    var stages = Stage.all.filter(stage => point.grade(stage) is not none)
    rng.shuffle(edit stages)
    limit_row = rng.below(stages.size)
    for nth, stage in stages {
      grade = point.grade(stage) else panic("it has targets then")
      has_limits = nth == limit_row or rng.chance(0.5)
      var row: List<Text> = [
        job.chart().points[at].name,
        stage.name,
        point.basis.name,
        eighths(grade.plus),
        eighths(if rng.chance(0.5) { grade.minus } else { -grade.minus }),
        if has_limits and point.max_shrinkage is some(most) { "{most}" } else { "" },
        if has_limits { eighths(point.sewing_variation) } else { "" },
        if has_limits { eighths(point.step_tolerance) } else { "" },
      ]
      row += List.filled_by(job.size_count, size => eighths(point.intended(stage, size)))
      if nth == 0 { first_rows.push(row) } else { second_rows.push(row) }
    }
  }

  settings + scrambled(edit rng, first_rows + second_rows)
}

// Writes eighths on the point's basis as inches on the row's.
fn on_basis(point: JobPoint, basis: Basis, count: Int) -> Text {
  match (point.basis, basis) {
    (:flat, :full) => "{inch("1/4") * count}"
    (:full, :flat) => "{inch("1/16") * count}"
    else => eighths(count)
  }
}

fn sheet_cell(edit rng: random.Rng, point: JobPoint, row: Row) -> Text {
  target = point.target(row.stage, row.size)
  if target is some(wanted) and rng.chance(0.6) {
    off = row.eighths - wanted
    if off == 0 and rng.chance(0.5) { return "Ok" }
    return (if off > 0 { "+" } else { "" }) + on_basis(point, row.basis, off)
  }

  on_basis(point, row.basis, row.eighths) + if rng.chance(0.2) { `"` } else { "" }
}

// The same sheet as a grid, and with a row for each reading.
data Sheets { grid: Cells, long: Cells }

fn sheets(edit rng: random.Rng, job: Job) -> Sheets {
  var garments = Set.of(job.points[0].rows.map(row => (row.size, row.garment))).keys()
  garments.push((0, 99))  // This column stays empty.
  rng.shuffle(edit garments)
  var lines = List<(Int, Stage, Basis)>()
  for at, point in job.points {
    for row in point.rows { _ = lines.push_unique((at, row.stage, row.basis)) }
  }

  rng.shuffle(edit lines)
  var grid: Cells = [["point", "stage", "basis"]]
  grid[0] += garments.map(((size, label)) => {
    if label == 1 { size_names[size] } else { "{size_names[size]} #{label}" }
  })

  var long: Cells = [["point", "stage", "basis", "size", "sample", "inches"]]
  for (at, stage, basis) in lines {
    point = job.points[at]
    start: List<Text> = [job.chart().points[at].name, stage.name, basis.name]
    var cells = start.map(cell => cell.upper_ascii())
    for (size, label) in garments {
      found =
        point.rows.first_where(row => (row.garment, row.stage, row.basis) == (label, stage, basis))
      cells.push(if found is some(row) { sheet_cell(edit rng, point, row) } else { " " })
      if found is some(row) {
        long.push(start + [size_names[size], "{label}", on_basis(point, basis, row.eighths)])
      }
    }

    grid.push(cells)
  }

  Sheets { grid, long }
}

test "grids get the report of the same chart and readings written the long way" (seed: u64) {
  var rng = random.new(seed)
  job = each_job(seed).with_and_without_unit()
  written = sheets(edit rng, job)
  chart = chart_from_grid(as_csv(chart_cells(edit rng, job)))
  readings = readings_from_sheet(chart, as_csv(written.grid))
  long_readings = readings_from_csv(as_csv(written.long))
  expect chart == job.chart() and readings == long_readings
  expect report(chart, judge(chart, readings))
    == report(job.chart(), judge(job.chart(), long_readings))
}

test "emptying a sheet's cell takes away its reading, and no other" (seed: u64) {
  var rng = random.new(seed)
  job = each_job(seed)
  Sheets { grid, long } = sheets(edit rng, job)
  var filled = List<(Int, Int)>()
  for line in 1..grid.size {
    for at in 3..grid[line].size {
      if not grid[line][at].is_blank() { filled.push((line, at)) }
    }
  }

  nth = rng.below(filled.size)
  var expected = readings_from_csv(as_csv(long))
  _ = expected.remove(nth)
  emptied = with_cell(grid, filled[nth].0, filled[nth].1, "")
  expect readings_from_sheet(job.chart(), as_csv(emptied)) == expected
}

fn with_cell(take cells: Cells, line: Int, at: Int, text: Str) -> Cells {
  cells[line].grow_to(at + 1, "")
  cells[line][at] = text
  cells
}

test "a mark in any cell but a note is refused, or changes what's read" (
  seed: u64,
  in_chart: Bool,
) {
  var rng = random.new(seed)
  job = each_job(seed).with_and_without_unit()
  cells = if in_chart {
    chart_cells(edit rng, job)
  } else {
    scrambled(edit rng, sheets(edit rng, job).grid)
  }

  for _ in 0..10 {
    line = rng.below(cells.size)
    at = rng.below(cells[line].size + 2)
    marked = as_csv(with_cell(cells, line, at, "?"))
    is_ignored = if in_chart {
      (chart_from_grid(marked) == job.chart()) catch _ { false }
    } else {
      (readings_from_sheet(job.chart(), marked)
          == readings_from_sheet(job.chart(), as_csv(cells))) catch _ {
        false
      }
    }

    expect is_ignored == (cells[line].get(at) == note)
  }
}

// Fills in every sample's cell, and expects each to be judged as its own size's.
fn expect_form_is_judged(chart: Chart, count: SampleCount) {
  var cells = csv.rows(form(chart, count), ',')
  for edit row in cells[1..] {
    for at in 3..row.size { row[at] = "20" }
  }

  measures = judge(chart, readings_from_sheet(chart, as_csv(cells))).measures
  per_row = chart.sizes.size * count
  expect measures.size == (cells.size - 1) * per_row
  for at, measure in measures {
    expect measure.sample.size == at % per_row / count
      and measure.sample.label == "{at % count + 1}"
  }
}

test "a form that's filled in is judged" (seed: u64) {
  expect_form_is_judged(each_job(seed).chart(), SampleCount(1 + Int(seed % 3)))
}

const odd_names: List<Text> = [
  "M #1",
  "M#",
  "#",
  " L ",
  "Note",
  "inches",
  "point",
  `32"`,
  `"a", b`,
  "a\r\nb",
  "\r",
  "\u{feff}S",
  "=1",
]

test "a form reads back, whatever the sizes and points are called" (drawn: List<Text>) {
  var names: List<Text> = ["M"]
  for name in drawn + odd_names {
    key = unicode.name_key(name)
    if not key.is_empty() and names.all(other => unicode.name_key(other) != key) {
      names.push(name)
    }
  }

  points = names.map(name => PointSpec { ..chest(), name })
  expect_form_is_judged(
    Chart.new(ChartSpec { ..chart_spec(points), sizes: names.map(name => name) }),
    2,
  )
}
