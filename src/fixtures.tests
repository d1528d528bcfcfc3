// Builds the charts, readings and reports that the tests share.
import csv
import ./chart { Chart, ChartError, ChartSpec, Criteria, PointSpec, Stage, StageSpec }
import ./grid { CellProblem, GridError }
import ./judge { judge }
import ./length { Change, Extent, Length, Margin }
import ./report { report }
import ./sheet { Measure, Reading, reconcile }

pub fn inch(written: Str) -> Length { Length.read(written) else panic("a test's length is valid") }

// `increases` are separated by commas.
pub fn stage_spec(base: Str, increases: Str, plus: Str = "1/2", minus: Str = "1/4") -> StageSpec {
  StageSpec {
    base: Extent(inch(base)),
    increases: increases.split(',').map(increase => Change(inch(increase))),
    plus: Margin(inch(plus)),
    minus: Margin(inch(minus)),
  }
}

// A flat chest of 19, 20, 21 and 22 before washing, +1/2 and -1/4.
pub fn chest() -> PointSpec {
  PointSpec { name: "Chest", basis: :flat, unwashed: stage_spec("20", "1") }
}

pub fn chart_spec(points: [PointSpec]) -> ChartSpec {
  ChartSpec {
    style: "Tee",
    sizes: ["S", "M", "L", "XL"],
    base_size: "M",
    criteria: Criteria {
      sewing_variation: Margin(inch("1/8")),
      step_tolerance: Margin(inch("1/2")),
      max_adjustment: Margin(inch("1 1/2")),
    },
    points: copy points,
  }
}

// The same chart, with steps that have to be within 3/8.
pub fn tee(points: [PointSpec], max_adjustment: Str = "1") -> ChartSpec {
  var written = chart_spec(points)
  written.criteria.step_tolerance = Margin(inch("3/8"))
  written.criteria.max_adjustment = Margin(inch(max_adjustment))
  written
}

pub fn chart_of(point: PointSpec) -> Chart {
  Chart.new(chart_spec([point])) catch _ { panic("a test's chart is valid") }
}

// The same chest, with one tolerance either way.
pub fn chest_within(tolerance: Str, increase: Str = "1") -> PointSpec {
  PointSpec { ..chest(), unwashed: stage_spec("20", increase, tolerance, tolerance) }
}

// A flat chest that has only washed targets, with a tolerance of 1/2 either way.
pub fn after_wash(base: Str, increase: Str) -> PointSpec {
  PointSpec { name: "Chest", basis: :flat, washed: stage_spec(base, increase, "1/2", "1/2") }
}

// `chest`, and 18 1/2, 19 1/2, 20 1/2 and 21 1/2 after washing.
pub fn washed_chest() -> PointSpec { PointSpec { ..chest(), washed: stage_spec("19 1/2", "1") } }

// Flat chest readings, written as "S 19, M 20, M 20 1/8". Each size's samples are numbered from 1.
pub fn readings(stage: Stage, written: Str) -> List<Reading> {
  var counts = Map<Text, Int>(), rows = List<Reading>()
  if written.is_empty() { return rows }
  for entry in written.split(',') {
    (size, some(length)) = entry.trim().cut(' ') else panic("an entry has a size and a length")
    counts.increment(size)
    sample = "{counts[size]}"
    rows.push(Reading {
      size,
      sample,
      point: "Chest",
      stage,
      basis: :flat,
      inches: Extent(inch(length)),
    })
  }

  rows
}

pub fn measures_of(chart: Chart, unwashed: Str, washed: Str = "") -> List<Measure> {
  reconcile(chart, readings(:unwashed, unwashed) + readings(:washed, washed)) catch _ {
    panic("a test's readings are valid")
  }
}

// A chest of 18, 19, 20 and 21 after washing, with no unwashed targets, that may shrink by 6%.
pub fn washed_only_chest() -> PointSpec {
  PointSpec { name: "Chest", basis: :flat, washed: stage_spec("19", "1"), max_shrinkage_percent: 6 }
}

// Readings that are written as for `readings`, at this point and on its basis.
pub fn measured(point: PointSpec, unwashed: Str, washed: Str = "") -> List<Reading> {
  (readings(:unwashed, unwashed) + readings(:washed, washed)).map(row => Reading {
    ..row,
    point: point.name,
    basis: point.basis,
  })
}

pub fn report_on_rows(written: ChartSpec, rows: [Reading]) -> Text {
  chart = Chart.new(written)
  report(chart, judge(chart, rows))
}

// The report for a chart that has one point.
pub fn report_on(written: ChartSpec, unwashed: Str, washed: Str = "") -> Text {
  report_on_rows(written, measured(written.points[0], unwashed, washed))
}

// The line, heading and text of the cell that `read` refuses, and what's wrong with it.
pub fn refused_cell<T>(
  read: fn() -> T fails csv.ParseError | csv.RecordError | GridError | ChartError,
) -> (Text, CellProblem)? {
  _ = read() catch e {
    GridError(:bad_cell(cell, problem)) = e else return none
    return ("{cell.line} {cell.heading} {cell.text}", problem)
  }

  none
}
