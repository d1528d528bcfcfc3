// Builds the charts and readings that the tests share.
import ./chart { Chart, ChartSpec, Criteria, PointSpec, Stage, StageSpec }
import ./length { Change, Extent, Length, Margin }
import ./sheet { Measure, Reading, reconcile }

pub fn inch(written: Str) -> Length { Length.read(written) else panic("a test's length is valid") }

// `increases` are separated by commas.
pub fn stage_spec(base: Str, increases: Str, plus: Str = "1/2", minus: Str = "1/4") -> StageSpec {
  StageSpec {
    base: Extent(inch(base)),
    increases: increases.split(',').map(increase => Change(inch(increase))),
    plus: Margin(inch(plus)),
    minus: Margin(inch(minus)),
  }
}

// A flat chest of 19, 20, 21 and 22 before washing, +1/2 and -1/4.
pub fn chest() -> PointSpec {
  PointSpec { name: "Chest", basis: :flat, unwashed: stage_spec("20", "1") }
}

pub fn chart_spec(points: [PointSpec]) -> ChartSpec {
  ChartSpec {
    style: "Tee",
    sizes: ["S", "M", "L", "XL"],
    base_size: "M",
    criteria: Criteria {
      sewing_variation: Margin(inch("1/8")),
      step_tolerance: Margin(inch("1/2")),
      max_adjustment: Margin(inch("1 1/2")),
    },
    points: copy points,
  }
}

pub fn chart_of(point: PointSpec) -> Chart {
  Chart.new(chart_spec([point])) catch _ { panic("a test's chart is valid") }
}

// The same chest, and 18 1/2, 19 1/2, 20 1/2 and 21 1/2 after washing.
pub fn washed_chest() -> PointSpec { PointSpec { ..chest(), washed: stage_spec("19 1/2", "1") } }

// Flat chest readings, written as "S 19, M 20, M 20 1/8". Each size's samples are numbered from 1.
pub fn readings(stage: Stage, written: Str) -> List<Reading> {
  var counts = Map<Text, Int>(), rows = List<Reading>()
  if written.is_empty() { return rows }
  for entry in written.split(',') {
    (size, some(length)) = entry.trim().cut(' ') else panic("an entry has a size and a length")
    counts.increment(size)
    sample = "{counts[size]}"
    rows.push(Reading {
      size,
      sample,
      point: "Chest",
      stage,
      basis: :flat,
      inches: Extent(inch(length)),
    })
  }

  rows
}

pub fn measures_of(chart: Chart, unwashed: Str, washed: Str = "") -> List<Measure> {
  reconcile(chart, readings(:unwashed, unwashed) + readings(:washed, washed)) catch _ {
    panic("a test's readings are valid")
  }
}

// A chest of 18, 19, 20 and 21 after washing, with no unwashed targets, that may shrink by 6%.
pub fn washed_only_chest() -> PointSpec {
  PointSpec { name: "Chest", basis: :flat, washed: stage_spec("19", "1"), max_shrinkage_percent: 6 }
}
