// The sampling room's measurement sheet, and how its readings are matched with the chart.
pub module

import csv
import unicode
import ./chart { Basis, Chart, Name, Stage, Target }
import ./length { Extent, Length }

// One row of the sheet. `basis` is how it was measured, which needn't be how the chart gives it.
pub data Reading {
  size: Name,
  sample: Name,
  point: Name,
  stage: Stage,
  basis: Basis,
  inches: Extent,
}

pub Reading is csv.Csv

// A garment is known by its size and its label together, so each size may have its own sample 1.
pub data Sample { size: Size, label: Text }

// A reading on the chart's basis, with the target for its own stage, if the chart has one.
pub data Measure { sample: Sample, point: Size, stage: Stage, length: Length, target: Target? }

pub table Mismatch | message: Str {
  unknown_size     | "the chart has no such size"
  unknown_point    | "the chart has no such point"
  wrong_basis      | "a straight length can't be converted to or from a flat or full one"
  too_fine         | "it's too fine a fraction to halve exactly"
  repeated         | "it's on the sheet twice"
}

pub data BadReading { reading: Reading, mismatch: Mismatch }

pub BadReading is Shown {
  fn text(self) -> Text {
    row = @reading
    "{row.point} of {row.size} sample {row.sample}, {row.stage.name}: {@mismatch.message}"
  }
}

pub fn readings_from_csv(text: Str) -> List<Reading> fails csv.ParseError | csv.RecordError {
  csv.decode_with<Reading>(
    text,
    csv.Options { separator: ',' },
    skip_empty_rows: true,
    records: csv.RecordOptions { trim_cells: true },
  )
}

// A full circumference is twice the flat width.
spec fn is_same_length(a: Length, a_basis: Basis, b: Length, b_basis: Basis) -> Bool {
  match (a_basis, b_basis) {
    (:flat, :full) => b == a + a
    (:full, :flat) => a == b + b
    else => a_basis == b_basis and a == b
  }
}

pub fn convert(length: Extent, from: Basis, to: Basis) -> Length fails Mismatch {
  claim if succeeds { result > 0 and is_same_length(length, from, result, to) }

  if from == to { return length }
  match (from, to) {
    (:flat, :full) => length * 2
    (:full, :flat) => if length % 2 == 0 { length / 2 } else { fail Mismatch.too_fine }
    else => fail Mismatch.wrong_basis
  }
}

// The measure is the reading, on its point's basis, and has no target but that of its own stage.
pub spec fn is_reconciled(chart: Chart, reading: Reading, measure: Measure) -> Bool {
  point = chart.points.get(measure.point) else return false
  size = measure.sample.size
  measure.stage == reading.stage
    and is_same_length(reading.inches, reading.basis, measure.length, point.basis)
    and if reading.stage is :washed {
      measure.target == point.washed.get(size)
    } else {
      measure.target == point.unwashed.get(size)
    }
}

// Returns a measure for each reading, in the same order.
pub fn reconcile(chart: Chart, readings: [Reading]) -> List<Measure> fails BadReading {
  claim if succeeds {
    result.size == readings.size
      and every at, reading in readings { is_reconciled(chart, reading, result[at]) }
  }

  var names = Names.new(chart), seen = Set<(Sample, Size, Stage)>(), measures = List<Measure>()
  for reading in readings {
    measure = to_measure(chart, edit names, reading) catch mismatch {
      fail BadReading { reading, mismatch }
    }

    if not seen.add((measure.sample, measure.point, measure.stage)) {
      fail BadReading { reading, mismatch: :repeated }
    }

    measures.push(measure)
  }

  measures
}

fn to_measure(chart: Chart, edit names: Names, reading: Reading) -> Measure {
  claim if succeeds { is_reconciled(chart, reading, result) }

  sample = names.sample(reading) else fail Mismatch.unknown_size
  point_at = names.points.get(unicode.name_key(reading.point)) else fail Mismatch.unknown_point
  point = chart.points[point_at]
  Measure {
    sample,
    point: point_at,
    stage: reading.stage,
    length: convert(reading.inches, reading.basis, point.basis),
    target: point.targets(reading.stage).get(sample.size),
  }
}

// Looks names up whatever their case. A label keeps the spelling that it had first.
type Names { sizes: Map<Text, Size>, points: Map<Text, Size>, labels: Map<Text, Text> = Map() }

fn Names.new(chart: Chart) -> Names {
  var names = Names { sizes: Map(), points: Map() }
  for at, size in chart.sizes { names.sizes[unicode.name_key(size)] = at }
  for at, point in chart.points { names.points[unicode.name_key(point.name)] = at }
  names
}

fn Names.sample(edit self, reading: Reading) -> Sample? {
  size = try @sizes.get(unicode.name_key(reading.size))
  Sample { size, label: @labels.get_or_insert(unicode.name_key(reading.sample), reading.sample) }
}

pub fn Sample.name(self, chart: Chart) -> Text { "{chart.sizes[@size]} sample {@label}" }
