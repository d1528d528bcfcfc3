// The sampling room's measurement sheet, and how its readings are matched with the chart.
import csv
import unicode
import ./chart { Basis, Chart, Name, Stage, Target, is_same_name, positions_of }
import ./length { Extent, Length, hyphen_hint, in_english_digits }

// One row of the sheet. `basis` is how it was measured, which needn't be how the chart gives it.
pub data Reading {
  size: Name,
  sample: Name,
  point: Name,
  stage: Stage,
  basis: Basis,
  inches: Extent,
}

pub Reading is csv.Csv

// A garment is known by its size and its label together, so each size may have its own sample 1.
pub data Sample { size: Size, label: Text }

// Two labels are the same if their keys are. Case doesn't count, nor whether a digit is Bengali or
// English, nor leading zeros if it's all digits.
pub fn label_key(label: Str) -> Text {
  key = in_english_digits(unicode.name_key(label))
  if key.bytes.all(byte => byte.is_digit()) { key.trim_start_chars("0") } else { key }
}

spec fn is_same_label(a: Str, b: Str) -> Bool { label_key(a) == label_key(b) }

// A reading on the chart's basis, with the target for its own stage, if the chart has one.
pub data Measure { sample: Sample, point: Size, stage: Stage, length: Length, target: Target? }

pub table Mismatch | message: Str {
  unknown_size     | "the chart has no such size"
  unknown_point    | "the chart has no such point"
  wrong_basis      | "a straight length can't be converted to or from a flat or full one"
  too_fine         | "it's too fine a fraction to halve exactly"
  repeated         | "it's on the sheet twice"
}

pub data BadReading { reading: Reading, mismatch: Mismatch }

pub BadReading is Shown {
  fn text(self) -> Text {
    row = @reading
    "{row.point} of {row.size} sample {row.sample}, {row.stage.name}: {@mismatch.message}"
  }
}

pub fn readings_from_csv(text: Str) -> List<Reading> fails csv.ParseError | csv.RecordError {
  csv.decode_with<Reading>(
    text,
    csv.Options { separator: ',' },
    skip_empty_rows: true,
    records: csv.RecordOptions { trim_cells: true },
  ) catch csv.RecordError(e) {
    fail quoting_bad_cell(e, text)
  }
}

// The error has none of the file's text, so the cell is looked up again.
fn quoting_bad_cell(take error: csv.RecordError, text: Str) -> csv.RecordError
    fails csv.ParseError {
  if error.column.trim() != "inches" { return error }
  var reader = csv.reader(text, ','), column: Size? = none
  while reader.line < error.line and reader.next() {
    if column is none { column = reader.row.find_where(cell => cell == error.column) }
  }

  if column is some(at) and reader.row.get(at) is some(cell) and hyphen_hint(cell) is some(hint) {
    error.hint = "'{cell.trim()}' {hint}"
  }

  error
}

// A full circumference is twice the flat width.
spec fn is_same_length(a: Length, a_basis: Basis, b: Length, b_basis: Basis) -> Bool {
  match (a_basis, b_basis) {
    (:flat, :full) => b == a + a
    (:full, :flat) => a == b + b
    else => a_basis == b_basis and a == b
  }
}

pub fn convert(length: Extent, from: Basis, to: Basis) -> Length fails Mismatch {
  claim if succeeds { result > 0 and is_same_length(length, from, result, to) }

  if from == to { return length }
  match (from, to) {
    (:flat, :full) => length * 2
    (:full, :flat) => if length % 2 == 0 { length / 2 } else { fail Mismatch.too_fine }
    else => fail Mismatch.wrong_basis
  }
}

// The measure is of the size, sample and point that the reading names. It's on that point's basis,
// and has no target but that of its own stage.
pub spec fn is_reconciled(chart: Chart, reading: Reading, measure: Measure) -> Bool {
  point = chart.points.get(measure.point) else return false
  size = measure.sample.size
  size_name = chart.sizes.get(size) else return false
  is_same_name(size_name, reading.size)
    and is_same_label(measure.sample.label, reading.sample)
    and is_same_name(point.name, reading.point)
    and measure.stage == reading.stage
    and is_same_length(reading.inches, reading.basis, measure.length, point.basis)
    and if reading.stage is :washed {
      measure.target == point.washed.get(size)
    } else {
      measure.target == point.unwashed.get(size)
    }
}

// However its label is spelled, a garment is one sample, with one measure at each point and stage.
pub spec fn has_no_doubles(measures: [Measure]) -> Bool {
  every at, a in measures {
    every earlier in 0..at {
      b = measures[earlier]
      (a.sample.label == b.sample.label) == is_same_label(a.sample.label, b.sample.label)
        and not (a.sample == b.sample and a.point == b.point and a.stage == b.stage)
    }
  }
}

// The chart has the reading's size and point, and the length can be put on that point's basis.
spec fn is_on_chart(chart: Chart, reading: Reading) -> Bool {
  any size in chart.sizes { is_same_name(size, reading.size) }
    and any point in chart.points { is_same_name(point.name, reading.point) }
    and every point in chart.points {
      if is_same_name(point.name, reading.point) {
        (point.basis is :straight) == (reading.basis is :straight)
          and if reading.basis is :full and point.basis is :flat { Int(reading.inches) % 2 == 0 }
      }
    }
}

spec fn is_repeat(a: Reading, b: Reading) -> Bool {
  is_same_name(a.size, b.size)
    and is_same_label(a.sample, b.sample)
    and is_same_name(a.point, b.point)
    and a.stage == b.stage
}

pub spec fn all_match_chart(chart: Chart, readings: [Reading]) -> Bool {
  every at, reading in readings {
    is_on_chart(chart, reading)
      and every earlier in 0..at { not is_repeat(readings[earlier], reading) }
  }
}

// Returns a measure for each reading, in the same order.
pub fn reconcile(chart: Chart, readings: [Reading]) -> List<Measure> fails BadReading {
  claim if succeeds {
    result.size == readings.size
      and every at, reading in readings { is_reconciled(chart, reading, result[at]) }
  }

  claim if succeeds { has_no_doubles(result) }
  claim if all_match_chart(chart, readings) { succeeds }

  var names = Names.new(chart), seen = Set<(Sample, Size, Stage)>(), measures = List<Measure>()
  for at, reading in readings {
    invariant names.is_of(chart) and measures.size == at and has_no_doubles(measures)
    invariant every done in 0..at { is_reconciled(chart, readings[done], measures[done]) }
    invariant every key in seen {
      any measure in measures { key == (measure.sample, measure.point, measure.stage) }
    }

    invariant every measure in measures {
      names.labels.get(label_key(measure.sample.label)) == measure.sample.label
        and seen.has((measure.sample, measure.point, measure.stage))
    }

    measure = to_measure(chart, edit names, reading) catch mismatch {
      fail BadReading { reading, mismatch }
    }

    if not seen.add((measure.sample, measure.point, measure.stage)) {
      fail BadReading { reading, mismatch: :repeated }
    }

    measures.push(measure)
  }

  measures
}

fn to_measure(chart: Chart, edit names: Names, reading: Reading) -> Measure {
  proved require names.is_of(chart)
  claim names.is_of(chart)
  claim if is_on_chart(chart, reading) { succeeds }
  claim if succeeds { is_reconciled(chart, reading, result) }
  claim if succeeds {
    names.labels.get(label_key(reading.sample)) == result.sample.label
  }

  claim every key, label in old names.labels { names.labels.get(key) == label }

  sample = names.sample(reading) else fail Mismatch.unknown_size
  point_at = names.points.get(unicode.name_key(reading.point)) else fail Mismatch.unknown_point
  point = chart.points[point_at]
  Measure {
    sample,
    point: point_at,
    stage: reading.stage,
    length: convert(reading.inches, reading.basis, point.basis),
    target: point.targets(reading.stage).get(sample.size),
  }
}

// Looks names up whatever their case. A label keeps the spelling that it had first.
type Names { sizes: Map<Text, Size>, points: Map<Text, Size>, labels: Map<Text, Text> = Map() }

spec fn Names.is_of(self, chart: Chart) -> Bool {
  every key, at in @sizes {
    at < chart.sizes.size and unicode.name_key(chart.sizes[at]) == key
  }
    and every key, at in @points {
      at < chart.points.size and unicode.name_key(chart.points[at].name) == key
    }
    and every size in chart.sizes { @sizes.has(unicode.name_key(size)) }
    and every point in chart.points { @points.has(unicode.name_key(point.name)) }
    and every key, label in @labels { label_key(label) == key }
}

fn Names.new(chart: Chart) -> Names {
  claim result.is_of(chart)

  Names {
    sizes: positions_of(chart.sizes),
    points: positions_of(chart.points.map(point => point.name)),
  }
}

fn Names.sample(edit self, reading: Reading) -> Sample? {
  size = try @sizes.get(unicode.name_key(reading.size))
  Sample { size, label: @labels.get_or_insert(label_key(reading.sample), reading.sample) }
}

pub fn Sample.name(self, chart: Chart) -> Text { "{chart.sizes[@size]} sample {@label}" }
