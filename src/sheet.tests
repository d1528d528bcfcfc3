import ./fixtures { chart_of, chest, inch, readings, washed_chest }

fn converted(length: Str, from: Basis, to: Basis) -> Text {
  "{convert(Extent(inch(length)), from, to)}"
}

expect converted("20 1/16", :flat, :full) == "40 1/8"
expect converted("40 1/8", :full, :flat) == "20 1/16"
expect converted("40 1/128", :full, :flat) == "20 1/256"
expect converted("40 1/256", :full, :flat) fails Mismatch.too_fine

test "a length on the chart's basis is left alone" {
  basis = each(Basis.all)
  expect converted("7 1/3", basis, basis) == "7 1/3"
}

test "a straight length is never doubled or halved" {
  other: Basis = each(:flat, :full)
  expect converted("28", :straight, other) fails Mismatch.wrong_basis
  expect converted("28", other, :straight) fails Mismatch.wrong_basis
}

test "a reading gets the target of its own stage, or none" {
  rows = readings(:unwashed, "L 21") + readings(:washed, "L 21")
  expect reconcile(chart_of(washed_chest()), rows).map(measure => measure.target?.length)
    == [inch("21"), inch("20 1/2")]
  expect reconcile(chart_of(chest()), rows)[1].target is none
}

const header = "size,sample,point,stage,basis,inches\n"

fn reconciled(rows: Str) -> List<Measure> {
  reconcile(chart_of(chest()), readings_from_csv(header + rows))
}

test "a sheet may have blank rows, spaces and names in any case" {
  measures = reconciled("M,a,Chest,unwashed,flat,20\n,,,,,\n\n m ,A,CHEST, washed,full,39 1/4\n")
  expect measures.map(measure => measure.sample) == List.filled(2, Sample { size: 1, label: "a" })
  expect measures.map(measure => "{measure.length}") == ["20", "19 5/8"]
}

test "a reading that doesn't fit the chart is refused" {
  expect reconciled("XS,1,Chest,washed,flat,20") fails BadReading { mismatch: :unknown_size, .. }
  expect reconciled("M,1,Hip,washed,flat,20") fails BadReading { mismatch: :unknown_point, .. }
  expect reconciled("M,1,Chest,washed,flat,20\nM,1,chest,washed,full,40") fails BadReading {
    mismatch: :repeated,
    ..,
  }
}

test "a length that's blank, zero or negative is refused with its line" {
  length = each("", "0", "-20", "twenty")
  expect reconciled("M,1,Chest,washed,flat,{length}") fails csv.RecordError { line: 2, .. }
}

// Each list has the spellings of one label.
const spellings: List<List<Text>> = [
  ["0", "00", "০"],
  ["2", "02", "২", "০২", "0০2", " 02 "],
  ["20", "২০", "2০", "020"],
  ["1234567890123456789012", "০১২৩৪৫৬৭৮৯০১২৩৪৫৬৭৮৯০১২"],
  ["A2", "a২"],
  ["A02", "A০২"],
  ["2A"],
  ["02A", "০২a"],
  ["A"],
  ["0A"],
  ["0 2"],
  ["2.0"],
  ["+2"],
  ["#2"],
  ["२"],
  ["２"],
]

test "two labels are one garment just when they differ in case, Bengali digits or leading zeros" {
  (a, b) = (each(0..spellings.size), each(0..spellings.size))
  before = readings(:unwashed, "M 20")[0]
  for first in spellings[a] {
    for second in spellings[b] {
      rows = [Reading { ..before, sample: first }, Reading { ..before, sample: second }]
      if a == b {
        expect reconcile(chart_of(chest()), rows) fails BadReading { mismatch: :repeated, .. }
      }

      expect reconcile(chart_of(chest()), [rows[0], Reading { ..rows[1], stage: :washed }])
          .map(measure => measure.sample.label)
        == [first, if a == b { first } else { second }]
    }
  }
}
