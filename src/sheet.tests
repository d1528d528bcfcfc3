import ./fixtures { chart_of, chest, inch, readings, washed_chest }

fn converted(length: Str, from: Basis, to: Basis) -> Text {
  "{convert(Extent(inch(length)), from, to)}"
}

expect converted("20 1/16", :flat, :full) == "40 1/8"
expect converted("40 1/8", :full, :flat) == "20 1/16"
expect converted("40 1/128", :full, :flat) == "20 1/256"
expect converted("40 1/256", :full, :flat) fails Mismatch.too_fine

test "a length on the chart's basis is left alone" {
  basis = each(Basis.all)
  expect converted("7 1/3", basis, basis) == "7 1/3"
}

test "a straight length is never doubled or halved" {
  other: Basis = each(:flat, :full)
  expect converted("28", :straight, other) fails Mismatch.wrong_basis
  expect converted("28", other, :straight) fails Mismatch.wrong_basis
}

test "a reading gets the target of its own stage, or none" {
  rows = readings(:unwashed, "L 21") + readings(:washed, "L 21")
  expect reconcile(chart_of(washed_chest()), rows).map(measure => measure.target?.length)
    == [inch("21"), inch("20 1/2")]
  expect reconcile(chart_of(chest()), rows)[1].target is none
}

const header = "size,sample,point,stage,basis,inches\n"

fn reconciled(rows: Str) -> List<Measure> {
  reconcile(chart_of(chest()), readings_from_csv(header + rows))
}

test "a sheet may have blank rows, spaces and names in any case" {
  measures = reconciled("M,a,Chest,unwashed,flat,20\n,,,,,\n\n m ,A,CHEST, washed,full,39 1/4\n")
  expect measures.map(measure => measure.sample) == List.filled(2, Sample { size: 1, label: "a" })
  expect measures.map(measure => "{measure.length}") == ["20", "19 5/8"]
}

test "a reading that doesn't fit the chart is refused" {
  expect reconciled("XS,1,Chest,washed,flat,20") fails BadReading { mismatch: :unknown_size, .. }
  expect reconciled("M,1,Hip,washed,flat,20") fails BadReading { mismatch: :unknown_point, .. }
  expect reconciled("M,1,Chest,washed,flat,20\nM,1,chest,washed,full,40") fails BadReading {
    mismatch: :repeated,
    ..,
  }
}

test "a length that's blank, zero or negative is refused with its line" {
  length = each("", "0", "-20", "twenty")
  expect reconciled("M,1,Chest,washed,flat,{length}") fails csv.RecordError { line: 2, .. }
}
