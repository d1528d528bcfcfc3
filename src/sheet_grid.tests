import ./chart { ChartSpec, PointSpec }
import ./fixtures {
  chart_of, chart_spec, chest, refused_cell, stage_spec, washed_chest, washed_only_chest,
}
import ./grid { CellProblem }

fn summary(readings: [Reading]) -> Text {
  readings
    .map(each => "{each.size}:{each.sample} {each.stage.name} {each.basis.name} {each.inches}")
    .join(", ")
}

fn read(text: Str) -> Text { summary(readings_from_sheet(chart_of(washed_chest()), text)) }

fn refusal(text: Str) -> (Text, CellProblem)? { refused_cell(() => read(text)) }

const headings = "point,stage,basis,S,M #1,m # B\n"

test "each filled cell is a reading, row by row and left to right" {
  expect read(headings + "Chest,washed,full,,39 3/4,\nChest,unwashed,flat,19 1/4,,20")
    == "M:1 washed full 39 3/4, S:1 unwashed flat 19 1/4, M:B unwashed flat 20"
}

test "capitals, spaces, empty rows, notes and padding are ignored" {
  text = "\u{feff},,\r\n\r\n\" Point\",Note,m#2 ,,BASIS,Stage,,\r\n,a note alone\r\n"
    + "CHEST\u{a0}, \"one, two\" ,\u{a0}20 ,,Flat, Washed,,,, \r\n,,,,\r\n"
  expect read(text) == "M:2 washed flat 20"
}

test "a length may end in an inch mark" {
  written = each(`"19 1/2"""`, `19 1/2"`, `19.5 "`, `১৯½"`)
  expect read(headings + "Chest,washed,flat,{written},20")
    == "S:1 washed flat 19 1/2, M:1 washed flat 20"
}

test "a sheet with an inches heading has a row for each reading" {
  expect read("point,stage,basis,size,sample, inches\nChest,washed,flat,M,A,20")
    == "M:A washed flat 20"
  expect read("point,stage,basis,M,Inches\nChest,washed,flat,20,") fails csv.RecordError { .. }
  expect read(
    "size,sample,point,stage,basis,inches\nM,A,Chest,washed,flat,20\""
  ) fails csv.ParseError { .. }
}

test "the label follows the last #, and a size may look like another heading" {
  chart = Chart.new(ChartSpec { ..chart_spec([chest()]), sizes: ["#4", "M", "M #2", "Note"] })
  text = "point,stage,basis,#4,#4 #2,M #2,M #2 #1,note\nChest,washed,flat,1,2,3,4,5"
  expect readings_from_sheet(chart, text).map(each => "{each.size}:{each.sample}")
    == ["#4:1", "#4:2", "M:2", "M #2:1", "Note:1"]
}

test "a heading that's unknown, repeated or missing is refused, even over an empty column" {
  unknown = each("XS", "XS #1", "M #", "M 2", "#1", "plus")
  expect refusal("point,stage,basis,M,{unknown}") == ("1  {unknown}", :unknown_heading)
  for repeated in ["M", "m #1", "M #01", "M #১", "S #a", "Stage", "POINT", "note"] {
    expect refusal("point,stage,basis,note,M,S #A,{repeated}")
      == ("1  {repeated}", :repeated_heading)
  }

  expect refusal("\nstage,point,basis,M") == ("2  stage", :point_not_first)
  expect refusal(",point,stage,basis,M") == ("1  ", :point_not_first)
  expect read("point,basis,M") fails GridError.missing_heading("stage")
  expect read("point,stage,M") fails GridError.missing_heading("basis")
  expect read(",,\n") fails GridError.missing_heading("point")
}

test "a filled cell with no heading is refused" {
  expect refusal(headings + "Chest,washed,flat,19,20,20,,21") == ("2  21", :stray)
  expect refusal("point,stage,basis,,M\nChest,washed,flat,19,20") == ("2  19", :stray)
}

test "a row needs a point, a stage and a basis, even if it has no readings" {
  readings = each("", ",19")
  expect refusal(headings + "Hip,washed,flat{readings}") == ("2 point Hip", :unknown_point)
  expect refusal(headings + ",washed,flat{readings}") == ("2 point ", :unknown_point)
  expect refusal(headings + "Chest,dried,flat{readings}") == ("2 stage dried", :bad_stage)
  expect refusal(headings + "Chest,washed,{readings}") == ("2 basis ", :bad_basis)
  expect refusal(headings + "Chest,washed,straight{readings}") == ("2 basis straight", :wrong_basis)
}

test "a bad length is refused with its line, and its heading as written" {
  above = headings + "\n\"Chest\n\",washed,flat,19\nChest,unwashed,full,,,"
  for written in ["x", "211/2", "1/17", `20""`, "10001"] {
    expect refusal(above + written) == ("5 m # B {written}", :bad_length)
  }

  expect refusal(above + "40 1/256") == ("5 m # B 40 1/256", :too_fine)
}

test "rows may share a point and a stage, but not a measurement" {
  first = headings + "Chest,washed,flat,19\n"
  expect read(first + "Chest,washed,full,,40") == "S:1 washed flat 19, M:1 washed full 40"
  expect refusal(first + "chest,washed,full,38") == ("3 S 38", :repeated_reading)
}

test "a signed cell is the difference from its own size's and stage's target" {
  expect read(headings + "Chest,unwashed,flat,-1/4,+1 1/8,-.5\"\nChest,washed,flat,+¼,- 1-1/2")
    == "S:1 unwashed flat 18 3/4, M:1 unwashed flat 21 1/8, M:B unwashed flat 19 1/2, "
      + "S:1 washed flat 18 3/4, M:1 washed flat 18"
}

test "zero and ok are on target" {
  written = each("ok", "OK", "0", "0.00", "-0", "+0", `0"`, "০")
  expect read(headings + "Chest,washed,full,{written}") == "S:1 washed full 37"
}

expect read(headings + "Chest,washed,flat,1/4") == "S:1 washed flat 1/4"

fn off_from(base: Str, chart_basis: Basis, row_basis: Basis, written: Str) -> Text {
  chart = chart_of(PointSpec { ..chest(), basis: chart_basis, unwashed: stage_spec(base, "1") })
  summary(readings_from_sheet(chart, headings + "Chest,unwashed,{row_basis.name},,{written}"))
}

expect off_from("20", :flat, :full, "-1/2") == "M:1 unwashed full 39 1/2"
expect off_from("40", :full, :flat, "-1/2") == "M:1 unwashed flat 19 1/2"
expect off_from("40 1/256", :full, :flat, "+1/2") == "M:1 unwashed full 41 1/256"
expect off_from("28", :straight, :straight, "+1/3") == "M:1 unwashed straight 28 1/3"

test "a difference is refused where its stage has no target" {
  (point, stage) = each((chest(), "washed"), (washed_only_chest(), "unwashed"))
  written = each("ok", "0", "+1/4", "-1/4")
  text = headings + "Chest,{stage},flat,19,{written}"
  expect readings_from_sheet(chart_of(point), text) fails GridError.bad_cell(
    Cell { line: 2, heading: "M #1", .. },
    :no_target,
  )
}

test "a difference has to be a number, and to leave a length that can be kept" {
  row = headings + "Chest,unwashed,full,"
  for written in ["-", "+", "+-1", "++1", "+ok", `ok"`, "okay"] {
    expect refusal(row + written) == ("2 S {written}", :bad_length)
  }

  for written in ["-38", "-39", "+9999"] {
    expect refusal(row + written) == ("2 S {written}", :bad_extent)
  }

  expect refusal(row + "+1/256") == ("2 S +1/256", :too_fine)
}
