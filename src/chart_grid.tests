import ./fixtures { chart_spec, chest, inch, refused_cell, stage_spec, washed_chest }
import ./grid { CellProblem }

const settings = """
  style,Tee
  sizes,S,M,L,XL
  base_size,M
  sewing_variation,1/8
  step_tolerance,1/2
  max_adjustment,1 1/2

  """

// These are lines 7, 8 and 9.
const headings =
  "point,stage,basis,plus,minus,S,M,L,XL,max_shrinkage_percent,sewing_variation,Step_Tolerance\n"

const unwashed = "Chest,unwashed,flat,1/2,1/4,19,20,21,22"
const washed = "\nChest,washed,flat,1/2,-1/4,18.5,19 1/2,20½,21 1/2\""
const whole = settings + headings + unwashed + washed

fn is_read_as(text: Str, written: ChartSpec) -> Bool { chart_from_grid(text) == Chart.new(written) }

fn refusal(text: Str) -> (Text, CellProblem)? { refused_cell(() => chart_from_grid(text)) }

expect is_read_as(whole, chart_spec([washed_chest()]))

test "points are in the order of their first rows, and spelled as they are there" {
  hem = PointSpec { name: "Hem", basis: :full, unwashed: stage_spec("3", "0, -1/8, 1", "0", "0") }
  text = settings
    + headings
    + washed
    + "\nHem,unwashed,full,0,0,3,3,2 7/8,3 7/8\n"
    + unwashed.lower_ascii()
  expect is_read_as(text, chart_spec([washed_chest(), hem]))
}

test "the counts have their defaults unless they're given" {
  var written = chart_spec([washed_chest()])
  expect is_read_as("min_sizes,\nmin_samples\n" + whole, written)
  (written.criteria.min_sizes, written.criteria.min_samples) = (4, 5)
  expect is_read_as("MIN_SAMPLES, 5 ,,\nmin_sizes,4\n" + whole, written)
}

test "an adjustment unit is a length above 0, or is left out" {
  var written = chart_spec([washed_chest()])
  expect is_read_as("adjustment_unit,\n" + whole, written)
  written.criteria.adjustment_unit = Extent(inch("1/8"))
  expect is_read_as("adjustment_unit,1/8\n" + whole, written)
  for unit in ["0", "-1/8"] {
    expect refusal("adjustment_unit,{unit}\n" + whole) == ("1  {unit}", :bad_extent)
  }

  expect refusal("adjustment_unit,fine\n" + whole) == ("1  fine", :bad_length)
}

test "an optional column may be filled on either of a point's rows, or both" {
  own = PointSpec {
    ..washed_chest(),
    max_shrinkage_percent: 2.5,
    sewing_variation: Margin(inch("1/16")),
    step_tolerance: Margin(0),
  }

  (first, second) =
    each((",2.5,1/16,0", ""), (",,1/16", ",2.5,,0"), (",2.5,1/16,0", ",2.50,.0625,0\""))
  expect is_read_as(settings + headings + unwashed + first + washed + second, chart_spec([own]))
}

test "rows that disagree, or repeat a stage, are refused" {
  above = settings + headings + unwashed + ",4,1/8,1/4"
  expect refusal(above + washed + ",5") == ("9 max_shrinkage_percent 5", :disagrees)
  expect refusal(above + washed + ",,0") == ("9 sewing_variation 0", :disagrees)
  expect refusal(above + washed + ",,,1/8") == ("9 Step_Tolerance 1/8", :disagrees)
  expect refusal(above + washed.replace("flat", "full")) == ("9 basis full", :disagrees)
  expect refusal(whole + washed.upper_ascii()) == ("10 stage WASHED", :repeated_row)
  expect refusal(whole + "\n" + unwashed) == ("10 stage unwashed", :repeated_row)
}

test "a bad cell is refused with its line and its heading" {
  expect refusal(whole.replace(",20,", ",,")) == ("8 M ", :bad_length)
  expect refusal(whole.replace(",22", "")) == ("8 XL ", :bad_length)
  expect refusal(whole.replace(",20,", ",ok,")) == ("8 M ok", :bad_length)
  expect refusal(whole.replace(",20,", ",0,")) == ("8 M 0", :bad_extent)
  expect refusal(whole.replace(",19,", ",-1,")) == ("8 S -1", :bad_extent)
  expect refusal(whole.replace("1/2,1/4", "-1/2,1/4")) == ("8 plus -1/2", :bad_margin)
  expect refusal(whole.replace("1/2,1/4", "1/2,")) == ("8 minus ", :bad_length)
  expect refusal(whole.replace("Chest,washed", ",washed")) == ("9 point ", :blank)
  expect refusal(whole + ",,,,x") == ("9  x", :stray)
  for percent in ["101", "-1", "4.125", "4%", `4"`] {
    expect refusal(whole + ",{percent}") == ("9 max_shrinkage_percent {percent}", :bad_percent)
  }
}

test "a setting that's unknown, repeated or badly filled in is refused" {
  expect refusal("season,Fall\n" + whole) == ("1  season", :unknown_setting)
  expect refusal(",Fall\n" + whole) == ("1  Fall", :stray)
  expect refusal("Style,Tee\n" + whole) == ("2  style", :repeated_setting)
  expect refusal(whole.replace("Tee", "Tee,,red")) == ("1  red", :stray)
  expect refusal(whole.replace("sizes,S,M", "sizes,S,,M")) == ("2  ", :blank)
  expect refusal(whole.replace("sizes,S,M", "sizes,S,M,m")) == ("2  m", :repeated_size)
  expect refusal(whole.replace("base_size,M", "base_size,38")) == ("3  38", :unknown_size)
  expect refusal(whole.replace("1/8", "-1/8")) == ("4  -1/8", :bad_margin)
  for count in ["1", "2.5", "two"] {
    expect refusal("min_sizes,{count}\n" + whole) == ("1  {count}", :bad_count)
  }
}

test "each setting without a default is needed" {
  line = each(settings.lines())
  name = line.cut(',').0
  expect chart_from_grid(whole.replace(line, each("", name))) fails GridError.missing_setting(
    missing
  ) and missing == name
}

test "a heading that's unknown, repeated or missing is refused" {
  expect refusal(whole.replace("XL,max", "XL,2XL,max")) == ("7  2XL", :unknown_heading)
  expect refusal(whole.replace("XL,max", "XL,xl,max")) == ("7  xl", :repeated_heading)
  expect chart_from_grid(settings + headings.replace(",plus", "")) fails GridError.missing_heading(
    "plus"
  )
  expect chart_from_grid(settings + headings.replace(",minus", "")) fails GridError.missing_heading(
    "minus"
  )
  expect chart_from_grid(settings + headings.replace(",XL", "")) fails GridError.missing_heading(
    "XL"
  )
  expect chart_from_grid(settings) fails GridError.missing_heading("point")
  expect chart_from_grid(settings + headings) fails ChartError.no_points
}
