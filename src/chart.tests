import ./fixtures { chart_of, chart_spec, chest, inch, stage_spec }

fn graded(base: Str, increases: Str) -> Text {
  chart = Chart.new(chart_spec([PointSpec { ..chest(), unwashed: stage_spec(base, increases) }]))
  chart.points[0].unwashed.map(target => "{target.length}").join(", ")
}

expect graded("20", "1") == "19, 20, 21, 22"
expect graded("20", "3/4, 1, 1 1/3") == "19 1/4, 20, 21, 22 1/3"
expect graded("3", "0, -1/8, 0") == "3, 3, 2 7/8, 2 7/8"
expect graded("20", "1, 1") fails ChartError.wrong_increase_count("Chest", 3)
expect graded("1", "1") fails ChartError.impossible_target("Chest")
expect graded("9999", "1") fails ChartError.impossible_target("Chest")

test "a chart that's ambiguous or empty is refused" {
  valid = chart_spec([chest()])
  expect Chart.new(chart_spec([])) fails ChartError.no_points
  expect Chart.new(chart_spec([chest(), chest()])) fails ChartError.repeated_name("Chest")
  expect Chart.new(ChartSpec { ..valid, sizes: ["M", "m"] }) fails ChartError.repeated_name("m")
  expect Chart.new(ChartSpec { ..valid, sizes: [] }) fails ChartError.unknown_base_size("M")
  expect Chart.new(chart_spec([
    PointSpec { ..chest(), unwashed: none },
  ])) fails ChartError.no_targets("Chest")
}

test "a point's own criteria override the chart's" {
  own = PointSpec { ..chest(), sewing_variation: Margin(inch("1/16")), step_tolerance: Margin(0) }
  criteria = chart_of(own).points[0].criteria
  expect criteria.sewing_variation == inch("1/16") and criteria.step_tolerance == 0
  expect chart_of(chest()).points[0].criteria == chart_spec([]).criteria
}

const one_size_json = """
  \{"style": "Cap", "sizes": ["One"], "base_size": "one",
   "criteria": \{"sewing_variation": "1/8", "step_tolerance": 0, "max_adjustment": 1},
   "points": [\{"name": "Band", "basis": "full", "max_shrinkage_percent": 2.5,
     "washed": \{"base": 22.1, "increases": [], "plus": "1/4", "minus": "1/8"}}]}
  """

test "JSON gives lengths exactly, as numbers or as text" {
  band = Chart.from_json(one_size_json).points[0]
  expect band.washed.map(target => "{target.length} +{target.plus} -{target.minus}")
    == ["22 1/10 +1/4 -1/8"]
  expect band.max_shrinkage == 2.5
  expect not band.has_targets(:unwashed)
}

test "a misspelled field or a negative tolerance is refused" {
  expect Chart.from_json(one_size_json.replace("max_shrinkage", "max_shrink")) fails json.Error {
    ..,
  }

  expect Chart.from_json(one_size_json.replace("1/4", "-1/4")) fails json.Error {
    path: "points[0].washed.plus",
    ..,
  }
}

fn with_unit(unit: Str) -> Text {
  one_size_json.replace(`"max_adjustment"`, `"adjustment_unit": ` + unit + `, "max_adjustment"`)
}

test "an adjustment unit may be given, or left out" {
  expect Chart.from_json(with_unit(each(`"1/8"`, "0.125"))).points[0].criteria.adjustment_unit
    == Extent(inch("1/8"))
  expect Chart.from_json(one_size_json).points[0].criteria.adjustment_unit is none
  expect Chart.from_json(with_unit("null")) == Chart.from_json(one_size_json)
}

test "an adjustment unit that isn't a length above 0 is refused" {
  unit = each("0", `"0"`, `"-1/8"`, `""`, `"fine"`, `"1/17"`, "true", "[1]")
  expect Chart.from_json(with_unit(unit)) fails json.Error { path: "criteria.adjustment_unit", .. }
}
