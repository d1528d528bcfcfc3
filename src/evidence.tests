import ./fixtures { chart_of, measures_of, washed_chest }

test "a size's pattern error is taken out whole at both stages" {
  chart = chart_of(washed_chest())
  (point, measures) = (chart.points[0], measures_of(chart, "M 21, M 21, L 21", "M 20 1/2"))
  evidence = Evidence.new(chart, point, measures, Shrinkage.new(point, measures, Set()))
  expect evidence.with_errors_out().map(measure => "{measure.length}")
    == ["20", "20", "21", "19 1/2"]
}
