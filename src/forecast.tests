import ./adjustments { adjustments_for, find_pattern_errors }
import ./fixtures { chart_of, measures_of, washed_chest }
import ./wash { share_kept }

test "a forecast moves both stages of a size by its adjustment" {
  chart = chart_of(washed_chest())
  (point, measures) = (chart.points[0], measures_of(chart, "M 21, M 21, L 21", "M 20 1/2"))
  kept = share_kept(point, chart.base_size, measures, Set())
  errors = find_pattern_errors(chart, point, measures, Set())
  adjustments = adjustments_for(chart, point, errors, kept)
  expect forecast(point, measures, errors, adjustments, kept).measures
      .map(measure => "{measure.length}")
    == ["20", "20", "21", "19 1/2"]
}
