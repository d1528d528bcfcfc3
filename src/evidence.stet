// What one point's samples show, before any adjustment is chosen.
import ./adjustments { belong_together, find_pattern_errors }
import ./chart { Chart, Point }
import ./faults {
  Faults, all_in_order, all_steps_right, all_within_tolerance, find_faults, none_over_shrunk,
}
import ./pattern { PatternError }
import ./sheet { Measure }
import ./shrinkage { Shrinkage }
import ./wash { Share, is_unambiguous }

// `kept` is how much of a cut the wash should leave.
pub data Evidence {
  point: read Point,
  measures: List<Measure>,
  faults: Faults,
  pattern_errors: List<PatternError>,
  kept: Share,
}

// It has a fault of each kind just if the measures do.
pub spec fn Evidence.is_consistent(self) -> Bool {
  @faults.out_of_tolerance.is_empty() == all_within_tolerance(@measures)
    and @faults.reversals.is_empty() == all_in_order(@point, @measures)
    and @faults.wrong_steps.is_empty() == all_steps_right(@point, @measures)
    and @faults.over_shrunk.is_empty() == none_over_shrunk(@point, @measures)
}

internal fn Evidence.new(
  chart: Chart,
  point: Point,
  take measures: List<Measure>,
  shrinkage: Shrinkage,
) -> Evidence {
  proved require is_unambiguous(measures) and belong_together(chart, point, measures)

  Evidence {
    point,
    faults: find_faults(point, measures),
    pattern_errors: find_pattern_errors(chart, point, measures, shrinkage),
    kept: shrinkage.share_kept(point, chart.base_size),
    measures,
  }
}

// The measures that sewing and shrinkage are judged from. It isn't a forecast, since an error is
// taken out whole at both stages, though a cut would shrink.
pub fn Evidence.with_errors_out(self) -> List<Measure> {
  @measures.map(measure => @errors_out_of(measure))
}

pub fn Evidence.errors_out_of(self, measure: Measure) -> Measure {
  off = @pattern_errors.sum(error => error.at(measure.sample.size))
  Measure { ..measure, length: measure.length - off }
}
