import ./answers { is_garment }
import ./chart { PointSpec }
import ./fixtures { chart_of, chest, measures_of, stage_spec, washed_chest }
import ./jobs { each_job, judged }
import ./plain { Sewn, as_measured }

// Lists each fault by its kind and its sizes.
fn faults(point: PointSpec, unwashed: Str, washed: Str = "") -> Text {
  chart = chart_of(point)
  found = find_faults(chart.points[0], measures_of(chart, unwashed, washed))
  out = found.out_of_tolerance.map(measure => "out {chart.sizes[measure.sample.size]}")
  reversed = found.reversals.map(pair => "reversed {pair.sizes(chart.sizes)}")
  steps = found.wrong_steps.map(pair => "step {pair.sizes(chart.sizes)}")
  shrunk = found.over_shrunk.map(wash => "shrunk {chart.sizes[wash.sample.size]}")
  (out + reversed + steps + shrunk).join(", ")
}

fn SizePair.sizes(self, names: [Text]) -> Text {
  "{names[@smaller.sample.size]}-{names[@larger.sample.size]}"
}

fn graded_by(increases: Str) -> PointSpec {
  PointSpec { ..chest(), unwashed: stage_spec("20", increases) }
}

test "plus and minus tolerances are separate, and include their limits" {
  expect faults(chest(), "M 20 1/2, M 19 3/4") == ""
  expect faults(chest(), "M 20.5001") == "out M"
  expect faults(chest(), "M 19 191/256") == "out M"
}

test "a washed measure is held to the washed target alone" {
  expect faults(washed_chest(), "M 20", "M 19 1/2") == ""
  expect faults(washed_chest(), "M 20", "M 20 1/4") == "out M"
  expect faults(chest(), "M 20", "M 12") == ""
}

test "a larger size that measures smaller fails, though both are within tolerance" {
  expect faults(graded_by("1/4"), "M 20 1/4, L 20 1/8") == "reversed M-L"
  expect faults(graded_by("1/4"), "L 20 1/8, M 20, M 20 1/4, L 20 1/4") == "reversed M-L"
  expect faults(graded_by("1/4"), "M 20 1/4, L 20 1/4") == ""
}

test "a reversal is found between sizes that aren't neighbors" {
  expect faults(graded_by("1/8"), "S 20 1/8, XL 20") == "reversed S-XL"
  expect faults(graded_by("0, 1/8, 0"), "S 20 1/4, M 20, L 20 1/8") == "reversed S-L"
}

test "each size that a larger one measures smaller than is listed" {
  expect faults(graded_by("1/8"), "S 20 1/8, M 20 1/4, L 20") == "reversed S-L, reversed M-L"
}

test "a point that shouldn't grow can't be reversed" {
  expect faults(graded_by(each("0", "-1/8")), "M 20 1/8, L 20") == ""
}

test "sizes are put in order at each stage, with or without targets" {
  expect faults(chest(), "M 20, L 21", "M 19, L 19 1/2") == ""
  expect faults(chest(), "M 20, L 21", "M 19, L 18 7/8") == "reversed M-L"
  washed_only = PointSpec { ..washed_chest(), unwashed: none }
  expect faults(washed_only, "M 22, L 21", "M 19 1/2, L 20 1/2") == "reversed M-L"
}

test "a step is checked against the nearest smaller size that was measured" {
  expect faults(chest(), "S 18 3/4, M 20 1/4") == ""
  expect faults(chest(), "S 18 3/4, M 20 3/8") == "step S-M"
  expect faults(chest(), "S 19, S 19 1/2, XL 21 7/8") == "step S-XL"
  expect faults(chest(), "S 18 3/4, M 20, L 21 1/2") == ""
}

test "shrinking past the limit is a fault, even within both tolerances" {
  limited = PointSpec { ..washed_chest(), max_shrinkage_percent: 3 }
  expect faults(limited, "M 20 1/4, L 21", "M 19 1/2, L 20 1/2") == "shrunk M"
}

fn Measure.is_of(self, sewn: Sewn) -> Bool {
  is_garment(@sample, sewn.garment) and @stage == sewn.stage
}

fn names_all(listed: [SizePair], faulty: [(Sewn, Sewn)]) -> Bool {
  listed.all(pair => faulty.any(((a, b)) => pair.smaller.is_of(a) and pair.larger.is_of(b)))
    and faulty.all(((a, b)) => {
      listed.any(pair => pair.smaller.is_of(a)) and listed.any(pair => pair.larger.is_of(b))
    })
}

test "just the samples that are reversed or out of step are listed so" (seed: u64) {
  job = each_job(seed)
  for at, finding in judged(job).findings {
    point = job.points[at]
    expect names_all(finding.faults.reversals, plain.reversals(point, as_measured(point)))
    expect names_all(finding.faults.wrong_steps, plain.wrong_steps(point, as_measured(point)))
  }
}
