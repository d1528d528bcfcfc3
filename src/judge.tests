import ./chart { PointSpec }
import ./fixtures {
  chart_of, chart_spec, chest, readings, stage_spec, washed_chest, washed_only_chest,
}

// Gives the verdict, its reason, each size's change and any other causes.
fn judged(point: PointSpec, unwashed: Str, washed: Str = "") -> Text {
  judgment = judge(chart_of(point), readings(:unwashed, unwashed) + readings(:washed, washed))
  finding = judgment.findings[0]
  changes = finding.adjustments.map(adjustment => adjustment.change.signed()).join(" ")
  causes = finding.other_causes.map(blame => " {blame.cause.name}").join("")
  "{judgment.verdict.name} {finding.reason.name} [{changes}]{causes}"
}

test "samples that meet the chart are approved" {
  expect judged(washed_chest(), "S 19, M 20 1/2, L 21", "M 20") == "approve no_faults [0 0 0 0]"
}

test "a shared error inside the tolerances is only advice" {
  high = "S 19 3/8, M 20 3/8, L 21 3/8"
  expect judged(chest(), high) == "approve no_faults [-3/8 -3/8 -3/8 -3/8]"

  // Here the extra is what brings the washed sample to its target.
  expect judged(washed_chest(), high, "M 19 1/2") == "approve no_faults [0 0 0 0]"
}

test "advice is held to the largest adjustment allowed too" {
  loose = PointSpec { ..chest(), unwashed: stage_spec("20", "1", "2", "2") }
  expect judged(loose, "M 18 1/2, M 18 1/2") == "approve no_faults [+1 1/2 +1 1/2 +1 1/2 +1 1/2]"
  expect judged(loose, "M 18 3/8, M 18 3/8") == "approve no_faults [0 0 0 0]"
}

test "a pattern error is corrected, up to the largest adjustment allowed" {
  expect judged(chest(), "S 17 1/2, M 18 1/2, L 19 1/2")
    == "correct adjustable [+1 1/2 +1 1/2 +1 1/2 +1 1/2]"
  expect judged(chest(), "S 21, M 22, L 23") == "remake too_far_off [-2 -2 -2 -2]"
}

test "steps that are wrong are corrected, though every size is within tolerance" {
  loose = PointSpec { ..chest(), unwashed: stage_spec("20", "1", "2", "2") }
  expect judged(loose, "S 18 1/4, M 20, L 21 3/4, XL 23 1/2")
    == "correct adjustable [+3/4 0 -3/4 -1 1/2]"
}

test "a wrong grade is corrected, though good sewing makes its steps uneven" {
  // Every increase is 1/2 too large, and each sample is 1/8 from that pattern.
  expect judged(chest(), "S 18 5/8, M 19 7/8, L 21 5/8, XL 22 7/8")
    == "correct adjustable [+1/2 0 -1/2 -1]"
}

test "bad sewing on top of a pattern error means a remake, with both causes" {
  expect judged(chest(), "S 20, M 21, L 22, XL 22")
    == "remake not_in_pattern [-1 -1 -1 -1] uneven_sewing"
}

test "a reversed range is remade, even if its pattern explains it" {
  close = PointSpec { ..chest(), unwashed: stage_spec("20", "1/8", "1/2", "1/2") }
  expect judged(close, "S 20 1/8, M 20, L 19 7/8, XL 19 3/4")
    == "remake reversed [-1/4 0 +1/4 +1/2]"
}

test "shrinkage is remade, and the pattern left alone" {
  expect judged(washed_chest(), "S 19, M 20, L 21", "M 19")
    == "remake not_in_pattern [0 0 0 0] shrinkage"
  expect judged(washed_only_chest(), "M 21", "M 19") == "remake over_shrunk [0 0 0 0] shrinkage"
}

test "a correction that would spoil the washed measure isn't offered as a cure" {
  expect judged(washed_chest(), "S 20, M 21, L 22", "M 20 1/2")
    == "correct adjustable [-1 -1 -1 -1]"
  expect judged(washed_chest(), "S 20, M 21, L 22", "M 19 1/2")
    == "remake not_in_pattern [-1 -1 -1 -1] shrinkage"
}

test "a cut that leaves the washed garment exactly on its limit is offered" {
  // 18 3/4 and 18 3/64 are in the same proportion as 20 and the limit of 19 1/4.
  expect judged(washed_chest(), "M 18 3/4, M 18 3/4", "M 18 3/64").starts_with("correct adjustable")
  expect judged(washed_chest(), "M 18 3/4, M 18 3/4", "M 18.0468")
    .starts_with("remake not_in_pattern")
}

test "if no garment was measured twice, a cut shrinks as the chart expects" {
  // 39/40 of the cut is left, and L has to come to 20 1/4.
  unwashed = "S 18, M 19, XL 21"
  expect judged(washed_chest(), unwashed, "L 19.275") == "correct adjustable [+1 +1 +1 +1]"
  expect judged(washed_chest(), unwashed, "L 19.2749").starts_with("remake not_in_pattern")
}

test "a fault that comes only from the cut's own shrinkage is put down to the wash" {
  no_less = PointSpec { ..chest(), washed: stage_spec("19 1/2", "1", "1/2", "0") }
  expect judged(no_less, "M 19, M 19", "M 18 1/2")
    == "remake not_in_pattern [+1 +1 +1 +1] shrinkage"
}

test "the cloth that a cut adds or takes away shrinks too" {
  dyed = PointSpec { ..chest(), washed: stage_spec("18", "1") }

  // Sewn at 20, this would wash to under 17 2/3, where the least allowed is 17 3/4.
  expect judged(dyed, "M 18 1/2, M 18 1/2", "M 16 5/16")
    == "remake not_in_pattern [+1 1/2 +1 1/2 +1 1/2 +1 1/2] shrinkage"

  // And this to over 17 3/4.
  expect judged(dyed, "M 21 1/2, M 21 1/2", "M 19 1/8")
    == "correct adjustable [-1 1/2 -1 1/2 -1 1/2 -1 1/2]"
}

// These have only washed targets, of 19 for M and 19 1/8 for L.
fn judged_close(unwashed: Str, washed: Str) -> Text {
  close = PointSpec { name: "Chest", basis: :flat, washed: stage_spec("19", "1/8", "3/8", "1/2") }
  judged(close, unwashed, washed)
}

test "a cut that would leave a larger size smaller before washing isn't offered as a cure" {
  // L has to lose 7/8 after washing. That takes a cut of 147/160, which leaves it under 20 1/8.
  expect judged_close("M 20 1/8, M 20 1/8, L 21, L 21", "M 19 1/8, M 19 1/8, L 20, L 20")
    .starts_with("remake not_in_pattern [0 0 -7/8 0]")
}

test "a cut may leave two sizes the same before washing" {
  washed = "M 19 1/8, M 19 1/8, L 20, L 20"
  expect judged_close("M 20 13/160, M 20 13/160, L 21, L 21", washed)
    == "correct adjustable [0 0 -7/8 0]"
}

test "a cut that keeps the sizes in order before washing is offered, though the change wouldn't" {
  // The fabric grows, so the cut is only 133/160, which leaves L over 18 5/32.
  expect judged_close("M 18 5/32, M 18 5/32, L 19, L 19", "M 19 1/8, M 19 1/8, L 20, L 20")
    == "correct adjustable [0 0 -7/8 0]"
}

test "the verdict is that of the worst point" {
  sheets = ["S 19, M 20, L 21", "S 20, M 21, L 22", "S 19, M 21, L 21"]
  (chest_at, hem_at) = (each(0..3), each(0..3))
  chart = Chart.new(chart_spec([chest(), PointSpec { ..chest(), name: "Hem" }]))
  hems = readings(:unwashed, sheets[hem_at]).map(row => Reading { ..row, point: "Hem" })
  judgment = judge(chart, hems + readings(:unwashed, sheets[chest_at]))
  expect judgment.verdict == Verdict.all[max(chest_at, hem_at)]
}

expect judged(washed_chest(), "M 20") fails Gap.unmeasured_stage("Chest", :washed)
