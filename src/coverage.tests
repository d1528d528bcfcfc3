import ./chart { PointSpec }
import ./fixtures { chart_spec, chest, readings, washed_chest }
import ./jobs { each_job, judged }
import ./plain
import ./sheet { Reading, reconcile }

fn check_rows(points: [PointSpec], rows: [Reading]) {
  chart = Chart.new(chart_spec(points))
  check_complete(chart, reconcile(chart, rows))
}

fn check_chest(point: PointSpec, unwashed: Str, washed: Str) {
  check_rows([point], readings(:unwashed, unwashed) + readings(:washed, washed))
}

expect check_chest(chest(), "", "") fails Gap.empty_sheet
expect check_chest(washed_chest(), "M 20", "") fails Gap.unmeasured_stage("Chest", :washed)
expect check_chest(washed_chest(), "", "M 20") fails Gap.unmeasured_stage("Chest", :unwashed)

test "only some sizes need be sampled, and only some samples washed" {
  check_chest(washed_chest(), "S 19, L 21", "L 20 1/2")
}

test "a reading at the wrong stage doesn't stand in for a missing one" {
  expect check_chest(chest(), "S 19", "M 20") fails Gap.missing_reading(
    "M sample 1",
    "Chest",
    :unwashed,
  )
  expect check_chest(
    PointSpec { ..washed_chest(), unwashed: none },
    "S 19",
    "M 20",
  ) fails Gap.missing_reading("S sample 1", "Chest", :washed)
}

test "a shrinkage limit needs one garment measured twice" {
  limited = PointSpec { ..washed_chest(), max_shrinkage_percent: 3 }
  expect check_chest(limited, "S 19", "M 20") fails Gap.unmeasured_shrinkage("Chest")
  check_chest(limited, "S 19, M 20", "M 20")
}

test "leaving any one reading out of a full sheet is noticed" {
  points = [washed_chest(), PointSpec { ..washed_chest(), name: "Hem" }]
  chests = readings(:unwashed, "S 19, M 20, M 20") + readings(:washed, "S 19, M 20, M 20")
  var rows = chests + chests.map(row => Reading { ..row, point: "Hem" })
  check_rows(points, rows)

  dropped = rows.remove(each(0..12))
  sample = "{dropped.size} sample {dropped.sample}"
  expect check_rows(points, rows) fails Gap.missing_reading(sample, dropped.point, dropped.stage)
}

test "a sheet with rows left out is refused just when the model needs them" (
  seed: u64,
  dropped: List<(u8, u8)>,
) {
  var job = each_job(seed)
  for (point_at, row_at) in dropped.first_items(3) {
    edit rows = job.points[Int(point_at) % job.points.size].rows
    if not rows.is_empty() { rows.remove(Int(row_at) % rows.size) }
  }

  if plain.is_complete(job) {
    expect (judged(job).verdict is :approve) == job.points.all(plain.passes)
  } else {
    expect judged(job) fails Gap(_)
  }
}
