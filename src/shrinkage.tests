import ./chart { PointSpec }
import ./fixtures { chart_of, chest, measures_of }

fn sample(label: Str) -> Sample { Sample { size: 1, label } }

// Five of M measure 20, and all but the last are washed. The third is past another point's limit.
fn shrinkage_at(written: PointSpec, washed: Str) -> Shrinkage {
  chart = chart_of(written)
  measures = measures_of(chart, "M 20, M 20, M 20, M 20, M 20", washed)
  Shrinkage.new(chart.points[0], measures, Set.of([sample("3")]))
}

// The labels of the samples that set the median, show the pattern and show their sewing.
fn counted(shrinkage: Shrinkage) -> List<Text> {
  labels: List<Text> = ["1", "2", "3", "4", "5"]
  [
    shrinkage.good.map(wash => wash.sample.label).join(" "),
    labels.filter(label => shrinkage.shows_pattern(sample(label))).join(" "),
    labels.filter(label => shrinkage.shows_sewing(sample(label))).join(" "),
  ]
}

test "at a point with no limit, bad fabric that shrank like the others shows only its sewing" {
  expect counted(shrinkage_at(chest(), "M 19, M 19, M 19, M 18")) == ["1 2 4", "1 2", "1 2 3"]
}

test "a point with a limit goes by that alone, and a wash that's past it counts for nothing" {
  limited = PointSpec { ..chest(), max_shrinkage_percent: 5 }
  expect counted(shrinkage_at(limited, "M 19, M 19, M 19, M 18 15/16"))
    == ["1 2 3", "1 2 3", "1 2 3"]
}
