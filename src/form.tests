import ./chart { ChartSpec, PointSpec }
import ./fixtures { chart_of, chart_spec, chest, washed_chest, washed_only_chest }

fn rows_for(point: PointSpec) -> List<Text> {
  form(chart_of(point), 1).lines()[1..].map(line => Text(line))
}

expect rows_for(chest()) == ["Chest,unwashed,flat,,,,"]

test "a point has a washed row if it has washed targets or a shrinkage limit" {
  point = each(
    washed_chest(),
    PointSpec { ..washed_only_chest(), max_shrinkage_percent: none },
    PointSpec { ..chest(), max_shrinkage_percent: 0 },
  )
  expect rows_for(point) == ["Chest,unwashed,flat,,,,", "Chest,washed,flat,,,,"]
}

test "only the cells that need it are quoted" {
  points = [`Chest, 1" down`, "-1 from hem"].map(name => PointSpec { ..chest(), name })
  chart = Chart.new(ChartSpec { ..chart_spec(points), sizes: ["M", `32"`] })
  expect form(chart, 2).lines() == [
    `point,stage,basis,M #1,M #2,"32"" #1","32"" #2"`,
    `"Chest, 1"" down",unwashed,flat,,,,`,
    "-1 from hem,unwashed,flat,,,,",
  ]
}
