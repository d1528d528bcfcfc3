// Writes an empty sheet grid for the room to fill in.
import csv
import ./chart { Chart, Point, Stage }
import ./coverage { is_complete, was_measured }
import ./sheet { Measure }

pub type SampleCount = Int where 1 <= it <= 99, "must be from 1 to 99"

// Has a column for each of `samples_per_size` samples of every size.
pub fn form(chart: Chart, samples_per_size: SampleCount) -> Text {
  var samples = List<Text>()
  for size in chart.sizes {
    for label in 1..=samples_per_size { samples.push("{size} #{label}") }
  }

  // A writer for people would change some names, which then wouldn't match the chart's.
  var writer = csv.Writer.for_programs(',', line_ending: :lf)
  headings: List<Text> = ["point", "stage", "basis"]
  writer.write_row(headings + samples)
  for point in chart.points {
    for stage in stages_to_measure(point) {
      first_cells: List<Text> = [point.name, stage.name, point.basis.name]
      writer.write_row(first_cells + List.filled(samples.size, Text("")))
    }
  }

  writer.take_text()
}

// Even a point with only washed targets is measured before washing, to tell how much it shrank.
fn stages_to_measure(point: Point) -> List<Stage> {
  needs_washing = point.has_targets(:washed) or point.max_shrinkage is not none
  if needs_washing { [:unwashed, :washed] } else { [:unwashed] }
}

// If each garment has a measurement on every row of the form, then none is missing.
pub proof fn filled_form_is_complete(chart: Chart, measures: [Measure]) {
  require not measures.is_empty()
  require every at, point in chart.points {
    every measure in measures {
      every stage in stages_to_measure(point) { was_measured(measures, measure.sample, at, stage) }
    }
  }

  claim is_complete(chart, measures)
}
