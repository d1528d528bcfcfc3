// Judges sewn samples against a size chart. This is all that the command and other projects use.
pub module

import csv
import ./src/adjustments
import ./src/causes
import ./src/chart as charts
import ./src/chart_grid
import ./src/coverage
import ./src/faults
import ./src/form as forms
import ./src/grid
import ./src/judge as judging
import ./src/length
import ./src/pattern
import ./src/report as reporting
import ./src/sheet
import ./src/sheet_grid
import ./src/wash

// Refuses readings that don't match the chart, or that leave a measurement out.
pub fn judge(chart: Chart, readings: [Reading]) -> Judgment fails BadReading | Gap {
  judging.judge(chart, readings)
}

// The text that the command prints. `judgment` has to have been made with this chart.
pub fn report(chart: Chart, judgment: Judgment) -> Text { reporting.report(chart, judgment) }

// Reads a chart that's a grid of points by sizes, in CSV.
pub fn chart_from_grid(text: Str) -> Chart fails csv.ParseError | GridError | ChartError {
  chart_grid.chart_from_grid(text)
}

// The columns are size, sample, point, stage, basis and inches.
pub fn readings_from_csv(text: Str) -> List<Reading> fails csv.ParseError | csv.RecordError {
  sheet.readings_from_csv(text)
}

// Reads a grid of points by garments, or what `readings_from_csv` does if a heading is `inches`.
pub fn readings_from_sheet(chart: Chart, text: Str) -> List<Reading>
    fails csv.ParseError | csv.RecordError | GridError {
  sheet_grid.readings_from_sheet(chart, text)
}

// An empty sheet grid in CSV, with a column for each of that many samples of every size.
pub fn form(chart: Chart, samples_per_size: SampleCount) -> Text {
  forms.form(chart, samples_per_size)
}

pub type SampleCount = forms.SampleCount

// Returns none if that many inches would have to be rounded, or is beyond 10,000.
pub fn inches(numerator: Int, denominator: Int = 1) -> Length? {
  length.inches(numerator, denominator)
}

// `Int(length)` counts these.
pub const ticks_per_inch = length.ticks_per_inch

// Lengths. `inches(41, 2)` or `Length.read("20 1/2")` makes one, and `Extent.of` and the like check
// its range.
pub type Length = length.Length
pub type Extent = length.Extent
pub type Margin = length.Margin
pub type Change = length.Change
pub type Fraction = length.Fraction

// A chart, which `Chart.new` makes from a ChartSpec, and `Chart.from_json` from JSON.
pub type Chart = charts.Chart
pub type ChartSpec = charts.ChartSpec
pub type PointSpec = charts.PointSpec
pub type StageSpec = charts.StageSpec
pub type Criteria = charts.Criteria
pub type Point = charts.Point
pub type Target = charts.Target
pub type Stage = charts.Stage
pub type Basis = charts.Basis
pub type Name = charts.Name
pub type Percent = charts.Percent
pub type ShrinkageLimit = charts.ShrinkageLimit
pub type Several = charts.Several
pub type ChartError = charts.ChartError

// Readings, and why they may be refused.
pub type Reading = sheet.Reading
pub type BadReading = sheet.BadReading
pub type Mismatch = sheet.Mismatch
pub type Gap = coverage.Gap

// Why a grid may be refused.
pub type GridError = grid.GridError
pub type Cell = grid.Cell
pub type CellProblem = grid.CellProblem

// A judgment, and its faults.
pub type Judgment = judging.Judgment
pub type Verdict = judging.Verdict
pub type Finding = judging.Finding
pub type Reason = judging.Reason
pub type Measure = sheet.Measure
pub type Sample = sheet.Sample
pub type Faults = faults.Faults
pub type SizePair = faults.SizePair
pub type Wash = wash.Wash

// Causes and adjustments.
pub type PatternError = pattern.PatternError
pub type SharedError = pattern.SharedError
pub type GradeError = pattern.GradeError
pub type StepError = pattern.StepError
pub type SizeError = pattern.SizeError
pub type BaseError = pattern.BaseError
pub type AssumedError = pattern.AssumedError
pub type Blame = causes.Blame
pub type Cause = causes.Cause
pub type Adjustment = adjustments.Adjustment
pub type Withheld = judging.Withheld
pub type Share = wash.Share
