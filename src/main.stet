// samples CHART SHEET
// samples CHART --form N
//
// Judges a measurement sheet against a size chart and prints the report, or prints an empty sheet.
import cli
import io
import samples {
  Chart, Judgment, SampleCount, chart_from_grid, form, judge, readings_from_sheet, report,
}
import system

// Judges sewn samples against a size chart. Exits with 0 for approve, 1 for correct or remake, and
// 2 if the input is refused.
data Options {
  chart: cli.File,     // the buyer's size chart, in JSON, or a grid if its name ends in .csv
  sheet: cli.File?,    // the samples' measurements, in CSV
  form: SampleCount?,  // print an empty sheet for N samples of each size, and exit with 0
} where (sheet is none) != (form is none), "give either a SHEET or --form N"

Options is cli.Cli { chart as "CHART", sheet as "SHEET", form as "--form N" }

data Refusal { message: Text }

fn read_text(file: cli.File) -> Text {
  io.read_text(file.path()) catch e { fail Refusal { message: "{e}" } }
}

fn read_chart(file: cli.File) -> Chart {
  if file.text().lower_ascii().ends_with(".csv") {
    text = read_text(file)
    return chart_from_grid(text) catch e { fail Refusal { message: "{file}: {e}" } }
  }

  source = io.read(file.path()) catch e { fail Refusal { message: "{e}" } }
  Chart.from_json(source) catch e { fail Refusal { message: "{file}: {e}" } }
}

fn judge_sheet(chart: Chart, file: cli.File) -> Judgment {
  text = read_text(file)
  judge(chart, readings_from_sheet(chart, text)) catch e { fail Refusal { message: "{file}: {e}" } }
}

fn report_error(exit_code: u8, message: Str) -> u8 {
  io.report(exit_code, "samples: {system.unquoted_line(message)}")
}

// Returns `exit_code` if all of the text was written.
fn print_whole(name: Str, text: Str, exit_code: u8) -> u8 {
  io.write_stdout(text) catch e { return report_error(3, "the {name} is incomplete: {e}") }
  exit_code
}

fn main() -> u8 {
  options = cli.read<Options>("samples") catch e { return cli.report(e) }
  chart = read_chart(options.chart) catch e { return report_error(2, e.message) }
  if options.form is some(count) { return print_whole("form", form(chart, count), 0) }

  sheet = options.sheet else panic("there's a sheet unless there's a form")
  judgment = judge_sheet(chart, sheet) catch e { return report_error(2, e.message) }
  print_whole("report", report(chart, judgment), if judgment.verdict is :approve { 0 } else { 1 })
}
