// samples CHART SHEET
//
// Judges a measurement sheet against a size chart, and prints the report.
import cli
import io
import samples { Chart, Judgment, judge, readings_from_csv, report }
import system

// Judges sewn samples against a size chart. Exits with 0 for approve, 1 for correct or remake, and
// 2 if the input is refused.
data Options {
  chart: cli.File,  // the buyer's size chart, in JSON
  sheet: cli.File,  // the samples' measurements, in CSV
}

Options is cli.Cli { chart as "CHART", sheet as "SHEET" }

data Refusal { message: Text }

fn read_chart(file: cli.File) -> Chart {
  source = io.read(file.path()) catch e { fail Refusal { message: "{e}" } }
  Chart.from_json(source) catch e { fail Refusal { message: "{file}: {e}" } }
}

fn judge_sheet(chart: Chart, file: cli.File) -> Judgment {
  text = io.read_text(file.path()) catch e { fail Refusal { message: "{e}" } }
  judge(chart, readings_from_csv(text)) catch e { fail Refusal { message: "{file}: {e}" } }
}

fn report_error(exit_code: u8, message: Str) -> u8 {
  io.report(exit_code, "samples: {system.unquoted_line(message)}")
}

fn main() -> u8 {
  options = cli.read<Options>("samples") catch e { return cli.report(e) }
  chart = read_chart(options.chart) catch e { return report_error(2, e.message) }
  judgment = judge_sheet(chart, options.sheet) catch e { return report_error(2, e.message) }
  io.write_stdout(report(chart, judgment)) catch e {
    return report_error(3, "the report is incomplete: {e}")
  }

  if judgment.verdict is :approve { 0 } else { 1 }
}
