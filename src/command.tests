// Runs the command on a simulated machine, for the tests that check a whole job word for word.
import server/scenarios { CommandResult, run_command }
import ./main

// The chart is saved as both chart.csv and chart.json, and the sheet as sheet.csv.
pub fn run_job(chart: Str, sheet: Str, arguments: Str, expected: CommandResult) {
  files = [("chart.csv", chart), ("chart.json", chart), ("sheet.csv", sheet)]
  scenarios.run(main.main, autostart: false, files: files.map(x => (x.0, x.1.bytes)), () => {
    expect run_command(arguments) == expected
  })
}

pub fn expect_report(chart: Str, sheet: Str, exit_code: u8, stdout: Str) {
  run_job(chart, sheet, "chart.csv sheet.csv", CommandResult { exit_code, stdout })
}

pub fn expect_refusal(chart: Str, sheet: Str, message: Str) {
  refused = CommandResult { exit_code: 2, stderr: "samples: {message}\n" }
  run_job(chart, sheet, "chart.csv sheet.csv", refused)
}

// Settings for a chart grid to begin with. It still needs a `max_adjustment`.
pub const tee_settings = """
  style,Tee
  sizes,S,M,L
  base_size,M
  sewing_variation,1/8
  step_tolerance,3/8

  """
