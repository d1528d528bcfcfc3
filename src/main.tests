// These tests run the real main on a simulated machine.
import server/scenarios { CommandResult, run_command, write_file }

const chart_json: Str = embed "../example/chart.json"
const sheet_csv: Str = embed "../example/sheet.csv"

fn with_example(scene: fn()) {
  scenarios.run(main, autostart: false, files: [("chart", chart_json), ("sheet", sheet_csv)], scene)
}

fn run_with(file: Str, contents: Str) -> CommandResult {
  write_file(file, contents)
  run_command("chart sheet")
}

fn refused(message: Str) -> CommandResult {
  CommandResult { exit_code: 2, stderr: "samples: {message}\n" }
}

test "only approval exits with 0" with scenarios {
  with_example(() => {
    correct = run_command("chart sheet")
    expect correct.exit_code == 1 and correct.stdout.starts_with("Polo P-204: CORRECT\n")
    approve = run_with("chart", chart_json.replace(`"minus": "1/4"`, `"minus": "1/2"`))
    expect approve.exit_code == 0 and approve.stdout.starts_with("Polo P-204: APPROVE\n")
    remake = run_with("sheet", sheet_csv.replace("28 3/4", "28"))
    expect remake.exit_code == 1 and remake.stdout.starts_with("Polo P-204: REMAKE\n")
  })
}

test "an adjustment unit of 0 is refused by name" with scenarios {
  with_example(() => {
    chart = chart_json.replace(`"max_adjustment"`, `"adjustment_unit": "0", "max_adjustment"`)
    answer = run_with("chart", chart)
    expect answer.exit_code == 2 and answer.stdout.is_empty()
    expect answer.stderr.contains("adjustment_unit")
  })
}

test "a sheet saved by a spreadsheet is read the same" with scenarios {
  with_example(() => {
    plain = run_command("chart sheet")
    expect run_with("sheet", "\u{feff}" + sheet_csv.replace("\n", "\r\n")) == plain
  })
}

test "a sheet may be a grid" with scenarios {
  grid = """
    point,stage,basis,S,M,L
    Chest,unwashed,flat,19,20,21 1/16
    Chest,washed,flat,,19 1/2
    Body length,unwashed,straight,27 1/4,28 1/8,28 3/4
    Body length,washed,straight,,27 1/4
    """
  with_example(() => {
    plain = run_command("chart sheet")
    expect run_with("sheet", grid) == plain
    expect run_with("sheet", grid.replace("28 1/8", ""))
      == refused("sheet: M sample 1 has no unwashed Body length")
    expect run_with("sheet", grid.replace("straight,,", "flat,,")) == refused(
      "sheet: line 5 (Body length), under basis: 'flat' can't be converted to the "
        + "chart's basis, as just one of them is straight"
    )
  })
}

test "a chart is a grid if its name ends in .csv" with scenarios {
  grid = """
    style,Polo P-204
    sizes,S,M,L,XL
    base_size,M
    sewing_variation,1/8
    step_tolerance,3/8
    max_adjustment,1
    point,stage,basis,plus,minus,S,M,L,XL,max_shrinkage_percent
    Chest,unwashed,flat,1/2,1/4,19 1/2,20 1/2,21 1/2,23,4
    Chest,washed,flat,1/2,1/4,19,20,21,22 1/2
    Body length,unwashed,straight,1/2,3/8,27 1/4,28,28 3/4,29 1/2,5
    """
  with_example(() => {
    name = each("chart.csv", "CHART.CSV")
    write_file(name, grid)
    expect run_command("{name} sheet") == run_command("chart sheet")
    expect run_command("{name} --form 2") == run_command("chart --form 2")
    expect run_with("chart", grid).exit_code == 2

    write_file(name, grid.replace("base_size,M", "Base_Size,38"))
    expect run_command("{name} sheet")
      == refused("{name}: line 3 (Base_Size), cell 2: '38' isn't one of the sizes")
  })
}

test "a refusal says which file is wrong, and how" with scenarios {
  with_example(() => {
    expect run_command("chart x") == refused(`"x": no such file or folder`)
    expect run_with("sheet", sheet_csv.replace("L,1,Chest", "XXL,1,Chest"))
      == refused("sheet: Chest of XXL sample 1, unwashed: the chart has no such size")
    expect run_with("sheet", sheet_csv.replace("L,1,Chest", "L,2,Chest"))
      == refused("sheet: L sample 1 has no unwashed Chest")
    expect run_with("chart", chart_json.replace(`"base_size": "M"`, `"base_size": "38"`))
      == refused("chart: the base size 38 isn't one of the sizes")
  })
}

test "--form prints an empty sheet" with scenarios {
  expected = """
    point,stage,basis,S #1,M #1,L #1,XL #1
    Chest,unwashed,flat,,,,
    Chest,washed,flat,,,,
    Body length,unwashed,straight,,,,
    Body length,washed,straight,,,,

    """
  with_example(() => {
    expect run_command("chart --form 1") == CommandResult { exit_code: 0, stdout: expected }
    expect run_command("chart --form 99").stdout.lines()[0].ends_with(",XL #98,XL #99")
  })
}

test "--form takes from 1 to 99 samples, and no sheet" with scenarios {
  with_example(() => {
    for arguments in ["chart", "chart sheet --form 1"] {
      expect run_command(arguments) == refused("give either a SHEET or --form N (see --help)")
    }

    for count in [0, 100, -1] {
      expect run_command("chart --form {count}")
        == refused("--form: must be from 1 to 99 (see --help)")
    }
  })
}

// Changes one byte, or cuts the file short there.
fn damaged(text: Str, position: u16, new_byte: u8?) -> Text {
  var bytes = copy text.bytes
  at = Int(position) % bytes.size
  if new_byte is some(byte) { bytes[at] = byte } else { bytes.truncate(at) }
  bytes.utf8_lossy()
}

test "damaged input is judged or refused" (in_chart: Bool, position: u16, new_byte: u8?)
    with scenarios {
  (file, text) = if in_chart { ("chart", chart_json) } else { ("sheet", sheet_csv) }
  with_example(() => {
    result = run_with(file, damaged(text, position, new_byte))
    expect result.exit_code <= 2 and result.stdout.is_empty() == (result.exit_code == 2)
  })
}

const chart_grid: Str = embed "../example/chart-grid.csv"
const sheet_grid: Str = embed "../example/sheet-grid.csv"

test "a damaged grid is judged or refused" (in_chart: Bool, position: u16, new_byte: u8?)
    with scenarios {
  with_example(() => {
    write_file("c.csv", if in_chart { damaged(chart_grid, position, new_byte) } else { chart_grid })
    write_file("s.csv", if in_chart { sheet_grid } else { damaged(sheet_grid, position, new_byte) })
    result = run_command("c.csv s.csv")
    expect result.exit_code <= 2 and result.stdout.is_empty() == (result.exit_code == 2)
    if result.exit_code == 2 {
      expect ["c.csv", "s.csv"].any(file => result.stderr.starts_with("samples: {file}: "))
    }
  })
}

test "a hyphen with a space beside it is refused and quoted, in every kind of file" with scenarios {
  slip = each("20 -1/2", "20- 1/2", "২০ - ½")
  (file, text, length) = each(
    ("chart.json", chart_json, "20 1/2"),
    ("chart.json", chart_json, "1 1/2"),
    ("chart.json", "\u{feff}" + chart_json, "1/8"),
    ("chart.csv", chart_grid, "20 1/2"),
    ("chart.csv", chart_grid, "1/4"),
    ("chart.csv", chart_grid, "1/8"),
    ("sheet.csv", sheet_csv, "28 3/4"),
    (
      "sheet.csv",
      "\u{feff}\r\n" + sheet_csv.replace(",", " , ").replace("\n", "\r\n\r\n"),
      "28 3/4",
    ),
    ("sheet.csv", sheet_grid, "21 1/16"),
    ("sheet.csv", sheet_grid, "1/8"),
  )
  with_example(() => {
    write_file(file, text.replace(length, slip))
    result = run_command(if file == "sheet.csv" { "chart {file}" } else { "{file} sheet" })
    expect result.exit_code == 2 and result.stdout.is_empty() and result.stderr.contains(slip)
  })
}

test "a spaced hyphen is pointed out where the refusal wouldn't show the length" with scenarios {
  chart = `
    {"style": "Tee", "sizes": ["S", "M", "L"], "base_size": "M",
     "criteria": {"sewing_variation": "1/8", "step_tolerance": "3/8", "max_adjustment": "1"},
     "points": [{"name": "Chest", "basis": "flat",
       "unwashed": {"base": "20", "increases": ["1"], "plus": "1/2", "minus": "1/2"}}]}
    `
  headings = "size,sample,point,stage,basis,inches\n"
  misfit = "must be inches, such as 20, 20 1/2, 3/8 or 20.25, that can be kept exactly"
  with_example(() => {
    write_file("chart", chart)
    rows = "S,1,Chest,unwashed,flat,19\nM,1,Chest,unwashed,flat,20- 1/4\n"
    expect run_with("sheet", headings + rows)
      == refused("sheet: inches: {misfit} ('20- 1/4' has a space beside its hyphen), on line 3")

    write_file("sheet", headings + "M,1,Chest,unwashed,flat,20 1/2\n")
    expect run_with("chart", chart.replace(`"20"`, `"20 - 1/2"`)) == refused(
      "chart: \"points[0].unwashed.base\": {misfit} (\"20 - 1/2\" has a space beside its hyphen)"
    )
  })
}

test "a negative tolerance is refused in the same words, in JSON and in a grid" with scenarios {
  with_example(() => {
    expect run_with("chart", chart_json.replace(`"plus": "1/2"`, `"plus": "-1/2"`))
      == refused(`chart: "points[0].unwashed.plus": must be from 0 to 10,000 inches`)

    write_file("c.csv", chart_grid.replace("flat,1/2", "flat,-1/2"))
    expect run_command("c.csv sheet")
      == refused("c.csv: line 8 (Chest), under plus: '-1/2' must be from 0 to 10,000 inches")
  })
}
