// What chart grids and sheet grids share: their rows, headings and cells, and why they're refused.
import csv
import unicode
import ./chart { Basis, Stage }
import ./length { Extent, Length, margin_misfit }

pub table CellProblem | message: Str {
  point_not_first     | "must be point in a grid, and a sheet with no inches heading is a grid"
  unknown_heading     | "isn't a known heading, or one of the chart's sizes"
  repeated_heading    | "repeats an earlier heading"
  unknown_setting     | "isn't a known setting, and the headings have to begin with point"
  repeated_setting    | "repeats an earlier setting"
  stray               | "belongs to no heading or setting"
  blank               | "needs a name"
  repeated_size       | "is listed twice"
  unknown_size        | "isn't one of the sizes"
  unknown_point       | "isn't one of the chart's points"
  bad_stage           | "must be unwashed or washed"
  bad_basis           | "must be flat, full or straight"
  wrong_basis         | "can't be converted to the chart's basis, as just one of them is straight"
  bad_length          | Length.misfit
  bad_extent          | "must come to above 0 and at most 10,000 inches"
  bad_margin          | margin_misfit
  bad_percent         | "must be a number from 0 to 100, with at most two decimal places"
  bad_count           | "must be a whole number, and at least 2"
  no_target           | "needs a target, and the chart has none for this point at this stage"
  too_fine            | "is too fine a fraction to halve exactly"
  repeated_reading    | "is a measurement that's on the sheet twice"
  repeated_row        | "is on an earlier row for this point"
  disagrees           | "disagrees with this point's other row"
}

// `column` counts from 1, and `row_name` is the row's first cell. `heading` is as it was written,
// or empty if the cell isn't under one.
pub data Cell { line: Size, column: Int, row_name: Text, heading: Text, text: Text }

pub type GridError = bad_cell(Cell, CellProblem) | missing_heading(Text) | missing_setting(Text)

pub GridError is Shown {
  fn text(self) -> Text {
    match self {
      :bad_cell(cell, problem) => {
        subject = if cell.text.is_empty() { "the empty cell" } else { "'{cell.text}'" }
        "{cell.place()}: {subject} {problem.message}"
      }
      :missing_heading(name) => "the heading {name} is missing"
      :missing_setting(name) => "the setting {name} is missing, or has no value"
    }
  }
}

fn Cell.place(self) -> Text {
  row = if @column == 1 or @row_name.is_empty() { "" } else { " ({@row_name})" }
  column = if @heading.is_empty() { "cell {@column}" } else { "under {@heading}" }
  "line {@line}{row}, {column}"
}

pub fn Cell.error(self, problem: CellProblem) -> GridError { :bad_cell(self, problem) }

pub fn Cell.if_filled(self) -> Cell? {
  if @text.is_empty() { none } else { self }
}

// What's in the cell, whatever its case.
pub fn Cell.key(self) -> Text { unicode.name_key(@text) }

pub fn Cell.stage(self) -> Stage fails GridError {
  Stage.from_name(@key()) else fail @error(:bad_stage)
}

pub fn Cell.basis(self) -> Basis fails GridError {
  Basis.from_name(@key()) else fail @error(:bad_basis)
}

// It may have a sign, and an inch mark.
pub fn Cell.length(self) -> Length fails GridError {
  Length.read(unicode.trim(@text.trim_suffix(`"`))) else fail @error(:bad_length)
}

pub fn Cell.extent(self) -> Extent fails GridError {
  Extent.of(@length()) else fail @error(:bad_extent)
}

// The cells have no spaces around them.
pub data Row { line: Size, cells: List<Text> }

// A short row has empty cells after its end.
pub fn Row.cell(self, at: Size, heading: Str = "") -> Cell {
  Cell {
    line: @line,
    column: at + 1,
    row_name: @cells.first() else "",
    heading,
    text: @cells.get(at) else "",
  }
}

// Returns the rows that aren't empty, or just the first `most` of them.
pub fn read_rows(text: Str, most: Int? = none) -> List<Row> fails csv.ParseError {
  // A spreadsheet quotes a cell that has an inch mark, but someone who types one may not.
  strict = csv.repair(text, ',', csv.Leniency { quotes: :allow_bare, trim_around_quotes: true })
  var reader = csv.reader(strict, ','), rows = List<Row>()
  while most != rows.size and reader.next() {
    cells = reader.row.map(cell => Text(unicode.trim(cell)))
    if cells.any(cell => not cell.is_empty()) { rows.push(Row { line: reader.line, cells }) }
  }

  rows
}

// Every grid has the first three, and `Own` is for those that only one kind of grid has.
pub type Column<Own> = point | stage | basis | note | own(Own)

// `rows` are those below the headings that have more than a note.
pub type Grid<Own: Key> {
  headings: Row,
  positions: Map<Column<Own>, Size>,
  own_positions: Set<Size>,
  pub readonly rows: List<Row>,
}

// `rows` begin with the headings. `own_column` returns none for a heading that it doesn't know.
pub fn read_grid<Own: Key + Copy>(rows: [Row], own_column: fn(Str) -> Own?) -> Grid<Own>
    fails GridError {
  headings = rows.first() else fail GridError.missing_heading("point")
  if headings.cell(0).key() != "point" { fail headings.cell(0).error(:point_not_first) }

  var positions = Map<Column<Own>, Size>(), own_positions = Set<Size>()
  for at, heading in headings.cells {
    if heading.is_empty() { continue }
    column = column_of(heading, own_column) else fail headings.cell(at).error(:unknown_heading)
    if positions.has(column) { fail headings.cell(at).error(:repeated_heading) }
    if column is :own(_) { _ = own_positions.add(at) }
    positions[column] = at
  }

  if not positions.has(:stage) { fail GridError.missing_heading("stage") }
  if not positions.has(:basis) { fail GridError.missing_heading("basis") }
  filled = filled_rows(headings, positions.get(:note), rows[1..])
  Grid { headings, positions, own_positions, rows: filled }
}

// A size may be called Note, and then its cells mustn't be ignored.
fn column_of<Own>(heading: Str, own_column: fn(Str) -> Own?) -> Column<Own>? {
  key = unicode.name_key(heading)
  match key {
    "point" => :point
    "stage" => :stage
    "basis" => :basis
    else => if own_column(heading) is some(own) {
      :own(own)
    } else if key == "note" {
      :note
    } else {
      none
    }
  }
}

// Leaves out the rows that have only a note, and refuses a filled cell that has no heading.
fn filled_rows(headings: Row, note_at: Size?, rows: [Row]) -> List<Row> fails GridError {
  claim if succeeds {
    every row in rows {
      every at, text in row.cells {
        if not text.is_empty() and note_at != at {
          result.has(row) and headings.cells.get(at) is some(heading) and not heading.is_empty()
        }
      }
    }
  }

  var filled = List<Row>()
  for row in rows {
    var is_filled = false
    for at, text in row.cells {
      if text.is_empty() or note_at == at { continue }
      if at >= headings.cells.size or headings.cells[at].is_empty() {
        fail row.cell(at).error(:stray)
      }

      is_filled = true
    }

    if is_filled { filled.push(row) }
  }

  filled
}

pub fn Grid.has(self, column: Column<Own>) -> Bool { @positions.has(column) }

pub fn Grid.cell(self, row: Row, column: Column<Own>) -> Cell {
  at = @positions.get(column) else panic("a grid has the columns that it needs")
  row.cell(at, @headings.cells[at])
}

// The row's filled cells in the grid's own columns, from left to right.
pub fn Grid.own_cells(self, row: Row) -> List<Cell> {
  claim every cell in result {
    not cell.text.is_empty()
      and row.cells.get(cell.column - 1) == cell.text
      and @headings.cells.get(cell.column - 1) == cell.heading
  }

  claim every at, text in row.cells {
    if not text.is_empty() and @own_positions.has(at) {
      any cell in result { cell.column == at + 1 }
    }
  }

  var cells = List<Cell>()
  for at, text in row.cells {
    if not text.is_empty() and @own_positions.has(at) {
      cells.push(row.cell(at, @headings.cells[at]))
    }
  }

  cells
}
