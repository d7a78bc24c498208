// Reads the coach's tables, as a spreadsheet saves them or as she types them.
import csv
import unicode
import ./transcription { Transcription }

// What's wrong with a table, in words for the coach.
pub data Mistake { message: Text }

// `number` is the one that a spreadsheet shows beside the row.
pub type Row { pub readonly number: Int, cells: Map<Text, Text> }

// Returns the rows that aren't blank. Headings may be in any case and any order.
pub fn rows(text: Str, required_columns: [Str]) -> List<Row> {
  (parse(text, required_columns)) catch csv.ParseError(e) {
    fail Mistake { message: "line {e.line}: {e.kind.message()}" }
  }
}

fn parse(text: Str, required_columns: [Str]) -> List<Row> {
  // Only the headings are a safe guide, since transcriptions and words have commas and bars.
  headings = text.trim_start().cut('\n').0
  separator = csv.guess_separator(headings)
  var reader = csv.named_reader(text, separator)
  check_quotes(reader.names, reader.row_number, separator)
  reader.rename_columns(name => unicode.trim(name).lower_ascii())
  if required_columns.first_where(column => not reader.names.has(column)) is some(column) {
    fail Mistake { message: "the first row has no heading \"{column}\"" }
  }

  var found = List<Row>()
  while reader.next() {
    check_quotes(reader.row, reader.row_number, separator)
    cells = reader.row.map(cell => unicode.words(cell).join(" "))
    if cells.all(cell => cell.is_empty()) { continue }

    var row = Row { number: reader.row_number, cells: Map() }
    for at, name in reader.names { row.cells[name] = cells[at] }
    found.push(row)
  }

  found
}

// To CSV, a typed quotation mark that starts a cell runs on to the next one in its column, rows and
// all. Such a cell is told from words with a line break by its shape: it has the rest of its own
// row, the start of a later one, and a number by itself, as every row has.
fn check_quotes(cells: [Text], row_number: Int, separator: csv.Separator) {
  for at, cell in cells {
    first_line = cell.cut('\n').0
    last_line = cell.cut_last('\n').1 else continue
    if first_line.split(separator).count() >= cells.size - at
        and last_line.split(separator).count() > at
        and cell.lines().any(line => line.split(separator).any(part => is_number(part))) {
      fail Mistake {
        message: "row {row_number}: a quotation mark joins this row to the ones below it",
      }
    }
  }
}

fn is_number(text: Str) -> Bool { text.trim().to_float() is not none }

pub fn Row.mistake(self, problem: Str) -> Mistake {
  Mistake { message: "row {@number}: {problem}" }
}

// Returns a cell that's safe to print. A column that the table doesn't have is empty.
pub fn Row.text(self, column: Str) -> Text {
  cell = @cells.get(column) else return ""
  if cell.char_list().any(c => c.is_unsafe_to_print()) {
    fail @mistake("\"{column}\" has a control character")
  }

  cell
}

pub fn Row.transcription(self, column: Str) -> Transcription {
  cell = @text(column)
  Transcription.read(cell) catch problem { fail @mistake("\"{column}\" {problem.message}") }
}

// Reads a cell with `parse_cell`. `expected` says what that accepts.
pub fn Row.number_in(self, column: Str, expected: Str, parse_cell: fn(Str) -> Int?) -> Int {
  cell = @text(column)
  parse_cell(cell) else fail @mistake("\"{column}\" has to be {expected}, and not \"{cell}\"")
}
