// Reads the coach's tables, as a spreadsheet saves them or as she types them.
import csv
import unicode
import ./transcription { Transcription }

// What's wrong with a table, in words for the coach.
pub data Mistake { message: Text }

// `number` is the one that a spreadsheet shows beside the row.
pub type Row { pub readonly number: Int, cells: Map<Text, Text> }

// Returns the rows that aren't blank. Headings may be in any case and any order.
pub fn rows(text: Str, required_columns: [Str]) -> List<Row> {
  (parse(text, required_columns)) catch csv.ParseError(e) {
    fail Mistake { message: "line {e.line}: {e.kind.message()}" }
  }
}

fn parse(text: Str, required_columns: [Str]) -> List<Row> {
  // Only the headings are a safe guide, since transcriptions and words have commas and bars.
  headings = text.trim_start().cut('\n').0
  var reader = csv.named_reader(text, csv.guess_separator(headings))
  reader.rename_columns(name => unicode.trim(name).lower_ascii())
  if required_columns.first_where(column => not reader.names.has(column)) is some(column) {
    fail Mistake { message: "the first row has no heading \"{column}\"" }
  }

  var found = List<Row>()
  while reader.next() {
    cells = reader.row.map(cell => unicode.words(cell).join(" "))
    if cells.all(cell => cell.is_empty()) { continue }

    var row = Row { number: reader.row_number, cells: Map() }
    for at, name in reader.names { row.cells[name] = cells[at] }
    found.push(row)
  }

  found
}

pub fn Row.mistake(self, problem: Str) -> Mistake {
  Mistake { message: "row {@number}: {problem}" }
}

// Returns a cell that's safe to print. A column that the table doesn't have is empty.
pub fn Row.text(self, column: Str) -> Text {
  cell = @cells.get(column) else return ""
  if cell.char_list().any(c => c.is_unsafe_to_print()) {
    fail @mistake("\"{column}\" has a control character")
  }

  cell
}

pub fn Row.transcription(self, column: Str) -> Transcription {
  cell = @text(column)
  Transcription.read(cell) catch problem { fail @mistake("\"{column}\" {problem.message}") }
}

// Reads a cell with `parse_cell`. `expected` says what that accepts.
pub fn Row.number_in(self, column: Str, expected: Str, parse_cell: fn(Str) -> Int?) -> Int {
  cell = @text(column)
  parse_cell(cell) else fail @mistake("\"{column}\" has to be {expected}, and not \"{cell}\"")
}
