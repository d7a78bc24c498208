// Reads the coach's tables, as a spreadsheet saves them or as she types them.
import csv
import unicode
import ./transcription { Transcription }

// What's wrong with a table, in words for the coach.
pub data Mistake { message: Text }

// `number` is the one that a spreadsheet shows beside the row.
pub type Row { pub readonly number: Int, cells: Map<Text, Text> }

const separators: List<csv.Separator> = [',', ';', '\t', '|']

// Returns the rows that have something in these columns, and ignores any others. Headings may be in
// any case and any order.
pub fn rows(text: Str, required: [Str], optional: [Str] = []) -> List<Row> {
  (parse(text, required, optional)) catch csv.ParseError(e) {
    fail Mistake { message: "line {e.line}: {e.kind.message()}" }
  }
}

fn parse(text: Str, required: [Str], optional: [Str]) -> List<Row> {
  separator = find_separator(text, required)
  var reader = csv.reader(text, separator)
  headings = read_headings(edit reader, separator)
  check_quotes(reader.row, reader.row_number, separator)
  if required.first_where(column => not headings.has(column)) is some(column) {
    fail Mistake { message: "the first row has no heading \"{column}\"" }
  }

  var positions = Map<Text, Size>()
  for at, heading in headings {
    if not required.has(heading) and not optional.has(heading) { continue }
    if positions.has(heading) {
      fail csv.ParseError { line: reader.line, kind: :duplicate_column }
    }

    positions[heading] = at
  }

  var found = List<Row>()
  while reader.next() {
    check_quotes(reader.row, reader.row_number, separator)
    cells = reader.row.map(cell => unicode.words(cell).join(" "))
    if cells.all(cell => cell.is_empty()) { continue }
    if cells.size != headings.size {
      fail csv.ParseError { line: reader.line, kind: :wrong_cell_count }
    }

    var row = Row { number: reader.row_number, cells: Map() }
    for heading, at in positions { row.cells[heading] = cells[at] }
    if row.cells.any((_, cell) => not cell.is_empty()) { found.push(row) }
  }

  found
}

// A heading that has the separator in it isn't trimmed, or stray quotes around tabs could make one
// that's required.
fn read_headings(edit reader: csv.Reader, separator: csv.Separator) -> List<Text> {
  if not reader.next() { return [] }
  reader.row.map(name => if name.has(separator) { name } else { unicode.trim(name).lower_ascii() })
}

// The separator that gives the most of the required headings. Counting separators is only a last
// resort, for a table that will be refused, since any cell may have commas and bars of its own.
fn find_separator(text: Str, required: [Str]) -> csv.Separator {
  var best = csv.guess_separator(text), most = 0
  for separator in separators {
    var reader = csv.reader(text, separator)
    headings = read_headings(edit reader, separator) catch _ { continue }
    found = required.count(column => headings.has(column))
    if found > most { (best, most) = (separator, found) }
  }

  best
}

// To CSV, a typed quotation mark that starts a cell runs on to the next one in its column, rows and
// all. Such a cell is told from words with a line break by its shape: it has the rest of its own
// row, the start of a later one, and a number by itself, as every row has.
fn check_quotes(cells: [Text], row_number: Int, separator: csv.Separator) {
  for at, cell in cells {
    first_line = cell.cut('\n').0
    last_line = cell.cut_last('\n').1 else continue
    if first_line.split(separator).count() >= cells.size - at
        and last_line.split(separator).count() > at
        and cell.lines().any(line => line.split(separator).any(part => is_number(part))) {
      fail Mistake {
        message: "row {row_number}: a quotation mark joins this row to the ones below it",
      }
    }
  }
}

fn is_number(text: Str) -> Bool { text.trim().to_float() is not none }

pub fn Row.mistake(self, problem: Str) -> Mistake {
  Mistake { message: "row {@number}: {problem}" }
}

// Returns a cell that's safe to print. A column that the table doesn't have is empty.
pub fn Row.text(self, column: Str) -> Text {
  cell = @cells.get(column) else return ""
  if cell.char_list().any(c => c.is_unsafe_to_print()) {
    fail @mistake("\"{column}\" has a control character")
  }

  cell
}

pub fn Row.transcription(self, column: Str) -> Transcription {
  cell = @text(column)
  Transcription.read(cell) catch problem { fail @mistake("\"{column}\" {problem.message}") }
}

// Reads a cell with `parse_cell`. `expected` says what that accepts.
pub fn Row.number_in(self, column: Str, expected: Str, parse_cell: fn(Str) -> Int?) -> Int {
  cell = @text(column)
  parse_cell(cell) else fail @mistake("\"{column}\" has to be {expected}, and not \"{cell}\"")
}
