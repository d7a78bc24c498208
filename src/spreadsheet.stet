// Reads the coach's tables, as a spreadsheet saves them or as she types them.
import csv
import unicode
import ./transcription { Transcription }

// What's wrong with a table, in words for the coach.
pub data Mistake { message: Text }

// `number` is the one that a spreadsheet shows beside the row.
pub type Row { pub readonly number: Int, cells: Map<Text, Text> }

const separators: List<csv.Separator> = [',', ';', '\t', '|']

const joins_rows =
  "a quotation mark joins this row to the ones below it. If it's a real cell, put it on one line"

// Returns the rows that have something in these columns, and ignores any others. Headings may be in
// any case and any order.
pub fn rows(text: Str, required: [Str], optional: [Str] = []) -> List<Row> {
  (parse(text, required, optional)) catch csv.ParseError(e) {
    fail Mistake { message: "line {e.line}: {e.kind.message()}" }
  }
}

fn parse(text: Str, required: [Str], optional: [Str]) -> List<Row> {
  separator = find_separator(text, required)
  var reader = csv.reader(text, separator)
  headings = read_headings(edit reader, separator)
  check_quotes(reader, separator, headings.size)
  if required.first_where(column => not headings.has(column)) is some(column) {
    fail Mistake { message: "the first row has no heading \"{column}\"" }
  }

  var positions = Map<Text, Size>()
  for at, heading in headings {
    if not required.has(heading) and not optional.has(heading) { continue }
    if positions.has(heading) {
      fail csv.ParseError { line: reader.line, kind: :duplicate_column }
    }

    positions[heading] = at
  }

  var found = List<Row>()
  while reader.next() {
    check_quotes(reader, separator, headings.size)
    if reader.row.all(cell => is_blank(cell, separator)) { continue }

    cells = reader.row.map(cell => unicode.words(cell).join(" "))
    if cells.size != headings.size {
      fail csv.ParseError { line: reader.line, kind: :wrong_cell_count }
    }

    var row = Row { number: reader.row_number, cells: Map() }
    for heading, at in positions { row.cells[heading] = cells[at] }
    if row.cells.any((_, cell) => not cell.is_empty()) { found.push(row) }
  }

  found
}

// A heading that has the separator in it isn't trimmed, or stray quotes around tabs could make one
// that's required.
fn read_headings(edit reader: csv.Reader, separator: csv.Separator) -> List<Text> {
  if not reader.next() { return [] }
  reader.row.map(name => if name.has(separator) { name } else { unicode.trim(name).lower_ascii() })
}

// The separator that gives the most of the required headings. Counting separators is only a last
// resort, for a table that will be refused, since any cell may have commas and bars of its own.
fn find_separator(text: Str, required: [Str]) -> csv.Separator {
  var best = csv.guess_separator(text), most = 0
  for separator in separators {
    var reader = csv.reader(text, separator)
    headings = read_headings(edit reader, separator) catch _ { continue }
    found = required.count(column => headings.has(column))
    if found > most { (best, most) = (separator, found) }
  }

  best
}

// To CSV, a typed quotation mark that starts a cell runs on to the next one, rows and all.
fn check_quotes(reader: csv.Reader, separator: csv.Separator, columns: Size) {
  for at, cell in reader.row {
    if not cell.has('\n') { continue }

    // How many cells each of its lines would have as a row, with those before it and after it.
    var sizes = cell.split('\n').map(line => Int(line.split(separator).count()))
    last = sizes.size - 1
    sizes[0] += at
    sizes[last] += reader.row.size - at - 1
    if min(sizes[0], sizes[last]) >= columns or sizes[1..last].any(size => size >= columns) {
      fail Mistake { message: "row {reader.row_number}: {joins_rows}" }
    }
  }
}

// Tabs count as spaces, but with a line break they may be blank rows that quotes have joined.
fn is_blank(cell: Str, separator: csv.Separator) -> Bool {
  unicode.trim(cell).is_empty() and not (cell.has(separator) and cell.has('\n'))
}

pub fn Row.mistake(self, problem: Str) -> Mistake {
  Mistake { message: "row {@number}: {problem}" }
}

// Returns a cell that's safe to print. A column that the table doesn't have is empty.
pub fn Row.text(self, column: Str) -> Text {
  cell = @cells.get(column) else return ""
  if cell.char_list().any(c => c.is_unsafe_to_print()) {
    fail @mistake("\"{column}\" has a control character")
  }

  cell
}

pub fn Row.transcription(self, column: Str) -> Transcription {
  cell = @text(column)
  Transcription.read(cell) catch problem { fail @mistake("\"{column}\" {problem.message}") }
}

// Reads a cell with `parse_cell`. `expected` says what that accepts.
pub fn Row.number_in(self, column: Str, expected: Str, parse_cell: fn(Str) -> Int?) -> Int {
  cell = @text(column)
  parse_cell(cell) else fail @mistake("\"{column}\" has to be {expected}, and not \"{cell}\"")
}
