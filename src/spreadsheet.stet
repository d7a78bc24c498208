// Reads the coach's tables, as a spreadsheet saves them or as she types them.
import csv
import unicode
import ./quotes
import ./transcription { Transcription }

// What's wrong with a table, in words for the coach.
pub data Mistake { message: Text }

// `number` is the one that a spreadsheet shows beside the row.
pub type Row { pub readonly number: Int, cells: Map<Text, Text> }

const separators: List<csv.Separator> = [',', ';', '\t', '|']

const joins_rows =
  "a quotation mark joins this row to the ones below it. If it's a real cell, put it on one line"

// Returns the rows that have something in these columns, and ignores any others. Headings may be in
// any case and any order.
pub fn rows(text: Str, required: [Str], optional: [Str] = []) -> List<Row> {
  (parse(text, required, optional)) catch csv.ParseError(e) {
    fail Mistake { message: "line {e.line}: {e.kind.message()}" }
  }
}

fn parse(text: Str, required: [Str], optional: [Str]) -> List<Row> {
  var reader = Reader(text, find_separator(text, required))
  reader.check_quotes()  // The headings have been read, and their quotes could hide a row too.
  columns = reader.find_columns(required, optional)

  var found = List<Row>()
  while reader.next_filled_row() {
    row = reader.row(columns)
    if not row.is_empty() { found.push(row) }
  }

  found
}

// A table whose headings have been read. They're trimmed, and in lower case.
type Reader { source: csv.Reader, separator: csv.Separator, headings: List<Text> }

fn Reader.new(text: Str, separator: csv.Separator) -> Reader {
  var source = csv.reader(text, separator), headings = List<Text>()
  if source.next() {
    headings = source.row.map(cell => quotes.trim_heading(cell, separator).lower_ascii())
  }

  Reader { source, separator, headings }
}

fn Reader.check_quotes(self) {
  if quotes.could_join_rows(@source.row, @separator, @headings.size) {
    fail Mistake { message: "row {@source.row_number}: {joins_rows}" }
  }
}

// Where each of these columns is, if the table has it.
fn Reader.find_columns(self, required: [Str], optional: [Str]) -> Map<Text, Size> {
  if required.first_where(column => not @headings.has(column)) is some(column) {
    fail Mistake { message: "the first row has no heading \"{column}\"" }
  }

  var columns = Map<Text, Size>()
  for at, heading in @headings {
    if not required.has(heading) and not optional.has(heading) { continue }
    if columns.has(heading) {
      fail csv.ParseError { line: @source.line, kind: :duplicate_column }
    }

    columns[heading] = at
  }

  columns
}

// Moves on to the next row that isn't blank, and returns false if there's none.
fn Reader.next_filled_row(edit self) -> Bool {
  while @source.next() {
    @check_quotes()
    if not quotes.is_blank_row(@source.row, @separator) { return true }
  }

  false
}

// The current row's cells in these columns, with their spaces tidied.
fn Reader.row(self, columns: Map<Text, Size>) -> Row {
  if @source.row.size != @headings.size {
    fail csv.ParseError { line: @source.line, kind: :wrong_cell_count }
  }

  var cells = Map<Text, Text>()
  for heading, at in columns { cells[heading] = unicode.words(@source.row[at]).join(" ") }
  Row { number: @source.row_number, cells }
}

// The separator that gives the most of the required headings. Counting separators is only a last
// resort, for a table that will be refused, since any cell may have commas and bars of its own.
fn find_separator(text: Str, required: [Str]) -> csv.Separator {
  var best = csv.guess_separator(text), most = 0
  for separator in separators {
    reader = Reader(text, separator) catch _ { continue }
    found = required.count(column => reader.headings.has(column))
    if found > most { (best, most) = (separator, found) }
  }

  best
}

fn Row.is_empty(self) -> Bool { @cells.all((_, cell) => cell.is_empty()) }

pub fn Row.mistake(self, problem: Str) -> Mistake {
  Mistake { message: "row {@number}: {problem}" }
}

// Returns a cell that's safe to print. A column that the table doesn't have is empty.
pub fn Row.text(self, column: Str) -> Text {
  cell = @cells.get(column) else return ""
  if cell.char_list().any(c => c.is_unsafe_to_print()) {
    fail @mistake("\"{column}\" has a control character")
  }

  cell
}

pub fn Row.transcription(self, column: Str) -> Transcription {
  cell = @text(column)
  Transcription.read(cell) catch problem { fail @mistake("\"{column}\" {problem.message}") }
}

// Reads a cell with `parse_cell`. `expected` says what that accepts.
pub fn Row.integer(self, column: Str, expected: Str, parse_cell: fn(Str) -> Int?) -> Int {
  cell = @text(column)
  parse_cell(cell) else fail @mistake("\"{column}\" has to be {expected}, and not \"{cell}\"")
}
