// The defense against quotation marks that the coach typed, such as ditto marks.
//
// To CSV, a mark that starts a cell runs on to the next one, and all the rows between become that
// one cell. The rule is that this never hides a row that has all its cells: the row is read, or the
// file is refused. A file can't show who put its quotes there, so we go by the separators and line
// breaks inside them. A mark in a row that's short of cells can still join it to the next, since
// that looks just like a real cell of two lines.
import csv
import unicode

// Whether a cell could be the end of its own row and the start of another, or has a line within it
// that could be a whole row.
pub fn could_join_rows(cells: [Text], separator: csv.Separator, columns: Size) -> Bool {
  for at, cell in cells {
    if not cell.has('\n') { continue }

    // How many cells each of its lines would have as a row, with those before it and after it.
    var sizes = cell.split('\n').map(line => Int(line.split(separator).count()))
    last = sizes.size - 1
    sizes[0] += at
    sizes[last] += cells.size - at - 1
    if min(sizes[0], sizes[last]) >= columns or sizes[1..last].any(size => size >= columns) {
      return true
    }
  }

  false
}

// A tab is both a space and a separator, so trimming could wipe out the cells that quotes have
// joined. The next two functions leave those to be refused.

// Tabs with a line break among them may be several blank rows, so they don't pass for one.
pub fn is_blank_row(cells: [Text], separator: csv.Separator) -> Bool {
  cells.all(cell => unicode.trim(cell).is_empty() and not (cell.has(separator) and cell.has('\n')))
}

// A heading that has the separator in it isn't trimmed, so it can't pass for one that's required.
pub fn trim_heading(cell: Str, separator: csv.Separator) -> Str {
  if cell.has(separator) { cell } else { unicode.trim(cell) }
}
