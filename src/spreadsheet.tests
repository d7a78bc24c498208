import random
import ./samples { as_saved, joined_rows_message }

// A table with a heading row, a count in the column "n", and words in the others.
fn draw_table(edit rng: random.Rng, words: [Str]) -> List<List<Text>> {
  width = 2 + rng.below(4)
  count_at = rng.below(width)
  List.filled_by(3 + rng.below(4), row => List.filled_by(width, column => {
    if row == 0 {
      if column == count_at { "n" } else { "w{(column + width - count_at) % width}" }
    } else {
      if column == count_at { "{row}" } else { copy words[rng.below(words.size)] }
    }
  }))
}

// Like the program's own tables, this needs more than one column.
fn counts_in(text: Str) -> List<Text> { rows(text, ["n", "w1"]).map(row => row.text("n")) }

test "wherever quotation marks are typed, every row is read or the table is refused" (seed: u32) {
  var rng = random.new(seed)
  for _ in 0..50 {
    var lines = draw_table(edit rng, ["", "Halt", "mein Herr"])
    counts = List.filled_by(lines.size - 1, row => "{row + 1}")
    for _ in 0..2 {
      edit line = lines[rng.below(lines.size)]
      edit cell = line[rng.below(line.size)]
      if cell == "n" or counts.has(cell) { continue }
      cell = ["\"", "\"{cell}", "{cell}\""][rng.below(3)]
    }

    separator = [",", ";", "\t"][rng.below(3)]
    found = counts_in(lines.map(line => line.join(separator)).join("\n")) catch _ { continue }

    // If the heading swallows every row, the role and the targets are both refused as empty.
    expect found == counts or found.is_empty()
  }
}

const four_columns: List<Text> = ["a", "b", "c", "d"]

// Reads these lines below the headings and above a plain row, and returns the rows' numbers.
fn numbers_in(lines: [List<Text>], separator: Str) -> List<Int> {
  all_lines = [four_columns] + lines + [four_columns]
  text = all_lines.map(line => line.join(separator)).join("\n")
  rows(text, ["a", "b", "c", "d"]).map(row => row.number)
}

test "whatever the rows hold, ditto marks in any of their cells hide none of them" {
  separator = each(",", ";", "\t")
  filler = each("", "Halt", "7")
  for bits in 0..1 << 12 {
    dittos = List.filled_by(12, cell => Int(cell)).filter(cell => (bits >> cell) % 2 == 1)

    // A pair within one row is CSV's own way to write one cell, which leaves that row short.
    if dittos.chunks(2).any(pair => pair is [open, close] and open / 4 == close / 4) { continue }

    lines = List.filled_by(3, row => List.filled_by(4, column => {
      if dittos.has(4 * row + column) { "\"" } else { copy filler }
    }))

    numbers = numbers_in(lines, separator) catch _ { continue }
    expect numbers == if filler.is_empty() { [5] } else { [2, 3, 4, 5] }
  }
}

test "a whole row between two quotation marks is refused, even if their own rows are short" {
  separator = each(",", "\t")
  whole = List<Text>.filled(4, each("", "Halt"))
  var marked = List<List<Text>>()
  for size in 1..=4 {
    for at in 0..size {
      marked.push(List.filled_by(size, column => if column == at { "\"" } else { "" }))
    }
  }

  for above in marked {
    for below in marked {
      expect numbers_in([above, whole, below], separator) fails Mistake { .. }
    }
  }
}

test "a spreadsheet's own quotes are read, if they couldn't be rows" (seed: u32) {
  var rng = random.new(seed)
  words = ["", "\"Halt", "Ja, ja, ja, ja, ja", "Ja\nnein", "12\n13"]
  lines = draw_table(edit rng, words)
  separator = [",", ";", "\t"][rng.below(3)]
  text = lines.map(line => line.map(cell => as_saved(cell)).join(separator)).join("\r\n")
  expect counts_in(text) == List.filled_by(lines.size - 1, row => "{row + 1}")
}

// Whether a table of four columns is read, with this cell in the column `at`.
fn is_read(cell: Str, at: Size, separator: Str) -> Bool {
  line = List.filled_by(4, column => if column == at { as_saved(cell) } else { "x" })
  numbers = numbers_in([line], separator) catch _ { return false }
  numbers == [2, 3]
}

test "a real cell's first and last lines are refused just when they could end and start a row" {
  separator = each(",", ";", "\t")
  line_break = each("\n", "\r\n", "\nja\n", "\n\n")
  (at, on_first, on_last) = (each(0..4), each(0..5), each(0..5))
  cell = "{"ja{separator}".repeat(on_first)}{line_break}{"12{separator}".repeat(on_last)}"
  expect is_read(cell, at, separator) == (on_first < 3 - at or on_last < at)
}

test "a real cell is refused if a line within it could be a whole row" {
  at = each(0..4)
  expect is_read("ja\nja, ja, ja\nja", at, ",")
  expect not is_read("ja\nja, ja, ja, ja\nja", at, ",")
  expect is_read("ja\nja, ja, ja, ja\nja", at, ";")
}

test "a short blank row may have quotes around tabs, or around a line break" {
  expect numbers_in([[each("\"\t\"", "\"\n\"")]], "\t") == [3]
}

test "a column that's read can't be there twice, and a row can't be too short or too long" {
  expect rows("n,w,W\n1,a,b", ["n"], optional: ["w"]) fails Mistake {
    message: "line 1: two columns have the same name",
  }

  expect rows("n,w,notes\n{each("1,a", ",,,b")}", ["n", "w"]) fails Mistake {
    message: "line 2: a row has a different number of cells than the header",
  }
}

test "the separator is the one that gives the headings, though every row has more of another" {
  expect counts_in("n;w1;a,b,c,d\n1;x;a,b,c,d\n2;x;a,b,c,d") == ["1", "2"]
}

test "quotes that join the headings to the first row don't make a heading" {
  expect counts_in("w1\t\"\tn\n\t\"\t1\nHalt\tmein Herr\t2") fails Mistake {
    message: joined_rows_message(1),
  }

  expect counts_in("w1\t\"\tn\n\"\tx\t1\nHalt\tmein Herr\t2") fails Mistake {
    message: `the first row has no heading "n"`,
  }
}
