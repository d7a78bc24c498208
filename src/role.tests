import random
import ./samples { as_saved, joined_rows_message, mistake_in }

const headings = "scene,seconds,effort,sounds\n"

test "reads a spreadsheet's export, whatever its separator" {
  separator = each(",", ";", "\t")
  text = "\u{feff}Words|Effort| Seconds |Notes|Sounds|Bar|Scene\r\n"
    + "\"Ach, ich\"|3|4.5|slowly|a x / ɪ ç|12|Aria\r\n"
  [phrase] = read(text.replace("|", separator)) else panic("there's one phrase")
  expect (phrase.row, phrase.scene, phrase.bar, phrase.words) == (2, "Aria", "12", "Ach, ich")
  expect phrase.load == Load { ms: 4500, effort: 3 }
  expect phrase.sounds.symbols == ["a", "x", "ɪ", "ç"]
}

test "a new scene or a blank row breaks the run" {
  phrases = read(headings + "A,1,1,a\n,1,1,a\nA,1,1,a\n\n,1,1,a\n,,,\n,1,1,a\nB,1,1,a\n,1,1,a")
  expect phrases.map(phrase => phrase.row) == [2, 3, 4, 6, 8, 9, 10]
  expect phrases.map(phrase => phrase.scene).join("") == "AAAAABB"
  expect phrases.map(phrase => phrase.follows_on) == [false, true, true, false, false, false, true]
}

test "a line break inside a cell doesn't break the run" {
  expect read(headings + "A,1,1,\"a\nb\"\n,1,1,a")[1].follows_on
}

test "a mistake in the role says where it is" {
  expect mistake_in("", read) == `the first row has no heading "scene"`
  expect mistake_in("scene,seconds,sounds\n", read) == `the first row has no heading "effort"`
  expect mistake_in(headings, read) == "there are no phrases"
  expect mistake_in(headings + ",1,1,a", read) == `row 2: "scene" is empty`
  expect mistake_in(headings + "A,1,1,a\n\n,1,1,/", read) == `row 4: "sounds" has no symbols`
  expect mistake_in(headings + "A\u{1b},1,1,a", read) == `row 2: "scene" has a control character`
  expect mistake_in(headings + "A,1,1,a, b", read).starts_with("line 2: ")
  expect mistake_in(headings + "A,0,1,a", read)
    == `row 2: "seconds" has to be a number above 0 with at most 3 decimals, and not "0"`
  expect mistake_in(headings + "A,1,-1,a", read)
    == `row 2: "effort" has to be a whole number from 0 up, and not "-1"`
}

test "a quotation that runs over two phrases doesn't make them one" {
  text = "scene\tseconds\teffort\twords\tsounds\nA\t1\t1\t\"Halt\th a l t\n\t50\t9\tein\"\taɪ n\n"
  expect mistake_in(text, read) == joined_rows_message(2)
}

test "two columns of notes may have the same heading" {
  expect read("scene,seconds,effort,sounds,notes,Notes\nA,1,1,a,x,y").size == 1
}

test "a heading with a line break or bars doesn't change the separator" {
  heading = each("\"my\nnotes\"", "p|mp|mf|f|ff|fff|sfz")
  expect read("{heading};scene;seconds;effort;sounds\nx;A;1;1;a").size == 1
}

test "a blank row may have a note, spaces or too few cells" {
  blank = each(",,,,Pamina sings", " ", ",,")
  phrases = read("scene,seconds,effort,sounds,notes\nA,1,1,a,\n{blank}\n,1,1,a,")
  expect phrases.map(phrase => (phrase.row, phrase.follows_on)) == [(2, false), (4, false)]
}

test "other columns, and how a blank row is written, change nothing" (seed: u32) {
  var rng = random.new(seed)
  var lines: List<List<Text>> = [
    ["scene", "bar", "seconds", "effort", "words", "sounds"],
    ["A", "3", "1.5", "2", "Ach, ich", "a x / ɪ ç"],
    ["", "", "", "", "", ""],
    ["", "", "2", "0", "", "j a"],
  ]

  separator = [",", ";", "\t"][rng.below(3)]
  plain = lines.map(line => line.map(cell => as_saved(cell)).join(",")).join("\n")
  notes = ["", "notes", "Notes ", "7", "my\nnotes", "a,b,c,d,e,f,g,h", "a;b;c;d;e;f;g;h", "\u{1b}"]
  for _ in 0..rng.below(4) {
    at = rng.below(lines[0].size + 1)
    for edit line in lines { line.insert(at, notes[rng.below(notes.size)]) }
  }

  var written = lines.map(line => line.map(cell => as_saved(cell)).join(separator))
  if rng.chance(0.5) {
    written[2] = [" ", separator, "{separator} {separator}"][rng.below(3)]
  }

  expect read(written.join("\n")) == read(plain)
}
