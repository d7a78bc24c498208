import random
import ./occurrences
import ./samples { target_of }

fn find(written: Str, target: Str) -> List<Int> {
  occurrences.of(target_of(target).members, Transcription.read(written)).map(span => span.start)
}

test "a symbol never matches part of another" {
  expect find("t͡ʃ t ʃ tʃ", "t") == [1]
  expect find("t͡ʃ t ʃ tʃ", "t ʃ") == [1]
  expect find("eː e ẽ e\u{303} E", "e") == [1]
}

test "a symbol matches however its accent was typed" {
  expect find("ç c\u{327} c", "ç") == [0, 1]
  expect find("ç c\u{327} c", "c\u{327}") == [0, 1]
}

test "a sequence runs across marks, but not across a pause" {
  expect find("ɪ ç / ˈʃ p ʁ ɛ.ç‿ʃ ç, ˌʃ", "ç ʃ") == [1, 6, 8]
  expect find("ɪ ç | ʃ", "ç ʃ").is_empty()
}

test "a glottal stop is still a symbol beside another mark" {
  expect Transcription.read("b ə.? a / ˈ? a ç!, ˈ'ç").symbols
    == ["b", "ə", "?", "a", "?", "a", "ç", "ç"]
}

test "parentheses, hyphens and leading dashes are part of the symbol that they touch" {
  expect find("—ç (ç) ç- \"ç ¡ç ç: ç", "ç") == [6]
}

test "occurrences may overlap, and a long target fits nowhere" {
  expect find("a a a", "a a") == [0, 1]
  expect find("a a", "a a a").is_empty()
}

test "any kind of space separates symbols" {
  expect Transcription.read(" a\u{a0}b\t\n c ").marked([]) == "a b c"
}

fn word_edges(written: Str) -> List<Int> {
  sounds = Transcription.read(written)
  List.filled_by(sounds.symbols.size + 1, at => at).filter(at => sounds.is_word_edge(at))
}

test "a word ends at a slash, at a liaison, beside a pause and at the ends of the phrase" {
  expect word_edges("a b{each("/", " / ", "‿", "!, / ˈ'", ".‿ˌ", " // ")}c d") == [0, 2, 4]
  expect word_edges("a b {each("|", "‖", "|,")} c d") == [0, 2, 3, 5]
  expect word_edges(each("a b", "/ a b ‿")) == [0, 2]
}

test "a space, a comma, stress or punctuation doesn't end a word" {
  expect word_edges("a{each(" ", ", ", ".", "...", " ˈ", " ˌ", "! ", "; '", "| ")}b") == [0, 2]
  expect word_edges("a {each("||", "!", "?", "-", "ǀ", "ǁ")} b") == [0, 3]
}

test "what can't be matched or marked is refused" {
  expect Transcription.read(" / ˈ") fails :no_symbols
  expect Transcription.read("[a b]") fails :bracket
  expect Transcription.read("a\u{200b} b") fails :invisible
  expect Transcription.read("a\u{1b}") fails :invisible
  expect Transcription.read("t ʰ e ː") fails :length_mark
}

test "neighbors get their own brackets, and overlapping spans share them" {
  sounds = Transcription.read("ˈa b / c d.")
  expect sounds.marked([Span { start: 0, end: 1 }, Span { start: 1, end: 3 }]) == "ˈ[a] [b / c] d."
  expect sounds.marked([Span { start: 2, end: 4 }, Span { start: 1, end: 3 }]) == "ˈa [b / c d]."
  expect sounds.marked([Span { start: 0, end: 4 }, Span { start: 1, end: 2 }]) == "ˈ[a b / c d]."
}

test "what's shown reads back as the same symbols" (written: Text) {
  sounds = Transcription.read(written) catch _ { return }
  expect Transcription.read(sounds.marked([])) == sounds
}

// Each list has the ways to type one sound. Unicode has a single character for g with a caron, and
// none for ɡ with one.
const spellings: List<List<Text>> = [
  ["ɡ", "g"],
  ["ɡː", "ɡ:", "gː", "g:"],
  ["ŋ͡ɡ", "ŋ͡g"],
  ["ɡ\u{30c}", "g\u{30c}", "\u{1e7}"],
  ["eː", "e:"],
  ["eːː", "e:ː", "e::"],
  ["eːɐ", "e:ɐ"],
  ["e"],
  ["eˑ"],
  ["a"],
  ["ɑ"],
  ["G"],
  ["ɢ"],
] + (with_inner_marks + without_letters).map(symbol => [symbol])

// Sounds of their own, though they have characters that are marks elsewhere.
const with_inner_marks: List<Text> = [
  "a'", "a’", "a‘", "!a", "?a", ";a", "a!a", "a'a", "?'a", "a!'",
]

const without_letters: List<Text> = ["?", "!", ";", "'", "‘", "’", "'?", "?'", "?!", "''", "'?'!"]

fn draw_marks(edit rng: random.Rng, marks: [Str]) -> Text {
  List.filled_by(rng.below(3), _ => marks[rng.below(marks.size)]).join("")
}

fn type_out(edit rng: random.Rng, sounds: [Int]) -> Text {
  var written = ""
  for at, sound in sounds {
    if at > 0 { written.add([" ", " / ", ".", " ˈ", ", "][rng.below(5)]) }
    ways = spellings[sound]
    symbol = ways[rng.below(ways.size)]
    has_letter = not without_letters.has(symbol)
    if has_letter { written.add(draw_marks(edit rng, ["'", "‘", "’"])) }
    written.add(symbol)
    if has_letter { written.add(draw_marks(edit rng, ["!", "?", ";"])) }
  }

  written
}

test "sounds are found however they're typed, and shown as they were typed" (seed: u32) {
  var rng = random.new(seed)
  for first in 0..spellings.size {
    pair = [first, rng.below(spellings.size)]
    sung = List.filled_by(6, _ => pair[rng.below(2)])
    sequence = List.filled_by(1 + rng.below(3), _ => pair[rng.below(2)])
    starts = List
      .filled_by(sung.size - sequence.size + 1, at => at)
      .filter(at => sung[at..at + sequence.size] == sequence)

    written = type_out(edit rng, sung)
    expect find(written, type_out(edit rng, sequence)) == starts
    expect Transcription.read(written).marked([]) == unicode.nfc(written)
  }
}

// The symbols and the edges of the words, or none if it's refused.
fn reading(written: Str) -> (Text, List<Int>)? {
  sounds = Transcription.read(written) catch _ { return none }
  expect sounds.marked([]) == tidy(written)
  (sounds.symbols.join(" "), word_edges(written))
}

test "wherever they stand, an ellipsis is read as three dots, and a dash as a !" {
  (mark, plain) = each(("…", "..."), ("–", "!"), ("—", "!"))
  pieces = ["", " ", "ç", "ː", "/", ".", "'", "?", "|", mark]
  for code in 0..pieces.size.pow(4) {
    parts = List.filled_by(4, at => pieces[code / pieces.size.pow(at) % pieces.size])
    written = parts.join("")
    expect reading(written).map(((symbols, edges)) => (symbols.replace(mark, plain), edges))
      == reading(written.replace(mark, plain))
  }
}

test "no two different sounds are taken as the same" {
  all_sounds = spellings.map(ways => ways[0]).join(" ")
  for at, ways in spellings {
    for way in ways { expect find(all_sounds, way) == [at] }
  }
}

test "whatever parts a length mark from its sound, the transcription is refused" {
  gap = each(" ", "\u{a0}", "\n", "/", ".", ",", "ˈ", "ˌ", "‿", "! ", " '", " ‘’")
  ending = each("", "!", " n")
  for way in spellings.flat_map(ways => ways) {
    for (at, c) in unicode.char_indices(way) {
      if c is not 'ː' | ':' { continue }
      expect Transcription.read("z {way[..at]}{gap}{way[at..]}{ending}") fails :length_mark
      expect Transcription.read("{way[at..]}{ending}") fails :length_mark
    }
  }
}

test "whatever parts a diacritic from its sound, the transcription is refused" {
  gap = each(" ", "\u{a0}", "\n", "/", ".", "…", ",", "ˈ", "ˌ", "‿", "! ", "— ", " '", " ‘’")
  ending = each("", "!", "—", " n")
  for mark in ["\u{303}", "\u{303}ː", "\u{361}s", "ˑ", "ˑɐ", "ʰ", "ʲ", "ʷ", "ˠ", "ˤ", "ʷʰ"] {
    expect find("t{mark}{ending}", "t{mark}") == [0] and find("t{mark}{ending}", "t").is_empty()
    expect Transcription.read("t{gap}{mark}{ending}") fails :diacritic
    expect Transcription.read("{mark}{ending}") fails :diacritic
  }
}

test "every combining mark is refused after a space" {
  bounds = unicode.category_ranges("M") else panic("M is Unicode's category of combining marks")
  for range in bounds.chunks(2) {
    for code in range[0]..=range[1] {
      mark = Char.of(u32(code)) else panic("a category only has characters")
      if unicode.is_default_ignorable(mark) {
        expect Transcription.read("a {mark}") fails :invisible
      } else {
        expect Transcription.read("a {mark}") fails :diacritic
      }
    }
  }
}

test "a raised letter may come before its sound" {
  symbol = "{each("ʰ", "ʲ", "ʷ", "ˠ", "ˤ", "ʷʰ")}t"
  expect Transcription.read("a {symbol}").symbols == ["a", symbol]
}

test "a parted ʲː or ⁿ is accepted, and leaves a plain t" {
  expect find(each("t ʲː", "t ⁿ"), "t") == [0]
}
