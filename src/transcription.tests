fn find(written: Str, target: Str) -> List<Int> {
  occurrences(Transcription.read(written).symbols, Transcription.read(target).symbols)
}

test "a symbol never matches part of another" {
  expect find("t͡ʃ t ʃ tʃ", "t") == [1]
  expect find("t͡ʃ t ʃ tʃ", "t ʃ") == [1]
  expect find("eː e ẽ e\u{303} E", "e") == [1]
}

test "a symbol matches however its accent was typed" {
  expect find("ç c\u{327} c", "ç") == [0, 1]
  expect find("ç c\u{327} c", "c\u{327}") == [0, 1]
}

test "a sequence runs across marks, but not across a pause" {
  expect find("ɪ ç / ˈʃ p ʁ ɛ.ç‿ʃ ç, ˌʃ", "ç ʃ") == [1, 6, 8]
  expect find("ɪ ç | ʃ", "ç ʃ").is_empty()
}

test "occurrences may overlap, and a long target fits nowhere" {
  expect find("a a a", "a a") == [0, 1]
  expect find("a a", "a a a").is_empty()
}

test "any kind of space separates symbols" {
  expect Transcription.read(" a\u{a0}b\t\n c ").marked([]) == "a b c"
}

test "what can't be matched or marked is refused" {
  expect Transcription.read(" / ˈ") fails :no_symbols
  expect Transcription.read("[a b]") fails :bracket
  expect Transcription.read("a\u{200b} b") fails :invisible
  expect Transcription.read("a\u{1b}") fails :invisible
}

test "neighbors get their own brackets, and overlapping spans share them" {
  sounds = Transcription.read("ˈa b / c d.")
  expect sounds.marked([Span { start: 0, end: 1 }, Span { start: 1, end: 3 }]) == "ˈ[a] [b / c] d."
  expect sounds.marked([Span { start: 2, end: 4 }, Span { start: 1, end: 3 }]) == "ˈa [b / c d]."
  expect sounds.marked([Span { start: 0, end: 4 }, Span { start: 1, end: 2 }]) == "ˈ[a b / c d]."
}

test "what's shown reads back as the same symbols" (written: Text) {
  sounds = Transcription.read(written) catch _ { return }
  expect Transcription.read(sounds.marked([])) == sounds
}
