// A phrase's phonetic transcription, and reading its symbols.
part words, brackets, proofs/transcription

import unicode

// `gaps[i]` is what's written before `symbols[i]`, and the last gap is what follows them all. Gaps
// hold spaces and marks, which are shown on the sheets but never matched.
pub type Transcription {
  pub readonly symbols: List<Text>,  // in their standard spelling, for matching
  pub readonly typed: List<Text>,    // the same symbols in the coach's spelling, for printing
  gaps: List<Text>,
} where typed.size == symbols.size and gaps.size == symbols.size + 1
  claim spells(@typed, @symbols)

// Each symbol that's printed is a spelling of the one that's matched at its position.
pub spec fn spells(typed: [Text], symbols: [Text]) -> Bool {
  typed.size == symbols.size and every at, symbol in typed {
    if standard_spelling(symbol) returns standard { standard == symbols[at] }
  }
}

// The symbols from `start` up to, but not including, `end`.
pub data Span { start: Int, end: Int }

pub table Problem | message: Str {
  no_symbols      | "has no symbols"
  bracket         | "has a square bracket, which the sheets keep for marking targets"
  invisible       | "has an invisible character, which would stop a symbol from matching"
  length_mark     | "has a symbol that begins with a length mark, which has to touch its sound"
  diacritic       | "has a stray accent, ˑ or raised letter, which has to touch its sound"
}

// Spaces, word breaks, syllable breaks, stress, liaison, commas and ellipses aren't sounds.
fn is_separator(c: Char) -> Bool { c is ' ' | '/' | '.' | 'ˈ' | 'ˌ' | '‿' | ',' | '…' }

// Some alphabets use these for sounds, so they're only marks at a symbol's edge.
fn is_apostrophe(c: Char) -> Bool { c is '\'' | '‘' | '’' }
fn is_punctuation(c: Char) -> Bool { c is '!' | '?' | ';' | '–' | '—' }

// Splits what stands between separators into the stress marks, the symbol and the punctuation.
fn split_edge_marks(piece: Str) -> (Str, Str, Str) {
  claim result.0.bytes + result.1 + result.2 == piece

  if piece.char_list().all(c => is_apostrophe(c) or is_punctuation(c)) { return ("", piece, "") }

  (stress, rest) = unicode.split_prefix_where(piece, is_apostrophe)
  (symbol, punctuation) = unicode.split_suffix_where(rest, is_punctuation)
  (stress, symbol, punctuation)
}

// Writes a keyboard's g and colon as the IPA's ɡ and ː. Accents are taken off and put back, since
// a composed letter such as ǧ hides a g.
fn standard_spelling(symbol: Str) -> Text {
  unicode.nfc(unicode.nfd(symbol).replace("g", "ɡ").replace(":", "ː"))
}

// What's wrong with the symbol, if it's a mark that was parted from its sound. A raised letter may
// come first in a symbol, as in ʰt.
fn parted_mark(symbol: Str) -> Problem? {
  first = try symbol.chars.first()
  if first == 'ː' { return :length_mark }

  is_diacritic = first == 'ˑ'
    or unicode.category(first) is :nonspacing_mark | :spacing_mark | :enclosing_mark
    or symbol.chars.all(c => c is 'ʰ' | 'ʲ' | 'ʷ' | 'ˠ' | 'ˤ')
  if is_diacritic { :diacritic } else { none }
}

// If there are parted marks of both kinds, the message names the length mark, wherever it stands.
fn check_no_mark_is_parted(symbols: [Text]) {
  problems = symbols.filter_map(symbol => parted_mark(symbol))
  if problems.has(:length_mark) { fail Problem.length_mark }
  if problems.first() is some(problem) { fail problem }
}

// Leaves single spaces, and Unicode's composed form, so that ç is the same however it was typed.
fn tidy(written: Str) -> Text { unicode.words(unicode.nfc(written)).join(" ") }

// Symbols are whatever stands between spaces and marks.
pub fn Transcription.read(written: Str) -> Transcription {
  // Apart from its brackets, what's shown is what was typed.
  claim if succeeds { with_brackets(result, []) == tidy(written) }

  text = tidy(written)
  for c in text.chars {
    if c is '[' | ']' { fail Problem.bracket }
    if c.is_unsafe_to_print() or unicode.is_default_ignorable(c) { fail Problem.invisible }
  }

  var typed = List<Text>(), gaps = List<Text>(), gap = "", rest = text[..]
  loop {
    invariant gaps.size == typed.size and joined(gaps, typed, typed.size) + gap + rest == text

    (separators, from_piece) = unicode.split_prefix_where(rest, is_separator)
    gap.add(separators)
    if from_piece.is_empty() { break }

    (piece, after_piece) = unicode.split_prefix_where(from_piece, c => not is_separator(c))
    (stress, symbol, punctuation) = split_edge_marks(piece)
    gaps.push(gap + stress)
    typed.push(symbol)
    gap = punctuation
    rest = after_piece
  }

  gaps.push(gap)
  symbols = typed.map(symbol => standard_spelling(symbol))
  if symbols.is_empty() { fail Problem.no_symbols }
  check_no_mark_is_parted(symbols)
  sounds = Transcription { symbols, typed, gaps }
  proof no_spans_add_nothing(sounds, sounds.typed.size)
  sounds
}
