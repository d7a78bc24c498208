// What one row of the targets asks for: some symbols, and maybe their place in the word.
import ./place { Place, is_in_place }
import ./transcription { Span, Transcription, spells }

pub type Pattern {
  pub readonly symbols: List<Text>,
  pub readonly typed: List<Text>,
  pub readonly place: Place?,  // none means anywhere
} where symbols.size >= 1
  claim spells(@typed, @symbols)

pub fn Pattern.new(sounds: Transcription, place: Place?) -> Pattern {
  Pattern { symbols: sounds.symbols, typed: sounds.typed, place }
}

pub fn Pattern.is_same_as(self, other: Pattern) -> Bool {
  @symbols == other.symbols and @place == other.place
}

pub fn Pattern.name(self) -> Text { @typed.join(" ") + @place_note() }
pub fn Pattern.label(self) -> Text { "[{@typed.join(" ")}]{@place_note()}" }

fn Pattern.place_note(self) -> Text {
  if @place is some(place) { " ({place.name})" } else { "" }
}

spec fn stands_at(symbols: [Text], sequence: [Text], start: Int) -> Bool {
  0 <= start
    and start + sequence.size <= symbols.size
    and every i in 0..sequence.size { symbols[start + i] == sequence[i] }
}

// Whether the symbols from `start` up to `end` are just the pattern's, and are in its place.
pub spec fn is_match(sounds: Transcription, pattern: Pattern, start: Int, end: Int) -> Bool {
  end == start + pattern.symbols.size
    and stands_at(sounds.symbols, pattern.symbols, start)
    and if pattern.place is some(place) { is_in_place(sounds, start, end, place) }
}

pub fn Pattern.matches(self, sounds: Transcription, span: Span) -> Bool {
  require 0 <= span.start < span.end <= sounds.symbols.size
  claim result == is_match(sounds, self, span.start, span.end)

  if sounds.symbols[span.start..span.end] != @symbols { return false }
  place = @place else return true
  place.fits(sounds, span)
}

// Whether the phrase has the whole symbols in a row, in any place.
pub fn Pattern.has_symbols_in(self, sounds: Transcription) -> Bool {
  for start in 0..sounds.symbols.size {
    if sounds.symbols[start..].starts_with(@symbols) { return true }
  }

  false
}

// Whether the phrase has the letters, however they're divided into symbols.
pub fn Pattern.has_letters_in(self, sounds: Transcription) -> Bool {
  sounds.symbols.join("").contains(@symbols.join(""))
}
