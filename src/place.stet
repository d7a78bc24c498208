// Where in its word a stretch of symbols stands.
part proofs/place

import ./transcription { Span, Transcription, word_ends_at }

pub type Place = initial | medial | final | across

// Whether the symbols from `start` up to `end` are in this place.
pub spec fn is_in_place(sounds: Transcription, start: Int, end: Int, place: Place) -> Bool {
  is_one_word = every at in start + 1..end { not word_ends_at(sounds, at) }
  match place {
    :initial => is_one_word and word_ends_at(sounds, start)
    :medial => is_one_word and not word_ends_at(sounds, start) and not word_ends_at(sounds, end)
    :final => is_one_word and word_ends_at(sounds, end)
    :across => not is_one_word
  }
}

pub fn Place.fits(self, sounds: Transcription, span: Span) -> Bool {
  require 0 <= span.start < span.end <= sounds.symbols.size
  claim result == is_in_place(sounds, span.start, span.end, self)

  for at in span.start + 1..span.end {
    if sounds.is_word_edge(at) { return self == :across }
  }

  begins_word = sounds.is_word_edge(span.start)
  ends_word = sounds.is_word_edge(span.end)
  match self {
    :initial => begins_word
    :medial => not begins_word and not ends_word
    :final => ends_word
    :across => false
  }
}
