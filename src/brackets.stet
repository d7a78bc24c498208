// Marking stretches of a transcription with square brackets.
part of transcription

spec fn is_in_span(spans: [Span], at: Int) -> Bool {
  any span in spans { span.start <= at < span.end }
}

// Whether one span has both this symbol and the one before it.
spec fn is_tied_back(spans: [Span], at: Int) -> Bool {
  any span in spans { span.start < at < span.end }
}

spec fn opens_at(spans: [Span], at: Int) -> Bool {
  is_in_span(spans, at) and not is_tied_back(spans, at)
}

spec fn closes_at(spans: [Span], at: Int) -> Bool {
  is_in_span(spans, at) and not is_tied_back(spans, at + 1)
}

spec fn bracketed(symbol: [u8], spans: [Span], at: Int) -> [u8] {
  (if opens_at(spans, at) { "[".bytes } else { [] })
    + symbol
    + if closes_at(spans, at) { "]".bytes } else { [] }
}

// The first `count` symbols, each with the gap before it and any brackets.
spec fn marked_up_to(sounds: Transcription, spans: [Span], count: Int) -> [u8] {
  if count <= 0 or count > sounds.symbols.size { return [] }
  at = count - 1
  marked_up_to(sounds, spans, at) + sounds.gaps[at] + bracketed(sounds.typed[at], spans, at)
}

pub spec fn with_brackets(sounds: Transcription, spans: [Span]) -> [u8] {
  marked_up_to(sounds, spans, sounds.symbols.size) + sounds.gaps[sounds.symbols.size]
}

// Writes the transcription with square brackets around each span. Spans that overlap share a pair.
pub fn Transcription.marked(self, spans: [Span]) -> Text {
  claim result == with_brackets(self, spans)

  var text = ""
  for at, symbol in @typed {
    invariant text == marked_up_to(self, spans, at)

    is_inside = spans.any(span => span.start <= at < span.end)
    text.add(@gaps[at])
    if is_inside and not spans.any(span => span.start < at < span.end) { text.add("[") }
    text.add(symbol)
    if is_inside and not spans.any(span => span.start < at + 1 < span.end) { text.add("]") }
  }

  text + @gaps[@symbols.size]
}
