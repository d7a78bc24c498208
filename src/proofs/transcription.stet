// Lemmas about what a marked transcription shows.
part of transcription

// The first `count` symbols, each with the gap before it.
spec fn joined(gaps: [Text], typed: [Text], count: Int) -> [u8] {
  if count <= 0 or count > gaps.size or count > typed.size { return [] }
  joined(gaps, typed, count - 1) + gaps[count - 1] + typed[count - 1]
}

proof fn no_spans_add_nothing(sounds: Transcription, count: Size) {
  claim marked_up_to(sounds, [], count) == joined(sounds.gaps, sounds.typed, count)

  if count > 0 { no_spans_add_nothing(sounds, count - 1) }
}

// To someone who reads from the left, one bracket is open at a symbol that's in a span, and none at
// any other. That includes the position after the last symbol, so every bracket is closed.
pub proof fn brackets_enclose_the_spans(spans: [Span], at: Size) {
  require every span in spans { span.start >= 0 }
  claim range_list(0, at + 1).count(i => opens_at(spans, i))
      - range_list(0, at).count(i => closes_at(spans, i))
    == if is_in_span(spans, at) { 1 } else { 0 }

  if at > 0 { brackets_enclose_the_spans(spans, at - 1) }
}
