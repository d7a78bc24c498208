// Finds where a phrase has a target's members: all of them together, or one by itself.
part proofs/occurrences

import ./pattern { Pattern, is_match }
import ./transcription { Span, Transcription }

// Whether the symbols from `start` up to `end` match one of the members.
pub spec fn occurs_at(sounds: Transcription, members: [Pattern], start: Int, end: Int) -> Bool {
  any member in members { is_match(sounds, member, start, end) }
}

// How many of the stretches that begin at `start` and end before `limit` are occurrences.
spec fn times_from(sounds: Transcription, members: [Pattern], start: Int, limit: Int) -> Int {
  range_list(0, limit).count(end => occurs_at(sounds, members, start, end))
}

// Of all the stretches of symbols, how many are occurrences.
pub spec fn times_found(sounds: Transcription, members: [Pattern]) -> Int {
  opaque

  claim result >= 0

  size = sounds.symbols.size
  range_list(0, size).sum(start => times_from(sounds, members, start, size + 1))
}

// The sizes of the shortest member and the longest.
fn size_range(members: [Pattern]) -> (Size, Size) {
  require not members.is_empty()
  claim 1 <= result.0 <= result.1
  claim every member in members { result.0 <= member.symbols.size <= result.1 }

  var shortest = members[0].symbols.size, longest = shortest
  for member in members {
    shortest = min(shortest, member.symbols.size)
    longest = max(longest, member.symbols.size)
  }

  (shortest, longest)
}

fn any_matches(members: [Pattern], sounds: Transcription, span: Span) -> Bool {
  require 0 <= span.start < span.end <= sounds.symbols.size
  claim result == occurs_at(sounds, members, span.start, span.end)

  members.any(member => member.matches(sounds, span))
}

// Occurrences may overlap, but a stretch that several members match is only one.
pub fn of(members: [Pattern], sounds: Transcription) -> List<Span> {
  // None is invented, none is missed, and none is counted twice.
  claim every span in result { occurs_at(sounds, members, span.start, span.end) }
  claim every start in 0..sounds.symbols.size {
    every end in 0..sounds.symbols.size + 1 {
      if occurs_at(sounds, members, start, end) {
        any span in result { span.start == start and span.end == end }
      }
    }
  }

  claim every i, span in result {
    every earlier in 0..i { result[earlier] != span }
  }

  claim result.size == times_found(sounds, members)

  // Each stretch that's of a size to match is tried once, against all the members together.
  size = sounds.symbols.size
  (shortest, longest) = size_range(members)
  var spans = List<Span>()
  for start in 0..size {
    spec before = spans.size
    limit = min(start + longest, size) + 1
    first = min(start + shortest, limit)
    for end in first..limit {
      invariant are_found_before(spans, sounds, members, start, end)
      invariant spans.size == before + times_from(sounds, members, start, end)

      span = Span { start, end }
      if any_matches(members, sounds, span) { spans.push(span) }
    }

    proof none_between(sounds, members, start, limit, size + 1)
  }

  spans
}
