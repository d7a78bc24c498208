// Lemmas about finding and counting occurrences.
part of occurrences

spec fn comes_before(span: Span, start: Int, end: Int) -> Bool {
  span.start < start or (span.start == start and span.end < end)
}

// The spans are the occurrences that come before a stretch, in order.
spec fn are_found_before(
  spans: [Span],
  sounds: Transcription,
  members: [Pattern],
  start: Int,
  end: Int,
) -> Bool {
  (every span in spans {
    occurs_at(sounds, members, span.start, span.end) and comes_before(span, start, end)
  })
    and (every i, span in spans {
      every earlier in 0..i { spans[earlier] != span }
    })
    and every from: Int {
      every to: Int {
        if occurs_at(sounds, members, from, to) and (from < start or (from == start and to < end)) {
          any span in spans { span.start == from and span.end == to }
        }
      }
    }
}

proof fn none_between(sounds: Transcription, members: [Pattern], start: Int, low: Int, high: Int) {
  require 0 <= low <= high, every end in low..high { not occurs_at(sounds, members, start, end) }
  claim times_from(sounds, members, start, high) == times_from(sounds, members, start, low)
  decreases high - low

  if low < high { none_between(sounds, members, start, low, high - 1) }
}

// If a group has some symbols anywhere, adding them in a place never changes its count.
pub proof fn no_member_counts_again(
  sounds: Transcription,
  before: [Pattern],
  after: [Pattern],
  added: Pattern,
) {
  require after == before + [added]
  require any member in before { member.symbols == added.symbols and member.place is none }
  claim times_found(sounds, after) == times_found(sounds, before)

  prove every start: Int {
    every end: Int {
      occurs_at(sounds, after, start, end) == occurs_at(sounds, before, start, end)
    }
  }
}
