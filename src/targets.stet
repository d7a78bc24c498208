// The sounds and sequences that need work: reading them, and finding them in a phrase.
part proofs/targets

import unicode
import ./pattern { Pattern, is_match }
import ./place { Place }
import ./spreadsheet { Mistake, Row }
import ./transcription { Span, Transcription }

// The members of a group, or one pattern by itself.
pub type Target {
  pub readonly group: Text?,
  pub readonly members: List<Pattern>,
  pub readonly lessons: Int,  // the number of separate lessons that it should appear in
} where members.size >= 1 and (group is not none or members.size == 1) and lessons >= 1

// What a member would be if it were listed by itself.
pub fn Target.of_member(member: Pattern) -> Target {
  claim result.group is none and result.members == [member]

  Target { group: none, members: [member], lessons: 1 }
}

pub fn Target.label(self) -> Text {
  if @group is some(name) { "\{{name}}" } else { @members[0].label() }
}

// Whether the symbols from `start` up to `end` are an occurrence of the target.
pub spec fn occurs_at(sounds: Transcription, target: Target, start: Int, end: Int) -> Bool {
  any member in target.members { is_match(sounds, member, start, end) }
}

// How many of the stretches that begin at `start` and end before `limit` are occurrences.
spec fn times_from(sounds: Transcription, target: Target, start: Int, limit: Int) -> Int {
  range_list(0, limit).count(end => occurs_at(sounds, target, start, end))
}

// Of all the stretches of symbols, how many are occurrences.
pub spec fn times_found(sounds: Transcription, target: Target) -> Int {
  opaque

  claim result >= 0

  size = sounds.symbols.size
  range_list(0, size).sum(start => times_from(sounds, target, start, size + 1))
}

// The sizes of the shortest member and the longest.
fn Target.size_range(self) -> (Size, Size) {
  claim 1 <= result.0 <= result.1
  claim every member in @members { result.0 <= member.symbols.size <= result.1 }

  var shortest = @members[0].symbols.size, longest = shortest
  for member in @members {
    shortest = min(shortest, member.symbols.size)
    longest = max(longest, member.symbols.size)
  }

  (shortest, longest)
}

fn Target.matches(self, sounds: Transcription, span: Span) -> Bool {
  require 0 <= span.start < span.end <= sounds.symbols.size
  claim result == occurs_at(sounds, self, span.start, span.end)

  @members.any(member => member.matches(sounds, span))
}

// Occurrences may overlap, but a stretch that several members match is only one.
pub fn Target.occurrences(self, sounds: Transcription) -> List<Span> {
  // None is invented, none is missed, and none is counted twice.
  claim every span in result { occurs_at(sounds, self, span.start, span.end) }
  claim every start in 0..sounds.symbols.size {
    every end in 0..sounds.symbols.size + 1 {
      if occurs_at(sounds, self, start, end) {
        any span in result { span.start == start and span.end == end }
      }
    }
  }

  claim every i, span in result {
    every earlier in 0..i { result[earlier] != span }
  }

  claim result.size == times_found(sounds, self)

  // Each stretch that's of a size to match is tried once, against all the members together.
  size = sounds.symbols.size
  (shortest, longest) = @size_range()
  var spans = List<Span>()
  for start in 0..size {
    spec before = spans.size
    limit = min(start + longest, size) + 1
    first = min(start + shortest, limit)
    for end in first..limit {
      invariant are_found_before(spans, sounds, self, start, end)
      invariant spans.size == before + times_from(sounds, self, start, end)

      span = Span { start, end }
      if @matches(sounds, span) { spans.push(span) }
    }

    proof none_between(sounds, self, start, limit, size + 1)
  }

  spans
}

// In a role with no word breaks, each phrase would pass for one word, so places are refused.
pub fn read(text: Str, role_has_word_breaks: Bool) -> List<Target> {
  rows = spreadsheet.rows(text, ["target", "lessons"], optional: ["place", "group"])
  var targets = List<Target>()
  for row in rows {
    pattern = read_pattern(row)
    name = unicode.nfc(row.text("group"))
    group: Text? = if name.is_empty() { none } else { name }
    if group is not none and targets.find_where(earlier => earlier.group == group) is some(at) {
      check_same_lessons(row, targets[at])
      check_not_listed(row, pattern, group, targets)
      targets[at].members.push(pattern)
    } else {
      lessons = read_lessons(row)
      check_not_listed(row, pattern, group, targets)
      targets.push(Target { group, members: [pattern], lessons })
    }
  }

  if targets.is_empty() { fail Mistake { message: "there are no targets" } }
  if not role_has_word_breaks
      and rows.first_where(each => not each.text("place").is_empty()) is some(row) {
    fail row.mistake("a place needs word breaks, but no phrase of the role has / or ‿")
  }

  targets
}

fn read_pattern(row: Row) -> Pattern {
  sounds = row.transcription("target")
  cell = row.text("place")
  if cell.is_empty() { return Pattern(sounds, none) }

  place = Place.from_name(cell.lower_ascii()) else fail row.mistake(
    "\"place\" has to be initial, medial, final, across or empty, and not \"{cell}\""
  )

  if place == :across and sounds.symbols.size == 1 {
    fail row.mistake("\"place\" can't be across for a single symbol")
  }

  Pattern(sounds, place)
}

// A pattern may be listed once in each group, and once outside them.
fn check_not_listed(row: Row, pattern: Pattern, group: Text?, targets: [Target]) {
  for earlier in targets {
    if earlier.group == group and earlier.members.any(member => member.is_same_as(pattern)) {
      fail row.mistake("the target {pattern.name()} is already listed")
    }
  }
}

fn check_same_lessons(row: Row, group: Target) {
  if not row.text("lessons").is_empty() and read_lessons(row) != group.lessons {
    fail row.mistake(
      "\"lessons\" has to be empty, or {group.lessons} as in the first row of {group.label()}"
    )
  }
}

fn read_lessons(row: Row) -> Int {
  row.integer("lessons", "a whole number from 1 up", read_lesson_count)
}

fn read_lesson_count(text: Str) -> Int? {
  count = try text.to_int()
  if count >= 1 { count } else { none }
}
