// The sounds and sequences that need work: reading them, and finding them in a phrase.
import ./pattern { Pattern, is_match }
import ./place { Place }
import ./spreadsheet { Mistake, Row }
import ./transcription { Span, Transcription }

// `lessons` is the number of separate lessons that it should appear in.
pub type Target { pub readonly pattern: Pattern, pub readonly lessons: Int } where lessons >= 1

pub fn Target.label(self) -> Text { @pattern.label() }

// Whether the symbols from `start` up to `end` are an occurrence of the target.
pub spec fn occurs_at(sounds: Transcription, target: Target, start: Int, end: Int) -> Bool {
  is_match(sounds, target.pattern, start, end)
}

// Of all the stretches of symbols, how many are occurrences.
pub spec fn times_in(sounds: Transcription, target: Target) -> Int {
  range_list(0, sounds.symbols.size).sum(start => {
    range_list(0, sounds.symbols.size + 1).count(end => occurs_at(sounds, target, start, end))
  })
}

// Occurrences may overlap.
pub fn Target.occurrences(self, sounds: Transcription) -> List<Span> {
  // None is invented, none is missed, and none is counted twice.
  claim every span in result { occurs_at(sounds, self, span.start, span.end) }
  claim every start in 0..sounds.symbols.size {
    every end in 0..sounds.symbols.size + 1 {
      if occurs_at(sounds, self, start, end) {
        any span in result { span.start == start and span.end == end }
      }
    }
  }

  claim every i, span in result {
    every earlier in 0..i { result[earlier] != span }
  }

  claim result.size == times_in(sounds, self)

  var spans = List<Span>()
  for start in 0..sounds.symbols.size {
    span = Span { start, end: start + @pattern.symbols.size }
    if span.end <= sounds.symbols.size and @pattern.matches(sounds, span) { spans.push(span) }
  }

  spans
}

// In a role with no word breaks, each phrase would pass for one word, so places are refused.
pub fn read(text: Str, role_has_word_breaks: Bool) -> List<Target> {
  rows = spreadsheet.rows(text, ["target", "lessons"], optional: ["place"])
  var targets = List<Target>()
  for row in rows {
    wanted = read_pattern(row)
    lessons = row.number_in("lessons", "a whole number from 1 up", read_lesson_count)
    if targets.any(earlier => earlier.pattern.is_same_as(wanted)) {
      fail row.mistake("the target {wanted.name()} is already listed")
    }

    targets.push(Target { pattern: wanted, lessons })
  }

  if targets.is_empty() { fail Mistake { message: "there are no targets" } }
  if not role_has_word_breaks
      and rows.first_where(each => not each.text("place").is_empty()) is some(row) {
    fail row.mistake("a place needs word breaks, but no phrase of the role has / or ‿")
  }

  targets
}

fn read_pattern(row: Row) -> Pattern {
  sounds = row.transcription("target")
  cell = row.text("place")
  if cell.is_empty() { return Pattern(sounds, none) }

  wanted = Place.from_name(cell.lower_ascii()) else fail row.mistake(
    "\"place\" has to be initial, medial, final, across or empty, and not \"{cell}\""
  )

  if wanted == :across and sounds.symbols.size == 1 {
    fail row.mistake("\"place\" can't be across for a single symbol")
  }

  Pattern(sounds, wanted)
}

fn read_lesson_count(text: Str) -> Int? {
  count = try text.to_int()
  if count >= 1 { count } else { none }
}
