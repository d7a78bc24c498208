// The sounds and sequences that need work, and reading them.
import unicode
import ./pattern { Pattern }
import ./place { Place }
import ./spreadsheet { Mistake, Row }

// The members of a group, or one pattern by itself.
pub type Target {
  pub readonly group: Text?,
  pub readonly members: List<Pattern>,
  pub readonly lessons: Int,  // the number of separate lessons that it should appear in
} where members.size >= 1 and (group is not none or members.size == 1) and lessons >= 1

pub fn Target.label(self) -> Text {
  if @group is some(name) { "\{{name}}" } else { @members[0].label() }
}

// In a role with no word breaks, each phrase would pass for one word, so places are refused.
pub fn read(text: Str, role_has_word_breaks: Bool) -> List<Target> {
  rows = spreadsheet.rows(text, ["target", "lessons"], optional: ["place", "group"])
  var targets = List<Target>()
  for row in rows {
    pattern = read_pattern(row)
    name = unicode.nfc(row.text("group"))
    group: Text? = if name.is_empty() { none } else { name }
    if group is not none and targets.find_where(earlier => earlier.group == group) is some(at) {
      check_same_lessons(row, targets[at])
      check_not_listed(row, pattern, group, targets)
      targets[at].members.push(pattern)
    } else {
      lessons = read_lessons(row)
      check_not_listed(row, pattern, group, targets)
      targets.push(Target { group, members: [pattern], lessons })
    }
  }

  if targets.is_empty() { fail Mistake { message: "there are no targets" } }
  if not role_has_word_breaks
      and rows.first_where(each => not each.text("place").is_empty()) is some(row) {
    fail row.mistake("a place needs word breaks, but no phrase of the role has / or ‿")
  }

  targets
}

fn read_pattern(row: Row) -> Pattern {
  sounds = row.transcription("target")
  cell = row.text("place")
  if cell.is_empty() { return Pattern(sounds, none) }

  place = Place.from_name(cell.lower_ascii()) else fail row.mistake(
    "\"place\" has to be initial, medial, final, across or empty, and not \"{cell}\""
  )

  if place == :across and sounds.symbols.size == 1 {
    fail row.mistake("\"place\" can't be across for a single symbol")
  }

  Pattern(sounds, place)
}

// A pattern may be listed once in each group, and once outside them.
fn check_not_listed(row: Row, pattern: Pattern, group: Text?, targets: [Target]) {
  for earlier in targets {
    if earlier.group == group and earlier.members.any(member => member.is_same_as(pattern)) {
      fail row.mistake("the target {pattern.name()} is already listed")
    }
  }
}

fn check_same_lessons(row: Row, group: Target) {
  if not row.text("lessons").is_empty() and read_lessons(row) != group.lessons {
    fail row.mistake(
      "\"lessons\" has to be empty, or {group.lessons} as in the first row of {group.label()}"
    )
  }
}

fn read_lessons(row: Row) -> Int {
  row.integer("lessons", "a whole number from 1 up", read_lesson_count)
}

fn read_lesson_count(text: Str) -> Int? {
  count = try text.to_int()
  if count >= 1 { count } else { none }
}
