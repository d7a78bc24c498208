// The sounds and sequences that need work.
import ./spreadsheet { Mistake }
import ./transcription { spells }

// `lessons` is the number of separate lessons that it should appear in.
pub type Target {
  pub readonly symbols: List<Text>,
  pub readonly typed: List<Text>,
  pub readonly lessons: Int,
} where symbols.size >= 1 and lessons >= 1
  claim spells(@typed, @symbols)

pub fn Target.name(self) -> Text { @typed.join(" ") }

pub fn read(text: Str) -> List<Target> {
  var targets = List<Target>()
  for row in spreadsheet.rows(text, ["target", "lessons"]) {
    sounds = row.transcription("target")
    lessons = row.number_in("lessons", "a whole number from 1 up", read_lesson_count)
    target = Target { symbols: sounds.symbols, typed: sounds.typed, lessons }
    if targets.any(earlier => earlier.symbols == target.symbols) {
      fail row.mistake("the target {target.name()} is already listed")
    }

    targets.push(target)
  }

  if targets.is_empty() { fail Mistake { message: "there are no targets" } }
  targets
}

fn read_lesson_count(text: Str) -> Int? {
  count = try text.to_int()
  if count >= 1 { count } else { none }
}
