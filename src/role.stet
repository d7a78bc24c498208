// The singer's phrases, in the order of the score.
import ./load { Load }
import ./spreadsheet { Mistake, Row }
import ./transcription { Transcription }

pub data Phrase {
  row: Int,
  scene: Text,
  bar: Text,
  words: Text,
  sounds: Transcription,
  load: Load,
  follows_on: Bool,  // whether an excerpt may run into this phrase from the one before
}

pub fn read(text: Str) -> List<Phrase> {
  var phrases = List<Phrase>()
  for row in spreadsheet.rows(text, ["scene", "seconds", "effort", "sounds"]) {
    phrase = read_phrase(row, phrases.last())
    phrases.push(phrase)
  }

  if phrases.is_empty() { fail Mistake { message: "there are no phrases" } }
  phrases
}

// An empty scene cell continues the scene above. A blank row is a break within a scene.
fn read_phrase(row: Row, previous: read Phrase?) -> Phrase {
  var scene = row.text("scene")
  if scene.is_empty() {
    scene = previous?.scene else fail row.mistake("\"scene\" is empty")
  }

  ms = row.number_in("seconds", load.time_format, load.read_seconds)
  effort = row.number_in("effort", load.effort_format, load.read_effort)
  Phrase {
    row: row.number,
    follows_on: previous is some(above) and above.scene == scene and above.row + 1 == row.number,
    scene,
    bar: row.text("bar"),
    words: row.text("words"),
    sounds: row.transcription("sounds"),
    load: Load { ms, effort },
  }
}
