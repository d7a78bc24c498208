// The singer's phrases, in the order of the score.
import ./load { Load }
import ./spreadsheet { Mistake, Row }
import ./transcription { Transcription }

pub data Phrase {
  row: Int,
  scene: Text,
  bar: Text,
  words: Text,
  sounds: Transcription,
  load: Load,
  follows_on: Bool,  // whether an excerpt may run into this phrase from the one before
}

// A phrase follows on exactly when it's in the same scene as the one before, on the very next row.
pub spec fn are_linked(phrases: [Phrase]) -> Bool {
  every at, phrase in phrases {
    phrase.follows_on
      == (at > 0
        and phrase.scene == phrases[at - 1].scene
        and phrase.row == phrases[at - 1].row + 1)
  }
}

pub fn read(text: Str) -> List<Phrase> {
  claim if succeeds { are_linked(result) }
  claim if succeeds {
    any spreadsheet.rows(parsed, _, _) returned rows {
      parsed == text
        and any read_phrases(given) returned found { identical(given, rows) and found == result }
    }
  }

  required = ["scene", "seconds", "effort", "sounds"]
  phrases = read_phrases(spreadsheet.rows(text, required, optional: ["bar", "words"]))
  if phrases.is_empty() { fail Mistake { message: "there are no phrases" } }
  phrases
}

fn read_phrases(rows: [Row]) -> List<Phrase> {
  claim if succeeds { are_linked(result) }

  // Each row gives one phrase, which has that row's number and scene.
  claim if succeeds {
    result.size == rows.size and every at, row in rows { result[at].row == row.number }
  }

  claim if succeeds {
    every at, row in rows {
      if row.text("scene") returns scene {
        if scene.is_empty() {
          at > 0 and result[at].scene == result[at - 1].scene
        } else {
          result[at].scene == scene
        }
      }
    }
  }

  // Its length, effort and sounds come from its own row too.
  claim if succeeds {
    every at, row in rows {
      (if row.text("seconds") returns cell { load.read_seconds(cell) == result[at].load.ms })
        and (if row.text("effort") returns cell {
          load.read_effort(cell) == result[at].load.effort
        })
        and if row.transcription("sounds") returns sounds { sounds == result[at].sounds }
    }
  }

  // So do the bar and the words that are printed with it.
  claim if succeeds {
    every at, row in rows {
      (if row.text("bar") returns cell { cell == result[at].bar })
        and if row.text("words") returns cell { cell == result[at].words }
    }
  }

  var phrases = List<Phrase>()
  for row in rows {
    phrase = read_phrase(row, phrases.last())
    phrases.push(phrase)
  }

  phrases
}

// An empty scene cell continues the scene above. A blank row is a break within a scene.
fn read_phrase(row: Row, previous: read Phrase?) -> Phrase {
  var scene = row.text("scene")
  if scene.is_empty() {
    scene = previous?.scene else fail row.mistake("\"scene\" is empty")
  }

  ms = row.integer("seconds", load.time_format, load.read_seconds)
  effort = row.integer("effort", load.effort_format, load.read_effort)
  Phrase {
    row: row.number,
    follows_on: previous is some(above) and above.scene == scene and above.row + 1 == row.number,
    scene,
    bar: row.text("bar"),
    words: row.text("words"),
    sounds: row.transcription("sounds"),
    load: Load { ms, effort },
  }
}
