// All that the coach asks for, and an index of where the role has each target.
import ./load { Amount, Load }
import ./role { Phrase }
import ./targets { Target }
import ./transcription

// A phrase has this target `count` times.
pub data Hit { target: Size, count: Int }

// Phrases, targets and lessons are known everywhere by their positions in these lists.
pub type Brief {
  pub readonly phrases: List<Phrase>,
  pub readonly targets: List<Target>,
  pub readonly limits: List<Load>,         // one for each lesson
  pub readonly longest_ms: Amount,         // for an excerpt of more than one phrase
  pub readonly hits: List<List<Hit>>,      // for each phrase, the targets that it has
  pub readonly sources: List<List<Size>>,  // for each target, the phrases that have it
}

pub fn Brief.new(
  take phrases: List<Phrase>,
  take targets: List<Target>,
  take limits: List<Load>,
  longest_ms: Amount,
) -> Brief {
  var hits = List.filled(phrases.size, List<Hit>())
  var sources = List.filled(targets.size, List<Size>())
  for at, phrase in phrases {
    for target, wanted in targets {
      count = transcription.occurrences(phrase.sounds.symbols, wanted.symbols).size
      if count == 0 { continue }
      hits[at].push(Hit { target, count })
      sources[target].push(at)
    }
  }

  Brief { phrases, targets, limits, longest_ms, hits, sources }
}
