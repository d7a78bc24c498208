// All that the coach asks for, and an index of where the role has each target.
import ./load { Amount, Load }
import ./role { Phrase, are_linked }
import ./targets { Target }
import ./transcription

// A phrase has this target `count` times.
pub data Hit { target: Size, count: Int }

// Phrases, targets and lessons are known everywhere by their positions in these lists.
pub type Brief {
  pub readonly phrases: List<Phrase>,
  pub readonly targets: List<Target>,
  pub readonly limits: List<Load>,         // one for each lesson
  pub readonly longest_ms: Amount,         // for an excerpt of more than one phrase
  pub readonly hits: List<List<Hit>>,      // for each phrase, the targets that it has
  pub readonly sources: List<List<Size>>,  // for each target, the phrases that have it
  pub readonly most_targets: Int,          // the most different targets in one phrase
  pub readonly typical: Load,              // the phrases' median length and median effort
}
  claim are_linked(@phrases)

pub fn Brief.new(
  take phrases: List<Phrase>,
  take targets: List<Target>,
  take limits: List<Load>,
  longest_ms: Amount,
) -> Brief {
  proved require are_linked(phrases)

  // The claims about a course are about the role, targets and limits that the coach gave.
  claim result.phrases == old phrases and result.targets == old targets
  claim result.limits == old limits and result.longest_ms == longest_ms

  var hits = List.filled(phrases.size, List<Hit>())
  var sources = List.filled(targets.size, List<Size>())
  for at, phrase in phrases {
    for target, wanted in targets {
      count = transcription.occurrences(phrase.sounds.symbols, wanted.symbols).size
      if count == 0 { continue }
      hits[at].push(Hit { target, count })
      sources[target].push(at)
    }
  }

  most_targets = hits.map(found => found.size).max() else panic("a role has phrases")
  typical = Load {
    ms: median(phrases.map(phrase => phrase.load.ms)),
    effort: median(phrases.map(phrase => phrase.load.effort)),
  }

  Brief { phrases, targets, limits, longest_ms, hits, sources, most_targets, typical }
}

fn median(amounts: [Amount]) -> Amount {
  require not amounts.is_empty()

  amounts.sorted()[amounts.size / 2]
}

// The most lessons that the role could give a target if the others didn't matter, up to the number
// requested. Each lesson needs a phrase of its own, so this is a matching of lessons to phrases.
pub fn Brief.supply(self, target: Size) -> Int {
  // The shortest lesson goes first and takes the hardest phrase that it can. Whatever it leaves
  // that it could have taken is easier, and short enough for every later lesson.
  var left = copy @sources[target], supplied = 0
  left.sort_by(phrase => -@phrases[phrase].load.effort)
  for limit in @limits.sorted_by(each => each.ms) {
    at = left.find_where(phrase => @phrases[phrase].load.is_within(limit)) else continue
    _ = left.remove(at)
    supplied += 1
  }

  min(supplied, @targets[target].lessons)
}
