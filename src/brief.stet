// All that the coach asks for, and an index of where the role has each target.
import ./load { Amount, Load }
import ./occurrences { occurs_at, times_found }
import ./pattern { Pattern }
import ./role { Phrase, are_linked }
import ./targets { Target }

// A phrase has this target `count` times.
pub data Hit { target: Size, count: Int }

pub spec fn times_sung_in(phrase: Phrase, members: [Pattern]) -> Int {
  claim result >= 0 and (result > 0) == is_sung_in(phrase, members)

  times_found(phrase.sounds, members)
}

pub spec fn is_sung_in(phrase: Phrase, members: [Pattern]) -> Bool {
  opaque

  any start in 0..phrase.sounds.symbols.size {
    any end in 0..phrase.sounds.symbols.size + 1 { occurs_at(phrase.sounds, members, start, end) }
  }
}

// The hits are the targets that the phrase has, each once and with its true count.
pub spec fn are_hits_of(hits: [Hit], phrase: Phrase, targets: [Target]) -> Bool {
  (every hit in hits {
    hit.target < targets.size
      and hit.count == times_sung_in(phrase, targets[hit.target].members)
      and hit.count > 0
  })
    and (every at, target in targets {
      if is_sung_in(phrase, target.members) {
        any hit in hits { hit.target == at }
      }
    })
    and every i, hit in hits {
      every earlier in 0..i { hits[earlier].target < hit.target }
    }
}

pub spec fn phrases_having(phrases: [Phrase], target: Target) -> Int {
  phrases.count(phrase => is_sung_in(phrase, target.members))
}

// The sources are the phrases that have the target, each once.
pub spec fn are_sources_of(sources: [Size], target: Target, phrases: [Phrase]) -> Bool {
  (every at in sources {
    at < phrases.size and is_sung_in(phrases[at], target.members)
  })
    and (every at, phrase in phrases {
      if is_sung_in(phrase, target.members) { sources.has(at) }
    })
    and sources.size == phrases_having(phrases, target)
}

// Phrases, targets and lessons are known everywhere by their positions in these lists.
pub type Brief {
  pub readonly phrases: List<Phrase>,
  pub readonly targets: List<Target>,
  pub readonly limits: List<Load>,         // one for each lesson
  pub readonly longest_ms: Amount,         // for an excerpt of more than one phrase
  pub readonly rest_ms: Amount,            // for each point of effort, and 0 without --rest
  pub readonly hits: List<List<Hit>>,      // for each phrase, the targets that it has
  pub readonly sources: List<List<Size>>,  // for each target, the phrases that have it
  pub readonly most_targets: Int,          // the most different targets in one phrase
  pub readonly typical: Load,              // the phrases' median length and median effort
}
  claim are_linked(@phrases)
  claim @hits.size == @phrases.size and @sources.size == @targets.size
  claim every at, phrase in @phrases { are_hits_of(@hits[at], phrase, @targets) }
  claim every at, target in @targets { are_sources_of(@sources[at], target, @phrases) }

pub fn Brief.new(
  take phrases: List<Phrase>,
  take targets: List<Target>,
  take limits: List<Load>,
  longest_ms: Amount,
  rest_ms: Amount,
) -> Brief {
  proved require are_linked(phrases)

  // The claims about a course are about the role, targets and limits that the coach gave.
  claim result.phrases == old phrases and result.targets == old targets
  claim result.limits == old limits and result.longest_ms == longest_ms
  claim result.rest_ms == rest_ms

  var hits = List.filled(phrases.size, List<Hit>())
  var sources = List.filled(targets.size, List<Size>())
  for at, phrase in phrases {
    invariant every done in 0..at { are_hits_of(hits[done], phrases[done], targets) }
    invariant every later in at..phrases.size { hits[later].is_empty() }
    invariant every i, each in targets { are_sources_of(sources[i], each, phrases[..at]) }

    for index, target in targets {
      invariant are_hits_of(hits[at], phrase, targets[..index])
      invariant every i, each in targets {
        are_sources_of(sources[i], each, phrases[..if i < index { at + 1 } else { at }])
      }

      count = occurrences.of(target.members, phrase.sounds).size
      prove (count > 0) == is_sung_in(phrase, target.members)
      if count == 0 { continue }
      hits[at].push(Hit { target: index, count })
      sources[index].push(at)
    }
  }

  most_targets = hits.map(found => found.size).max() else panic("a role has phrases")
  typical = Load {
    ms: median(phrases.map(phrase => phrase.load.ms)),
    effort: median(phrases.map(phrase => phrase.load.effort)),
  }

  Brief { phrases, targets, limits, longest_ms, rest_ms, hits, sources, most_targets, typical }
}

fn median(amounts: [Amount]) -> Amount {
  require not amounts.is_empty()

  amounts.sorted()[amounts.size / 2]
}

// Whether the role has a phrase at this position, and that phrase has a target.
spec fn has_target(brief: Brief, at: Int) -> Bool {
  opaque

  claim result == (0 <= at < brief.hits.size and brief.hits[at].size > 0)

  0 <= at < brief.phrases.size
    and any target in brief.targets { is_sung_in(brief.phrases[at], target.members) }
}

pub spec fn leads_to_target(brief: Brief, at: Int) -> Bool {
  has_target(brief, at) or has_target(brief, at + 1)
}

// Each phrase from `first` up to `end` has a target, or the next one does.
pub spec fn is_unpadded(brief: Brief, first: Int, end: Int) -> Bool {
  every at in first..end { leads_to_target(brief, at) }
}

pub fn Brief.fits(self, phrase: Size, room: Load) -> Bool {
  @phrases[phrase].load.fits(room, @rest_ms)
}

// The most lessons that the role could give a target if the others didn't matter, up to the number
// requested. Each lesson needs a phrase of its own, so this is a matching of lessons to phrases.
pub fn Brief.supply(self, target: Size) -> Int {
  // The shortest lesson goes first and takes the hardest phrase that it can. Whatever it leaves
  // that it could have taken is easier, and short enough for every later lesson.
  var left = copy @sources[target], supplied = 0
  left.sort_by(phrase => -@phrases[phrase].load.effort)
  for limit in @limits.sorted_by(each => each.ms) {
    at = left.find_where(phrase => @fits(phrase, limit)) else continue
    _ = left.remove(at)
    supplied += 1
  }

  min(supplied, @targets[target].lessons)
}
