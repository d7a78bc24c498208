// Fills the room that's left in each lesson with the passages that would do most for it.
import ./appeal { Addition }
import ./brief { Hit, is_unpadded }
import ./draft { Draft }
import ./load { Load }

// The phrases from `first` up to `end`, some of which the lesson may already have.
data Offer { first: Size, end: Size, score: F64 }

// First fills as many empty lessons as any plan could. So wherever an empty one is later moved, no
// unused passage fits it, as its sheet says. Then the lessons take turns, from the emptiest, until
// none has room for another passage.
pub fn fill(edit draft: Draft) {
  // A phrase that couldn't be spared for one empty lesson can't be spared for a later one either.
  var needed = Set<Size>()
  for lesson in 0..draft.room.size {
    if not draft.phrases_in(lesson).is_empty() { continue }
    var asked = copy needed
    if not give_first_phrase(edit draft, lesson, edit asked) { needed = asked }
  }

  var open = List.filled_by(draft.room.size, lesson => Size(lesson))
  open.sort_by(lesson => draft.phrases_in(lesson).size)
  while not open.is_empty() {
    // In a small role, one long passage could use up what the other lessons need.
    fair_share = max(free_sources(draft) / open.size, 1)
    open.retain(lesson => add_best(edit draft, lesson, fair_share))
  }
}

// Gives an empty lesson an unused phrase, or else one from a lesson that has others or can get
// another in the same way. No target loses a lesson by that. `asked` has the phrases not to try.
fn give_first_phrase(edit draft: Draft, lesson: Size, edit asked: Set<Size>) -> Bool {
  if add_best(edit draft, lesson, 1) { return true }

  for phrase in 0..draft.brief.phrases.size {
    lender = draft.lesson_of(phrase) else continue
    if not draft.brief.fits(phrase, draft.room[lesson]) or asked.has(phrase) { continue }

    asked.add(phrase)
    draft.remove(phrase)
    draft.add(phrase, lesson)
    if not draft.phrases_in(lender).is_empty() { return true }
    if give_first_phrase(edit draft, lender, edit asked) { return true }

    draft.remove(phrase)
    draft.add(phrase, lender)
  }

  false
}

fn free_sources(draft: Draft) -> Int {
  var count = 0
  for phrase, hits in draft.brief.hits {
    if not hits.is_empty() and draft.lesson_of(phrase) is none { count += 1 }
  }

  count
}

fn add_best(edit draft: Draft, lesson: Size, fair_share: Int) -> Bool {
  var best: Offer? = none
  for first in 0..draft.brief.phrases.size {
    invariant if best is some(top) { is_unpadded(draft.brief, top.first, top.end) }

    offer = best_from(draft, lesson, first, fair_share) else continue
    if best is some(top) and top.score >= offer.score { continue }
    best = offer
  }

  chosen = best else return false
  for phrase in chosen.first..chosen.end {
    if draft.lesson_of(phrase) is none { draft.add(phrase, lesson) }
  }

  true
}

// Tries each excerpt that would start at `first`. An excerpt begins and ends on a phrase with a
// target, and may bridge others, but never two in a row. It takes in any of the lesson's own
// phrases that it touches, so this also lengthens and joins the excerpts that are there.
fn best_from(draft: Draft, lesson: Size, first: Size, fair_share: Int) -> Offer? {
  claim if result is some(offer) { is_unpadded(draft.brief, offer.first, offer.end) }

  brief = draft.brief
  if brief.hits[first].is_empty() or touches_lesson(draft, lesson, first, first - 1) { return none }

  var best: Offer? = none, length_ms = 0, targets = List<Size>()
  var added = Load {}, added_hits = List<Hit>(), added_sources = 0, starts_excerpt = true
  for at in first..brief.phrases.size {
    phrase = brief.phrases[at]
    hits = brief.hits[at]
    if at > first and (not phrase.follows_on or phrase.load.ms > brief.longest_ms - length_ms) {
      break
    }

    if hits.is_empty() and brief.hits[at - 1].is_empty() { break }

    if draft.lesson_of(at) is some(owner) {
      if owner != lesson { break }
      starts_excerpt = false
    } else {
      if not brief.fits(at, draft.room[lesson].minus(added.with_rest(brief.rest_ms))) { break }
      added = added.plus(phrase.load)
      add_hits(edit added_hits, hits)
      if not hits.is_empty() { added_sources += 1 }
    }

    if added_sources > fair_share { break }
    length_ms += phrase.load.ms
    for hit in hits { targets.push_unique(hit.target) }
    if hits.is_empty() or added_sources == 0 or touches_lesson(draft, lesson, at + 1, at + 1) {
      continue
    }

    addition = Addition {
      hits: added_hits,
      load: added,
      targets_in_excerpt: targets.size,
      starts_excerpt,
    }

    score = appeal.of(draft, lesson, addition)
    if best is some(top) and top.score >= score { continue }
    best = Offer { first, end: at + 1, score }
  }

  best
}

// Whether the music runs on into the phrase at `edge`, and the phrase on the far side of that edge,
// `neighbor`, is in the lesson.
fn touches_lesson(draft: Draft, lesson: Size, edge: Size, neighbor: Int) -> Bool {
  edge < draft.brief.phrases.size
    and draft.brief.phrases[edge].follows_on
    and draft.lesson_of(neighbor) == lesson
}

fn add_hits(edit totals: List<Hit>, hits: [Hit]) {
  for hit in hits {
    if totals.find_where(total => total.target == hit.target) is some(at) {
      totals[at].count += hit.count
    } else {
      totals.push(hit)
    }
  }
}
