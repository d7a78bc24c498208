// Fills the room that's left in each lesson with the passages that would do most for it.
import ./appeal { Addition }
import ./brief { Brief, Hit, is_unpadded }
import ./draft { Draft }
import ./load { Load }

// The phrases from `first` up to `end`, some of which the lesson may already have.
data Offer { first: Size, end: Size, score: F64 }

// First fills as many empty lessons as any plan could. So wherever an empty one is later moved, no
// unused passage fits it, as its sheet says. Then the lessons take turns, from the emptiest, until
// none has room for another passage.
pub fn fill(edit draft: Draft) {
  // A phrase that couldn't be spared for one empty lesson can't be spared for a later one either.
  var needed = Set<Size>()
  for lesson in 0..draft.room.size {
    if not draft.phrases_in(lesson).is_empty() { continue }
    var asked = copy needed
    if not give_first_phrase(edit draft, lesson, edit asked) { needed = asked }
  }

  var open = List.filled_by(draft.room.size, lesson => Size(lesson))
  open.sort_by(lesson => draft.phrases_in(lesson).size)
  while not open.is_empty() {
    // In a small role, one long passage could use up what the other lessons need.
    fair_share = max(free_sources(draft) / open.size, 1)
    open.retain(lesson => add_best(edit draft, lesson, fair_share))
  }
}

// Gives an empty lesson an unused phrase, or else one from a lesson that has others or can get
// another in the same way. No target loses a lesson by that. `asked` has the phrases not to try.
fn give_first_phrase(edit draft: Draft, lesson: Size, edit asked: Set<Size>) -> Bool {
  if add_best(edit draft, lesson, 1) { return true }

  for phrase in 0..draft.brief.phrases.size {
    lender = draft.lesson_of(phrase) else continue
    if not draft.brief.fits(phrase, draft.room[lesson]) or asked.has(phrase) { continue }

    asked.add(phrase)
    draft.remove(phrase)
    draft.add(phrase, lesson)
    if not draft.phrases_in(lender).is_empty() { return true }
    if give_first_phrase(edit draft, lender, edit asked) { return true }

    draft.remove(phrase)
    draft.add(phrase, lender)
  }

  false
}

fn free_sources(draft: Draft) -> Int {
  var count = 0
  for phrase, hits in draft.brief.hits {
    if not hits.is_empty() and draft.lesson_of(phrase) is none { count += 1 }
  }

  count
}

fn add_best(edit draft: Draft, lesson: Size, fair_share: Int) -> Bool {
  var best: Offer? = none, passage = Passage {}
  for first in 0..draft.brief.phrases.size {
    invariant if best is some(top) { is_unpadded(draft.brief, top.first, top.end) }

    if not can_begin_at(draft, lesson, first) { continue }
    passage.start_at(first)
    offer = best_from(draft, lesson, edit passage, fair_share) else continue
    if best is some(top) and top.score >= offer.score { continue }
    best = offer
  }

  chosen = best else return false
  for phrase in chosen.first..chosen.end {
    if draft.lesson_of(phrase) is none { draft.add(phrase, lesson) }
  }

  true
}

// Grows an empty passage as far as it can go, and offers the length that would do most.
fn best_from(draft: Draft, lesson: Size, edit passage: Passage, fair_share: Int) -> Offer? {
  proved require passage.end == passage.first
  claim if result is some(offer) { is_unpadded(draft.brief, offer.first, offer.end) }

  var best: Offer? = none
  while passage.can_grow(draft, lesson, fair_share) {
    invariant is_unpadded(draft.brief, passage.first, passage.end - 1)

    passage.grow(draft)
    if passage.added_sources == 0 or not can_end_at(draft, lesson, passage.end - 1) { continue }

    score = appeal.of(draft, lesson, passage.addition())
    if best is some(top) and top.score >= score { continue }
    best = Offer { first: passage.first, end: passage.end, score }
  }

  best
}

// A passage begins and ends on a phrase with a target. It has to take in any of the lesson's own
// phrases that it touches, so it may lengthen or join the excerpts that are there.
fn can_begin_at(draft: Draft, lesson: Size, phrase: Size) -> Bool {
  // The role's first phrase never follows on, so one that does has a phrase before it.
  not draft.brief.hits[phrase].is_empty()
    and not (draft.brief.phrases[phrase].follows_on and draft.lesson_of(phrase - 1) == lesson)
}

fn can_end_at(draft: Draft, lesson: Size, phrase: Size) -> Bool {
  if draft.brief.hits[phrase].is_empty() { return false }
  next = draft.brief.phrases.get(phrase + 1) else return true
  not (next.follows_on and draft.lesson_of(phrase + 1) == lesson)
}

// The phrases from `first` up to `end`, added up. The `added` fields leave out any phrases that the
// lesson already has.
type Passage {
  first: Size = 0,
  end: Size = 0,
  length_ms: Int = 0,
  targets: List<Size> = [],
  added_load: Load = Load {},
  added_hits: List<Hit> = [],
  added_sources: Int = 0,       // the phrases that have a target
  starts_excerpt: Bool = true,  // until it takes in one of the lesson's phrases
}

// Empties the passage, but keeps its lists' memory, since this is done at every phrase of the role.
fn Passage.start_at(edit self, first: Size) {
  @targets.clear()
  @added_hits.clear()
  self = Passage {
    first,
    end: first,
    targets: replace(edit @targets, []),
    added_hits: replace(edit @added_hits, []),
  }
}

// Whether the passage may take in the phrase at `end`.
fn Passage.can_grow(self, draft: Draft, lesson: Size, fair_share: Int) -> Bool {
  brief = draft.brief
  if @end == brief.phrases.size or not @runs_on(brief) { return false }
  if draft.lesson_of(@end) is some(owner) { return owner == lesson }

  brief.fits(@end, draft.room[lesson].minus(@added_load.with_rest(brief.rest_ms)))
    and (brief.hits[@end].is_empty() or @added_sources < fair_share)
}

// Whether the passage and the phrase at `end` could be one excerpt. An excerpt may bridge a phrase
// with no target, but never two in a row.
fn Passage.runs_on(self, brief: Brief) -> Bool {
  // Any phrase may stand alone. Past this line the passage has a last phrase, at `end - 1`.
  if @end == @first { return true }

  next = brief.phrases[@end]
  next.follows_on
    and next.load.ms <= brief.longest_ms - @length_ms
    and not (brief.hits[@end].is_empty() and brief.hits[@end - 1].is_empty())
}

fn Passage.grow(edit self, draft: Draft) {
  claim @end == old @end + 1

  load = draft.brief.phrases[@end].load
  hits = draft.brief.hits[@end]
  if draft.lesson_of(@end) is none {
    @added_load = @added_load.plus(load)
    add_hits(edit @added_hits, hits)
    if not hits.is_empty() { @added_sources += 1 }
  } else {
    @starts_excerpt = false
  }

  for hit in hits { @targets.push_unique(hit.target) }
  @length_ms += load.ms
  @end += 1
}

fn Passage.addition(self) -> Addition {
  Addition {
    hits: @added_hits,
    load: @added_load,
    targets_in_excerpt: @targets.size,
    starts_excerpt: @starts_excerpt,
  }
}

fn add_hits(edit totals: List<Hit>, hits: [Hit]) {
  for hit in hits {
    if totals.find_where(total => total.target == hit.target) is some(at) {
      totals[at].count += hit.count
    } else {
      totals.push(hit)
    }
  }
}
