// How crowded an excerpt or a lesson is, and putting the lessons in that order.
import ./brief { Brief, is_sung_in }
import ./draft { Draft, Excerpt }

pub spec fn targets_in(brief: Brief, excerpt: Excerpt) -> Int {
  brief.targets.count(target => {
    any at in excerpt.first..excerpt.end {
      at < brief.phrases.size and is_sung_in(brief.phrases[at], target)
    }
  })
}

fn different_targets(brief: Brief, excerpt: Excerpt) -> Int {
  require excerpt.first <= excerpt.end <= brief.phrases.size
  claim result == targets_in(brief, excerpt)

  var is_sung = List.filled(brief.targets.size, false)
  for at in excerpt.first..excerpt.end {
    invariant every target, wanted in brief.targets {
      is_sung[target] == any done in excerpt.first..at { is_sung_in(brief.phrases[done], wanted) }
    }

    spec before = is_sung
    for i, hit in brief.hits[at] {
      invariant every target in 0..brief.targets.size {
        is_sung[target] == (before[target] or any j in 0..i { brief.hits[at][j].target == target })
      }

      is_sung[hit.target] = true
    }
  }

  is_sung.count(each => each)
}

// The occurrences of targets in each millisecond.
fn density(brief: Brief, excerpts: [Excerpt]) -> F64 {
  occurrences = excerpts.sum(excerpt => {
    brief.hits[excerpt.first..excerpt.end].sum(hits => hits.sum(hit => hit.count))
  })

  F64(occurrences) / F64(excerpts.sum(excerpt => excerpt.load.ms))
}

// The average number of different targets in an excerpt, and then, to break ties, their density.
pub fn of(brief: Brief, excerpts: [Excerpt]) -> (F64, F64) {
  require not excerpts.is_empty()

  different = excerpts.sum(excerpt => different_targets(brief, excerpt))
  (F64(different) / F64(excerpts.size), density(brief, excerpts))
}

pub spec fn is_in_order(brief: Brief, excerpts: [Excerpt]) -> Bool {
  every i in 1..excerpts.size {
    targets_in(brief, excerpts[i - 1]) <= targets_in(brief, excerpts[i])
  }
}

// Among excerpts with equally many different targets, the denser goes later.
pub fn order_excerpts(brief: Brief, edit excerpts: List<Excerpt>) {
  require every excerpt in excerpts { excerpt.first <= excerpt.end <= brief.phrases.size }
  claim is_in_order(brief, excerpts) and is_permutation(excerpts, old excerpts)

  excerpts.sort_by(excerpt => density(brief, [excerpt]))
  excerpts.sort_by_int(excerpt => different_targets(brief, excerpt))
}

// Exchanges the contents of any two lessons that are out of order, if each fits the other's limits.
pub fn order_lessons(edit draft: Draft) {
  var ranks = List.filled_by(draft.room.size, lesson => rank(draft, lesson))
  var is_settled = false
  while not is_settled {
    is_settled = true
    for early in 0..ranks.size {
      for late in early + 1..ranks.size {
        if ranks[early] <= ranks[late] or not can_exchange(draft, early, late) { continue }
        exchange(edit draft, early, late)
        ranks.swap(early, late)
        is_settled = false
      }
    }
  }
}

// Empty lessons go last.
fn rank(draft: Draft, lesson: Size) -> (F64, F64) {
  excerpts = draft.excerpts(lesson)
  if excerpts.is_empty() { (F64.infinity(), 0.0) } else { of(draft.brief, excerpts) }
}

fn can_exchange(draft: Draft, early: Size, late: Size) -> Bool {
  limits = draft.brief.limits
  early_load = limits[early].minus(draft.room[early])
  late_load = limits[late].minus(draft.room[late])

  // An empty lesson keeps its limits, since its sheet says that nothing is left that fits them.
  if early_load.ms == 0 { return limits[early] == limits[late] }
  early_load.is_within(limits[late]) and late_load.is_within(limits[early])
}

fn exchange(edit draft: Draft, one: Size, other: Size) {
  from_one = draft.phrases_in(one)
  from_other = draft.phrases_in(other)
  for phrase in from_one + from_other { draft.remove(phrase) }
  for phrase in from_one { draft.add(phrase, other) }
  for phrase in from_other { draft.add(phrase, one) }
}
