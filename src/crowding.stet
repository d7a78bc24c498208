// How crowded an excerpt or a lesson is, and putting the lessons in that order.
import ./brief { Brief }
import ./draft { Draft, Excerpt }

// The average number of different targets in an excerpt, and then, to break ties, the occurrences
// in each millisecond.
pub fn of(brief: Brief, excerpts: [Excerpt]) -> (F64, F64) {
  require not excerpts.is_empty()

  var different = 0, occurrences = 0, ms = 0
  for excerpt in excerpts {
    var targets = Set<Size>()
    for hits in brief.hits[excerpt.first..excerpt.end] {
      for hit in hits {
        targets.add(hit.target)
        occurrences += hit.count
      }
    }

    different += targets.size
    ms += excerpt.load.ms
  }

  (F64(different) / F64(excerpts.size), F64(occurrences) / F64(ms))
}

// Exchanges the contents of any two lessons that are out of order, if each fits the other's limits.
pub fn order_lessons(edit draft: Draft) {
  var ranks = List.filled_by(draft.room.size, lesson => rank(draft, lesson))
  var is_settled = false
  while not is_settled {
    is_settled = true
    for early in 0..ranks.size {
      for late in early + 1..ranks.size {
        if ranks[early] <= ranks[late] or not can_exchange(draft, early, late) { continue }
        exchange(edit draft, early, late)
        ranks.swap(early, late)
        is_settled = false
      }
    }
  }
}

// Empty lessons go last.
fn rank(draft: Draft, lesson: Size) -> (F64, F64) {
  excerpts = draft.excerpts(lesson)
  if excerpts.is_empty() { (F64.infinity(), 0.0) } else { of(draft.brief, excerpts) }
}

fn can_exchange(draft: Draft, early: Size, late: Size) -> Bool {
  limits = draft.brief.limits
  early_load = limits[early].minus(draft.room[early])
  late_load = limits[late].minus(draft.room[late])

  // An empty lesson keeps its limits, since its sheet says that nothing is left that fits them.
  if early_load.ms == 0 { return limits[early] == limits[late] }
  early_load.is_within(limits[late]) and late_load.is_within(limits[early])
}

fn exchange(edit draft: Draft, one: Size, other: Size) {
  from_one = draft.phrases_in(one)
  from_other = draft.phrases_in(other)
  for phrase in from_one + from_other { draft.remove(phrase) }
  for phrase in from_one { draft.add(phrase, other) }
  for phrase in from_other { draft.add(phrase, one) }
}
