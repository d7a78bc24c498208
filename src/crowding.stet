// How crowded an excerpt or a lesson is, and putting the lessons in that order.
import ./brief { Brief, is_sung_in }
import ./draft { Draft, Excerpt }
import ./ordering

pub spec fn targets_in(brief: Brief, excerpt: Excerpt) -> Int {
  brief.targets.count(target => {
    any at in excerpt.first..excerpt.end {
      at < brief.phrases.size and is_sung_in(brief.phrases[at], target.members)
    }
  })
}

fn different_targets(brief: Brief, excerpt: Excerpt) -> Int {
  require excerpt.first <= excerpt.end <= brief.phrases.size
  claim result == targets_in(brief, excerpt)

  var is_sung = List.filled(brief.targets.size, false)
  for at in excerpt.first..excerpt.end {
    invariant every index, target in brief.targets {
      is_sung[index]
        == any done in excerpt.first..at { is_sung_in(brief.phrases[done], target.members) }
    }

    spec before = is_sung
    for i, hit in brief.hits[at] {
      invariant every target in 0..brief.targets.size {
        is_sung[target] == (before[target] or any j in 0..i { brief.hits[at][j].target == target })
      }

      is_sung[hit.target] = true
    }
  }

  is_sung.count(each => each)
}

// The occurrences of targets in each millisecond.
fn density(brief: Brief, excerpts: [Excerpt]) -> F64 {
  occurrences = excerpts.sum(excerpt => {
    brief.hits[excerpt.first..excerpt.end].sum(hits => hits.sum(hit => hit.count))
  })

  F64(occurrences) / F64(excerpts.sum(excerpt => excerpt.load.ms))
}

pub data Crowding {
  average_targets: F64,  // the different targets in an average excerpt
  density: F64,          // only used to break ties
}

pub fn of(brief: Brief, excerpts: [Excerpt]) -> Crowding {
  require not excerpts.is_empty()

  different = excerpts.sum(excerpt => different_targets(brief, excerpt))
  Crowding {
    average_targets: F64(different) / F64(excerpts.size),
    density: density(brief, excerpts),
  }
}

pub spec fn is_in_order(brief: Brief, excerpts: [Excerpt]) -> Bool {
  every i in 1..excerpts.size {
    targets_in(brief, excerpts[i - 1]) <= targets_in(brief, excerpts[i])
  }
}

// Among excerpts with equally many different targets, the denser goes later.
pub fn order_excerpts(brief: Brief, edit excerpts: List<Excerpt>) {
  proved require every excerpt in excerpts { excerpt.first <= excerpt.end <= brief.phrases.size }
  claim is_in_order(brief, excerpts) and is_permutation(excerpts, old excerpts)

  excerpts.sort_by(excerpt => density(brief, [excerpt]))
  excerpts.sort_by_int(excerpt => different_targets(brief, excerpt))
}

// Moves whole lessons, so that each is the least crowded one that can stand there, given those
// before it, with all the others still within their limits. An empty lesson fits anywhere.
pub fn order_lessons(edit draft: Draft) {
  limits = draft.brief.limits
  loads = List.filled_by(limits.size, lesson => limits[lesson].minus(draft.room[lesson]))
  crowdings = List.filled_by(limits.size, lesson => of_lesson(draft, lesson))

  var order = List.filled_by(limits.size, lesson => Size(lesson))
  averages = crowdings.map(each => each?.average_targets)
  ordering.sort(
    edit order,
    averages,
    (lesson, position) => loads[lesson].is_within(limits[position]),
  )

  // Ties are broken afterward, since a choice between equals could block a move that mattered more.
  average_at = order.map(lesson => averages[lesson])
  ordering.sort(edit order, crowdings.map(each => each?.density), (lesson, position) => {
    averages[lesson] == average_at[position] and loads[lesson].is_within(limits[position])
  })

  contents = order.map(lesson => draft.phrases_in(lesson))
  for phrase in contents.join([]) { draft.remove(phrase) }
  for position, phrases in contents {
    for phrase in phrases { draft.add(phrase, position) }
  }
}

fn of_lesson(draft: Draft, lesson: Size) -> Crowding? {
  excerpts = draft.excerpts(lesson)
  if excerpts.is_empty() { none } else { of(draft.brief, excerpts) }
}
