// Gets each target into its requested number of lessons. This works with single phrases, since
// whatever a plan of longer excerpts covers, its phrases cover too.
import random
import ./appeal { Addition }
import ./brief { Brief }
import ./draft { Draft }
import ./targets { Target }

// How well a plan covers the targets, with what matters most first.
pub data Score {
  targets: Int = 0,   // that are in any lesson
  requests: Int = 0,  // that are met in full
  lessons: Int = 0,   // for each target, up to the number that it asked for
}

pub Score is Ordered

// Adds a target that's in this many lessons.
pub fn Score.count(edit self, target: Target, lessons: Int) {
  if lessons > 0 { @targets += 1 }
  if lessons >= target.lessons { @requests += 1 }
  @lessons += min(lessons, target.lessons)
}

pub fn score(draft: Draft) -> Score {
  var total = Score {}
  for at, target in draft.brief.targets { total.count(target, draft.lessons_with[at]) }
  total
}

// No plan can score more than this.
pub fn ceiling(brief: Brief) -> Score {
  var total = Score {}
  for at, target in brief.targets { total.count(target, brief.supply(at)) }
  total
}

pub fn is_short(draft: Draft, target: Size) -> Bool {
  draft.lessons_with[target] < draft.brief.targets[target].lessons
}

// Adds the best phrase that brings a short target to one more lesson, if any fits.
fn serve(edit draft: Draft, target: Size, rank: fn(Draft, Size, Size) -> F64) -> Bool {
  if not is_short(draft, target) { return false }

  var best: (F64, Size, Size)? = none
  for lesson, counts in draft.counts {
    if counts[target] > 0 { continue }
    for phrase in draft.brief.sources[target] {
      if not draft.can_add(phrase, lesson) { continue }
      merit = rank(draft, phrase, lesson)
      if best is some((top, _, _)) and top >= merit { continue }
      best = (merit, phrase, lesson)
    }
  }

  (_, phrase, lesson) = best else return false
  draft.add(phrase, lesson)
  true
}

// Lets the targets take turns, until none that's short can be served.
fn serve_in_turns(edit draft: Draft, order: [Size], rank: fn(Draft, Size, Size) -> F64) {
  var waiting = copy order
  while not waiting.is_empty() { waiting.retain(target => serve(edit draft, target, rank)) }
}

// Favors rich phrases that suit their lesson, and lessons that have little so far.
fn suitability(draft: Draft, phrase: Size, lesson: Size) -> F64 {
  hits = draft.brief.hits[phrase]
  load = draft.brief.phrases[phrase].load
  addition = Addition { hits, load, targets_in_excerpt: hits.size, starts_excerpt: true }
  appeal.of(draft, lesson, addition) / F64(1 + draft.counts[lesson].sum())
}

// The rarest targets choose first.
pub fn first_draft(brief: Brief) -> Draft {
  var draft = Draft(brief), order = List.filled_by(brief.targets.size, target => Size(target))
  order.sort_by(target => brief.sources[target].size)
  serve_in_turns(edit draft, order, suitability)
  draft
}

// The short targets that a phrase would bring to a lesson, for each share of the lesson it takes.
pub fn thrift(draft: Draft, phrase: Size, lesson: Size) -> F64 {
  brief = draft.brief
  brought = brief.hits[phrase].count(hit => {
    draft.counts[lesson][hit.target] == 0 and is_short(draft, hit.target)
  })

  F64(brought) / appeal.share(brief.phrases[phrase].load, brief.limits[lesson], brief.rest_ms)
}

// A plan that covers as much but leaves more room is a step toward one that covers more.
fn promise(draft: Draft) -> F64 {
  covered = score(draft)
  var room = 0.0
  for lesson, limit in draft.brief.limits {
    room += appeal.share(draft.room[lesson], limit, rest_ms: 0)
  }

  F64(covered.targets + covered.requests + covered.lessons) + room
}

fn used_phrases(draft: Draft) -> List<Size> {
  var used = List<Size>()
  for phrase in 0..draft.brief.phrases.size {
    if draft.lesson_of(phrase) is not none { used.push(phrase) }
  }

  used
}

// Takes out a few phrases at random, and serves the short targets again with some noise.
fn shake(edit draft: Draft, edit rng: random.Rng) {
  for phrase in rng.sample(used_phrases(draft), 1 + rng.below(4)) { draft.remove(phrase) }

  var order = List.filled_by(draft.brief.targets.size, target => Size(target))
  rng.shuffle(edit order)
  serve_in_turns(edit draft, order, (now, phrase, lesson) => {
    thrift(now, phrase, lesson) * (0.5 + rng.float())
  })
}

// Looks for a plan that scores more, by simulated annealing. The seed is fixed, so the same files
// always give the same sheets.
pub fn improve(edit best: Draft, rounds: Int) {
  goal = ceiling(best.brief)
  var current = best, rng = random.new(1)
  for round in 0..rounds {
    if score(best) == goal { return }

    var trial = current
    shake(edit trial, edit rng)
    if score(trial) > score(best) { best = copy trial }

    temperature = 0.3 * F64(rounds - round) / F64(rounds)
    if rng.float() < ((promise(trial) - promise(current)) / temperature).exp() { current = trial }
  }
}
