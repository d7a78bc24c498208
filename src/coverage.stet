// Gets each target into its requested number of lessons. This works with single phrases, since
// whatever a plan of longer excerpts covers, its phrases cover too.
import ./appeal { Addition }
import ./brief { Brief }
import ./draft { Draft }

fn is_short(draft: Draft, target: Size) -> Bool {
  draft.lessons_with[target] < draft.brief.targets[target].lessons
}

// Adds the best phrase that brings a short target to one more lesson, if any fits.
fn serve(edit draft: Draft, target: Size, rank: fn(Draft, Size, Size) -> F64) -> Bool {
  if not is_short(draft, target) { return false }

  var best: (F64, Size, Size)? = none
  for lesson, counts in draft.counts {
    if counts[target] > 0 { continue }
    for phrase in draft.brief.sources[target] {
      if not draft.can_add(phrase, lesson) { continue }
      score = rank(draft, phrase, lesson)
      if best is some((top, _, _)) and top >= score { continue }
      best = (score, phrase, lesson)
    }
  }

  (_, phrase, lesson) = best else return false
  draft.add(phrase, lesson)
  true
}

// Lets the targets take turns, until none that's short can be served.
fn serve_in_turns(edit draft: Draft, order: [Size], rank: fn(Draft, Size, Size) -> F64) {
  var waiting = copy order
  while not waiting.is_empty() { waiting.retain(target => serve(edit draft, target, rank)) }
}

// Favors rich phrases that suit their lesson, and lessons that have little so far.
fn suitability(draft: Draft, phrase: Size, lesson: Size) -> F64 {
  hits = draft.brief.hits[phrase]
  load = draft.brief.phrases[phrase].load
  addition = Addition { hits, load, targets_in_excerpt: hits.size, starts_excerpt: true }
  appeal.of(draft, lesson, addition) / F64(1 + draft.counts[lesson].sum())
}

// The rarest targets choose first.
pub fn first_draft(brief: Brief) -> Draft {
  var draft = Draft(brief), order = List.filled_by(brief.targets.size, target => Size(target))
  order.sort_by(target => brief.sources[target].size)
  serve_in_turns(edit draft, order, suitability)
  draft
}
