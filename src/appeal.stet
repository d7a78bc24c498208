// How much a passage would do for a lesson. This only ranks the choices, and no rule rests on it.
import ./brief { Brief, Hit }
import ./draft { Draft }
import ./load { Amount, Load }

// The part of a lesson's time that a load takes with its rest, plus the part of its effort.
pub fn share(load: Load, limit: Load, rest_ms: Amount) -> F64 {
  // The typical phrase needn't fit any lesson, so its rest may be too long for an Int.
  ms = F64(load.ms) + F64(load.effort) * F64(rest_ms)
  ms / F64(max(limit.ms, 1)) + F64(load.effort) / F64(max(limit.effort, 1))
}

// How many different targets an excerpt of this lesson should have. It climbs from one in the first
// lesson to as many as any phrase has in the last.
fn aim(brief: Brief, lesson: Size) -> F64 {
  last = brief.limits.size - 1
  progress = if last == 0 { 0.5 } else { F64(lesson) / F64(last) }
  1.0 + progress * F64(brief.most_targets - 1)
}

// The practice that these hits add to a lesson. A target weighs as much as the lessons requested
// for it, and less as the lesson gets more of it, so that a common sound can't take over.
fn practice(draft: Draft, lesson: Size, hits: [Hit]) -> F64 {
  var total = 0.0
  for hit in hits {
    had = F64(draft.counts[lesson][hit.target])
    weight = F64(min(draft.brief.targets[hit.target].lessons, draft.room.size))
    total += weight * ((had + F64(hit.count)).sqrt() - had.sqrt())
  }

  total
}

// What some phrases would add to a lesson, and the excerpt that they'd then be part of.
pub data Addition { hits: [Hit], load: Load, targets_in_excerpt: Int, starts_excerpt: Bool }

// Practice for each share of the lesson, marked down if it's too crowded or too bare for its
// position in the course.
pub fn of(draft: Draft, lesson: Size, addition: Addition) -> F64 {
  limit = draft.brief.limits[lesson]
  var cost = share(addition.load, limit, draft.brief.rest_ms)

  // Finding the bar and the pitch is ranked as one more phrase, or else a lone phrase would
  // always beat a run of them. It doesn't count against the limits.
  if addition.starts_excerpt {
    cost += share(draft.brief.typical, limit, draft.brief.rest_ms)
  }

  misfit = 1.0 + (F64(addition.targets_in_excerpt) - aim(draft.brief, lesson)).abs()
  practice(draft, lesson, addition.hits) / (cost * misfit * misfit)
}
