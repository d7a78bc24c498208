// The stages that turn a brief into a course.
import ./brief { Brief }
import ./course { Course }
import ./coverage
import ./crowding
import ./enrich
import ./exhaustive

// Fitting the targets in is a hard problem, so the search is bounded. The bound is in work and not
// in time, so that every machine prints the same sheets. This much takes a few seconds.
const default_work = 2_000_000_000

// About how much work it is to look at every way to add one phrase.
fn step_cost(brief: Brief) -> Int {
  choices = brief.limits.size * brief.sources.sum(phrases => 1 + phrases.size)
  2000 + brief.phrases.size + choices
}

// `is_best` says that no plan covers the targets better. If it's false, that wasn't ruled out.
pub data Plan { course: Course, is_best: Bool }

pub fn plan(brief: Brief, work: Int = default_work) -> Plan {
  claim identical(result.course.brief, brief)

  steps = work / step_cost(brief)
  var draft = coverage.first_draft(brief)

  // A short exhaustive search settles most small roles. A long one gets further once annealing has
  // given it a good plan to beat.
  var is_best = exhaustive.settle(edit draft, steps / 100)
  if not is_best {
    coverage.improve(edit draft, steps)
    is_best = exhaustive.settle(edit draft, steps / 4)
  }

  enrich.fill(edit draft)
  crowding.order_lessons(edit draft)
  Plan { course: Course.of(draft), is_best }
}
