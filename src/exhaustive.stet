// Tries every plan that could cover more than the best so far, by branch and bound. If it finishes,
// the coach can be told that no plan does better.
import ./coverage { Score }
import ./draft { Draft }

type Search {
  draft: Draft,
  best: Draft,
  barred: List<List<Bool>>,  // for each lesson, the phrases that have been tried in it
  steps_left: Int,
}

data Move { phrase: Size, lesson: Size }

// Replaces `best` if it finds a better plan. Returns true if no plan is better than the result, and
// false if it ran out of steps.
pub fn settle(edit best: Draft, steps: Int) -> Bool {
  claim identical(best.brief, (old best).brief)

  brief = best.brief
  if coverage.score(best) == coverage.ceiling(brief) { return true }

  barred = List.filled(brief.limits.size, List.filled(brief.phrases.size, false))
  var search = Search { draft: Draft(brief), best, barred, steps_left: steps }
  is_finished = search.explore()
  best = take search.best
  is_finished
}

// Tries the plans that add to the draft. Each move is first made and then barred, which between
// them covers every case. Returns false if the steps ran out.
fn Search.explore(edit self) -> Bool {
  claim identical(@draft.brief, (old @draft).brief)
  claim identical(@best.brief, (old @best).brief) or identical(@best.brief, @draft.brief)

  if coverage.score(@draft) > coverage.score(@best) { @best = @draft }

  var tried = List<Move>()
  while @next_move() is some(move) {
    if @steps_left == 0 { return false }
    @steps_left -= 1

    @draft.add(move.phrase, move.lesson)
    if not @explore() { return false }
    @draft.remove(move.phrase)

    for lesson in 0..@barred.size {
      if lesson == move.lesson or @are_twins(lesson, move.lesson) {
        @barred[lesson][move.phrase] = true
        tried.push(Move { phrase: move.phrase, lesson })
      }
    }
  }

  for move in tried { @barred[move.lesson][move.phrase] = false }
  true
}

// Two empty lessons with the same limits are interchangeable, so only one needs trying. They've
// always been barred from the same phrases, since a lesson only fills as the search goes deeper.
fn Search.are_twins(self, one: Size, other: Size) -> Bool {
  limits = @draft.brief.limits
  limits[one] == limits[other]
    and @draft.room[one] == limits[one]
    and @draft.room[other] == limits[other]
}

// Whether the move is open, and brings the target to a lesson that lacks it.
fn Search.serves(self, target: Size, move: Move) -> Bool {
  @draft.counts[move.lesson][target] == 0
    and not @barred[move.lesson][move.phrase]
    and @draft.can_add(move.phrase, move.lesson)
}

// Picks a move for the target and lesson that have the fewest. Returns none if nothing that's added
// to the draft could beat the best plan.
fn Search.next_move(self) -> Move? {
  brief = @draft.brief
  var reachable = Score {}, tightest: (Int, Size, Size)? = none
  for index, target in brief.targets {
    if not coverage.is_short(@draft, index) {
      reachable.count(target, @draft.lessons_with[index])
      continue
    }

    var moves_by_lesson = List.filled(brief.limits.size, 0), usable_phrases = 0
    for phrase in brief.sources[index] {
      var is_usable = false
      for lesson, edit moves in moves_by_lesson {
        if not @serves(index, Move { phrase, lesson }) { continue }
        moves += 1
        is_usable = true
      }

      if is_usable { usable_phrases += 1 }
    }

    more = min(usable_phrases, moves_by_lesson.count(moves => moves > 0))
    reachable.count(target, @draft.lessons_with[index] + more)
    for lesson, moves in moves_by_lesson {
      if moves == 0 or (tightest is some((fewest, _, _)) and fewest <= moves) { continue }
      tightest = (moves, index, lesson)
    }
  }

  if reachable <= coverage.score(@best) { return none }

  (_, target, lesson) = tightest else panic("a plan that can improve has a move")
  phrases = brief.sources[target].filter(phrase => @serves(target, Move { phrase, lesson }))
  phrase = phrases.max_by(each => coverage.thrift(@draft, each, lesson))
    else panic("these moves were just counted")
  Move { phrase, lesson }
}
