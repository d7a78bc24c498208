import random
import ./course { Course }
import ./load { Amount, Load }
import ./samples { brief_of, every_order, limit }

const phrases: List<Text> = ["5,1,a b", "", "1,1,a a a", "", "2,1,a"]

// Returns the first phrase of each excerpt, after ordering a draft with phrase i in `lessons[i]`.
fn ordered(lessons: [Size], limits: [Load]) -> List<List<Size>> {
  brief = brief_of(phrases.map(phrase => phrase[..]), ["a,1", "b,1"], limits)
  var draft = Draft(brief)
  for phrase, lesson in lessons { draft.add(phrase, lesson) }
  order_lessons(edit draft)
  Course.of(draft).lessons.map(lesson => lesson.map(excerpt => excerpt.first))
}

test "a lesson's excerpts go from few targets to many, and then from sparse to dense" {
  expect ordered([0, 0, 0], [limit(9, 9)]) == [[2, 1, 0]]
}

test "lessons go from isolated to crowded, then from sparse to dense, and an empty one goes last" {
  expect ordered([0, 2, 3], List.filled(4, limit(9, 9))) == [[2], [1], [0], []]
}

test "a lesson isn't moved to where it wouldn't fit" {
  expect ordered([0, 1, 2], [limit(9, 9), limit(4, 9), limit(3, 9)]) == [[0], [2], [1]]
}

// The order that lessons of one phrase each end up in, when phrase i starts in lesson i.
fn arranged(rows: [Str], limits: [Load], rest_ms: Amount = 0) -> List<List<Size>> {
  var draft = Draft(brief_of(rows, ["a,1", "b,1", "c,1"], limits, rest_ms: rest_ms))
  for lesson in 0..min(rows.size, limits.size) {
    if draft.can_add(lesson, lesson) { draft.add(lesson, lesson) }
  }

  order_lessons(edit draft)
  List.filled_by(limits.size, lesson => draft.phrases_in(lesson))
}

test "three lessons move round, where no two could swap" {
  rows = ["2,3,a b", "1,1,a b c", "3,1,a"]
  expect arranged(rows, [limit(3, 3), limit(2, 3), limit(3, 2)]) == [[2], [0], [1]]
}

test "breaking a tie by density never costs a dip" {
  // Only the denser of the two isolated lessons is too long for the second position.
  rows = ["2,1,a a a a", "1,1,a b", "1,1,a"]
  expect arranged(rows, [limit(2, 9), limit(1, 9), limit(2, 9)]) == [[0], [2], [1]]
}

test "an empty lesson goes last if the others fit without it, whatever its limits" {
  rows = ["3,1,a", "1,1,a"]
  expect arranged(rows, [limit(2, 9), limit(each(2, 3), 9)]) == [[1], []]
}

test "an empty lesson waits for the least crowded one, and for no other" {
  rows = ["1,1,a b", "2,1,a", "1,1,a b c"]
  limits = [limit(1, 9), limit(2, 9), limit(1, 9), limit(1, 9), limit(1, 9)]
  expect arranged(rows, limits) == [[], [1], [0], [2], []]
}

test "the lessons are in the best order that fits, out of all that there are" (seed: u32) {
  var rng = random.new(seed)
  for _ in 0..10 {
    count = 3 + rng.below(3)
    loads = List.filled_by(count, _ => limit(1 + rng.below(3), rng.below(3)))
    limits = loads.map(load => load.plus(limit(rng.below(3), rng.below(3))))
    different = List.filled_by(count, _ => 1 + rng.below(3))
    rows = List.filled_by(count, at => {
      "{loads[at].ms / 1000},{loads[at].effort},{["a", "a b", "a b c"][different[at] - 1]}"
    })

    // Occurrences in six seconds, which is a whole number.
    densities = List.filled_by(count, at => different[at] * 6000 / loads[at].ms)
    fitting = every_order(count).filter(order => every at, phrase in order {
      loads[phrase].ms <= limits[at].ms and loads[phrase].effort <= limits[at].effort
    })

    best =
      fitting.map(order => (order.map(at => different[at]), order.map(at => densities[at]))).min()
    found = arranged(rows.map(row => row[..]), limits).join([])
    expect fitting.has(found)
    expect (found.map(at => different[at]), found.map(at => densities[at])) == best
  }
}

test "density leaves out the rests, but a lesson only moves to where they fit" {
  rows = ["1,3,a", "2,0,a"]
  expect arranged(rows, [limit(4, 9), limit(4, 9)], rest_ms: 1000) == [[1], [0]]
  expect arranged(rows, [limit(4, 9), limit(3, 9)], rest_ms: 1000) == [[0], [1]]
}
