import ./course { Course }
import ./load { Load }
import ./samples { brief_of, limit }

const phrases: List<Text> = ["5,1,a b", "", "1,1,a a a", "", "2,1,a"]

// Returns the first phrase of each excerpt, after ordering a draft with phrase i in `lessons[i]`.
fn ordered(lessons: [Size], limits: [Load]) -> List<List<Size>> {
  brief = brief_of(phrases.map(phrase => phrase[..]), ["a,1", "b,1"], limits)
  var draft = Draft(brief)
  for phrase, lesson in lessons { draft.add(phrase, lesson) }
  order_lessons(edit draft)
  Course.of(draft).lessons.map(lesson => lesson.map(excerpt => excerpt.first))
}

test "a lesson's excerpts go from few targets to many, and then from sparse to dense" {
  expect ordered([0, 0, 0], [limit(9, 9)]) == [[2, 1, 0]]
}

test "lessons go the same way, and an empty one goes last" {
  expect ordered([0, 2, 3], List.filled(4, limit(9, 9))) == [[2], [1], [0], []]
}

test "a lesson isn't moved to where it wouldn't fit" {
  expect ordered([0, 1, 2], [limit(9, 9), limit(4, 9), limit(3, 9)]) == [[0], [2], [1]]
}
