import ./samples { brief_of, limit }

test "a lesson can be filled exactly to either limit, and no further" {
  brief = brief_of(["4,1,a", "6,1,a", "6.001,1,a", "1,4,a", "1,5,a"], ["a,1"], [limit(10, 5)])
  var draft = Draft(brief)
  draft.add(0, 0)
  expect [0, 1, 2, 3, 4].map(at => draft.can_add(at, 0)) == [false, true, false, true, false]
}

test "counts follow the phrases in and out of lessons" {
  brief = brief_of(["1,1,a b a", "1,1,a", "1,1,a"], ["a,1", "b,1"], [limit(9, 9), limit(9, 9)])
  var draft = Draft(brief)
  for (phrase, lesson) in [(0, 0), (1, 0), (2, 1)] { draft.add(phrase, lesson) }
  expect draft.counts == [[3, 1], [1, 0]] and draft.lessons_with == [2, 1]

  draft.remove(0)
  expect draft.counts == [[1, 0], [1, 0]] and draft.lessons_with == [2, 0]
  expect draft.phrases_in(0) == [1] and draft.can_add(0, 1)
}

test "an excerpt ends at a gap, at a break, and before it grows too long" {
  phrases = ["1,1,a", "2,2,a", "1,1,a", "1,1,a", "", "2,1,a", "3,1,a", "1,1,a", "8,1,a"]
  brief = brief_of(phrases, ["a,1"], [limit(60, 60)], longest_seconds: 5)
  var draft = Draft(brief)
  for phrase in [0, 1, 3, 4, 5, 6, 7] { draft.add(phrase, 0) }
  excerpts = draft.excerpts(0)
  expect excerpts.map(each => (each.first, each.end)) == [(0, 2), (3, 4), (4, 6), (6, 7), (7, 8)]
  expect excerpts[0].load == limit(3, 3)
}

test "a phrase takes room for its full rest, and gives it back" {
  phrases = ["1,2,a", "3,2,a", "3.001,2,a", "6,0,a", "1,4,a"]
  var draft = Draft(brief_of(phrases, ["a,1"], [limit(10, 9)], rest_ms: 1500))
  draft.add(0, 0)
  expect [1, 2, 3, 4].map(at => draft.can_add(at, 0)) == [true, false, true, false]

  draft.remove(0)
  expect draft.room == [limit(10, 9)]
}
