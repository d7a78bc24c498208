import ./samples { brief_of, limit }

fn filled(brief: Brief) -> List<List<Size>> {
  var draft = Draft(brief)
  fill(edit draft)
  List.filled_by(brief.limits.size, lesson => draft.phrases_in(lesson))
}

test "the richest passage is taken, without the bare phrases at its ends" {
  phrases = ["2,1,a", "", "2,1,x", "2,1,a a", "2,1,a a", "2,1,x"]
  expect filled(brief_of(phrases, ["a,1"], [limit(5, 9)])) == [[2, 3]]
  expect filled(brief_of(phrases, ["a,1"], [limit(60, 9)])) == [[0, 2, 3]]
}

test "a brief bare phrase is bridged, and a long one isn't" {
  expect filled(brief_of(["4,3,a", "1,0,x", "4,3,a"], ["a,1"], [limit(60, 60)])) == [[0, 1, 2]]
  expect filled(brief_of(["4,3,a", "15,9,x", "4,3,a"], ["a,1"], [limit(60, 60)])) == [[0, 2]]
}

test "a single bare phrase is bridged in more than one spot, but two in a row never are" {
  phrases = ["4,3,a", "1,0,x", "4,3,a", "1,0,x", "4,3,a", "1,0,x", "1,0,x", "4,3,a"]
  expect filled(brief_of(phrases, ["a,1"], [limit(60, 60)])) == [[0, 1, 2, 3, 4, 7]]
}

test "a small role is shared among the lessons" {
  brief = brief_of(["1,1,a", "1,1,a", "1,1,a"], ["a,1"], List.filled(3, limit(60, 60)))
  expect filled(brief) == [[0], [1], [2]]
}

test "a neglected target comes before more of the same" {
  brief = brief_of(["1,1,a a", "", "1,1,a a", "", "1,1,b"], ["a,1", "b,1"], [limit(2, 2)])
  expect filled(brief) == [[0, 2]]
}

test "a long run is broken into short excerpts" {
  brief = brief_of(List.filled(5, "2,1,a"), ["a,1"], [limit(60, 60)], longest_seconds: 4)
  expect filled(brief) == [[0, 1, 3, 4]]
}

test "when the role runs out, a lesson that has several phrases gives one to an empty lesson" {
  brief = brief_of(["1,1,a", "1,1,b"], ["a,1", "b,1"], List.filled(3, limit(60, 60)))
  var draft = Draft(brief)
  for phrase in [0, 1] { draft.add(phrase, 0) }
  fill(edit draft)
  expect [0, 1, 2].map(lesson => draft.phrases_in(lesson)) == [[1], [0], []]
}

test "a long easy phrase beats a short hard one that needs a long rest" {
  phrases = ["1,4,a", "", "20,1,a"]
  expect filled(brief_of(phrases, ["a,1"], [limit(25, 4)])) == [[0]]
  expect filled(brief_of(phrases, ["a,1"], [limit(25, 4)], rest_ms: 5000)) == [[1]]
}
