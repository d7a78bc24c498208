import ./samples { brief_of, limit }

test "each target gets the lessons that it asks for, and no phrase is wasted" {
  phrases = ["1,1,a", "1,1,x", "1,1,a", "1,1,a", "1,1,b"]
  brief = brief_of(phrases, ["a,2", "b,3", "c,1"], List.filled(3, limit(9, 9)))
  draft = first_draft(brief)
  expect draft.lessons_with == [2, 1, 0]
  expect [0, 1, 2].map(lesson => draft.phrases_in(lesson).size) == [1, 1, 1]
}

test "the richer, the shorter and the easier phrase is preferred" {
  better = each("4,4,a a", "3,4,a", "4,3,a")
  brief = brief_of(["4,4,a", better, "4,4,a"], ["a,1"], [limit(9, 9)])
  expect first_draft(brief).phrases_in(0) == [1]
}

test "an isolated target goes early, and a crowded one late" {
  brief = brief_of(["1,1,a b c", "1,1,a"], ["a,2", "b,1", "c,1"], List.filled(2, limit(9, 9)))
  draft = first_draft(brief)
  expect draft.phrases_in(0) == [1] and draft.phrases_in(1) == [0]
}
