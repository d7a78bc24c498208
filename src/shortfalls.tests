import ./draft { Draft }
import ./samples { brief_of, limit }

test "each shortfall has its cause" {
  phrases = ["1,1,met all rare hard", "1,1,met all", "1,1,all", "1,9,hard", "1,1,left"]
  target_rows = ["met,2", "all,3", "rare,2", "hard,2", "left,1", "missing,1"]
  brief = brief_of(phrases, target_rows, List.filled(2, limit(5, 5)))
  var draft = Draft(brief)
  draft.add(0, 0)
  draft.add(1, 1)

  found = of(Course.of(draft))
  expect found.map(short => (short.target, short.lessons_given))
    == [(1, 2), (2, 1), (3, 1), (4, 0), (5, 0)]
  expect found.map(short => short.cause(brief))
    == [:too_few_lessons, :too_few_phrases, :too_taxing, :competition, :absent]
}

test "two excerpts in one lesson count as one lesson" {
  brief = brief_of(["1,1,a", "", "1,1,a"], ["a,2"], List.filled(2, limit(5, 5)))
  var draft = Draft(brief)
  for phrase in [0, 1] { draft.add(phrase, 1) }
  expect appearances(Course.of(draft), brief.targets[0].members) == [1]
  expect of(Course.of(draft)) == [Shortfall { target: 0, lessons_given: 1 }]
}

test "a sequence doesn't run from one phrase into the next" {
  brief = brief_of(["1,1,a", "1,1,b"], ["a b,1"], [limit(5, 5)])
  var draft = Draft(brief)
  for phrase in [0, 1] { draft.add(phrase, 0) }
  expect of(Course.of(draft)) == [Shortfall { target: 0, lessons_given: 0 }]
}
