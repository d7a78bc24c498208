import ./samples { brief_of, limit }

test "the supply is limited by the request, the lessons, the phrases and their loads" {
  phrases = ["1,1,a b c", "1,1,a b d", "1,1,a b", "1,1,a b", "9,1,d", "1,9,d"]
  brief = brief_of(phrases, ["a,2", "b,9", "c,3", "d,3", "e,3"], List.filled(3, limit(5, 5)))
  expect [0, 1, 2, 3, 4].map(target => brief.supply(target)) == [2, 3, 1, 1, 0]
}

test "the supply pairs unequal lessons with the phrases that suit them" {
  limits = [limit(9, 1), limit(2, 9), limit(1, 5)]
  expect brief_of(["1,1,a", "1,5,a", "2,9,a"], ["a,3"], limits).supply(0) == 3
  expect brief_of(["1,1,a", "1,6,a", "2,9,a"], ["a,3"], limits).supply(0) == 2
}

test "the supply leaves out a phrase whose rest doesn't fit" {
  phrases = ["1,2,a", "1,3,a", "5,0,a"]
  expect brief_of(phrases, ["a,3"], List.filled(3, limit(5, 9)), rest_ms: 2000).supply(0) == 2
}
