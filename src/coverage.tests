import ./samples { brief_of, limit }

test "each target gets the lessons that it asks for, and no phrase is wasted" {
  phrases = ["1,1,a", "1,1,x", "1,1,a", "1,1,a", "1,1,b"]
  brief = brief_of(phrases, ["a,2", "b,3", "c,1"], List.filled(3, limit(9, 9)))
  draft = first_draft(brief)
  expect draft.lessons_with == [2, 1, 0]
  expect [0, 1, 2].map(lesson => draft.phrases_in(lesson).size) == [1, 1, 1]
}

test "the richer, the shorter and the easier phrase is preferred" {
  better = each("4,4,a a", "3,4,a", "4,3,a")
  brief = brief_of(["4,4,a", better, "4,4,a"], ["a,1"], [limit(9, 9)])
  expect first_draft(brief).phrases_in(0) == [1]
}

test "an isolated target goes early, and a crowded one late" {
  brief = brief_of(["1,1,a b c", "1,1,a"], ["a,2", "b,1", "c,1"], List.filled(2, limit(9, 9)))
  draft = first_draft(brief)
  expect draft.phrases_in(0) == [1] and draft.phrases_in(1) == [0]
}

test "a target's first lesson counts for more than any number of another's" {
  expect Score { targets: 2, lessons: 2 } > Score { targets: 1, lessons: 6 }
}

test "a rich phrase gives way when it crowds another target out" {
  brief =
    brief_of(["9,1,a a a a a a a a a", "5,1,a", "5,1,b", "6,1,b"], ["a,1", "b,1"], [limit(10, 9)])
  var draft = first_draft(brief)
  expect draft.lessons_with == [1, 0]
  improve(edit draft, 100)
  expect draft.phrases_in(0) == [1, 2]
}

test "finds a plan that fills six lessons exactly, hidden among other phrases" {
  var rng = random.new(each(0..3)), phrases = List<Text>()
  var sounds = List.filled_by(9, sound => "s{sound}")
  for _ in 0..6 {
    rng.shuffle(edit sounds)
    phrases.push("3,4,{sounds[..3].join(" ")}")
    phrases.push("5,3,{sounds[3..6].join(" ")}")
    phrases.push("7,2,{sounds[6..].join(" ")}")
  }

  for _ in 0..40 {
    phrases.push("{3 + rng.below(7)},{2 + rng.below(4)},{rng.sample(sounds, 2).join(" ")}")
  }

  target_rows = sounds.map(sound => "{sound},6")
  limits = List.filled(6, limit(15, 9))
  brief = brief_of(phrases.map(phrase => phrase[..]), target_rows.map(target => target[..]), limits)
  var draft = first_draft(brief)
  expect score(draft).lessons < 54
  improve(edit draft, 20_000)
  expect score(draft).lessons == 54
}
