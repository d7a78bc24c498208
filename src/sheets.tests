import ./planner
import ./samples { brief_of, limit }

fn printed(phrases: [Str], target_rows: [Str], lessons: Size = 1) -> Text {
  render(planner.plan(brief_of(phrases, target_rows, List.filled(lessons, limit(60, 9)))))
}

expect [0, 10_000, 59_999, 60_000, 600_250].map(ms => clock(ms))
  == ["0:00", "0:10", "0:59.999", "1:00", "10:00.25"]

test "an excerpt of several phrases names its rows, and counts overlapping targets" {
  expect printed(["1,1,a a a", "2,2,aː a"], ["a a,1", "a,1"]).contains("""
    1. Aria (rows 2-3)
       0:03, effort 3. Targets: [a a] ×2, [a] ×4
           [a a a]
           aː [a]
    """)
}

test "a target that's only there as letters gets a hint" {
  expect printed(["1,1,x", "1,1,nɪçt", "1,1,t ʃ"], ["ç,1", "tʃ,1"]).ends_with("""
    [ç] is in 0 of 1 lesson. The role never has it. Its letters are in row 3, but not as these whole symbols.
    [tʃ] is in 0 of 1 lesson. The role never has it. Its letters are in row 4, but not as these whole symbols.

    """)
}

test "the limits and the number of lessons are named as causes" {
  expect printed(["1,1,a b", "1,1,a", "1,1,a", "61,1,b"], ["a,3", "b,2"], lessons: 2).ends_with("""
    [a] is in 2 of 3 lessons. The course has only 2 lessons.
    [b] is in 1 of 2 lessons. The role has it in 2 phrases, but no more can fit a lesson's limits.

    """)
}

test "a typed g is the IPA's, and each is printed as it was typed" {
  expect printed(["4,1,ɡ uː t / g a n s / g ɑ"], ["g,1", "a,1"]).contains("""
    Targets: [g] ×3, [a] ×1
           [ɡ] uː t / [g] [a] n s / [g] ɑ

    """)
}

test "a colon is a length mark" {
  expect printed(["4,1,z eː / z e: / z e / ɡ u: t"], ["eː,1", "e,1", "g uː,1"]).contains("""
    Targets: [eː] ×2, [e] ×1, [g uː] ×1
           z [eː] / z [e:] / z [e] / [ɡ u:] t

    """)
}

test "the hint finds a target's letters however they were typed" {
  expect printed(["4,1,a / ɡuːt"], ["a,1", "g u:,1"]).ends_with("""
    [g u:] is in 0 of 1 lesson. The role never has it. Its letters are in row 2, but not as these whole symbols.

    """)
}

test "punctuation and apostrophes are printed outside the brackets" {
  expect printed(["4,1,ɪ ç / d ɪ ç! / 'ç iː"], ["ç,1"]).contains("""
    Targets: [ç] ×3
           ɪ [ç] / d ɪ [ç]! / '[ç] iː

    """)
}

test "a sequence runs across punctuation and apostrophes" {
  expect printed(["4,1,m ɪ ç?! / ’t oː; / ‘o:!"], ["ç t,1", "oː,1"]).contains("""
    Targets: [ç t] ×1, [oː] ×2
           m ɪ [ç?! / ’t] [oː]; / ‘[o:]!

    """)
}

test "a glottal stop and an ejective keep their characters" {
  expect printed(["4,1,? a t / m a t'! / 't a?"], ["?,1", "t,1", "t',1"]).contains("""
    Targets: [?] ×1, [t] ×2, [t'] ×1
           [?] a [t] / m a [t']! / '[t] a?

    """)
}
