fn mistake_in(rows: Str) -> Text {
  _ = read("target,lessons\n{rows}") catch mistake { return mistake.message }
  "none"
}

test "reads sounds and sequences" {
  expect read("target,lessons\nç,4\n ˈʃ  t ,2\n") == [
    Target { symbols: ["ç"], typed: ["ç"], lessons: 4 },
    Target { symbols: ["ʃ", "t"], typed: ["ʃ", "t"], lessons: 2 },
  ]
}

test "a mistake says where it is" {
  expect mistake_in("") == "there are no targets"
  expect mistake_in(",1") == `row 2: "target" has no symbols`
  expect mistake_in("ç,1\nc\u{327},2") == "row 3: the target ç is already listed"
  expect mistake_in("a,0") == `row 2: "lessons" has to be a whole number from 1 up, and not "0"`
}

test "two spellings of a target are one target listed twice" {
  expect mistake_in("ɡ eː,1\ng e:,1") == "row 3: the target g e: is already listed"
}

test "a target's punctuation and apostrophes are dropped, like its other marks" {
  expect read("target,lessons\n'g e:!,1")[0].name() == "g e:"
  expect mistake_in("ç,1\n’ç?,2") == "row 3: the target ç is already listed"
}

test "ditto marks in the notes don't hide a target" {
  text = "target,lessons,note\nç,5,hard\nx,4,\"\nyː,3,\"\n"
  expect read(text) fails Mistake {
    message: "row 3: a quotation mark joins this row to the ones below it",
  }
}

test "nor does a quotation mark in the heading" {
  expect read("target,lessons,\"\nç,5,hard\n\",4,\n") fails Mistake { .. }
}
