import ./samples { targets_of }

fn mistake_in(rows: Str, headings: Str = "target,lessons") -> Text {
  _ = targets_of("{headings}\n{rows}") catch mistake { return mistake.message }
  "none"
}

test "reads sounds and sequences" {
  found = targets_of("target,lessons\nç,4\n ˈʃ  t ,2\n")
  expect found.map(
    each => (each.pattern.symbols, each.pattern.typed, each.pattern.place, each.lessons)
  ) == [(["ç"], ["ç"], none, 4), (["ʃ", "t"], ["ʃ", "t"], none, 2)]
}

test "a mistake says where it is" {
  expect mistake_in("") == "there are no targets"
  expect mistake_in(",1") == `row 2: "target" has no symbols`
  expect mistake_in("ç,1\nc\u{327},2") == "row 3: the target ç is already listed"
  expect mistake_in("a,0") == `row 2: "lessons" has to be a whole number from 1 up, and not "0"`
}

test "two spellings of a target are one target listed twice" {
  expect mistake_in("ɡ eː,1\ng e:,1") == "row 3: the target g e: is already listed"
}

test "a target's punctuation and apostrophes are dropped, like its other marks" {
  expect targets_of("target,lessons\n'g e:!,1")[0].label() == "[g e:]"
  expect mistake_in("ç,1\n’ç?,2") == "row 3: the target ç is already listed"
}

test "ditto marks in the notes don't hide a target" {
  text = "target,lessons,note\nç,5,hard\nx,4,\"\nyː,3,\"\n"
  expect targets_of(text) fails Mistake {
    message: "row 3: a quotation mark joins this row to the ones below it",
  }
}

test "nor does a quotation mark in the heading" {
  expect targets_of("target,lessons,\"\nç,5,hard\n\",4,\n") fails Mistake { .. }
}

const with_place = "target,place,lessons"

test "a place may have capitals, and makes a different target of the same symbols" {
  expect targets_of("{with_place}\nt,Final,1\nt,,1\nt, INITIAL ,1\ns / t,medial,1")
      .map(each => each.label())
    == ["[t] (final)", "[t]", "[t] (initial)", "[s t] (medial)"]
}

test "a place that can't be met is refused" {
  expect mistake_in("t,,1\nt,stressed,1", with_place)
    == `row 3: "place" has to be initial, medial, final, across or empty, and not "stressed"`
  expect mistake_in("{each("t", "t /", "t͡s")},across,1", with_place)
    == `row 2: "place" can't be across for a single symbol`
}

test "the same symbols and place can't be listed twice" {
  expect mistake_in("ɡ,final,1\nɡ,,1\ng,Final,2", with_place)
    == "row 4: the target g (final) is already listed"
}
