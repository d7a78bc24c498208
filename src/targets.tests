import ./occurrences
import ./samples { joined_rows_message, mistake_in, targets_of }
import ./transcription { Transcription }

fn mistake_in_rows(rows: Str, headings: Str = "target,lessons") -> Text {
  mistake_in("{headings}\n{rows}", targets_of)
}

test "reads sounds and sequences" {
  found = targets_of("target,lessons\nç,4\n ˈʃ  t ,2\n")
  expect found.map(each => (each.group, each.lessons)) == [(none, 4), (none, 2)]
  expect found.flat_map(each => each.members).map(each => (each.symbols, each.typed, each.place))
    == [(["ç"], ["ç"], none), (["ʃ", "t"], ["ʃ", "t"], none)]
}

test "a mistake in the targets says where it is" {
  expect mistake_in_rows("") == "there are no targets"
  expect mistake_in_rows(",1") == `row 2: "target" has no symbols`
  expect mistake_in_rows("ç,1\nc\u{327},2") == "row 3: the target ç is already listed"
  expect mistake_in_rows("a,0")
    == `row 2: "lessons" has to be a whole number from 1 up, and not "0"`
}

test "two spellings of a target are one target listed twice" {
  expect mistake_in_rows("ɡ eː,1\ng e:,1") == "row 3: the target g e: is already listed"
}

test "a target's punctuation and apostrophes are dropped, like its other marks" {
  expect targets_of("target,lessons\n'g e:!,1")[0].label() == "[g e:]"
  expect mistake_in_rows("ç,1\n{each("’ç?", "…ç…", "ç–", "ç—")},2")
    == "row 3: the target ç is already listed"
}

test "ditto marks in the notes don't hide a target" {
  text = "target,lessons,note\nç,5,hard\nx,4,\"\nyː,3,\"\n"
  expect mistake_in(text, targets_of) == joined_rows_message(3)
}

test "a ditto mark in a row that's short of cells still joins it to the next" {
  found = targets_of("target,lessons,note,bar\nç,1,\"\nx,4,\",12\n")
  expect found.map(target => target.label()) == ["[ç]"]
}

test "a quotation mark in the heading doesn't hide a target" {
  expect targets_of("target,lessons,\"\nç,5,hard\n\",4,\n") fails Mistake { .. }
}

const with_place = "target,place,lessons"

test "a place may have capitals, and makes a different target of the same symbols" {
  expect targets_of("{with_place}\nt,Final,1\nt,,1\nt, INITIAL ,1\ns / t,medial,1")
      .map(each => each.label())
    == ["[t] (final)", "[t]", "[t] (initial)", "[s t] (medial)"]
}

test "a place that can't be met is refused" {
  expect mistake_in_rows("t,,1\nt,stressed,1", with_place)
    == `row 3: "place" has to be initial, medial, final, across or empty, and not "stressed"`
  expect mistake_in_rows("{each("t", "t /", "t͡s")},across,1", with_place)
    == `row 2: "place" can't be across for a single symbol`
}

test "the same symbols and place can't be listed twice" {
  expect mistake_in_rows("ɡ,final,1\nɡ,,1\ng,Final,2", with_place)
    == "row 4: the target g (final) is already listed"
}

const with_group = "group,target,place,lessons"

fn listing(rows: Str) -> List<Text> {
  targets_of("{with_group}\n{rows}").map(target => {
    "{target.label()} {target.lessons}: {target.members.map(member => member.name()).join(", ")}"
  })
}

test "a group stands where its first row does, and has that row's lessons" {
  expect listing("stops,p,final,2\n,r,,3\nstops,t,,\none,t,,1\nstops,k,final,02\n,t,,4")
    == ["\{stops} 2: p (final), t, k (final)", "[r] 3: r", "\{one} 1: t", "[t] 4: t"]
}

test "capitals tell groups apart, but spare spaces and how an accent is typed don't" {
  expect listing("ç x,a,,1\nÇ x,b,,2\n c\u{327}  x ,c,,") == ["\{ç x} 1: a, c", "\{Ç x} 2: b"]
}

test "a group's rows have to agree on its lessons" {
  expect mistake_in_rows("stops,p,,\nstops,t,,2", with_group)
    == `row 2: "lessons" has to be a whole number from 1 up, and not ""`
  expect mistake_in_rows("stops,p,,2\nstops,t,,\n,a,,3\nstops,k,,3", with_group)
    == `row 5: "lessons" has to be empty, or 2 as in the first row of {stops}`
  expect mistake_in_rows("stops,p,,2\nstops,t,,0", with_group)
    == `row 3: "lessons" has to be a whole number from 1 up, and not "0"`
  expect mistake_in_rows(",p,,2\n,t,,", with_group)
    == `row 3: "lessons" has to be a whole number from 1 up, and not ""`
}

test "a member can't be listed twice in its group, nor a target twice beside it" {
  expect mistake_in_rows("stops,p,,1\nstops,ɡ,final,\n,ɡ,final,1\nstops,g,Final,", with_group)
    == "row 5: the target g (final) is already listed"
  expect mistake_in_rows(",p,,1\nstops,p,,1\n,p,,1", with_group)
    == "row 4: the target p is already listed"
}

test "a group counts a stretch once, and stretches that only overlap separately" {
  rows = "g,a b c,,1\ng,a,initial,\ng,a,,\ng,a,final,\ng,b c,final,"
  group = targets_of("{with_group}\n{rows}")[0]
  found = occurrences.of(group.members, Transcription.read("a / a b c / b c d"))
  expect found.map(span => (span.start, span.end)) == [(0, 1), (1, 2), (1, 4), (2, 4)]
}
