fn places_of(written: Str, start: Int, end: Int) -> List<Place> {
  sounds = Transcription.read(written)
  Place.all.filter(place => place.fits(sounds, Span { start, end }))
}

test "a stretch within a word begins it, ends it, does both or does neither" {
  word = "a / ˈl ɪ s.t ɪ ç / a"
  expect places_of(word, 1, 3) == [:initial]
  expect places_of(word, 3, 5) == [:medial]
  expect places_of(word, 6, 7) == [:final]
  expect places_of(word, 1, 7) == [:initial, :final]
}

test "a stretch that a word ends in is across, and nothing else" {
  expect places_of(each("s / t", "s‿t", "s |", "‖ t"), 0, 2) == [:across]
  expect places_of(each("a s t / r a", "a s / t r a", "a s | t a"), 1, 4) == [:across]
}

test "a sound isn't final before an exclamation mark that's a symbol of its own" {
  expect places_of(each("a t !", "a t...!"), 1, 2) == [:medial]
  expect places_of(each("a t!", "a t!...", "a t,"), 1, 2) == [:final]
}
