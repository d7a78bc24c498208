// A lemma about the places in a word.
part of place

// No occurrence is lost between the places, and only initial and final can go together.
pub proof fn places_cover_every_stretch(sounds: Transcription, start: Int, end: Int) {
  spec is_at_edge =
    is_in_place(sounds, start, end, :initial) or is_in_place(sounds, start, end, :final)
  claim Int(is_at_edge)
      + Int(is_in_place(sounds, start, end, :medial))
      + Int(is_in_place(sounds, start, end, :across))
    == 1
}
