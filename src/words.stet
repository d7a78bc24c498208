// Where a transcription's words end.
part of transcription

// Whether a word ends between the symbol at `at` and the one before it.
pub spec fn word_ends_at(sounds: Transcription, at: Int) -> Bool {
  at <= 0
    or at >= sounds.symbols.size
    or sounds.gaps[at].contains("/")
    or sounds.gaps[at].contains("‿")
    or any beside in at - 1..at + 1 {
      sounds.symbols[beside] == "|" or sounds.symbols[beside] == "‖"
    }
}

fn has_word_break(gap: Str) -> Bool { gap.contains("/") or gap.contains("‿") }
fn is_pause(symbol: Str) -> Bool { symbol == "|" or symbol == "‖" }

pub fn Transcription.has_word_breaks(self) -> Bool { @gaps.any(gap => has_word_break(gap)) }

pub fn Transcription.is_word_edge(self, at: Int) -> Bool {
  require 0 <= at <= @symbols.size
  claim result == word_ends_at(self, at)

  if at == 0 or at == @symbols.size { return true }
  has_word_break(@gaps[at]) or is_pause(@symbols[at - 1]) or is_pause(@symbols[at])
}
