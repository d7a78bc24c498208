// Small briefs, and the other helpers that several modules' tests share.
import ./brief { Brief }
import ./load { Amount, Load }
import ./role
import ./spreadsheet { Mistake }
import ./targets { Target }

pub fn limit(seconds: Amount, effort: Amount) -> Load { Load { ms: seconds * 1000, effort } }

pub fn targets_of(text: Str) -> List<Target> { targets.read(text, role_has_word_breaks: true) }

pub fn target_of(sounds: Str) -> Target { targets_of("target,lessons\n\"{sounds}\",1")[0] }

// Each phrase is "seconds,effort,sounds", or "" for a break. Each target is "sounds,lessons".
pub fn brief_of(
  phrases: [Str],
  target_rows: [Str],
  limits: [Load],
  longest_seconds: Int = 30,
  rest_ms: Amount = 0,
) -> Brief {
  rows = phrases.map(phrase => if phrase.is_empty() { "" } else { "Aria,{phrase}" })
  Brief(
    role.read("scene,seconds,effort,sounds\n" + rows.join("\n")),
    targets_of("target,lessons\n" + target_rows.join("\n")),
    copy limits,
    longest_seconds * 1000,
    rest_ms,
  )
}

// The cell in quotes, as a spreadsheet would save it.
pub fn as_saved(cell: Str) -> Text { "\"{cell.replace("\"", "\"\"")}\"" }

// The message that `read` refuses the text with, or "none".
pub fn mistake_in<T: Owned>(text: Str, read: fn(Str) -> T fails Mistake) -> Text {
  _ = read(text) catch mistake { return mistake.message }
  "none"
}

pub fn joined_rows_message(row: Int) -> Text {
  "row {row}: a quotation mark joins this row to the ones below it. "
    + "If it's a real cell, put it on one line"
}

pub fn every_order(size: Size) -> List<List<Size>> {
  var orders: List<List<Size>> = [[]]
  for next in 0..size {
    orders = orders.flat_map(order => List.filled_by(next + 1, at => {
      var longer = copy order
      longer.insert(at, next)
      longer
    }))
  }

  orders
}
