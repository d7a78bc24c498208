// What singing costs: time and vocal effort. Phrases have a load, and a lesson's limit is one too.

pub type Amount = Int where it >= 0
pub data Load { ms: Amount = 0, effort: Amount = 0 }

pub fn Load.is_within(self, limit: Load) -> Bool { @ms <= limit.ms and @effort <= limit.effort }

pub fn Load.plus(self, other: Load) -> Load {
  Load { ms: @ms + other.ms, effort: @effort + other.effort }
}

pub fn Load.minus(self, part: Load) -> Load {
  require part.is_within(self)

  Load { ms: @ms - part.ms, effort: @effort - part.effort }
}

// What this singing takes from a lesson, with `rest_ms` of rest for each point of its effort. An
// excerpt's rest is the sum of its phrases' rests, so it doesn't matter how they're joined.
pub fn Load.with_rest(self, rest_ms: Amount) -> Load {
  Load { ms: @ms + @effort * rest_ms, effort: @effort }
}

// Whether there's room for this singing and its rest. A rest too long for an Int fits nowhere.
pub fn Load.fits(self, room: Load, rest_ms: Amount) -> Bool {
  claim result == (@ms + @effort * rest_ms <= room.ms and @effort <= room.effort)

  @is_within(room) and @effort.checked_mul(rest_ms) is some(rest) and rest <= room.ms - @ms
}

type Thousandths = Decimal(3)

// What the readers below accept, for messages.
pub const time_format = "a number above 0 with at most 3 decimals"
pub const effort_format = "a whole number from 0 up"

// Reads a number of seconds above 0, such as 4.5, as milliseconds.
pub fn read_seconds(text: Str) -> Amount? {
  ms = (try Thousandths.read(text)).units
  if ms > 0 { ms } else { none }
}

// Reads a number of minutes above 0 as milliseconds.
pub fn read_minutes(text: Str) -> Amount? {
  Amount.of(try (try read_seconds(text)).checked_mul(60))
}

// Reads a whole number from 0 up.
pub fn read_effort(text: Str) -> Amount? { Amount.of(try text.to_int()) }

expect read_seconds("4.5") == 4500 and read_seconds("0.001") == 1
expect read_seconds(each("0", "-1", "1.0005", "1e99", "1:30", "")) is none
expect read_minutes("1.5") == 90_000 and read_minutes("9e15") is none
expect read_effort("0") == 0 and read_effort("12") == 12
expect read_effort(each("-1", "2.5", "high", "")) is none
