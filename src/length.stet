// Distances are whole numbers of ticks, so a pattern either matches exactly or doesn't.
import ./numerals { fraction_ticks, ticks_in, unsigned_ticks_in }
import ./printout { is_word }

// A ticket may write four decimal places, which is enough for a sixteenth of an inch. The fifth
// keeps half of any such distance exact, for a seam whose edges are centered on each other.
const written_places = 4
const printed_places = 5

const ticks_per_unit = 100_000

// The least distance that a ticket can write, which is 0.0001.
pub const finest = 10

// This is a kilometer in the smallest unit. It keeps sums of distances far from overflowing.
pub const max_units = 1_000_000
const max_ticks = max_units * ticks_per_unit

pub type Offset = Int where -max_ticks <= it <= max_ticks
pub type Distance = Int where 0 <= it <= max_ticks
pub type Length = Int where 1 <= it <= max_ticks

pub type Unit = mm | cm | inches

// Reads a number such as 12, 0.0625 or -1.5, as ticks. It never rounds.
pub fn read(word: Str) -> Offset? {
  claim if result is some(ticks) { ticks_in(word) == ticks }
  claim (result is not none) == (ticks_in(word) is some(ticks) and is_allowed(ticks))

  if word.strip_prefix("-") is some(rest) {
    -(try read_unsigned(rest))
  } else {
    read_unsigned(word)
  }
}

// At most four decimal places, and no larger than a million.
pub spec fn is_allowed(ticks: Int) -> Bool {
  ticks % 10 == 0 and -100_000_000_000 <= ticks <= 100_000_000_000
}

fn read_unsigned(word: Str) -> Distance? {
  claim if result is some(ticks) { unsigned_ticks_in(word) == ticks }
  claim (result is not none) == (unsigned_ticks_in(word) is some(ticks) and is_allowed(ticks))

  (whole, after_point) = word.cut('.')
  fraction = after_point else ""
  if whole.is_empty() and fraction.is_empty() { return none }
  units = if whole.is_empty() { 0 } else { try whole.parse_digits(10) }
  if units > max_units { return none }
  Distance.of(units * ticks_per_unit + try read_fraction(fraction))
}

fn read_fraction(digits: Str) -> Int? {
  claim if result is some(ticks) {
    fraction_ticks(digits) == ticks and 0 <= ticks < ticks_per_unit
  }

  claim (result is not none) == (fraction_ticks(digits) is some(ticks) and ticks % 10 == 0)

  if not digits.bytes.all(byte => byte.is_digit()) { return none }
  if digits.trim_end_chars("0").size > written_places { return none }
  var steps = 0
  for place in 0..written_places { steps = steps * 10 + Int(digits.get(place) else '0') - '0' }
  steps * finest
}

// Writes a distance exactly, without needless zeros.
pub fn number_text(ticks: Int) -> Text {
  claim ticks_in(result) == ticks
  claim is_word(result)

  if ticks < 0 { "-{unsigned_text(-ticks)}" } else { unsigned_text(ticks) }
}

fn unsigned_text(ticks: Int) -> Text {
  require ticks >= 0
  claim unsigned_ticks_in(result) == ticks
  claim result.size > 0 and every byte in result.bytes { byte is '0'..='9' | '.' }

  whole = "{ticks / ticks_per_unit}"
  fraction = fraction_text(ticks % ticks_per_unit)
  if fraction.is_empty() { whole } else { "{whole}.{fraction}" }
}

fn fraction_text(ticks: Int) -> Text {
  require 0 <= ticks < ticks_per_unit
  claim fraction_ticks(result) == ticks

  digits = ticks.zero_pad(printed_places)
  prove digits.size == 5
  prove fraction_ticks(digits) == ticks
  digits.trim_end_chars("0")
}

pub fn Unit.text(self, ticks: Int) -> Text { "{number_text(ticks)} {@name}" }
