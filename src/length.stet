// Distances are whole numbers of ticks, so a pattern either matches exactly or doesn't.

// A ticket may write four decimal places, which is enough for a sixteenth of an inch. The fifth
// keeps half of any such distance exact, for a seam whose edges are centered on each other.
type Written = Decimal(4)
type Printed = Decimal(5)

const ticks_per_unit = 100_000

// The least distance that a ticket can write, which is 0.0001.
pub const finest = 10

// This is a kilometer in the smallest unit. It keeps sums of distances far from overflowing.
pub const max_units = 1_000_000
const max_ticks = max_units * ticks_per_unit

pub type Offset = Int where -max_ticks <= it <= max_ticks
pub type Distance = Int where 0 <= it <= max_ticks
pub type Length = Int where 1 <= it <= max_ticks

pub type Unit = mm | cm | inches

// Reads a number such as 12, 0.0625 or -1.5, as ticks. It never rounds.
pub fn read(word: Str) -> Offset? {
  if not word.bytes.all(byte => byte is '0'..='9' | '.' | '-') { return none }
  written = try Written.read(word)
  Offset.of(try written.units.checked_mul(finest))
}

pub fn number_text(ticks: Int) -> Text { Printed.units(ticks).text().without_trailing_zeros() }

pub fn Unit.text(self, ticks: Int) -> Text { "{number_text(ticks)} {@name}" }
