// What a written number means, on a ticket or in a printed layout. Only claims use this.

// Returns the distance that a word such as 12, .5 or -0.0625 stands for, in hundred-thousandths of
// a unit. Returns none if it's not a number, or would have to be rounded.
pub spec fn ticks_in(word: [u8]) -> Int? {
  if word.strip_prefix("-") is some(rest) {
    -(try unsigned_ticks_in(rest))
  } else {
    unsigned_ticks_in(word)
  }
}

pub spec fn unsigned_ticks_in(word: [u8]) -> Int? {
  (whole, after_point) = word.cut('.')
  fraction = after_point else []
  if whole.size + fraction.size == 0 or not is_digits(whole) { return none }
  100_000 * value_of_digits(whole, 10) + try fraction_ticks(fraction)
}

// What the digits after the point are worth.
pub spec fn fraction_ticks(digits: [u8]) -> Int? {
  if not is_digits(digits) or any i in 5..digits.size { digits[i] != '0' } { return none }
  10_000 * digit_at(digits, 0)
    + 1_000 * digit_at(digits, 1)
    + 100 * digit_at(digits, 2)
    + 10 * digit_at(digits, 3)
    + digit_at(digits, 4)
}

spec fn is_digits(text: [u8]) -> Bool {
  every byte in text { byte is '0'..='9' }
}

spec fn digit_at(digits: [u8], at: Int) -> Int {
  if 0 <= at < digits.size { digits[at] - '0' } else { 0 }
}
