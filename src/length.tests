import decimal

test "numbers are read exactly" {
  expect read("12") == 1_200_000
  expect read("0.0625") == 6_250
  expect read("-1.5") == -150_000
  expect read("1000000") == max_ticks
}

test "a number may leave out the digits on one side of its point, or have spare zeros" {
  expect read(each(".5", "0.5", "00.50", "0.5000000000000000000000")) == 50_000
  expect read(each("7.", "0000000000000000000000007")) == 700_000
  expect read("-0") == 0
}

test "a number that would be rounded, is too large or is oddly spelled is refused" {
  word = each(
    "",
    ".",
    "-",
    "1.00001",
    "1000000.0001",
    "900000000000000",
    "1e3",
    "1,5",
    "2cm",
    "1-",
    "--1",
    "+1",
    "-.",
    "1.2.3",
  )
  expect read(word) is none
}

test "numbers print without needless zeros" {
  expect number_text(0) == "0"
  expect number_text(10_000_000) == "100"
  expect number_text(5) == "0.00005"
  expect Unit.cm.text(150_000) == "1.5 cm"
}

test "a printed number reads back the same" (ticks: Offset) {
  writable = ticks / 10 * 10
  expect read(number_text(writable)) == writable
}

test "numbers are read and printed as std's decimals are" (ticks: Offset, places: u8) {
  printed = decimal.text(ticks, 5)
  expect number_text(ticks) == printed.without_trailing_zeros()

  word = printed.first_bytes(max(0, printed.size - places % 8))
  expect read(word) == decimal.read(word, 4).map(steps => steps * 10)
}
