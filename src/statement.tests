import unicode

fn complaint(line: [u8]) -> Text {
  _ = parse(line, 1) catch malformed { return malformed.message }
  "accepted"
}

test "each kind of line is read" {
  expect parse("units inches", 1) == :units(:inches)
  expect parse("roll width 1 length 2", 1) == :roll(100_000, 200_000)
  expect parse("repeat none", 1) == :repeat(Repeat { across: none, along: none })
  expect parse("repeat along 1 across 2", 1) == :repeat(Repeat { across: 200_000, along: 100_000 })
  expect parse("repeat along none across 2", 1) == :repeat(Repeat { across: 200_000, along: none })
  expect parse("nap yes", 1) == :nap(true)
  expect parse("nap no", 1) == :nap(false)
  expect parse("margin 0", 1) == :margin(0)

  seat = Panel { name: "siège", width: 100_000, height: 200_000, facing: none, line: 7 }
  expect parse("panel siège 1 x 2", 7) == :panel(seat)
  expect parse("panel siège 1 x 2 facing left", 7) == :panel(Panel { ..seat, facing: :left })
}

test "a motif may be anywhere, even on the cloth's edge or beyond it" {
  expect parse("motif along 0 across -2", 4)
    == :motif(Motif { across: -200_000, along: 0, line: 4 })
  expect parse("motif along none across 2", 4)
    == :motif(Motif { across: 200_000, along: none, line: 4 })
  expect complaint(each("motif none", "motif along 1", "motif across 1 along 1"))
    .starts_with("expected 'motif along NUMBER across NUMBER'")
}

test "a gap is a number like any other, and is 0 or more" {
  expect parse("gap 0", 1) == :gap(0)
  expect parse("gap .25", 1) == :gap(25_000)
  expect complaint(each("gap -1", "gap -0.0001")) == "the gap can't be negative"
  expect complaint(each("gap", "gap 1 cm")) == "expected 'gap NUMBER'"
  expect complaint("gap {each("none", "0.00001", "1000000.0001")}").contains("isn't a number")
}

test "spaces and comments are ignored" {
  expect parse(each("", " \t\r", "# nap yes"), 1) is none
  expect parse("\tnap   yes# velvet\r", 1) == :nap(true)
  expect parse("nap yes # velvet\r\r", 1) == :nap(true)

  // A comment may be in any encoding. This is an ellipsis on Windows, and no line break.
  expect parse(concat(["nap yes # a", [0x85], "b"]), 1) == :nap(true)
}

test "of all the characters beyond ASCII, just Unicode's spaces part two words" {
  set_time_limit(120s)
  for code in 0x80..=0x10ffff {
    char = Char.of(u32(code)) else continue
    is_space = unicode.category(char) is :space_separator
    expect (complaint("nap{char}yes") == "accepted") == is_space
  }
}

test "a malformed line says what was expected" {
  expect complaint("pannel a").starts_with("'pannel' isn't a keyword: expected one of units, roll")
  expect complaint("units feet") == "expected 'units mm', 'units cm' or 'units inches'"
  expect complaint("nap yes please") == "expected 'nap yes' or 'nap no'"
  expect complaint("repeat 64").starts_with("expected 'repeat none' or 'repeat along NUMBER")
  expect complaint("repeat along 0 across 1") == "'0' has to be more than 0"
  expect complaint("roll width 137cm length 5").starts_with("'137cm' isn't a number")
  expect complaint("margin -1") == "the margin can't be negative"
  expect complaint("panel a 1 x -2") == "'-2' has to be more than 0"
  expect complaint("panel a 1 x 2 facing north")
    == "'north' isn't a direction: expected one of up, right, down, left"
  expect complaint(each("panel a.b 1 x 2", "panel a\u{1b} 1 x 2"))
    == "a panel's name can't contain a dot or a control character"
  expect complaint("panel a{each("\u{200e}", "\u{61c}", "\u{202e}", "\u{85}")} 1 x 2")
    == "a panel's name can't contain a dot or a control character"
  expect complaint([255]) == "this line isn't UTF-8 text"
}

test "a malformed seam says what was expected" {
  expect complaint("seam a.left b.right").starts_with("expected 'seam NAME.SIDE to NAME.SIDE'")
  expect complaint("seam a to b.right") == "'a' needs a side, as in 'a.left'"
  expect complaint("seam a.top to b.up")
    == "'up' isn't a side: expected one of top, right, bottom, left"
}

test "a malformed center says what was expected" {
  rest = each("", "a left", "a top 1 left 2", "a sideways top 1", "a left 1 sideways", "a right 1")
  expect complaint("center {rest}").starts_with("expected 'center NAME sideways', or")
  expect complaint("center a top none").starts_with("'none' isn't a number")
}
