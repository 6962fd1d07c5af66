// Helpers for writing tickets in tests.

// The program counts distances in ticks, and there are this many to a centimeter.
pub const cm = 100_000

// The settings take lines 1 to 5 (units, roll, repeat, nap and margin), so `body` starts at line 6.
pub fn source(
  body: Str,
  roll: Str = "width 140 length 1000",
  repeat: Str = "none",
  nap: Str = "no",
  margin: Str = "1",
) -> Text {
  "units cm\nroll {roll}\nrepeat {repeat}\nnap {nap}\nmargin {margin}\n{body}"
}

// Replaces each `from` in a ticket. It fails the test if there's none, since the test would then be
// trying some other ticket than it means to.
pub fn edited(ticket: Str, from: Str, to: Str) -> Text {
  expect ticket.contains(from)
  ticket.replace(from, to)
}
