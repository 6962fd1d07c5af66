import ./parse
import ./samples { source, summary }

// These take lines 6 to 8, so the seams start at line 9.
const panels = "panel long 50 x 10\npanel a 20 x 10\npanel b 20 x 10\n"

fn complaints(seam_lines: Str) -> Text {
  _ = parse.parse(source(panels + seam_lines)) catch refusal { return summary(refusal.problems) }
  "accepted"
}

fn only_seam(line: Str) -> Seam { parse.parse(source(panels + line)).seams[0] }

test "a seam joins two edges" {
  expect only_seam("seam a.right to b.left") == Seam {
    first: Edge { panel: 1, side: :right },
    second: Edge { panel: 2, side: :left },
    offset: 0,
    line: 9,
  }
}

test "unequal edges have to be aligned" {
  expect only_seam("seam long.top to a.bottom centered").offset == 1_500_000
  expect only_seam("seam a.bottom to long.top centered").offset == -1_500_000
  expect only_seam("seam long.top to a.bottom offset -2").offset == -200_000
  expect complaints("seam long.top to a.bottom")
    == "9 6 7: these edges are 50 cm and 20 cm long, "
      + "so the seam needs 'centered' or 'offset NUMBER'"
}

test "centering is exact for the finest numbers that a ticket can write" {
  expect only_seam("panel c 20.0001 x 9\nseam c.top to a.bottom centered").offset == 5
}

test "the stitching lines have to meet" {
  expect complaints("seam long.top to a.bottom offset {each("47.9", "-17.9")}") == "accepted"
  expect complaints("seam long.top to a.bottom offset {each("48", "-18")}")
    == "9 6 7: at this offset, the two stitching lines don't meet"
}

test "a seam needs two real edges" {
  expect complaints("seam a.top to c.top\nseam a.top to a.top")
    == "9: there's no panel named 'c'\n10: an edge can't be sewn to itself"
  expect complaints("seam a.left to a.right") == "accepted"
}

test "only a panel that's sewn has to be larger than its margins" {
  expect complaints("panel strip 20 x 2") == "accepted"
  expect complaints("panel strip 20 x 2\nseam a.top to strip.bottom")
    == "10 9 5: 'strip' is too small to sew: its margins leave nothing between them"
}

test "an edge may be shared by seams that don't overlap" {
  first = "seam long.top to a.bottom offset 0\n"
  expect complaints(first + "seam long.top to b.bottom offset 18") == "accepted"
  expect complaints(first + "seam b.bottom to long.top offset -18") == "accepted"

  // With b upright, long is upside down, so this puts b at long's right end.
  expect complaints(first + "seam b.top to long.top offset 0") == "accepted"
  second = each(
    "seam long.top to b.bottom offset 17.9",
    "seam b.bottom to long.top offset -17.9",
    "seam b.top to long.top offset -30",
  )

  expect complaints(first + second) == "10 9: these seams both sew the same part of long.top"
}
