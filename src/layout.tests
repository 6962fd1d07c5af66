import ./parse
import ./samples { source }
import ./ticket { Direction }

const cm = 100_000
const pair = "panel a 20 x 30 facing up\npanel b 20 x 30\nseam a.right to b.left"

fn at(across: Int, along: Int, facing: Direction = :up) -> Placement {
  Placement { across: across * cm, along: along * cm, facing }
}

// Returns the length that's used, in centimeters, or none if the places are refused.
fn judge(repeat: Str, places: [Placement]) -> Int? {
  ticket = parse.parse(source(pair, roll: "width 50 length 70", repeat: repeat))
  Layout.checked(ticket, places).map(layout => layout.length_used / cm)
}

test "panels may touch each other and the roll's edges" {
  expect judge("none", [at(0, 0), at(20, 0)]) == 30
  expect judge("none", [at(30, 40), at(20, 20, :left)]) == 70
}

test "a panel that's missing, off the roll or on top of another is refused" {
  expect judge("none", [at(0, 0)]) is none
  bad = each(at(19, 29), at(-1, 30), at(20, -1), at(31, 0), at(0, 41), at(21, 0, :right))
  expect judge("none", [at(0, 0), bad]) is none
}

test "a panel that faces the wrong way is refused" {
  expect judge("none", [at(0, 0, each(:down, :left, :right)), at(0, 30)]) is none
}

test "the pattern has to match at the stitching line, and not at the cut edge" {
  repeat = "along 8 across 5"
  expect judge(repeat, [at(0, 0), at(23, 8)]) == 38
  expect judge(repeat, [at(0, 0), each(at(20, 0), at(23, 7), at(23, 8, :down))]) is none
}
