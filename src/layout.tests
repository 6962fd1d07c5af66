import ./parse
import ./samples { cm, source }
import ./ticket { Direction }

const pair = "panel a 20 x 30 facing up\npanel b 20 x 30\nseam a.right to b.left"

fn at(across: Int, along: Int, facing: Direction = :up) -> Placement {
  Placement { across: across * cm, along: along * cm, facing }
}

// Returns the length that's used, in centimeters, or none if the places are refused.
fn judge(repeat: Str, places: [Placement]) -> Int? {
  ticket = parse.parse(source(pair, roll: "width 50 length 70", repeat: repeat))
  Layout.checked(ticket, places).map(layout => layout.length_used / cm)
}

test "panels may touch each other and the roll's edges" {
  expect judge("none", [at(0, 0), at(20, 0)]) == 30
  expect judge("none", [at(30, 40), at(20, 20, :left)]) == 70
}

test "a panel that's missing, off the roll or on top of another is refused" {
  expect judge("none", [at(0, 0)]) is none
  bad = each(at(19, 29), at(-1, 30), at(20, -1), at(31, 0), at(0, 41), at(21, 0, :right))
  expect judge("none", [at(0, 0), bad]) is none
}

// Panel a runs from 40 to 60 across, and from 40 to 70 along.
fn leaves_room(b: Placement) -> Bool {
  Layout.checked(parse.parse(source("{pair}\ngap 5")), [at(40, 40), b]) is not none
}

test "exactly the gap is enough on any side, and a tick less isn't" {
  (b, across, along) = each(
    (at(65, 40), -1, 0),
    (at(15, 40), 1, 0),
    (at(40, 75), 0, -1),
    (at(40, 5), 0, 1),
    (at(5, 40, :left), 1, 0),
  )

  expect leaves_room(b)
  expect not leaves_room(Placement { ..b, across: b.across + across, along: b.along + along })
}

test "the diagonal from corner to corner doesn't count toward the gap" {
  expect not leaves_room(each(at(64, 74), at(16, 74), at(64, 6), at(16, 6)))
  expect leaves_room(each(at(65, 70), at(60, 75)))
}

test "a panel that faces the wrong way is refused" {
  expect judge("none", [at(0, 0, each(:down, :left, :right)), at(0, 30)]) is none
}

test "the pattern has to match at the stitching line, and not at the cut edge" {
  repeat = "along 8 across 5"
  expect judge(repeat, [at(0, 0), at(23, 8)]) == 38
  expect judge(repeat, [at(0, 0), each(at(20, 0), at(23, 7), at(23, 8, :down))]) is none
}

// The panel is 20 by 30, and there's a motif at (15, 21) and every 16 across and 25 along from it.
fn accepts(center: Str, place: Placement) -> Bool {
  body = "motif along 21 across 15\npanel a 20 x 30\ncenter a {center}"
  Layout.checked(parse.parse(source(body, repeat: "along 25 across 16")), [place]) is not none
}

test "a centered panel has to be on a motif, to the last tick" {
  place = each(at(5, 6), at(21, 31), at(0, 11, :left))
  expect accepts("", place)
  expect not accepts("", Placement { ..place, across: place.across + 1 })
  expect not accepts("", Placement { ..place, along: place.along - 1 })
}

// Returns where the panel then begins, in centimeters.
fn moved(center: Str, repeat: Str, motif: Str, place: Placement) -> Int {
  body = "motif {motif}\npanel a 20 x 30\ncenter a {center}"
  moved_to_cut_end(parse.parse(source(body, repeat: repeat)), [place])[0].along / cm
}

test "a layout is moved to the cut end, or by whole repeats if a center fixes its place" {
  (repeat, motif) = ("along 25 across 16", "along 21 across 15")
  expect moved("", repeat, motif, at(5, each(6, 31, 56))) == 6
  expect moved("sideways", repeat, motif, at(9, 36, :left)) == 11
  expect moved("sideways", repeat, motif, at(5, 31)) == 0
  expect moved("", "along none across 16", "along none across 15", at(5, 31)) == 0
}

test "a center is judged as its panel faces" {
  expect accepts("left 3 top 4", at(12, 17)) and not accepts("left 3 top 4", at(12, 17, :down))
  expect accepts("sideways", at(5, 9)) and not accepts("sideways", at(5, 9, :left))
  expect accepts("sideways", at(9, 11, :left))
}
