import ./parse
import ./samples { cm, source }
import ./ticket { Repeat }

fn groups_of(ticket: Ticket) -> List<Group> {
  groups(List.filled_by(ticket.panels.size, index => Size(index)), ticket.seams, ticket.centers)
}

// Arranges the first group of a ticket.
fn arranged(body: Str, repeat: Str, facing: Direction = :up) -> List<Placement> {
  ticket = parse.parse(source(body, repeat: repeat))
  arrange(ticket, groups_of(ticket)[0], facing).pieces.map(piece => piece.place)
}

test "seams gather panels into groups" {
  panels = ["a", "b", "c", "d"].map(name => "panel {name} 9 x 9\n").join("")
  ticket = parse.parse(source(panels + "seam c.top to d.top\nseam d.left to a.left"))
  expect groups_of(ticket).map(group => group.panels) == [[0, 3, 2], [1]]
}

test "a seam can be followed from either of its panels" {
  seam = each("seam a.bottom to b.top offset 5", "seam b.top to a.bottom offset -5")
  expect arranged("panel a 40 x 30\npanel b 20 x 9\n{seam}", "along 7 across 7")[1]
    == Placement { across: 5 * cm, along: 28 * cm, facing: :up }
}

test "a tube matches if it's a whole number of repeats around" {
  tube = "panel a 62 x 30\nseam a.right to a.left"
  expect arranged(tube, "along 7 across 20").size == 1
  expect arranged(tube, "along 7 across none").size == 1
  expect arranged(tube, "along 20 across 7") fails Obstacle.out_of_step(3 * cm, 0)
  expect arranged(tube, "along 20 across 7", :right).size == 1
}

test "a seam can't turn a panel against itself, or against the ticket" {
  repeat = "along 1 across 1"
  expect arranged("panel a 9 x 9\nseam a.top to a.left", repeat) fails Obstacle.twisted
  expect arranged(
    "panel a 9 x 9\npanel b 9 x 9 facing up\nseam a.top to b.top",
    repeat,
  ) fails Obstacle.wrong_facing
}

test "matched panels have to stay within the roll's width" {
  // b starts 33 cm after a, or 17 cm before it.
  pair = "panel a 135 x 9\nseam a.right to b.left\npanel b "
  expect arranged(pair + "107 x 9", "along 1 across 50").size == 2
  expect arranged(pair + "107.1 x 9", "along 1 across 50") fails Obstacle.too_wide
}

type Small = Int where 1 <= it <= 12

test "the first fitting shift is the one that trying each would find" (
  width: Small,
  repeat: Small,
  from: i8,
  spans: List<(i8, Small)>,
) {
  roll = Roll { width, length: 1, repeat: Repeat { across: repeat, along: none } }
  pieces = spans.first_items(3).map(((across, size)) => Piece {
    panel: 0,
    place: Placement { across, along: 0, facing: :up },
    size: Extent { across: size, along: 1 },
  })

  expected = List.filled_by(repeat, step => Int(from) + step).first_where(shift => {
    pieces.all(piece => (shift + piece.place.across).floor_mod(repeat) + piece.size.across <= width)
  })

  expect first_fitting_shift(roll, pieces, from) == expected
}
