import ./demands
import ./layout { end_of_last_panel }
import ./parse
import ./samples { cm, edited, source }

fn places(text: Str) -> List<Placement> {
  ticket = parse.parse(text)
  shortest_found(ticket, demands.solve(ticket), 3_000)
}

fn length_of(text: Str) -> Int {
  end_of_last_panel(parse.parse(text).panels, places(text)) / cm
}

test "a panel is turned to save cloth, but never against the ticket" {
  expect length_of(source("panel a 30 x 140")) == 30
  expect length_of(source("panel a 30 x 140 facing up", nap: each("yes", "no"))) == 140
  expect length_of(source("panel a 140 x 30 facing left", nap: "yes")) == 140
}

test "a panel isn't turned for nothing" {
  body = "panel a 40 x 90 facing up\npanel b 20 x 30\npanel c 30 x 20"
  expect places(source(body)).all(place => place.facing == :up)
}

test "sewn panels are turned together" {
  body = "panel a 22 x 140\npanel b 22 x 140\nseam a.right to b.left"
  expect length_of(source(body, repeat: "along 2 across 2")) == 44
}

test "panels that tile the cloth as a pinwheel waste none of it" {
  sizes = ["40 x 40", "90 x 50", "90 x 50", "90 x 50", "90 x 50"]
  var body = ""
  for index, size in sizes { body.add("panel p{index} {size}\n") }
  expect length_of(source(body)) == 140
}

test "of two shorter layouts that tie, the one that turns fewer panels is taken" {
  body = """
    panel tag 10 x 10
    panel a 67 x 71
    panel b 55 x 73
    seam tag.top to a.top offset 0
    seam a.right to b.left offset -3
    """

  text = source(body, roll: "width 137 length 200", repeat: "along 46 across 17")
  expect places(text).map(place => place.facing) == [:down, :up, :up]
}

test "the shortest layout turns one panel, if turning all three is no shorter" {
  body = """
    panel a 32 x 28
    panel b 70 x 62
    panel c 64 x 14
    seam a.top to b.bottom centered
    seam b.top to c.top centered
    """

  text = source(body, roll: "width 137 length 200", repeat: "along 32 across 17")
  expect places(text).map(place => place.facing) == [:up, :up, :down]
  expect length_of(text) == 70
}

// Among all of its choices, the search only finds an upright layout of 80 cm.
test "leaving out every facing costs no cloth, even when no panel would be turned" {
  body = """
    panel a 22 x 22
    panel b 62 x 36
    panel c 54 x 50
    panel d 62 x 12
    panel e 24 x 10
    seam a.top to c.bottom centered
    seam a.bottom to d.top centered
    seam b.left to e.right centered
    """

  ticket = parse.parse(source(body, roll: "width 137 length 200", repeat: "along 39 across 68"))
  found = shortest_found(ticket, demands.solve(ticket), full_effort)
  expect end_of_last_panel(ticket.panels, found) == 77 * cm
}

// With `facing up` on every panel, this takes 50 cm. README.md gives this limit.
test "a layout that turns nothing is kept, if the ticket states any facing" {
  body = """
    panel a 16 x 46
    panel b 12 x 50
    panel c 64 x 26
    panel d 12 x 20 facing up
    panel e 14 x 46
    seam a.left to c.right centered
    seam b.bottom to d.top centered
    seam c.top to e.bottom centered
    """

  ticket = parse.parse(source(body, roll: "width 137 length 200", repeat: "along 32 across 40"))
  found = shortest_found(ticket, demands.solve(ticket), full_effort)
  expect found.all(place => place.facing == :up)
  expect end_of_last_panel(ticket.panels, found) == 52 * cm
}

test "five sewn panels find their pinwheel with no tries, however fine the repeat" {
  var body = "panel p0 40 x 40\n"
  for index, size in ["90 x 50", "90 x 50", "50 x 90", "50 x 90"] {
    body.add("panel p{index + 1} {size}\nseam p{index}.right to p{index + 1}.left centered\n")
  }

  repeat =
    each("along 0.0001 across 0.0001", "along none across 0.0001", "along 0.0001 across none")
  ticket = parse.parse(source(body, repeat: repeat))
  found = shortest_found(ticket, demands.solve(ticket), 0)
  expect end_of_last_panel(ticket.panels, found) == 140 * cm
}

test "a layout is kept if shifting finds none that's shorter" {
  body = "panel a 50 x 30\npanel b 50 x 30\nseam a.right to b.left\npanel c 20 x 90 facing up"
  expect places(source(body, repeat: "along 52 across 10")).map(at => (at.across, at.along))
    == [(0, 0), (58 * cm, 0), (108 * cm, 0)]
}

const armchair: Str = embed "../examples/armchair.ticket"

test "an armchair on a large repeat takes little more than the 280 cm that would do" {
  ticket = parse.parse(edited(armchair, "along 32 across 34.25", "along 69 across 45.5"))
  expect ticket.roll.repeat.along == 69 * cm
  found = shortest_found(ticket, demands.solve(ticket), full_effort)
  expect end_of_last_panel(ticket.panels, found) <= 290 * cm
}

test "one centered panel is turned whichever way is shortest, with no tries" {
  body = "motif along 10 across 70\npanel a 50 x 50\ncenter a left 40 top 30"
  ticket = parse.parse(source(body, repeat: "along 100 across 100"))
  expect shortest_found(ticket, demands.solve(ticket), 0)
    == [Placement { across: 40 * cm, along: 0, facing: :left }]
}

test "other panels use the cloth that a centered one skips" {
  body = "motif along 60 across 70\npanel a 140 x 40 facing up\ncenter a\npanel b 140 x 40"
  expect length_of(source(body, repeat: "along 100 across 100")) == 80
}

test "two centered panels are both turned, though turning either alone wastes cloth" {
  body =
    "motif along 5 across 7\npanel a 6 x 5\npanel b 4 x 7\ncenter a left 5 top 2\ncenter b top 4"
  expect length_of(source(body, roll: "width 10 length 99", repeat: "along 4 across 7")) == 11
}
