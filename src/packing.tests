import ./demands
import ./parse
import ./samples { cm, source }

// Packs the panels by the plain recipe, and returns (across, along) for each, in centimeters.
fn corners(body: Str, repeat: Str = "none") -> List<(Int, Int)> {
  ticket = parse.parse(source(body, repeat: repeat))
  groups = demands.solve(ticket)
  pack(ticket.roll, ticket.gap, groups, plain_recipe(groups)).places
    .map(place => (place.across / cm, place.along / cm))
}

test "panels fill a row, and a later one goes back to an opening" {
  expect corners("panel a 70 x 50\npanel b 60 x 20\npanel c 140 x 10\npanel d 70 x 30")
    == [(0, 0), (70, 0), (0, 50), (70, 20)]
}

test "a sewn panel waits for the next repeat, and another uses the cloth in between" {
  body = "panel a 140 x 30\npanel b 140 x 30\nseam a.bottom to b.top\npanel c 140 x 50"
  expect corners(body, "along 52 across 10") == [(0, 0), (0, 80), (0, 30)]
}

test "a sewn panel sits beside its partner if a repeat lets it" {
  body = "panel a 50 x 30\npanel b 50 x 30\nseam a.right to b.left"
  expect corners(body, "along 52 across 10") == [(0, 0), (58, 0)]
  expect corners(body, "along 52 across 45") == [(0, 0), (3, 52)]
}

test "a group's first panel leaves room for a wide partner" {
  body = "panel a 40 x 30\npanel b 140 x 30\nseam a.right to b.left"
  expect corners(body, "along none across 25") == [(12, 0), (0, 30)]
}

test "a group keeps to the shift that its recipe gives it" {
  body = "panel a 50 x 30\npanel b 50 x 30\nseam a.right to b.left offset -3"
  ticket = parse.parse(source(body, repeat: "along 52 across 10"))
  groups = demands.solve(ticket)
  recipe = Recipe { ..plain_recipe(groups), shifts: [Shift { across: 14 * cm, along: 3 * cm }] }
  expect pack(ticket.roll, ticket.gap, groups, recipe).places
      .map(place => (place.across, place.along))
    == [(4 * cm, 3 * cm), (62 * cm, 0)]
}

test "panels are just the gap apart, and go further along if they don't fit side by side" {
  body = "panel a 70 x 50\npanel b 67 x 20\npanel c 67 x 20"
  expect corners("{body}\ngap 3") == [(0, 0), (73, 0), (73, 23)]
  expect corners("{body}\ngap 4") == [(0, 0), (0, 54), (71, 54)]
}

test "cloth that the pattern skips counts toward the gap, or else a whole repeat is added" {
  body = "panel a 50 x 30\npanel b 50 x 30\nseam a.right to b.left"
  expect corners("{body}\ngap 8", "along 52 across 10") == [(0, 0), (58, 0)]
  expect corners("{body}\ngap 8.0001", "along 52 across 10") == [(0, 0), (68, 0)]
}

test "a panel only goes back between two others if it leaves the gap on both sides" {
  body = "panel a 140 x 30\npanel b 140 x 30\nseam a.bottom to b.top\npanel c 140 x 46"
  expect corners("{body}\ngap 2", "along 52 across 10") == [(0, 0), (0, 80), (0, 32)]
  expect corners("{body}\ngap 3", "along 52 across 10") == [(0, 0), (0, 80), (0, 113)]
}
