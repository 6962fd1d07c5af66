import ./ticket { Edge }

const large = Panel { name: "large", width: 50, height: 30, facing: none, line: 1 }
const small = Panel { name: "small", width: 20, height: 10, facing: none, line: 2 }

// Sews small to large, which is at (100, 200), with a margin of 1 and an offset of 3.
fn sew(large_side: Side, small_side: Side, facing: Direction) -> Placement {
  first = Edge { panel: 0, side: large_side }
  second = Edge { panel: 1, side: small_side }
  seam = Seam { first, second, offset: 3, line: 3 }
  sewn_place(seam, large, small, 1, Placement { across: 100, along: 200, facing })
}

test "sewn panels overlap by both of their margins" {
  expect sew(:right, :left, :up) == Placement { across: 148, along: 203, facing: :up }
  expect sew(:left, :right, :up) == Placement { across: 82, along: 203, facing: :up }
  expect sew(:bottom, :top, :up) == Placement { across: 103, along: 228, facing: :up }
  expect sew(:top, :bottom, :up) == Placement { across: 103, along: 192, facing: :up }
}

test "a seam can turn the second panel" {
  expect sew(:top, :top, :up) == Placement { across: 103, along: 192, facing: :down }
  expect sew(:right, :top, :up) == Placement { across: 148, along: 203, facing: :left }
}

test "turning the first panel turns the pair" {
  expect sew(:right, :left, :down) == Placement { across: 82, along: 217, facing: :down }
  expect sew(:right, :left, :right) == Placement { across: 117, along: 248, facing: :right }
}

test "places are in step if they're whole repeats apart" {
  stripes = Repeat { across: 7, along: none }
  here = Placement { across: 3, along: 0, facing: :up }
  expect is_in_step(here, Placement { across: 17, along: 5, facing: :up }, stripes)
  expect not is_in_step(here, Placement { ..here, across: 4 }, stripes)
  expect not is_in_step(here, Placement { ..here, facing: :down }, stripes)
}

// Centers large, which is at (100, 200), on a motif that's 900 from both edges of the roll.
fn centering_shift(top: Distance?, facing: Direction) -> Shift {
  center = Center { panel: 0, left: 10, top, line: 3 }
  place = Placement { across: 100, along: 200, facing }
  motif = Motif { across: 900, along: 900, line: 4 }
  shift_to_motif(center, large, place, motif, Repeat { across: 1000, along: 500 })
}

test "a center turns with its panel" {
  expect centering_shift(7, :up) == Shift { across: 790, along: 193 }
  expect centering_shift(7, :right) == Shift { across: 777, along: 190 }
  expect centering_shift(7, :down) == Shift { across: 760, along: 177 }
  expect centering_shift(7, :left) == Shift { across: 793, along: 160 }
}

test "a center at any height fixes just one direction" {
  expect centering_shift(none, :up) == Shift { across: 790 }
  expect centering_shift(none, :left) == Shift { along: 160 }
}
