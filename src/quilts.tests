// Tickets of a real size, with four decimal places, that are made so that they can be matched. Each
// is a grid of panels that's drawn flat on the pattern, with every pair of neighbors sewn together.
// It calls none of the program's code. Distances count steps of 0.0001 cm.
import decimal
import random
import ./model { facing_names, side_names }

// Sides count quarter turns clockwise from the top, as the panels lie in the grid.
pub data Stitch { a: Int, a_side: Int, b: Int, stagger: Int }

// The corner and the size are those of the cut panel, as it lies in the grid.
pub data Patch { left: Int, top: Int, wide: Int, high: Int, facing: Int, is_free: Bool }

// A point that's to have a motif, measured from its patch's corner as that lies in the grid.
pub data Spot { patch: Int, x: Int, y: Int }

pub data Quilt {
  width: Int,
  across: Int,
  along: Int,
  margin: Int,
  patches: List<Patch>,
  stitches: List<Stitch>,
  spots: List<Spot> = [],
}

pub const steps_per_cm = 10_000

// The roll is only just wide enough for the quilt, as it's drawn.
pub fn random_quilt(edit rng: random.Rng, share_free: F64) -> Quilt {
  var quilt = Quilt {
    width: 0,
    across: rng.between(5 * steps_per_cm, 70 * steps_per_cm),
    along: rng.between(5 * steps_per_cm, 90 * steps_per_cm),
    margin: rng.between(0, 2 * steps_per_cm),
    patches: [],
    stitches: [],
  }

  // These are between the stitching lines. A row is a whole number of repeats, so it makes a tube.
  var columns =
    List.filled_by(rng.between(2, 7), _ => rng.between(10 * steps_per_cm, 80 * steps_per_cm))
  columns[0] += (-columns.sum()).floor_mod(quilt.across)

  var row_start = rng.below(quilt.across), top = 0
  for row in 0..rng.between(2, 7) {
    (high, stagger) = (
      rng.between(10 * steps_per_cm, 80 * steps_per_cm),
      rng.between(-4 * steps_per_cm, 4 * steps_per_cm),
    )
    row_start += stagger
    for column, wide in columns {
      patch = Patch {
        left: (row_start + columns[..column].sum()).floor_mod(quilt.across),
        top,
        wide: wide + 2 * quilt.margin,
        high: high + 2 * quilt.margin,
        facing: rng.below(4),
        is_free: rng.chance(share_free),
      }

      quilt.width = max(quilt.width, patch.left + patch.wide)
      a = quilt.patches.size
      quilt.patches.push(patch)
      next = row * columns.size + (column + 1) % columns.size
      quilt.stitches.push(Stitch { a, a_side: 1, b: next, stagger: 0 })
      if row > 0 {
        quilt.stitches.push(Stitch { a, a_side: 0, b: a - columns.size, stagger: -stagger })
      }
    }

    top += high
  }

  rng.shuffle(edit quilt.stitches)
  quilt
}

// There's a motif at the corner of the drawing. This centers each patch that has one on it.
pub fn Quilt.centered(self) -> Quilt {
  var spots = List<Spot>()
  for index, patch in @patches {
    (x, y) = ((-patch.left).floor_mod(@across), (-patch.top).floor_mod(@along))
    if x <= patch.wide and y <= patch.high { spots.push(Spot { patch: index, x, y }) }
  }

  Quilt { ..self, spots }
}

// The settings take five lines, and the panels come next.
pub fn Quilt.line_of(self, stitch: Int) -> Int { 6 + @patches.size + stitch }

pub fn Quilt.line_of_spot(self, spot: Int) -> Int { @line_of(@stitches.size) + spot }

pub fn Quilt.ticket_text(self) -> Text {
  nap = if @patches.any(patch => patch.is_free) { "no" } else { "yes" }
  var text = "units cm\nroll width {steps_text(@width)} length 1000000\n"
    + "repeat along {steps_text(@along)} across {steps_text(@across)}\n"
    + "nap {nap}\nmargin {steps_text(@margin)}\n"

  for index, patch in @patches {
    (width, height) = if patch.facing % 2 == 0 {
      (patch.wide, patch.high)
    } else {
      (patch.high, patch.wide)
    }

    facing = if patch.is_free { "" } else { " facing {facing_names[patch.facing]}" }
    text.add("panel p{index} {steps_text(width)} x {steps_text(height)}{facing}\n")
  }

  for stitch in @stitches {
    a_side = (stitch.a_side + 4 - @patches[stitch.a].facing) % 4
    b_side = (stitch.a_side + 6 - @patches[stitch.b].facing) % 4

    // A stagger is clockwise around the first panel. An offset is too, on its top and right sides.
    offset = if a_side < 2 { stitch.stagger } else { -stitch.stagger }
    text.add("seam p{stitch.a}.{side_names[a_side]} to p{stitch.b}.{side_names[b_side]}")
    text.add(if offset == 0 { "\n" } else { " offset {steps_text(offset)}\n" })
  }

  for spot in @spots {
    patch = @patches[spot.patch]
    (left, top) = match patch.facing {
      0 => (spot.x, spot.y)
      1 => (spot.y, patch.wide - spot.x)
      2 => (patch.wide - spot.x, patch.high - spot.y)
      else => (patch.high - spot.y, spot.x)
    }

    text.add("center p{spot.patch} left {steps_text(left)} top {steps_text(top)}\n")
  }

  if @spots.is_empty() { text } else { text + "motif along 0 across 0\n" }
}

pub fn steps_text(steps: Int) -> Text { decimal.text(steps, 4).without_trailing_zeros() }
