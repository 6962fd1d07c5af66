// The cloth that's still uncut.

// Top is toward the roll's cut end.
pub data Rectangle { left: Int, top: Int, right: Int, bottom: Int }

// `openings` has every uncut rectangle that can't be made larger, so they overlap each other. Those
// narrower or shorter than `smallest` are dropped, since nothing will be cut from them.
pub type Cloth {
  pub readonly openings: List<Rectangle>,
  smallest: Int,
  pub readonly work: Int = 0,  // about how many rectangles the cuts so far have had to compare
}

// A cut seldom has more remnants or neighbors than this, so its lists seldom have to grow.
const usual_count = 32

pub fn Cloth.new(width: Int, length: Int, smallest: Int) -> Cloth {
  Cloth { openings: [Rectangle { left: 0, top: 0, right: width, bottom: length }], smallest }
}

// A hole may overlap earlier ones, and may run off the cloth's edges.
pub fn Cloth.cut(edit self, hole: Rectangle) {
  var remnants = List<Rectangle>(), neighbors = List<Rectangle>(), kept = 0
  remnants.reserve(usual_count)
  neighbors.reserve(usual_count)
  for index in 0..@openings.size {
    opening = @openings[index]
    if not opening.overlaps(hole) {
      // A remnant borders the hole, so only an opening that does too can contain it.
      if opening.touches(hole) { neighbors.push(opening) }
      @openings[kept] = opening
      kept += 1
      continue
    }

    sides = [
      Rectangle { ..opening, right: hole.left },
      Rectangle { ..opening, left: hole.right },
      Rectangle { ..opening, bottom: hole.top },
      Rectangle { ..opening, top: hole.bottom },
    ]

    for side in sides {
      if min(side.right - side.left, side.bottom - side.top) >= @smallest { remnants.push(side) }
    }
  }

  @openings.truncate(kept)

  // With the largest first, a remnant comes after any other that contains it.
  remnants.sort_by_int(each => (each.left - each.right) + (each.top - each.bottom))
  for remnant in remnants {
    if neighbors.any(opening => opening.contains(remnant)) { continue }
    neighbors.push(remnant)
    @openings.push(remnant)
  }

  @work += @openings.size + remnants.size * neighbors.size
}

pub fn Rectangle.grown_by(self, border: Int) -> Rectangle {
  Rectangle {
    left: @left - border,
    top: @top - border,
    right: @right + border,
    bottom: @bottom + border,
  }
}

fn Rectangle.overlaps(self, other: Rectangle) -> Bool {
  @left < other.right and other.left < @right and @top < other.bottom and other.top < @bottom
}

fn Rectangle.touches(self, other: Rectangle) -> Bool {
  @left <= other.right and other.left <= @right and @top <= other.bottom and other.top <= @bottom
}

pub fn Rectangle.contains(self, other: Rectangle) -> Bool {
  @left <= other.left and other.right <= @right and @top <= other.top and other.bottom <= @bottom
}
