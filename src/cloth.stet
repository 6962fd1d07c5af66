// The cloth that's still uncut.

// Top is toward the roll's cut end.
pub data Rectangle { left: Int, top: Int, right: Int, bottom: Int }

// `gaps` has every uncut rectangle that can't be made larger, so they overlap each other. Those
// narrower or shorter than `smallest` are dropped, since nothing will be cut from them.
pub type Cloth {
  pub readonly gaps: List<Rectangle>,
  smallest: Int,
  pub readonly work: Int = 0,  // about how many rectangles the cuts so far have had to compare
}

pub fn Cloth.new(width: Int, length: Int, smallest: Int) -> Cloth {
  Cloth { gaps: [Rectangle { left: 0, top: 0, right: width, bottom: length }], smallest }
}

pub fn Cloth.cut(edit self, hole: Rectangle) {
  var remnants = List<Rectangle>()
  for gap in @gaps {
    if not gap.overlaps(hole) { continue }
    sides = [
      Rectangle { ..gap, right: hole.left },
      Rectangle { ..gap, left: hole.right },
      Rectangle { ..gap, bottom: hole.top },
      Rectangle { ..gap, top: hole.bottom },
    ]

    for side in sides {
      if min(side.right - side.left, side.bottom - side.top) >= @smallest { remnants.push(side) }
    }
  }

  @gaps.retain(gap => not gap.overlaps(hole))

  // A remnant borders the hole, so only a gap that does too can contain it.
  var neighbors = @gaps.filter(gap => gap.touches(hole))

  // With the largest first, a remnant comes after any other that contains it.
  remnants.sort_by_int(each => (each.left - each.right) + (each.top - each.bottom))
  for remnant in remnants {
    if neighbors.any(gap => gap.contains(remnant)) { continue }
    neighbors.push(remnant)
    @gaps.push(remnant)
  }

  @work += @gaps.size + remnants.size * neighbors.size
}

fn Rectangle.overlaps(self, other: Rectangle) -> Bool {
  @left < other.right and other.left < @right and @top < other.bottom and other.top < @bottom
}

fn Rectangle.touches(self, other: Rectangle) -> Bool {
  @left <= other.right and other.left <= @right and @top <= other.bottom and other.top <= @bottom
}

pub fn Rectangle.contains(self, other: Rectangle) -> Bool {
  @left <= other.left and other.right <= @right and @top <= other.top and other.bottom <= @bottom
}
