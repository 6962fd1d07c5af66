// Where panels lie on the roll, how a seam ties one panel's place to another's, and how a center
// ties it to the motif.
import ./length { Distance, Length }
import ./ticket { Center, Direction, Motif, Panel, Repeat, Seam, Side }

// `across` and `along` locate the corner that's nearest the roll's left edge and its cut end.
pub data Placement { across: Int, along: Int, facing: Direction }

// How much of the roll a panel takes in each direction.
pub data Extent { across: Length, along: Length }

// How far something is shifted over the roll. It's none in a direction where that's still open.
pub data Shift { across: Int? = none, along: Int? = none }

// Takes `other`'s word in each direction that this shift leaves open.
pub fn Shift.filled_from(self, other: Shift) -> Shift {
  Shift { across: @across else other.across, along: @along else other.along }
}

pub fn extent(panel: Panel, facing: Direction) -> Extent {
  match facing {
    :up | :down => Extent { across: panel.width, along: panel.height }
    :left | :right => Extent { across: panel.height, along: panel.width }
  }
}

// Directions and sides are both declared clockwise, so their positions count quarter turns.
fn turned(quarters: Int) -> Direction {
  match quarters.floor_mod(4) {
    0 => :up
    1 => :right
    2 => :down
    else => :left
  }
}

// The direction on the roll that a side looks out toward.
fn outward(side: Side, facing: Direction) -> Direction { turned(Int(side) + Int(facing)) }

// Which way a panel has to face for its `side` to look back at the `other_side` of another panel.
pub fn opposing_facing(side: Side, other_side: Side, other_facing: Direction) -> Direction {
  turned(Int(outward(other_side, other_facing)) + 2 - Int(side))
}

// Where the second panel would lie if it were sewn to the first, and the pair laid flat on the roll
// with the first at `place`. The two overlap by their margins there, so the second has to be cut
// from a whole number of repeats away.
pub fn sewn_place(
  seam: Seam,
  first: Panel,
  second: Panel,
  margin: Distance,
  place: Placement,
) -> Placement {
  facing = opposing_facing(seam.second.side, seam.first.side, place.facing)
  first_extent = extent(first, place.facing)
  second_extent = extent(second, facing)

  // An offset counts from the start of the first edge, which turning may put at the far end.
  edge_direction =
    outward(if seam.first.side is :top | :bottom { :right } else { :bottom }, place.facing)
  stagger = if edge_direction is :right | :down {
    Int(seam.offset)
  } else {
    first.side_length(seam.first.side) - second.side_length(seam.second.side) - seam.offset
  }

  (across, along) = match outward(seam.first.side, place.facing) {
    :up => (stagger, 2 * margin - second_extent.along)
    :right => (first_extent.across - 2 * margin, stagger)
    :down => (stagger, first_extent.along - 2 * margin)
    :left => (2 * margin - second_extent.across, stagger)
  }

  Placement { across: place.across + across, along: place.along + along, facing }
}

// The least shift from `place`, to the right and along the roll, that puts a motif on a center.
pub fn shift_to_motif(
  center: Center,
  panel: Panel,
  place: Placement,
  motif: Motif,
  repeat: Repeat,
) -> Shift {
  from_left: Int? = center.left
  from_top: Int? = center.top
  from_right: Int? = panel.width - center.left
  from_bottom: Int? = center.top.map(top => panel.height - top)
  (across, along) = match place.facing {
    :up => (from_left, from_top)
    :right => (from_bottom, from_left)
    :down => (from_right, from_bottom)
    :left => (from_top, from_right)
  }

  Shift {
    across: next_motif(place.across, across, motif.across, repeat.across),
    along: next_motif(place.along, along, motif.along, repeat.along),
  }
}

// How far it is to the next motif, from a point that's `inset` past `start`. Returns none if the
// center or the stripes leave this direction free.
fn next_motif(start: Int, inset: Int?, motif: Int?, repeat: Length?) -> Int? {
  phase((try motif) - start - (try inset), repeat)
}

// How far past a whole number of repeats a distance goes.
pub fn phase(distance: Int, repeat: Length?) -> Int {
  if repeat is some(period) { distance.floor_mod(period) } else { 0 }
}

// Whether a panel would show the same picture in either place.
pub fn is_in_step(a: Placement, b: Placement, repeat: Repeat) -> Bool {
  a.facing == b.facing
    and phase(a.across - b.across, repeat.across) == 0
    and phase(a.along - b.along, repeat.along) == 0
}
