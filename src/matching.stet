// Works out how panels have to lie, relative to each other, for the pattern to match at their
// seams.
import ./geometry { Extent, Placement, extent, opposing_facing, phase, sewn_place }
import ./length { Length }
import ./ticket { Direction, Roll, Seam, Ticket }

part proofs/matching

// Panels that seams connect. Each seam touches the first panel, or a panel of an earlier seam.
pub data Group { panels: List<Size>, seams: List<Seam> }

pub data Piece { panel: Size, place: Placement, size: Extent }

// A group, sewn and laid flat. It may be slid over the roll as a whole, and then each piece may be
// moved by whole repeats.
pub data Arrangement { pieces: List<Piece> }

// Why a group can't be cut with its first panel facing a given way.
pub type Obstacle =
  | twisted                               // a loop of seams needs a panel to face two ways
  | wrong_facing                          // a panel wouldn't face the way that's asked
  | out_of_step(across: Int, along: Int)  // a loop of seams misses a whole repeat by this much
  | too_wide                              // some panel would hang over the side of the roll

// Returns the groups that hold these panels.
pub fn groups(panels: [Size], seams: [Seam]) -> List<Group> {
  var seams_at = Map<Size, List<Size>>()
  for index, seam in seams {
    seams_at.get_or_insert(seam.first.panel, []).push(index)
    seams_at.get_or_insert(seam.second.panel, []).push(index)
  }

  var found = List<Group>(), seen_panels = Set<Size>(), seen_seams = Set<Size>()
  for start in panels {
    if not seen_panels.add(start) { continue }
    var group = Group { panels: [start], seams: [] }, visited = 0
    while visited < group.panels.size {
      panel = group.panels[visited]
      visited += 1
      for index in seams_at.get(panel) else continue {
        if not seen_seams.add(index) { continue }
        seam = seams[index]
        group.seams.push(seam)
        other = if seam.first.panel == panel { seam.second.panel } else { seam.first.panel }
        if seen_panels.add(other) { group.panels.push(other) }
      }
    }

    found.push(group)
  }

  found
}

// Fails with an Obstacle.
pub fn arrange(ticket: Ticket, group: Group, facing: Direction) -> Arrangement {
  places = lay_flat(ticket, group, facing)
  misses = group.seams.map(seam => {
    (follow(ticket, seam, places[seam.first.panel]), places[seam.second.panel])
  })

  if misses.any(((sewn, laid)) => sewn.facing != laid.facing) { fail Obstacle.twisted }
  if places.any(
    (panel, place) => ticket.panels[panel].facing is some(asked) and asked != place.facing
  ) {
    fail Obstacle.wrong_facing
  }

  for (sewn, laid) in misses {
    across = mismatch(sewn.across - laid.across, ticket.roll.repeat.across)
    along = mismatch(sewn.along - laid.along, ticket.roll.repeat.along)
    if across != 0 or along != 0 { fail Obstacle.out_of_step(across, along) }
  }

  pieces = places.map((panel, place) => {
    Piece { panel, place, size: extent(ticket.panels[panel], place.facing) }
  })

  if first_fitting_shift(ticket.roll, pieces, 0) is none { fail Obstacle.too_wide }
  Arrangement { pieces }
}

// Places each panel by the first seam that reaches it. The other seams close loops.
fn lay_flat(ticket: Ticket, group: Group, facing: Direction) -> Map<Size, Placement> {
  var places = Map<Size, Placement>()
  places[group.panels[0]] = Placement { across: 0, along: 0, facing }
  for seam in group.seams {
    if not places.has(seam.first.panel) {
      places[seam.first.panel] = follow_backward(ticket, seam, places[seam.second.panel])
    } else if not places.has(seam.second.panel) {
      places[seam.second.panel] = follow(ticket, seam, places[seam.first.panel])
    }
  }

  places
}

fn follow(ticket: Ticket, seam: Seam, first: Placement) -> Placement {
  panels = ticket.panels
  sewn_place(seam, panels[seam.first.panel], panels[seam.second.panel], ticket.margin, first)
}

fn follow_backward(ticket: Ticket, seam: Seam, second: Placement) -> Placement {
  claim follow(ticket, seam, result) == second

  facing = opposing_facing(seam.first.side, seam.second.side, second.facing)
  step = follow(ticket, seam, Placement { across: 0, along: 0, facing })
  Placement { across: second.across - step.across, along: second.along - step.along, facing }
}

// How far a distance is from the nearest whole number of repeats.
fn mismatch(distance: Int, repeat: Length?) -> Int {
  min(phase(distance, repeat), phase(-distance, repeat))
}

// Returns the least slide across the roll, starting at `from`, that leaves room for every piece
// once it's been moved to the leftmost repeat. Returns none if there's no such slide.
pub fn first_fitting_shift(roll: Roll, pieces: [Piece], from: Int) -> Int? {
  claim if result is some(shift) { all_fit(roll, pieces, shift) }
  claim if result is none {
    every shift: Int { not all_fit(roll, pieces, shift) }
  }

  repeat = roll.repeat.across else {
    return if pieces.all(piece => piece.size.across <= roll.width) { from } else { none }
  }

  var shift = from
  while shift < from + repeat {
    invariant shift >= from and none_fit(roll, pieces, from, shift)

    before = shift
    for done, piece in pieces {
      invariant shift >= before and none_fit(roll, pieces, from, shift)
      invariant if shift == before { all_fit(roll, pieces[..done], shift) }

      // A piece that overhangs will keep doing so until it can drop back a repeat, to the left
      // edge.
      left = (shift + piece.place.across).floor_mod(repeat)
      if left + piece.size.across > roll.width {
        proof overhang_lasts(roll, pieces, done, repeat, shift)
        shift += repeat - left
      }
    }

    if shift == before { return shift }
  }

  prove every other: Int { not all_fit(roll, pieces, other) } by {
    one_repeat_is_enough(roll, pieces, repeat, from, other)
  }

  none
}

// Whether every piece is within the roll's width after this slide, once it's at the leftmost
// repeat.
pub spec fn all_fit(roll: Roll, pieces: [Piece], shift: Int) -> Bool {
  every piece in pieces {
    leftmost(shift + piece.place.across, roll.repeat.across) + piece.size.across <= roll.width
  }
}

spec fn leftmost(position: Int, repeat: Length?) -> Int {
  if repeat is some(period) { position.floor_mod(period) } else { 0 }
}
