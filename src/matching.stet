// Works out how panels have to lie, relative to each other, for the pattern to match at their
// seams, and where their centers then put them.
import ./geometry {
  Extent, Placement, Shift, extent, opposing_facing, phase, sewn_place, shift_to_motif,
}
import ./length { Length }
import ./promises { carries_on, far_corner, is_centered, is_continuous, is_match }
import ./ticket { Center, Direction, Motif, Repeat, Roll, Seam, Ticket }

part proofs/matching

// Panels that seams connect. Each seam touches the first panel, or a panel of an earlier seam.
pub data Group { panels: List<Size>, seams: List<Seam>, centers: List<Center> }

pub data Piece { panel: Size, place: Placement, size: Extent }

// A group, sewn and laid flat. It may be shifted over the roll as a whole, and then each piece may
// be moved by whole repeats. In a direction that its centers fix, `pin` is the only shift that will
// do.
pub data Arrangement { pieces: List<Piece>, pin: Shift }

// Where the pieces lie, in the ticket's order. The group has to hold all of the ticket's panels.
pub fn Arrangement.places(self) -> List<Placement> {
  @pieces.sorted_by(piece => piece.panel).map(piece => piece.place)
}

// Why a group can't be cut with its first panel facing a given way.
pub type Obstacle =
  | twisted  // a loop of seams needs a panel to face two ways
  | wrong_facing  // a panel wouldn't face the way that's asked
  | turned_too_wide  // a panel would be too wide by itself, facing as it must
  | out_of_step(across: Int, along: Int)  // a loop of seams misses a whole repeat by this much
  | too_wide  // some panel would hang over the side of the roll
  | off_center(across: Int, along: Int)  // the seams match, but two centers disagree by this much
  | pushed_off  // the seams match, but a center pushes a panel off the side

// Returns the groups that hold these panels.
pub fn groups(panels: [Size], seams: [Seam], centers: [Center]) -> List<Group> {
  claim every group in result {
    group.panels.first() is some(first)
      and panels.has(first)
      and (every seam in group.seams { seams.has(seam) })
      and (every center in group.centers { centers.has(center) })
  }

  var seams_at = Map<Size, List<Size>>()
  for index, seam in seams {
    seams_at.get_or_insert(seam.first.panel, []).push(index)
    seams_at.get_or_insert(seam.second.panel, []).push(index)
  }

  var center_at = Map<Size, Size>()
  for index, center in centers { center_at[center.panel] = index }

  var found = List<Group>(), seen_panels = Set<Size>(), seen_seams = Set<Size>()
  for start in panels {
    if not seen_panels.add(start) { continue }
    var group = Group { panels: [start], seams: [], centers: [] }, visited = 0
    while visited < group.panels.size {
      panel = group.panels[visited]
      visited += 1
      if center_at.get(panel) is some(index) { group.centers.push(centers[index]) }
      for index in seams_at.get(panel) else continue {
        if not seen_seams.add(index) { continue }
        seam = seams[index]
        group.seams.push(seam)
        other = if seam.first.panel == panel { seam.second.panel } else { seam.first.panel }
        if seen_panels.add(other) { group.panels.push(other) }
      }
    }

    found.push(group)
  }

  found
}

// Whether there's any way to cut and match a group with its first panel facing this way.
pub spec fn can_face(ticket: Ticket, group: Group, facing: Direction) -> Bool {
  any cut: List<Placement> { is_match_facing(ticket, group, facing, cut) }
}

pub spec fn is_match_facing(
  ticket: Ticket,
  group: Group,
  facing: Direction,
  cut: [Placement],
) -> Bool {
  is_match(ticket, group.seams, group.centers, cut)
    and group.panels.first() is some(first)
    and cut.get(first) is some(place)
    and place.facing == facing
}

// Fails with an Obstacle.
pub fn arrange(ticket: Ticket, group: Group, facing: Direction) -> Arrangement {
  proved require group.seams.is_empty() or not ticket.roll.repeat.is_plain()
  claim if can_face(ticket, group, facing) { succeeds }

  places = lay_flat(ticket, group, facing)
  misses = group.seams.map(seam => {
    (follow(ticket, seam, places[seam.first.panel]), places[seam.second.panel])
  })

  prove if can_face(ticket, group, facing) {
    every miss in misses { are_alike(ticket.roll.repeat, miss.0, miss.1) }
  } by {
    prove every i, seam in group.seams {
      are_alike(ticket.roll.repeat, misses[i].0, misses[i].1)
    } by {
      seam_passes_it_on(ticket, group, facing, seam, places[seam.first.panel], misses[i].0)
      forced_places_are_alike(ticket, group, facing, seam.second.panel, misses[i].0, misses[i].1)
    }
  }

  if misses.any(((sewn, laid)) => sewn.facing != laid.facing) { fail Obstacle.twisted }
  if places.any(
    (panel, place) => ticket.panels[panel].facing is some(asked) and asked != place.facing
  ) {
    fail Obstacle.wrong_facing
  }

  pieces = places.map((panel, place) => {
    Piece { panel, place, size: extent(ticket.panels[panel], place.facing) }
  })

  prove every cut: List<Placement> {
    if is_match_facing(ticket, group, facing, cut) {
      all_fit(ticket.roll, pieces, cut[group.panels[0]].across)
    }
  } by {
    forced_pieces_fit(ticket, group, facing, pieces, cut)
  }

  if pieces.any(piece => piece.size.across > ticket.roll.width) { fail Obstacle.turned_too_wide }

  for (sewn, laid) in misses {
    across = mismatch(sewn.across - laid.across, ticket.roll.repeat.across)
    along = mismatch(sewn.along - laid.along, ticket.roll.repeat.along)
    if across != 0 or along != 0 { fail Obstacle.out_of_step(across, along) }
  }

  if first_fitting_shift(ticket.roll, pieces, 0) is none { fail Obstacle.too_wide }

  pin = pin_to_motif(ticket, group, places, facing)
  prove every cut: List<Placement> {
    if is_match_facing(ticket, group, facing, cut) and pin.across is some(shift) {
      all_fit(ticket.roll, pieces, shift)
    }
  } by {
    whole_repeats_fit_alike(ticket.roll, pieces, cut[group.panels[0]].across, pin.across else 0)
  }

  if pin.across is some(shift) and pieces.any(piece => overhangs(ticket.roll, piece, shift)) {
    fail Obstacle.pushed_off
  }

  Arrangement { pieces, pin }
}

// Finds the shift that meets all of a group's centers, or fails with an Obstacle. `places` has the
// group laid flat, with its first panel `facing` this way.
fn pin_to_motif(
  ticket: Ticket,
  group: Group,
  places: Map<Size, Placement>,
  facing: Direction,
) -> Shift {
  proved require every panel, place in places { is_forced(ticket, group, facing, panel, place) }
  claim if can_face(ticket, group, facing) { succeeds }
  claim if succeeds { is_forced_shift(ticket, group, facing, result) }

  repeat = ticket.roll.repeat
  var pin = Shift {}
  for center in group.centers {
    // The pin so far was no choice, so a center that misses it would miss however it was cut.
    invariant is_forced_shift(ticket, group, facing, pin)

    motif = ticket.motif else panic("a ticket with a center has a motif")
    wanted =
      shift_to_motif(center, ticket.panels[center.panel], places[center.panel], motif, repeat)
    proof center_forces_shift(ticket, group, facing, center, motif, places[center.panel], wanted)
    proof forced_shifts_agree(ticket, group, facing, pin, wanted)
    across = disagreement(pin.across, wanted.across, repeat.across)
    along = disagreement(pin.along, wanted.along, repeat.along)
    if across != 0 or along != 0 { fail Obstacle.off_center(across, along) }
    pin = pin.filled_from(wanted)
  }

  pin
}

// A shift that's open agrees with any other.
fn disagreement(a: Int?, b: Int?, repeat: Length?) -> Int {
  if a is some(first) and b is some(second) { mismatch(first - second, repeat) } else { 0 }
}

// Whether a piece hangs over the side of the roll after this shift, even at the leftmost repeat.
fn overhangs(roll: Roll, piece: Piece, shift: Int) -> Bool {
  phase(shift + piece.place.across, roll.repeat.across) + piece.size.across > roll.width
}

// Places each panel by the first seam that reaches it. The other seams close loops.
fn lay_flat(ticket: Ticket, group: Group, facing: Direction) -> Map<Size, Placement> {
  proved require group.seams.is_empty() or not ticket.roll.repeat.is_plain()
  claim every panel, place in result { is_forced(ticket, group, facing, panel, place) }

  var places = Map<Size, Placement>()
  places[group.panels[0]] = Placement { across: 0, along: 0, facing }
  for seam in group.seams {
    // No place so far was a choice, so a loop that misses would miss however the panels were cut.
    invariant every panel, place in places { is_forced(ticket, group, facing, panel, place) }

    (first, second) = (seam.first.panel, seam.second.panel)
    if not places.has(first) {
      places[first] = follow_backward(ticket, seam, places[second])
      proof seam_passes_it_on(ticket, group, facing, seam, places[first], places[second])
    } else if not places.has(second) {
      places[second] = follow(ticket, seam, places[first])
      proof seam_passes_it_on(ticket, group, facing, seam, places[first], places[second])
    }
  }

  places
}

fn follow(ticket: Ticket, seam: Seam, first: Placement) -> Placement {
  claim is_sewn_at(ticket, seam, first, result)

  panels = ticket.panels
  sewn_place(seam, panels[seam.first.panel], panels[seam.second.panel], ticket.margin, first)
}

fn follow_backward(ticket: Ticket, seam: Seam, second: Placement) -> Placement {
  claim follow(ticket, seam, result) == second
  claim is_sewn_at(ticket, seam, result, second)

  facing = opposing_facing(seam.first.side, seam.second.side, second.facing)
  step = follow(ticket, seam, Placement { across: 0, along: 0, facing })
  Placement { across: second.across - step.across, along: second.along - step.along, facing }
}

// How far a distance is from the nearest whole number of repeats.
fn mismatch(distance: Int, repeat: Length?) -> Int {
  min(phase(distance, repeat), phase(-distance, repeat))
}

// Returns the least shift across the roll, starting at `from`, that leaves room for every piece
// once it's been moved to the leftmost repeat. Returns none if there's no such shift.
pub fn first_fitting_shift(roll: Roll, pieces: [Piece], from: Int) -> Int? {
  claim if result is some(shift) { all_fit(roll, pieces, shift) }
  claim if result is none {
    every shift: Int { not all_fit(roll, pieces, shift) }
  }

  repeat = roll.repeat.across else {
    return if pieces.all(piece => piece.size.across <= roll.width) { from } else { none }
  }

  var shift = from
  while shift < from + repeat {
    invariant shift >= from and none_fit(roll, pieces, from, shift)

    before = shift
    for piece in pieces {
      invariant shift >= before and none_fit(roll, pieces, from, shift)

      // A piece that overhangs will keep doing so until it can drop back a repeat, to the left
      // edge.
      left = (shift + piece.place.across).floor_mod(repeat)
      if left + piece.size.across > roll.width { shift += repeat - left }
    }

    if shift == before { return shift }
  }

  prove every other: Int { not all_fit(roll, pieces, other) } by {
    one_repeat_is_enough(roll, pieces, repeat, from, other)
  }

  none
}

// Whether every piece is within the roll's width after this shift, once it's at the leftmost
// repeat.
pub spec fn all_fit(roll: Roll, pieces: [Piece], shift: Int) -> Bool {
  every piece in pieces {
    leftmost(shift + piece.place.across, roll.repeat.across) + piece.size.across <= roll.width
  }
}

spec fn leftmost(position: Int, repeat: Length?) -> Int {
  if repeat is some(period) { position.floor_mod(period) } else { 0 }
}
