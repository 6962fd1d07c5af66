// Places panels one at a time, each as near to the roll's cut end as the pattern and the gap allow.
import ./cloth { Cloth, Rectangle }
import ./choices { Choices }
import ./geometry { Placement, Shift, phase }
import ./length { Distance }
import ./matching { Piece, first_fitting_shift }
import ./ticket { Roll }

// Names a piece of a group. Every arrangement of a group has its pieces in the same order.
pub data PieceId { group: Size, piece: Size }

// The decisions that lead to a layout: an arrangement and a shift for each group, and the order to
// place the pieces in. Where a shift is open, the first of the group's pieces to be placed settles
// it. A shift across has to leave room for every piece. An arrangement's pin overrules its shift.
pub data Recipe { picks: List<Size>, shifts: List<Shift>, order: List<PieceId> }

// `places` is in the ticket's order, and `work` is a measure of the time that they took to find.
pub data Packing { places: List<Placement>, work: Int }

// Takes the first arrangement of each group, and keeps its pieces together.
pub fn plain_recipe(groups: [Choices]) -> Recipe {
  var order = List<PieceId>()
  for group, choices in groups {
    for piece in 0..choices[0].pieces.size { order.push(PieceId { group, piece }) }
  }

  Recipe {
    picks: List.filled(groups.size, Size(0)),
    shifts: List.filled(groups.size, Shift {}),
    order,
  }
}

pub fn piece_for(groups: [Choices], picks: [Size], id: PieceId) -> Piece {
  groups[id.group][picks[id.group]].pieces[id.piece]
}

// Finds a place for each panel. It takes as much length as it needs.
pub fn pack(roll: Roll, gap: Distance, groups: [Choices], recipe: Recipe) -> Packing {
  pieces = recipe.order.map(id => piece_for(groups, recipe.picks, id))

  // This is enough even if each piece has a row of its own, and waits a whole repeat for it.
  ample_length = pieces.sum(piece => piece.size.along + gap + (roll.repeat.along else 0))
  smallest = pieces.map(piece => Int(min(piece.size.across, piece.size.along))).min()
    else panic("a ticket has at least one panel")

  var cloth = Cloth(roll.width, ample_length, smallest)
  var shifts = recipe.shifts
  var places = List<Placement?>.filled(pieces.size, none)
  for index, id in recipe.order {
    piece = pieces[index]
    arrangement = groups[id.group][recipe.picks[id.group]]
    shift = arrangement.pin.filled_from(shifts[id.group])
    spot = best_spot(cloth, roll, piece, arrangement.pieces, shift)

    // The waste goes with the panel, so whatever is cut from the rest is far enough away.
    cloth.cut(spot.grown_by(gap))
    places[piece.panel] = Placement { ..piece.place, across: spot.left, along: spot.top }
    shifts[id.group] = Shift {
      across: spot.left - piece.place.across,
      along: spot.top - piece.place.along,
    }
  }

  Packing {
    places: places.map(place => place else panic("every panel is in the order")),
    work: cloth.work,
  }
}

fn best_spot(cloth: Cloth, roll: Roll, piece: Piece, group: [Piece], shift: Shift) -> Rectangle {
  var best: Rectangle? = none
  for opening in cloth.openings {
    if opening.right - opening.left < piece.size.across
        or opening.bottom - opening.top < piece.size.along {
      continue
    }

    // No spot comes before its opening begins.
    if best is some(rival) and rival.top < opening.top { continue }

    spot = first_spot(opening, roll, piece, group, shift)
    if not opening.contains(spot) { continue }
    if best is some(rival) and (rival.top, rival.left) <= (spot.top, spot.left) { continue }
    best = spot
  }

  best else panic("there's always room beyond the last panel")
}

// The nearest spot to an opening's corner that's in step with the piece's group. A piece that has
// no shift to follow only has to leave room across the roll for the others.
fn first_spot(
  opening: Rectangle,
  roll: Roll,
  piece: Piece,
  group: [Piece],
  shift: Shift,
) -> Rectangle {
  across = shift.across
    else first_fitting_shift(roll, group, opening.left - piece.place.across)
    else panic("an arrangement fits across the roll")
  along = shift.along else (opening.top - piece.place.along)
  left = opening.left + phase(across + piece.place.across - opening.left, roll.repeat.across)
  top = opening.top + phase(along + piece.place.along - opening.top, roll.repeat.along)
  Rectangle { left, top, right: left + piece.size.across, bottom: top + piece.size.along }
}
