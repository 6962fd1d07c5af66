// Why `arrange` only gives up on a group that can't be cut.
part of matching

spec fn is_whole(distance: Int, repeat: Length?) -> Bool { leftmost(distance, repeat) == 0 }

spec fn are_alike(repeat: Repeat, a: Placement, b: Placement) -> Bool {
  a.facing == b.facing
    and is_whole(a.across - b.across, repeat.across)
    and is_whole(a.along - b.along, repeat.along)
}

// Whether `cut` is where `laid` would be, give or take whole repeats, after a shift by `origin`.
spec fn is_shifted(repeat: Repeat, laid: Placement, origin: Placement, cut: Placement) -> Bool {
  laid.facing == cut.facing
    and is_whole(origin.across + laid.across - cut.across, repeat.across)
    and is_whole(origin.along + laid.along - cut.along, repeat.along)
}

// Whether every way of matching the group has this panel at `laid`, relative to its first panel.
spec fn is_forced(
  ticket: Ticket,
  group: Group,
  facing: Direction,
  panel: Int,
  laid: Placement,
) -> Bool {
  every cut: List<Placement> {
    if is_match_facing(ticket, group, facing, cut) {
      cut.get(panel) is some(place)
        and is_shifted(ticket.roll.repeat, laid, cut[group.panels[0]], place)
    }
  }
}

// Whether two panels lie as they would once they're sewn and laid flat.
spec fn is_sewn_at(ticket: Ticket, seam: Seam, first: Placement, second: Placement) -> Bool {
  a = ticket.panels.get(seam.first.panel) else return false
  b = ticket.panels.get(seam.second.panel) else return false
  step =
    sewn_place(seam, a, b, ticket.margin, Placement { across: 0, along: 0, facing: first.facing })
  second.facing == step.facing
    and second.across == first.across + step.across
    and second.along == first.along + step.along
}

proof fn whole_repeats_cancel(a: Int, b: Int, repeat: Length?) {
  claim if is_whole(a - b, repeat) { leftmost(a, repeat) == leftmost(b, repeat) }
  claim if is_whole(a, repeat) and is_whole(b, repeat) {
    is_whole(a - b, repeat) and is_whole(b - a, repeat)
  }
}

// A seam that's continuous leaves its second panel no choice, but for whole repeats.
proof fn match_follows_seam(
  ticket: Ticket,
  seam: Seam,
  cut: List<Placement>,
  first: Placement,
  second: Placement,
) {
  require not ticket.roll.repeat.is_plain(), is_continuous(ticket, seam, cut)
  require max(seam.first.panel, seam.second.panel) < cut.size
  require is_sewn_at(ticket, seam, first, second)
  claim (first.facing == cut[seam.first.panel].facing)
    == (second.facing == cut[seam.second.panel].facing)
  claim if first.facing == cut[seam.first.panel].facing {
    is_whole(
      (first.across - cut[seam.first.panel].across)
        - (second.across - cut[seam.second.panel].across),
      ticket.roll.repeat.across,
    )
      and is_whole(
        (first.along - cut[seam.first.panel].along) - (second.along - cut[seam.second.panel].along),
        ticket.roll.repeat.along,
      )
  }

  prove carries_on(ticket, seam, cut, 0, 0)
    and carries_on(ticket, seam, cut, 1, 0)
    and carries_on(ticket, seam, cut, 0, 1)
}

proof fn seam_passes_it_on(
  ticket: Ticket,
  group: Group,
  facing: Direction,
  seam: Seam,
  first: Placement,
  second: Placement,
) {
  require not ticket.roll.repeat.is_plain(), group.seams.has(seam)
  require is_sewn_at(ticket, seam, first, second)
  claim is_forced(ticket, group, facing, seam.first.panel, first)
    == is_forced(ticket, group, facing, seam.second.panel, second)

  spec repeat = ticket.roll.repeat
  prove every cut: List<Placement> {
    if is_match_facing(ticket, group, facing, cut) {
      is_shifted(repeat, first, cut[group.panels[0]], cut[seam.first.panel])
        == is_shifted(repeat, second, cut[group.panels[0]], cut[seam.second.panel])
    }
  } by {
    match_follows_seam(ticket, seam, cut, first, second)
    spec origin = cut[group.panels[0]]
    spec a = cut[seam.first.panel]
    spec b = cut[seam.second.panel]

    // The reason is the same in both directions.
    whole_repeats_cancel(
      origin.across + first.across - a.across,
      origin.across + second.across - b.across,
      repeat.across,
    )

    // The same goes along the roll.
    whole_repeats_cancel(
      origin.along + first.along - a.along,
      origin.along + second.along - b.along,
      repeat.along,
    )
  }
}

proof fn forced_places_are_alike(
  ticket: Ticket,
  group: Group,
  facing: Direction,
  panel: Int,
  a: Placement,
  b: Placement,
) {
  require can_face(ticket, group, facing)
  require is_forced(ticket, group, facing, panel, a), is_forced(ticket, group, facing, panel, b)
  claim are_alike(ticket.roll.repeat, a, b)
}

proof fn forced_pieces_fit(
  ticket: Ticket,
  group: Group,
  facing: Direction,
  pieces: [Piece],
  cut: List<Placement>,
) {
  require is_match_facing(ticket, group, facing, cut)
  require every piece in pieces {
    is_forced(ticket, group, facing, piece.panel, piece.place)
      and ticket.panels.get(piece.panel) is some(panel)
      and piece.size == extent(panel, piece.place.facing)
  }

  claim all_fit(ticket.roll, pieces, cut[group.panels[0]].across)
}

spec fn none_fit(roll: Roll, pieces: [Piece], from: Int, to: Int) -> Bool {
  every shift in from..to { not all_fit(roll, pieces, shift) }
}

proof fn one_repeat_is_enough(roll: Roll, pieces: [Piece], repeat: Length, from: Int, shift: Int) {
  require roll.repeat.across == repeat, none_fit(roll, pieces, from, from + repeat)
  claim not all_fit(roll, pieces, shift)

  spec near = from + (shift - from).floor_mod(repeat)
  prove not all_fit(roll, pieces, near)
  prove every piece in pieces {
    (near + piece.place.across).floor_mod(repeat) == (shift + piece.place.across).floor_mod(repeat)
  }
}

// Whether a group whose first panel is cut at `origin` has been shifted this far, give or take
// whole repeats, in each direction that isn't open.
spec fn keeps_to(repeat: Repeat, shift: Shift, origin: Placement) -> Bool {
  (if shift.across is some(across) { is_whole(origin.across - across, repeat.across) })
    and (if shift.along is some(along) { is_whole(origin.along - along, repeat.along) })
}

// Whether every way of matching the group keeps to this shift.
spec fn is_forced_shift(ticket: Ticket, group: Group, facing: Direction, shift: Shift) -> Bool {
  every cut: List<Placement> {
    if is_match_facing(ticket, group, facing, cut) {
      keeps_to(ticket.roll.repeat, shift, cut[group.panels[0]])
    }
  }
}

// A panel that's centered is whole repeats from where `shift_to_motif` would move it.
proof fn center_fixes_panel(
  ticket: Ticket,
  center: Center,
  motif: Motif,
  laid: Placement,
  cut: Placement,
  wanted: Shift,
) {
  require ticket.motif == motif, center.panel < ticket.panels.size
  require wanted
    == shift_to_motif(center, ticket.panels[center.panel], laid, motif, ticket.roll.repeat)
  require laid.facing == cut.facing, is_centered(ticket, center, cut)
  claim if wanted.across is some(shift) {
    is_whole(cut.across - laid.across - shift, ticket.roll.repeat.across)
  }

  claim if wanted.along is some(shift) {
    is_whole(cut.along - laid.along - shift, ticket.roll.repeat.along)
  }
}

// A center that's met leaves its group no choice, but for whole repeats.
proof fn center_fixes_origin(
  ticket: Ticket,
  center: Center,
  motif: Motif,
  laid: Placement,
  origin: Placement,
  cut: Placement,
  wanted: Shift,
) {
  require ticket.motif == motif, center.panel < ticket.panels.size
  require wanted
    == shift_to_motif(center, ticket.panels[center.panel], laid, motif, ticket.roll.repeat)
  require is_shifted(ticket.roll.repeat, laid, origin, cut), is_centered(ticket, center, cut)
  claim keeps_to(ticket.roll.repeat, wanted, origin)

  center_fixes_panel(ticket, center, motif, laid, cut, wanted)
}

proof fn center_forces_shift(
  ticket: Ticket,
  group: Group,
  facing: Direction,
  center: Center,
  motif: Motif,
  laid: Placement,
  wanted: Shift,
) {
  require ticket.motif == motif, center.panel < ticket.panels.size, group.centers.has(center)
  require wanted
    == shift_to_motif(center, ticket.panels[center.panel], laid, motif, ticket.roll.repeat)
  require is_forced(ticket, group, facing, center.panel, laid)
  claim is_forced_shift(ticket, group, facing, wanted)

  prove every cut: List<Placement> {
    if is_match_facing(ticket, group, facing, cut) {
      keeps_to(ticket.roll.repeat, wanted, cut[group.panels[0]])
    }
  } by {
    center_fixes_origin(
      ticket,
      center,
      motif,
      laid,
      cut[group.panels[0]],
      cut[center.panel],
      wanted,
    )
  }
}

proof fn forced_shifts_agree(ticket: Ticket, group: Group, facing: Direction, a: Shift, b: Shift) {
  require is_forced_shift(ticket, group, facing, a), is_forced_shift(ticket, group, facing, b)
  claim if can_face(ticket, group, facing) {
    (if a.across is some(x) and b.across is some(y) { is_whole(x - y, ticket.roll.repeat.across) })
      and (if a.along is some(x) and b.along is some(y) {
        is_whole(x - y, ticket.roll.repeat.along)
      })
  }
}

proof fn whole_repeats_fit_alike(roll: Roll, pieces: [Piece], a: Int, b: Int) {
  require all_fit(roll, pieces, a), is_whole(a - b, roll.repeat.across)
  claim all_fit(roll, pieces, b)
}
