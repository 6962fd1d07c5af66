// A layout that keeps every rule. Only this module can make one, and nothing else is ever printed.
import ./geometry { Placement, extent, is_in_step, phase, sewn_place, shift_to_motif }
import ./length { Distance }
import ./promises {
  Point, can_move_up, carries_on, far_corner, has_motif_at, have_between, is_centered,
  is_continuous, is_moved_up, is_on_roll, keeps_every_rule, leave_gap, meets_centers,
  share_no_cloth, uses_cloth,
}
import ./ticket { Center, Panel, Seam, Ticket }

// `places` is in the order of the ticket's panels.
pub type Layout {
  pub readonly ticket: Ticket,
  pub readonly places: List<Placement>,
  pub readonly length_used: Int,
}
  // Every panel is cut once, from the roll, and no cloth is used twice.
  claim @places.size == @ticket.panels.size
  claim every i, panel in @ticket.panels { is_on_roll(@ticket, panel, @places[i]) }
  claim every i, panel in @ticket.panels {
    every j in 0..i {
      share_no_cloth(panel, @places[i], @ticket.panels[j], @places[j])
    }
  }

  // No two panels are closer than the ticket's gap.
  claim every i, panel in @ticket.panels {
    every j in 0..i {
      leave_gap(panel, @places[i], @ticket.panels[j], @places[j], @ticket.gap)
    }
  }

  // Every panel faces the way that the ticket asks.
  claim every i, panel in @ticket.panels {
    if panel.facing is some(asked) { @places[i].facing == asked }
  }

  // On napped cloth, every panel has a stated facing, and is cut that way.
  claim if @ticket.has_nap {
    every i, panel in @ticket.panels { panel.facing == @places[i].facing }
  }

  // The pattern carries on across every seam.
  claim every seam in @ticket.seams { is_continuous(@ticket, seam, @places) }

  // Every panel that's centered has a motif exactly where the ticket asks.
  claim every center in @ticket.centers { is_centered(@ticket, center, @places[center.panel]) }

  // The length that's used reaches the end of the last panel, and no further.
  claim every i, panel in @ticket.panels { far_corner(panel, @places[i]).y <= @length_used }
  claim @length_used == 0
    or any i, panel in @ticket.panels { far_corner(panel, @places[i]).y == @length_used }

// Returns none if these places break a rule, and only then.
pub fn Layout.checked(ticket: Ticket, places: [Placement]) -> Layout? {
  claim (result is not none) == keeps_every_rule(ticket, places)
  claim never panics
  claim if result is some(layout) { layout.ticket == ticket and layout.places == places }

  if places.size != ticket.panels.size { return none }
  for i, panel in ticket.panels {
    if not is_within_roll(ticket, panel, places[i]) { return none }
    if panel.facing is some(asked) and places[i].facing != asked { return none }
    for j in 0..i {
      if are_too_close(panel, places[i], ticket.panels[j], places[j], ticket.gap) { return none }
    }
  }

  if not ticket.seams.all(seam => is_matched(ticket, seam, places)) { return none }
  if not ticket.centers.all(center => has_its_motif(ticket, center, places[center.panel])) {
    return none
  }

  Layout { ticket, places, length_used: end_of_last_panel(ticket.panels, places) }
}

pub fn end_of_last_panel(panels: [Panel], places: [Placement]) -> Int {
  require places.size == panels.size
  claim every i, panel in panels { far_corner(panel, places[i]).y <= result }
  claim result == 0 or any i, panel in panels { far_corner(panel, places[i]).y == result }

  var used = 0
  for i, panel in panels {
    used = max(used, places[i].along + extent(panel, places[i].facing).along)
  }

  used
}

// Moves all of the panels together, as near to the cut end as their centers allow.
pub fn moved_to_cut_end(ticket: Ticket, places: [Placement]) -> List<Placement> {
  require places.size == ticket.panels.size
  claim result.size > 0 and is_moved_up(places, result, places[0].along - result[0].along)
  claim if meets_centers(ticket, ticket.centers, result) { not can_move_up(ticket, result) }

  first = places.min_by(place => place.along) else panic("a ticket has at least one panel")
  is_fixed = ticket.centers.any(center => is_fixed_along(ticket, center, places[center.panel]))
  start = if is_fixed { phase(first.along, ticket.roll.repeat.along) } else { 0 }
  places.map(place => Placement { ..place, along: place.along - first.along + start })
}

// Whether a center only lets its panel move along the roll by whole repeats.
fn is_fixed_along(ticket: Ticket, center: Center, place: Placement) -> Bool {
  motif = ticket.motif else panic("a ticket with a center has a motif")
  panel = ticket.panels[center.panel]
  shift_to_motif(center, panel, place, motif, ticket.roll.repeat).along is not none
}

fn is_within_roll(ticket: Ticket, panel: Panel, place: Placement) -> Bool {
  claim result == is_on_roll(ticket, panel, place)

  size = extent(panel, place.facing)
  0 <= place.across <= ticket.roll.width - size.across
    and 0 <= place.along <= ticket.roll.length - size.along
}

fn are_too_close(
  a: Panel,
  a_place: Placement,
  b: Panel,
  b_place: Placement,
  gap: Distance,
) -> Bool {
  claim result != leave_gap(a, a_place, b, b_place, gap)
  claim result or share_no_cloth(a, a_place, b, b_place)

  a_size = extent(a, a_place.facing)
  b_size = extent(b, b_place.facing)
  are_close = -(b_size.across + gap) < b_place.across - a_place.across < a_size.across + gap
    and -(b_size.along + gap) < b_place.along - a_place.along < a_size.along + gap

  // These are the squares where the two panels come nearest to each other.
  spec x = max(a_place.across, b_place.across)
  spec y = max(a_place.along, b_place.along)
  spec a_far = far_corner(a, a_place)
  spec b_far = far_corner(b, b_place)
  spec on_a = Point { x: min(x, a_far.x - 1), y: min(y, a_far.y - 1) }
  spec on_b = Point { x: min(x, b_far.x - 1), y: min(y, b_far.y - 1) }
  prove if are_close {
    uses_cloth(a, a_place, on_a.x, on_a.y)
      and uses_cloth(b, b_place, on_b.x, on_b.y)
      and not have_between(on_a, on_b, gap)
  }

  are_close
}

fn is_matched(ticket: Ticket, seam: Seam, places: [Placement]) -> Bool {
  require max(seam.first.panel, seam.second.panel) < places.size

  claim result == is_continuous(ticket, seam, places)

  // Three points are enough to tell both how the second panel is turned and where it lies.
  prove if is_continuous(ticket, seam, places) {
    carries_on(ticket, seam, places, 0, 0)
      and carries_on(ticket, seam, places, 1, 0)
      and carries_on(ticket, seam, places, 0, 1)
  }

  (i, j) = (seam.first.panel, seam.second.panel)
  sewn = sewn_place(seam, ticket.panels[i], ticket.panels[j], ticket.margin, places[i])
  ticket.roll.repeat.is_plain() or is_in_step(sewn, places[j], ticket.roll.repeat)
}

fn has_its_motif(ticket: Ticket, center: Center, place: Placement) -> Bool {
  require center.panel < ticket.panels.size

  claim result == is_centered(ticket, center, place)

  motif = ticket.motif else return false
  panel = ticket.panels[center.panel]
  miss = shift_to_motif(center, panel, place, motif, ticket.roll.repeat)
  is_met = (miss.across else 0) == 0 and (miss.along else 0) == 0

  // If any height will do, this one is level with the motif that the ticket gives.
  spec level = match place.facing {
    :up => (motif.along else 0) - place.along
    :right => place.across + panel.height - (motif.across else 0)
    :down => place.along + panel.height - (motif.along else 0)
    :left => (motif.across else 0) - place.across
  }

  prove if is_met and center.top is none {
    has_motif_at(ticket, panel, place, Point { x: center.left, y: level })
  }

  is_met
}
