// What a layout owes the upholsterer, stated point by point. Only claims use these definitions, and
// they share no logic with the code that they judge.
import ./geometry { Placement }
import ./ticket { Center, Panel, Seam, Side, Ticket }

pub spec data Point { x: Int, y: Int }

// Where on the roll a point of a panel is cut from. The point is measured from the top left corner
// of the upright panel.
pub spec fn on_roll(panel: Panel, place: Placement, point: Point) -> Point {
  from_right = panel.width - point.x
  from_bottom = panel.height - point.y
  match place.facing {
    :up => Point { x: place.across + point.x, y: place.along + point.y }
    :right => Point { x: place.across + from_bottom, y: place.along + point.x }
    :down => Point { x: place.across + from_right, y: place.along + from_bottom }
    :left => Point { x: place.across + point.y, y: place.along + from_right }
  }
}

// The corner of a placed panel that's opposite the one at `place`.
pub spec fn far_corner(panel: Panel, place: Placement) -> Point {
  a = on_roll(panel, place, Point { x: 0, y: 0 })
  b = on_roll(panel, place, Point { x: panel.width, y: panel.height })
  Point { x: max(a.x, b.x), y: max(a.y, b.y) }
}

// Whether a panel uses the square of cloth, one tick wide, that begins at (x, y).
pub spec fn uses_cloth(panel: Panel, place: Placement, x: Int, y: Int) -> Bool {
  far = far_corner(panel, place)
  place.across <= x < far.x and place.along <= y < far.y
}

pub spec fn is_on_roll(ticket: Ticket, panel: Panel, place: Placement) -> Bool {
  far = far_corner(panel, place)
  0 <= place.across
    and far.x <= ticket.roll.width
    and 0 <= place.along
    and far.y <= ticket.roll.length
}

pub spec fn share_no_cloth(a: Panel, a_place: Placement, b: Panel, b_place: Placement) -> Bool {
  every x: Int, y: Int {
    not (uses_cloth(a, a_place, x, y) and uses_cloth(b, b_place, x, y))
  }
}

// Whether there's at least `gap` of cloth between two squares, either across the roll or along it.
pub spec fn have_between(a: Point, b: Point, gap: Int) -> Bool {
  max(a.x, b.x) - (min(a.x, b.x) + 1) >= gap or max(a.y, b.y) - (min(a.y, b.y) + 1) >= gap
}

// No part of one panel is closer than `gap` to any part of the other.
pub spec fn leave_gap(
  a: Panel,
  a_place: Placement,
  b: Panel,
  b_place: Placement,
  gap: Int,
) -> Bool {
  every on_a: Point, on_b: Point {
    if uses_cloth(a, a_place, on_a.x, on_a.y) and uses_cloth(b, b_place, on_b.x, on_b.y) {
      have_between(on_a, on_b, gap)
    }
  }
}

// The point that's `run` from the start of a side, and `depth` in from its cut edge.
spec fn near_side(panel: Panel, side: Side, run: Int, depth: Int) -> Point {
  match side {
    :top => Point { x: run, y: depth }
    :bottom => Point { x: run, y: panel.height - depth }
    :left => Point { x: depth, y: run }
    :right => Point { x: panel.width - depth, y: run }
  }
}

// How far along the second edge the needle is, when it's `run` along the first.
spec fn run_on_second(seam: Seam, second: Panel, run: Int) -> Int {
  past_start = run - seam.offset
  match (seam.first.side, seam.second.side) {
    (:top | :right, :bottom | :left) | (:bottom | :left, :top | :right) => past_start
    (_, :top | :bottom) => second.width - past_start
    (_, :left | :right) => second.height - past_start
  }
}

spec fn looks_the_same(ticket: Ticket, a: Point, b: Point) -> Bool {
  (if ticket.roll.repeat.across is some(repeat) { (a.x - b.x).floor_mod(repeat) == 0 })
    and (if ticket.roll.repeat.along is some(repeat) { (a.y - b.y).floor_mod(repeat) == 0 })
}

// At `run` along the seam and `beyond` its stitching line, the second panel shows just what the
// first would have shown if it had carried on.
pub spec fn carries_on(
  ticket: Ticket,
  seam: Seam,
  places: [Placement],
  run: Int,
  beyond: Int,
) -> Bool {
  (i, j) = (seam.first.panel, seam.second.panel)
  if max(i, j) >= min(ticket.panels.size, places.size) { return false }
  (first, second) = (ticket.panels[i], ticket.panels[j])
  on_first = near_side(first, seam.first.side, run, ticket.margin - beyond)
  second_run = run_on_second(seam, second, run)
  on_second = near_side(second, seam.second.side, second_run, ticket.margin + beyond)
  looks_the_same(ticket, on_roll(first, places[i], on_first), on_roll(second, places[j], on_second))
}

pub spec fn is_continuous(ticket: Ticket, seam: Seam, places: [Placement]) -> Bool {
  every run: Int, beyond: Int { carries_on(ticket, seam, places, run, beyond) }
}

// Whether this point of a panel is the middle of a motif. On stripes, the number that's none makes
// no difference to how the cloth looks.
pub spec fn has_motif_at(ticket: Ticket, panel: Panel, place: Placement, point: Point) -> Bool {
  motif = ticket.motif else return false
  middle = Point { x: motif.across else 0, y: motif.along else 0 }
  looks_the_same(ticket, on_roll(panel, place, point), middle)
}

// A center that's only sideways is met at any height, even beyond its panel.
pub spec fn is_centered(ticket: Ticket, center: Center, place: Placement) -> Bool {
  panel = ticket.panels.get(center.panel) else return false
  if center.top is some(top) {
    has_motif_at(ticket, panel, place, Point { x: center.left, y: top })
  } else {
    any point: Point {
      point.x == center.left and has_motif_at(ticket, panel, place, point)
    }
  }
}

pub spec fn meets_centers(ticket: Ticket, centers: [Center], places: [Placement]) -> Bool {
  every center in centers {
    center.panel < places.size and is_centered(ticket, center, places[center.panel])
  }
}

pub spec fn faces_as_asked(panel: Panel, place: Placement) -> Bool {
  if panel.facing is some(asked) { place.facing == asked }
}

// Whether a panel could be cut as its line asks, if it had the whole roll to itself.
pub spec fn can_be_cut(ticket: Ticket, panel: Panel) -> Bool {
  any place: Placement {
    faces_as_asked(panel, place) and is_on_roll(ticket, panel, place)
  }
}

pub spec fn each_can_be_cut(ticket: Ticket) -> Bool {
  every panel in ticket.panels { can_be_cut(ticket, panel) }
}

// Whether these are the lines of a panel that can't be cut, and of the roll.
pub spec fn is_misfit(ticket: Ticket, lines: [Int]) -> Bool {
  any panel in ticket.panels {
    lines == [panel.line, ticket.lines.roll] and not can_be_cut(ticket, panel)
  }
}

// All that's asked of the panels' places.
pub spec fn keeps_every_rule(ticket: Ticket, places: [Placement]) -> Bool {
  places.size == ticket.panels.size
    and (every i, panel in ticket.panels {
      is_on_roll(ticket, panel, places[i]) and faces_as_asked(panel, places[i])
    })
    and (every i, panel in ticket.panels {
      every j in 0..i {
        share_no_cloth(panel, places[i], ticket.panels[j], places[j])
          and leave_gap(panel, places[i], ticket.panels[j], places[j], ticket.gap)
      }
    })
    and (every seam in ticket.seams { is_continuous(ticket, seam, places) })
    and meets_centers(ticket, ticket.centers, places)
}

// Whether the panels could all be moved toward the cut end, by one distance, and keep every rule.
pub spec fn can_move_up(ticket: Ticket, places: [Placement]) -> Bool {
  any moved: List<Placement>, distance: Int {
    distance > 0 and is_moved_up(places, moved, distance) and keeps_every_rule(ticket, moved)
  }
}

pub spec fn is_moved_up(places: [Placement], moved: [Placement], distance: Int) -> Bool {
  moved.size == places.size and every i, place in places {
    moved[i].along == place.along - distance
      and moved[i].across == place.across
      and moved[i].facing == place.facing
  }
}

// Whether panels cut at these places would match at these seams and meet these centers. Overlaps
// and the roll's length are left out, since any panel can be moved along a longer roll by whole
// repeats.
pub spec fn is_match(
  ticket: Ticket,
  seams: [Seam],
  centers: [Center],
  places: [Placement],
) -> Bool {
  places.size == ticket.panels.size
    and (every i, panel in ticket.panels {
      faces_as_asked(panel, places[i])
        and 0 <= places[i].across
        and far_corner(panel, places[i]).x <= ticket.roll.width
    })
    and (every seam in seams { is_continuous(ticket, seam, places) })
    and meets_centers(ticket, centers, places)
}

pub spec fn can_be_matched(ticket: Ticket, seams: [Seam], centers: [Center]) -> Bool {
  any places: List<Placement> { is_match(ticket, seams, centers, places) }
}

// Whether each panel fits the roll, and there's a way to meet all of the seams and centers.
pub spec fn can_be_met(ticket: Ticket) -> Bool {
  each_can_be_cut(ticket) and can_be_matched(ticket, ticket.seams, ticket.centers)
}

// Whether the seams and centers on these lines can't all be met, whatever is done about the others.
pub spec fn clash(ticket: Ticket, lines: [Int]) -> Bool {
  not can_be_matched(
    ticket,
    ticket.seams.filter(seam => lines.has(seam.line)),
    ticket.centers.filter(center => lines.has(center.line)),
  )
}
