// Narrows a conflict down to the few demands that contradict each other, and picks the lines to
// quote with them.
import ./choices { Conflict, choices_for, has_only_demands }
import ./matching { Group, Obstacle, groups }
import ./problem { Problem }
import ./promises { can_be_matched, clash }
import ./reasons { describe }
import ./ticket { Center, Seam, Ticket }

// A line that asks something of where panels are cut.
type Demand = seam(Seam) | center(Center)

// What an obstacle depends on, besides the demands and the pattern.
data Grounds { facings: Bool = false, sizes: Bool = false, roll_width: Bool = false }

pub fn blame(ticket: Ticket, group: Group) -> Problem {
  proved require has_only_demands(ticket, group)
  claim clash(ticket, result.lines)

  culprits = narrow(ticket, suspects(ticket, group))
  conflict = find_conflict(ticket, culprits) else panic("narrowing keeps the conflict")

  // The line that was written last comes first, since it's the one that made the rest impossible.
  var lines = culprits.map(demand => demand.line()).sorted().reversed()
  lines.extend(background_lines(ticket, conflict))
  prove every demand in culprits { lines.has(demand.line()) }
  Problem { message: describe(ticket, conflict), lines }
}

// The lines of the panels and settings that a conflict depends on. Every facing has to be ruled
// out, so they cover the grounds of every attempt.
fn background_lines(ticket: Ticket, conflict: Conflict) -> List<Int> {
  group = conflict.group
  panels = group.panels.map(panel => ticket.panels[panel])
  grounds = conflict.attempts.map(((_, obstacle)) => grounds_for(obstacle))

  var lines = List<Int>()
  if grounds.any(each => each.sizes) {
    lines.extend(panels.map(panel => panel.line))
    if not group.seams.is_empty() { lines.push(ticket.lines.margin) }
  } else if grounds.any(each => each.facings) {
    lines.extend(panels.filter(panel => panel.facing is not none).map(panel => panel.line))
  }

  if grounds.any(each => each.roll_width) { lines.push(ticket.lines.roll) }
  lines.push(ticket.lines.repeat)
  if ticket.motif is some(motif) and not group.centers.is_empty() { lines.push(motif.line) }
  lines
}

fn grounds_for(obstacle: Obstacle) -> Grounds {
  match obstacle {
    :twisted => Grounds {}
    :wrong_facing => Grounds { facings: true }
    :out_of_step(_, _) | :off_center(_, _) => Grounds { sizes: true }
    :turned_too_wide | :too_wide | :pushed_off => Grounds { sizes: true, roll_width: true }
  }
}

// Where to look for a group's conflict: in one center alone, or else in the seams alone, or else in
// all of them together.
fn suspects(ticket: Ticket, group: Group) -> List<Demand> {
  proved require has_only_demands(ticket, group)
  claim are_demands(ticket, result)

  centers = group.centers.map(center => Demand.center(center))
  seams = group.seams.map(seam => Demand.seam(seam))
  for center in centers {
    if find_conflict(ticket, [center]) is not none { return [center] }
  }

  if find_conflict(ticket, seams) is not none { seams } else { centers + seams }
}

// Drops demands for as long as the rest still conflict, so that each one that's left is needed. It
// drops long runs first, which quickly clears the innocent bulk of a large group.
fn narrow(ticket: Ticket, take demands: List<Demand>) -> List<Demand> {
  proved require are_demands(ticket, demands)
  claim are_demands(ticket, result)

  var run = demands.size
  while run > 1 {
    run = run.ceil_div(2)
    var start = 0
    while start < demands.size {
      rest = demands[..start] + demands[min(start + run, demands.size)..]
      if find_conflict(ticket, rest) is none { start += run } else { demands = rest }
    }
  }

  demands
}

fn find_conflict(ticket: Ticket, demands: [Demand]) -> Conflict? {
  proved require are_demands(ticket, demands)
  claim if result is not none {
    not can_be_matched(ticket, seams_in(demands), centers_in(demands))
  }

  (seams, centers) = (seams_in(demands), centers_in(demands))
  panels = seams.map(seam => seam.first.panel) + centers.map(center => center.panel)
  for group in groups(panels, seams, centers) {
    _ = choices_for(ticket, group) catch conflict { return conflict }
  }

  none
}

fn seams_in(demands: [Demand]) -> List<Seam> {
  demands.filter_map(demand => if demand is :seam(seam) { seam } else { none })
}

fn centers_in(demands: [Demand]) -> List<Center> {
  demands.filter_map(demand => if demand is :center(center) { center } else { none })
}

fn Demand.line(self) -> Int {
  match self {
    :seam(seam) => seam.line
    :center(center) => center.line
  }
}

// Whether this is one of the ticket's demands. Seams are only demands on cloth that has a pattern.
spec fn is_demand(ticket: Ticket, demand: Demand) -> Bool {
  match demand {
    :seam(seam) => ticket.seams.has(seam) and not ticket.roll.repeat.is_plain()
    :center(center) => ticket.centers.has(center)
  }
}

spec fn are_demands(ticket: Ticket, demands: [Demand]) -> Bool {
  every demand in demands { is_demand(ticket, demand) }
}
