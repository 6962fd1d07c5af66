// Finds the ways to meet a ticket's demands, or else the few that contradict each other.
import ./geometry { Placement, extent }
import ./length { Unit }
import ./matching { Arrangement, Group, Obstacle, arrange, can_face, groups }
import ./problem { Problem, refuse_if_any }
import ./promises {
  can_be_cut, can_be_matched, can_be_met, clash, each_can_be_cut, faces_as_asked, is_misfit,
  is_on_roll,
}
import ./ticket { Center, Direction, Panel, Seam, Ticket }

// The arrangements that one group of panels could be cut in.
pub type Choices = List<Arrangement> where it.size > 0

// A line that asks something of where panels are cut.
type Demand = seam(Seam) | center(Center)

// A group that can't be cut, and what stops it with its first panel facing each way.
data Conflict { group: Group, attempts: List<(Direction, Obstacle)> }

// Returns the choices for each group of panels, or fails with a Refusal.
pub fn solve(ticket: Ticket) -> List<Choices> {
  // Panels that each fit the roll, with seams and centers that can all be met, are never refused.
  claim if can_be_met(ticket) { succeeds }

  // The lines that are blamed really can't be met, and panels that don't fit come before seams.
  claim if fails refusal {
    every problem in refusal.problems {
      if each_can_be_cut(ticket) {
        clash(ticket, problem.lines)
      } else {
        is_misfit(ticket, problem.lines)
      }
    }
  }

  refuse_if_any(ticket.panels.filter_map(panel => unless_it_fits(ticket, panel)))

  // Without a pattern, a seam asks nothing of where its panels are cut.
  seams: List<Seam> = if ticket.roll.repeat.is_plain() { [] } else { ticket.seams }
  panels = List.filled_by(ticket.panels.size, index => Size(index))
  var solved = List<Choices>(), problems = List<Problem>()
  for group in groups(panels, seams, ticket.centers) {
    prove if can_be_met(ticket) { can_be_matched(ticket, group.seams, group.centers) }
    choices = choices_for(ticket, group) catch _ {
      problems.push(blame(ticket, group))
      continue
    }

    solved.push(choices)
  }

  refuse_if_any(problems)
  solved
}

// Whether this is one of the ticket's demands. Seams are only demands on cloth that has a pattern.
spec fn is_demand(ticket: Ticket, demand: Demand) -> Bool {
  match demand {
    :seam(seam) => ticket.seams.has(seam) and not ticket.roll.repeat.is_plain()
    :center(center) => ticket.centers.has(center)
  }
}

spec fn are_demands(ticket: Ticket, demands: [Demand]) -> Bool {
  every demand in demands { is_demand(ticket, demand) }
}

spec fn has_only_demands(ticket: Ticket, group: Group) -> Bool {
  (every seam in group.seams { is_demand(ticket, :seam(seam)) })
    and (every center in group.centers { is_demand(ticket, :center(center)) })
}

fn seams_in(demands: [Demand]) -> List<Seam> {
  demands.filter_map(demand => if demand is :seam(seam) { seam } else { none })
}

fn centers_in(demands: [Demand]) -> List<Center> {
  demands.filter_map(demand => if demand is :center(center) { center } else { none })
}

fn Demand.line(self) -> Int {
  match self {
    :seam(seam) => seam.line
    :center(center) => center.line
  }
}

// Judges a panel by just its own line and the roll's.
fn unless_it_fits(ticket: Ticket, panel: Panel) -> Problem? {
  claim (result is none) == can_be_cut(ticket, panel)
  claim if result is some(problem) { problem.lines == [panel.line, ticket.lines.roll] }

  (roll, unit) = (ticket.roll, ticket.unit)
  facing = best_facing(panel, roll.width)
  size = extent(panel, facing)
  message = if size.across > roll.width {
    "'{panel.name}' needs {unit.text(size.across)} across the roll, "
      + "which is only {unit.text(roll.width)} wide"
  } else if size.along > roll.length {
    "'{panel.name}' needs {unit.text(size.along)} along the roll, "
      + "which is only {unit.text(roll.length)} long"
  } else {
    spec corner = Placement { across: 0, along: 0, facing }
    prove faces_as_asked(panel, corner) and is_on_roll(ticket, panel, corner)
    return none
  }

  Problem { message, lines: [panel.line, ticket.lines.roll] }
}

// Of the facings that a panel's line allows, the shortest that's narrow enough for the roll. If
// none is, the narrowest.
fn best_facing(panel: Panel, roll_width: Int) -> Direction {
  if panel.facing is some(asked) { return asked }
  Direction.all.min_by(facing => {
    size = extent(panel, facing)
    overhang = max(size.across - roll_width, 0)
    (overhang, size.along)
  }) else panic("there are four facings")
}

// Fails with a Conflict. Each facing has to be tried, since the two repeats may differ, and so a
// loop of seams may only match when it's turned.
fn choices_for(ticket: Ticket, group: Group) -> Choices {
  proved require has_only_demands(ticket, group)
  proved require group.panels.first() is some(first) and first < ticket.panels.size
  claim if can_be_matched(ticket, group.seams, group.centers) { succeeds }

  var arrangements = List<Arrangement>(), attempts = List<(Direction, Obstacle)>()
  for tried, facing in Direction.all {
    invariant if arrangements.is_empty() {
      every each in Direction.all[..tried] { not can_face(ticket, group, each) }
    }

    arrangement = arrange(ticket, group, facing) catch obstacle {
      attempts.push((facing, obstacle))
      continue
    }

    // A panel with no seams only needs one arrangement for each shape and pin that it can have.
    (size, pin) = (arrangement.pieces[0].size, arrangement.pin)
    is_repeated = arrangements.any(each => each.pieces[0].size == size and each.pin == pin)
    if group.seams.is_empty() and is_repeated { continue }
    arrangements.push(arrangement)
  }

  Choices.of(arrangements) else fail Conflict { group, attempts }
}

fn find_conflict(ticket: Ticket, demands: [Demand]) -> Conflict? {
  proved require are_demands(ticket, demands)
  claim if result is not none {
    not can_be_matched(ticket, seams_in(demands), centers_in(demands))
  }

  (seams, centers) = (seams_in(demands), centers_in(demands))
  panels = seams.map(seam => seam.first.panel) + centers.map(center => center.panel)
  for group in groups(panels, seams, centers) {
    _ = choices_for(ticket, group) catch conflict { return conflict }
  }

  none
}

// Where to look for a group's conflict: in one center alone, or else in the seams alone, or else in
// all of them together.
fn suspects(ticket: Ticket, group: Group) -> List<Demand> {
  proved require has_only_demands(ticket, group)
  claim are_demands(ticket, result)

  centers = group.centers.map(center => Demand.center(center))
  seams = group.seams.map(seam => Demand.seam(seam))
  for center in centers {
    if find_conflict(ticket, [center]) is not none { return [center] }
  }

  if find_conflict(ticket, seams) is not none { seams } else { centers + seams }
}

// Drops demands for as long as the rest still conflict, so that each one that's left is needed. It
// drops long runs first, which quickly clears the innocent bulk of a large group.
fn narrow(ticket: Ticket, take demands: List<Demand>) -> List<Demand> {
  proved require are_demands(ticket, demands)
  claim are_demands(ticket, result)

  var run = demands.size
  while run > 1 {
    run = run.ceil_div(2)
    var start = 0
    while start < demands.size {
      rest = demands[..start] + demands[min(start + run, demands.size)..]
      if find_conflict(ticket, rest) is none { start += run } else { demands = rest }
    }
  }

  demands
}

fn blame(ticket: Ticket, group: Group) -> Problem {
  proved require has_only_demands(ticket, group)
  claim clash(ticket, result.lines)

  culprits = narrow(ticket, suspects(ticket, group))
  conflict = find_conflict(ticket, culprits) else panic("narrowing keeps the conflict")

  // The line that was written last comes first, since it's the one that made the rest impossible.
  var lines = culprits.map(demand => demand.line()).sorted().reversed()

  // A panel is quoted if its size or its facing matters. Neither does to a twist.
  panels = conflict.group.panels.map(panel => ticket.panels[panel])
  obstacles = conflict.attempts.map(((_, obstacle)) => obstacle)
  is_roll_narrow = obstacles.any(obstacle => obstacle is :turned_too_wide | :too_wide | :pushed_off)
  if is_roll_narrow
      or obstacles.any(obstacle => obstacle is :out_of_step(_, _) | :off_center(_, _)) {
    lines.extend(panels.map(panel => panel.line))
    if not conflict.group.seams.is_empty() { lines.push(ticket.lines.margin) }
  } else if obstacles.has(:wrong_facing) {
    lines.extend(panels.filter(panel => panel.facing is not none).map(panel => panel.line))
  }

  if is_roll_narrow { lines.push(ticket.lines.roll) }
  lines.push(ticket.lines.repeat)
  if ticket.motif is some(motif) and not conflict.group.centers.is_empty() {
    lines.push(motif.line)
  }

  prove every demand in culprits { lines.has(demand.line()) }
  Problem { message: describe(ticket, conflict), lines }
}

fn describe(ticket: Ticket, conflict: Conflict) -> Text {
  panel = ticket.panels[conflict.group.panels[0]]

  // The most telling attempt has the panels facing as they should, and fails because of the seams.
  // If a center is needed for the conflict, then some attempt gets as far as the centers.
  (facing, obstacle) = conflict.attempts.min_by(((facing, obstacle)) => {
    is_too_wide_alone = extent(panel, facing).across > ticket.roll.width
    (
      not is_about_motif(obstacle),
      obstacle is :wrong_facing,
      is_too_wide_alone,
      obstacle is :turned_too_wide,
    )
  }) else panic("every facing was attempted")

  supposing = "with '{panel.name}' facing {facing.name}"
  reason = match obstacle {
    :twisted => "these seams need a panel to face two ways at once"
    :wrong_facing => "matching would turn a panel from the way that it has to face"
    :turned_too_wide | :too_wide => "{supposing}, matching pushes a panel off the side of the roll"
    :out_of_step(across, along) => {
      "{supposing}, this loop of seams ends up {out_of_step(ticket.unit, across, along)}"
    }
    :off_center(across, along) => {
      "{supposing}, these centers are {out_of_step(ticket.unit, across, along)}"
    }
    :pushed_off => "{supposing}, the roll is too narrow, and centering pushes a panel off its side"
  }

  if is_about_motif(obstacle) {
    "the motif can't be placed: {reason}"
  } else {
    "the pattern can't be matched: {reason}"
  }
}

fn is_about_motif(obstacle: Obstacle) -> Bool { obstacle is :off_center(_, _) | :pushed_off }

fn out_of_step(unit: Unit, across: Int, along: Int) -> Text {
  misses = [(across, "across"), (along, "along")]
    .filter(((miss, _)) => miss != 0)
    .map(((miss, way)) => "{unit.text(miss)} {way}")
  "out of step by {misses.join(" and ")} the roll"
}
