// Finds the ways to meet a ticket's demands, or else the few seams that contradict each other.
import ./geometry { Placement, extent }
import ./matching { Arrangement, Group, Obstacle, arrange, can_face, groups }
import ./problem { Problem, refuse_if_any }
import ./promises {
  can_be_cut, can_be_matched, clash, each_can_be_cut, faces_as_asked, is_misfit, is_on_roll,
}
import ./ticket { Direction, Panel, Seam, Ticket }

// The arrangements that one group of panels could be cut in.
pub type Choices = List<Arrangement> where it.size > 0

// A group that can't be cut, and what stops it with its first panel facing each way.
data Conflict { group: Group, attempts: List<(Direction, Obstacle)> }

// Returns the choices for each group of panels, or fails with a Refusal.
pub fn solve(ticket: Ticket) -> List<Choices> {
  // Panels that each fit the roll, with seams that can all be matched, are never refused.
  claim if each_can_be_cut(ticket) and can_be_matched(ticket, ticket.seams) { succeeds }

  // The lines that are blamed really can't be met, and panels that don't fit come before seams.
  claim if fails refusal {
    every problem in refusal.problems {
      if each_can_be_cut(ticket) {
        clash(ticket, problem.lines)
      } else {
        is_misfit(ticket, problem.lines)
      }
    }
  }

  refuse_if_any(ticket.panels.filter_map(panel => unless_it_fits(ticket, panel)))

  // Without a pattern, a seam asks nothing of where its panels are cut.
  seams: List<Seam> = if ticket.roll.repeat.is_plain() { [] } else { ticket.seams }
  panels = List.filled_by(ticket.panels.size, index => Size(index))
  var solved = List<Choices>(), problems = List<Problem>()
  for group in groups(panels, seams) {
    choices = choices_for(ticket, group) catch _ {
      problems.push(blame(ticket, group))
      continue
    }

    solved.push(choices)
  }

  refuse_if_any(problems)
  solved
}

// Whether these seams are all the ticket's, on cloth that has a pattern to match.
spec fn are_demands(ticket: Ticket, seams: [Seam]) -> Bool {
  every seam in seams { ticket.seams.has(seam) and not ticket.roll.repeat.is_plain() }
}

// Judges a panel by just its own line and the roll's.
fn unless_it_fits(ticket: Ticket, panel: Panel) -> Problem? {
  claim (result is none) == can_be_cut(ticket, panel)
  claim if result is some(problem) { problem.lines == [panel.line, ticket.lines.roll] }

  (roll, unit) = (ticket.roll, ticket.unit)
  facing = best_facing(panel, roll.width)
  size = extent(panel, facing)
  message = if size.across > roll.width {
    "'{panel.name}' needs {unit.text(size.across)} across the roll, "
      + "which is only {unit.text(roll.width)} wide"
  } else if size.along > roll.length {
    "'{panel.name}' needs {unit.text(size.along)} along the roll, "
      + "which is only {unit.text(roll.length)} long"
  } else {
    spec corner = Placement { across: 0, along: 0, facing }
    prove faces_as_asked(panel, corner) and is_on_roll(ticket, panel, corner)
    return none
  }

  Problem { message, lines: [panel.line, ticket.lines.roll] }
}

// Of the facings that a panel's line allows, the shortest that's narrow enough for the roll. If
// none is, the narrowest.
fn best_facing(panel: Panel, roll_width: Int) -> Direction {
  if panel.facing is some(asked) { return asked }
  Direction.all.min_by(facing => {
    size = extent(panel, facing)
    overhang = max(size.across - roll_width, 0)
    (overhang, size.along)
  }) else panic("there are four facings")
}

// Fails with a Conflict. Each facing has to be tried, since the two repeats may differ, and so a
// loop of seams may only match when it's turned.
fn choices_for(ticket: Ticket, group: Group) -> Choices {
  proved require are_demands(ticket, group.seams)
  proved require group.panels.first() is some(first) and first < ticket.panels.size
  claim if can_be_matched(ticket, group.seams) { succeeds }

  var arrangements = List<Arrangement>(), attempts = List<(Direction, Obstacle)>()
  for tried, facing in Direction.all {
    invariant if arrangements.is_empty() {
      every each in Direction.all[..tried] { not can_face(ticket, group, each) }
    }

    arrangement = arrange(ticket, group, facing) catch obstacle {
      attempts.push((facing, obstacle))
      continue
    }

    // A panel with no seams only needs one arrangement for each shape that it can take on the roll.
    size = arrangement.pieces[0].size
    if group.seams.is_empty() and arrangements.any(each => each.pieces[0].size == size) { continue }
    arrangements.push(arrangement)
  }

  Choices.of(arrangements) else fail Conflict { group, attempts }
}

fn find_conflict(ticket: Ticket, seams: [Seam]) -> Conflict? {
  proved require are_demands(ticket, seams)
  claim if result is not none { not can_be_matched(ticket, seams) }

  for group in groups(seams.map(seam => seam.first.panel), seams) {
    _ = choices_for(ticket, group) catch conflict { return conflict }
  }

  none
}

// Drops seams for as long as the rest still conflict, so that each one that's left is needed. It
// drops long runs first, which quickly clears the innocent bulk of a large group.
fn narrow(ticket: Ticket, take seams: List<Seam>) -> List<Seam> {
  proved require are_demands(ticket, seams)
  claim are_demands(ticket, result)

  var run = seams.size
  while run > 1 {
    run = run.ceil_div(2)
    var start = 0
    while start < seams.size {
      rest = seams[..start] + seams[min(start + run, seams.size)..]
      if find_conflict(ticket, rest) is none { start += run } else { seams = rest }
    }
  }

  seams
}

fn blame(ticket: Ticket, group: Group) -> Problem {
  proved require are_demands(ticket, group.seams)
  claim clash(ticket, result.lines)

  culprits = narrow(ticket, group.seams)
  conflict = find_conflict(ticket, culprits) else panic("narrowing keeps the conflict")

  // The seam that was written last comes first, since it's the one that made the rest impossible.
  var lines = culprits.map(seam => seam.line).sorted().reversed()

  // A panel is quoted if its size or its facing matters. Neither does to a twist.
  panels = conflict.group.panels.map(panel => ticket.panels[panel])
  obstacles = conflict.attempts.map(((_, obstacle)) => obstacle)
  is_roll_narrow = obstacles.any(obstacle => obstacle is :turned_too_wide | :too_wide)
  if is_roll_narrow or obstacles.any(obstacle => obstacle is :out_of_step(_, _)) {
    lines.extend(panels.map(panel => panel.line))
    lines.push(ticket.lines.margin)
  } else if obstacles.has(:wrong_facing) {
    lines.extend(panels.filter(panel => panel.facing is not none).map(panel => panel.line))
  }

  if is_roll_narrow { lines.push(ticket.lines.roll) }
  lines.push(ticket.lines.repeat)
  prove every seam in culprits { lines.has(seam.line) }
  Problem { message: describe(ticket, conflict), lines }
}

fn describe(ticket: Ticket, conflict: Conflict) -> Text {
  panel = ticket.panels[conflict.group.panels[0]]

  // The most telling attempt has the panels facing as they should, and fails because of the seams.
  (facing, obstacle) = conflict.attempts.min_by(((facing, obstacle)) => {
    is_too_wide_alone = extent(panel, facing).across > ticket.roll.width
    (obstacle is :wrong_facing, is_too_wide_alone, obstacle is :turned_too_wide)
  }) else panic("every facing was attempted")

  reason = match obstacle {
    :twisted => "these seams need a panel to face two ways at once"
    :wrong_facing => "matching would turn a panel from the way that it has to face"
    :turned_too_wide | :too_wide => {
      "with '{panel.name}' facing {facing.name}, matching pushes a panel off the side of the roll"
    }
    :out_of_step(across, along) => {
      misses = [(across, "across"), (along, "along")]
        .filter(((miss, _)) => miss != 0)
        .map(((miss, way)) => "{ticket.unit.text(miss)} {way}")
      "with '{panel.name}' facing {facing.name}, this loop of seams ends up out of step by "
        + "{misses.join(" and ")} the roll"
    }
  }

  "the pattern can't be matched: {reason}"
}
