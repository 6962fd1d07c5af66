// Finds a panel that can't be cut from the roll, even by itself.
import ./geometry { Placement, extent }
import ./problem { Problem }
import ./promises { can_be_cut, faces_as_asked, is_on_roll }
import ./ticket { Direction, Panel, Ticket }

// Judges a panel by just its own line and the roll's.
pub fn unless_it_fits(ticket: Ticket, panel: Panel) -> Problem? {
  claim (result is none) == can_be_cut(ticket, panel)
  claim if result is some(problem) { problem.lines == [panel.line, ticket.lines.roll] }

  (roll, unit) = (ticket.roll, ticket.unit)
  facing = best_facing(panel, roll.width)
  size = extent(panel, facing)
  message = if size.across > roll.width {
    "'{panel.name}' needs {unit.text(size.across)} across the roll, "
      + "which is only {unit.text(roll.width)} wide"
  } else if size.along > roll.length {
    "'{panel.name}' needs {unit.text(size.along)} along the roll, "
      + "which is only {unit.text(roll.length)} long"
  } else {
    spec corner = Placement { across: 0, along: 0, facing }
    prove faces_as_asked(panel, corner) and is_on_roll(ticket, panel, corner)
    return none
  }

  Problem { message, lines: [panel.line, ticket.lines.roll] }
}

// Of the facings that a panel's line allows, the shortest that's narrow enough for the roll. If
// none is, the narrowest.
fn best_facing(panel: Panel, roll_width: Int) -> Direction {
  if panel.facing is some(asked) { return asked }
  Direction.all.min_by(facing => {
    size = extent(panel, facing)
    overhang = max(size.across - roll_width, 0)
    (overhang, size.along)
  }) else panic("there are four facings")
}
