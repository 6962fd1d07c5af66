// Finds the panels that center lines name, and the point of each that's to have a motif.
import ./length { Distance }
import ./names { find_panel, is_indexed_by, panel_indexes }
import ./problem { Problem, refuse_if_any }
import ./statement { Keyword, WrittenCenter }
import ./ticket { Center, Panel, Ticket }

pub fn resolve(ticket: Ticket, written: [WrittenCenter]) -> List<Center> {
  claim if succeeds {
    result.size == written.size
      and every i, center in result { is_resolved(ticket, written[i], center) }
  }

  indexes = panel_indexes(ticket)
  var centers = List<Center>(), problems = List<Problem>(), first_lines = Map<Text, Int>()
  for done, each in written {
    invariant centers.size + problems.size == done
    invariant if problems.is_empty() {
      every i, center in centers { is_resolved(ticket, written[i], center) }
    }

    first_line = first_lines.get_or_insert(each.name, each.line)
    center = resolve_one(ticket, indexes, each, first_line) catch problem {
      problems.push(problem)
      continue
    }

    centers.push(center)
  }

  refuse_if_any(problems)
  centers
}

// Whether `center` is the point that `written` asks for, on the panel that it names.
pub spec fn is_resolved(ticket: Ticket, written: WrittenCenter, center: Center) -> Bool {
  center.line == written.line
    and ticket.motif is not none
    and ticket.panels.get(center.panel) is some(panel)
    and panel.name == written.name
    and match written.aim {
      :sideways => 2 * center.left == panel.width and center.top is none
      :point(left, top) => {
        is_measured(center.left, left, panel.width)
          and center.top is some(down)
          and is_measured(down, top, panel.height)
      }
    }
}

spec fn is_measured(distance: Int, written: Int?, size: Int) -> Bool {
  if written is some(ticks) { distance == ticks } else { 2 * distance == size }
}

// `first_line` is the first center line that has the same name.
fn resolve_one(
  ticket: Ticket,
  indexes: Map<Text, Size>,
  written: WrittenCenter,
  first_line: Int,
) -> Center {
  proved require is_indexed_by(ticket, indexes)
  claim if succeeds { is_resolved(ticket, written, result) }

  (name, line) = (written.name, written.line)
  if ticket.motif is none { fail no_motif(ticket, line) }
  index = find_panel(indexes, name, line)
  if first_line != line {
    fail Problem { message: "'{name}' is already centered", lines: [line, first_line] }
  }

  panel = ticket.panels[index]
  :point(left, top) = written.aim
    else return Center { panel: index, left: panel.width / 2, top: none, line }

  Center {
    panel: index,
    left: measure(left, panel.width) else fail off_panel(ticket, panel, "left", panel.width, line),
    top: some(
      measure(top, panel.height) else fail off_panel(ticket, panel, "top", panel.height, line)
    ),
    line,
  }
}

// A distance that's left out means halfway. Returns none for one that's off the panel.
fn measure(written: Int?, size: Distance) -> Distance? {
  distance = written else (size / 2)
  if 0 <= distance <= size { distance } else { none }
}

fn no_motif(ticket: Ticket, line: Int) -> Problem {
  if ticket.roll.repeat.is_plain() {
    Problem { message: "plain cloth has no motif to center", lines: [line, ticket.lines.repeat] }
  } else {
    Problem { message: "the ticket has no 'motif' line: add {Keyword.motif.form}", lines: [line] }
  }
}

fn off_panel(ticket: Ticket, panel: Panel, part: Str, size: Int, line: Int) -> Problem {
  message = "this point is off '{panel.name}': '{part}' runs from 0 to {ticket.unit.text(size)}"
  Problem { message, lines: [line, panel.line] }
}
