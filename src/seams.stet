// Finds the panels that seams name, and checks that the seams could be sewn on any fabric.
import ./length { Offset }
import ./names { find_panel, is_indexed_by, panel_indexes }
import ./problem { Problem, refuse_if_any }
import ./statement { NamedEdge, WrittenSeam }
import ./ticket { Edge, Seam, Ticket }
import ./wording { overhang }

// The part of an edge that a seam's stitches cover, measured from the edge's start.
data Stitching { edge: Edge, from: Int, to: Int, seam: Seam }

pub fn resolve(ticket: Ticket, written: [WrittenSeam]) -> List<Seam> {
  claim if succeeds {
    result.size == written.size
      and every i, seam in result { is_resolved(ticket, written[i], seam) }
  }

  indexes = panel_indexes(ticket)
  var seams = List<Seam>(), problems = List<Problem>()
  for done, each in written {
    invariant seams.size + problems.size == done
    invariant if problems.is_empty() {
      every i, seam in seams { is_resolved(ticket, written[i], seam) }
    }

    seam = resolve_one(ticket, indexes, each) catch problem {
      problems.push(problem)
      continue
    }

    seams.push(seam)
  }

  refuse_if_any(problems + edges_sewn_twice(ticket, seams))
  seams
}

// Whether `seam` joins the edges that `written` names, lined up as it says.
pub spec fn is_resolved(ticket: Ticket, written: WrittenSeam, seam: Seam) -> Bool {
  seam.line == written.line
    and is_edge_named(ticket, seam.first, written.first)
    and is_edge_named(ticket, seam.second, written.second)
    and match written.alignment {
      :end_to_end => seam.offset == 0 and overhang(ticket, seam) == 0
      :centered => seam.offset == overhang(ticket, seam)
      :offset(ticks) => seam.offset == ticks
    }
}

spec fn is_edge_named(ticket: Ticket, edge: Edge, named: NamedEdge) -> Bool {
  ticket.panels.get(edge.panel) is some(panel)
    and panel.name == named.name
    and edge.side == named.side
}

fn resolve_one(ticket: Ticket, indexes: Map<Text, Size>, written: WrittenSeam) -> Seam {
  proved require is_indexed_by(ticket, indexes)
  claim if succeeds { is_resolved(ticket, written, result) }

  line = written.line
  first = find_edge(ticket, indexes, written.first, line)
  second = find_edge(ticket, indexes, written.second, line)
  if first == second {
    fail Problem { message: "an edge can't be sewn to itself", lines: [line] }
  }

  first_length = ticket.edge_length(first)
  second_length = ticket.edge_length(second)
  offset: Offset = match written.alignment {
    :offset(distance) => distance
    :centered => (first_length - second_length) / 2
    :end_to_end if first_length == second_length => 0
    :end_to_end => {
      message = "these edges are {ticket.unit.text(first_length)} and "
        + "{ticket.unit.text(second_length)} long, so the seam needs 'centered' or 'offset NUMBER'"
      lines: List<Int> = [line, ticket.panels[first.panel].line, ticket.panels[second.panel].line]
      fail Problem { message, lines }
    }
  }

  seam = Seam { first, second, offset, line }
  (stitched, _) = stitching(ticket, seam)
  if stitched.from >= stitched.to {
    message = "at this offset, the two stitching lines don't meet"
    fail Problem { message, lines: lines_behind_stitching(ticket, seam) }
  }

  seam
}

fn find_edge(ticket: Ticket, indexes: Map<Text, Size>, named: NamedEdge, line: Int) -> Edge {
  index = find_panel(indexes, named.name, line)
  panel = ticket.panels[index]
  if min(panel.width, panel.height) <= 2 * ticket.margin {
    message = "'{panel.name}' is too small to sew: its margins leave nothing between them"
    fail Problem { message, lines: [line, panel.line, ticket.lines.margin] }
  }

  Edge { panel: index, side: named.side }
}

// Returns what a seam covers of its first edge and its second. Stitches stop a margin short of each
// panel's corners.
fn stitching(ticket: Ticket, seam: Seam) -> (Stitching, Stitching) {
  second_start = Int(seam.offset)
  second_end = second_start + ticket.edge_length(seam.second)
  from = max(0, second_start) + ticket.margin
  to = min(ticket.edge_length(seam.first), second_end) - ticket.margin
  (second_from, second_to) = if seam.is_reversed() {
    (second_end - to, second_end - from)
  } else {
    (from - second_start, to - second_start)
  }

  (
    Stitching { edge: seam.first, from, to, seam },
    Stitching { edge: seam.second, from: second_from, to: second_to, seam },
  )
}

// The lines of the ticket that decide where a seam's stitches go, beginning with its own.
fn lines_behind_stitching(ticket: Ticket, seam: Seam) -> List<Int> {
  (first, second) = (ticket.panels[seam.first.panel], ticket.panels[seam.second.panel])
  [seam.line, first.line, second.line, ticket.lines.margin]
}

// A long edge may be sewn to several panels, but only to one at each point.
fn edges_sewn_twice(ticket: Ticket, seams: [Seam]) -> List<Problem> {
  var stitched = List<Stitching>()
  for seam in seams {
    (first, second) = stitching(ticket, seam)
    stitched.extend([first, second])
  }

  var problems = List<Problem>(), furthest = Map<Edge, Stitching>()
  for next in stitched.sorted_by(each => each.from) {
    if furthest.get(next.edge) is some(earlier) and next.from < earlier.to {
      name = "{ticket.panels[next.edge.panel].name}.{next.edge.side.name}"
      message = "these seams both sew the same part of {name}"
      lines = [next, earlier].flat_map(each => lines_behind_stitching(ticket, each.seam))
      problems.push(Problem { message, lines: Set.of(lines).keys() })
      if next.to <= earlier.to { continue }
    }

    furthest[next.edge] = next
  }

  problems
}
