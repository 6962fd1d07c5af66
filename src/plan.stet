// From a ticket to its layout.
import ./demands
import ./layout { Layout, end_of_last_panel }
import ./problem { Problem, Refusal }
import ./promises {
  can_be_cut, can_be_met, can_move_up, clash, each_can_be_cut, far_corner, is_misfit,
}
import ./search
import ./ticket { Ticket }

// Fails with a Refusal.
pub fn plan(ticket: Ticket, effort: Int = search.full_effort) -> Layout {
  claim if succeeds { result.ticket == ticket }

  // No cloth is skipped at the cut end that the rules don't call for.
  claim if succeeds { not can_move_up(ticket, result.places) }

  // A refusal blames the roll's length, or else lines that really can't be met.
  claim if fails refusal {
    refusal.problems.size > 0 and every problem in refusal.problems {
      problem.lines == [ticket.lines.roll]
        or clash(ticket, problem.lines)
        or is_misfit(ticket, problem.lines)
    }
  }

  // Every panel that can't be cut from the roll is pointed to.
  claim every panel in ticket.panels {
    if not can_be_cut(ticket, panel) {
      fails refusal
        and any problem in refusal.problems { problem.lines == [panel.line, ticket.lines.roll] }
    }
  }

  // If there's such a panel, nothing else is blamed.
  claim if not each_can_be_cut(ticket) and fails refusal {
    every problem in refusal.problems { is_misfit(ticket, problem.lines) }
  }

  // If each panel fits and the seams and centers can all be met, only the roll's length can stop
  // the job.
  claim if can_be_met(ticket) and fails refusal {
    refusal.problems is [problem] and problem.lines == [ticket.lines.roll]
  }

  // The roll is only called too short if a panel of the layout that was found runs off its end.
  claim if can_be_met(ticket) and fails {
    any search.shortest_found(_, _, _) returned places {
      any i, panel in ticket.panels { far_corner(panel, places[i]).y > ticket.roll.length }
    }
  }

  groups = demands.solve(ticket)
  places = search.shortest_found(ticket, groups, effort)
  needed = end_of_last_panel(ticket.panels, places)
  if needed > ticket.roll.length {
    message = "the shortest layout that was found takes {ticket.unit.text(needed)}, "
      + "and the roll is only {ticket.unit.text(ticket.roll.length)} long"
    fail Refusal { problems: [Problem { message, lines: [ticket.lines.roll] }] }
  }

  Layout.checked(ticket, places) else panic("the packer broke a rule")
}
