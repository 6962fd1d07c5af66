// Finds the ways to meet a ticket's demands, or else refuses it.
import ./blame { blame }
import ./choices { Choices, choices_for }
import ./matching { groups }
import ./misfits { unless_it_fits }
import ./problem { Problem, refuse_if_any }
import ./promises { can_be_matched, can_be_met, clash, each_can_be_cut, is_misfit }
import ./ticket { Seam, Ticket }

// Returns the choices for each group of panels, or fails with a Refusal.
pub fn solve(ticket: Ticket) -> List<Choices> {
  // Panels that each fit the roll, with seams and centers that can all be met, are never refused.
  claim if can_be_met(ticket) { succeeds }

  // The lines that are blamed really can't be met, and panels that don't fit come before seams.
  claim if fails refusal {
    every problem in refusal.problems {
      if each_can_be_cut(ticket) {
        clash(ticket, problem.lines)
      } else {
        is_misfit(ticket, problem.lines)
      }
    }
  }

  refuse_if_any(ticket.panels.filter_map(panel => unless_it_fits(ticket, panel)))

  // Without a pattern, a seam asks nothing of where its panels are cut.
  seams: List<Seam> = if ticket.roll.repeat.is_plain() { [] } else { ticket.seams }
  panels = List.filled_by(ticket.panels.size, index => Size(index))
  var solved = List<Choices>(), problems = List<Problem>()
  for group in groups(panels, seams, ticket.centers) {
    prove if can_be_met(ticket) { can_be_matched(ticket, group.seams, group.centers) }
    choices = choices_for(ticket, group) catch _ {
      problems.push(blame(ticket, group))
      continue
    }

    solved.push(choices)
  }

  refuse_if_any(problems)
  solved
}
