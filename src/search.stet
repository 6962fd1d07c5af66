// The steps from a ticket's groups to a short layout. Finding the very shortest would take far too
// long, except for a few panels that are all sewn together.
import ./choices { Choices }
import ./exhaustive { shortest_possible }
import ./geometry { Placement }
import ./layout { moved_to_cut_end }
import ./promises { can_move_up, meets_centers }
import ./random_search { Search }
import ./ticket { Ticket }
import ./turning { cost_of, panels_turned, upright_only }

// The most changes that are tried in each of the random search's two stages. Both stages may run
// twice: once with all of the choices, and once upright. A sofa takes a few seconds in all.
pub const full_effort = 30_000

// A ticket with no more panels than this, all in one group, gets the shortest layout there is.
const few_panels = 5

// Lays the panels out with all of their choices, and then as if each that has no facing had
// `facing up`. The upright layout is only taken if it costs less.
pub fn shortest_found(ticket: Ticket, groups: [Choices], effort: Int) -> List<Placement> {
  claim if meets_centers(ticket, ticket.centers, result) { not can_move_up(ticket, result) }

  found = lay_out(ticket, groups, effort)

  // A layout that turns nothing only has to be as short if every facing was left out.
  states_a_facing = ticket.panels.any(panel => panel.facing is not none)
  if states_a_facing and panels_turned(ticket, found) == 0 { return found }

  upright_groups = upright_only(ticket, groups) else return found
  upright = lay_out(ticket, upright_groups, effort)
  if cost_of(ticket, upright) < cost_of(ticket, found) { upright } else { found }
}

fn lay_out(ticket: Ticket, groups: [Choices], effort: Int) -> List<Placement> {
  claim if meets_centers(ticket, ticket.centers, result) { not can_move_up(ticket, result) }

  var search = Search(ticket, groups, effort)
  packed = search.pack_into_corner()
  shortened = if groups.size == 1 and ticket.panels.size <= few_panels {
    shortest_possible(ticket, groups[0], packed)
  } else {
    search.shorten_by_shifting() else packed
  }

  // Either way can leave every group some way along the roll.
  moved_to_cut_end(ticket, shortened)
}
