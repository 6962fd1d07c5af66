// From a ticket to its layout.
import ./demands
import ./layout { Layout, end_of_last_panel }
import ./packing
import ./problem { Problem, Refusal }
import ./ticket { Ticket }

// Fails with a Refusal.
pub fn plan(ticket: Ticket) -> Layout {
  claim if succeeds { result.ticket == ticket }

  groups = demands.solve(ticket)
  places = packing.pack(ticket.roll, groups, packing.plain_recipe(groups))
  needed = end_of_last_panel(ticket.panels, places)
  if needed > ticket.roll.length {
    message = "the shortest layout that was found takes {ticket.unit.text(needed)}, "
      + "and the roll is only {ticket.unit.text(ticket.roll.length)} long"
    fail Refusal { problems: [Problem { message, lines: [ticket.lines.roll] }] }
  }

  Layout.checked(ticket, places) else panic("the packer broke a rule")
}
