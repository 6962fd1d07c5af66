// A panel with no facing is only turned if that saves cloth.
import ./choices { Choices }
import ./geometry { Placement }
import ./layout { end_of_last_panel }
import ./matching { Arrangement }
import ./ticket { Panel, Ticket }

// What makes one layout better than another. The shorter one is better, and of two that are equally
// long, the one that turns fewer panels is easier to mark out.
pub data Cost { length: Int, turned: Int }

Cost is Ordered

pub fn cost_of(ticket: Ticket, places: [Placement]) -> Cost {
  Cost { length: end_of_last_panel(ticket.panels, places), turned: panels_turned(ticket, places) }
}

pub fn panels_turned(ticket: Ticket, places: [Placement]) -> Int {
  var turned = 0
  for i, panel in ticket.panels {
    if is_turned(panel, places[i]) { turned += 1 }
  }

  turned
}

// The choices that there would be with `facing up` on each panel that has no facing. Returns none
// if that would leave a group with no choice.
pub fn upright_only(ticket: Ticket, groups: [Choices]) -> List<Choices>? {
  var upright = List<Choices>()
  for choices in groups {
    upright.push(try Choices.of(choices.filter(choice => is_upright(ticket, choice))))
  }

  upright
}

fn is_upright(ticket: Ticket, arrangement: Arrangement) -> Bool {
  not arrangement.pieces.any(piece => is_turned(ticket.panels[piece.panel], piece.place))
}

// A panel only counts as turned if the ticket gave it no facing.
fn is_turned(panel: Panel, place: Placement) -> Bool {
  panel.facing is none and place.facing != :up
}
