// Finds the panel that a seam or a center names.
import ./problem { Problem }
import ./ticket { Ticket }

// Where each name is in the ticket's panels.
pub fn panel_indexes(ticket: Ticket) -> Map<Text, Size> {
  claim is_indexed_by(ticket, result)

  var indexes = Map<Text, Size>()
  for index, panel in ticket.panels { indexes[panel.name] = index }
  indexes
}

pub spec fn is_indexed_by(ticket: Ticket, indexes: Map<Text, Size>) -> Bool {
  every name, index in indexes {
    index < ticket.panels.size and ticket.panels[index].name == name
  }
}

// Fails with a Problem that blames `line`.
pub fn find_panel(indexes: Map<Text, Size>, name: Str, line: Int) -> Size {
  indexes.get(name) else fail Problem { message: "there's no panel named '{name}'", lines: [line] }
}
