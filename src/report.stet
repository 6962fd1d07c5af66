// Prints a layout for the cutting table.
import unicode
import ./geometry { extent }
import ./layout { Layout }
import ./length { number_text }

const legend = """
  Lay the roll face up, with its cut end at the top. Measure across from its left
  edge, and along from its cut end. A panel faces the way that its top points.
  """

// Lists the panels in the order that they come off the roll.
pub fn render(layout: Layout) -> Text {
  unit = layout.ticket.unit
  places = layout.places
  order = List.filled_by(places.size, i => i).sorted_by(i => (places[i].along, places[i].across))

  var rows: List<List<Text>> = [["panel", "facing", "across ({unit.name})", "along ({unit.name})"]]
  for index in order {
    (panel, place) = (layout.ticket.panels[index], places[index])
    size = extent(panel, place.facing)
    rows.push([
      panel.name,
      place.facing.name,
      span(place.across, size.across),
      span(place.along, size.along),
    ])
  }

  total = "Length used: {unit.text(layout.length_used)} of {unit.text(layout.ticket.roll.length)}"
  "{legend}\n\n{unicode.format_table(rows, [])}\n{total}\n"
}

fn span(start: Int, size: Int) -> Text { "{number_text(start)} to {number_text(start + size)}" }
