// Prints a layout for the cutting table.
import unicode
import ./geometry { Placement, extent }
import ./layout { Layout }
import ./length { Unit, number_text }
import ./printout {
  is_heading, is_word, shows, shows_panel, shows_panels, shows_span, shows_total, words_of,
}
import ./ticket { Panel }

part proofs/report

const legend = """
  Lay the roll face up, with its cut end at the top. Measure across from its left
  edge, and along from its cut end. A panel faces the way that its top points.
  """

data Row { panel: Text, facing: Text, across: Text, along: Text }

// How wide the columns are on a terminal. The last one isn't padded.
data Widths { panel: Int, facing: Int, across: Int }

pub fn render(layout: Layout) -> Text {
  claim shows(result, layout)

  heading = heading_for(layout.ticket.unit)
  rows = panel_rows(layout)
  widths = widths_for([heading] + rows)
  lines = rows.map(row => row.line(widths))
  top = heading.line(widths)
  total = total_line(layout)
  proof page_splits(legend, top, lines, total)
  page = "{legend}\n\n{top}\n{lines.join("\n")}\n\n{total}\n"
  prove legend.bytes.parts('\n').size == 2
  prove page.bytes.parts('\n') == legend.bytes.parts('\n') + ["", top] + lines + ["", total, ""]
  prove every i, row in rows { words_of(lines[i]) == row.words() }
  prove shows_panels(lines, layout)
  page
}

fn heading_for(unit: Unit) -> Row {
  claim is_heading(result.words(), unit.name) and result.is_one_line()

  spec label = "(" + unit.name.bytes + ")"
  prove is_word(label)
  proof one_word("panel")
  proof one_word("facing")
  proof words_read_back(["across", label])
  proof words_read_back(["along", label])
  prove words_of("across (" + unit.name.bytes + ")") == ["across", label]
  prove words_of("along (" + unit.name.bytes + ")") == ["along", label]
  Row {
    panel: "panel",
    facing: "facing",
    across: "across ({unit.name})",
    along: "along ({unit.name})",
  }
}

// Lists the panels in the order that they come off the roll.
fn panel_rows(layout: Layout) -> List<Row> {
  claim result.size == layout.ticket.panels.size
  claim every i, panel in layout.ticket.panels {
    any row in result { shows_panel(row.words(), panel, layout.places[i]) }
  }

  claim every row in result {
    row.is_one_line()
      and any i, panel in layout.ticket.panels { shows_panel(row.words(), panel, layout.places[i]) }
  }

  places = layout.places
  order = List.filled_by(places.size, i => i).sorted_by(i => (places[i].along, places[i].across))
  order.map(index => panel_row(layout.ticket.panels[index], places[index]))
}

fn panel_row(panel: Panel, place: Placement) -> Row {
  claim if is_word(panel.name) {
    shows_panel(result.words(), panel, place) and result.is_one_line()
  }

  size = extent(panel, place.facing)
  proof one_word(place.facing.name)
  Row {
    panel: panel.name,
    facing: place.facing.name,
    across: span(place.across, size.across),
    along: span(place.along, size.along),
  }
}

fn span(start: Int, size: Int) -> Text {
  claim shows_span(words_of(result), start, start + size) and not result.has('\n')

  (from, to) = (number_text(start), number_text(start + size))
  proof words_read_back([from, "to", to])
  "{from} to {to}"
}

fn total_line(layout: Layout) -> Text {
  claim shows_total(words_of(result), layout) and not result.has('\n')

  unit = layout.ticket.unit.name
  (used, available) = (number_text(layout.length_used), number_text(layout.ticket.roll.length))
  words: [Str; 7] = ["Length", "used:", used, unit, "of", available, unit]
  proof words_read_back(words)
  words.join(" ")
}

fn widths_for(rows: [Row]) -> Widths {
  var widths = Widths { panel: 0, facing: 0, across: 0 }
  for row in rows {
    widths.panel = max(widths.panel, unicode.display_width(row.panel))
    widths.facing = max(widths.facing, unicode.display_width(row.facing))
    widths.across = max(widths.across, unicode.display_width(row.across))
  }

  widths
}

fn Row.line(self, widths: Widths) -> Text {
  claim words_of(result) == @words()
  claim if @is_one_line() { not result.has('\n') }

  last_two = beside(@across, widths.across, @along)
  beside(@panel, widths.panel, beside(@facing, widths.facing, last_two))
}

// Pads a cell to its column's width, and puts the rest of the row two spaces after that.
fn beside(cell: Str, width: Int, rest: Str) -> Text {
  claim words_of(result) == words_of(cell) + words_of(rest)
  claim result.has('\n') == (cell.has('\n') or rest.has('\n'))

  padding = " ".repeat(max(width - unicode.display_width(cell), 0) + 2)
  proof padding_parts_words(cell, padding, rest)
  "{cell}{padding}{rest}"
}
