// What a reader takes from a printed layout. Only claims use these definitions, and they share no
// logic with the code that prints it.
import ./geometry { Placement }
import ./layout { Layout }
import ./numerals { ticks_in }
import ./promises { far_corner }
import ./ticket { Panel }

// After two lines of legend and a blank one come the heading, one row for each panel, another blank
// line and the total.
pub spec fn shows(printed: [u8], layout: Layout) -> Bool {
  lines = printed.parts('\n')
  count = layout.ticket.panels.size
  lines.size == count + 7
    and is_heading(words_of(lines[3]), layout.ticket.unit.name)
    and shows_panels(lines[4..4 + count], layout)
    and shows_total(words_of(lines[count + 5]), layout)
    and every blank in [2, count + 4, count + 6] { lines[blank] == "" }
}

pub spec fn is_heading(words: [[u8]], unit: [u8]) -> Bool {
  words == ["panel", "facing", "across", "(" + unit + ")", "along", "(" + unit + ")"]
}

pub spec fn shows_panels(rows: [[u8]], layout: Layout) -> Bool {
  (every i, panel in layout.ticket.panels {
    any row in rows { shows_panel(words_of(row), panel, layout.places[i]) }
  })
    and (every row in rows {
      any i, panel in layout.ticket.panels { shows_panel(words_of(row), panel, layout.places[i]) }
    })
}

pub spec fn shows_panel(words: [[u8]], panel: Panel, place: Placement) -> Bool {
  far = far_corner(panel, place)
  words.size == 8
    and words[0] == panel.name
    and words[1] == place.facing.name
    and shows_span(words[2..5], place.across, far.x)
    and shows_span(words[5..], place.along, far.y)
}

pub spec fn shows_span(words: [[u8]], start: Int, end: Int) -> Bool {
  words is [from, "to", to] and ticks_in(from) == start and ticks_in(to) == end
}

pub spec fn shows_total(words: [[u8]], layout: Layout) -> Bool {
  words is ["Length", "used:", used, used_unit, "of", available, available_unit]
    and ticks_in(used) == layout.length_used
    and ticks_in(available) == layout.ticket.roll.length
    and used_unit == layout.ticket.unit.name
    and available_unit == layout.ticket.unit.name
}

pub spec fn words_of(line: [u8]) -> [[u8]] { line.parts(' ').filter(word => word.size > 0) }

pub spec fn is_word(text: [u8]) -> Bool {
  text.size > 0 and not text.has(' ') and not text.has('\n')
}
