// What the words of a ticket mean, as README.md gives it. Only claims use these definitions, and
// they share no logic with the parser that they judge.
import ./length { Unit, is_allowed }
import ./numerals { ticks_in }
import ./printout { is_word }
import ./statement { NamedEdge, Statement, WrittenCenter, WrittenSeam }
import ./ticket { Center, Edge, Motif, Panel, Repeat, Seam, Ticket }

// The ticket holds what the text says, all of it, and nothing else.
pub spec fn is_read_from(ticket: Ticket, source: [u8]) -> Bool {
  lines = lines_in(source)
  has_settings_from(ticket, lines)
    and (every panel in ticket.panels { states_panel(words_on(lines, panel.line), panel) })
    and (every seam in ticket.seams { states_seam_of(words_on(lines, seam.line), ticket, seam) })
    and (every center in ticket.centers {
      states_center_of(words_on(lines, center.line), ticket, center)
    })
    and has_distinct_names(ticket.panels)
    and (every line in 1..=lines.size { is_heeded(ticket, words_on(lines, line), line) })
}

spec fn has_settings_from(ticket: Ticket, lines: [[u8]]) -> Bool {
  states_roll(words_on(lines, ticket.lines.roll), ticket.roll.width, ticket.roll.length)
    and states_repeat(words_on(lines, ticket.lines.repeat), ticket.roll.repeat)
    and (if ticket.motif is some(motif) { states_motif(words_on(lines, motif.line), motif) })
    and states_margin(words_on(lines, ticket.lines.margin), ticket.margin)
    and (any line in 1..=lines.size { states_unit(words_on(lines, line), ticket.unit) })
    and (any line in 1..=lines.size { states_nap(words_on(lines, line), ticket.has_nap) })
    and (ticket.gap == 0
      or any line in 1..=lines.size { states_gap(words_on(lines, line), ticket.gap) })
}

// So a seam's name for a panel can only mean one of them.
pub spec fn has_distinct_names(panels: [Panel]) -> Bool {
  every i, panel in panels {
    every j in 0..i { panels[j].name != panel.name }
  }
}

// A line is blank, or it's where some part of the ticket came from.
spec fn is_heeded(ticket: Ticket, words: [[u8]], line: Int) -> Bool {
  words.size == 0
    or states_unit(words, ticket.unit)
    or states_nap(words, ticket.has_nap)
    or states_gap(words, ticket.gap)
    or line == ticket.lines.roll
    or line == ticket.lines.repeat
    or line == ticket.lines.margin
    or (ticket.motif is some(motif) and motif.line == line)
    or (any panel in ticket.panels { panel.line == line })
    or (any seam in ticket.seams { seam.line == line })
    or (any center in ticket.centers { center.line == line })
}

pub spec fn lines_in(source: [u8]) -> [[u8]] {
  (source.strip_prefix("\u{feff}") else source).parts('\n')
}

// Lines count from 1.
pub spec fn words_on(lines: [[u8]], line: Int) -> [[u8]] {
  if 1 <= line <= lines.size { words_in(lines[line - 1]) } else { [] }
}

pub spec fn words_in(line: [u8]) -> [[u8]] { as_it_looks(line).cut('#').0.word_list() }

// Each of Unicode's spaces (category Zs) looks like an ordinary one.
pub spec fn as_it_looks(bytes: [u8]) -> [u8] {
  match bytes {
    [] => []
    [0xc2, 0xa0, ..] => [' '] + as_it_looks(bytes[2..])
    [0xe1, 0x9a, 0x80, ..]
      | [0xe2, 0x80, 0x80..=0x8a | 0xaf, ..]
      | [0xe2, 0x81, 0x9f, ..]
      | [0xe3, 0x80, 0x80, ..] => [' '] + as_it_looks(bytes[3..])
    [byte, ..] => [byte] + as_it_looks(bytes[1..])
  }
}

pub spec fn states(words: [[u8]], statement: Statement) -> Bool {
  match statement {
    :units(unit) => states_unit(words, unit)
    :roll(width, length) => states_roll(words, width, length)
    :repeat(repeat) => states_repeat(words, repeat)
    :motif(motif) => states_motif(words, motif)
    :nap(has_nap) => states_nap(words, has_nap)
    :margin(margin) => states_margin(words, margin)
    :panel(panel) => states_panel(words, panel)
    :seam(seam) => states_seam(words, seam)
    :center(center) => states_center(words, center)
    :gap(gap) => states_gap(words, gap)
  }
}

pub spec fn states_unit(words: [[u8]], unit: Unit) -> Bool {
  words is ["units", name] and name == unit.name
}

pub spec fn states_roll(words: [[u8]], width: Int, length: Int) -> Bool {
  words is ["roll", "width", wide, "length", long] and spells(wide, width) and spells(long, length)
}

pub spec fn states_repeat(words: [[u8]], repeat: Repeat) -> Bool {
  match words {
    ["repeat", "none"] => repeat.along is none and repeat.across is none
    ["repeat", "along", along, "across", across] => {
      (if repeat.along is some(ticks) { spells(along, ticks) } else { along == "none" })
        and (if repeat.across is some(ticks) { spells(across, ticks) } else { across == "none" })
    }
    else => false
  }
}

pub spec fn states_motif(words: [[u8]], motif: Motif) -> Bool {
  words is ["motif", "along", along, "across", across]
    and (if motif.along is some(ticks) { spells(along, ticks) } else { along == "none" })
    and (if motif.across is some(ticks) { spells(across, ticks) } else { across == "none" })
}

pub spec fn states_nap(words: [[u8]], has_nap: Bool) -> Bool {
  if has_nap { words is ["nap", "yes"] } else { words is ["nap", "no"] }
}

pub spec fn states_margin(words: [[u8]], margin: Int) -> Bool {
  words is ["margin", word] and spells(word, margin)
}

pub spec fn states_gap(words: [[u8]], gap: Int) -> Bool {
  words is ["gap", word] and spells(word, gap)
}

pub spec fn states_panel(words: [[u8]], panel: Panel) -> Bool {
  words is ["panel", name, width, "x", height, ..]
    and name == panel.name
    and is_word(name)
    and spells(width, panel.width)
    and spells(height, panel.height)
    and match panel.facing {
      some(facing) => words is [_, _, _, _, _, "facing", direction] and direction == facing.name
      none => words.size == 5
    }
}

pub spec fn states_seam(words: [[u8]], seam: WrittenSeam) -> Bool {
  words is ["seam", first, "to", second, ..]
    and names_edge(first, seam.first)
    and names_edge(second, seam.second)
    and match seam.alignment {
      :end_to_end => words.size == 4
      :centered => words is [_, _, _, _, "centered"]
      :offset(ticks) => words is [_, _, _, _, "offset", word] and spells(word, ticks)
    }
}

spec fn states_seam_of(words: [[u8]], ticket: Ticket, seam: Seam) -> Bool {
  words is ["seam", first, "to", second, ..]
    and names_edge_of(first, ticket, seam.first)
    and names_edge_of(second, ticket, seam.second)
    and match words {
      [_, _, _, _] => seam.offset == 0 and overhang(ticket, seam) == 0
      [_, _, _, _, "centered"] => seam.offset == overhang(ticket, seam)
      [_, _, _, _, "offset", word] => spells(word, seam.offset)
      else => false
    }
}

pub spec fn states_center(words: [[u8]], center: WrittenCenter) -> Bool {
  words is ["center", name, ..] and name == center.name and match center.aim {
    :sideways => words is [_, _, "sideways"]
    :point(none, none) => words.size == 2
    :point(some(left), none) => words is [_, _, "left", x] and spells(x, left)
    :point(none, some(top)) => words is [_, _, "top", y] and spells(y, top)
    :point(some(left), some(top)) => {
      words is [_, _, "left", x, "top", y] and spells(x, left) and spells(y, top)
    }
  }
}

spec fn states_center_of(words: [[u8]], ticket: Ticket, center: Center) -> Bool {
  panel = ticket.panels.get(center.panel) else return false
  is_halfway = 2 * center.left == panel.width
  words is ["center", name, ..] and name == panel.name and match (words, center.top) {
    ([_, _, "sideways"], none) => is_halfway
    ([_, _], some(top)) => is_halfway and 2 * top == panel.height
    ([_, _, "left", x], some(top)) => spells(x, center.left) and 2 * top == panel.height
    ([_, _, "top", y], some(top)) => is_halfway and spells(y, top)
    ([_, _, "left", x, "top", y], some(top)) => spells(x, center.left) and spells(y, top)
    else => false
  }
}

// How far the first edge of a seam goes on after the second has ended.
pub spec fn overhang(ticket: Ticket, seam: Seam) -> Int {
  edge_length(ticket, seam.first) - seam.offset - edge_length(ticket, seam.second)
}

spec fn edge_length(ticket: Ticket, edge: Edge) -> Int {
  panel = ticket.panels.get(edge.panel) else return 0
  match edge.side {
    :top | :bottom => panel.width
    :left | :right => panel.height
  }
}

spec fn names_edge_of(word: [u8], ticket: Ticket, edge: Edge) -> Bool {
  ticket.panels.get(edge.panel) is some(panel) and word == panel.name + "." + edge.side.name
}

spec fn names_edge(word: [u8], edge: NamedEdge) -> Bool { word == edge.name + "." + edge.side.name }

spec fn spells(word: [u8], ticks: Int) -> Bool { ticks_in(word) == ticks and is_allowed(ticks) }
