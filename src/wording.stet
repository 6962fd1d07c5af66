// What the words of a ticket mean, as README.md gives it. Only claims use these definitions, and
// they share no logic with the parser that they judge.
import ./length { Unit, is_allowed }
import ./numerals { ticks_in }
import ./statement { NamedEdge, Statement, WrittenSeam }
import ./ticket { Panel, Repeat }

pub spec fn words_in(line: [u8]) -> [[u8]] { line.cut('#').0.word_list() }

pub spec fn states(words: [[u8]], statement: Statement) -> Bool {
  match statement {
    :units(unit) => states_unit(words, unit)
    :roll(width, length) => states_roll(words, width, length)
    :repeat(repeat) => states_repeat(words, repeat)
    :nap(has_nap) => states_nap(words, has_nap)
    :margin(margin) => states_margin(words, margin)
    :panel(panel) => states_panel(words, panel)
    :seam(seam) => states_seam(words, seam)
  }
}

pub spec fn states_unit(words: [[u8]], unit: Unit) -> Bool {
  words is ["units", name] and name == unit.name
}

pub spec fn states_roll(words: [[u8]], width: Int, length: Int) -> Bool {
  words is ["roll", "width", wide, "length", long] and spells(wide, width) and spells(long, length)
}

pub spec fn states_repeat(words: [[u8]], repeat: Repeat) -> Bool {
  match words {
    ["repeat", "none"] => repeat.along is none and repeat.across is none
    ["repeat", "along", along, "across", across] => {
      (if repeat.along is some(ticks) { spells(along, ticks) } else { along == "none" })
        and (if repeat.across is some(ticks) { spells(across, ticks) } else { across == "none" })
    }
    else => false
  }
}

pub spec fn states_nap(words: [[u8]], has_nap: Bool) -> Bool {
  if has_nap { words is ["nap", "yes"] } else { words is ["nap", "no"] }
}

pub spec fn states_margin(words: [[u8]], margin: Int) -> Bool {
  words is ["margin", word] and spells(word, margin)
}

pub spec fn states_panel(words: [[u8]], panel: Panel) -> Bool {
  words is ["panel", name, width, "x", height, ..]
    and name == panel.name
    and spells(width, panel.width)
    and spells(height, panel.height)
    and match panel.facing {
      some(facing) => words is [_, _, _, _, _, "facing", direction] and direction == facing.name
      none => words.size == 5
    }
}

pub spec fn states_seam(words: [[u8]], seam: WrittenSeam) -> Bool {
  words is ["seam", first, "to", second, ..]
    and names_edge(first, seam.first)
    and names_edge(second, seam.second)
    and match seam.alignment {
      :end_to_end => words.size == 4
      :centered => words is [_, _, _, _, "centered"]
      :offset(ticks) => words is [_, _, _, _, "offset", word] and spells(word, ticks)
    }
}

spec fn names_edge(word: [u8], edge: NamedEdge) -> Bool { word == edge.name + "." + edge.side.name }

spec fn spells(word: [u8], ticks: Int) -> Bool { ticks_in(word) == ticks and is_allowed(ticks) }
