// The grammar of one line of a ticket.
import ./length { Distance, Length, Offset, Unit }
import ./ticket { Direction, Motif, Panel, Repeat, Side }
import ./wording { as_it_looks, states, words_in }

pub type Statement =
  | units(Unit)
  | roll(width: Length, length: Length)
  | repeat(Repeat)
  | motif(Motif)
  | nap(Bool)
  | margin(Distance)
  | panel(Panel)
  | seam(WrittenSeam)
  | center(WrittenCenter)
  | gap(Distance)

pub data NamedEdge { name: Text, side: Side }
pub type Alignment = end_to_end | centered | offset(Offset)
pub data WrittenSeam { first: NamedEdge, second: NamedEdge, alignment: Alignment, line: Int }

pub type Aim = point(left: Offset?, top: Offset?) | sideways
pub data WrittenCenter { name: Text, aim: Aim, line: Int }

pub data Malformed { message: Text }

pub table Keyword | form: Str {
  units           | "'units mm', 'units cm' or 'units inches'"
  roll            | "'roll width NUMBER length NUMBER'"
  repeat          | "'repeat none' or 'repeat along NUMBER across NUMBER', where a NUMBER may be 'none'"
  motif           | "'motif along NUMBER across NUMBER', where a NUMBER may be 'none'"
  nap             | "'nap yes' or 'nap no'"
  margin          | "'margin NUMBER'"
  panel           | "'panel NAME WIDTH x HEIGHT', and then perhaps 'facing DIRECTION'"
  seam            | "'seam NAME.SIDE to NAME.SIDE', and then perhaps 'centered' or 'offset NUMBER'"
  center          | "'center NAME sideways', or 'center NAME' and then perhaps 'left NUMBER' and 'top NUMBER'"
  gap             | "'gap NUMBER'"
}

// Returns none for a line that's blank or only a comment.
pub fn parse(bytes: [u8], line: Int) -> Statement? {
  claim if succeeds { (result is none) == (words_in(bytes).size == 0) }
  claim if succeeds and result is some(statement) { states(words_in(bytes), statement) }
  claim if succeeds and result is some(:motif(motif)) { motif.line == line }
  claim if succeeds and result is some(:panel(panel)) { panel.line == line }
  claim if succeeds and result is some(:seam(seam)) { seam.line == line }
  claim if succeeds and result is some(:center(center)) { center.line == line }

  plain = with_ordinary_spaces(bytes)
  (code, after_hash) = plain.cut('#')
  if after_hash is some(comment) and hides_a_line(comment) {
    fail Malformed {
      message: "this comment runs on past an unusual line break: type the break again",
    }
  }

  text = code.utf8() else fail Malformed { message: "this line isn't UTF-8 text" }
  words = text.words().list()
  first_word = try words.first()
  keyword = Keyword.from_name(first_word)
    else fail not_one_of(first_word, "a keyword", Keyword.all.map(each => each.name))

  match (keyword, words[1..]) {
    (:units, [name]) if Unit.from_name(name) is some(unit) => :units(unit)
    (:roll, ["width", width, "length", long]) => :roll(parse_length(width), parse_length(long))
    (:repeat, ["none"]) => :repeat(Repeat { across: none, along: none })
    (:repeat, ["along", along, "across", across]) => {
      :repeat(Repeat { along: parse_repeat(along), across: parse_repeat(across) })
    }
    (:motif, ["along", along, "across", across]) => {
      :motif(Motif { along: parse_position(along), across: parse_position(across), line })
    }
    (:nap, ["yes"]) => :nap(true)
    (:nap, ["no"]) => :nap(false)
    (:margin, [margin]) => :margin(parse_distance(keyword, margin))
    (:panel, [name, width, "x", height]) => :panel(parse_panel(name, width, height, none, line))
    (:panel, [name, width, "x", height, "facing", direction]) => {
      :panel(parse_panel(name, width, height, parse_direction(direction), line))
    }
    (:seam, [first, "to", second]) => :seam(parse_seam(first, second, :end_to_end, line))
    (:seam, [first, "to", second, "centered"]) => :seam(parse_seam(first, second, :centered, line))
    (:seam, [first, "to", second, "offset", offset]) => {
      :seam(parse_seam(first, second, :offset(parse_number(offset)), line))
    }
    (:center, [name, ..]) => :center(WrittenCenter { name, aim: parse_aim(words[2..]), line })
    (:gap, [gap]) => :gap(parse_distance(keyword, gap))
    else => fail not_in_form(keyword)
  }
}

// A comment needn't be UTF-8, so bytes that aren't are kept as they are.
fn with_ordinary_spaces(bytes: [u8]) -> List<u8> {
  claim result == as_it_looks(bytes)

  var plain = List<u8>(), at = 0
  while at < bytes.size {
    invariant 0 <= at <= bytes.size and plain + as_it_looks(bytes[at..]) == as_it_looks(bytes)

    if bytes.decode_char(at) is some((char, size)) and is_unusual_space(char) {
      plain.push(' ')
      at += size
    } else {
      plain.push(bytes[at])
      at += 1
    }
  }

  plain
}

// The rest of Unicode's category Zs. `Char.is_space` would take in line breaks too.
fn is_unusual_space(char: Char) -> Bool {
  char is '\u{a0}' | '\u{1680}' | '\u{2000}'..='\u{200a}' | '\u{202f}' | '\u{205f}' | '\u{3000}'
}

// An editor may start a new line at any of these, though a ticket's lines only end at a line feed.
const unusual_breaks: [Str; 6] = ["\r", "\u{b}", "\u{c}", "\u{85}", "\u{2028}", "\u{2029}"]

fn hides_a_line(comment: [u8]) -> Bool {
  unusual_breaks.any(line_break => comment.trim_end().contains(line_break))
}

fn not_in_form(keyword: Keyword) -> Malformed { Malformed { message: "expected {keyword.form}" } }

fn not_one_of(word: Str, kind: Str, choices: [Str]) -> Malformed {
  Malformed { message: "'{word}' isn't {kind}: expected one of {choices.join(", ")}" }
}

fn parse_number(word: Str) -> Offset {
  length.read(word) else fail Malformed {
    message: "'{word}' isn't a number such as 12 or 1.5, "
      + "with at most 4 decimal places and no larger than {length.max_units}",
  }
}

fn parse_length(word: Str) -> Length {
  Length.of(parse_number(word)) else fail Malformed { message: "'{word}' has to be more than 0" }
}

fn parse_repeat(word: Str) -> Length? {
  if word == "none" { none } else { parse_length(word) }
}

fn parse_position(word: Str) -> Offset? {
  if word == "none" { none } else { parse_number(word) }
}

fn parse_distance(keyword: Keyword, word: Str) -> Distance {
  Distance.of(parse_number(word))
    else fail Malformed { message: "the {keyword.name} can't be negative" }
}

fn parse_direction(word: Str) -> Direction {
  Direction.from_name(word)
    else fail not_one_of(word, "a direction", Direction.all.map(each => each.name))
}

fn parse_panel(name: Str, width: Str, height: Str, facing: Direction?, line: Int) -> Panel {
  if name.has('.') or name.char_list().any(char => char.is_unsafe_to_print()) {
    fail Malformed { message: "a panel's name can't contain a dot or a control character" }
  }

  Panel { name, width: parse_length(width), height: parse_length(height), facing, line }
}

fn parse_seam(first: Str, second: Str, alignment: Alignment, line: Int) -> WrittenSeam {
  WrittenSeam { first: parse_edge(first), second: parse_edge(second), alignment, line }
}

fn parse_edge(word: Str) -> NamedEdge {
  (name, some(side_name)) = word.cut('.')
    else fail Malformed { message: "'{word}' needs a side, as in '{word}.left'" }

  side = Side.from_name(side_name)
    else fail not_one_of(side_name, "a side", Side.all.map(each => each.name))

  NamedEdge { name, side }
}

fn parse_aim(words: [Str]) -> Aim {
  match words {
    [] => :point(none, none)
    ["left", left] => :point(parse_number(left), none)
    ["top", top] => :point(none, parse_number(top))
    ["left", left, "top", top] => :point(parse_number(left), parse_number(top))
    ["sideways"] => :sideways
    else => fail not_in_form(:center)
  }
}
