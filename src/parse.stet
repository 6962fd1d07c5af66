// Reads a whole ticket, whose lines may come in any order.
import ./centers
import ./problem { Problem, Refusal, refuse_if_any }
import ./length { Distance, Length, Unit }
import ./seams
import ./statement { Keyword, WrittenCenter, WrittenSeam }
import ./ticket { Motif, Panel, Repeat, Roll, SettingLines, Ticket }
import ./wording {
  has_distinct_names, is_read_from, lines_in, states_center, states_gap, states_margin,
  states_motif, states_nap, states_panel, states_repeat, states_roll, states_seam, states_unit,
  words_on,
}

part proofs/parse

// A setting, and the line that states it.
data Stated<T> { value: T, line: Int }

// Every statement of a ticket, before they've been checked against each other.
type Draft {
  units: List<Stated<Unit>> = [],
  rolls: List<Stated<(Length, Length)>> = [],
  repeats: List<Stated<Repeat>> = [],
  motifs: List<Motif> = [],
  naps: List<Stated<Bool>> = [],
  margins: List<Stated<Distance>> = [],
  gaps: List<Stated<Distance>> = [],
  panels: List<Panel> = [],
  seams: List<WrittenSeam> = [],
  centers: List<WrittenCenter> = [],
}

// Each stage reports all of its problems. A later stage waits for the earlier ones to pass, or a
// mistyped line would also be reported as missing.
pub fn parse(source: [u8]) -> Ticket {
  claim if succeeds { is_read_from(result, source) }

  draft = read_statements(source)
  refuse_if_any(draft.setting_problems())
  refuse_if_any(draft.panel_problems())

  (width, length) = draft.rolls[0].value
  unsewn = Ticket.unsewn(
    unit: draft.units[0].value,
    roll: Roll { width, length, repeat: draft.repeats[0].value },
    motif: draft.motifs.first(),
    has_nap: draft.naps[0].value,
    margin: draft.margins[0].value,
    gap: draft.gaps.first()?.value else 0,
    panels: draft.panels,
    lines: SettingLines {
      roll: draft.rolls[0].line,
      repeat: draft.repeats[0].line,
      margin: draft.margins[0].line,
    },
  )

  sewn = unsewn.with_seams(seams.resolve(unsewn, draft.seams))
  sewn.with_centers(centers.resolve(sewn, draft.centers))
}

fn read_statements(source: [u8]) -> Draft {
  claim if succeeds { result.is_stated_in(lines_in(source)) }
  claim if succeeds { result.is_in_order_up_to(lines_in(source).size) }
  claim if succeeds {
    every line in 1..=lines_in(source).size {
      words_on(lines_in(source), line).size == 0 or result.has_line(line)
    }
  }

  var draft = Draft {}, problems = List<Problem>()
  without_byte_order_mark = source.strip_prefix("\u{feff}") else source
  for index, bytes in without_byte_order_mark.split('\n').list() {
    invariant draft.is_in_order_up_to(index)
    invariant if problems.is_empty() {
      every done in 1..=index {
        words_on(lines_in(source), done).size == 0 or draft.has_line(done)
      }
    }

    line = index + 1
    parsed = statement.parse(bytes, line) catch malformed {
      problems.push(Problem { message: malformed.message, lines: [line] })
      continue
    }

    match parsed else continue {
      :units(value) => draft.units.push(Stated { value, line })
      :roll(width, length) => draft.rolls.push(Stated { value: (width, length), line })
      :repeat(value) => draft.repeats.push(Stated { value, line })
      :motif(motif) => draft.motifs.push(motif)
      :nap(value) => draft.naps.push(Stated { value, line })
      :margin(value) => draft.margins.push(Stated { value, line })
      :gap(value) => draft.gaps.push(Stated { value, line })
      :panel(panel) => draft.panels.push(panel)
      :seam(seam) => draft.seams.push(seam)
      :center(center) => draft.centers.push(center)
    }
  }

  refuse_if_any(problems)
  draft
}

fn Draft.setting_problems(self) -> List<Problem> {
  claim if result.is_empty() {
    @units.size == 1
      and @rolls.size == 1
      and @repeats.size == 1
      and @motifs.size <= 1
      and (every motif in @motifs { motif.suits(@repeats[0].value) })
      and @naps.size == 1
      and @margins.size == 1
      and @gaps.size <= 1
      and @panels.size > 0
  }

  problems = [
    count_problem(:units, @units.map(each => each.line)),
    count_problem(:roll, @rolls.map(each => each.line)),
    count_problem(:repeat, @repeats.map(each => each.line)),
    count_problem(:motif, @motifs.map(each => each.line)),
    count_problem(:nap, @naps.map(each => each.line)),
    count_problem(:margin, @margins.map(each => each.line)),
    count_problem(:gap, @gaps.map(each => each.line)),
    @unsuited_motif(),
    if @panels.is_empty() { missing(:panel) } else { none },
  ]

  problems.filter_map(problem => problem)
}

// Refuses a setting that's missing or repeated. `lines` are the ones that state it, in order.
fn count_problem(keyword: Keyword, lines: [Int]) -> Problem? {
  // Few are optional, since a forgotten nap or repeat would ruin the cloth with no warning.
  is_optional = keyword is :motif | :gap
  if lines.is_empty() and not is_optional { return missing(keyword) }
  if lines.size <= 1 { return none }

  // The last line heads the message, except that for a gap, the second does.
  head = if keyword is :gap { lines[1] } else { lines[lines.size - 1] }
  others = lines.reversed().filter(line => line != head)
  Problem { message: "'{keyword.name}' is stated more than once", lines: [head] + others }
}

fn missing(keyword: Keyword) -> Problem {
  Problem { message: "the ticket has no '{keyword.name}' line: add {keyword.form}", lines: [] }
}

// The motif is only compared with the repeat once there's no doubt about either.
fn Draft.unsuited_motif(self) -> Problem? {
  [motif] = @motifs else return none
  [repeat] = @repeats else return none
  message = if repeat.value.is_plain() {
    "plain cloth has no motif"
  } else if (motif.across is none) != (repeat.value.across is none)
      or (motif.along is none) != (repeat.value.along is none) {
    "the motif needs 'none' just where the repeat has it"
  } else {
    return none
  }

  Problem { message, lines: [motif.line, repeat.line] }
}

fn Draft.panel_problems(self) -> List<Problem> {
  proved require every i, panel in @panels {
    every j in 0..i { @panels[j].line < panel.line }
  }

  claim if result.is_empty() { has_distinct_names(@panels) }
  claim if result.is_empty() and @naps[0].value {
    every panel in @panels { panel.facing is not none }
  }

  nap = @naps[0]
  var problems = List<Problem>(), first_lines = Map<Text, Int>()
  for done, panel in @panels {
    invariant every _, line in first_lines {
      every later in done..@panels.size { line < @panels[later].line }
    }

    invariant every earlier in 0..done { first_lines.has(@panels[earlier].name) }

    first_line = first_lines.get_or_insert(panel.name, panel.line)
    if first_line != panel.line {
      message = "there's already a panel named '{panel.name}'"
      problems.push(Problem { message, lines: [panel.line, first_line] })
    }

    if nap.value and panel.facing is none {
      message = "the fabric has nap, so '{panel.name}' needs a direction, such as 'facing up'"
      problems.push(Problem { message, lines: [panel.line, nap.line] })
    }
  }

  problems
}
