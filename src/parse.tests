import random
import unicode
import ./complaints { complaints }
import ./samples { edited, source }

test "lines may come in any order, and from any editor" {
  text = "\u{feff}panel a 3 x 4 facing down\r\n\r\nmargin 0.5\r\nnap yes\r\n"
    + "repeat along 2 across none\r\nroll width 54 length 90\r\nunits inches"

  expect parse(text)
    == Ticket.unsewn(
      unit: :inches,
      roll: Roll {
        width: 5_400_000,
        length: 9_000_000,
        repeat: Repeat { across: none, along: 200_000 },
      },
      motif: none,
      has_nap: true,
      margin: 50_000,
      gap: 0,
      panels: [Panel { name: "a", width: 300_000, height: 400_000, facing: :down, line: 1 }],
      lines: SettingLines { roll: 6, repeat: 5, margin: 3 },
    )
}

test "every malformed line is reported, and not reported again as missing" {
  expect complaints(source("panel a 0 x 1", nap: "maybe"))
    == "4: expected 'nap yes' or 'nap no'\n6: '0' has to be more than 0"
}

test "each setting is stated exactly once" {
  expect complaints(source("panel a 1 x 1\nnap yes")) == "7 4: 'nap' is stated more than once"
  expect complaints(edited(source("panel a 1 x 1"), "margin 1", ""))
    == ": the ticket has no 'margin' line: add 'margin NUMBER'"
  expect complaints("").lines().size == 6
}

test "a gap is stated at most once, and its second line is blamed first" {
  expect parse(source("gap 2.5\npanel a 1 x 1")).gap == 250_000
  expect complaints(source("gap 1\npanel a 1 x 1\ngap {each(0, 1, 2)}"))
    == "8 6: 'gap' is stated more than once"
  expect complaints(source("gap 1\ngap 2\ngap 3\npanel a 1 x 1"))
    == "7 8 6: 'gap' is stated more than once"
}

fn motif_complaints(motif: Str, repeat: Str) -> Text {
  complaints(source("motif {motif}\npanel a 1 x 1", repeat: repeat))
}

test "a motif is given once, and in just the directions that have a repeat" {
  forms = ["along 3 across 4", "along none across 4", "along 3 across none"]
  (motif, repeat) = (each(forms[..] + ["along none across none"]), each(forms))
  expect motif_complaints(motif, repeat)
    == if motif == repeat {
      "accepted"
    } else {
      "6 3: the motif needs 'none' just where the repeat has it"
    }

  expect motif_complaints(motif, each("none", "along none across none"))
    == "6 3: plain cloth has no motif"
  expect motif_complaints("{repeat}\nmotif {motif}", repeat)
    == "7 6: 'motif' is stated more than once"
}

test "a motif isn't blamed for a repeat that's missing" {
  text = edited(source("motif along 1 across 1\npanel a 1 x 1"), "repeat none", "")
  expect complaints(text).lines() is [only]
    and only.starts_with(": the ticket has no 'repeat' line")
}

test "a ticket needs a panel" {
  expect complaints(source("")).starts_with(": the ticket has no 'panel' line")
}

test "two panels can't share a name" {
  expect complaints(source("panel a 1 x 1\npanel b 1 x 1\npanel a 2 x 2"))
    == "8 6: there's already a panel named 'a'"
}

test "on napped fabric, every panel says which way it faces" {
  expect not parse(source("panel a 1 x 1", nap: "no")).has_nap
  expect complaints(source("panel a 1 x 1 facing up\npanel b 1 x 1", nap: "yes"))
    == "7 4: the fabric has nap, so 'b' needs a direction, such as 'facing up'"
}

const every_kind = """
  units cm
  roll width 137 length 500
  repeat along 32 across 34.25
  nap yes
  margin 1.5
  panel back 60 x 70 facing up
  panel seat 100 x 55 facing up
  seam back.bottom to seat.top offset -20
  seam seat.right to back.left centered
  motif along 20 across 68.5
  center back left 20 top 28
  center seat sideways
  gap 1
  """

// The dot is there to spoil a panel's name too.
test "whichever word is spoiled, its line is blamed, and no other" {
  expect complaints(every_kind) == "accepted"
  lines = every_kind.lines().map(line => line.words().list())
  for index, words in lines {
    for at in 0..words.size {
      var spoiled = copy lines
      spoiled[index][at] = "?."
      expect complaints(spoiled.map(line => line.join(" ")).join("\n")).lines() is [only]
        and only.starts_with("{index + 1}: ")
    }
  }
}

test "a seam isn't lost in the comment before it, when a lone carriage return parts them" {
  body = "panel a 9 x 9\npanel b 9 x 9 # the seat\rseam a.bottom to b.top\n"
  expect complaints(source(body))
    == "7: this comment runs on past an unusual line break: type the break again"
}

// These are all of the ways to end a line that Unicode knows. Only the first two are usual.
const line_ends = ["\n", "\r\n", "\r", "\u{b}", "\u{c}", "\u{85}", "\u{2028}", "\u{2029}"]

test "however its lines end, a ticket is either read whole or refused" {
  whole = parse(every_kind)
  var rng = random.new(1), accepted = 0
  for _ in 0..2000 {
    var text = "", is_usual = true
    for line in every_kind.lines() {
      end = rng.below(if rng.chance(0.1) { line_ends.size } else { 2 })
      comment = ["", "#", " # siège", " # one # two "][rng.below(4)]
      text.add("{line}{comment}{line_ends[end]}")
      is_usual = is_usual and end < 2
    }

    ticket = parse(text) catch refusal {
      expect not is_usual and refusal.problems.all(problem => not problem.lines.is_empty())
      continue
    }

    expect ticket == whole
    accepted += 1
  }

  expect 500 < accepted < 1500
}

fn unicode_spaces() -> List<Char> {
  var spaces = List<Char>()
  for code in 0..=0x10ffff {
    char = Char.of(u32(code)) else continue
    if unicode.category(char) is :space_separator { spaces.push(char) }
  }

  spaces
}

// Half of the tickets have a word spoiled, so that the complaints are compared too.
test "any of Unicode's spaces does just what an ordinary one would, wherever it's put" {
  spaces = unicode_spaces()
  var rng = random.new(2), accepted = 0
  for _ in 0..1000 {
    var typed = every_kind.replace("\n", [" \n ", "\n \n", " # a b\r \n"][rng.below(3)])
    if rng.chance(0.5) { typed.insert(rng.below(typed.size), " ") }

    var pasted = ""
    for char in typed.chars {
      pasted.push_char(
        if char == ' ' and rng.chance(0.5) { spaces[rng.below(spaces.size)] } else { char }
      )
    }

    expect complaints(pasted) == complaints(typed)
    if complaints(typed) != "accepted" { continue }
    expect parse(pasted) == parse(typed)
    accepted += 1
  }

  expect 500 < accepted < 900
}
