import random
import ./complaints { complaints }
import ./model { side_names }
import ./parse
import ./samples { source }

// These take lines 6 to 8, so the seams start at line 9.
const panels = "panel long 50 x 10\npanel a 20 x 10\npanel b 20 x 10\n"

fn seam_complaints(seam_lines: Str) -> Text { complaints(source(panels + seam_lines)) }

fn only_seam(line: Str) -> Seam { parse.parse(source(panels + line)).seams[0] }

test "a seam joins two edges" {
  expect only_seam("seam a.right to b.left") == Seam {
    first: Edge { panel: 1, side: :right },
    second: Edge { panel: 2, side: :left },
    offset: 0,
    line: 9,
  }
}

test "unequal edges have to be aligned" {
  expect only_seam("seam long.top to a.bottom centered").offset == 1_500_000
  expect only_seam("seam a.bottom to long.top centered").offset == -1_500_000
  expect only_seam("seam long.top to a.bottom offset -2").offset == -200_000
  expect seam_complaints("seam long.top to a.bottom")
    == "9 6 7: these edges are 50 cm and 20 cm long, "
      + "so the seam needs 'centered' or 'offset NUMBER'"
}

test "centering is exact for the finest numbers that a ticket can write" {
  expect only_seam("panel c 20.0001 x 9\nseam c.top to a.bottom centered").offset == 5
}

test "the stitching lines have to meet" {
  expect seam_complaints("seam long.top to a.bottom offset {each("47.9", "-17.9")}") == "accepted"
  expect seam_complaints("seam long.top to a.bottom offset {each("48", "-18")}")
    == "9 6 7 5: at this offset, the two stitching lines don't meet"
}

test "a seam needs two real edges" {
  expect seam_complaints("seam a.top to c.top\nseam a.top to a.top")
    == "9: there's no panel named 'c'\n10: an edge can't be sewn to itself"
  expect seam_complaints("seam a.left to a.right") == "accepted"
}

test "only a panel that's sewn has to be larger than its margins" {
  expect seam_complaints("panel strip 20 x 2") == "accepted"
  expect seam_complaints("panel strip 20 x 2\nseam a.top to strip.bottom")
    == "10 9 5: 'strip' is too small to sew: its margins leave nothing between them"
}

test "an edge may be shared by seams that don't overlap" {
  first = "seam long.top to a.bottom offset 0\n"
  expect seam_complaints(first + "seam long.top to b.bottom offset 18") == "accepted"
  expect seam_complaints(first + "seam b.bottom to long.top offset -18") == "accepted"

  // With b upright, long is upside down, so this puts b at long's right end.
  expect seam_complaints(first + "seam b.top to long.top offset 0") == "accepted"
  (second, its_panels) = each(
    ("seam long.top to b.bottom offset 17.9", "6 8"),
    ("seam b.bottom to long.top offset -17.9", "8 6"),
    ("seam b.top to long.top offset -30", "8 6"),
  )

  expect seam_complaints(first + second)
    == "10 {its_panels} 5 9 7: these seams both sew the same part of long.top"
}

test "a seam that covers two others is blamed with each of them" {
  seams = """
    panel whole 50 x 10
    seam long.top to whole.bottom
    seam long.top to a.bottom offset 1
    seam long.top to b.bottom offset 29
    """

  expect seam_complaints(seams) == """
    11 6 7 5 10 9: these seams both sew the same part of long.top
    12 6 8 5 10 9: these seams both sew the same part of long.top
    """
}

// Lists the centimeters of a 12 cm side that are stitched to a 5 cm one, counting clockwise.
fn stitches_on_long(side: Int, other_side: Int, offset: Int, is_long_first: Bool) -> List<Int> {
  (first_side, first_length, second_length) = if is_long_first {
    (side, 12, 5)
  } else {
    (other_side, 5, 12)
  }

  var stitches = List<Int>()
  for from_start in 1..first_length - 1 {
    if not (1 <= from_start - offset < second_length - 1) { continue }

    // Sewn edges are walked in opposite directions.
    (on_first, on_second) = if first_side < 2 {
      (from_start, second_length - 1 - (from_start - offset))
    } else {
      (first_length - 1 - from_start, from_start - offset)
    }

    stitches.push(if is_long_first { on_first } else { on_second })
  }

  stitches
}

test "seams are refused just when they miss their edge, or two of them share a stitch" {
  var rng = random.new(1), accepted = 0, sewn_twice = 0
  for _ in 0..3000 {
    var body = "panel long 12 x 12\n", stitches = List<Int>(), all_meet = true
    side = rng.below(4)
    for index in 0..rng.between(1, 3) {
      (other_side, is_long_first) = (rng.below(4), rng.chance(0.5))
      offset = if is_long_first { rng.between(-3, 10) } else { rng.between(-10, 3) }
      (long, other) = ("long.{side_names[side]}", "p{index}.{side_names[other_side]}")
      edges = if is_long_first { "{long} to {other}" } else { "{other} to {long}" }
      body.add("panel p{index} 5 x 5\nseam {edges} offset {offset}\n")

      more = stitches_on_long(side, other_side, offset, is_long_first)
      all_meet = all_meet and not more.is_empty()
      stitches.extend(more)
    }

    is_shared = Set.of(stitches).size < stitches.size
    verdict = complaints(source(body))
    expect verdict.contains("both sew the same part") == is_shared
    expect verdict.contains("don't meet") != all_meet
    expect (verdict == "accepted") == (all_meet and not is_shared)
    accepted += Int(verdict == "accepted")
    sewn_twice += Int(is_shared)
  }

  expect accepted > 500 and sewn_twice > 500
}

// Four panels on lines 6 to 9, and three seams that crowd onto a few of their edges.
fn random_lines(edit rng: random.Rng) -> List<Text> {
  var body = ""
  for index in 0..4 {
    body.add("panel p{index} {rng.between(4, 12)} x {rng.between(4, 12)}\n")
  }

  for _ in 0..3 {
    edges = List.filled_by(2, _ => "p{rng.below(4)}.{side_names[rng.below(3)]}")
    alignment = ["", "centered", "offset {rng.between(-8, 8)}"][min(rng.below(6), 2)]
    body.add("seam {edges.join(" to ")} {alignment}\n")
  }

  source(body, margin: "{rng.below(3)}").lines().map(line => "{line}")
}

// If changing the other lines could mend it, then the typo might be in one of those.
test "a refusal of seams stands, whatever is written on the lines that it doesn't quote" {
  var rng = random.new(2), messages = List<Text>()
  for _ in 0..1000 {
    lines = random_lines(edit rng)
    _ = parse.parse(lines.join("\n")) catch refusal {
      for problem in refusal.problems {
        expect_enough_quoted(lines, problem, edit rng)
        messages.push(problem.message)
      }

      continue
    }
  }

  for reason in ["both sew", "don't meet", "too small", "needs 'centered'", "to itself"] {
    expect messages.count(message => message.contains(reason)) > 50
  }
}

// Copies the quoted lines into tickets with other sizes and margins, and with no other seams.
fn expect_enough_quoted(lines: [Text], problem: Problem, edit rng: random.Rng) {
  for _ in 0..5 {
    var other = random_lines(edit rng).map(line => if line.starts_with("seam") { "" } else { line })
    for line in problem.lines { other[line - 1] = lines[line - 1] }
    expect complaints(other.join("\n")) != "accepted"
  }
}
