import ./complaints { summary }
import ./model { Job, Shape }
import ./parse
import ./samples { edited, source }

// The settings that can be blamed are the roll on line 2, the repeat on 3 and the margin on 5.
fn pattern_complaints(body: Str, repeat: Str = "along 25 across 10") -> Text {
  solver_complaints(source(body, repeat: repeat))
}

fn solver_complaints(text: Str) -> Text {
  _ = solve(parse.parse(text)) catch refusal {
    return summary(refusal.problems).replace("the pattern can't be matched: ", "")
  }

  "accepted"
}

test "a panel that's wider than the roll is refused, unless it may be turned to fit" {
  expect pattern_complaints("panel a 141 x 140\npanel b 140 x 150 facing up") == "accepted"
  expect pattern_complaints("panel a 141 x 9 facing up\npanel b 150 x 142") == """
    6 2: 'a' needs 141 cm across the roll, which is only 140 cm wide
    7 2: 'b' needs 142 cm across the roll, which is only 140 cm wide
    """
}

test "a panel that's too long is told the least length of the facings that are narrow enough" {
  body = "panel a 70 x 90\npanel b 130 x 50\npanel c 90 x 70 facing left"
  expect solver_complaints(source(body, roll: "width 120 length 60")) == """
    6 2: 'a' needs 70 cm along the roll, which is only 60 cm long
    7 2: 'b' needs 130 cm along the roll, which is only 60 cm long
    8 2: 'c' needs 90 cm along the roll, which is only 60 cm long
    """
}

test "a panel may be exactly as long as the roll, even if it has to be turned" {
  body = each("panel skirt 60 x 120", "panel skirt 120 x 60 facing up")
  expect solver_complaints(source(body, roll: "width 120 length 60")) == "accepted"
}

test "panels that are too long are reported with those that are too wide" {
  body = """
    panel back 600 x 70 facing up
    panel skirt 500.0001 x 20 facing left
    panel both 600 x 700 facing up
    """

  expect upholstery_complaints(body, "along 32 across 34.25", "yes") == """
    6 2: 'back' needs 600 cm across the roll, which is only 137 cm wide
    7 2: 'skirt' needs 500.0001 cm along the roll, which is only 500 cm long
    8 2: 'both' needs 600 cm across the roll, which is only 137 cm wide
    """
}

test "a panel that's too long is reported before a contradiction" {
  body = "panel tube 65 x 50 facing up\npanel skirt 20 x 600\nseam tube.right to tube.left"
  expect upholstery_complaints(body, "along 32 across 34.25", "no")
    == "7 2: 'skirt' needs 600 cm along the roll, which is only 500 cm long"
}

// Reads the 7 in "needs 7 cm".
fn stated_need(complaint: Str) -> Int {
  (_, some(rest)) = complaint.cut_text("needs ") else panic("nothing is needed: {complaint}")
  rest.cut(' ').0.to_int() else panic("bad number")
}

test "any panel that doesn't fit is told the least roll that the model can cut it from" {
  facing: Int? = each(none, 0, 1, 2, 3)
  shape = Shape { width: each(3..=7), height: each(3..=7), facing, line: 6 }
  job = Job { width: 5, across: none, along: none, shapes: [shape], joins: [] }
  for length in 3..=7 {
    complaint = solver_complaints(job.ticket_text(roll_length: "{length}"))
    if job.fits_within(length) {
      expect complaint == "accepted"
      continue
    }

    need = stated_need(complaint)
    if job.is_possible() {
      expect complaint == "6 2: 'p0' needs {need} cm along the roll, which is only {length} cm long"
      expect job.fits_within(need) and not job.fits_within(need - 1)
    } else {
      expect complaint == "6 2: 'p0' needs {need} cm across the roll, which is only 5 cm wide"
      expect Job { ..job, width: need }.is_possible()
      expect not Job { ..job, width: need - 1 }.is_possible()
    }
  }
}

test "a loop that misses the repeat is blamed, and the seams that hang from it aren't" {
  body = """
    panel a 22 x 30
    panel b 23 x 30
    panel c 22 x 30
    seam a.right to b.left
    seam a.top to c.bottom
    seam b.right to a.left
    """

  expect pattern_complaints(body)
    == "11 9 6 7 5 3: with 'a' facing up, "
      + "this loop of seams ends up out of step by 1 cm across the roll"
  expect pattern_complaints(body, repeat: "none") == "accepted"
}

test "a loop that only matches when it's turned is refused only if it can't be turned" {
  expect pattern_complaints("panel a 52 x 9\nseam a.right to a.left", "along 25 across 8")
    == "accepted"
  expect pattern_complaints(
    "panel a 52 x 9 facing down\nseam a.right to a.left",
    "along 25 across 8",
  )
    == "7 6 5 3: with 'a' facing down, this loop of seams ends up out of step by 2 cm across the roll"
}

test "facings that clash are blamed with the seams between them" {
  body = """
    panel a 9 x 9 facing up
    panel b 9 x 9
    panel c 9 x 9 facing up
    seam a.right to b.left
    seam b.top to c.top
    """

  expect pattern_complaints(body)
    == "10 9 6 8 3: matching would turn a panel from the way that it has to face"
}

test "three sides of a box can't all match, and each separate conflict is reported" {
  body = """
    panel lid 9 x 9
    panel front 9 x 9
    panel side 9 x 9
    seam lid.bottom to front.top
    seam lid.right to side.top
    seam front.right to side.left
    panel cone 9 x 9
    seam cone.top to cone.left
    """

  expect pattern_complaints(body) == """
    11 10 9 3: these seams need a panel to face two ways at once
    13 3: these seams need a panel to face two ways at once
    """
}

test "a match that doesn't fit the roll's width blames the roll too" {
  expect pattern_complaints("panel a 140 x 9 facing up\npanel b 140 x 9\nseam a.right to b.left")
    == "8 6 7 5 2 3: with 'a' facing up, matching pushes a panel off the side of the roll"
}

// Like `pattern_complaints`, but for a roll that's 137 cm wide, and a margin of 1.5 cm.
fn upholstery_complaints(body: Str, repeat: Str, nap: Str) -> Text {
  text = source(body, roll: "width 137 length 500", repeat: repeat, nap: nap, margin: "1.5")
  solver_complaints(text)
}

test "a tube that's out of step is blamed without the flap that faces the same way" {
  body = """
    panel tube 65 x 50 facing up
    panel flap 65 x 20 facing up
    seam tube.right to tube.left
    seam tube.bottom to flap.top
    """

  expect upholstery_complaints(body, "along none across 10", "yes")
    == "8 6 5 3: with 'tube' facing up, "
      + "this loop of seams ends up out of step by 2 cm across the roll"
}

test "a pair that's too wide is blamed without the skirt that faces the same way" {
  body = """
    panel left 130 x 50 facing up
    panel right 130 x 50 facing up
    panel skirt 130 x 20 facing up
    seam left.right to right.left
    seam right.bottom to skirt.top
    """

  expect upholstery_complaints(body, "along 32 across 68.5", "yes")
    == "9 6 7 5 2 3: with 'left' facing up, matching pushes a panel off the side of the roll"
}

test "one seam of a corner is enough to blame if its panels can't be turned" {
  body = """
    panel lid 63 x 63 facing up
    panel front 63 x 13 facing up
    panel side 63 x 13 facing up
    seam lid.right to side.top
    seam lid.bottom to front.top
    seam front.right to side.left
    """

  expect upholstery_complaints(body, "along 32 across 34.25", "yes")
    == "9 6 8 3: matching would turn a panel from the way that it has to face"
  expect upholstery_complaints(edited(body, " facing up", ""), "along 32 across 34.25", "no")
    == "11 10 9 3: these seams need a panel to face two ways at once"
}

test "a chain is blamed only as far as the facings that clash" {
  body = """
    panel a 40 x 40 facing up
    panel b 40 x 40
    panel c 40 x 40 facing down
    panel d 40 x 40
    seam a.right to b.left
    seam b.right to c.left
    seam c.right to d.left
    """

  expect upholstery_complaints(body, "along none across 10", "no")
    == "11 10 6 8 3: matching would turn a panel from the way that it has to face"
}

test "a reason never supposes a facing that another panel rules out" {
  body = """
    panel a 20 x 9
    panel b 21 x 9 facing right
    seam a.right to b.left
    seam b.right to a.left
    """

  expect pattern_complaints(body, "along 25 across 8")
    == "9 8 6 7 5 3: with 'a' facing right, "
      + "this loop of seams ends up out of step by 12 cm along the roll"
}

test "a seam is blamed if it's what stops a loop from being turned to match" {
  body = """
    panel tube 52 x 9
    panel flap 52 x 9 facing up
    seam tube.right to tube.left
    seam tube.bottom to flap.top
    """

  expect pattern_complaints(body, "along 25 across 8")
    == "9 8 6 7 5 3: with 'tube' facing up, "
      + "this loop of seams ends up out of step by 2 cm across the roll"
}

test "matching isn't blamed for a facing that's too wide by itself, if there's another" {
  expect pattern_complaints("panel a 152 x 9\nseam a.right to a.left", "along 40 across 10")
    == "7 6 5 2 3: with 'a' facing right, "
      + "this loop of seams ends up out of step by 10 cm along the roll"
}

test "a loop isn't measured in a facing that the roll is too narrow for" {
  expect pattern_complaints("panel a 152 x 9\nseam a.right to a.left", "along 40 across 7")
    == "7 6 5 2 3: with 'a' facing right, "
      + "this loop of seams ends up out of step by 10 cm along the roll"
}

test "matching isn't blamed for a facing that makes a later panel too wide by itself" {
  body = "panel a 12 x 9\npanel b 152 x 9\nseam a.right to b.left\nseam b.right to a.left"
  expect pattern_complaints(body, "along 50 across 10")
    == "9 8 6 7 5 2 3: with 'a' facing right, "
      + "this loop of seams ends up out of step by 10 cm along the roll"
}

// The motif is on line 6, so `body` starts at line 7.
fn motif_complaints(
  body: Str,
  repeat: Str = "along 32 across 34.25",
  motif: Str = "along 20 across 68.5",
) -> Text {
  upholstery_complaints("motif {motif}\n{body}", repeat, "no")
    .replace("the motif can't be placed: ", "motif: ")
}

test "centers that disagree are blamed with the seams between them, and no others" {
  body = """
    panel back 60 x 70 facing up
    panel seat 60 x 55 facing up
    panel border 60 x 15 facing up
    center back
    seam back.bottom to seat.top
    center seat
    seam seat.bottom to border.top
    center border sideways
    """

  expect motif_complaints(body)
    == "12 11 10 7 8 5 3 6: motif: with 'back' facing up, "
      + "these centers are out of step by 4.5 cm along the roll"
  expect motif_complaints(edited(body, "center seat", "center seat top 0")) == "accepted"
}

test "a center that pushes its own panel off the roll is blamed alone" {
  body = """
    panel back 120 x 70 facing up
    panel seat 60 x 55 facing up
    center back sideways
    center seat sideways
    seam seat.top to back.bottom centered
    """

  expect motif_complaints(body, "along 64 across 68.5", "along 20 across 34.25")
    == "9 7 2 3 6: motif: with 'back' facing up, "
      + "the roll is too narrow, and centering pushes a panel off its side"
}

test "a center that pushes another panel off the roll is blamed with their seam" {
  body = "panel a 60 x 9 facing up\npanel b 130 x 9\ncenter a\nseam a.bottom to b.top offset 0"
  expect motif_complaints(body, "along 64 across 68.5")
    == "10 9 7 8 5 2 3 6: motif: with 'a' facing up, "
      + "the roll is too narrow, and centering pushes a panel off its side"
}

test "a center isn't blamed for seams that clash without it" {
  body = "panel a 65 x 50 facing up\nseam a.right to a.left\ncenter a"
  expect motif_complaints(body)
    == "8 7 5 3: with 'a' facing up, this loop of seams ends up out of step by 6.5 cm across the roll"
}

test "a center's reason supposes a facing in which the seams match" {
  body = "panel a 35 x 130\nseam a.right to a.left\ncenter a top 10"
  expect motif_complaints(body, "along 32 across 68.5")
    == "9 8 7 5 2 3 6: motif: with 'a' facing right, "
      + "the roll is too narrow, and centering pushes a panel off its side"
}

test "on stripes, a center that fixes nothing is simply met" {
  body = "panel a 137 x 137 facing left\ncenter a sideways"
  expect motif_complaints(body, "along none across 10", "along none across 0") == "accepted"
  expect motif_complaints(edited(body, "left", "up"), "along none across 10", "along none across 0")
    .starts_with("8 7 2 3 6: motif: ")
}

test "a panel that doesn't fit by itself is reported first, without its center" {
  expect motif_complaints("panel a 137 x 9 facing up\ncenter a left 1\npanel b 9 x 501\ncenter b")
    == "9 2: 'b' needs 501 cm along the roll, which is only 500 cm long"
}
