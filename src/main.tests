// These tests run the real main on a simulated machine.
import server/scenarios { CommandResult, run_command, start_command, write_file }
import ./samples { edited, source }

const chair = """
  # Every kind of line is here.
  units cm
  roll width 137 length 500
  repeat along 32 across 34.25
  nap yes
  margin 1.5
  panel back 60 x 70 facing up
  panel seat 100 x 55 facing up
  panel border 90 x 12 facing down
  seam back.bottom to seat.top offset -20
  seam seat.bottom to border.bottom centered
  """

const chair_rows = """
  panel   facing  across (cm)      along (cm)
  border  down    0 to 90          0 to 12
  seat    up      29.25 to 129.25  12 to 67
  back    up      15 to 75         73 to 143

  Length used: 143 cm of 500 cm
  """

const legend = """
  Lay the roll face up, with its cut end at the top. Measure across from its left
  edge, and along from its cut end. A panel faces the way that its top points.
  """

fn on_pattern(body: Str, repeat: Str = "along 32 across 34.25") -> Text {
  source(body, roll: "width 137 length 500", repeat: repeat, margin: "1.5")
}

fn with_tool(scene: fn()) {
  scenarios.run(main, autostart: false, files: [("chair", chair)], scene)
}

// Runs the program on a ticket that's saved with this name, or for "-", on standard input.
fn expect_result(name: Str, ticket: Str, expected: CommandResult) {
  with_tool(() => {
    if name == "-" {
      expect run_command(name, input: ticket) == expected
    } else {
      write_file(name, ticket)
      expect run_command(name) == expected
    }
  })
}

fn expect_table(ticket: Str, rows: Str, name: Str = "-") {
  expect_result(name, ticket, CommandResult { stdout: "{legend}\n\n{rows}\n" })
}

fn expect_refusal(name: Str, ticket: Str, message: Str) {
  expect_result(name, ticket, CommandResult { exit_code: 1, stderr: "{message}\n" })
}

// ## The command line

test "a ticket is read from a file or from standard input" with scenarios {
  expect_table(chair, chair_rows, name: each("chair", "-"))
}

const readme_ticket: Str = embed "../examples/chair.ticket"

test "the example in README.md prints what it shows" with scenarios {
  rows = """
    panel  facing  across (cm)    along (cm)
    back   up      0 to 60        0 to 70
    seat   up      68.5 to 128.5  3 to 58

    Length used: 70 cm of 500 cm
    """

  expect_table(readme_ticket, rows, name: "chair.ticket")
}

test "a wrong command line or a missing file exits with 2" with scenarios {
  with_tool(() => {
    expect run_command("sofa")
      == CommandResult { exit_code: 2, stderr: "cutplan: \"sofa\": no such file or folder\n" }
    expect run_command("").exit_code == 2
    expect run_command("--help").stdout.contains("seam back.bottom to seat.top")
  })
}

test "a layout that can't be written exits with 3" with scenarios {
  with_tool(() => {
    process = start_command("chair")
    process.close_output()
    expect process.wait_for_exit(1m) == 3
  })
}

// ## Reading a ticket

test "a malformed ticket gets its lines quoted, and no layout" with scenarios {
  (name, shown) = each(("-", "<stdin>"), ("chair", "chair"))
  message = """
    {shown}:10: there's no panel named 'saet'
      10 | seam back.bottom to saet.top offset -20
    """

  expect_refusal(name, edited(chair, "seat.top", "saet.top"), message)
}

test "a ticket that's pasted with no-break and thin spaces is laid out" with scenarios {
  ticket = """
    units cm
    roll width\u{202f}137 length 500
    repeat along 32 across 34.25
    nap yes
    \u{a0}
    margin 1.5\u{a0}
    panel back\u{a0}60 x 70 facing up
    panel seat\u{a0} 60\u{2009}x\u{2009}55 facing up
    seam back.bottom to seat.top
    """

  rows = """
    panel  facing  across (cm)    along (cm)
    back   up      0 to 60        0 to 70
    seat   up      68.5 to 128.5  3 to 58

    Length used: 70 cm of 500 cm
    """

  expect_table(ticket, rows)
}

test "a ticket may have CR LF, comments, spare zeros and its lines in any order" with scenarios {
  ticket = """
    # A bench, on stripes that run across the roll.
    seam back.bottom to seat.top
    panel back 1370 x 700 facing up
    panel seat 1370 x 550. facing up # full width

    margin 12.50000
    nap yes
    repeat along 320 across none
    roll width 1370 length 3000
    units mm
    """

  rows = """
    panel  facing  across (mm)  along (mm)
    seat   up      0 to 1370    0 to 550
    back   up      0 to 1370    605 to 1305

    Length used: 1305 mm of 3000 mm
    """

  expect_table(edited("{ticket}\n", "\n", "\r\n"), rows)
}

test "the last of three motif lines heads the message" with scenarios {
  body = """
    motif along 1 across 1
    motif along 2 across 2
    motif along 3 across 3
    panel seat 60 x 55
    """

  message = """
    motifs:8: 'motif' is stated more than once
      6 | motif along 1 across 1
      7 | motif along 2 across 2
      8 | motif along 3 across 3
    """

  expect_refusal("motifs", on_pattern(body), message)
}

test "the second of three gap lines heads the message" with scenarios {
  message = """
    gaps:7: 'gap' is stated more than once
      6 | gap 1
      7 | gap 2
      8 | gap 3
    """

  expect_refusal("gaps", on_pattern("gap 1\ngap 2\ngap 3\npanel seat 60 x 55"), message)
}

test "a center for a panel that isn't there is quoted alone" with scenarios {
  body = "motif along 20 across 68.5\npanel back 60 x 70\ncenter bcak"
  message = """
    misspelled:8: there's no panel named 'bcak'
      8 | center bcak
    """

  expect_refusal("misspelled", on_pattern(body), message)
}

// ## Seams that can't be sewn or matched

test "seams that overlap are quoted with their panels and the margin" with scenarios {
  (margin, width) = each(("1.5", "61.5"), ("1", "51.5"))
  ticket = """
    units cm
    roll width 137 length 500
    repeat along 32 across 34.25
    nap yes
    margin {margin}
    panel back 100 x 60 facing up
    panel seat-l {width} x 55 facing up
    panel seat-r 51.5 x 55 facing up
    seam back.bottom to seat-l.top offset 0
    seam back.bottom to seat-r.top offset 48.5
    """

  message = """
    sofa:10: these seams both sew the same part of back.bottom
       5 | margin {margin}
       6 | panel back 100 x 60 facing up
       7 | panel seat-l {width} x 55 facing up
       8 | panel seat-r 51.5 x 55 facing up
       9 | seam back.bottom to seat-l.top offset 0
      10 | seam back.bottom to seat-r.top offset 48.5
    """

  expect_refusal("sofa", ticket, message)
}

test "stitching lines that don't meet are quoted with the margin" with scenarios {
  ticket = """
    units cm
    roll width 137 length 500
    repeat along 32 across 34.25
    nap yes
    margin 15
    panel back 60 x 70 facing up
    panel seat 60 x 55 facing up
    seam back.bottom to seat.top offset 30
    """

  message = """
    chair:8: at this offset, the two stitching lines don't meet
      5 | margin 15
      6 | panel back 60 x 70 facing up
      7 | panel seat 60 x 55 facing up
      8 | seam back.bottom to seat.top offset 30
    """

  expect_refusal("chair", ticket, message)
}

test "a contradiction gets its lines quoted, and no layout" with scenarios {
  message = """
    <stdin>:11: the pattern can't be matched: matching would turn a panel from the way that it has to face
       4 | repeat along 32 across 34.25
       8 | panel seat 100 x 55 facing up
       9 | panel border 90 x 12 facing up
      11 | seam seat.bottom to border.bottom centered
    """

  expect_refusal("-", edited(chair, "facing down", "facing up"), message)
}

const cushion = """
  units cm
  roll width 137 length 500
  repeat along none across 10
  nap yes
  margin 1.5
  panel front 60 x 13 facing up
  panel rest 122 x 13 facing up
  panel seat 60 x 35 facing up
  panel back 60 x 70 facing up
  seam front.right to rest.left
  seam rest.right to front.left
  seam seat.bottom to front.top
  seam back.bottom to seat.top
  """

test "a contradiction quotes only the seams that clash, and mending those is enough"
    with scenarios {
  message = """
    <stdin>:11: the pattern can't be matched: with 'front' facing up, this loop of seams ends up out of step by 4 cm across the roll
       3 | repeat along none across 10
       5 | margin 1.5
       6 | panel front 60 x 13 facing up
       7 | panel rest 122 x 13 facing up
      10 | seam front.right to rest.left
      11 | seam rest.right to front.left
    """

  rows = """
    panel  facing  across (cm)  along (cm)
    back   up      0 to 60      0 to 70
    seat   up      60 to 120    0 to 35
    front  up      60 to 120    35 to 48
    rest   up      7 to 133     70 to 83

    Length used: 83 cm of 500 cm
    """

  expect_refusal("-", cushion, message)
  expect_table(edited(cushion, "122", "126"), rows)
}

test "a contradiction is described in a facing that's narrow enough for the roll" with scenarios {
  body = "panel tube 152 x 30\nseam tube.right to tube.left"
  message = """
    tube:7: the pattern can't be matched: with 'tube' facing right, this loop of seams ends up out of step by 11 cm along the roll
      2 | roll width 137 length 500
      3 | repeat along 40 across 10
      5 | margin 1.5
      6 | panel tube 152 x 30
      7 | seam tube.right to tube.left
    """

  expect_refusal("tube", on_pattern(body, repeat: "along 40 across 10"), message)
}

// ## Panels that barely fit the roll, or don't

test "a roll may be just long enough, and no shorter" with scenarios {
  rows = """
    panel  facing  across (cm)  along (cm)
    a      up      0 to 50      0 to 50

    Length used: 50 cm of 50 cm
    """

  message = """
    <stdin>:6: 'a' needs 50 cm along the roll, which is only 49.9 cm long
      2 | roll width 50 length 49.9
      6 | panel a 50 x 50
    """

  expect_table(source("panel a 50 x 50", roll: "width 50 length 50"), rows)
  expect_refusal("-", source("panel a 50 x 50", roll: "width 50 length 49.9"), message)
}

test "a panel that's longer than the roll is quoted with the roll" with scenarios {
  ticket = """
    units cm
    roll width 137 length 500
    repeat along 32 across 34.25
    nap yes
    margin 1.5
    panel back 60 x 700 facing up
    panel seat 60 x 55 facing up
    seam back.bottom to seat.top
    """

  message = """
    typo:6: 'back' needs 700 cm along the roll, which is only 500 cm long
      2 | roll width 137 length 500
      6 | panel back 60 x 700 facing up
    """

  expect_refusal("typo", ticket, message)
}

test "a panel that's too long upright is turned to fit" with scenarios {
  rows = """
    panel  facing  across (cm)  along (cm)
    skirt  right   0 to 120     0 to 60

    Length used: 60 cm of 60 cm
    """

  expect_table(source("panel skirt 60 x 120", roll: "width 120 length 60"), rows)
}

// ## How much cloth a job takes

fn pair(roll_length: Str) -> Text {
  """
    units cm
    roll width 137 length {roll_length}
    repeat along 46 across 17
    nap yes
    margin 1
    panel a 67 x 71 facing up
    panel b 55 x 73 facing up
    seam a.right to b.left offset -3
    """
}

test "two panels lie side by side, though neither is in the roll's corner" with scenarios {
  rows = """
    panel  facing  across (cm)  along (cm)
    b      up      82 to 137    0 to 73
    a      up      0 to 67      3 to 74

    Length used: 74 cm of 100 cm
    """

  expect_table(pair(roll_length: "100"), rows)
}

test "a small job that's refused for length is told the least that would do" with scenarios {
  message = """
    <stdin>:2: the shortest layout that was found takes 74 cm, and the roll is only 73.9999 cm long
      2 | roll width 137 length 73.9999
    """

  expect_refusal("-", pair(roll_length: "73.9999"), message)
}

test "four sewn panels fit a roll with no length to spare" with scenarios {
  ticket = """
    units cm
    roll width 137 length 195
    repeat along 64 across 45.5
    nap yes
    margin 1.5
    panel back 51 x 70 facing up
    panel left 65 x 60 facing up
    panel right 65 x 60 facing up
    panel skirt 110 x 16 facing up
    seam back.left to left.right offset 10
    seam back.right to right.left offset 10
    seam back.bottom to skirt.top centered
    """

  rows = """
    panel  facing  across (cm)    along (cm)
    skirt  up      13.5 to 123.5  0 to 16
    back   up      43 to 94       61 to 131
    right  up      0 to 65        135 to 195
    left   up      72 to 137      135 to 195

    Length used: 195 cm of 195 cm
    """

  expect_table(ticket, rows)
}

test "five sewn panels take no more cloth than they need" with scenarios {
  ticket = """
    units cm
    roll width 137 length 300
    repeat along 46 across 35
    nap yes
    margin 1.5
    panel back 77 x 87 facing up
    panel left 68 x 42 facing up
    panel right 68 x 42 facing up
    panel seat 77 x 48 facing up
    panel border 77 x 19 facing up
    seam back.left to left.right offset 0
    seam back.right to right.left offset 0
    seam back.bottom to seat.top
    seam seat.bottom to border.top
    """

  rows = """
    panel   facing  across (cm)  along (cm)
    border  up      30 to 107    0 to 19
    seat    up      30 to 107    47 to 95
    left    up      0 to 68      101 to 143
    right   up      69 to 137    101 to 143
    back    up      30 to 107    147 to 234

    Length used: 234 cm of 300 cm
    """

  expect_table(ticket, rows)
}

fn five_on_stripes(roll_length: Str) -> Text {
  """
    units cm
    roll width 122 length {roll_length}
    repeat along 39 across none
    nap yes
    margin 2
    panel p0 58 x 50 facing up
    panel p1 56 x 54 facing up
    panel p2 16 x 10 facing up
    panel p3 54 x 60 facing up
    panel p4 14 x 68 facing up
    seam p0.top to p2.bottom offset 1
    seam p3.left to p0.right offset 4
    seam p4.right to p1.left offset 4
    """
}

test "a layout with no center begins at the cut end" with scenarios {
  rows = """
    panel  facing  across (cm)  along (cm)
    p3     up      58 to 112    0 to 60
    p0     up      0 to 58      4 to 54
    p4     up      0 to 14      56 to 124
    p1     up      30 to 86     60 to 114
    p2     up      14 to 30     76 to 86

    Length used: 124 cm of 125 cm
    """

  expect_table(five_on_stripes(roll_length: "125"), rows)
}

test "the length in a refusal counts no blank strip" with scenarios {
  message = """
    strip:2: the shortest layout that was found takes 124 cm, and the roll is only 123 cm long
       2 | roll width 122 length 123
    """

  expect_refusal("strip", five_on_stripes(roll_length: "123"), message)
}

// ## Turning panels

test "a chair is cut upright if turning it saves no cloth" with scenarios {
  ticket = """
    units cm
    roll width 137 length 500
    repeat along 64 across 68.5
    nap no
    margin 1.5
    panel back 48 x 80
    panel seat 48 x 50
    panel border 48 x 16
    seam back.bottom to seat.top
    seam seat.bottom to border.top
    """

  rows = """
    panel   facing  across (cm)    along (cm)
    border  up      0 to 48        0 to 16
    back    up      68.5 to 116.5  4 to 84
    seat    up      0 to 48        17 to 67

    Length used: 84 cm of 500 cm
    """

  expect_table(ticket, rows)
}

fn four_free_panels(roll_length: Str) -> Text {
  """
    units cm
    roll width 137 length {roll_length}
    repeat along 64 across 17
    nap no
    margin 1.5
    panel p0 72 x 42
    panel p1 70 x 16
    panel p2 48 x 34
    panel p3 60 x 14
    seam p1.left to p2.right centered
    seam p2.bottom to p3.top centered
    """
}

test "a job that fits the roll upright isn't refused for its length sideways" with scenarios {
  rows = """
    panel  facing  across (cm)  along (cm)
    p0     up      0 to 72      0 to 42
    p3     up      72 to 132    0 to 14
    p2     up      78 to 126    33 to 67
    p1     up      4 to 74      42 to 58

    Length used: 67 cm of 70 cm
    """

  expect_table(four_free_panels(roll_length: "70"), rows)
  message = """
    job:2: the shortest layout that was found takes 67 cm, and the roll is only 66 cm long
       2 | roll width 137 length 66
    """

  expect_refusal("job", four_free_panels(roll_length: "66"), message)
}

// With `facing up` on every panel, this takes 50 cm. README.md gives this limit.
test "a ticket that states a facing keeps a layout that turns nothing" with scenarios {
  body = """
    panel a 16 x 46
    panel b 12 x 50
    panel c 64 x 26
    panel d 12 x 20 facing up
    panel e 14 x 46
    seam a.left to c.right centered
    seam b.bottom to d.top centered
    seam c.top to e.bottom centered
    """

  rows = """
    panel  facing  across (cm)  along (cm)
    e      up      18 to 32     0 to 46
    b      up      0 to 12      2 to 52
    a      up      55 to 71     2 to 48
    c      up      73 to 137    12 to 38
    d      up      40 to 52     18 to 38

    Length used: 52 cm of 200 cm
    """

  expect_table(source(body, roll: "width 137 length 200", repeat: "along 32 across 40"), rows)
}

test "of the shortest layouts, the one that turns fewest panels is printed" with scenarios {
  body = """
    panel p0 32 x 28
    panel p1 70 x 62
    panel p2 64 x 14
    seam p0.top to p1.bottom centered
    seam p1.top to p2.top centered
    """

  rows = """
    panel  facing  across (cm)  along (cm)
    p0     up      0 to 32      0 to 28
    p1     up      66 to 136    4 to 66
    p2     down    1 to 65      56 to 70

    Length used: 70 cm of 200 cm
    """

  expect_table(source(body, roll: "width 137 length 200", repeat: "along 32 across 17"), rows)
}

// ## Placing the motif

test "a motif line changes nothing by itself" with scenarios {
  expect_table("{chair}\nmotif along 20 across 68.5", chair_rows)
}

test "a motif is put at the middle of a panel, and the cloth that's skipped is counted"
    with scenarios {
  ticket = """
    units cm
    roll width 100 length 500
    repeat along 64 across 68.5
    motif along 20 across 50
    nap yes
    margin 1.5
    panel back 60 x 70 facing up
    center back
    """

  rows = """
    panel  facing  across (cm)  along (cm)
    back   up      20 to 80     49 to 119

    Length used: 119 cm of 500 cm
    """

  expect_table(ticket, rows)
}

test "a seam carries the pattern on between two centers that agree" with scenarios {
  ticket = """
    units cm
    roll width 100 length 500
    repeat along 64 across 68.5
    motif along 158 across 50
    nap yes
    margin 1.5
    panel back 66 x 72 facing up
    panel seat 66 x 60 facing up
    seam back.bottom to seat.top
    center back top 28
    center seat sideways
    """

  rows = """
    panel  facing  across (cm)  along (cm)
    back   up      17 to 83     2 to 74
    seat   up      17 to 83     135 to 195

    Length used: 195 cm of 500 cm
    """

  expect_table(ticket, rows)
}

test "a center turns with its panel" with scenarios {
  ticket = """
    units cm
    roll width 120 length 500
    repeat along 45 across 60
    motif along 12 across 40
    nap yes
    margin 1.5
    panel arm 50 x 80 facing left
    center arm left 10 top 15
    """

  rows = """
    panel  facing  across (cm)  along (cm)
    arm    left    25 to 105    17 to 67

    Length used: 67 cm of 500 cm
    """

  expect_table(ticket, rows)
}

test "a stripe is centered" with scenarios {
  ticket = """
    units inches
    roll width 54 length 100
    repeat along none across 13.5
    motif along none across 0
    nap yes
    margin 0.5
    panel bench 49 x 20 facing up
    center bench
    """

  rows = """
    panel  facing  across (inches)  along (inches)
    bench  up      2.5 to 51.5      0 to 20

    Length used: 20 inches of 100 inches
    """

  expect_table(ticket, rows)
}

test "a panel with no facing is turned so that it can be centered" with scenarios {
  ticket = """
    units cm
    roll width 70 length 500
    repeat along 64 across 70
    motif along 32 across 45
    nap no
    margin 1.5
    panel stool 60 x 40
    center stool left 20 top 10
    """

  rows = """
    panel  facing  across (cm)  along (cm)
    stool  down    5 to 65      2 to 42

    Length used: 42 cm of 500 cm
    """

  expect_table(ticket, rows)
}

test "centers that disagree are quoted with their seam and the motif" with scenarios {
  ticket = """
    units cm
    roll width 137 length 500
    repeat along 32 across 34.25
    motif along 20 across 68.5
    nap yes
    margin 1.5
    panel back 60 x 70 facing up
    panel seat 60 x 55 facing up
    panel border 60 x 15 facing up
    center back
    seam back.bottom to seat.top
    center seat
    seam seat.bottom to border.top
    center border sideways
    """

  message = """
    clash:12: the motif can't be placed: with 'back' facing up, these centers are out of step by 4.5 cm along the roll
       3 | repeat along 32 across 34.25
       4 | motif along 20 across 68.5
       6 | margin 1.5
       7 | panel back 60 x 70 facing up
       8 | panel seat 60 x 55 facing up
      10 | center back
      11 | seam back.bottom to seat.top
      12 | center seat
    """

  expect_refusal("clash", ticket, message)
}

test "a center that pushes its panel off the roll is quoted with the roll" with scenarios {
  ticket = """
    units cm
    roll width 137 length 500
    repeat along 64 across 68.5
    motif along 20 across 34.25
    nap yes
    margin 1.5
    panel back 120 x 70 facing up
    center back sideways
    """

  message = """
    wide:8: the motif can't be placed: with 'back' facing up, the roll is too narrow, and centering pushes a panel off its side
      2 | roll width 137 length 500
      3 | repeat along 64 across 68.5
      4 | motif along 20 across 34.25
      7 | panel back 120 x 70 facing up
      8 | center back sideways
    """

  expect_refusal("wide", ticket, message)
}

test "a center is blamed in a facing in which the quoted seams match" with scenarios {
  body = """
    motif along 20 across 68.5
    panel bolster 35 x 130
    seam bolster.right to bolster.left
    center bolster top 10
    """

  message = """
    bolster:9: the motif can't be placed: with 'bolster' facing right, the roll is too narrow, and centering pushes a panel off its side
      2 | roll width 137 length 500
      3 | repeat along 32 across 68.5
      5 | margin 1.5
      6 | motif along 20 across 68.5
      7 | panel bolster 35 x 130
      8 | seam bolster.right to bolster.left
      9 | center bolster top 10
    """

  expect_refusal("bolster", on_pattern(body, repeat: "along 32 across 68.5"), message)
}

test "if centering only makes the layout too long, the roll is blamed" with scenarios {
  ticket = """
    units cm
    roll width 100 length 118
    repeat along 64 across 68.5
    motif along 20 across 50
    nap yes
    margin 1.5
    panel back 60 x 70 facing up
    center back
    """

  message = """
    short:2: the shortest layout that was found takes 119 cm, and the roll is only 118 cm long
      2 | roll width 100 length 118
    """

  expect_refusal("short", ticket, message)
}

// ## The gap

fn arms(roll: Str = "width 121 length 500", gap: Str = "1") -> Text {
  """
    units cm
    roll {roll}
    repeat none
    nap yes
    margin 1.5
    panel left-arm 60 x 40 facing up
    panel right-arm 60 x 40 facing up
    gap {gap}
    """
}

test "the gap is left between two panels, but not at the roll's sides" with scenarios {
  rows = """
    panel      facing  across (cm)  along (cm)
    left-arm   up      0 to 60      0 to 40
    right-arm  up      61 to 121    0 to 40

    Length used: 40 cm of 500 cm
    """

  expect_table(arms(), rows)
}

test "the gap is left along the roll, but not at its cut end or after the last panel"
    with scenarios {
  rows = """
    panel      facing  across (cm)  along (cm)
    left-arm   up      0 to 60      0 to 40
    right-arm  up      0 to 60      42.5 to 82.5

    Length used: 82.5 cm of 82.5 cm
    """

  expect_table(arms(roll: "width 60 length 82.5", gap: "2.5"), rows)
}

test "the gap is left both ways, in the ticket's unit" with scenarios {
  ticket = """
    units inches
    roll width 48.25 length 100
    repeat none
    nap yes
    margin 0.5
    panel a 24 x 20 facing up
    panel b 24 x 20 facing up
    panel c 24 x 20 facing up
    panel d 24 x 20 facing up
    gap 0.25
    """

  rows = """
    panel  facing  across (inches)  along (inches)
    a      up      0 to 24          0 to 20
    b      up      24.25 to 48.25   0 to 20
    c      up      0 to 24          20.25 to 40.25
    d      up      24.25 to 48.25   20.25 to 40.25

    Length used: 40.25 inches of 100 inches
    """

  expect_table(ticket, rows)
}

test "one panel may take the whole roll, however large the gap" with scenarios {
  rows = """
    panel  facing  across (cm)  along (cm)
    back   up      0 to 137     0 to 70

    Length used: 70 cm of 70 cm
    """

  body = "panel back 137 x 70 facing up\ngap {each(500, 1_000_000)}"
  expect_table(source(body, roll: "width 137 length 70", nap: "yes"), rows)
}

test "a gap of 0 changes nothing" with scenarios { expect_table("{chair}\ngap 0", chair_rows) }

test "with a gap of 0, panels touch" with scenarios {
  rows = """
    panel      facing  across (cm)  along (cm)
    left-arm   up      0 to 60      0 to 40
    right-arm  up      60 to 120    0 to 40

    Length used: 40 cm of 500 cm
    """

  expect_table(arms(roll: "width 120 length 500", gap: "0"), rows)
}

test "if the gap makes the layout too long, the roll is blamed" with scenarios {
  message = """
    narrow:2: the shortest layout that was found takes 81 cm, and the roll is only 80 cm long
      2 | roll width 120.9999 length 80
    """

  expect_refusal("narrow", arms(roll: "width 120.9999 length 80"), message)
}

test "a negative gap is refused" with scenarios {
  message = """
    negative:8: the gap can't be negative
      8 | gap -1
    """

  expect_refusal("negative", arms(gap: "-1"), message)
}

test "a second gap line is refused" with scenarios {
  message = """
    twice:9: 'gap' is stated more than once
      8 | gap 1
      9 | gap 1
    """

  expect_refusal("twice", "{arms()}\ngap 1", message)
}
