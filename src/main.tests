// These tests run the real main on a simulated machine.
import server/scenarios { CommandResult, run_command, start_command, write_file }
import ./samples { source }

const chair = """
  # Every kind of line is here.
  units cm
  roll width 137 length 500
  repeat along 32 across 34.25
  nap yes
  margin 1.5
  panel back 60 x 70 facing up
  panel seat 100 x 55 facing up
  panel border 90 x 12 facing down
  seam back.bottom to seat.top offset -20
  seam seat.bottom to border.bottom centered
  """

const chair_layout = """
  Lay the roll face up, with its cut end at the top. Measure across from its left
  edge, and along from its cut end. A panel faces the way that its top points.

  panel   facing  across (cm)      along (cm)
  border  down    0 to 90          0 to 12
  seat    up      29.25 to 129.25  12 to 67
  back    up      15 to 75         73 to 143

  Length used: 143 cm of 500 cm

  """

fn with_tool(scene: fn()) {
  scenarios.run(main, autostart: false, files: [("chair", chair)], scene)
}

test "a ticket is read from a file or from standard input" with scenarios {
  with_tool(() => {
    expect run_command("chair") == CommandResult { stdout: chair_layout }
    expect run_command("-", input: chair) == CommandResult { stdout: chair_layout }
  })
}

test "a malformed ticket gets its lines quoted, and no layout" with scenarios {
  stderr = """
    <stdin>:10: there's no panel named 'saet'
      10 | seam back.bottom to saet.top offset -20

    """

  with_tool(() => {
    misspelled = chair.replace("seat.top", "saet.top")
    expect run_command("-", input: misspelled) == CommandResult { exit_code: 1, stderr }

    write_file("chair", misspelled)
    expect run_command("chair")
      == CommandResult { exit_code: 1, stderr: stderr.replace("<stdin>", "chair") }
  })
}

test "a contradiction gets its lines quoted, and no layout" with scenarios {
  stderr = """
    <stdin>:11: the pattern can't be matched: matching would turn a panel from the way that it has to face
       4 | repeat along 32 across 34.25
       8 | panel seat 100 x 55 facing up
       9 | panel border 90 x 12 facing up
      11 | seam seat.bottom to border.bottom centered

    """

  with_tool(() => {
    expect run_command("-", input: chair.replace("facing down", "facing up"))
      == CommandResult { exit_code: 1, stderr }
  })
}

const cushion = """
  units cm
  roll width 137 length 500
  repeat along none across 10
  nap yes
  margin 1.5
  panel front 60 x 13 facing up
  panel rest 122 x 13 facing up
  panel seat 60 x 35 facing up
  panel back 60 x 70 facing up
  seam front.right to rest.left
  seam rest.right to front.left
  seam seat.bottom to front.top
  seam back.bottom to seat.top
  """

test "a contradiction quotes only the seams that clash, and mending those is enough"
    with scenarios {
  stderr = """
    <stdin>:11: the pattern can't be matched: with 'front' facing up, this loop of seams ends up out of step by 4 cm across the roll
       3 | repeat along none across 10
       5 | margin 1.5
       6 | panel front 60 x 13 facing up
       7 | panel rest 122 x 13 facing up
      10 | seam front.right to rest.left
      11 | seam rest.right to front.left

    """

  stdout = """
    Lay the roll face up, with its cut end at the top. Measure across from its left
    edge, and along from its cut end. A panel faces the way that its top points.

    panel  facing  across (cm)  along (cm)
    back   up      0 to 60      0 to 70
    seat   up      60 to 120    0 to 35
    front  up      60 to 120    35 to 48
    rest   up      7 to 133     70 to 83

    Length used: 83 cm of 500 cm

    """

  with_tool(() => {
    expect run_command("-", input: cushion) == CommandResult { exit_code: 1, stderr }
    expect run_command("-", input: cushion.replace("122", "126")) == CommandResult { stdout }
  })
}

test "a roll may be just long enough, and no shorter" with scenarios {
  stderr = """
    <stdin>:2: the shortest layout that was found takes 50 cm, and the roll is only 49.9 cm long
      2 | roll width 50 length 49.9

    """

  with_tool(() => {
    expect run_command("-", input: source("panel a 50 x 50", roll: "width 50 length 50")).stdout
      .ends_with("Length used: 50 cm of 50 cm\n")
    expect run_command("-", input: source("panel a 50 x 50", roll: "width 50 length 49.9"))
      == CommandResult { exit_code: 1, stderr }
  })
}

test "a wrong command line or a missing file exits with 2" with scenarios {
  with_tool(() => {
    expect run_command("sofa")
      == CommandResult { exit_code: 2, stderr: "cutplan: \"sofa\": no such file or folder\n" }
    expect run_command("").exit_code == 2
    expect run_command("--help").stdout.contains("seam back.bottom to seat.top")
  })
}

test "a layout that can't be written exits with 3" with scenarios {
  with_tool(() => {
    process = start_command("chair")
    process.close_output()
    expect process.wait_for_exit(1m) == 3
  })
}
