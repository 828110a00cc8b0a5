// Tests the sheet and the exit codes, by running the real main on a simulated machine. Each option,
// and each kind of mistake in a chart, has a file of such tests in src/command/.
import server/scenarios { CommandResult, run_command, start_command }
import ./command/charts { band }
import ./command/tool { check_refused, with_tool }
import ./instructions

test "prints the sheet of a file or of standard input" with scenarios {
  sheet = """
    8 beads in 4 columns and 4 rows

    Color   Panel  Partner  Both
    B           2        2     4
    G           2        2     4
    R ruby      4        4     8
    Total       8        8    16

    {instructions.key}
    PANEL
    =====

          1 2 3 4
      1   R   B
      2     G   R
      3   R   B
      4     G   R

    Part 1: the start, rows 1 to 4, worked downward
      Rows 1+2  <--  String from column 4: R B G R
      Row 3     -->  Turn.
                     Stitch from column 1: R B
      Row 4     <--  Turn.
                     Stitch from column 4: R G
                     Fasten off.

    MIRRORED PARTNER
    ================

          1 2 3 4
      1     B   R
      2   R   G
      3     B   R
      4   R   G

    Part 1: the start, rows 1 to 4, worked downward
      Rows 1+2  -->  String from column 1: R B G R
      Row 3     <--  Turn.
                     Stitch from column 4: R B
      Row 4     -->  Turn.
                     Stitch from column 1: R G
                     Fasten off.

    """
  with_tool(() => {
    expect run_command("band") == CommandResult { stdout: sheet }
    expect run_command("", input: band) == CommandResult { stdout: sheet }
    expect run_command("-", input: band) == CommandResult { stdout: sheet }
  })
}

test "an unsupported bead is reported, still picked up, and makes the exit code 1" with scenarios {
  with_tool(() => {
    result = run_command("", input: "R   S\n G")
    expect result.exit_code == 1
    expect result.stderr
      == "beadorder: 1 piece is not joined to the panel. See UNSUPPORTED on the sheet\n"
    expect result.stdout.contains("separate piece.\n  S at row 1, column 5\n")
    expect result.stdout.contains("separate piece.\n  S at row 1, column 1\n")  // The partner's.
    expect result.stdout.contains("""
      Part 2: an UNSUPPORTED piece, row 1, worked downward
        Row 1     -->  String from column 5: S
      """)
  })
}

test "the message counts the loose pieces" with scenarios {
  with_tool(() => {
    expect run_command("", input: "R   S S\n G").stderr
      == "beadorder: 2 pieces are not joined to the panel. See UNSUPPORTED on the sheet\n"
  })
}

test "a chart that can't be read exits with 2, and prints no sheet" with scenarios {
  (arguments, chart, message) =
    each(("x", "", `"x": no such file or folder`), ("", "\n", "the chart has no beads"))
  check_refused(arguments, chart, message)
}

test "a reader that goes away ends the tool with 141" with scenarios {
  with_tool(() => {
    process = start_command("band")
    process.close_output()
    expect process.wait_for_exit(1m) == 141
  })
}
