// Tests the sheet and the exit codes, by running the real main on a simulated machine. Each option,
// and each kind of mistake in a chart, has a file of such tests in src/command/.
import server/scenarios { CommandResult, run_command, start_command }
import ./command/charts { band }
import ./command/tool { check_refused, with_tool }
import ./instructions

test "prints the sheet of a file or of standard input" with scenarios {
  sheet = """
    8 beads in 4 columns and 4 rows

    Color   Panel  Partner  Both
    B           2        2     4
    G           2        2     4
    R ruby      4        4     8
    Total       8        8    16

    {instructions.key}
    PANEL
    =====

          1 2 3 4
      1   R   B
      2     G   R
      3   R   B
      4     G   R

    Part 1: the start, rows 1 to 4, worked downward
      Rows 1+2  <--  String from column 4: R B G R
      Row 3     -->  Turn.
                     Stitch from column 1: R B
      Row 4     <--  Turn.
                     Stitch from column 4: R G
                     Fasten off.

    MIRRORED PARTNER
    ================

          1 2 3 4
      1     B   R
      2   R   G
      3     B   R
      4   R   G

    Part 1: the start, rows 1 to 4, worked downward
      Rows 1+2  -->  String from column 1: R B G R
      Row 3     <--  Turn.
                     Stitch from column 4: R B
      Row 4     -->  Turn.
                     Stitch from column 1: R G
                     Fasten off.

    """
  with_tool(() => {
    expect run_command("band") == CommandResult { stdout: sheet }
    expect run_command("", input: band) == CommandResult { stdout: sheet }
    expect run_command("-", input: band) == CommandResult { stdout: sheet }
  })
}

test "both sides of an opening are worked, and then it's bridged" with scenarios {
  chart = "G G G G G\n R R R R\nG       G\n R     R\nG T T T G\n R T T R\n"
  sheet = """
    22 beads in 9 columns and 6 rows

    Color  Panel  Partner  Both
    G          9        9    18
    R          8        8    16
    T          5        5    10
    Total     22       22    44

    {instructions.key}
    PANEL
    =====

          1 2 3 4 5 6 7 8 9
      1   G   G   G   G   G
      2     R   R   R   R
      3   G               G
      4     R           R
      5   G   T   T   T   G
      6     R   T   T   R

    Part 1: the start, rows 1 to 2, worked downward
      Rows 1+2  -->  String from column 1: G R G R G R G R G

    Part 2: a branch from part 1, rows 3 to 5, worked downward
      Row 3     <--  Turn.
                     Stitch from column 9: G
      Row 4     -->  Turn.
                     Stitch from column 8: R
      Row 5     <--  Turn.
                     Stitch from column 9: G
                     Widen left by 1 column, from column 7: T
                     Fasten off.

    Part 3: a branch from part 1, rows 3 to 5, worked downward
      Row 3     <--  New thread, coming out left of row 2, column 2.
                     Edge bead at column 1: G
      Row 4     -->  Odd turn.
                     Edge bead at column 2: R
      Row 5     <--  Turn.
                     Widen right by 1 column and come back, from column 3: T
                     Edge bead at column 1: G

    Part 4: joining parts 2 and 3, rows 5 to 6, worked downward
      Row 6     -->  Odd turn.
                     Stitch from column 2: R
                     Bridge 3 columns, from column 4: 3T
                     Stitch from column 8: R
                     Fasten off.

    MIRRORED PARTNER
    ================

          1 2 3 4 5 6 7 8 9
      1   G   G   G   G   G
      2     R   R   R   R
      3   G               G
      4     R           R
      5   G   T   T   T   G
      6     R   T   T   R

    Part 1: the start, rows 1 to 2, worked downward
      Rows 1+2  <--  String from column 9: G R G R G R G R G

    Part 2: a branch from part 1, rows 3 to 5, worked downward
      Row 3     -->  Turn.
                     Stitch from column 1: G
      Row 4     <--  Turn.
                     Stitch from column 2: R
      Row 5     -->  Turn.
                     Stitch from column 1: G
                     Widen right by 1 column, from column 3: T
                     Fasten off.

    Part 3: a branch from part 1, rows 3 to 5, worked downward
      Row 3     -->  New thread, coming out right of row 2, column 8.
                     Edge bead at column 9: G
      Row 4     <--  Odd turn.
                     Edge bead at column 8: R
      Row 5     -->  Turn.
                     Widen left by 1 column and come back, from column 7: T
                     Edge bead at column 9: G

    Part 4: joining parts 2 and 3, rows 5 to 6, worked downward
      Row 6     <--  Odd turn.
                     Stitch from column 8: R
                     Bridge 3 columns, from column 6: 3T
                     Stitch from column 2: R
                     Fasten off.

    """
  with_tool(() => {
    expect run_command("", input: chart) == CommandResult { stdout: sheet }
  })
}

test "an unsupported bead is reported, still picked up, and makes the exit code 1" with scenarios {
  with_tool(() => {
    result = run_command("", input: "R   S\n G")
    expect result.exit_code == 1
    expect result.stderr
      == "beadorder: 1 piece is not joined to the panel. See UNSUPPORTED on the sheet\n"
    expect result.stdout.contains("separate piece.\n  S at row 1, column 5\n")
    expect result.stdout.contains("separate piece.\n  S at row 1, column 1\n")  // The partner's.
    expect result.stdout.contains("""
      Part 2: an UNSUPPORTED piece, row 1, worked downward
        Row 1     -->  String from column 5: S
      """)
  })
}

test "the message counts the loose pieces" with scenarios {
  with_tool(() => {
    expect run_command("", input: "R   S S\n G").stderr
      == "beadorder: 2 pieces are not joined to the panel. See UNSUPPORTED on the sheet\n"
  })
}

test "a chart that can't be read exits with 2, and prints no sheet" with scenarios {
  (arguments, chart, message) =
    each(("x", "", `"x": no such file or folder`), ("", "\n", "the chart has no beads"))
  check_refused(arguments, chart, message)
}

test "a reader that goes away ends the tool with 141" with scenarios {
  with_tool(() => {
    process = start_command("band")
    process.close_output()
    expect process.wait_for_exit(1m) == 141
  })
}
