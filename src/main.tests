// These tests run the real main on a simulated machine.
import server/scenarios { CommandResult, run_command, start_command }
import ./command/charts { band }
import ./command/tool { check_refused, with_tool }
import ./instructions

test "prints the sheet of a file or of standard input" with scenarios {
  sheet = """
    8 beads in 4 columns and 4 rows

    Color   Panel  Partner  Both
    B           2        2     4
    G           2        2     4
    R ruby      4        4     8
    Total       8        8    16

    {instructions.key}
    PANEL
    =====

          1 2 3 4
      1   R   B
      2     G   R
      3   R   B
      4     G   R

    Part 1: the start, rows 1 to 4, worked downward
      Rows 1+2  <--  String from column 4: R B G R
      Row 3     -->  Turn.
                     Stitch from column 1: R B
      Row 4     <--  Turn.
                     Stitch from column 4: R G
                     Fasten off.

    MIRRORED PARTNER
    ================

          1 2 3 4
      1     B   R
      2   R   G
      3     B   R
      4   R   G

    Part 1: the start, rows 1 to 4, worked downward
      Rows 1+2  -->  String from column 1: R B G R
      Row 3     <--  Turn.
                     Stitch from column 4: R B
      Row 4     -->  Turn.
                     Stitch from column 1: R G
                     Fasten off.

    """
  with_tool(() => {
    expect run_command("band") == CommandResult { stdout: sheet }
    expect run_command("", input: band) == CommandResult { stdout: sheet }
    expect run_command("-", input: band) == CommandResult { stdout: sheet }
  })
}

test "an unsupported bead is reported, still picked up, and makes the exit code 1" with scenarios {
  with_tool(() => {
    result = run_command("", input: "R   S\n G")
    expect result.exit_code == 1
    expect result.stderr
      == "beadorder: 1 piece is not joined to the panel. See UNSUPPORTED on the sheet\n"
    expect result.stdout.contains("separate piece.\n  S at row 1, column 5\n")
    expect result.stdout.contains("separate piece.\n  S at row 1, column 1\n")  // The partner's.
    expect result.stdout.contains("""
      Part 2: an UNSUPPORTED piece, row 1, worked downward
        Row 1     -->  String from column 5: S
      """)
  })
}

test "the message counts the loose pieces" with scenarios {
  with_tool(() => {
    expect run_command("", input: "R   S S\n G").stderr
      == "beadorder: 2 pieces are not joined to the panel. See UNSUPPORTED on the sheet\n"
  })
}

test "a chart that can't be read exits with 2, and prints no sheet" with scenarios {
  (arguments, chart, message) =
    each(("x", "", `"x": no such file or folder`), ("", "\n", "the chart has no beads"))
  check_refused(arguments, chart, message)
}

test "a # among the beads is refused, like any other symbol" with scenarios {
  check_refused(
    "",
    "R R R R\n R R R R\nR R # R\n R R R R\nR R R R\n",
    "line 3, character 5: '#' isn't a bead. "
      + "Use A to Z or a to z, and a space or a dot where there's no bead",
  )
}

test "a note with = beside a lone bead is refused" with scenarios {
  check_refused(
    "",
    "R G R\n G R\n  B = tip\n",
    "line 3: B could be a bead or a color's name. Begin a note with #, "
      + "as in R # tip, or begin a name at the left margin, as in R = ruby",
  )
}

test "a chart with a comment, a note and names at its left edge gets its sheet" with scenarios {
  chart = "    # A small diamond\n    G = gold\n        G\n      G   G\n"
    + "    G   R   G  # widest row\n      G   G\n        G\n    R = ruby #141\n"
  plain = "G = gold\nR = ruby #141\n  G\n G G\nG R G\n G G\n  G\n"
  with_tool(() => {
    result = run_command("--start best --thread 6", input: chart)
    expect result == run_command("--start best --thread 6", input: plain)
    expect result.exit_code == 0 and result.stdout.starts_with("9 beads in 5 columns and 5 rows\n")
    expect result.stdout.contains("\nG gold           8        8    16\nR ruby #141      1  ")
  })
}

const keep_straight = "Keep the columns straight, with the same spacing on every line"

const keep_staggered = "Each line's letters go halfway between those of the line above. "
  + "If each line has every column, add 'packed: first column high' (or low)"

test "a slipped letter is pointed out, and there's no sheet" with scenarios {
  (chart, message) = each(
    (
      "packed: first column high\nR G R G\nG R G R\nR G R  B\nG R G R\n",
      "line 4, character 8: B is out of line. {keep_straight}",
    ),
    (
      "packed: first column high\nR G R G R\nG RB  R G\nR G R G R\nG R G R G\n",
      "line 3, character 4: B is out of line. {keep_straight}",
    ),
    (
      "packed: first column low\nR G R G R\nG R G R G\nR G R  B B\nG R G R G\nR G R G R\n",
      "line 4, character 8: B is out of line, with 1 other. {keep_straight}",
    ),
    (
      "R     R     R     R\n   G       B   G\nR     R     R     R\n"
        + "   G     G     G\nR     R     R     R\n",
      "line 2, character 12: B is out of line. {keep_staggered}",
    ),
    (
      "R   R   R   R\n\n  G   G   G\n\nR   R     B R\n\n  G   G   G\n\nR   R   R   R\n",
      "line 5, character 11: B is out of line. {keep_staggered}",
    ),
  )
  check_refused("", chart, message)
}

const keep_even = "Leave the same number of blank lines between every two lines of beads"

test "a letter or a line that has slipped up or down is pointed out" with scenarios {
  (chart, message) = each(
    (
      "packed: first column high\nR G R G\n\nG R G R\n\nR G   G\n    B\nG R G R\n",
      "line 7, character 5: B is out of line. {keep_even}",
    ),
    (
      "packed: first column high\nR G R G\n\nG R G R\n\nR G R G\n# the hem\nB R G R\n",
      "line 8, character 1: B is out of line, with 3 others. {keep_even}",
    ),
    (
      "R   R   R\n\n  G   G\n\nR       R\n    B\n  G   G\n\nR   R   R\n",
      "line 6, character 5: B is out of line. {keep_even}",
    ),
    (
      "R R R\n\n\n G G\n\n\nR R R\n\n\n G G\nB R R\n",
      "line 11, character 1: B is out of line, with 2 others. {keep_even}",
    ),
  )
  check_refused("", chart, message)
}

test "a packed chart's slipped dot is pointed out, unless a letter has slipped" with scenarios {
  (chart, message) = each(
    (
      "packed: first column high\nR G R G\nG R G R.\nR G R B\nG R G R\n",
      "line 3, character 8: a dot is out of line. {keep_straight}",
    ),
    (
      "packed: first column high\n. G R G .\nG R G R G\nR G R B  .\nG R G R G\n",
      "line 4, character 10: a dot is out of line. {keep_straight}",
    ),
    (
      "packed: first column low\n .G R G .\nG R G R G\nR G R G R\n. R G R  .\n",
      "line 2, character 2: a dot is out of line, with 1 other. {keep_straight}",
    ),
    (
      "packed: first column high\nR G R G\n\nG R G R\n\nR G   G\n    .\nG R G R\n\nR G R G\n",
      "line 7, character 5: a dot is out of line. {keep_even}",
    ),
    (
      "packed: first column high\n. G R G .\nG R G R G\nR G R  B .\nG R G R G\n",
      "line 4, character 8: B is out of line. {keep_straight}",
    ),
  )
  check_refused("", chart, message)
}

test "dots in the empty places don't hide a pendant's slip" with scenarios {
  (yoke, pendant) = ("R ".repeat(19) + "R\n", ". ".repeat(9) + "R R" + " .".repeat(9) + "\n")
  (drawing, message) = each(
    (
      yoke.repeat(6) + " {pendant}".repeat(16),
      "line 8, character 20: R is out of line, with 31 others. {keep_straight}",
    ),
    (
      "\n{yoke}".repeat(6) + "{pendant}\n".repeat(16),
      "line 14, character 19: R is out of line, with 31 others. {keep_even}",
    ),
  )
  check_refused("", "packed: first column high\n{drawing}", message)
}

test "a blank line too few or too many under a fringed band is pointed out" with scenarios {
  (narrow_band, narrow_fringe) = ("R".repeat(30), "RR..".repeat(7) + "RR")
  (wide_band, wide_fringe) = ("R".repeat(302), "RR..".repeat(75) + "RR")
  (drawing, others) = each(
    ("{narrow_band}\n" + "{narrow_fringe}\n\n".repeat(8), 29),
    ("{wide_band}\n\n".repeat(3) + "\n{wide_fringe}\n".repeat(30), 905),
  )
  check_refused(
    "",
    "packed: first column high\n{drawing}",
    "line 2, character 1: R is out of line, with {others} others. {keep_even}",
  )
}

test "with two slips, the first is named and both are counted" with scenarios {
  (upper, lower) = ("R   R   R   R\n\n", "  R   R   R   R\n\n")
  chart = (upper + lower).repeat(10)
    + lower
    + (lower + upper).repeat(9)
    + "  R   R   R\n              R\n"
  check_refused(
    "",
    chart,
    "line 41, character 3: R is out of line, with 4 others. {keep_staggered}",
  )
}

test "a chart that keeps to its spacing gets its sheet, even with a loose bead" with scenarios {
  (chart, exit_code, size, line) = each(
    (
      "packed: first column high\nR G R G\nG R G R\nR G R B\nG R G R\n",
      0,
      "16 beads in 4 columns and 8 rows",
      "  6     G   B",
    ),
    (
      "packed: first column high\nRGR\nGBG\nRGR\n",
      0,
      "9 beads in 3 columns and 6 rows",
      "  4     B",
    ),
    (
      "R     R           B\n   G\nR     R\n",
      1,
      "6 beads in 7 columns and 3 rows",
      "  B at row 1, column 7",
    ),
    (
      "packed: first column high\n. G G G .\nG G R G G\n. . G . .\n",
      0,
      "9 beads in 5 columns and 5 rows",
      "  3   G   R   G",
    ),
    (
      "packed: first column high\nR G . . B\nG R . . .\n",
      1,
      "5 beads in 5 columns and 4 rows",
      "  B at row 1, column 5",
    ),
    ("R...G...R.\n .B . B\nR   G . R\n", 0, "8 beads in 5 columns and 3 rows", "  2     B   B"),
  )
  with_tool(() => {
    result = run_command("", input: chart)
    expect Int(result.exit_code) == exit_code
    expect result.stdout.starts_with("{size}\n") and result.stdout.contains("\n{line}\n")
  })
}

test "a reader that goes away ends the tool with 141" with scenarios {
  with_tool(() => {
    process = start_command("band")
    process.close_output()
    expect process.wait_for_exit(1m) == 141
  })
}
