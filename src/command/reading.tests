// Tests what the command makes of comments, notes, names and the layout line. The rules for them
// are tested in src/reader.tests.
import server/scenarios { CommandResult, run_command }
import ../instructions
import ./tool { check_refused, with_tool }

const use_letters = "Use A to Z or a to z, and a space or a dot where there's no bead"

test "a chart with a comment, a note and names at its left edge gets its sheet" with scenarios {
  chart = "    # A small diamond\n    G = gold\n        G\n      G   G\n"
    + "    G   R   G  # widest row\n      G   G\n        G\n    R = ruby #141\n"
  plain = "G = gold\nR = ruby #141\n  G\n G G\nG R G\n G G\n  G\n"
  with_tool(() => {
    result = run_command("--start best --thread 6", input: chart)
    expect result == run_command("--start best --thread 6", input: plain)
    expect result.exit_code == 0 and result.stdout.starts_with("9 beads in 5 columns and 5 rows\n")
    expect result.stdout.contains("\nG gold           8        8    16\nR ruby #141      1  ")
  })
}

test "the layout line may come last, and a name may have a #" with scenarios {
  chart = "r = rose #12\nRrR  # top line\nrRr\npacked: first column low\n"
  sheet = """
    6 beads in 3 columns and 4 rows

    Color       Panel  Partner  Both
    R               3        3     6
    r rose #12      3        3     6
    Total           6        6    12

    {instructions.key}
    PANEL
    =====

          1 2 3
      1     r
      2   R   R
      3     R
      4   r   r

    Part 1: the start, rows 1 to 4, worked downward
      Rows 1+2  -->  String from column 1: R r R
      Row 3     <--  Odd turn.
                     Stitch from column 2: R
      Row 4     -->  Turn.
                     Stitch from column 1: r
                     Edge bead at column 3: r
                     Fasten off.

    MIRRORED PARTNER
    ================

          1 2 3
      1     r
      2   R   R
      3     R
      4   r   r

    Part 1: the start, rows 1 to 4, worked downward
      Rows 1+2  <--  String from column 3: R r R
      Row 3     -->  Odd turn.
                     Stitch from column 2: R
      Row 4     <--  Turn.
                     Stitch from column 3: r
                     Edge bead at column 1: r
                     Fasten off.

    """
  with_tool(() => {
    expect run_command("", input: chart) == CommandResult { stdout: sheet }
  })
}

test "a margin of dots counts among a packed chart's columns" with scenarios {
  chart = "packed: first column high\n..GGG.\n.GGRGG\n...G..\n"
  sheet = """
    9 beads in 5 columns and 6 rows

    Color  Panel  Partner  Both
    G          8        8    16
    R          1        1     2
    Total      9        9    18

    {instructions.key}
    PANEL
    =====

          1 2 3 4 5
      1     G   G
      2       G
      3     G   G
      4   G   R   G
      5
      6       G

    UNSUPPORTED: nothing holds these beads, so each starts a separate piece.
      G at row 6, column 3

    Part 1: the start, rows 1 to 4, worked downward
      Rows 1+2  -->  String from column 2: 3G
      Row 3     <--  Turn.
                     Stitch from column 4: G
                     Edge bead at column 2: G
      Row 4     -->  Turn.
                     Widen left by 1 column and come back, from column 1: G
                     Stitch from column 3: R
                     Widen right by 1 column, from column 5: G
                     Fasten off.

    Part 2: an UNSUPPORTED piece, row 6, worked downward
      Row 6     -->  String from column 3: G
                     Fasten off.

    MIRRORED PARTNER
    ================

          1 2 3 4 5
      1     G   G
      2       G
      3     G   G
      4   G   R   G
      5
      6       G

    UNSUPPORTED: nothing holds these beads, so each starts a separate piece.
      G at row 6, column 3

    Part 1: the start, rows 1 to 4, worked downward
      Rows 1+2  <--  String from column 4: 3G
      Row 3     -->  Turn.
                     Stitch from column 2: G
                     Edge bead at column 4: G
      Row 4     <--  Turn.
                     Widen right by 1 column and come back, from column 5: G
                     Stitch from column 3: R
                     Widen left by 1 column, from column 1: G
                     Fasten off.

    Part 2: an UNSUPPORTED piece, row 6, worked downward
      Row 6     <--  String from column 3: G
                     Fasten off.

    """
  with_tool(() => {
    expect run_command("", input: chart) == CommandResult {
      exit_code: 1,
      stdout: sheet,
      stderr: "beadorder: 1 piece is not joined to the panel. See UNSUPPORTED on the sheet\n",
    }
  })
}

test "a note is judged by a layout line that comes after it" with scenarios {
  check_refused(
    "",
    "RGRG #top\nGRGR\npacked: first column high\n",
    "line 1, character 6: '#' isn't a bead. {use_letters}",
  )
}

test "a # among the beads is refused, like any other symbol" with scenarios {
  check_refused(
    "",
    "R R R R\n R R R R\nR R # R\n R R R R\nR R R R\n",
    "line 3, character 5: '#' isn't a bead. {use_letters}",
  )
}

test "a note with = beside a lone bead is refused" with scenarios {
  check_refused(
    "",
    "R G R\n G R\n  B = tip\n",
    "line 3: B could be a bead or a color's name. Begin a note with #, "
      + "as in R # tip, or begin a name at the left margin, as in R = ruby",
  )
}
