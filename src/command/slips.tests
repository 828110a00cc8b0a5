// Tests what the command says of a slip. The rule itself is tested in src/slips.tests.
import server/scenarios { run_command }
import ./tool { check_refused, with_tool }

const keep_straight = "Keep the columns straight, with the same spacing on every line"

const keep_staggered = "Each line's letters go halfway between those of the line above. "
  + "If each line has every column, add 'packed: first column high' (or low)"

const keep_even = "Leave the same number of blank lines between every two lines of beads"

test "a slipped letter is pointed out, and there's no sheet" with scenarios {
  (chart, message) = each(
    (
      "packed: first column high\nR G R G\nG R G R\nR G R  B\nG R G R\n",
      "line 4, character 8: B is out of line. {keep_straight}",
    ),
    (
      "packed: first column high\nR G R G R\nG RB  R G\nR G R G R\nG R G R G\n",
      "line 3, character 4: B is out of line. {keep_straight}",
    ),
    (
      "packed: first column low\nR G R G R\nG R G R G\nR G R  B B\nG R G R G\nR G R G R\n",
      "line 4, character 8: B is out of line, with 1 other. {keep_straight}",
    ),
    (
      "R     R     R     R\n   G       B   G\nR     R     R     R\n"
        + "   G     G     G\nR     R     R     R\n",
      "line 2, character 12: B is out of line. {keep_staggered}",
    ),
    (
      "R   R   R   R\n\n  G   G   G\n\nR   R     B R\n\n  G   G   G\n\nR   R   R   R\n",
      "line 5, character 11: B is out of line. {keep_staggered}",
    ),
  )
  check_refused("", chart, message)
}

test "a letter or a line that has slipped up or down is pointed out" with scenarios {
  (chart, message) = each(
    (
      "packed: first column high\nR G R G\n\nG R G R\n\nR G   G\n    B\nG R G R\n",
      "line 7, character 5: B is out of line. {keep_even}",
    ),
    (
      "packed: first column high\nR G R G\n\nG R G R\n\nR G R G\n# the hem\nB R G R\n",
      "line 8, character 1: B is out of line, with 3 others. {keep_even}",
    ),
    (
      "R   R   R\n\n  G   G\n\nR       R\n    B\n  G   G\n\nR   R   R\n",
      "line 6, character 5: B is out of line. {keep_even}",
    ),
    (
      "R R R\n\n\n G G\n\n\nR R R\n\n\n G G\nB R R\n",
      "line 11, character 1: B is out of line, with 2 others. {keep_even}",
    ),
  )
  check_refused("", chart, message)
}

test "a packed chart's slipped dot is pointed out, unless a letter has slipped" with scenarios {
  (chart, message) = each(
    (
      "packed: first column high\nR G R G\nG R G R.\nR G R B\nG R G R\n",
      "line 3, character 8: a dot is out of line. {keep_straight}",
    ),
    (
      "packed: first column high\n. G R G .\nG R G R G\nR G R B  .\nG R G R G\n",
      "line 4, character 10: a dot is out of line. {keep_straight}",
    ),
    (
      "packed: first column low\n .G R G .\nG R G R G\nR G R G R\n. R G R  .\n",
      "line 2, character 2: a dot is out of line, with 1 other. {keep_straight}",
    ),
    (
      "packed: first column high\nR G R G\n\nG R G R\n\nR G   G\n    .\nG R G R\n\nR G R G\n",
      "line 7, character 5: a dot is out of line. {keep_even}",
    ),
    (
      "packed: first column high\n. G R G .\nG R G R G\nR G R  B .\nG R G R G\n",
      "line 4, character 8: B is out of line. {keep_straight}",
    ),
  )
  check_refused("", chart, message)
}

test "dots in the empty places don't hide a pendant's slip" with scenarios {
  (yoke, pendant) = ("R ".repeat(19) + "R\n", ". ".repeat(9) + "R R" + " .".repeat(9) + "\n")
  (drawing, message) = each(
    (
      yoke.repeat(6) + " {pendant}".repeat(16),
      "line 8, character 20: R is out of line, with 31 others. {keep_straight}",
    ),
    (
      "\n{yoke}".repeat(6) + "{pendant}\n".repeat(16),
      "line 14, character 19: R is out of line, with 31 others. {keep_even}",
    ),
  )
  check_refused("", "packed: first column high\n{drawing}", message)
}

test "a blank line too few or too many under a fringed band is pointed out" with scenarios {
  (narrow_band, narrow_fringe) = ("R".repeat(30), "RR..".repeat(7) + "RR")
  (wide_band, wide_fringe) = ("R".repeat(302), "RR..".repeat(75) + "RR")
  (drawing, others) = each(
    ("{narrow_band}\n" + "{narrow_fringe}\n\n".repeat(8), 29),
    ("{wide_band}\n\n".repeat(3) + "\n{wide_fringe}\n".repeat(30), 905),
  )
  check_refused(
    "",
    "packed: first column high\n{drawing}",
    "line 2, character 1: R is out of line, with {others} others. {keep_even}",
  )
}

test "with two slips, the first is named and both are counted" with scenarios {
  (upper, lower) = ("R   R   R   R\n\n", "  R   R   R   R\n\n")
  chart = (upper + lower).repeat(10)
    + lower
    + (lower + upper).repeat(9)
    + "  R   R   R\n              R\n"
  check_refused(
    "",
    chart,
    "line 41, character 3: R is out of line, with 4 others. {keep_staggered}",
  )
}

test "a slip that moves the left edge is pointed out, and not the name there" with scenarios {
  check_refused(
    "",
    "    G = gold\n        G\n      G   G\n   G   R   G\n      G   G\n        G\n",
    "line 4, character 4: G is out of line, with 2 others. {keep_staggered}",
  )
}

test "a chart that keeps to its spacing gets its sheet, even with a loose bead" with scenarios {
  (chart, exit_code, size, line) = each(
    (
      "packed: first column high\nR G R G\nG R G R\nR G R B\nG R G R\n",
      0,
      "16 beads in 4 columns and 8 rows",
      "  6     G   B",
    ),
    (
      "packed: first column high\nRGR\nGBG\nRGR\n",
      0,
      "9 beads in 3 columns and 6 rows",
      "  4     B",
    ),
    (
      "R     R           B\n   G\nR     R\n",
      1,
      "6 beads in 7 columns and 3 rows",
      "  B at row 1, column 7",
    ),
    (
      "packed: first column high\n. G G G .\nG G R G G\n. . G . .\n",
      0,
      "9 beads in 5 columns and 5 rows",
      "  3   G   R   G",
    ),
    (
      "packed: first column high\nR G . . B\nG R . . .\n",
      1,
      "5 beads in 5 columns and 4 rows",
      "  B at row 1, column 5",
    ),
    ("R...G...R.\n .B . B\nR   G . R\n", 0, "8 beads in 5 columns and 3 rows", "  2     B   B"),
  )
  with_tool(() => {
    result = run_command("", input: chart)
    expect Int(result.exit_code) == exit_code
    expect result.stdout.starts_with("{size}\n") and result.stdout.contains("\n{line}\n")
  })
}
