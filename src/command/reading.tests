// Tests what the command makes of comments, notes and names. The rules for them are tested in
// src/reader.tests.
import server/scenarios { run_command }
import ./tool { check_refused, with_tool }

test "a chart with a comment, a note and names at its left edge gets its sheet" with scenarios {
  chart = "    # A small diamond\n    G = gold\n        G\n      G   G\n"
    + "    G   R   G  # widest row\n      G   G\n        G\n    R = ruby #141\n"
  plain = "G = gold\nR = ruby #141\n  G\n G G\nG R G\n G G\n  G\n"
  with_tool(() => {
    result = run_command("--start best --thread 6", input: chart)
    expect result == run_command("--start best --thread 6", input: plain)
    expect result.exit_code == 0 and result.stdout.starts_with("9 beads in 5 columns and 5 rows\n")
    expect result.stdout.contains("\nG gold           8        8    16\nR ruby #141      1  ")
  })
}

test "a # among the beads is refused, like any other symbol" with scenarios {
  check_refused(
    "",
    "R R R R\n R R R R\nR R # R\n R R R R\nR R R R\n",
    "line 3, character 5: '#' isn't a bead. "
      + "Use A to Z or a to z, and a space or a dot where there's no bead",
  )
}

test "a note with = beside a lone bead is refused" with scenarios {
  check_refused(
    "",
    "R G R\n G R\n  B = tip\n",
    "line 3: B could be a bead or a color's name. Begin a note with #, "
      + "as in R # tip, or begin a name at the left margin, as in R = ruby",
  )
}
