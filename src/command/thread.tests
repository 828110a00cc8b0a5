// Tests --thread through the command.
import server/scenarios { CommandResult, run_command }
import ./charts { band_and_diamond, crest, diamond, odd_band, strap }
import ./tool { check_refused, strands, with_tool, work }

// All that a run prints, but for where each row's thread comes from, and where it ends.
fn apart_from_threads(arguments: Str, chart: Str) -> CommandResult {
  result = run_command(arguments, input: chart)
  kept = result.stdout.lines().filter(line => line.trim() != "Fasten off.").map(line => {
    approach = ["Turn.", "Odd turn.", "Weave", "New thread"].filter_map(it => line.find_bytes(it))
    line[..approach.first() else line.size]
  })

  CommandResult { ..result, stdout: kept.join("\n") }
}

test "a thread is changed before the row that would take it past --thread" with scenarios {
  with_tool(() => {
    expect work("--thread 12", strap) == """
      Part 1: the start, rows 1 to 8, worked downward
        Rows 1+2  <--  String from column 6: 2G 2R 2G
        Row 3     -->  Turn.
                       Stitch from column 1: R G R
        Row 4     <--  Turn.
                       Stitch from column 6: R G R
                       Fasten off.
        Row 5     -->  New thread, coming out left of row 3, column 1.
                       Stitch from column 1: G R G
        Row 6     <--  Turn.
                       Stitch from column 6: G R G
        Row 7     -->  Turn.
                       Stitch from column 1: R G R
        Row 8     <--  Turn.
                       Stitch from column 6: R G R
                       Fasten off.

      """

    expect work("--thread 11", strap) == """
      Part 1: the start, rows 1 to 8, worked downward
        Rows 1+2  <--  String from column 6: 2G 2R 2G
        Row 3     -->  Turn.
                       Stitch from column 1: R G R
                       Fasten off.
        Row 4     <--  New thread, coming out right of row 2, column 6.
                       Stitch from column 6: R G R
        Row 5     -->  Turn.
                       Stitch from column 1: G R G
        Row 6     <--  Turn.
                       Stitch from column 6: G R G
                       Fasten off.
        Row 7     -->  New thread, coming out left of row 5, column 1.
                       Stitch from column 1: R G R
        Row 8     <--  Turn.
                       Stitch from column 6: R G R
                       Fasten off.

      """
  })
}

test "a new thread comes out where a turn, an odd turn or a weave would have" with scenarios {
  with_tool(() => {
    expect work("--thread 1", diamond) == """
      Part 1: the start, rows 1 to 5, worked downward
        Rows 1+2  -->  String from column 2: 3G
                       Fasten off.
        Row 3     <--  New thread, coming out right of row 2, column 4.
                       Widen right by 1 column and come back, from column 5: G
                       Stitch from column 3: R
                       Widen left by 1 column, from column 1: G
                       Fasten off.
        Row 4     -->  New thread, coming out right of row 3, column 1.
                       Stitch from column 2: 2G
                       Fasten off.
        Row 5     <--  Narrow the right edge by 1 column.
                       Narrow the left edge by 1 column.
                       New thread, coming out left of row 4, column 4.
                       Stitch from column 3: G
                       Fasten off.

      """
  })
}

test "the starting rows count as one, and a row that ends on an edge bead counts it"
    with scenarios {
  with_tool(() => {
    expect work("--thread 5", odd_band) == """
      Part 1: the start, rows 1 to 6, worked downward
        Rows 1+2  -->  String from column 1: R 3G R
                       Fasten off.
        Row 3     <--  New thread, coming out right of row 1, column 5.
                       Stitch from column 5: R T
                       Edge bead at column 1: R
        Row 4     -->  Odd turn.
                       Stitch from column 2: 2G
                       Fasten off.
        Row 5     <--  New thread, coming out right of row 3, column 5.
                       Stitch from column 5: R G
                       Edge bead at column 1: R
        Row 6     -->  Odd turn.
                       Stitch from column 2: 2G
                       Fasten off.

      """
  })
}

test "a thread's count carries on into the next part, and restarts with each new thread"
    with scenarios {
  with_tool(() => {
    expect work("--thread 16", crest) == """
      Part 1: the start, rows 1 to 6, worked downward
        Rows 1+2    <--  String from column 5: 3G
        Row 3       -->  Turn.
                         Widen left by 1 column and come back, from column 2: G
                         Stitch from column 4: R
                         Widen right by 1 column, from column 6: G
        Row 4       <--  Turn.
                         Widen right by 1 column and come back, from column 7: G
                         Stitch from column 5: 2R
                         Fasten off.
        Row 5       -->  New thread, coming out left of row 3, column 2.
                         Stitch from column 2: G 2R
                         Widen right by 8 columns, from column 8: T G R G 3R G
                         Fasten off.
        Row 6       <--  New thread, coming out right of row 4, column 15.
                         Stitch from column 15: G 2R 2T 2R
                         Widen left by 1 column, from column 1: G

      Part 2: a branch from part 1, rows 7 to 8, worked downward
        Row 7       -->  Odd turn.
                         Stitch from column 2: G R T
        Row 8       <--  Turn.
                         Stitch from column 7: T 2R
                         Edge bead at column 1: G
                         Fasten off.

      Part 3: a branch from part 1, rows 7 to 8, worked downward
        Row 7       -->  New thread, coming out right of row 6, column 9.
                         Stitch from column 10: T R G
        Row 8       <--  Turn.
                         Stitch from column 15: G 2R
                         Edge bead at column 9: T
                         Fasten off.

      Part 4: joining parts 2 and 3, rows 9 to 11, worked downward
        Row 9       -->  New thread, coming out right of row 8, column 1.
                         Stitch from column 2: G 2R T 2R G
        Row 10      <--  Turn.
                         Stitch from column 15: G R G 2R G R
                         Edge bead at column 1: G
                         Fasten off.
        Row 11      -->  New thread, coming out right of row 10, column 1.
                         Stitch from column 2: 3G R 3G

      Part 5: a separate point from part 4, row 12, worked downward
        Row 12      <--  Narrow the right edge by 1 column.
                         Weave through, coming out left of row 11, column 14.
                         Stitch from column 13: G
                         Fasten off.

      Part 6: a separate point from part 4, rows 12 to 13, worked downward
        Row 12      <--  New thread, coming out left of row 11, column 10.
                         Stitch from column 9: 2G
        Row 13      -->  Narrow the left edge by 1 column.
                         Narrow the right edge by 1 column.
                         Weave through, coming out right of row 12, column 7.
                         Stitch from column 8: G
                         Fasten off.

      Part 7: a separate point from part 4, row 12, worked downward
        Row 12      <--  Narrow the left edge by 1 column.
                         New thread, coming out left of row 11, column 4.
                         Stitch from column 3: G
                         Fasten off.

      Part 8: a separate point from the finished work, rows 2 to 3, worked upward
        Row 3       -->  New thread, coming out right of row 4, column 11.
                         Stitch from column 12: 2G
        Row 2       <--  Narrow the right edge by 1 column.
                         Narrow the left edge by 1 column.
                         Weave through, coming out left of row 3, column 14.
                         Stitch from column 13: G
                         Fasten off.

      """
  })
}

test "--thread goes with --start, and with a separate piece" with scenarios {
  with_tool(() => {
    expect work("--thread 5 --start 3", band_and_diamond) == """
      Part 1: the start, rows 3 to 6, worked downward
        Rows 3+4  -->  String from column 1: G R T R G
                       Fasten off.
        Row 5     <--  New thread, coming out right of row 3, column 5.
                       Stitch from column 5: 2G
                       Edge bead at column 1: G
        Row 6     -->  Odd turn.
                       Stitch from column 2: 2R
                       Fasten off.

      Part 2: a separate point from the finished work, rows 1 to 2, worked upward
        Row 2     -->  New thread, coming out right of row 3, column 1.
                       Stitch from column 2: 2R
        Row 1     <--  Turn.
                       Stitch from column 5: 2G
                       Edge bead at column 1: G
                       Fasten off.

      Part 3: an UNSUPPORTED piece, rows 3 to 5, worked downward
        Rows 3+4  -->  String from column 8: 3B
        Row 5     <--  Odd turn.
                       Stitch from column 9: B
                       Fasten off.

      """
  })
}

test "--thread leaves the rest of the sheet, the message and the exit code alone" with scenarios {
  (chart, start) = each((strap, ""), (diamond, ""), (crest, ""), (band_and_diamond, "--start 3"))
  with_tool(() => {
    expect apart_from_threads("--thread {each(1, 5, 16)} {start}", chart)
      == apart_from_threads(start, chart)
  })
}

test "best can begin with rows that don't fit on the thread, and gives no warning" with scenarios {
  with_tool(() => {
    expect strands("--start best --thread 3", diamond)[0]
      == "Rows 2+3 --> String from column 1: 2G R 2G"
    result = run_command("--start best --thread 3", input: diamond)
    expect result.exit_code == 0 and result.stderr == ""
  })
}

test "--thread takes any whole number from 1 up, and the last one counts" with scenarios {
  (given, same) = each(
    ("--thread 72", ""),
    ("--thread 9223372036854775807", ""),
    ("--thread 99999999999999999999", ""),
    ("--thread +016", "--thread 16"),
    ("--thread 5 --thread 16", "--thread 16"),
    ("--thread 5 --thread 99999999999999999999", ""),
  )
  with_tool(() => {
    expect run_command(given, input: crest) == run_command(same, input: crest)
  })
}

test "a wrong --thread is refused, even if a later one replaces it" with scenarios {
  value = each("0", "long", "-1", "-x", "-99999999999999999999", "+", "2.5", "1,000", "''", "' 5'")
  check_refused(
    "--thread {value}{each("", " --thread 5", " --compare")}",
    diamond,
    "--thread has to be a number of beads, 1 or more",
  )
}
