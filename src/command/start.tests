// Tests --start through the command.
import server/scenarios { run_command }
import ./charts { collar, diamond, notched, scrap, three_pieces }
import ./tool { check_refused, strands, with_tool, work }

const malformed = "--start has to be ROW, ROW,COLUMN or best"

test "--start chooses the starting rows" with scenarios {
  with_tool(() => {
    expect run_command("band --start 3").stdout.contains("Rows 3+4")
  })

  check_refused("band --start 5", "", "--start has to be a row of the panel, from 1 to 4")
}

test "--start ROW,COLUMN starts from the stretch that has the bead" with scenarios {
  with_tool(() => {
    expect strands("--start {each("4,2", "3,1", "3,3", "+3,03")}", notched)
      == ["Rows 3+4 --> String from column 1: 2G B", "Rows 3+4 <-- String from column 9: 2G B"]
  })
}

test "a panel is worked from a named bead" with scenarios {
  with_tool(() => {
    expect work("--start 4,2", notched) == """
      Part 1: the start, rows 3 to 4, worked downward
        Rows 3+4  -->  String from column 1: 2G B
                       Fasten off.

      Part 2: a separate point from the finished work, rows 1 to 2, worked upward
        Row 2     -->  New thread, coming out right of row 3, column 1.
                       Stitch from column 2: R
                       Widen right by 1 column, from column 4: R
        Row 1     <--  Turn.
                       Widen right by 5 columns and come back, from column 5: G R G R
                         G
                       Stitch from column 3: G
                       Edge bead at column 1: G
                       Fasten off.

      Part 3: a separate point from the finished work, rows 3 to 5, worked downward
        Row 3     <--  New thread, coming out right of row 1, column 9.
                       Stitch from column 9: G B
        Row 4     -->  Turn.
                       Stitch from column 6: 2R
        Row 5     <--  Narrow the right edge by 1 column.
                       Weave through, coming out left of row 4, column 8.
                       Stitch from column 7: B
                       Fasten off.

      """
  })
}

test "each piece starts from the last value that's for it, or else from its top" with scenarios {
  with_tool(() => {
    expect strands("--start 3,14 --start 6,3 --start 6,13", three_pieces)[..3] == [
      "Rows 6+7 --> String from column 3: 3G",
      "Rows 2+3 --> String from column 10: 2R T 2R",
      "Row 6 --> String from column 13: T",
    ]

    (given, same) = each(
      ("--start 6,3 --start 3", "--start 3,2"),
      ("--start 3 --start 6,3", "--start 6"),
      ("--start 2,11 --start 1,12", ""),
    )
    expect run_command(given, input: three_pieces) == run_command(same, input: three_pieces)
  })
}

test "--start best has the least loose work, even if that takes more threads" with scenarios {
  (chart, start, strand) = each(
    (collar, "4,2", "Rows 4+5 --> String from column 2: R G 3R G R"),
    (scrap, "4,4", "Rows 4+5 --> String from column 3: B G"),
  )
  with_tool(() => {
    expect strands("--start best", chart)[0] == strand
    expect run_command("--start best", input: chart) == run_command("--start {start}", input: chart)
  })
}

test "a collar is worked from its best start" with scenarios {
  with_tool(() => {
    expect work("--start best", collar) == """
      Part 1: the start, rows 4 to 7, worked downward
        Rows 4+5  -->  String from column 2: R G 3R G R
        Row 6     <--  Narrow the right edge by 1 column.
                       Narrow the left edge by 1 column.
                       Weave through, coming out left of row 5, column 7.
                       Stitch from column 6: 2G
        Row 7     -->  Narrow the left edge by 1 column.
                       Narrow the right edge by 1 column.
                       Weave through, coming out right of row 6, column 4.
                       Stitch from column 5: G
                       Fasten off.

      Part 2: a separate point from the finished work, rows 1 to 3, worked upward
        Row 3     -->  New thread, coming out left of row 4, column 2.
                       Widen left by 1 column and come back, from column 1: G
                       Stitch from column 3: G
        Row 2     <--  Narrow the right edge by 1 column.
                       Weave through, coming out left of row 3, column 3.
                       Stitch from column 2: R
        Row 1     -->  Narrow the right edge by 1 column.
                       Turn.
                       Stitch from column 1: G
                       Fasten off.

      Part 3: a separate point from the finished work, rows 1 to 3, worked upward
        Row 3     -->  New thread, coming out right of row 4, column 6.
                       Stitch from column 7: G
                       Widen right by 1 column, from column 9: G
        Row 2     <--  Narrow the left edge by 1 column.
                       Odd turn.
                       Stitch from column 8: R
        Row 1     -->  Narrow the left edge by 1 column.
                       Weave through, coming out right of row 2, column 8.
                       Edge bead at column 9: G
                       Fasten off.

      """
  })
}

test "the best start can be at the bottom" with scenarios {
  with_tool(() => {
    expect work("--start best", scrap) == """
      Part 1: the start, rows 4 to 5, worked downward
        Rows 4+5  -->  String from column 3: B G
                       Fasten off.

      Part 2: a branch from the finished work, rows 2 to 4, worked upward
        Row 3     -->  New thread, coming out left of row 5, column 3.
                       Stitch from column 3: R
                       Widen right by 2 columns, from column 5: B R
        Row 2     <--  Turn.
                       Stitch from column 6: 2G
                       Widen left by 2 columns, from column 2: G R

      Part 3: a separate point from part 2, row 1, worked upward
        Row 1     -->  Turn.
                       Stitch from column 1: R
                       Fasten off.

      Part 4: a separate point from part 2, rows 1 to 2, worked upward
        Row 1     -->  New thread, coming out right of row 2, column 6.
                       Widen right by 2 columns, from column 7: B G
                       Fasten off.

      Part 5: a separate point from the finished work, rows 3 to 5, worked downward
        Row 3     -->  New thread, coming out right of row 2, column 8.
                       Widen right by 1 column, from column 9: R
        Row 4     <--  Turn.
                       Widen right by 1 column and come back, from column 10: G
                       Edge bead at column 8: R
                       Fasten off.
        Row 5     -->  New thread, coming out right of row 4, column 6.
                       Stitch from column 7: 2G
                       Fasten off.

      """
  })
}

test "best is only for the pieces that no value is for, wherever it's given" with scenarios {
  arguments = each(
    "--start 6,3 --start 3 --start best",
    "--start 6,3 --start best --start 3",
    "--start best --start 3 --start best",
  )
  with_tool(() => {
    expect strands(arguments, three_pieces)[..3] == [
      "Rows 3+4 <-- String from column 4: B 3G",
      "Rows 2+3 --> String from column 10: 2R T 2R",
      "Row 6 --> String from column 13: T",
    ]

    result = run_command(arguments, input: three_pieces)
    expect result.exit_code == 1
    expect result.stdout.contains("piece.\n  R at row 3, column 10\n  T at row 6, column 13\n")
    expect result.stdout.contains("piece.\n  R at row 3, column 5\n  T at row 6, column 2\n")
  })
}

test "a plain ROW and best start different pieces" with scenarios {
  with_tool(() => {
    expect work("--start 6,3 --start 3 --start best", three_pieces) == """
      Part 1: the start, rows 3 to 7, worked downward
        Rows 3+4  <--  String from column 4: B 3G
        Row 5     -->  Narrow the right edge by 1 column.
                       Odd turn.
                       Stitch from column 2: G
        Row 6     <--  Narrow the left edge by 1 column.
                       Turn.
                       Stitch from column 3: G
        Row 7     -->  Narrow the left edge by 1 column.
                       Weave through, coming out right of row 6, column 3.
                       Widen right by 2 columns, from column 4: 2G
                       Fasten off.

      Part 2: a separate point from the finished work, rows 1 to 5, worked upward
        Row 5     -->  New thread, coming out right of row 6, column 5.
                       Widen right by 1 column, from column 6: G
        Row 4     <--  Narrow the left edge by 1 column.
                       Turn.
                       Widen right by 1 column and come back, from column 7: G
        Row 3     -->  Turn.
                       Stitch from column 6: G
        Row 2     <--  Narrow the right edge by 1 column.
                       Weave through, coming out left of row 3, column 6.
                       Stitch from column 5: 2G
        Row 1     -->  Narrow the left edge by 1 column.
                       Narrow the right edge by 1 column.
                       Weave through, coming out right of row 2, column 3.
                       Stitch from column 4: G
                       Fasten off.

      Part 3: an UNSUPPORTED piece, rows 2 to 3, worked downward
        Rows 2+3  -->  String from column 10: 2R T 2R
                       Fasten off.

      Part 4: a separate point from the finished work, row 1, worked upward
        Row 1     -->  New thread, coming out right of row 2, column 11.
                       Stitch from column 12: R
                       Fasten off.

      Part 5: an UNSUPPORTED piece, row 6, worked downward
        Row 6     -->  String from column 13: T
                       Fasten off.

      """
  })
}

test "--start has to be a row of the panel, and not of a loose piece" with scenarios {
  check_refused("--start 1", "S\n\nR R\n G", "--start has to be a row of the panel, from 3 to 4")
  check_refused("--start 6", diamond, "--start has to be a row of the panel, from 1 to 5")
}

test "a wrong --start is refused, even if a later one replaces it" with scenarios {
  (value, message) = each(
    ("2,4", "there is no bead at row 2, column 4"),
    ("1,2", "there is no bead at row 1, column 2"),
    ("-1,0", "there is no bead at row -1, column 0"),
    ("9223372036854775807,1", "there is no bead at row 9223372036854775807, column 1"),
    ("8", "--start has to be a row of the panel, from 1 to 7"),
    ("-1", "--start has to be a row of the panel, from 1 to 7"),
    ("99999999999999999999", "--start is out of range (see --help)"),
    ("top", malformed),
    ("Best", malformed),
    ("", malformed),
    ("1,", malformed),
    (",1", malformed),
    ("1,1,1", malformed),
    ("1.5", malformed),
  )
  check_refused("--start={value}{each("", " --start 1")}", collar, message)
}

test "a --start that can't be read is refused before a wrong --thread or chart" with scenarios {
  check_refused("--thread 0 --start top", "R * R\n", malformed)
}
