// Tests --compare through the command.
import server/scenarios { CommandResult, run_command }
import ./charts { collar, diamond, three_pieces }
import ./tool { check_refused, with_tool, work }

test "--compare lists every start, best first" with scenarios {
  listing = """
    Piece  Start  Longest  Loose  Threads
        1    4,2        1      2        3
        1    5,3        1      4        3
        1    6,4        1      6        3
        1    3,1        4      5        3
        1    3,7        4      5        3
        1    2,2        4      6        3
        1    2,8        4      6        3
        1    1,1        4      7        2  default
        1    1,9        4      7        2

    """
  with_tool(() => {
    expect run_command("--compare", input: collar) == CommandResult { stdout: listing }
  })
}

test "--compare goes piece by piece, and exits as the sheet would" with scenarios {
  listing = """
    Piece  Start  Longest  Loose  Threads
        1    2,3        1      3        3
        1    1,4        1      5        2  default
        1    6,3        1      5        3
        1    3,2        2      4        2
        1    4,1        2      5        4
        1    3,6        2      6        3
        1    4,7        2      6        3
        1    5,6        2      6        3
        1    5,2        2      6        4
        2   2,11        0      0        2
        2   1,12        1      2        1  default
        3   6,13        0      0        1  default

    """
  with_tool(() => {
    expect run_command("--compare", input: three_pieces) == CommandResult {
      exit_code: 1,
      stdout: listing,
      stderr: "beadorder: 2 pieces are not joined to the panel. See UNSUPPORTED on the sheet\n",
    }
  })
}

test "--compare has commas in its counts, and none in a start's row or column" with scenarios {
  chart = "{" ".repeat(1200)}A\n{" ".repeat(1199)}B\n{"C ".repeat(600)}\n{" D".repeat(599)}\n"
  listing = """
    Piece   Start  Longest  Loose  Threads
        1     3,1        1      2        2
        1  1,1201    1,198  1,199        1  default
        1  2,1200    1,198  1,199        2

    """
  with_tool(() => {
    expect run_command("--compare", input: chart) == CommandResult { stdout: listing }
  })
}

test "--compare and best count the threads that --thread adds" with scenarios {
  listing = """
    Piece  Start  Longest  Loose  Threads
        1    3,1        0      0        2
        1    2,2        0      0        3
        1    1,3        1      2        2  default
        1    4,2        1      2        2

    """
  with_tool(() => {
    expect run_command("--compare --thread 6", input: diamond) == CommandResult { stdout: listing }
    expect work("--start best", diamond) == work("--start 2,2", diamond)
    expect work("--start best --thread 6", diamond) == work("--start 3,1 --thread 6", diamond)
    expect work("--start 3,1 --thread 6", diamond).count("Fasten off.") == 2
    expect work("--start 2,2 --thread 6", diamond).count("Fasten off.") == 3
  })
}

test "--compare takes no --start" with scenarios {
  check_refused(
    "--compare --start {each("best", "1", "4,2")}",
    collar,
    "--compare lists every start, so leave out --start",
  )
}
