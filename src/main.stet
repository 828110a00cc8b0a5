// The command: reads a chart from a file or standard input, and prints its sheet.
import cli
import io
import system
import ./chart { Place }
import ./comparison
import ./pieces { find_pieces }
import ./plan
import ./reader
import ./sheet
import ./spool { Capacity }
import ./starts { Choice, Refusal }

// Reads a staggered bead chart, and prints the order in which to pick up its beads.
data Options {
  chart: cli.FileOrDash?,  // the chart to read, or else standard input
  // where to start, in place of the top: ROW for the panel's longest stretch in that row,
  // ROW,COLUMN for the stretch at that bead of the PANEL drawing, or best for the best start of
  // each piece that no other value is for. The later of two values for one piece counts
  start: List<Text>,
  // in place of the sheet, list each piece's starts, best first. The best has the fewest columns
  // in its longest Widen or Bridge (Longest), then in all of them together (Loose), and then the
  // fewest threads to fasten off (Threads)
  compare: Bool,
  // change thread between rows, so that none picks up more than N beads. A longer row has a thread
  // to itself. Threads then counts these too, for --compare and best. The last N counts
  thread: List<cli.AnyText>,
}

Options is cli.Cli {
  chart as "CHART", start as "--start WHERE", thread as "--thread N"
}

const has_unsupported: u8 = 1
const bad_input: u8 = 2
const output_lost: u8 = 3

fn read_input(path: Path?) -> List<u8> { io.reader_or_stdin(path).read_all() }

fn report(exit_code: u8, message: Str) -> u8 {
  io.report(exit_code, "beadorder: {system.unquoted_line(message)}")
}

table BadValue | message: Str {
  malformed    | "--start has to be ROW, ROW,COLUMN or best"
  too_large    | "--start is out of range (see --help)"
  not_beads    | "--thread has to be a number of beads, 1 or more"
}

fn read_choice(value: Str) -> Choice {
  match value.split(',').list() {
    ["best"] => :best
    [row] => :row(read_number(row))
    [row, column] => :bead(Place { row: read_number(row), column: read_number(column) })
    else => fail BadValue.malformed
  }
}

fn read_number(text: Str) -> Int {
  digits = text.strip_prefix("-") else text.trim_prefix("+")
  if not is_digits(digits) { fail BadValue.malformed }
  text.to_int() else fail BadValue.too_large
}

fn read_capacity(value: Str) -> Capacity {
  if not is_digits(value.trim_prefix("+")) { fail BadValue.not_beads }

  // A number that's too large for an Int is more beads than any chart has, and so is this one.
  Capacity.of(value.to_int() else Int.max_value()) else fail BadValue.not_beads
}

fn is_digits(text: Str) -> Bool {
  not text.is_empty() and text.bytes.all(byte => byte.is_digit())
}

fn explain(refusal: Refusal) -> Text {
  match refusal {
    :no_such_row(top, bottom) => "--start has to be a row of the panel, from {top} to {bottom}"
    :no_such_bead(place) => "there is no bead at row {place.row}, column {place.column}"
  }
}

fn main() -> u8 {
  options = cli.read<Options>("beadorder") catch e { return cli.report(e) }
  if options.compare and not options.start.is_empty() {
    return report(bad_input, "--compare lists every start, so leave out --start")
  }

  choices = options.start.map(value => read_choice(value)) catch e {
    return report(bad_input, e.message)
  }

  capacities = options.thread.map(value => read_capacity(value.text())) catch e {
    return report(bad_input, e.message)
  }

  capacity = capacities.last()
  input = read_input(options.chart?.path()) catch e { return report(bad_input, "{e}") }
  chart = reader.read_chart(input) catch e { return report(bad_input, e.message()) }
  if options.compare {
    pieces = find_pieces(chart)
    listing = comparison.write_comparison(pieces, capacity)
    return print("table", listing, unsupported: pieces.size - 1)
  }

  pair = plan.plan_pair(chart, choices, capacity) catch e { return report(bad_input, explain(e)) }
  print("sheet", sheet.write_sheet(pair), unsupported: pair.panel.unsupported.size)
}

// Returns the exit code.
fn print(what: Str, text: Str, unsupported: Int) -> u8 {
  io.with_stdout(add => add(text)) catch e {
    return report(output_lost, "the {what} is incomplete: {e}")
  }

  if unsupported == 0 { return 0 }
  pieces = unsupported.with_noun("piece is", "pieces are")
  report(has_unsupported, "{pieces} not joined to the panel. See UNSUPPORTED on the sheet")
}
