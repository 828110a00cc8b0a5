// The command: reads a chart from a file or standard input, and prints its sheet.
import cli
import io
import system
import ./comparison
import ./options { Options }
import ./pieces { find_pieces }
import ./plan
import ./reader
import ./sheet

const has_unsupported: u8 = 1
const bad_input: u8 = 2
const output_lost: u8 = 3

fn read_input(path: Path?) -> List<u8> { io.reader_or_stdin(path).read_all() }

fn report(exit_code: u8, message: Str) -> u8 {
  io.report(exit_code, "beadorder: {system.unquoted_line(message)}")
}

fn main() -> u8 {
  options = cli.read<Options>("beadorder") catch e { return cli.report(e) }
  choices = options.choices() catch e { return report(bad_input, e.message()) }
  capacity = options.capacity() catch e { return report(bad_input, e.message()) }
  input = read_input(options.chart?.path()) catch e { return report(bad_input, "{e}") }
  chart = reader.read_chart(input) catch e { return report(bad_input, e.message()) }
  if options.compare {
    pieces = find_pieces(chart)
    listing = comparison.write_comparison(pieces, capacity)
    return print("table", listing, unsupported: pieces.size - 1)
  }

  pair = plan.plan_pair(chart, choices, capacity) catch e { return report(bad_input, e.message()) }
  print("sheet", sheet.write_sheet(pair), unsupported: pair.panel.unsupported.size)
}

// Returns the exit code.
fn print(what: Str, text: Str, unsupported: Int) -> u8 {
  io.with_stdout(add => add(text)) catch e {
    return report(output_lost, "the {what} is incomplete: {e}")
  }

  if unsupported == 0 { return 0 }
  pieces = unsupported.with_noun("piece is", "pieces are")
  report(has_unsupported, "{pieces} not joined to the panel. See UNSUPPORTED on the sheet")
}
