// The command: reads a chart from a file or standard input, and prints its sheet.
import cli
import io
import system
import ./plan
import ./reader
import ./sheet

// Reads a staggered bead chart, and prints the order in which to pick up its beads.
data Options {
  chart: cli.FileOrDash?,  // the chart to read, or else standard input
  start: Int?,  // start from this row, work down, and then work up (default: the top row)
}

Options is cli.Cli { chart as "CHART", start as "--start ROW" }

const has_unsupported: u8 = 1
const bad_input: u8 = 2
const output_lost: u8 = 3

fn read_input(path: Path?) -> List<u8> { io.reader_or_stdin(path).read_all() }

fn report(exit_code: u8, message: Str) -> u8 {
  io.report(exit_code, "beadorder: {system.unquoted_line(message)}")
}

fn main() -> u8 {
  options = cli.read<Options>("beadorder") catch e { return cli.report(e) }
  input = read_input(options.chart?.path()) catch e { return report(bad_input, "{e}") }
  chart = reader.read_chart(input) catch e { return report(bad_input, e.message()) }
  pair = plan.plan_pair(chart, options.start) catch e {
    return report(bad_input, "--start has to be a row of the panel, from {e.top} to {e.bottom}")
  }

  text = sheet.write_sheet(pair)
  io.with_stdout(add => add(text)) catch e {
    return report(output_lost, "the sheet is incomplete: {e}")
  }

  if pair.panel.unsupported.is_empty() { return 0 }
  pieces = pair.panel.unsupported.size.with_noun("piece is", "pieces are")
  report(has_unsupported, "{pieces} not joined to the panel. See UNSUPPORTED on the sheet")
}
