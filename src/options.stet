// Reads the command line. The comments in Options are what --help prints.
import cli
import ./chart { Place }
import ./spool { Capacity }
import ./starts { Choice }

// Reads a staggered bead chart, and prints the order in which to pick up its beads.
pub data Options {
  chart: cli.FileOrDash?,  // the chart to read, or else standard input
  // where to start, in place of the top: ROW for the panel's longest stretch in that row,
  // ROW,COLUMN for the stretch at that bead of the PANEL drawing, or best for the best start of
  // each piece that no other value is for. The later of two values for one piece counts
  start: List<Text>,
  // in place of the sheet, list each piece's starts, best first. The best has the fewest columns
  // in its longest Widen or Bridge (Longest), then in all of them together (Loose), and then the
  // fewest threads to fasten off (Threads)
  compare: Bool,
  // change thread between rows, so that none picks up more than N beads. A longer row has a thread
  // to itself. Threads then counts these too, for --compare and best. The last N counts
  thread: List<cli.AnyText>,
}

pub Options is cli.Cli {
  chart as "CHART", start as "--start WHERE", thread as "--thread N"
}

pub type OptionError = start_with_compare | bad_start | start_too_large | bad_thread

pub fn OptionError.message(self) -> Text {
  match self {
    :start_with_compare => "--compare lists every start, so leave out --start"
    :bad_start => "--start has to be ROW, ROW,COLUMN or best"
    :start_too_large => "--start is out of range (see --help)"
    :bad_thread => "--thread has to be a number of beads, 1 or more"
  }
}

// Returns what each --start asks for.
pub fn Options.choices(self) -> List<Choice> {
  if @compare and not @start.is_empty() { fail OptionError.start_with_compare }
  @start.map(value => read_start(value))
}

// Returns what the last --thread asks for. The earlier ones are checked too.
pub fn Options.capacity(self) -> Capacity? {
  @thread.map(value => read_thread(value.text())).last()
}

fn read_start(value: Str) -> Choice {
  match value.split(',').list() {
    ["best"] => :best
    [row] => :row(read_row_or_column(row))
    [row, column] =>
      :bead(Place { row: read_row_or_column(row), column: read_row_or_column(column) })
    else => fail OptionError.bad_start
  }
}

fn read_row_or_column(text: Str) -> Int {
  digits = text.strip_prefix("-") else text.trim_prefix("+")
  if not is_digits(digits) { fail OptionError.bad_start }
  text.to_int() else fail OptionError.start_too_large
}

fn read_thread(value: Str) -> Capacity {
  if not is_digits(value.trim_prefix("+")) { fail OptionError.bad_thread }

  // A number that's too large for an Int is more beads than any chart has, and so is this one.
  Capacity.of(value.to_int() else Int.max_value()) else fail OptionError.bad_thread
}

fn is_digits(text: Str) -> Bool {
  not text.is_empty() and text.bytes.all(byte => byte.is_digit())
}
