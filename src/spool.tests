// Compares the instructions for a short thread with the usual ones, marked up by a plain model.
import ./beader { Beader, WorkedRow }
import ./chart { Chart }
import ./instructions { write_instructions }
import ./plan { Plan, plan_pair }
import ./reader { read_chart }
import ./shapes { DensePercent, Extent, Length, followed, ragged_chart, small_charts }

// Goes down the usual instructions with a pencil. The beads of each row, and where its thread comes
// out, are as a beader found them.
fn marked_up(usual: Plan, capacity: Int) -> List<Text> {
  rows = followed(usual).rows
  printed = write_instructions(usual)
  var lines = List<Text>(), begun = 0, on_thread = 0
  for line in printed.lines() {
    if line.starts_with("  Row") {
      on_thread += rows[begun].beads
      begun += 1
    }

    if line.ends_with("Fasten off.") { on_thread = 0 }
    replaced = ["Turn.", "Odd turn.", "Weave through"].filter_map(words => line.find_bytes(words))
    if replaced is [margin] and on_thread > capacity {
      label = lines.find_last_where(it => it.starts_with("  Row")) else panic("no row before")
      var end = if line.starts_with("  Row") { lines.size } else { label }
      while not lines[end - 1].starts_with("  ") { end -= 1 }  // This skips a part's heading.
      lines.insert(end, "{" ".repeat(margin)}Fasten off.")
      lines.push("{line[..margin]}{new_thread_line(rows[begun - 1])}")
      on_thread = rows[begun - 1].beads
    } else {
      lines.push(line)
    }
  }

  lines
}

fn new_thread_line(row: WorkedRow) -> Text {
  spot = row.from else panic("starting rows come out of no bead")
  side = if row.pointing == 1 { "right" } else { "left" }
  "New thread, coming out {side} of row {spot.row}, column {spot.column}."
}

// Returns the beads of each row, thread by thread.
fn threads_of(beader: Beader) -> List<List<Int>> {
  beader.rows.chunks_by(row => row.thread).map(rows => rows.map(row => row.beads))
}

fn check_side(short: Plan, usual: Plan, capacity: Int) {
  expect write_instructions(short).lines().map(line => "{line}") == marked_up(usual, capacity)

  // The needle makes the same fabric, in the same order, and never runs out of thread.
  (made, wanted) = (followed(short), followed(usual))
  expect made.beads.entry_list() == wanted.beads.entry_list() and made.links == wanted.links
  expect threads_of(made).all(rows => rows.size == 1 or rows.sum() <= capacity)
}

fn check_chart(chart: Chart, capacity: Capacity, choice: Size) {
  start = chart.beads[choice % chart.beads.size].place
  usual = plan_pair(chart, [:bead(start)])
  short = plan_pair(chart, [:bead(start)], capacity)
  check_side(short.panel, usual.panel, capacity)
  check_side(short.partner, usual.partner, capacity)
  expect threads_of(followed(short.partner)) == threads_of(followed(short.panel))
}

fn threads(chart: Str, capacity: Capacity) -> List<List<Int>> {
  threads_of(followed(plan_pair(read_chart(chart), [], capacity).panel))
}

const band = "G R G\n G R G\nR G R\n R G R\nG R G\n G R G\n"

test "a thread can be filled exactly" {
  expect threads(band, 18) == [[6, 3, 3, 3, 3]]
  expect threads(band, 17) == [[6, 3, 3, 3], [3]]
  expect threads(band, 9) == [[6, 3], [3, 3, 3]]
}

test "a row that's too long for any thread has one to itself" {
  expect threads(band, each(1, 5)) == [[6], [3], [3], [3], [3]]
  expect threads("A\n B\nC D E F\n G H I\nJ\n K", 4) == [[2, 2], [5], [1, 1]]
}

test "the count begins again at each thread that the sheet already calls for" {
  two_points = "A A A A\n B B B B\nC C   C\n D     D\nE     E"
  expect threads(two_points, 100).size == 2
  expect threads(two_points, 12) == threads(two_points, 100)
  expect threads("A A   B B\n A     B\nA A   B B", 5) == [[3, 2], [3, 2]]
}

test "only the changes of thread differ, for every small shape" {
  set_time_limit(120s)
  for index, chart in small_charts() { check_chart(chart, 1 + index % 7, index) }
}

test "only the changes of thread differ, for ragged shapes" (
  seed: u64,
  rows: Extent,
  columns: Extent,
  filled: DensePercent,
  capacity: Length,
  choice: Size,
) {
  check_chart(ragged_chart(seed, rows, columns, filled), capacity, choice)
}

test "only the changes of thread differ, for large ragged shapes" {
  set_time_limit(120s)
  chart = ragged_chart(u64(each(0..10)), 20, 20, each(60, 80, 90, 100))
  check_chart(chart, each(1, 7, 20, 45), 50)
}
