// Compares the dry run with what a beader counts, who follows the printed instructions.
import ./beader { Tally }
import ./chart { Chart }
import ./pieces { find_pieces }
import ./plan { plan_pair }
import ./reader { read_chart }
import ./shapes { DensePercent, Extent, followed, ragged_chart, small_charts }

fn figures_of(tally: Tally) -> Figures {
  Figures { longest: tally.longest, loose: tally.loose, threads: tally.threads }
}

// Starts every piece from a bead that `choice` picks.
fn check_figures(chart: Chart, choice: Size, capacity: Capacity? = none) {
  pieces = find_pieces(chart)
  pair = plan_pair(chart, pieces.map(piece => :bead(piece[choice % piece.size].place)), capacity)
  tallies = followed(pair.panel).tallies
  expect tallies.size == pieces.size
  for index, tally in tallies {
    start = Place { row: tally.start.row, column: tally.start.column }
    expect Mesh(pieces[index]).figures_from(start, capacity) == figures_of(tally)
  }

  expect followed(pair.partner).tallies.map(figures_of) == tallies.map(figures_of)
}

test "a bridge counts as loose, and a straight edge doesn't" {
  (chart, figures) = each(
    ("A", Figures { threads: 1 }),
    ("A B\n C\nD E\n F\nG H", Figures { threads: 1 }),
    (
      "A A A A A\n B B B B\nC       D\n E     F\nG H I J K\n L M N O",
      Figures { longest: 3, loose: 5, threads: 2 },
    ),
  )
  expect Mesh(read_chart(chart).beads).figures_from(Place { row: 1, column: 1 }) == figures
}

test "the figures are those of the instructions, for every small shape and start" {
  set_time_limit(120s)
  for chart in small_charts() {
    for choice in 0..find_pieces(chart)[0].size { check_figures(chart, choice) }
  }
}

test "the figures are those of the instructions, for ragged shapes" (
  seed: u64,
  rows: Extent,
  columns: Extent,
  filled: DensePercent,
  choice: Size,
) {
  check_figures(ragged_chart(seed, rows, columns, filled), choice)
}

test "the figures are those of the instructions, for large ragged shapes" {
  set_time_limit(120s)
  chart = ragged_chart(u64(each(0..25)), 20, 20, each(60, 70, 80, 90))
  for choice in 0..chart.beads.size by 23 { check_figures(chart, choice) }
}

test "the figures count the changes of a short thread, for large ragged shapes" {
  set_time_limit(120s)
  chart = ragged_chart(u64(each(0..10)), 20, 20, each(60, 80, 90, 100))
  for choice in 0..chart.beads.size by 23 { check_figures(chart, choice, 1 + choice % 40) }
}
