// Finds the best starts as a beader would have to: by printing a sheet from every bead.
import ./beader { Tally }
import ./chart { Chart }
import ./comparison { write_comparison }
import ./pieces { find_pieces }
import ./plan { plan_pair }
import ./shapes { DensePercent, Length, SmallExtent, followed, ragged_chart, small_charts }

// Returns each start that a piece was seen to have, best first.
fn tried_starts(chart: Chart, capacity: Capacity?) -> List<List<Tally>> {
  sheets =
    chart.beads.map(bead => followed(plan_pair(chart, [:bead(bead.place)], capacity).panel).tallies)
  List.filled_by(sheets[0].size, piece => {
    Set.of(sheets.map(tallies => tallies[piece]))
      .keys()
      .sorted_by(it => [it.longest, it.loose, it.threads, it.start.row, it.start.column])
  })
}

fn check_starts(chart: Chart, capacity: Capacity? = none) {
  tried = tried_starts(chart, capacity)
  expect followed(plan_pair(chart, [:best], capacity).panel).tallies
    == tried.map(starts => starts[0])

  usual = followed(plan_pair(chart, [], capacity).panel).tallies
  var wanted: List<Text> = ["Piece Start Longest Loose Threads"]
  for index, starts in tried {
    for it in starts {
      figures = "{it.longest} {it.loose} {it.threads}"
      mark = if it == usual[index] { " default" } else { "" }
      wanted.push("{index + 1} {it.start.row},{it.start.column} {figures}{mark}")
    }
  }

  printed = write_comparison(find_pieces(chart), capacity)
  expect printed.lines().map(line => line.words().list().join(" ")) == wanted
}

test "the best start and the table agree with the sheets, for every small shape" {
  set_time_limit(120s)
  for chart in small_charts() { check_starts(chart) }
}

test "the best start and the table agree with the sheets, for ragged shapes" (
  seed: u64,
  rows: SmallExtent,
  columns: SmallExtent,
  filled: DensePercent,
) {
  check_starts(ragged_chart(seed, rows, columns, filled))
}

test "they agree with the sheets for a short thread too, for every small shape" {
  set_time_limit(120s)
  for index, chart in small_charts() { check_starts(chart, 1 + index % 7) }
}

test "they agree with the sheets for a short thread too, for ragged shapes" (
  seed: u64,
  rows: SmallExtent,
  columns: SmallExtent,
  filled: DensePercent,
  capacity: Length,
) {
  check_starts(ragged_chart(seed, rows, columns, filled), capacity)
}
