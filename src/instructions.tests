import ./beader { Spot }
import ./chart { Chart }
import ./plan { Pair, plan_pair }
import ./reader { read_chart }
import ./shapes { DensePercent, Extent, followed, ragged_chart, small_charts }

fn touch(a: Spot, b: Spot) -> Bool {
  (a.row - b.row).abs() == 1 and (a.column - b.column).abs() == 1
}

fn spot_of(bead: Bead) -> Spot { Spot { row: bead.place.row, column: bead.place.column } }

// Returns the size of each group of beads that hang together, by each bead in it.
fn group_sizes(spots: [Spot]) -> Map<Spot, Int> {
  var groups = List<List<Spot>>()
  for spot in spots {
    merged = groups.filter(group => group.any(other => touch(spot, other))).join([]) + [spot]
    groups.retain(group => not merged.has(group[0]))
    groups.push(merged)
  }

  Map.of_pairs(groups.flat_map(group => group.map(spot => (spot, group.size))))
}

fn check_followed(plan: Plan) {
  drawn = Map.of(plan.chart.beads, bead => (spot_of(bead), bead.color))
  spots = drawn.keys()
  made = followed(plan)
  expect made.beads == drawn
  expect made.beads.keys() == plan.order.map(bead => spot_of(bead))

  // The fabric has no slits: the thread joins every two beads that touch.
  for upper in spots {
    for lower in spots {
      if lower.row > upper.row and touch(upper, lower) { expect made.links.has((upper, lower)) }
    }
  }

  // Each group is started only once, and all but the largest are reported.
  sizes = group_sizes(spots)
  expect made.strands.sum(spot => sizes[spot]) == spots.size
  expect sizes[made.strands[0]] == sizes.values().max()
  expect plan.unsupported.map(index => spot_of(plan.order[index])) == made.strands[1..]
}

// Tries the usual start, and those from a row of the panel and from a bead that `choice` picks.
fn check_chart(chart: Chart, choice: Size = 1) {
  usual = plan_pair(chart)
  check_pair(chart, usual)

  panel = usual.panel.order[..usual.panel.unsupported.first() else chart.beads.size]
  start = panel[choice % panel.size].place.row
  chosen = plan_pair(chart, [:row(start)])
  check_pair(chart, chosen)

  wanted = chart.beads[choice % chart.beads.size]
  named = plan_pair(chart, [:bead(wanted.place)])
  check_pair(chart, named)
  check_named(named.panel, spot_of(wanted))
  expect named.panel.unsupported.size == usual.panel.unsupported.size

  rows = panel.map(bead => bead.place.row).sorted()
  (top, bottom) = (rows[0], rows[rows.size - 1])
  check_start(usual.panel, panel, top)
  check_start(chosen.panel, panel, if start == bottom and top < bottom { start - 1 } else { start })
}

// The first strand is the longest unbroken stretch of the panel in this row and the one below.
fn check_start(plan: Plan, panel: [Bead], upper: Int) {
  in_rows = panel.filter(bead => upper <= bead.place.row <= upper + 1)
  strand = plan.sections[0].rows[0].steps[0].beads
  expect strand.all(bead => in_rows.has(bead)) and strand.any(bead => bead.place.row == upper)
  expect strand.size == group_sizes(in_rows.map(bead => spot_of(bead))).values().max()
}

// One strand is all that hangs together with the bead, in its row and the one below. If no bead
// below touches it, that's the row above instead.
fn check_named(plan: Plan, named: Spot) {
  spots = plan.chart.beads.map(bead => spot_of(bead))
  is_upper = spots.any(spot => spot.row > named.row and touch(spot, named))
  upper = if is_upper { named.row } else { named.row - 1 }
  in_rows = spots.filter(spot => upper <= spot.row <= upper + 1)
  strand = plan.sections
      .filter(section => section.origin is :start)
      .map(section => section.rows[0].steps[0].beads.map(bead => spot_of(bead)))
      .first_where(strung => strung.has(named))
    else panic("the bead isn't in any starting rows")
  expect strand.all(spot => in_rows.has(spot)) and strand.size == group_sizes(in_rows)[named]
}

fn check_pair(chart: Chart, pair: Pair) {
  check_followed(pair.panel)
  check_followed(pair.partner)

  // The partner picks up the same colors in the same order, from the other side.
  width = chart.beads.map(bead => bead.place.column).max() else 0
  expect pair.partner.order.map(bead => (bead.color, bead.place.row, bead.place.column))
    == pair.panel.order.map(bead => (bead.color, bead.place.row, width + 1 - bead.place.column))
}

test "following the instructions makes the chart, for every small shape" {
  set_time_limit(120s)
  for index, chart in small_charts() { check_chart(chart, index + 1) }
}

test "following the instructions makes the chart, for ragged shapes" (
  seed: u64,
  rows: Extent,
  columns: Extent,
  filled: DensePercent,
  start: Size,
) {
  check_chart(ragged_chart(seed, rows, columns, filled), start)
}

test "following the instructions makes the chart, for large ragged shapes" {
  set_time_limit(120s)
  check_chart(ragged_chart(u64(each(0..25)), 20, 20, each(60, 70, 80, 90)), 50)
}

test "a thread is fastened off when a part's next row begins on other finished work" {
  check_chart(ragged_chart(12, 5, 20, 87))
}

test "a long row is wrapped to fit the page" {
  chart = read_chart("{"R G ".repeat(30)}\n{" B".repeat(60)}\n{"R G ".repeat(30)}")
  expect write_instructions(plan_pair(chart).panel).lines().size > 9
  check_chart(chart)
}
