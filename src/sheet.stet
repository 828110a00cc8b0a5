// Writes the sheet that a beader works from.
import unicode
import ./chart { Bead, Chart, Color, color_counts, count_color }
import ./drawing { draw }
import ./instructions { write_instructions }
import ./plan { Pair, Plan }

pub fn write_sheet(pair: Pair) -> Text {
  [
    summary(pair.panel.chart),
    unicode.format_table(color_table(pair), [:left, :right, :right, :right]),
    instructions.key,
    write_side("PANEL", pair.panel),
    write_side("MIRRORED PARTNER", pair.partner),
  ].join("\n")
}

fn summary(chart: Chart) -> Text {
  size = "{chart.beads.size.with_noun("bead")} in {chart.width().with_noun("column")}"
  "{size} and {chart.height().with_noun("row")}\n"
}

data Tally { color: Color, panel: Int, partner: Int }

// Each side's counts are of the beads that its own instructions pick up.
fn tallies(pair: Pair) -> List<Tally> {
  // Each of the chart's colors is there once, with the chart's number of it for both sides.
  claim result.all_distinct(tally => tally.color)
  claim every color: Color {
    (count_color(pair.panel.chart.beads, color) > 0) == any tally in result { tally.color == color }
  }

  claim every tally in result {
    tally.panel == count_color(pair.panel.chart.beads, tally.color) and tally.partner == tally.panel
  }

  panel = color_counts(pair.panel.order)
  partner = color_counts(pair.partner.order)
  colors = panel.keys().sorted()
  prove every color: Color { colors.has(color) == panel.has(color) }
  colors.map(color => Tally { color, panel: panel[color], partner: partner[color] })
}

// Returns the cells of each line.
fn color_table(pair: Pair) -> List<List<Text>> {
  claim if tallies(pair) returns all {
    result.size == all.size + 2 and every index, tally in all {
      shows_color(result[index + 1], tally.color, pair.panel.chart)
    }
  }

  claim result.last() is some(total) and shows_count(total, pair.panel.chart.beads.size)

  var lines: List<List<Text>> = [["Color", "Panel", "Partner", "Both"]]
  all = tallies(pair)
  for at, tally in all {
    invariant lines.size == at + 1
    invariant every index in 0..at {
      shows_color(lines[index + 1], all[index].color, pair.panel.chart)
    }

    lines.push(count_line(color_label(tally.color, pair.panel.chart), tally.panel, tally.partner))
  }

  lines.push(count_line("Total", pair.panel.order.size, pair.partner.order.size))
  lines
}

spec fn shows_color(cells: [Text], color: Color, chart: Chart) -> Bool {
  shows_count(cells, count_color(chart.beads, color)) and cells[0].starts_with("{color}")
}

// Whether a line asks for this many beads for each side, and twice as many for both.
spec fn shows_count(cells: [Text], count: Int) -> Bool {
  cells.size == 4
    and cells[1] == decimal_with_commas(count)
    and cells[2] == decimal_with_commas(count)
    and cells[3] == decimal_with_commas(2 * count)
}

fn color_label(color: Color, chart: Chart) -> Text {
  if chart.names.get(color) is some(name) { "{color} {name}" } else { "{color}" }
}

fn count_line(label: Str, panel: Int, partner: Int) -> List<Text> {
  [label, panel.with_commas(), partner.with_commas(), (panel + partner).with_commas()]
}

fn write_side(title: Str, plan: Plan) -> Text {
  heading = "{title}\n{"=".repeat(title.size)}\n\n"
  heading + draw(plan.chart) + unsupported_list(plan) + write_instructions(plan)
}

const unsupported_heading =
  "\nUNSUPPORTED: nothing holds these beads, so each starts a separate piece.\n"

spec fn listing(order: [Bead], index: Int) -> [u8] {
  bead = order.get(index) else return []
  "  {bead.color} at row {bead.place.row}, column {bead.place.column}\n".bytes
}

fn unsupported_list(plan: Plan) -> Text {
  claim if plan.unsupported.is_empty() {
    result == ""
  } else {
    result.bytes
      == unsupported_heading.bytes + plan.unsupported.flat_map(index => listing(plan.order, index))
  }

  if plan.unsupported.is_empty() { return "" }

  var text: Text = unsupported_heading
  for index in plan.unsupported {
    bead = plan.order[index]
    text.add("  {bead.color} at row {bead.place.row}, column {bead.place.column}\n")
  }

  text
}
