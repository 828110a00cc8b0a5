// Writes the sheet that a beader works from.
import unicode
import ./chart { Chart, color_counts }
import ./drawing { draw }
import ./instructions { write_instructions }
import ./plan { Pair, Plan }

pub fn write_sheet(pair: Pair) -> Text {
  [
    summary(pair.panel.chart),
    color_table(pair),
    instructions.key,
    write_side("PANEL", pair.panel),
    write_side("MIRRORED PARTNER", pair.partner),
  ].join("\n")
}

fn summary(chart: Chart) -> Text {
  size = "{chart.beads.size.with_noun("bead")} in {chart.width().with_noun("column")}"
  "{size} and {chart.height().with_noun("row")}\n"
}

// Each side's counts are of the beads that its own instructions pick up.
fn color_table(pair: Pair) -> Text {
  panel = color_counts(pair.panel.order)
  partner = color_counts(pair.partner.order)
  var lines: List<List<Text>> = [["Color", "Panel", "Partner", "Both"]]
  for color in panel.keys().sorted() {
    name = pair.panel.chart.names.get(color) else ""
    lines.push(count_line("{color} {name}".trim_end(), panel[color], partner[color]))
  }

  lines.push(count_line("Total", pair.panel.order.size, pair.partner.order.size))
  unicode.format_table(lines, [:left, :right, :right, :right])
}

fn count_line(label: Str, panel: Int, partner: Int) -> List<Text> {
  [label, panel.with_commas(), partner.with_commas(), (panel + partner).with_commas()]
}

fn write_side(title: Str, plan: Plan) -> Text {
  heading = "{title}\n{"=".repeat(title.size)}\n\n"
  heading + draw(plan.chart) + unsupported_list(plan) + write_instructions(plan)
}

fn unsupported_list(plan: Plan) -> Text {
  if plan.unsupported.is_empty() { return "" }

  var text = "\nUNSUPPORTED: nothing holds these beads, so each starts a separate piece.\n"
  for index in plan.unsupported {
    bead = plan.order[index]
    text.add("  {bead.color} at row {bead.place.row}, column {bead.place.column}\n")
  }

  text
}
