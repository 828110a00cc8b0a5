// Writes the sheet that a beader works from.
import unicode
import ./chart { Chart, color_counts }
import ./instructions { write_instructions }
import ./plan { Plan }

pub fn write_sheet(panel: Plan) -> Text {
  var blocks: List<Text> = [summary(panel.chart), color_table(panel.chart)]
  if not panel.unsupported.is_empty() { blocks.push(unsupported_list(panel)) }
  blocks.push(instructions.key + write_instructions(panel))
  blocks.join("\n")
}

fn summary(chart: Chart) -> Text {
  size = "{chart.beads.size.with_noun("bead")} in {chart.width().with_noun("column")}"
  "{size} and {chart.height().with_noun("row")}\n"
}

fn unsupported_list(plan: Plan) -> Text {
  var text = "UNSUPPORTED: nothing holds these beads, so each starts a separate piece.\n"
  for index in plan.unsupported {
    bead = plan.order[index]
    text.add("  {bead.color} at row {bead.place.row}, column {bead.place.column}\n")
  }

  text
}

fn color_table(chart: Chart) -> Text {
  counts = color_counts(chart.beads)
  var lines: List<List<Text>> = [["Color", "Beads"]]
  for color in counts.keys().sorted() {
    label = if chart.names.get(color) is some(name) { "{color} {name}" } else { "{color}" }
    lines.push([label, counts[color].with_commas()])
  }

  lines.push(["Total", chart.beads.size.with_commas()])
  unicode.format_table(lines, [:left, :right])
}
