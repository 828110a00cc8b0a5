// Writes the sheet that a beader works from.
import unicode
import ./chart { Chart, color_counts }

pub fn write_sheet(chart: Chart) -> Text {
  size = "{chart.beads.size.with_noun("bead")} in {chart.width().with_noun("column")}"
  "{size} and {chart.height().with_noun("row")}\n\n{color_table(chart)}"
}

fn color_table(chart: Chart) -> Text {
  counts = color_counts(chart.beads)
  var lines: List<List<Text>> = [["Color", "Beads"]]
  for color in counts.keys().sorted() {
    label = if chart.names.get(color) is some(name) { "{color} {name}" } else { "{color}" }
    lines.push([label, counts[color].with_commas()])
  }

  lines.push(["Total", chart.beads.size.with_commas()])
  unicode.format_table(lines, [:left, :right])
}
