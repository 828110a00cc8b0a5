// Draws a chart with the row and column numbers that the instructions use.
import ./chart { Chart }

pub fn draw(chart: Chart) -> Text {
  margin = "{chart.height()}".size + 2
  by_row = chart.beads.sorted().group_by(bead => bead.place.row)
  var lines = ruler(chart.width(), margin)
  for row in 1..=chart.height() {
    var line = "{row}".pad_start(margin)
    for bead in by_row.get(row) else [] {
      line.add(" ".repeat(margin + offset(bead.place.column) - line.size))
      line.push_char(bead.color)
    }

    lines.push(line)
  }

  lines.map(line => "{line}\n").join("")
}

// Two characters for each column make the beads look about as tall as they are.
fn offset(column: Int) -> Int { 2 * column + 1 }

// Each column's number is written downward, with one digit on each line.
fn ruler(width: Int, margin: Int) -> List<Text> {
  digits = "{width}".size
  List.filled_by(digits, digit => {
    var line = " ".repeat(margin)
    for column in 1..=width {
      line.add(" ".repeat(margin + offset(column) - line.size))
      line.push_char(Char("{column}".pad_start(digits)[digit]))
    }

    line
  })
}
