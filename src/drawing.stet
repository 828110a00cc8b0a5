// Draws a chart with the row and column numbers that the instructions use.
part proofs/drawing

import ./chart { Bead, Chart, is_color }

pub fn draw(chart: Chart) -> Text {
  proved require chart.is_valid()

  margin = "{chart.height()}".size + 2
  lines = ruler(chart.width(), margin) + draw_rows(chart, margin)
  lines.map(line => "{line}\n").join("")
}

// Whether a line has the row's number, the letter of each of its beads at that bead's column, and
// nothing else.
spec fn shows_row(line: [u8], row: Int, beads: [Bead], margin: Int) -> Bool {
  line.size >= margin >= 0
    and line[..margin] == signed_decimal(row).pad_start(margin, ' ')
    and (every bead in beads {
      if bead.place.row == row {
        line.get(position(bead.place.column, margin)) is some(byte) and Int(byte) == Int(bead.color)
      }
    })
    and every x in margin..line.size {
      line[x] == ' ' or any bead in beads {
        bead.place.row == row and position(bead.place.column, margin) == x
      }
    }
}

spec fn position(column: Int, margin: Int) -> Int { margin + 2 * column + 1 }

fn draw_rows(chart: Chart, margin: Int) -> List<Text> {
  proved require chart.is_valid() and signed_decimal(chart.height()).size <= margin
  claim result.size == chart.height()
  claim every index, line in result { shows_row(line, index + 1, chart.beads, margin) }

  sorted = chart.beads.sorted()
  proof permutation_distinct(sorted, chart.beads, bead => bead.place)
  proof permutation_has_same_items(sorted, chart.beads)
  by_row = sorted.group_by(bead => bead.place.row)
  var lines = List<Text>()
  for index in 0..chart.height() {
    invariant lines.size == index
    invariant every above, line in lines { shows_row(line, above + 1, chart.beads, margin) }

    row = index + 1
    beads = by_row.get(row) else []
    prove beads == sorted.filter(bead => bead.place.row == row)
    proof larger_number_is_no_shorter(row, chart.height())
    lines.push(draw_row(row, beads, margin))
  }

  lines
}

fn draw_row(row: Int, beads: [Bead], margin: Int) -> Text {
  proved require signed_decimal(row).size <= margin
  proved require every bead in beads {
    bead.place.row == row and bead.place.column >= 1 and is_color(bead.color)
  }

  proved require every at in 1..beads.size { beads[at - 1].place.column < beads[at].place.column }
  claim shows_row(result, row, beads, margin)

  proof digits_take_one_byte(row)
  var line = "{row}".pad_start(margin)
  for bead in beads { put(edit line, bead.color, bead.place.column, margin) }

  line
}

// Two characters for each column make the beads look about as tall as they are.
fn put(edit line: Text, character: Char, column: Int, margin: Int) {
  proved require Int(character) < 128 and line.size <= position(column, margin)
  claim line.size == position(column, margin) + 1 and Int(line[line.size - 1]) == Int(character)
  claim line.bytes[..old line.size] == (old line).bytes
  claim every x in old line.size..line.size - 1 { line[x] == ' ' }

  line.add(" ".repeat(margin + 2 * column + 1 - line.size))
  line.push_char(character)
}

// Each column's number is written downward, with one digit on each line.
fn ruler(width: Int, margin: Size) -> List<Text> {
  claim every column in 1..=width { signed_decimal(column).size <= result.size }
  claim every digit, line in result {
    every column in 1..=width { shows_digit(line, column, digit, result.size, margin) }
  }

  digits = "{width}".size
  prove every column in 1..=width { signed_decimal(column).size <= digits } by {
    larger_number_is_no_shorter(column, width)
  }

  List.filled_by(digits, digit => ruler_line(width, digit, digits, margin))
}

spec fn shows_digit(line: [u8], column: Int, digit: Int, digits: Int, margin: Int) -> Bool {
  line.get(position(column, margin)) is some(byte)
    and signed_decimal(column).pad_start(digits, ' ').get(digit) == byte
}

fn ruler_line(width: Int, digit: Int, digits: Int, margin: Size) -> Text {
  claim every column in 1..=width { shows_digit(result, column, digit, digits, margin) }

  var line = " ".repeat(margin)
  for done in 0..width {
    column = done + 1
    put(edit line, Char("{column}".pad_start(digits)[digit]), column, margin)
  }

  line
}
