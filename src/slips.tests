// Tests the rule for slips: first what it blames, and then the loose beads that it lets be. The
// whole messages are tested in command/slips.tests.
import ./lattice { Bits, Cell, FirstColumn, Style, any_style }
import ./reader { beads_of, error_of, read_chart }

// A packed panel may have a border, which is all dots, or is beads with a dot in each corner.
type Border = absent | dotted | dotted_corners

fn Style.draw_any_panel(self, columns: Int, lines: Int) -> List<Mark> {
  border = if @layout is :staggered { Border.absent } else { each(Border.all) }
  if border is :absent { return @draw(@cells(columns, lines)) }

  @draw_dotted(@cells(columns + 2, lines + 2), cell => {
    (is_inner_column, is_inner_line) = (0 < cell.column <= columns, 0 < cell.line <= lines)
    if border is :dotted {
      is_inner_column and is_inner_line
    } else {
      is_inner_column or is_inner_line
    }
  })
}

// Dots are only blamed if no letter has slipped.
fn check_blamed(style: Style, marks: [Mark], slipped: [Mark]) {
  letters = slipped.filter(mark => mark.symbol != dot)
  blamed = if letters.is_empty() { slipped } else { letters }
  _ = style.read(marks) catch e {
    expect (e.first, e.count) == (blamed[0], blamed.size)
    return
  }

  panic("a slip was accepted")
}

// Moves every line from `top` down, and checks that the side with fewer letters is blamed.
fn check_moved(style: Style, drawn: [Mark], top: Int, right: Int, down: Int) {
  above = drawn.filter(mark => mark.y < top)
  below = drawn
    .filter(mark => mark.y >= top)
    .map(mark => Mark { ..mark, x: mark.x + right, y: mark.y + down, line: mark.line + down })

  // It can't be told which side has moved if they're the same size.
  lead = above.count(mark => mark.symbol != dot) - below.count(mark => mark.symbol != dot)
  if lead != 0 {
    check_blamed(style, above + below, if lead < 0 { above } else { below })
  }
}

// What moves along with a letter. A blank line too many or too few moves the rest of the chart.
type Along = nothing | its_line | the_rest

table moves_too(along: Along, is_itself: Bool, lines_below: Int) -> Bool {
  :nothing  | true | _   => true
  :its_line | _    | 0   => true
  :the_rest | _    | 0.. => true
  _         | _    | _   => false
}

fn in_reading_order(marks: [Mark]) -> List<Mark> { marks.sorted_by(mark => (mark.y, mark.x)) }

test "whatever slips off its spacing is blamed, and nothing else is" {
  style = any_style([1, 2, 3, 4, 6])
  drawn = style.draw_any_panel(each(5, 6), lines: each(4, 5))
  gap = if style.layout is :staggered { 2 * style.across } else { style.across }
  for start in drawn {
    for slip in 1 - gap..gap {
      if slip == 0 { continue }

      // The letter slips alone, or a stray space takes the rest of its line along.
      for last in [start.x, Int.max_value()] {
        var letters = copy drawn, slipped = List<Mark>()
        for edit letter in letters {
          if letter.y == start.y and start.x <= letter.x <= last {
            letter.x += slip
            slipped.push(letter)
          }
        }

        if letters.all(letter => letter.x >= 0) { check_blamed(style, letters, slipped) }
      }
    }
  }
}

test "whatever slips up or down off its spacing is blamed, and nothing else is" {
  style = Style { ..any_style([1, 2, 3]), down: each(2..=4) }
  drawn = style.draw_any_panel(each(5, 6), lines: 5)
  along = each(Along.all)
  for start in drawn {
    for slip in 1 - style.down..style.down {
      if slip == 0 { continue }

      var slipped = List<Mark>(), stayed = List<Mark>()
      for letter in drawn {
        if moves_too(along, letter == start, letter.y - start.y) {
          slipped.push(Mark { ..letter, y: letter.y + slip, line: letter.line + slip })
        } else {
          stayed.push(letter)
        }
      }

      // If most of the chart has moved, it's the others that are out of line.
      blamed = if slipped.size < stayed.size { slipped } else { stayed }
      if blamed.is_empty() or slipped[0].y < 0 { continue }
      check_blamed(style, in_reading_order(slipped + stayed), blamed)
    }
  }
}

test "the side with fewer letters is blamed, however many dots are on either side" {
  style = Style { layout: :packed(each(FirstColumn.all)), across: each(2, 3), down: each(1, 2) }
  (yoke_top, yoke_lines) = (each(0, 6, 12), each(3, 6))
  drawn = style.draw_dotted(style.cells(columns: 12, lines: 18), cell => {
    yoke_top <= cell.line < yoke_top + yoke_lines or cell.column is 5 | 6
  })

  (right, down) = each((1, 0), (-1, 0), (0, 1), (0, -1))
  if down != 0 and style.down == 1 { return }
  for line in 1..18 { check_moved(style, drawn, line * style.down, right, down) }
}

test "a blank line too many or too few is pointed out, whichever lines hold the piece together" {
  style = Style { ..any_style([1, 2]), down: each(2, 3) }
  (columns, strands_apart) = each((14, 4), (42, 4), (42, 8))
  (band_top, band_lines) = each((0, 1), (0, 3), (5, 2), (10, 2))
  has_spangle = each(false, true)
  cells = style.cells(columns, lines: 14)
  dotted = style.draw_dotted(cells, cell => {
    if cell.line >= 12 { return has_spangle and cell == Cell { column: 3, line: 13 } }
    band_top <= cell.line < band_top + band_lines or cell.column % strands_apart < 2
  })

  has_dots = style.layout is not :staggered and each(false, true)
  drawn = dotted.filter(mark => has_dots or mark.symbol != dot)
  for line in 1..12 {
    for down in [-1, 1] { check_moved(style, drawn, line * style.down, right: 0, down) }
  }
}

test "with one slip sideways and one up or down, both are blamed, and nothing else is" {
  style = Style { ..any_style([1, 2, 3]), down: each(2, 3) }
  drawn = style.draw(style.cells(columns: 8, lines: 14))
  gap = if style.layout is :staggered { 2 * style.across } else { style.across }
  (right, down) = (each(1..max(gap, 2)), each(1 - style.down, style.down - 1))
  along = each(Along.all)
  if right == gap { return }

  // A line is pushed along, and a letter in the last few lines moves up or down.
  for pushed in 0..14 {
    for start in drawn.filter(letter => letter.y >= 11 * style.down and letter.x <= 9 + gap) {
      var letters = copy drawn, slipped = List<Mark>()
      for edit letter in letters {
        is_pushed = letter.y == pushed * style.down
        is_moved = moves_too(along, letter == start, letter.y - start.y)
        if is_pushed { letter.x += right }
        if is_moved { letter.y += down }
        if is_pushed or is_moved { slipped.push(letter) }
      }

      check_blamed(style, in_reading_order(letters), in_reading_order(slipped))
    }
  }
}

test "a stray dot is blamed wherever it's off a packed chart's spacing, but not a staggered one's" {
  style = any_style([1, 2, 3])
  drawn = style.draw_any_panel(columns: 5, lines: 4)
  for y in 0..7 * style.down {
    for x in 0..9 + 9 * style.across {
      if (x - 9) % style.across == 0 and y % style.down == 0 { continue }

      stray = Mark { symbol: dot, x, y, line: y + 1 }
      marks = in_reading_order(drawn + [stray])
      if style.layout is :staggered {
        expect style.read(marks) == style.read(drawn)
      } else {
        check_blamed(style, marks, [stray])
      }
    }
  }
}

test "a letter that has slipped sideways is the one that's blamed" {
  step = each(1..4)
  row = each(0..4)
  slipped = each(0..4)
  slip = each(-1, 1)
  var text = ""
  for y in 0..4 {
    var line = ""
    for index in 0..4 {
      x = 1 + step * (2 * index + y % 2)
      line = if (y, index) == (row, slipped) {
        line.pad_end(x + slip) + "X"
      } else {
        line.pad_end(x) + "R"
      }
    }

    text.add("{line}\n")
  }

  position = 2 + step * (2 * slipped + row % 2) + slip
  expect error_of(text).starts_with("line {row + 1}, character {position}: X is out of line. ")
}

test "a letter that's typed in place of a space is out of line" {
  expect error_of("packed: first column high\nR G R G\nG RBG R\nR G R G")
    .starts_with("line 3, character 4: B is out of line. ")
}

test "a packed drawing's dots help to find a slip, and are blamed if no letter is" {
  layout = "packed: first column high"
  expect error_of("{layout}\n. . R . .\n.  . B G .\n. . R R .")
    .starts_with("line 3, character 6: B is out of line, with 1 other. ")
  expect error_of("{layout}\nA B C\nD E  .")
    .starts_with("line 3, character 6: a dot is out of line. ")
}

test "dots don't outvote letters" {
  expect error_of("packed: first column high\n{each("A B . . . .\n C D E .", "A B\n C D E")}")
    .starts_with("line 2, character 1: A is out of line, with 1 other. ")
}

// These beads are loose, though they're regular enough to pass for a wider spacing.
test "a band with a long fringe, or with spangles below it, is read as it's drawn" {
  style = any_style([1, 2, 3])
  every_nth = each(2..=4)
  band = each(2, 3)
  is_spangled = each(false, true)
  cells = style.cells(columns: 17, lines: 16).filter(cell => {
    shift = if is_spangled { cell.line } else { 0 }
    cell.line < band or (cell.column + shift) % every_nth == 0
  })

  expect style.read(style.draw(cells)) == style.meant(cells)
}

test "the blank lines between a band's spangles are empty rows" {
  style = any_style([1, 2, 3])
  (band, lines_apart, columns_apart) = (each(2, 3), each(2, 3), each(3, 4))
  cells = style.cells(columns: 17, lines: 30).filter(cell => {
    cell.line < band
      or ((cell.line - band + 1) % lines_apart == 0 and cell.column % columns_apart == 0)
  })

  expect style.read(style.draw(cells)) == style.meant(cells)
}

test "a band isn't blamed for a slip, even if the loose beads below it would join triple-spaced" {
  style = Style { layout: :staggered, across: each(1, 2), down: 1 }
  cells = style.cells(columns: 8, lines: 60).filter(cell => cell.line < 6 or cell.line % 3 == 0)
  drawn = style.draw(cells)
  expect style.read(drawn) == style.meant(cells)
  for index in 0..drawn.size {
    var letters = copy drawn
    letters[index].x += style.across
    check_blamed(style, letters, [letters[index]])
  }
}

test "a solid panel is read as it's drawn, whichever of the lines below it are filled" {
  style = any_style([1, 2])
  for filled in 0..1 << 8 {
    cells = style.cells(columns: 4, lines: 11)
      .filter(cell => { cell.line < 3 or (filled >> (cell.line - 3)) % 2 == 1 })

    expect style.read(style.draw(cells)) == style.meant(cells)
  }
}

test "a panel with loose beads scattered beside it is read as it's drawn" (scatter: Bits) {
  style = any_style([1, 2, 3])
  cells = style.cells(columns: 12, lines: 4).filter(cell => {
    cell.column < 6 or (scatter >> (cell.line * 6 + cell.column - 6)) % 2 == 1
  })

  expect style.read(style.draw(cells)) == style.meant(cells)
}

test "a panel with loose beads scattered above or below it is read as it's drawn" (scatter: Bits) {
  style = any_style([1, 2, 3])
  first_loose = each(0, 3)
  cells = style.cells(columns: 4, lines: 9).filter(cell => {
    bit = (cell.line - first_loose) * 4 + cell.column
    not (0 < bit < 24) or (scatter >> bit) % 2 == 1
  })

  expect style.read(style.draw(cells)) == style.meant(cells)
}

test "two letters that are squeezed in show that a narrower spacing is meant" {
  expect beads_of("packed: first column high\nR G R G\nGBR GBR\nR G R G")
    .contains(" G3,1 B4,2 R3,3 G3,5 B4,6 R3,7 ")
}

test "a line that's squeezed in shows that the blank lines above it are empty rows" {
  expect beads_of("packed: first column high\nRR\n\nRR R\n\nRRR\n\nRRRR\nGGGG\nRRRR")
    .contains(" G15,1 G16,2 G15,3 G16,4 ")
}

test "one row of spangles beside a band isn't taken for a slip, though it would join the band" {
  (spangles, band) = ("G...".repeat(5) + "G", "R".repeat(17))
  (drawing, rows) = each(("{spangles}\n\n{band}\n{band}", 8), ("{band}\n{band}\n\n{spangles}", 7))
  expect read_chart("packed: first column high\n{drawing}").height() == rows
}

test "loose beads haven't slipped if the usual spacing wouldn't join them either" {
  expect beads_of("A   B   C D") == "A1,1 B1,5 C1,9 D1,11"
  expect beads_of("A B\n\nC D\n\nE F") == "A1,1 B1,3 C3,1 D3,3 E5,1 F5,3"
  expect beads_of("A   B   C\n D   E") == "A1,1 B1,5 C1,9 D2,2 E2,6"
}

test "dots in a packed drawing's empty places show that its beads are meant to be loose" {
  layout = "packed: first column high"
  expect error_of("{layout}\nA B C\nD E  F").contains("F is out of line")
  expect beads_of("{layout}\nA.B.C.\nD.E..F") == "A1,1 B1,3 C1,5 D3,1 E3,3 F4,6"
}

test "a dot isn't blamed for keeping a narrower spacing that the letters show is meant" {
  expect beads_of("packed: first column high\nA B . F . .\n C D E .")
    == "A1,1 B1,3 F1,7 C4,2 D4,4 E4,6"
}

test "the limits on slipped letters apply to dots" {
  layout = "packed: first column high"

  // One that's typed in place of a space has slipped, but two show that a narrower spacing is
  // meant.
  expect error_of("{layout}\nA B C\nD.E F")
    .starts_with("line 3, character 2: a dot is out of line. ")
  expect beads_of("{layout}\nA B C\nD.E.F") == "A1,1 B1,3 C1,5 D3,1 E3,3 F3,5"

  // They may be as many as the beads that join, but no more.
  expect error_of("{layout}\nA B . .\n . .").contains("a dot is out of line, with 1 other. ")
  expect beads_of("{layout}\nA B . .\n . . .") == "A1,1 B1,3"

  // The chart is still in one piece.
  expect beads_of("{layout}\nABC\n\n...\n\n...\n.") == "A1,1 B2,2 C1,3"
}

test "a packed strap with spangles down its left is refused, unless the gap has dots" {
  layout = "packed: first column high\n"
  expect error_of(layout + "G RR\n".repeat(12)).starts_with("line 2, character 4: R is out of line")
  expect read_chart(layout + "G.RR\n".repeat(12)).beads.size == 36
}
