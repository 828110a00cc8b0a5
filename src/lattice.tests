// Draws known shapes in every layout and spacing, and checks what's made of them. slips.tests
// draws its shapes with these helpers too.
import ./chart { Chart }
import ./pieces { find_pieces }
import ./slips { place_unless_slipped }

pub data Style { layout: Layout, across: Int, down: Int }

// A bead's column and line in a drawing, counting from 0.
pub data Cell { column: Int, line: Int }

pub fn any_style(widths: [Int]) -> Style {
  layout = each(Layout.staggered, :packed(:high), :packed(:low))
  Style { layout, across: each(widths), down: each(1, 2) }
}

pub fn Style.cells(self, columns: Int, lines: Int) -> List<Cell> {
  List
    .filled_by(columns * lines, index => Cell { column: index % columns, line: index / columns })
    .filter(cell => @layout is not :staggered or (cell.column + cell.line) % 2 == 0)
}

pub fn Style.draw(self, cells: [Cell]) -> List<Mark> {
  cells.map(cell => {
    y = cell.line * @down
    Mark { symbol: 'R', x: 9 + cell.column * @across, y, line: y + 1 }
  })
}

pub fn Style.read(self, marks: [Mark]) -> List<Bead> { place_unless_slipped(marks, @layout) }

// The beads that the cells stand for, if the first column and the first line have one.
pub fn Style.meant(self, cells: [Cell]) -> List<Bead> {
  rows = cells.map(cell => match @layout {
    :staggered => cell.line
    :packed(:high) => 2 * cell.line + cell.column % 2
    :packed(:low) => 2 * cell.line + 1 - cell.column % 2
  })

  top = rows.min() else 0
  List.filled_by(cells.size, index => Bead {
    place: Place { row: rows[index] - top + 1, column: cells[index].column + 1 },
    color: 'R',
  })
}

// Draws a letter in each cell that has a bead, and a dot in the others.
pub fn Style.draw_dotted(self, cells: [Cell], has_bead: fn(Cell) -> Bool) -> List<Mark> {
  var marks = @draw(cells)
  for index, cell in cells {
    if not has_bead(cell) { marks[index].symbol = dot }
  }

  marks
}

pub type Bits = u32 where it < 1 << 24

test "a shape that's all one piece is read as it's drawn" {
  style = any_style([1, 3])
  (columns, lines) = if style.layout is :staggered {
    each((7, 3), (4, 5))
  } else {
    each((6, 2), (4, 3))
  }

  all = style.cells(columns, lines)
  for shape in 1..1 << all.size {
    cells = List
      .filled_by(all.size, index => index)
      .filter_map(index => if (shape >> index) % 2 == 1 { all[index] } else { none })
    if cells.first()?.line != 0 or cells.all(cell => cell.column > 0) { continue }

    beads = style.meant(cells)
    if find_pieces(Chart { beads }).size == 1 { expect style.read(style.draw(cells)) == beads }
  }
}

test "any shape is read as it's drawn, if it's packed with a dot in every empty place" (
  scatter: Bits,
) {
  style = Style { layout: :packed(each(FirstColumn.all)), across: each(1, 2, 3), down: each(1, 2) }
  all = style.cells(columns: 6, lines: 4)

  // The bead in the top left corner settles the numbering.
  filled = all.filter(cell => ((scatter | 1) >> (cell.line * 6 + cell.column)) % 2 == 1)
  expect style.read(style.draw_dotted(all, cell => filled.has(cell))) == style.meant(filled)
}
