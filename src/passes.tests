import ./reader { read_chart }

// Shows each pass as its row, its growth and heading, and its zigzag, with a dash for each bead
// that's already in place.
fn passes_of(text: Str, choices: [Choice] = []) -> List<Text> {
  find_passes(read_chart(text), choices).map(pass => {
    cells = pass.cells.map(cell => if cell.is_new { "{cell.bead.color}" } else { "-" })
    "{pass.row} {pass.growth.name} {pass.heading.name} {cells.join("")}"
  })
}

test "an even-count band starts from the side that gives it plain turns" {
  expect passes_of(" A B\nC D\n E F\nG H")
    == ["2 down right CADB", "3 down left -E-F", "4 down right G-H-"]
  expect passes_of("A B\n C D\nE F\n G H")
    == ["2 down left ACBD", "3 down right E-F-", "4 down left -G-H"]
}

test "an overhang is picked up with the row below it" {
  expect passes_of("A\n B\nC D E\n F G")
    == ["2 down left AB", "3 down right C-D", "4 down left -F-GE"]
}

test "a second lobe is worked upward from the finished beads" {
  expect passes_of(" A   B\nC D E F\n G H I")
    == ["2 down right CAD", "3 down left -G-HEIF", "1 up left -B-"]
}

test "the starting rows are the longest stretch at the top" {
  expect passes_of("A   B C\n D E F\n  G")[0] == "2 down right EBFC"
}

test "the passes on both sides of an opening are parents of the one below it" {
  passes = find_passes(read_chart("  A\n B C\nD   E\n F G\n  H"))
  expect passes.map(pass => pass.parents) == [[], [0], [0], [1], [2], [3, 4]]
}

test "a panel that starts in the middle is worked down, and then up" {
  diamond = "  A\n B C\nD E F\n G H\n  I"
  expect passes_of(diamond, [:row(3)])
    == ["4 down right DGEHF", "5 down left -I-", "2 up right -B-C-", "1 up left -A-"]
  expect passes_of(diamond, [:row(5)]) == passes_of(diamond, [:row(4)])
  expect passes_of(diamond, [:row(each(0, 6))]) fails :no_such_row(1, 5)
}
