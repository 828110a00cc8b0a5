import ./passes { find_passes }
import ./reader { read_chart }

// Shows each part as its origin and the beads that it picks up, row by row.
fn parts_of(text: Str) -> List<Text> {
  all = find_passes(read_chart(text))
  Outline(all).parts().map(part => {
    rows = part.passes.map(index => {
      all[index].cells.filter(cell => cell.is_new).map(cell => "{cell.bead.color}").join("")
    })

    "{part.origin} {rows.join("/")}{if part.is_tip { " tip" } else { "" }}"
  })
}

test "each point is finished in turn, beginning with the one at the needle" {
  expect parts_of(" A B C\nD E F G\n H   I\nJ     K")
    == ["start DAEBFCG", "branch(0) I/K tip", "branch(0) H/J tip"]
}

test "both sides of an opening are worked before the row that closes it" {
  expect parts_of("  A\n B C\nD   E\n F G\n  H\n I")
    == ["start BAC", "branch(0) E/G", "branch(0) D/F", "join([1, 2]) H/I tip"]
}

test "a second lobe and a separate piece come after the rest" {
  expect parts_of(" A   B   S\nC D E F\n G H I")
    == ["start CAD/GHEIF tip", "offshoot B tip", "start S tip"]
}

test "only the outer edges count as narrowing" {
  all = find_passes(read_chart("A A A A A A\n A A A A A\n  B     C"))
  outline = Outline(all)
  expect [1, 2].map(index => Side.all.map(side => outline.narrowing(index, side)))
    == [[1, 0], [0, 1]]
}
