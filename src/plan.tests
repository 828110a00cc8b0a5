import ./reader { read_chart }

fn panel_of(text: Str) -> Plan { plan_pair(read_chart(text)).panel }

// Shows each row as its narrowings, its approach and its steps.
fn rows_of(text: Str) -> List<Text> {
  panel_of(text).sections.flat_map(section => section.rows.map(describe))
}

fn describe(row: Row) -> Text {
  var words = row.narrowings.map(it => "{it.side}-{it.columns}")
  if row.approach is some(Approach { goal, way }) {
    at = "{goal.place.row},{goal.place.column},{goal.side}"
    words.push(match way {
      :new_thread => "new@{at}"
      :weave => "weave@{at}"
      else => "{way}"
    })
  }

  for step in row.steps {
    words.push("{step.action}:{step.beads.map(bead => "{bead.color}").join("")}")
  }

  words.join(" ")
}

test "an even-count band has only plain turns" {
  expect rows_of(" A B\nC D\n E F\nG H") == ["string:CADB", "turn stitch:FE", "turn stitch:GH"]
}

test "an odd-count band has an odd turn at one edge" {
  expect rows_of("A B\n C\nD E\n F\nG H")
    == ["string:ACB", "turn stitch:E edge:D", "odd_turn stitch:F", "turn stitch:H edge:G"]
}

test "a diamond widens, and then narrows" {
  expect rows_of("  A\n B C\nD E F\n G H\n  I") == [
    "string:BAC",
    "turn widen_start:F stitch:E widen_end:D",
    "odd_turn stitch:GH",
    "right-1 left-1 weave@4,4,left stitch:I",
  ]
}

test "a wide step is strung outward from the finished beads" {
  expect rows_of("    A\n     B\nC D E F G\n H I J K")
    == ["string:BA", "turn stitch:E widen_end:F", "turn widen_start:KG stitch:J widen_end:IDHC"]
}

test "a gap between two finished stretches is bridged" {
  ring = "  A A A\n B B B B\nC       D\n E     F\nG H I J K\n L M N O"
  expect rows_of(ring).last() == "odd_turn stitch:L bridge:MIN stitch:O"
}

test "the thread isn't woven across an opening" {
  ring = "  A A A\n B B B B\nC C   C C\n D     D\nE E   E E\n F F F F\n  G G G"
  joins = panel_of(ring).sections.filter(section => section.origin is :join(_))
  expect joins.map(section => describe(section.rows[0]))
    == ["right-1 left-1 new@6,8,left stitch:GGG"]
}

test "each separate piece has one unsupported bead" {
  plan = panel_of("S\n\nR R   G\n R     H\nR R")
  expect plan.unsupported.map(index => plan.order[index].color) == ['H', 'S']
}

test "the partner is the panel's mirror image, even when its pieces tie for size" {
  pair = plan_pair(read_chart("A   C\n B   D"))
  expect pair.panel.order.map(bead => (bead.color, bead.place.column))
    == [('B', 2), ('A', 1), ('D', 6), ('C', 5)]
  expect pair.partner.order.map(bead => (bead.color, bead.place.column))
    == [('B', 5), ('A', 6), ('D', 1), ('C', 2)]
}
