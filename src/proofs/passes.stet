// Why the passes pick up every bead exactly once.
//
// Only a free bead is picked up, so none is picked up twice. A piece's sweeps go on until no bead
// in place has a free neighbor, and since the piece hangs together, none of its beads is left by
// then.
part of passes

spec fn passes_through(cells: [Cell], place: Place) -> Bool {
  any cell in cells { cell.bead.place == place }
}

spec fn Tracer.has_all(self, piece: [Bead]) -> Bool {
  every bead in piece { @colors.has(bead.place) and bead.place.column >= 1 }
}

spec fn Tracer.is_sound(self) -> Bool {
  (every place: Place {
    if @picked_by.get(place) is some(index) { 0 <= index < @passes.size and @colors.has(place) }
  })
    and have_earlier_parents(@passes)
    and (every bead in @charted { @colors.has(bead.place) })
    and all_have_footing(@passes, @charted)
    and is_indexed(@passes, @picked_by)
    and is_tallied(@passes, @picked_by, @colors)
}

spec fn is_indexed(passes: [Pass], picked_by: Map<Place, Int>) -> Bool {
  opaque
  every index, pass in passes {
    every place: Place {
      picks_up(pass.cells, place) == (picked_by.get(place) == index)
    }
  }
}

spec fn is_tallied(passes: [Pass], picked_by: Map<Place, Int>, colors: Map<Place, Color>) -> Bool {
  opaque
  every bead: Bead {
    times_picked(passes, bead)
      == Int(picked_by.has(bead.place) and colors.get(bead.place) == bead.color)
  }
}

// Whether this is `earlier`, but for passes that have been added since.
spec fn Tracer.follows(self, earlier: Tracer) -> Bool {
  identical(@colors, earlier.colors)
    and @charted == earlier.charted
    and @passes.size >= earlier.passes.size
    and every place: Place {
      @picked_by.get(place) == earlier.picked_by.get(place)
        or (not earlier.picked_by.has(place) and @is_picked_since(place, earlier.passes.size))
    }
}

spec fn Tracer.is_picked_since(self, place: Place, base: Int) -> Bool {
  @picked_by.get(place) is some(index) and index >= base
}

// Whether nothing more can grow that way from a bead.
spec fn Tracer.is_spent(self, from: Place, growth: Growth) -> Bool {
  every place: Place {
    if place.row == from.row + growth.step and are_neighbors(from, place) { not @is_free(place) }
  }
}

spec fn Tracer.is_settled(self) -> Bool {
  every place: Place {
    if @picked_by.has(place) { @is_spent(place, :down) and @is_spent(place, :up) }
  }
}

spec fn is_anchor(anchors: Anchors, place: Place) -> Bool {
  anchors.get(place.row) is some(places) and places.has(place)
}

spec fn are_by_row(anchors: Anchors) -> Bool {
  every row, places in anchors {
    every place in places { place.row == row }
  }
}

spec fn Tracer.are_in_place(self, anchors: Anchors) -> Bool {
  are_by_row(anchors) and every place: Place {
    if is_anchor(anchors, place) { @picked_by.has(place) }
  }
}

spec fn Tracer.is_zigzag(self, cells: [Cell]) -> Bool {
  cells.size > 0
    and is_unbroken(cells)
    and cells.all_distinct(cell => cell.bead.place)
    and every cell in cells {
      @colors.get(cell.bead.place) == cell.bead.color
        and cell.is_new == not @picked_by.has(cell.bead.place)
    }
}

spec fn column_along(from: Place, side: Side, count: Int) -> Int {
  if side is :left { from.column - count } else { from.column + count }
}

// An arm is the part of a zigzag on one side of a bead, going outward.
spec fn Tracer.is_arm(self, from: Place, row: Int, side: Side, arm: [Place]) -> Bool {
  every index, place in arm {
    @colors.has(place)
      and place.column == column_along(from, side, index + 1)
      and place.row == if index % 2 == 0 { row } else { from.row }
  }
}

spec fn Tracer.ends_arm(self, from: Place, row: Int, side: Side, size: Int) -> Bool {
  size % 2 == 1 or every place: Place {
    if place.row == row and place.column == column_along(from, side, size + 1) {
      not @is_free(place)
    }
  }
}

proof fn arms_make_zigzag(
  tracer: Tracer,
  from: Place,
  row: Int,
  left: [Place],
  right: [Place],
  places: [Place],
) {
  require tracer.colors.has(from),
    (from.row - row).abs() == 1,
    places == left.reversed() + [from] + right
  require tracer.is_arm(from, row, :left, left), tracer.ends_arm(from, row, :left, left.size)
  require tracer.is_arm(from, row, :right, right), tracer.ends_arm(from, row, :right, right.size)
  claim places.has(from) and places.all_distinct(place => place)
  claim every place in places {
    tracer.colors.has(place) and (place.row == row or place.row == from.row)
  }

  claim every index in 1..places.size { are_neighbors(places[index - 1], places[index]) }
  claim every place in places {
    every next: Place {
      if next.row == row and are_neighbors(place, next) and tracer.is_free(next) {
        places.has(next)
      }
    }
  }

  prove every index, place in places {
    tracer.colors.has(place)
      and place.column == from.column + index - left.size
      and place.row == if (index + left.size) % 2 == 0 { from.row } else { row }
  }
}

proof fn is_picked_once(cells: [Cell], bead: Bead) {
  require cells.all_distinct(cell => cell.bead.place)
  claim new_beads(cells).count_of(bead)
    == Int(any cell in cells { cell.is_new and cell.bead == bead })
}

spec fn Tracer.can_add(self, pass: Pass) -> Bool {
  is_one_sweep(@passes, pass.sweep, @passes.size)
    and (every parent in pass.parents { pass.sweep <= parent < @passes.size })
    and (every cell in pass.cells {
      if @picked_by.get(cell.bead.place) is some(index) {
        index < pass.sweep or pass.parents.has(index)
      }
    })
    and if are_starting_rows(pass.cells) {
      pass.sweep == @passes.size and pass.parents.size == 0 and @is_settled()
    }
}

proof fn footing_lasts(pass: Pass, index: Int, passes: [Pass], later: [Pass], beads: [Bead]) {
  require has_footing(pass, index, passes, beads), index <= passes.size <= later.size
  require every at, other in passes { later[at].cells == other.cells }
  claim has_footing(pass, index, later, beads)
}

proof fn adding_keeps_footing(tracer: Tracer, pass: Pass) {
  require tracer.is_sound(), tracer.is_zigzag(pass.cells), tracer.can_add(pass)
  claim all_have_footing(tracer.passes + [pass], tracer.charted)

  (passes, later) = (tracer.passes, tracer.passes + [pass])
  prove every place: Place {
    if tracer.picked_by.get(place) is some(index) { picks_up(passes[index].cells, place) }
  }

  prove every place: Place {
    is_picked_before(passes, passes.size, place) == tracer.picked_by.has(place)
  }

  prove builds_on_parents(pass, passes)
  prove every index, other in later { has_footing(other, index, later, tracer.charted) } by {
    footing_lasts(other, index, passes, later, tracer.charted)
  }
}

proof fn adding_is_sound(before: Tracer, after: Tracer, pass: Pass) {
  require before.is_sound(), before.is_zigzag(pass.cells)
  require identical(after.colors, before.colors), after.passes == before.passes + [pass]
  require every place: Place {
    after.picked_by.get(place)
      == if picks_up(pass.cells, place) { before.passes.size } else { before.picked_by.get(place) }
  }

  require after.charted == before.charted, before.can_add(pass)
  claim after.is_sound()

  adding_keeps_footing(before, pass)
  unfold is_indexed(before.passes, before.picked_by)
  prove is_indexed(after.passes, after.picked_by) by {
    unfold is_indexed(after.passes, after.picked_by)
  }

  prove every bead: Bead {
    times_picked(after.passes, bead)
      == Int(after.picked_by.has(bead.place) and after.colors.get(bead.place) == bead.color)
  } by {
    is_picked_once(pass.cells, bead)
    unfold is_tallied(before.passes, before.picked_by, before.colors)
    prove times_picked(after.passes, bead)
      == times_picked(before.passes, bead) + new_beads(pass.cells).count_of(bead)
  }
}

spec fn differ_in_headings(a: [Pass], b: [Pass]) -> Bool {
  a.size == b.size and every index, pass in b { pass == Pass { ..a[index], heading: pass.heading } }
}

proof fn headings_are_ignored(a: [Pass], b: [Pass], beads: [Bead]) {
  require differ_in_headings(a, b), all_have_footing(a, beads), have_earlier_parents(a)
  claim every bead: Bead { times_picked(b, bead) == times_picked(a, bead) }
  claim all_have_footing(b, beads) and have_earlier_parents(b)
}
