// The arithmetic of spacings.
part of lattice

spec fn divides(step: Int, distance: Int) -> Bool {
  if step == 0 { distance == 0 } else { distance % step == 0 }
}

proof fn divides_in_turn(a: Int, b: Int, c: Int) {
  require a >= 0, b >= 0, divides(a, b), divides(b, c)
  claim divides(a, c)
}

proof fn same_remainder(a: Int, b: Int, step: Int) {
  require a >= 0, b >= 0, step > 0
  claim (a % step == b % step) == divides(step, a - b)
}

spec fn exact_phase(letter: Mark, spacing: Spacing) -> Int {
  opaque
  (letter.x + down(letter, spacing) * spacing.x) % (2 * spacing.x)
}

spec fn is_in_phase(letters: [Mark], spacing: Spacing) -> Bool {
  every letter in letters {
    exact_phase(letter, spacing) == exact_phase(letters[0], spacing)
  }
}

// Which of a checkerboard's two colors a letter is on.
spec fn shade(letter: Mark, spacing: Spacing) -> Int {
  (across(letter, spacing) + down(letter, spacing)) % 2
}

spec fn is_staggered(letters: [Mark], spacing: Spacing) -> Bool {
  keeps_spacing(letters, spacing) and every a in letters {
    every b in letters { shade(a, spacing) == shade(b, spacing) }
  }
}

proof fn phase_parts(letter: Mark, spacing: Spacing) {
  require letter.x >= 0, letter.y >= 0
  claim 0 <= letter.x % spacing.x < spacing.x and 0 <= shade(letter, spacing) <= 1
  claim exact_phase(letter, spacing)
    == letter.x % spacing.x + if shade(letter, spacing) == 0 { 0 } else { spacing.x }
}

proof fn in_phase_is_staggered(letters: [Mark], spacing: Spacing) {
  require are_on_page(letters)
  require every a in letters {
    every b in letters { a.y % spacing.y == b.y % spacing.y }
  }

  claim is_in_phase(letters, spacing) == is_staggered(letters, spacing)

  prove every letter in letters {
    (exact_phase(letter, spacing) == exact_phase(letters[0], spacing))
      == (letter.x % spacing.x == letters[0].x % spacing.x
        and shade(letter, spacing) == shade(letters[0], spacing))
  } by {
    phase_parts(letter, spacing)
    phase_parts(letters[0], spacing)
  }
}

proof fn letters_are_on_page(marks: [Mark]) {
  require are_on_page(marks)
  claim are_on_page(marks.filter(mark => mark.symbol != dot))
}

spec fn is_placing(letters: [Mark], spacing: Spacing, beads: [Bead]) -> Bool {
  beads.size == letters.size
    and (every i in 0..beads.size { beads[i].color == letters[i].symbol })
    and every i in 0..beads.size {
      every j in 0..beads.size {
        beads[i].place.column - beads[j].place.column
            == across(letters[i], spacing) - across(letters[j], spacing)
          and beads[i].place.row - beads[j].place.row
            == down(letters[i], spacing) - down(letters[j], spacing)
      }
    }
}

proof fn counted_from_corner(
  letters: [Mark],
  spacing: Spacing,
  left: Int,
  top: Int,
  beads: [Bead],
) {
  require are_on_page(letters), is_staggered(letters, spacing), beads.size == letters.size
  require any letter in letters { letter.x == left }
  require any letter in letters { letter.y == top }
  require every i, letter in letters {
    left <= letter.x
      and top <= letter.y
      and beads[i].color == letter.symbol
      and beads[i].place.column == (letter.x - left) / spacing.x + 1
      and beads[i].place.row == (letter.y - top) / spacing.y + 1
  }

  claim is_lattice(beads) and is_placing(letters, spacing, beads)

  prove every i, bead in beads {
    bead.place.column == across(letters[i], spacing) - left / spacing.x + 1
      and bead.place.row == down(letters[i], spacing) - top / spacing.y + 1
      and bead.place.column >= 1
      and bead.place.row >= 1
  }

  prove every i in 0..beads.size {
    every j in 0..i { beads[i].place != beads[j].place }
  }
}

spec fn is_unpacking(
  letters: [Mark],
  left: Int,
  first_column: FirstColumn,
  spacing: Spacing,
  shifted: [Mark],
) -> Bool {
  shifted.size == letters.size and every i, moved in shifted {
    moved.symbol == letters[i].symbol
      and moved.x >= 0
      and moved.x == across(letters[i], spacing) - left / spacing.x
      and moved.y == level(letters[i], left, :packed(first_column), spacing)
  }
}

proof fn unpacked_is_staggered(
  letters: [Mark],
  left: Int,
  first_column: FirstColumn,
  spacing: Spacing,
  shifted: [Mark],
) {
  require are_on_page(letters), keeps_spacing(letters, spacing)
  require is_unpacking(letters, left, first_column, spacing, shifted)
  claim are_on_page(shifted) and is_staggered(shifted, Spacing { x: 1, y: 1 })
}

// Whether the positions are all whole steps apart, and two of them just one.
spec fn is_step_of(positions: [Int], step: Distance) -> Bool {
  opaque
  (every a in positions { a % step == positions[0] % step }) and any a in positions {
    any b in positions { a - b == step }
  }
}

spec fn is_widest(marks: [Mark], widest: Spacing) -> Bool {
  every step: Distance {
    (if is_step_of(marks.map(mark => mark.x), step) { widest.x == step })
      and if is_step_of(marks.map(mark => mark.y), step) { widest.y == step }
  }
}

spec fn spaced_marks(marks: [Mark], layout: Layout) -> [Mark] {
  if layout is :staggered { marks.filter(mark => mark.symbol != dot) } else { marks }
}

// Whether the marks are a drawing of one piece, at any spacing.
spec fn is_whole(marks: [Mark], layout: Layout) -> Bool {
  any spacing: Spacing {
    any meant: List<Bead> {
      is_drawing_of(marks, layout, spacing, meant) and is_one_piece(meant)
    }
  }
}

spec fn is_as_meant(marks: [Mark], layout: Layout, beads: [Bead]) -> Bool {
  every spacing: Spacing {
    every meant: List<Bead> {
      if is_drawing_of(marks, layout, spacing, meant) and is_one_piece(meant) {
        is_same_shape(beads, meant) and is_one_piece(beads)
      }
    }
  }
}

proof fn one_step_apart(marks: [Mark], spacing: Spacing, widest: Spacing, a: Mark, b: Mark) {
  require keeps_spacing(marks, spacing), is_widest(marks, widest), marks.has(a), marks.has(b)
  claim if across(a, spacing) == across(b, spacing) + 1 { widest.x == spacing.x }
  claim if down(a, spacing) == down(b, spacing) + 1 { widest.y == spacing.y }
}

// Two beads that touch are one column apart, so no wider spacing fits. The same goes for lines.
proof fn one_piece_has_widest(
  marks: [Mark],
  layout: Layout,
  spacing: Spacing,
  widest: Spacing,
  meant: [Bead],
) {
  require are_on_page(marks), is_widest(spaced_marks(marks, layout), widest)
  require is_drawing_of(marks, layout, spacing, meant), is_one_piece(meant)
  claim meant.size <= 1 or widest.x == spacing.x
  claim meant.size <= 1
    or widest.y == spacing.y
    or (layout is not :staggered and is_one_line(marks.filter(mark => mark.symbol != dot)))

  letters = marks.filter(mark => mark.symbol != dot)
  spaced = spaced_marks(marks, layout)
  letters_are_on_page(marks)
  prove every letter in letters { spaced.has(letter) }
  prove keeps_spacing(letters, spacing)
  prove every i in 0..meant.size {
    every j in 0..i { meant[i].place != meant[j].place }
  }

  prove every i in 0..meant.size {
    every j in 0..meant.size {
      if are_neighbors(meant[i].place, meant[j].place) {
        widest.x == spacing.x
          and (widest.y == spacing.y or (layout is not :staggered and letters[i].y == letters[j].y))
      }
    }
  } by {
    one_step_apart(spaced, spacing, widest, letters[i], letters[j])
    one_step_apart(spaced, spacing, widest, letters[j], letters[i])
  }

  if meant.size > 1 {
    pieces.differs_for_neighbors(meant, range_list(0, meant.size))
  }

  if not is_one_line(letters) {
    pieces.differs_for_neighbors(meant, letters.map(letter => letter.y))
  }
}

spec fn is_one_line(letters: [Mark]) -> Bool {
  every letter in letters { letter.y == letters[0].y }
}

proof fn one_piece_fits_widest(marks: [Mark], widest: Spacing) {
  require are_on_page(marks),
    is_widest(spaced_marks(marks, :staggered), widest),
    keeps_spacing(spaced_marks(marks, :staggered), widest)
  claim if is_whole(marks, :staggered) {
    is_in_phase(spaced_marks(marks, :staggered), widest)
      and is_staggered(spaced_marks(marks, :staggered), widest)
  }

  letters = spaced_marks(marks, :staggered)
  prove every spacing: Spacing {
    every meant: List<Bead> {
      if is_drawing_of(marks, :staggered, spacing, meant) and is_one_piece(meant) {
        is_staggered(letters, widest)
      }
    }
  } by {
    one_piece_has_widest(marks, :staggered, spacing, widest, meant)
    one_piece_has_one_shade(letters, spacing, meant)
  }

  in_phase_is_staggered(letters, widest)
}

proof fn one_piece_has_one_shade(letters: [Mark], spacing: Spacing, meant: [Bead]) {
  require are_on_page(letters),
    keeps_spacing(letters, spacing),
    is_placing(letters, spacing, meant),
    is_one_piece(meant)
  claim is_staggered(letters, spacing)

  if any letter in letters { shade(letter, spacing) != shade(letters[0], spacing) } {
    pieces.differs_for_neighbors(meant, letters.map(letter => shade(letter, spacing)))
  }
}

proof fn one_piece_is_as_meant(marks: [Mark], layout: Layout, widest: Spacing, beads: [Bead]) {
  require are_on_page(marks), is_widest(spaced_marks(marks, layout), widest)
  require is_drawing_of(marks, layout, widest, beads)
  claim is_as_meant(marks, layout, beads)

  prove every spacing: Spacing {
    every meant: List<Bead> {
      if is_drawing_of(marks, layout, spacing, meant) and is_one_piece(meant) {
        is_same_shape(beads, meant) and is_one_piece(beads)
      }
    }
  } by {
    one_piece_has_widest(marks, layout, spacing, widest, meant)
    pieces.same_shape_is_one_piece(beads, meant)
  }
}
