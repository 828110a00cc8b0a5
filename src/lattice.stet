// Recovers the lattice from where a chart's letters stand on the page. This is proved, and takes
// every mark to be where it's meant. Whether one has slipped is for slips.stet to judge.
part proofs/lattice

import ./chart { Bead, Color, Place, are_neighbors, is_lattice, is_same_shape }
import ./pieces { is_one_piece }

// A letter or a dot. x counts characters from the left margin, and y counts the lines of the
// drawing. `line` is the line's number in the file.
pub data Mark { symbol: Color, x: Int, y: Int, line: Int }

// The distance on the page from one column to the next, and from one row to the next.
pub data Spacing { x: Distance, y: Distance }
pub type Distance = Int where it > 0

// A dot holds a place where there's no bead.
pub const dot: Char = '.'

pub type Layout =
  | staggered            // Each line is a row, so it has a bead of every other column.
  | packed(FirstColumn)  // Each line has a bead of every column, so it's two rows.

// Whether the first column of a packed drawing stands half a bead above or below the second.
pub type FirstColumn = high | low

// Whether each mark has a spot of its own on the page.
pub spec fn are_on_page(marks: [Mark]) -> Bool {
  marks.all_distinct(mark => (mark.x, mark.y))
    and every mark in marks { mark.x >= 0 and mark.y >= 0 }
}

// Whether the marks are a drawing of the beads at this spacing: each letter is one bead of its
// color, and any two beads are as many columns and rows apart as their letters are.
pub spec fn is_drawing_of(marks: [Mark], layout: Layout, spacing: Spacing, beads: [Bead]) -> Bool {
  letters = marks.filter(mark => mark.symbol != dot)
  keeps_spacing(if layout is :staggered { letters } else { marks }, spacing)
    and beads.size == letters.size
    and (every i in 0..beads.size { beads[i].color == letters[i].symbol })
    and every i in 0..beads.size {
      every j in 0..beads.size {
        beads[i].place.column - beads[j].place.column
            == across(letters[i], spacing) - across(letters[j], spacing)
          and beads[i].place.row - beads[j].place.row
            == level(letters[i], left_edge(marks), layout, spacing)
              - level(letters[j], left_edge(marks), layout, spacing)
      }
    }
}

spec fn keeps_spacing(marks: [Mark], spacing: Spacing) -> Bool {
  every a in marks {
    every b in marks {
      a.x % spacing.x == b.x % spacing.x and a.y % spacing.y == b.y % spacing.y
    }
  }
}

spec fn left_edge(marks: [Mark]) -> Int {
  opaque
  marks.map(mark => mark.x).min() else 0
}

// How many spacings a mark is from the page's left edge, and from its top.
spec fn across(mark: Mark, spacing: Spacing) -> Int { mark.x / spacing.x }

spec fn down(mark: Mark, spacing: Spacing) -> Int { mark.y / spacing.y }

// How many half beads a letter's bead is from the top of the page.
spec fn level(letter: Mark, left: Int, layout: Layout, spacing: Spacing) -> Int {
  from_first = across(letter, spacing) - left / spacing.x
  match layout {
    :staggered => down(letter, spacing)
    :packed(:high) => 2 * down(letter, spacing) + from_first % 2
    :packed(:low) => 2 * down(letter, spacing) + 1 - from_first % 2
  }
}

// What a drawing comes to, if nothing in it has slipped.
pub data AsTyped {
  marks: List<Mark>,  // Those that set the spacing, so a staggered drawing's dots are left out.
  layout: Layout,
  widest: Spacing,     // The widest spacing that they all keep.
  beads: List<Bead>?,  // There are none if the drawing is staggered and no spacing fits it.
}

pub fn place_as_typed(take marks: List<Mark>, layout: Layout) -> AsTyped {
  proved require are_on_page(marks)
  claim if result.beads is some(beads) {
    is_lattice(beads) and any spacing: Spacing { is_drawing_of(old marks, layout, spacing, beads) }
  }

  claim if is_whole(old marks, layout) {
    result.beads is some(beads) and is_as_meant(old marks, layout, beads)
  }

  // A packed drawing's dots count toward the spacing, and toward which column is the first.
  if layout is :packed(first_column) {
    widest = widest_spacing(marks)
    beads = place_packed(marks, widest, first_column)
    proof one_piece_is_as_meant(marks, layout, widest, beads)
    return AsTyped { marks, layout, widest, beads }
  }

  letters = marks.filter(mark => mark.symbol != dot)
  widest = widest_spacing(letters)
  fitting = fitting_spacing(letters, widest)

  // Beads that touch are one step apart, so a drawing of one piece is read at the widest spacing.
  proof one_piece_fits_widest(marks, widest)
  prove if is_whole(marks, layout) { fitting == widest }
  spacing = fitting else return AsTyped { marks: letters, layout, widest, beads: none }

  proof in_phase_is_staggered(letters, spacing)
  beads = place(letters, spacing)
  prove is_drawing_of(marks, layout, spacing, beads)

  // At that spacing, it has the shape that was meant.
  prove if is_whole(marks, layout) { is_as_meant(marks, layout, beads) } by {
    one_piece_is_as_meant(marks, layout, widest, beads)
  }

  AsTyped { marks: letters, layout, widest, beads }
}

// The widest spacing is too wide for a drawing that skips every other row, such as a single line.
fn fitting_spacing(letters: [Mark], widest: Spacing) -> Spacing? {
  [widest, Spacing { x: 1, y: 1 }].first_where(spacing => fits(letters, spacing))
}

fn widest_spacing(marks: [Mark]) -> Spacing {
  proved require are_on_page(marks)
  claim keeps_spacing(marks, result) and is_widest(marks, result)

  Spacing { x: common_step(marks.map(mark => mark.x)), y: common_step(marks.map(mark => mark.y)) }
}

// Returns the largest step that reaches all of the positions.
fn common_step(positions: [Int]) -> Distance {
  proved require every position in positions { position >= 0 }
  claim every position in positions { position % result == positions[0] % result }
  claim every distance: Distance {
    if is_step_of(positions, distance) { result == distance }
  }

  var step = 0
  for at, position in positions {
    invariant every distance: Distance {
      if is_step_of(positions, distance) { divides(distance, step) }
    }

    spec wider = step
    step = step.gcd(position - positions[0])
    prove every i in 0..at { divides(step, positions[i] - positions[0]) } by {
      divides_in_turn(step, wider, positions[i] - positions[0])
    }
  }

  prove every position in positions { position % max(step, 1) == positions[0] % max(step, 1) } by {
    same_remainder(position, positions[0], max(step, 1))
  }

  max(step, 1)
}

fn fits(letters: [Mark], spacing: Spacing) -> Bool {
  claim result == is_in_phase(letters, spacing)

  letters.all(letter => phase(letter, spacing) == phase(letters[0], spacing))
}

// Where a staggered letter falls in its row's pattern. On a lattice, each row is shifted by one
// column and repeats every two, so all of its letters have the same phase.
pub fn phase(letter: Mark, spacing: Spacing) -> Int {
  claim result == exact_phase(letter, spacing)

  (letter.x + letter.y / spacing.y * spacing.x) % (2 * spacing.x)
}

// Places the letters of marks that keep to this spacing.
pub fn place_at(marks: [Mark], layout: Layout, spacing: Spacing) -> List<Bead> {
  match layout {
    :packed(first_column) => place_packed(marks, spacing, first_column)
    :staggered => place(marks, spacing)
  }
}

fn place_packed(marks: [Mark], spacing: Spacing, first_column: FirstColumn) -> List<Bead> {
  claim if are_on_page(marks) and keeps_spacing(marks, spacing) {
    is_lattice(result) and is_drawing_of(marks, :packed(first_column), spacing, result)
  }

  left = marks.map(mark => mark.x).min() else return []
  letters = marks.filter(mark => mark.symbol != dot)
  shifted = letters.map(letter => unpack(letter, left, spacing, first_column))
  prove if are_on_page(marks) and keeps_spacing(marks, spacing) {
    is_unpacking(letters, left, first_column, spacing, shifted)
  }

  prove if are_on_page(marks) and keeps_spacing(marks, spacing) {
    are_on_page(shifted) and is_staggered(shifted, Spacing { x: 1, y: 1 })
  } by {
    letters_are_on_page(marks)
    unpacked_is_staggered(letters, left, first_column, spacing, shifted)
  }

  place(shifted, Spacing { x: 1, y: 1 })
}

// Moves a packed letter to where the narrowest staggered drawing would have it.
fn unpack(letter: Mark, left: Int, spacing: Spacing, first_column: FirstColumn) -> Mark {
  claim result.symbol == letter.symbol
  claim if 0 <= left <= letter.x and left % spacing.x == letter.x % spacing.x {
    result.x == across(letter, spacing) - left / spacing.x
      and result.x >= 0
      and result.y == level(letter, left, :packed(first_column), spacing)
  }

  column = (letter.x - left) / spacing.x
  is_low = (column % 2 == 0) == (first_column is :low)
  Mark { ..letter, x: column, y: letter.y / spacing.y * 2 + Int(is_low) }
}

fn place(letters: [Mark], spacing: Spacing) -> List<Bead> {
  claim if are_on_page(letters) and is_staggered(letters, spacing) {
    is_lattice(result) and is_placing(letters, spacing, result)
  }

  left = letters.map(letter => letter.x).min() else return []
  top = letters.map(letter => letter.y).min() else return []
  beads = letters.map(letter => Bead {
    place: Place {
      row: (letter.y - top) / spacing.y + 1,
      column: (letter.x - left) / spacing.x + 1,
    },
    color: letter.symbol,
  })

  prove if are_on_page(letters) and is_staggered(letters, spacing) {
    is_lattice(beads) and is_placing(letters, spacing, beads)
  } by {
    counted_from_corner(letters, spacing, left, top, beads)
  }

  beads
}
