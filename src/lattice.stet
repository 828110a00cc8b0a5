// Recovers the lattice from where a chart's letters stand on the page.
part proofs/lattice

import ./chart { Bead, Chart, Color, Place, are_neighbors, is_lattice, is_same_shape }
import ./pieces { find_pieces, is_one_piece }

// A letter or a dot. x counts characters from the left margin, and y counts the lines of the
// drawing. `line` is the line's number in the file.
pub data Mark { symbol: Color, x: Int, y: Int, line: Int }

// The first letter that doesn't fit the lattice, and how many there are in all. If every letter of
// a packed drawing fits, it's the same for its dots.
pub data OutOfLine { first: Mark, count: Int, breaks: Rule }

// What a drawing has to keep to, and that first mark doesn't.
pub type Rule = straight_columns | staggered_lines | even_lines

// The distance on the page from one column to the next, and from one row to the next.
pub data Spacing { x: Distance, y: Distance }
pub type Distance = Int where it > 0

// A dot holds a place where there's no bead.
pub const dot: Char = '.'

pub type Layout =
  | staggered            // Each line is a row, so it has a bead of every other column.
  | packed(FirstColumn)  // Each line has a bead of every column, so it's two rows.

// Whether the first column of a packed drawing stands half a bead above or below the second.
pub type FirstColumn = high | low

// Whether each mark has a spot of its own on the page.
pub spec fn are_on_page(marks: [Mark]) -> Bool {
  marks.all_distinct(mark => (mark.x, mark.y))
    and every mark in marks { mark.x >= 0 and mark.y >= 0 }
}

// Whether the marks are a drawing of the beads at this spacing: each letter is one bead of its
// color, and any two beads are as many columns and rows apart as their letters are.
pub spec fn is_drawing_of(marks: [Mark], layout: Layout, spacing: Spacing, beads: [Bead]) -> Bool {
  letters = marks.filter(mark => mark.symbol != dot)
  keeps_spacing(if layout is :staggered { letters } else { marks }, spacing)
    and beads.size == letters.size
    and (every i in 0..beads.size { beads[i].color == letters[i].symbol })
    and every i in 0..beads.size {
      every j in 0..beads.size {
        beads[i].place.column - beads[j].place.column
            == across(letters[i], spacing) - across(letters[j], spacing)
          and beads[i].place.row - beads[j].place.row
            == level(letters[i], left_edge(marks), layout, spacing)
              - level(letters[j], left_edge(marks), layout, spacing)
      }
    }
}

spec fn keeps_spacing(marks: [Mark], spacing: Spacing) -> Bool {
  every a in marks {
    every b in marks {
      a.x % spacing.x == b.x % spacing.x and a.y % spacing.y == b.y % spacing.y
    }
  }
}

spec fn left_edge(marks: [Mark]) -> Int {
  opaque
  marks.map(mark => mark.x).min() else 0
}

// How many spacings a mark is from the page's left edge, and from its top.
spec fn across(mark: Mark, spacing: Spacing) -> Int { mark.x / spacing.x }

spec fn down(mark: Mark, spacing: Spacing) -> Int { mark.y / spacing.y }

// How many half beads a letter's bead is from the top of the page.
spec fn level(letter: Mark, left: Int, layout: Layout, spacing: Spacing) -> Int {
  from_first = across(letter, spacing) - left / spacing.x
  match layout {
    :staggered => down(letter, spacing)
    :packed(:high) => 2 * down(letter, spacing) + from_first % 2
    :packed(:low) => 2 * down(letter, spacing) + 1 - from_first % 2
  }
}

// Places the letters of a drawing that has a bead of every column on each line, and which have to
// be in reading order. Its dots count toward the spacing, and toward which column is the first.
pub fn packed(marks: [Mark], first_column: FirstColumn) -> List<Bead> {
  proved require are_on_page(marks)
  claim if succeeds {
    is_lattice(result)
      and any spacing: Spacing { is_drawing_of(marks, :packed(first_column), spacing, result) }
  }

  claim every spacing: Spacing {
    every meant: List<Bead> {
      if is_drawing_of(marks, :packed(first_column), spacing, meant) and is_one_piece(meant) {
        succeeds and is_same_shape(result, meant)
      }
    }
  }

  widest = widest_spacing(marks)
  as_typed = place_packed(marks, widest, first_column)
  proof one_piece_is_as_meant(marks, :packed(first_column), widest, as_typed)
  if find_misfit(marks, :packed(first_column), widest) is some(misfit)
      and has_slipped(misfit, as_typed) {
    fail misfit.out_of_line
  }

  as_typed
}

// Places the letters of a staggered drawing, which have to be in reading order.
pub fn staggered(marks: [Mark]) -> List<Bead> {
  proved require are_on_page(marks)
  claim if succeeds {
    is_lattice(result)
      and any spacing: Spacing { is_drawing_of(marks, :staggered, spacing, result) }
  }

  claim every spacing: Spacing {
    every meant: List<Bead> {
      if is_drawing_of(marks, :staggered, spacing, meant) and is_one_piece(meant) {
        succeeds and is_same_shape(result, meant)
      }
    }
  }

  letters = marks.filter(mark => mark.symbol != dot)
  proof letters_are_on_page(marks)
  widest = widest_spacing(letters)
  misfit = find_misfit(letters, :staggered, widest)
  fitting = fitting_spacing(letters, widest)
  proof one_piece_fits_widest(marks, widest)
  prove if is_whole(marks, :staggered) { fitting == widest }
  spacing = fitting
    else fail (misfit else panic("if the usual spacing fits, so does one of those two")).out_of_line

  prove is_in_phase(letters, spacing)
  proof in_phase_is_staggered(letters, spacing)
  beads = place(letters, spacing)
  prove is_drawing_of(marks, :staggered, spacing, beads)
  prove if is_whole(marks, :staggered) { is_as_meant(marks, :staggered, beads) } by {
    one_piece_is_as_meant(marks, :staggered, widest, beads)
  }

  if misfit is some(found) and has_slipped(found, beads) { fail found.out_of_line }
  beads
}

// The widest spacing is too wide for a drawing that skips every other row, such as a single line.
fn fitting_spacing(letters: [Mark], widest: Spacing) -> Spacing? {
  [widest, Spacing { x: 1, y: 1 }].first_where(spacing => fits(letters, spacing))
}

// The marks that are off the usual spacing, and whether the rest show that this spacing is meant.
data Misfit { out_of_line: OutOfLine, is_spacing_meant: Bool }

// Marks that are off the usual spacing may still fit a narrower one. They're only taken for slips
// if that leaves the chart in pieces.
fn has_slipped(misfit: Misfit, as_typed: [Bead]) -> Bool {
  claim if is_one_piece(as_typed) { not result }

  misfit.is_spacing_meant and piece_sizes(as_typed).size > 1
}

// Blames the letters that are off the usual spacing, or if there are none, the dots. That spacing
// is meant if the marks aren't crowded, and those blamed don't outnumber the beads that join at it.
fn find_misfit(marks: [Mark], layout: Layout, widest: Spacing) -> Misfit? {
  usual = usual_spacing(marks, layout, widest)
  (in_line, strays) = split_by_phase(marks, layout, usual)
  letters = strays.filter(mark => mark.symbol != dot)
  blamed = if letters.is_empty() { strays } else { letters }
  first = try blamed.first()
  sideways = if layout is :staggered { Rule.staggered_lines } else { Rule.straight_columns }
  breaks = if first.y % usual.y == in_line[0].y % usual.y { sideways } else { Rule.even_lines }
  joined = pieces_at(in_line, layout, usual).filter(size => size > 1).sum()
  Misfit {
    out_of_line: OutOfLine { first, count: blamed.size, breaks },
    is_spacing_meant: joined >= blamed.size and squeezed_in(marks, layout, usual.x).size <= 1,
  }
}

// Returns the commonest spacing. But blank lines may be empty rows, as between a band and its
// spangles, so they only count as spacing if the columns aren't crowded, and more of the beads hang
// together that way.
fn usual_spacing(marks: [Mark], layout: Layout, widest: Spacing) -> Spacing {
  x = if layout is :staggered {
    usual_stagger(marks)
  } else {
    most_common(gaps(marks)) else widest.x
  }

  as_typed = Spacing { x, y: widest.y }
  taller = Spacing { x, y: most_common(drops(marks)) else widest.y }
  if taller == as_typed or are_columns_crowded(marks, layout, widest, taller) { return as_typed }

  typed = pieces_in_line(marks, layout, as_typed)
  if joined_pairs(pieces_in_line(marks, layout, taller)) > joined_pairs(typed) { return taller }

  // The letters that are off the taller spacing may be what holds the rest together, like the band
  // above a fringe. So it's also tried with them put right. That has to join up most of the pieces,
  // since it can join a band's nearest spangles to it even if nothing has slipped.
  mended = mend_blank_lines(marks, taller.y) else return as_typed
  pieces_left = count_pieces(pieces_in_line(mended, layout, taller), marks)
  if 4 * pieces_left < count_pieces(typed, marks) { taller } else { as_typed }
}

// Adds or removes a blank line wherever there's one too few or too many. Returns none if that's
// nowhere, or in a third of the places between lines, which is too often for a slip.
fn mend_blank_lines(marks: [Mark], usual_drop: Int) -> List<Mark>? {
  var mended = copy marks, shift = 0, places = 0, slips = 0
  for index in 1..marks.size {
    drop = marks[index].y - marks[index - 1].y
    if drop > 0 { places += 1 }
    if drop > 0 and (drop - usual_drop).abs() == 1 {
      shift += usual_drop - drop
      slips += 1
    }

    mended[index].y += shift
  }

  if 0 < 3 * slips < places { mended } else { none }
}

// Whether several letters are squeezed in down a column, which shows that a shorter spacing is
// meant.
fn are_columns_crowded(marks: [Mark], layout: Layout, widest: Spacing, taller: Spacing) -> Bool {
  squeezed = squeezed_in(transposed(marks), layout, taller.y)
  if squeezed.size <= 1 { return false }
  if layout is not :staggered or fitting_spacing(marks, widest) is not none { return true }

  // Something has slipped, and a staggered line that's pushed along by a column is squeezed in too.
  // But its letters don't touch any others as they're typed, which a solid band's do.
  spots = Set.of(marks.map(mark => (mark.x, mark.y)))
  transposed(squeezed).count(mark => {
    [-taller.x, taller.x].any(right => {
      [-widest.y, widest.y].any(below => spots.has((mark.x + right, mark.y + below)))
    })
  }) > 1
}

// Exchanges lines with columns, so that what looks along a line can look down a column.
fn transposed(marks: [Mark]) -> List<Mark> {
  var turned = marks.map(mark => Mark { ..mark, x: mark.y, y: mark.x })

  // The sort is stable, so marks in reading order are in reading order afterward too.
  turned.sort_by_int(mark => mark.y)
  turned
}

// Counts the pairs of beads that are in one piece.
fn joined_pairs(sizes: [Int]) -> Int { sizes.sum(size => size * (size - 1) / 2) }

// Counts these pieces, and one more for each letter that's in none of them.
fn count_pieces(sizes: [Int], marks: [Mark]) -> Int {
  sizes.size + marks.count(mark => mark.symbol != dot) - sizes.sum()
}

// Returns the size of each piece, among the letters that keep to a spacing.
fn pieces_in_line(marks: [Mark], layout: Layout, spacing: Spacing) -> List<Int> {
  (in_line, _) = split_by_phase(marks, layout, spacing)
  pieces_at(in_line, layout, spacing)
}

// Returns the size of each piece that the marks make at a spacing.
fn pieces_at(marks: [Mark], layout: Layout, spacing: Spacing) -> List<Int> {
  piece_sizes(match layout {
    :packed(first_column) => place_packed(marks, spacing, first_column)
    :staggered => place(marks, spacing)
  })
}

fn piece_sizes(beads: [Bead]) -> List<Int> { find_pieces(Chart { beads }).map(piece => piece.size) }

// Returns the marks that are squeezed between two that are no more than the usual gap apart. They
// have no place to have slipped from, so several show that a narrower spacing is meant, as in a
// band above a fringe.
fn squeezed_in(marks: [Mark], layout: Layout, usual_step: Int) -> List<Mark> {
  usual_gap = if layout is :staggered { 2 * usual_step } else { usual_step }
  var squeezed = List<Mark>()
  for index in 2..marks.size {
    (left, right) = (marks[index - 2], marks[index])
    if left.y == right.y and right.x - left.x <= usual_gap { squeezed.push(marks[index - 1]) }
  }

  squeezed
}

fn widest_spacing(marks: [Mark]) -> Spacing {
  proved require are_on_page(marks)
  claim keeps_spacing(marks, result) and is_widest(marks, result)

  Spacing { x: common_step(marks.map(mark => mark.x)), y: common_step(marks.map(mark => mark.y)) }
}

// Returns the largest step that reaches all of the positions.
fn common_step(positions: [Int]) -> Distance {
  proved require every position in positions { position >= 0 }
  claim every position in positions { position % result == positions[0] % result }
  claim every distance: Distance {
    if is_step_of(positions, distance) { result == distance }
  }

  var step = 0
  for at, position in positions {
    invariant every distance: Distance {
      if is_step_of(positions, distance) { divides(distance, step) }
    }

    spec wider = step
    step = step.gcd(position - positions[0])
    prove every i in 0..at { divides(step, positions[i] - positions[0]) } by {
      divides_in_turn(step, wider, positions[i] - positions[0])
    }
  }

  prove every position in positions { position % max(step, 1) == positions[0] % max(step, 1) } by {
    same_remainder(position, positions[0], max(step, 1))
  }

  max(step, 1)
}

// Returns the distance from each mark to the next one on its line.
fn gaps(marks: [Mark]) -> List<Int> {
  var distances = List<Int>()
  for index in 1..marks.size {
    (left, right) = (marks[index - 1], marks[index])
    if left.y == right.y { distances.push(right.x - left.x) }
  }

  distances
}

// Returns the distance from each line down to the next, once for each mark of the shorter one. So
// a mark that has slipped onto a line of its own counts for little.
fn drops(marks: [Mark]) -> List<Int> {
  lines = marks.chunks_by(mark => mark.y)
  var distances = List<Int>()
  for index in 1..lines.size {
    (upper, lower) = (lines[index - 1], lines[index])
    distances.grow_by(min(upper.size, lower.size), lower[0].y - upper[0].y)
  }

  distances
}

// Returns how far sideways most letters are from the nearest one on the next line.
fn usual_stagger(letters: [Mark]) -> Int {
  lines = letters.chunks_by(letter => letter.y)
  var distances = List<Int>()
  for index in 1..lines.size {
    below = lines[index]
    for letter in lines[index - 1] {
      at = below.partition_point(other => other.x < letter.x)
      nearby = below[max(at - 1, 0)..].first_items(2).map(other => (other.x - letter.x).abs())

      // A letter that's straight above another isn't staggered at all.
      if nearby.min() is some(nearest) and nearest > 0 { distances.push(nearest) }
    }
  }

  // A stray space shifts its line against two others, but keeps the gaps along it, which are two
  // columns wide.
  for gap in gaps(letters) {
    if gap % 2 == 0 { distances.push(gap / 2) }
  }

  most_common(distances) else 1
}

// Returns the marks that have the letters' commonest phase, both across and down, and then the
// rest. Dots only break a tie, since the empty places beside a pendant can outnumber a whole panel.
fn split_by_phase(marks: [Mark], layout: Layout, spacing: Spacing) -> (List<Mark>, List<Mark>) {
  // Most charts have no slip, and needn't wait for a vote.
  first = marks.first().map(mark => phases(mark, layout, spacing))
  if marks.all(mark => phases(mark, layout, spacing) == first) { return (marks, []) }

  var votes = Map<(Int, Int), Votes>()
  for mark in marks {
    edit tally = votes.get_or_insert(phases(mark, layout, spacing), Votes {})
    if mark.symbol == dot { tally.dots += 1 } else { tally.letters += 1 }
  }

  usual = votes.keys().max_by(key => (votes[key].letters, votes[key].dots))
  (
    marks.filter(mark => phases(mark, layout, spacing) == usual),
    marks.filter(mark => phases(mark, layout, spacing) != usual),
  )
}

data Votes { letters: Int = 0, dots: Int = 0 }

fn phases(mark: Mark, layout: Layout, spacing: Spacing) -> (Int, Int) {
  (if layout is :staggered { phase(mark, spacing) } else { mark.x % spacing.x }, mark.y % spacing.y)
}

// On a lattice, each row is shifted by one column and repeats every two, so all of its letters have
// the same phase.
fn fits(letters: [Mark], spacing: Spacing) -> Bool {
  claim result == is_in_phase(letters, spacing)

  letters.all(letter => phase(letter, spacing) == phase(letters[0], spacing))
}

fn phase(letter: Mark, spacing: Spacing) -> Int {
  claim result == exact_phase(letter, spacing)

  (letter.x + letter.y / spacing.y * spacing.x) % (2 * spacing.x)
}

// A tie goes to the value that comes first.
fn most_common<T: Key + Plain>(values: [T]) -> T? {
  var votes = Map<T, Int>()
  for value in values { votes.increment(value) }
  votes.keys().max_by(value => votes[value])
}

fn place_packed(marks: [Mark], spacing: Spacing, first_column: FirstColumn) -> List<Bead> {
  claim if are_on_page(marks) and keeps_spacing(marks, spacing) {
    is_lattice(result) and is_drawing_of(marks, :packed(first_column), spacing, result)
  }

  left = marks.map(mark => mark.x).min() else return []
  letters = marks.filter(mark => mark.symbol != dot)
  shifted = letters.map(letter => unpack(letter, left, spacing, first_column))
  prove if are_on_page(marks) and keeps_spacing(marks, spacing) {
    is_unpacking(letters, left, first_column, spacing, shifted)
  }

  prove if are_on_page(marks) and keeps_spacing(marks, spacing) {
    are_on_page(shifted) and is_staggered(shifted, Spacing { x: 1, y: 1 })
  } by {
    letters_are_on_page(marks)
    unpacked_is_staggered(letters, left, first_column, spacing, shifted)
  }

  place(shifted, Spacing { x: 1, y: 1 })
}

// Moves a packed letter to where the narrowest staggered drawing would have it.
fn unpack(letter: Mark, left: Int, spacing: Spacing, first_column: FirstColumn) -> Mark {
  claim result.symbol == letter.symbol
  claim if 0 <= left <= letter.x and left % spacing.x == letter.x % spacing.x {
    result.x == across(letter, spacing) - left / spacing.x
      and result.x >= 0
      and result.y == level(letter, left, :packed(first_column), spacing)
  }

  column = (letter.x - left) / spacing.x
  is_low = (column % 2 == 0) == (first_column is :low)
  Mark { ..letter, x: column, y: letter.y / spacing.y * 2 + Int(is_low) }
}

fn place(letters: [Mark], spacing: Spacing) -> List<Bead> {
  claim if are_on_page(letters) and is_staggered(letters, spacing) {
    is_lattice(result) and is_placing(letters, spacing, result)
  }

  left = letters.map(letter => letter.x).min() else return []
  top = letters.map(letter => letter.y).min() else return []
  beads = letters.map(letter => Bead {
    place: Place {
      row: (letter.y - top) / spacing.y + 1,
      column: (letter.x - left) / spacing.x + 1,
    },
    color: letter.symbol,
  })

  prove if are_on_page(letters) and is_staggered(letters, spacing) {
    is_lattice(beads) and is_placing(letters, spacing, beads)
  } by {
    counted_from_corner(letters, spacing, left, top, beads)
  }

  beads
}
