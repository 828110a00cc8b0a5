// Judges whether a mark has slipped out of line, or its bead is meant to be loose.
//
// A drawing can't always show which, so this is guesswork, by the rule that README.md and NOTES.md
// give. It can refuse a drawing, but never moves a bead. Marks are in reading order throughout.
import ./chart { Bead, Chart, is_lattice, is_same_shape }
import ./lattice {
  AsTyped, Layout, Mark, Spacing, are_on_page, dot, is_drawing_of, phase, place_as_typed, place_at,
}
import ./pieces { find_pieces, is_one_piece }

// The first letter that doesn't fit the lattice, and how many there are in all. If every letter of
// a packed drawing fits, it's the same for its dots.
pub data OutOfLine { first: Mark, count: Int, breaks: Rule }

// What a drawing has to keep to, and that first mark doesn't.
pub type Rule = straight_columns | staggered_lines | even_lines

// Returns the beads as they're typed, or fails with an OutOfLine.
pub fn place_unless_slipped(take marks: List<Mark>, layout: Layout) -> List<Bead> {
  proved require are_on_page(marks)
  claim if succeeds {
    is_lattice(result)
      and any spacing: Spacing { is_drawing_of(old marks, layout, spacing, result) }
  }

  claim every spacing: Spacing {
    every meant: List<Bead> {
      if is_drawing_of(old marks, layout, spacing, meant) and is_one_piece(meant) {
        succeeds and is_same_shape(result, meant)
      }
    }
  }

  typed = place_as_typed(marks, layout)
  misfit = find_misfit(typed)
  beads = take typed.beads
    else fail (misfit else panic("if the usual spacing fits, some spacing does")).out_of_line

  if misfit is some(found) and has_slipped(found, beads) { fail found.out_of_line }
  beads
}

// The marks that are off the usual spacing, and whether the rest show that this spacing is meant.
data Misfit { out_of_line: OutOfLine, is_spacing_meant: Bool }

// Marks that are off the usual spacing may still fit a narrower one. They're only taken for slips
// if that leaves the chart in pieces.
fn has_slipped(misfit: Misfit, as_typed: [Bead]) -> Bool {
  claim if is_one_piece(as_typed) { not result }

  misfit.is_spacing_meant and piece_sizes(as_typed).size > 1
}

// Blames the letters that are off the usual spacing, or if there are none, the dots. That spacing
// is meant if the marks aren't crowded, and those blamed don't outnumber the beads that join at it.
fn find_misfit(typed: AsTyped) -> Misfit? {
  AsTyped { marks, layout, .. } = typed
  usual = usual_spacing(typed)
  (in_line, strays) = split_by_phase(marks, layout, usual)
  letters = strays.filter(mark => mark.symbol != dot)
  blamed = if letters.is_empty() { strays } else { letters }
  first = try blamed.first()
  sideways = if layout is :staggered { Rule.staggered_lines } else { Rule.straight_columns }
  breaks = if first.y % usual.y == in_line[0].y % usual.y { sideways } else { Rule.even_lines }
  joined = pieces_at(in_line, layout, usual).filter(size => size > 1).sum()
  Misfit {
    out_of_line: OutOfLine { first, count: blamed.size, breaks },
    is_spacing_meant: joined >= blamed.size and squeezed_in(marks, layout, usual.x).size <= 1,
  }
}

// Returns the commonest spacing. But blank lines may be empty rows, as between a band and its
// spangles, so they only count as spacing if the columns aren't crowded, and more of the beads hang
// together that way.
fn usual_spacing(typed: AsTyped) -> Spacing {
  AsTyped { marks, layout, widest, .. } = typed
  x = if layout is :staggered {
    usual_stagger(marks)
  } else {
    most_common(gaps(marks)) else widest.x
  }

  as_typed = Spacing { x, y: widest.y }
  taller = Spacing { x, y: most_common(drops(marks)) else widest.y }
  if taller == as_typed or are_columns_crowded(typed, taller) { return as_typed }

  sizes = pieces_in_line(marks, layout, as_typed)
  if joined_pairs(pieces_in_line(marks, layout, taller)) > joined_pairs(sizes) { return taller }

  // The letters that are off the taller spacing may be what holds the rest together, like the band
  // above a fringe. So it's also tried with them put right. That has to join up most of the pieces,
  // since it can join a band's nearest spangles to it even if nothing has slipped.
  mended = mend_blank_lines(marks, taller.y) else return as_typed
  pieces_left = count_pieces(pieces_in_line(mended, layout, taller), marks)
  if 4 * pieces_left < count_pieces(sizes, marks) { taller } else { as_typed }
}

// Adds or removes a blank line wherever there's one too few or too many. Returns none if that's
// nowhere, or in a third of the places between lines, which is too often for a slip.
fn mend_blank_lines(marks: [Mark], usual_drop: Int) -> List<Mark>? {
  var mended = copy marks, shift = 0, places = 0, slips = 0
  for index in 1..marks.size {
    drop = marks[index].y - marks[index - 1].y
    if drop > 0 { places += 1 }
    if drop > 0 and (drop - usual_drop).abs() == 1 {
      shift += usual_drop - drop
      slips += 1
    }

    mended[index].y += shift
  }

  if 0 < 3 * slips < places { mended } else { none }
}

// Whether several letters are squeezed in down a column, which shows that a shorter spacing is
// meant.
fn are_columns_crowded(typed: AsTyped, taller: Spacing) -> Bool {
  AsTyped { marks, layout, widest, .. } = typed
  squeezed = squeezed_in(transposed(marks), layout, taller.y)
  if squeezed.size <= 1 { return false }
  if typed.beads is not none { return true }

  // Something has slipped, and a staggered line that's pushed along by a column is squeezed in too.
  // But its letters don't touch any others as they're typed, which a solid band's do.
  spots = Set.of(marks.map(mark => (mark.x, mark.y)))
  transposed(squeezed).count(mark => {
    [-taller.x, taller.x].any(right => {
      [-widest.y, widest.y].any(below => spots.has((mark.x + right, mark.y + below)))
    })
  }) > 1
}

// Exchanges lines with columns, so that what looks along a line can look down a column.
fn transposed(marks: [Mark]) -> List<Mark> {
  var turned = marks.map(mark => Mark { ..mark, x: mark.y, y: mark.x })

  // The sort is stable, so marks in reading order are in reading order afterward too.
  turned.sort_by_int(mark => mark.y)
  turned
}

// Counts the pairs of beads that are in one piece.
fn joined_pairs(sizes: [Int]) -> Int { sizes.sum(size => size * (size - 1) / 2) }

// Counts these pieces, and one more for each letter that's in none of them.
fn count_pieces(sizes: [Int], marks: [Mark]) -> Int {
  sizes.size + marks.count(mark => mark.symbol != dot) - sizes.sum()
}

// Returns the size of each piece, among the letters that keep to a spacing.
fn pieces_in_line(marks: [Mark], layout: Layout, spacing: Spacing) -> List<Int> {
  (in_line, _) = split_by_phase(marks, layout, spacing)
  pieces_at(in_line, layout, spacing)
}

// Returns the size of each piece that the marks make at a spacing.
fn pieces_at(marks: [Mark], layout: Layout, spacing: Spacing) -> List<Int> {
  piece_sizes(place_at(marks, layout, spacing))
}

fn piece_sizes(beads: [Bead]) -> List<Int> { find_pieces(Chart { beads }).map(piece => piece.size) }

// Returns the marks that are squeezed between two that are no more than the usual gap apart. They
// have no place to have slipped from, so several show that a narrower spacing is meant, as in a
// band above a fringe.
fn squeezed_in(marks: [Mark], layout: Layout, usual_step: Int) -> List<Mark> {
  usual_gap = if layout is :staggered { 2 * usual_step } else { usual_step }
  var squeezed = List<Mark>()
  for index in 2..marks.size {
    (left, right) = (marks[index - 2], marks[index])
    if left.y == right.y and right.x - left.x <= usual_gap { squeezed.push(marks[index - 1]) }
  }

  squeezed
}

// Returns the distance from each mark to the next one on its line.
fn gaps(marks: [Mark]) -> List<Int> {
  var distances = List<Int>()
  for index in 1..marks.size {
    (left, right) = (marks[index - 1], marks[index])
    if left.y == right.y { distances.push(right.x - left.x) }
  }

  distances
}

// Returns the distance from each line down to the next, once for each mark of the shorter one. So
// a mark that has slipped onto a line of its own counts for little.
fn drops(marks: [Mark]) -> List<Int> {
  lines = marks.chunks_by(mark => mark.y)
  var distances = List<Int>()
  for index in 1..lines.size {
    (upper, lower) = (lines[index - 1], lines[index])
    distances.grow_by(min(upper.size, lower.size), lower[0].y - upper[0].y)
  }

  distances
}

// Returns how far sideways most letters are from the nearest one on the next line.
fn usual_stagger(letters: [Mark]) -> Int {
  lines = letters.chunks_by(letter => letter.y)
  var distances = List<Int>()
  for index in 1..lines.size {
    below = lines[index]
    for letter in lines[index - 1] {
      at = below.partition_point(other => other.x < letter.x)
      nearby = below[max(at - 1, 0)..].first_items(2).map(other => (other.x - letter.x).abs())

      // A letter that's straight above another isn't staggered at all.
      if nearby.min() is some(nearest) and nearest > 0 { distances.push(nearest) }
    }
  }

  // A stray space shifts its line against two others, but keeps the gaps along it, which are two
  // columns wide.
  for gap in gaps(letters) {
    if gap % 2 == 0 { distances.push(gap / 2) }
  }

  most_common(distances) else 1
}

// Returns the marks that have the letters' commonest phase, both across and down, and then the
// rest. Dots only break a tie, since the empty places beside a pendant can outnumber a whole panel.
fn split_by_phase(marks: [Mark], layout: Layout, spacing: Spacing) -> (List<Mark>, List<Mark>) {
  // Most charts have no slip, and needn't wait for a vote.
  first = marks.first().map(mark => phases(mark, layout, spacing))
  if marks.all(mark => phases(mark, layout, spacing) == first) { return (marks, []) }

  var votes = Map<(Int, Int), Votes>()
  for mark in marks {
    edit tally = votes.get_or_insert(phases(mark, layout, spacing), Votes {})
    if mark.symbol == dot { tally.dots += 1 } else { tally.letters += 1 }
  }

  usual = votes.keys().max_by(key => (votes[key].letters, votes[key].dots))
  (
    marks.filter(mark => phases(mark, layout, spacing) == usual),
    marks.filter(mark => phases(mark, layout, spacing) != usual),
  )
}

data Votes { letters: Int = 0, dots: Int = 0 }

fn phases(mark: Mark, layout: Layout, spacing: Spacing) -> (Int, Int) {
  (if layout is :staggered { phase(mark, spacing) } else { mark.x % spacing.x }, mark.y % spacing.y)
}

// A tie goes to the value that comes first.
fn most_common<T: Key + Plain>(values: [T]) -> T? {
  var votes = Map<T, Int>()
  for value in values { votes.increment(value) }
  votes.keys().max_by(value => votes[value])
}
