// Judges whether a mark has slipped out of line, or its bead is meant to be loose.
//
// A drawing can't always show which, so this is guesswork, by the rule that README.md and NOTES.md
// give. It can refuse a drawing, but never moves a bead. Marks are in reading order throughout.
import ./chart { Bead, Chart, is_lattice, is_same_shape }
import ./lattice {
  AsTyped, Layout, Mark, Spacing, are_on_page, dot, is_drawing_of, phase, place_as_typed, place_at,
}
import ./pieces { find_pieces, is_one_piece }

// The first letter that doesn't fit the lattice, and how many there are in all. If every letter of
// a packed drawing fits, it's the same for its dots.
pub data OutOfLine { first: Mark, count: Int, breaks: Rule }

// What a drawing has to keep to, and that first mark doesn't.
pub type Rule = straight_columns | staggered_lines | even_lines

// One mark that's squeezed in may have slipped, but this many show that a narrower spacing is
// meant.
const min_crowd = 2

// A slip is an exception, so blank lines are only evened out if fewer than one in this many of the
// places between lines need it.
const places_per_slip = 3

// Evening out the blank lines can join a band's nearest spangles to it even if nothing has slipped.
// So it only counts if it divides the number of pieces by more than this.
const min_joining_factor = 4

// Returns the beads as they're typed, or fails with an OutOfLine.
pub fn place_unless_slipped(take marks: List<Mark>, layout: Layout) -> List<Bead> {
  proved require are_on_page(marks)
  claim if succeeds {
    is_lattice(result)
      and any spacing: Spacing { is_drawing_of(old marks, layout, spacing, result) }
  }

  claim every spacing: Spacing {
    every meant: List<Bead> {
      if is_drawing_of(old marks, layout, spacing, meant) and is_one_piece(meant) {
        succeeds and is_same_shape(result, meant)
      }
    }
  }

  typed = place_as_typed(marks, layout)
  misfit = find_misfit(typed)
  beads = take typed.beads
    else fail (misfit else panic("if the usual spacing fits, some spacing does")).out_of_line

  if misfit is some(found) and has_slipped(found, beads) { fail found.out_of_line }
  beads
}

// The marks that are off the usual spacing, and whether the rest show that this spacing is meant.
data Misfit { out_of_line: OutOfLine, is_spacing_meant: Bool }

// Marks that are off the usual spacing may still fit a narrower one. They're only taken for slips
// if that leaves the chart in pieces.
fn has_slipped(misfit: Misfit, as_typed: [Bead]) -> Bool {
  claim if is_one_piece(as_typed) { not result }

  misfit.is_spacing_meant and piece_sizes(as_typed).size > 1
}

// Blames the letters that are off the usual spacing, or if there are none, the dots. That spacing
// is meant if the lines aren't crowded, and those blamed don't outnumber the beads that join at it.
fn find_misfit(typed: AsTyped) -> Misfit? {
  AsTyped { marks, layout, .. } = typed
  usual = usual_spacing(typed)
  (in_line, strays) = split_by_offset(marks, layout, usual)
  letters = strays.filter(mark => mark.symbol != dot)
  blamed = if letters.is_empty() { strays } else { letters }
  first = try blamed.first()
  is_level = offset(first, layout, usual).down == offset(in_line[0], layout, usual).down
  joined = piece_sizes(place_at(in_line, layout, usual)).filter(size => size > 1).sum()
  Misfit {
    out_of_line: OutOfLine { first, count: blamed.size, breaks: broken_rule(layout, is_level) },
    is_spacing_meant: joined >= blamed.size and not are_lines_crowded(typed, usual),
  }
}

// A mark that's level with those in line has slipped sideways.
table broken_rule(layout: Layout, is_level: Bool) -> Rule {
  _          | false => :even_lines
  :staggered | true  => :staggered_lines
  :packed(_) | true  => :straight_columns
}

// Returns the commonest spacing. But blank lines may be empty rows, as between a band and its
// spangles, so they only count as spacing if the columns aren't crowded, and more of the beads hang
// together that way.
fn usual_spacing(typed: AsTyped) -> Spacing {
  x = match typed.layout {
    :staggered => usual_stagger(typed.marks)
    :packed(_) => most_common(gaps(typed.marks)) else typed.widest.x
  }

  short = Spacing { x, y: typed.widest.y }
  tall = Spacing { x, y: most_common(drops(typed.marks)) else typed.widest.y }
  is_tall =
    tall != short and not are_columns_crowded(typed, tall) and joins_more(typed, tall, short)
  if is_tall { tall } else { short }
}

// Returns the distance from each mark to the next one on its line.
fn gaps(marks: [Mark]) -> List<Int> {
  var distances = List<Int>()
  for index in 1..marks.size {
    (left, right) = (marks[index - 1], marks[index])
    if left.y == right.y { distances.push(right.x - left.x) }
  }

  distances
}

// Returns the distance from each line down to the next, once for each mark of the shorter one. So
// a mark that has slipped onto a line of its own counts for little.
fn drops(marks: [Mark]) -> List<Int> {
  lines = marks.chunks_by(mark => mark.y)
  var distances = List<Int>()
  for index in 1..lines.size {
    (upper, lower) = (lines[index - 1], lines[index])
    distances.grow_by(min(upper.size, lower.size), lower[0].y - upper[0].y)
  }

  distances
}

// Returns how far sideways most letters are from the nearest one on the next line.
fn usual_stagger(letters: [Mark]) -> Int {
  lines = letters.chunks_by(letter => letter.y)
  var distances = List<Int>()
  for index in 1..lines.size {
    below = lines[index]
    for letter in lines[index - 1] {
      at = below.partition_point(other => other.x < letter.x)
      nearby = below[max(at - 1, 0)..].first_items(2).map(other => (other.x - letter.x).abs())

      // A letter that's straight above another isn't staggered at all.
      if nearby.min() is some(nearest) and nearest > 0 { distances.push(nearest) }
    }
  }

  // A stray space shifts its line against two others, but keeps the gaps along it, which are two
  // columns wide.
  for gap in gaps(letters) {
    if gap % 2 == 0 { distances.push(gap / 2) }
  }

  most_common(distances) else 1
}

// A tie goes to the value that comes first.
fn most_common<T: Key + Plain>(values: [T]) -> T? {
  var votes = Map<T, Int>()
  for value in values { votes.increment(value) }
  votes.keys().max_by(value => votes[value])
}

// Marks that are squeezed in have no place to have slipped from, so a crowd of them shows that the
// spacing is too wide, as in a solid band above a fringe.
fn are_lines_crowded(typed: AsTyped, spacing: Spacing) -> Bool {
  squeezed_in(typed.marks, typed.layout, spacing.x).size >= min_crowd
}

// The same goes for a spacing that's too tall. But if no spacing fits, then something has slipped,
// and a staggered line that's pushed along by a column is squeezed in too. So there it only takes
// the marks that touch another, as a solid band's do and that line's don't.
fn are_columns_crowded(typed: AsTyped, spacing: Spacing) -> Bool {
  squeezed = squeezed_in(transposed(typed.marks), typed.layout, spacing.y)
  if squeezed.size < min_crowd { return false }
  if typed.beads is not none { return true }

  count_touching(transposed(squeezed), typed.marks, Spacing { ..spacing, y: typed.widest.y })
    >= min_crowd
}

// Returns the marks that stand between two on their line that are already neighbors, if the columns
// are this far apart.
fn squeezed_in(marks: [Mark], layout: Layout, step: Int) -> List<Mark> {
  gap = if layout is :staggered { 2 * step } else { step }
  var squeezed = List<Mark>()
  for index in 2..marks.size {
    (left, right) = (marks[index - 2], marks[index])
    if left.y == right.y and right.x - left.x <= gap { squeezed.push(marks[index - 1]) }
  }

  squeezed
}

// Exchanges lines with columns, so that what looks along a line can look down a column.
fn transposed(marks: [Mark]) -> List<Mark> {
  var turned = marks.map(mark => Mark { ..mark, x: mark.y, y: mark.x })

  // The sort is stable, so marks in reading order are in reading order afterward too.
  turned.sort_by_int(mark => mark.y)
  turned
}

// Counts the marks that touch any of the others, in a staggered drawing with this spacing.
fn count_touching(marks: [Mark], others: [Mark], spacing: Spacing) -> Int {
  spots = Set.of(others.map(other => (other.x, other.y)))
  marks.count(mark => {
    [-spacing.x, spacing.x].any(right => {
      [-spacing.y, spacing.y].any(below => spots.has((mark.x + right, mark.y + below)))
    })
  })
}

// Whether more of the beads hang together at the tall spacing than at the short one. The letters
// that are off it may be what holds the rest together, like the band above a fringe, so it's tried
// both without them and with the blank lines evened out.
fn joins_more(typed: AsTyped, tall: Spacing, short: Spacing) -> Bool {
  AsTyped { marks, layout, .. } = typed
  at_short = pieces_in_line(marks, layout, short)
  if pieces_in_line(marks, layout, tall).joined_pairs() > at_short.joined_pairs() { return true }

  evened = even_out_blank_lines(marks, tall.y) else return false
  min_joining_factor * pieces_in_line(evened, layout, tall).count() < at_short.count()
}

// Adds or removes a blank line wherever there's one too few or too many. Returns none if that's
// nowhere, or too often for a slip.
fn even_out_blank_lines(marks: [Mark], usual_drop: Int) -> List<Mark>? {
  var evened = copy marks, shift = 0, places = 0, slips = 0
  for index in 1..marks.size {
    drop = marks[index].y - marks[index - 1].y
    if drop > 0 { places += 1 }
    if drop > 0 and (drop - usual_drop).abs() == 1 {
      shift += usual_drop - drop
      slips += 1
    }

    evened[index].y += shift
  }

  if 0 < places_per_slip * slips < places { evened } else { none }
}

// The size of each piece that the letters in line make at some spacing, and how many aren't in
// line.
data Pieces { sizes: List<Int>, strays: Int }

fn pieces_in_line(marks: [Mark], layout: Layout, spacing: Spacing) -> Pieces {
  (in_line, strays) = split_by_offset(marks, layout, spacing)
  Pieces {
    sizes: piece_sizes(place_at(in_line, layout, spacing)),
    strays: strays.count(mark => mark.symbol != dot),
  }
}

// Counts the pairs of beads that are in one piece.
fn Pieces.joined_pairs(self) -> Int { @sizes.sum(size => size * (size - 1) / 2) }

// Each stray letter counts as a piece.
fn Pieces.count(self) -> Int { @sizes.size + @strays }

fn piece_sizes(beads: [Bead]) -> List<Int> { find_pieces(Chart { beads }).map(piece => piece.size) }

// How far a mark is off a lattice that begins in the page's corner. Marks are in line with each
// other if their offsets are the same.
data Offset { across: Int, down: Int }

fn offset(mark: Mark, layout: Layout, spacing: Spacing) -> Offset {
  Offset {
    across: if layout is :staggered { phase(mark, spacing) } else { mark.x % spacing.x },
    down: mark.y % spacing.y,
  }
}

// Returns the marks that have the letters' commonest offset, and then the rest. Dots only break a
// tie, since the empty places beside a pendant can outnumber a whole panel.
fn split_by_offset(marks: [Mark], layout: Layout, spacing: Spacing) -> (List<Mark>, List<Mark>) {
  // Most charts have no slip, and needn't wait for a vote.
  first = marks.first().map(mark => offset(mark, layout, spacing))
  if marks.all(mark => offset(mark, layout, spacing) == first) { return (marks, []) }

  var votes = Map<Offset, Votes>()
  for mark in marks {
    edit tally = votes.get_or_insert(offset(mark, layout, spacing), Votes {})
    if mark.symbol == dot { tally.dots += 1 } else { tally.letters += 1 }
  }

  usual = votes.keys().max_by(key => (votes[key].letters, votes[key].dots))
  (
    marks.filter(mark => offset(mark, layout, spacing) == usual),
    marks.filter(mark => offset(mark, layout, spacing) != usual),
  )
}

data Votes { letters: Int = 0, dots: Int = 0 }
