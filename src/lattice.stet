// Recovers the lattice from where a chart's letters stand on the page.
import ./chart { Bead, Color, Place }

// x counts characters from the left margin, and y counts the lines of the drawing. `line` is the
// line's number in the file.
pub data Letter { color: Color, x: Int, y: Int, line: Int }

// The first letter that doesn't fit the lattice, and how many there are in all.
pub data OutOfLine { first: Letter, count: Int }

// The distance on the page from one column to the next, and from one row to the next.
data Spacing { x: Int, y: Int }

// A dot holds a place where there's no bead.
pub const dot: Char = '.'

// Whether the first column of a packed drawing stands half a bead above or below the second.
pub type FirstColumn = high | low

// Places the letters of a drawing that has a bead of every column on each line. Its dots count
// toward the spacing, and toward which column is the first.
pub fn packed(marks: [Letter], first_column: FirstColumn) -> List<Bead> {
  left = marks.map(mark => mark.x).min() else return []
  spacing = widest_spacing(marks)
  shifted = marks.filter(mark => mark.color != dot).map(letter => {
    column = (letter.x - left) / spacing.x
    is_low = (column % 2 == 0) == (first_column is :low)
    Letter { ..letter, x: column, y: letter.y / spacing.y * 2 + Int(is_low) }
  })

  place(shifted, Spacing { x: 1, y: 1 })
}

// Places the letters of a staggered drawing, which have to be in reading order.
pub fn staggered(marks: [Letter]) -> List<Bead> {
  letters = marks.filter(mark => mark.color != dot)
  widest = widest_spacing(letters)

  // The widest spacing is too wide for a drawing that skips every other row, such as a single line.
  for spacing in [widest, Spacing { x: 1, y: 1 }] {
    if strays(letters, spacing).is_empty() { return place(letters, spacing) }
  }

  // One slip spoils the common step, so blame the letters that differ from most of the others.
  usual = Spacing { x: usual_stagger(letters), y: widest.y }
  misfits = strays(letters, usual)
  if misfits.first() is some(first) { fail OutOfLine { first, count: misfits.size } }
  place(letters, usual)
}

fn widest_spacing(letters: [Letter]) -> Spacing {
  Spacing {
    x: common_step(letters.map(letter => letter.x)),
    y: common_step(letters.map(letter => letter.y)),
  }
}

// Returns the largest step that reaches all of the positions.
fn common_step(positions: [Int]) -> Int {
  var step = 0
  for position in positions { step = step.gcd(position - positions[0]) }
  max(step, 1)
}

// Returns how far sideways most letters are from the nearest one on the next line.
fn usual_stagger(letters: [Letter]) -> Int {
  lines = letters.chunks_by(letter => letter.y)
  var distances = List<Int>()
  for index in 1..lines.size {
    below = lines[index]
    for letter in lines[index - 1] {
      at = below.partition_point(other => other.x < letter.x)
      nearby = below[max(at - 1, 0)..].first_items(3).map(other => (other.x - letter.x).abs())
      if nearby.filter(distance => distance > 0).min() is some(nearest) { distances.push(nearest) }
    }
  }

  most_common(distances) else 1
}

// On a lattice, each row is shifted by one column and repeats every two, so all of its letters have
// the same phase. Returns those that don't have the commonest one.
fn strays(letters: [Letter], spacing: Spacing) -> List<Letter> {
  usual = most_common(letters.map(letter => phase(letter, spacing)))
  letters.filter(letter => phase(letter, spacing) != usual)
}

fn phase(letter: Letter, spacing: Spacing) -> Int {
  (letter.x + letter.y / spacing.y * spacing.x) % (2 * spacing.x)
}

// A tie goes to the value that comes first.
fn most_common(values: [Int]) -> Int? {
  var votes = Map<Int, Int>()
  for value in values { votes.increment(value) }
  votes.keys().max_by(value => votes[value])
}

fn place(letters: [Letter], spacing: Spacing) -> List<Bead> {
  left = letters.map(letter => letter.x).min() else return []
  top = letters.map(letter => letter.y).min() else return []
  letters.map(letter => Bead {
    place: Place {
      row: (letter.y - top) / spacing.y + 1,
      column: (letter.x - left) / spacing.x + 1,
    },
    color: letter.color,
  })
}
