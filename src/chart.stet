// A chart's beads, in their places on the lattice.
//
// Rows are numbered from 1 at the top, and columns from 1 at the left. Each row is half a bead
// lower than the one before, and has places in every other column only.

pub type Color = Char

pub fn is_color(character: Char) -> Bool { character is 'A'..='Z' | 'a'..='z' }

pub data Place { row: Int, column: Int }
pub data Bead { place: Place, color: Color }

Place is Ordered
Bead is Ordered

pub spec fn are_neighbors(a: Place, b: Place) -> Bool {
  (a.row - b.row).abs() == 1 and (a.column - b.column).abs() == 1
}

pub spec fn has_bead_at(beads: [Bead], place: Place) -> Bool {
  any bead in beads { bead.place == place }
}

// The places that the thread can join to this one. It runs sideways through the beads, so the ones
// straight above and below aren't among them.
pub fn Place.neighbors(self) -> [Place; 4] {
  claim every place: Place { result.has(place) == are_neighbors(self, place) }

  [
    Place { row: @row - 1, column: @column - 1 },
    Place { row: @row - 1, column: @column + 1 },
    Place { row: @row + 1, column: @column - 1 },
    Place { row: @row + 1, column: @column + 1 },
  ]
}

// Whether each bead has a place of its own, in a numbered row and column.
pub spec fn have_own_places(beads: [Bead]) -> Bool {
  beads.all_distinct(bead => bead.place)
    and every bead in beads { bead.place.row >= 1 and bead.place.column >= 1 }
}

// Whether those places are staggered, and are numbered from the first row and column with a bead.
pub spec fn is_lattice(beads: [Bead]) -> Bool {
  have_own_places(beads)
    and (beads.size == 0 or any bead in beads { bead.place.row == 1 })
    and (beads.size == 0 or any bead in beads { bead.place.column == 1 })
    and every a in beads {
      every b in beads {
        (a.place.row + a.place.column) % 2 == (b.place.row + b.place.column) % 2
      }
    }
}

// Whether two lists have the same beads, but for where their rows and columns are counted from.
pub spec fn is_same_shape(a: [Bead], b: [Bead]) -> Bool {
  a.size == b.size and every i in 0..a.size {
    a[i].color == b[i].color
      and a[i].place.row - b[i].place.row == a[0].place.row - b[0].place.row
      and a[i].place.column - b[i].place.column == a[0].place.column - b[0].place.column
  }
}

pub data Chart {
  beads: List<Bead>,
  names: Map<Color, Text> = Map(),  // A color doesn't have to have a name.
}

pub spec fn Chart.is_valid(self) -> Bool {
  have_own_places(@beads) and every bead in @beads { is_color(bead.color) }
}

pub fn Chart.width(self) -> Int {
  claim every bead in @beads { bead.place.column <= result }
  claim @beads.is_empty() or any bead in @beads { bead.place.column == result }

  @beads.map(bead => bead.place.column).max() else 0
}

pub fn Chart.height(self) -> Int {
  claim every bead in @beads { bead.place.row <= result }
  claim @beads.is_empty() or any bead in @beads { bead.place.row == result }

  @beads.map(bead => bead.place.row).max() else 0
}

pub fn Bead.mirrored(self, width: Int) -> Bead {
  Bead { place: Place { row: @place.row, column: width + 1 - @place.column }, color: @color }
}

pub fn Chart.mirrored(self) -> Chart {
  // Each bead keeps its color and its row, and is as far from the right edge as it was from the
  // left.
  claim result.beads.size == @beads.size
  claim every index, bead in @beads {
    image = result.beads[index]
    image.color == bead.color
      and image.place.row == bead.place.row
      and @width() - image.place.column == bead.place.column - 1
  }

  claim every color: Color {
    count_color(result.beads, color) == count_color(@beads, color)
  }

  claim if @is_valid() { result.is_valid() }

  width = @width()
  Chart { beads: @beads.map(bead => bead.mirrored(width)), names: @names }
}

pub spec fn count_color(beads: [Bead], color: Color) -> Int {
  beads.count(bead => bead.color == color)
}

pub fn color_counts(beads: [Bead]) -> Map<Color, Int> {
  claim every color: Color { (result.get(color) else 0) == count_color(beads, color) }
  claim every color: Color { result.has(color) == (count_color(beads, color) > 0) }

  var counts = Map<Color, Int>()
  for bead in beads { counts.increment(bead.color) }
  counts
}
