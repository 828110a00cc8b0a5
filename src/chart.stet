// A chart's beads, in their places on the lattice.
//
// Rows are numbered from 1 at the top, and columns from 1 at the left. Each row is half a bead
// lower than the one before, and has places in every other column only.

pub type Color = Char

pub data Place { row: Int, column: Int }
pub data Bead { place: Place, color: Color }

Place is Ordered
Bead is Ordered

// The places that the thread can join to this one. It runs sideways through the beads, so the ones
// straight above and below aren't among them.
pub fn Place.neighbors(self) -> [Place; 4] {
  [
    Place { row: @row - 1, column: @column - 1 },
    Place { row: @row - 1, column: @column + 1 },
    Place { row: @row + 1, column: @column - 1 },
    Place { row: @row + 1, column: @column + 1 },
  ]
}

pub data Chart {
  beads: List<Bead>,
  names: Map<Color, Text> = Map(),  // A color doesn't have to have a name.
}

pub fn Chart.width(self) -> Int { @beads.map(bead => bead.place.column).max() else 0 }
pub fn Chart.height(self) -> Int { @beads.map(bead => bead.place.row).max() else 0 }

pub fn color_counts(beads: [Bead]) -> Map<Color, Int> {
  claim every color: Color {
    (result.get(color) else 0) == beads.count(bead => bead.color == color)
  }

  var counts = Map<Color, Int>()
  for bead in beads { counts.increment(bead.color) }
  counts
}
