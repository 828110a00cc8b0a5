// Charts for tests to try, and what a beader makes of their plans.
import random
import ./beader { Beader, follow }
import ./chart { Bead, Chart, Place }
import ./instructions { write_instructions }
import ./plan { Plan }

// The lattice places of a chart of this size.
fn places(rows: Int, columns: Int) -> List<Place> {
  var all = List<Place>()
  for row in 1..=rows {
    for column in 1 + row % 2..=columns by 2 { all.push(Place { row, column }) }
  }

  all
}

// Returns every chart of one small size. A test that calls this is run once for each size.
pub fn small_charts() -> List<Chart> {
  (rows, columns) = each((4, 5), (5, 4), (3, 7))
  all = places(rows, columns)
  var charts = List<Chart>()
  for shape in 1..1 << all.size {
    var beads = List<Bead>()
    for index, place in all {
      if ((shape >> index) & 1) == 1 { beads.push(Bead { place, color: Char(u8(65 + index)) }) }
    }

    charts.push(Chart { beads })
  }

  charts
}

// How many rows or columns a generated shape has.
pub type Extent = Int where 1 <= it <= 20
pub type SmallExtent = Int where 1 <= it <= 11  // For a test that makes a sheet from every bead.

// For sheet.tests, whose shapes have a 2 by 2 corner.
pub type SheetExtent = Int where 2 <= it <= 24

// How many of its places have a bead, out of a hundred.
pub type Percent = Int where 0 <= it <= 100
pub type DensePercent = Int where 30 <= it <= 100  // A sparser shape has little but loose beads.

pub type Length = Int where 1 <= it <= 60  // Of a thread, in beads.

pub fn ragged_chart(seed: u64, rows: Extent, columns: Extent, filled: DensePercent) -> Chart {
  var rng = random.new(seed), beads = List<Bead>()
  for place in places(rows, columns + 1) {
    if beads.is_empty() or rng.below(100) < filled {
      beads.push(Bead { place, color: Char(u8(65 + rng.below(3))) })
    }
  }

  Chart { beads }
}

// Returns the beader who has followed a plan's printed instructions.
pub fn followed(plan: Plan) -> Beader {
  corner = plan.chart.beads[0].place
  follow(write_instructions(plan), (corner.row + corner.column) % 2)
}
