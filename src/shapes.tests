// Charts for tests to try, and what a beader counts on their sheets.
import random
import ./beader { Tally, follow }
import ./chart { Bead, Chart, Place }
import ./instructions { write_instructions }
import ./plan { Plan }

// The lattice places of a chart of this size.
fn places(rows: Int, columns: Int) -> List<Place> {
  var all = List<Place>()
  for row in 1..=rows {
    for column in 1 + row % 2..=columns by 2 { all.push(Place { row, column }) }
  }

  all
}

pub fn every_chart(rows: Int, columns: Int) -> List<Chart> {
  all = places(rows, columns)
  var charts = List<Chart>()
  for shape in 1..1 << all.size {
    var beads = List<Bead>()
    for index, place in all {
      if ((shape >> index) & 1) == 1 { beads.push(Bead { place, color: Char(u8(65 + index)) }) }
    }

    charts.push(Chart { beads })
  }

  charts
}

pub type Extent = Int where 1 <= it <= 20
pub type Percent = Int where 30 <= it <= 100
pub type Length = Int where 1 <= it <= 60  // Of a thread, in beads.

pub fn ragged_chart(seed: u64, rows: Extent, columns: Extent, filled: Percent) -> Chart {
  var rng = random.new(seed), beads = List<Bead>()
  for place in places(rows, columns + 1) {
    if beads.is_empty() or rng.below(100) < filled {
      beads.push(Bead { place, color: Char(u8(65 + rng.below(3))) })
    }
  }

  Chart { beads }
}

pub fn counted(plan: Plan) -> List<Tally> {
  corner = plan.chart.beads[0].place
  follow(write_instructions(plan), (corner.row + corner.column) % 2).tallies
}
