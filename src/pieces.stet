// Separates a chart into pieces that don't touch each other.
import ./chart { Bead, Chart }
import ./reader

// Returns the largest piece first, which is the panel itself. Each piece is in reading order.
pub fn find_pieces(chart: Chart) -> List<List<Bead>> {
  var unvisited = Map.of(chart.beads, bead => (bead.place, bead.color))
  var pieces = List<List<Bead>>()
  for first in chart.beads {
    if unvisited.swap_remove(first.place) is none { continue }

    var piece: List<Bead> = [first], visited = 0
    while visited < piece.size {
      for place in piece[visited].place.neighbors() {
        if unvisited.swap_remove(place) is some(color) { piece.push(Bead { place, color }) }
      }

      visited += 1
    }

    piece.sort()
    pieces.push(piece)
  }

  pieces.sort_by(piece => -piece.size)
  pieces
}

test "a stray bead above the panel doesn't come first" {
  chart = reader.read_chart("S\n\nR R   G\n R     G\nR R")
  expect find_pieces(chart).map(piece => piece.map(bead => "{bead.color}").join(""))
    == ["RRRRR", "GG", "S"]
}
