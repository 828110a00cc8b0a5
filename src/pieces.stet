// Separates a chart into pieces that don't touch each other.
part proofs/pieces

import ./chart { Bead, Chart, Color, Place, are_neighbors, has_bead_at, is_same_shape }

// Whether the beads can't be divided into two lots that don't touch.
pub spec fn is_one_piece(beads: [Bead]) -> Bool {
  opaque
  every lot: SpecSet<Place> { not splits_off(beads, lot) }
}

// Whether the lot has some of the beads but not all, and none of those touches any of the rest.
pub spec fn splits_off(beads: [Bead], lot: SpecSet<Place>) -> Bool {
  (any bead in beads { lot.has(bead.place) })
    and (any bead in beads { not lot.has(bead.place) })
    and every a in beads {
      every b in beads {
        if are_neighbors(a.place, b.place) { lot.has(a.place) == lot.has(b.place) }
      }
    }
}

pub spec fn is_in_reading_order(beads: [Bead]) -> Bool {
  opaque
  every later, bead in beads {
    every earlier in 0..later { beads[earlier].place <= bead.place }
  }
}

// Returns the largest piece first, which is the panel itself. Each piece is in reading order.
pub fn find_pieces(chart: Chart) -> List<List<Bead>> {
  claim every bead in chart.beads {
    any piece in result { has_bead_at(piece, bead.place) }
  }

  claim every piece in result { is_piece_of(piece, chart.beads) }
  claim if is_one_piece(chart.beads) { result.size <= 1 }

  var unvisited = Map.of(chart.beads, bead => (bead.place, bead.color))
  var pieces = List<List<Bead>>()
  for at, first in chart.beads {
    invariant every place, color in unvisited { chart.beads.has(Bead { place, color }) }
    invariant every bead in chart.beads[..at] { not unvisited.has(bead.place) }
    invariant every bead in chart.beads {
      unvisited.has(bead.place) or any piece in pieces { has_bead_at(piece, bead.place) }
    }

    invariant every piece in pieces { is_piece_of(piece, chart.beads) }
    invariant if is_one_piece(chart.beads) and pieces.size > 0 {
      pieces.size == 1 and every bead in chart.beads { not unvisited.has(bead.place) }
    }

    color = unvisited.get(first.place) else continue
    pieces.push(take_piece(edit unvisited, Bead { place: first.place, color }))
    prove if is_one_piece(chart.beads) and pieces.size == 1 {
      every bead in chart.beads { not unvisited.has(bead.place) }
    } by {
      spreads(chart.beads, place => not unvisited.has(place))
    }
  }

  pieces.sort_by(piece => -piece.size)
  pieces
}

pub spec fn is_piece(beads: [Bead]) -> Bool {
  beads.size > 0 and is_one_piece(beads) and is_in_reading_order(beads)
}

pub spec fn is_piece_of(piece: [Bead], beads: [Bead]) -> Bool {
  is_piece(piece) and every bead in piece { beads.has(bead) }
}

// Removes a bead and all that hang together with it, and returns them in reading order.
fn take_piece(edit unvisited: Map<Place, Color>, first: Bead) -> List<Bead> {
  proved require unvisited.get(first.place) == first.color
  claim result.has(first) and is_one_piece(result) and is_in_reading_order(result)
  claim is_moved(result, old unvisited, unvisited)
  claim every bead in result { is_clear_of(bead, unvisited) }

  unvisited.swap_remove(first.place)
  var piece: List<Bead> = [first], visited = 0
  while visited < piece.size {
    // A bead that has been visited has no neighbor left outside the piece.
    invariant 0 <= visited <= piece.size
      and every index in 0..visited { is_clear_of(piece[index], unvisited) }

    spec center = piece[visited]
    neighbors = piece[visited].place.neighbors()
    for at, place in neighbors {
      invariant visited < piece.size and piece[visited] == center
      invariant piece.has(first) and grows_by_neighbors(piece)
      invariant is_moved(piece, old unvisited, unvisited)
      invariant every index in 0..visited { is_clear_of(piece[index], unvisited) }
      invariant every index in 0..at { not unvisited.has(neighbors[index]) }

      if unvisited.swap_remove(place) is some(color) { piece.push(Bead { place, color }) }
    }

    visited += 1
  }

  spec grown = piece
  piece.sort()
  proof grown_is_one_piece(grown, piece)
  piece
}
