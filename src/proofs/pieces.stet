// Why a flood from one bead finds one piece.
part of pieces

// Whether `after` is `before` without the piece's beads.
spec fn is_moved(piece: [Bead], before: Map<Place, Color>, after: Map<Place, Color>) -> Bool {
  (every bead in piece {
    before.get(bead.place) == bead.color and not after.has(bead.place)
  })
    and every place: Place {
      after.get(place) == before.get(place) or has_bead_at(piece, place)
    }
}

spec fn is_clear_of(bead: Bead, others: Map<Place, Color>) -> Bool {
  every place: Place {
    if are_neighbors(bead.place, place) { not others.has(place) }
  }
}

spec fn grows_by_neighbors(beads: [Bead]) -> Bool {
  every index in 1..beads.size {
    any earlier in 0..index { are_neighbors(beads[earlier].place, beads[index].place) }
  }
}

proof fn grown_is_one_piece(grown: [Bead], beads: [Bead]) {
  require grows_by_neighbors(grown), is_permutation(grown, beads)
  claim is_one_piece(beads)

  permutation_has_same_items(grown, beads)
  prove every lot: SpecSet<Place> { not splits_off(beads, lot) } by {
    if splits_off(beads, lot) { prove splits_off(grown, lot) }
  }
}

// What's true of one bead, and passes from each bead to its neighbors, is true of the whole piece.
pub proof fn spreads(beads: [Bead], holds: fn(Place) -> Bool) {
  require is_one_piece(beads), any bead in beads { holds(bead.place) }
  require every a in beads {
    every b in beads {
      if are_neighbors(a.place, b.place) and holds(a.place) { holds(b.place) }
    }
  }

  claim every bead in beads { holds(bead.place) }

  lot = SpecSet.of(beads.map(bead => bead.place)).filter(holds)
  prove every bead in beads { lot.has(bead.place) == holds(bead.place) }
  unfold is_one_piece(beads)
  prove not splits_off(beads, lot)
}

pub proof fn same_shape_is_one_piece(beads: [Bead], piece: [Bead]) {
  require is_one_piece(piece), is_same_shape(beads, piece)
  claim is_one_piece(beads)

  prove every lot: SpecSet<Place> { not splits_off(beads, lot) } by {
    if splits_off(beads, lot) {
      spreads(piece, place => is_matched(place, piece, beads, lot))
    }
  }
}

spec fn is_matched(place: Place, piece: [Bead], beads: [Bead], lot: SpecSet<Place>) -> Bool {
  opaque
  any i in 0..min(piece.size, beads.size) { piece[i].place == place and lot.has(beads[i].place) }
}

// Whatever isn't the same for all the beads of a piece differs for two that touch.
pub proof fn differs_for_neighbors(piece: [Bead], measures: [Int]) {
  require is_one_piece(piece), measures.size == piece.size, piece.all_distinct(bead => bead.place)
  require any measure in measures { measure != measures[0] }
  claim any i in 0..piece.size {
    any j in 0..piece.size {
      are_neighbors(piece[i].place, piece[j].place) and measures[i] != measures[j]
    }
  }

  if every i in 0..piece.size {
    every j in 0..piece.size {
      if are_neighbors(piece[i].place, piece[j].place) { measures[i] == measures[j] }
    }
  } {
    spreads(piece, place => is_as_first(place, piece, measures))
  }
}

spec fn is_as_first(place: Place, piece: [Bead], measures: [Int]) -> Bool {
  opaque
  any i in 0..min(piece.size, measures.size) {
    piece[i].place == place and measures[i] == measures[0]
  }
}
