// Why a piece has a start in its top row, and in every other but its last.
part of starts

proof fn has_start_in_row(piece: [Bead], row: Int) {
  require is_piece(piece)
  require row == piece[0].place.row or piece[0].place.row < row < piece[piece.size - 1].place.row
  claim any bead in piece { bead.place.row == row and is_start(piece, bead.place) }

  unfold is_in_reading_order(piece)
  if row == piece[0].place.row {
    prove is_start(piece, piece[0].place)
  } else if piece.find_where(bead => bead.place.row == row and touches(piece, bead.place, 1))
      is some(leftmost) {
    prove is_start(piece, piece[leftmost].place)
  } else {
    // If nothing in the row touched the next one, the piece would come apart there.
    pieces.spreads(piece, place => place.row <= row)
  }
}
