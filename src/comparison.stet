// Writes the table that compares every start of every piece.
import unicode
import ./chart { Bead }
import ./pieces { is_piece }
import ./spool { Capacity }
import ./starts { Rating, default_start, rank_starts }

pub fn write_comparison(pieces: [List<Bead>], capacity: Capacity?) -> Text {
  proved require every piece in pieces { is_piece(piece) }

  var lines: List<List<Text>> = [["Piece", "Start", "Longest", "Loose", "Threads"]]
  for index, piece in pieces {
    usual = default_start(piece)
    for rating in rank_starts(piece, capacity) {
      lines.push(rating_line(index + 1, rating, is_default: rating.start == usual))
    }
  }

  unicode.format_table(lines, [:right, :right, :right, :right, :right])
}

fn rating_line(piece_number: Int, rating: Rating, is_default: Bool) -> List<Text> {
  var cells: List<Text> = [
    "{piece_number}",
    "{rating.start.row},{rating.start.column}",
    rating.figures.longest.with_commas(),
    rating.figures.loose.with_commas(),
    rating.figures.threads.with_commas(),
  ]

  if is_default { cells.push("default") }
  cells
}
