// Finds where a piece can start, and settles where each one does.
//
// A start is a whole unbroken stretch that a row makes with the row below, or else a lone bead.
// It's named by the leftmost bead of its upper row. A piece's beads are in reading order.
part proofs/starts

import ./chart { Bead, Place, are_neighbors, has_bead_at }
import ./figures { Figures, Mesh }
import ./pieces { is_in_reading_order, is_piece }
import ./spool { Capacity }

// What one `--start` asks for.
pub type Choice =
  | row(Int)     // The panel's longest stretch in this row.
  | bead(Place)  // The stretch that has this bead, for the bead's piece.
  | best         // The best start, for each piece that no other choice is for.

pub type StartError =
  | no_such_row(top: Int, bottom: Int)  // These are the rows that the panel has.
  | no_such_bead(Place)

pub fn StartError.message(self) -> Text {
  match self {
    :no_such_row(top, bottom) => "--start has to be a row of the panel, from {top} to {bottom}"
    :no_such_bead(place) => "there is no bead at row {place.row}, column {place.column}"
  }
}

// Whether a bead names a start. It's in a stretch with the row below, or else touches nothing, and
// the stretch has no more of its row to the left.
pub spec fn is_start(piece: [Bead], place: Place) -> Bool {
  has_bead_at(piece, place)
    and (touches(piece, place, 1) or not touches(piece, place, -1))
    and not any lower in piece {
      any upper in piece {
        lower.place.row == place.row + 1
          and upper.place.row == place.row
          and upper.place.column < place.column
          and are_neighbors(place, lower.place)
          and are_neighbors(lower.place, upper.place)
      }
    }
}

pub spec fn touches(piece: [Bead], place: Place, down: Int) -> Bool {
  any bead in piece {
    bead.place.row == place.row + down and are_neighbors(place, bead.place)
  }
}

pub spec fn is_better(a: Rating, b: Rating) -> Bool {
  if a.figures.longest != b.figures.longest { return a.figures.longest < b.figures.longest }
  if a.figures.loose != b.figures.loose { return a.figures.loose < b.figures.loose }
  if a.figures.threads != b.figures.threads { return a.figures.threads < b.figures.threads }
  if a.start.row != b.start.row { return a.start.row < b.start.row }
  a.start.column < b.start.column
}

// Whether a choice other than `best` is for this piece.
pub spec fn is_chosen(choices: [Choice], index: Int, piece: [Bead]) -> Bool {
  any choice in choices {
    (choice is :row(_) and index == 0) or (choice is :bead(place) and has_bead_at(piece, place))
  }
}

// Returns each piece's start. The first piece is the panel.
pub fn choose_starts(pieces: [List<Bead>], choices: [Choice], capacity: Capacity?) -> List<Place> {
  proved require every piece in pieces { is_piece(piece) }
  claim if choices.all(choice => choice is :best) { succeeds }

  // Whatever is asked for, it's one of the starts that `best` has to match.
  claim if succeeds {
    result.size == pieces.size and every index, piece in pieces { is_start(piece, result[index]) }
  }

  claim if succeeds and choices.has(:best) {
    every index, piece in pieces {
      if not is_chosen(choices, index, piece) and rank_starts(piece, capacity) returns ranked {
        ranked.first()?.start == result[index]
      }
    }
  }

  var chosen = Map<Int, Place>()
  for choice in choices {
    invariant every index, start in chosen {
      0 <= index < pieces.size and is_start(pieces[index], start)
    }

    invariant every index, _ in chosen { is_chosen(choices, index, pieces[index]) }

    match choice {
      :best => {}
      :row(row) => chosen[0] = start_in_row(pieces[0], row)
      :bead(place) => {
        index = pieces.find_where(piece => has_place(piece, place))
          else fail StartError.no_such_bead(place)
        chosen[index] = start_at(pieces[index], place)
      }
    }
  }

  wants_best = choices.has(:best)
  List.filled_by(pieces.size, index => {
    piece = pieces[index]
    chosen.get(index)
      else if wants_best { rank_starts(piece, capacity)[0].start } else { default_start(piece) }
  })
}

pub data Rating { figures: Figures, start: Place }

Rating is Ordered

// Returns every start of a piece, best first.
pub fn rank_starts(piece: [Bead], capacity: Capacity? = none) -> List<Rating> {
  proved require is_in_reading_order(piece)
  claim every place: Place {
    is_start(piece, place) == any rating in result { rating.start == place }
  }

  claim every later, rating in result {
    every earlier in 0..later { not is_better(rating, result[earlier]) }
  }

  mesh = Mesh(piece)
  var ratings = List<Rating>()
  for at, bead in piece {
    invariant every place: Place {
      (any rating in ratings { rating.start == place })
        == (is_start(piece, place) and has_bead_at(piece[..at], place))
    }

    if names_start(piece, bead.place) {
      ratings.push(Rating { figures: mesh.figures_from(bead.place, capacity), start: bead.place })
    }
  }

  ratings.sort()
  ratings
}

fn names_start(piece: [Bead], place: Place) -> Bool {
  proved require is_in_reading_order(piece)
  claim if has_bead_at(piece, place) { result == is_start(piece, place) }

  not has_more_to_left(piece, place) and upper_bead(piece, place) == place
}

pub fn default_start(piece: [Bead]) -> Place {
  proved require is_piece(piece)

  proof has_start_in_row(piece, piece[0].place.row)
  longest_start(piece, piece[0].place.row)
}

// A row is strung with the one below it, except that the last row is strung with the one above.
fn start_in_row(piece: [Bead], row: Int) -> Place {
  proved require is_piece(piece)

  (top, bottom) = (piece[0].place.row, piece[piece.size - 1].place.row)
  if not (top <= row <= bottom) { fail StartError.no_such_row(top, bottom) }
  upper = if row == bottom and row > top { row - 1 } else { row }
  proof has_start_in_row(piece, upper)
  longest_start(piece, upper)
}

// Of the longest stretches that a row makes with the row below, returns the leftmost.
fn longest_start(piece: [Bead], row: Int) -> Place {
  proved require is_in_reading_order(piece)
  proved require any bead in piece { bead.place.row == row and is_start(piece, bead.place) }
  claim is_start(piece, result) and result.row == row

  starts = piece.filter(bead => bead.place.row == row and names_start(piece, bead.place))
  longest = starts.max_by(bead => stretch_size(piece, bead.place)) else panic("the row has a start")
  longest.place
}

fn stretch_size(piece: [Bead], start: Place) -> Int {
  var across = 1
  while has_place(piece, moved(start, across % 2, across)) { across += 1 }
  across + Int(has_place(piece, moved(start, 1, -1)))
}

// Returns the stretch that has a bead in its upper row, or failing that, in its lower row.
fn start_at(piece: [Bead], named: Place) -> Place {
  proved require is_in_reading_order(piece) and has_bead_at(piece, named)
  claim is_start(piece, result)

  var start = upper_bead(piece, named)
  while has_more_to_left(piece, start) {
    invariant has_bead_at(piece, start)
      and (touches(piece, start, 1) or not touches(piece, start, -1))

    start = moved(start, 0, -2)
  }

  start
}

// Returns the bead itself, unless it only hangs from the row above.
fn upper_bead(piece: [Bead], place: Place) -> Place {
  if touching(piece, place, 1) is not none { return place }
  touching(piece, place, -1) else place
}

// Whether the stretch that has this bead in its upper row has another there, further left.
fn has_more_to_left(piece: [Bead], place: Place) -> Bool {
  has_place(piece, moved(place, 1, -1)) and has_place(piece, moved(place, 0, -2))
}

// Returns a bead that touches this one, from the row below if `down` is 1, or above if it's -1.
fn touching(piece: [Bead], place: Place, down: Int) -> Place? {
  [moved(place, down, -1), moved(place, down, 1)].first_where(other => has_place(piece, other))
}

fn moved(place: Place, down: Int, across: Int) -> Place {
  Place { row: place.row + down, column: place.column + across }
}

fn has_place(piece: [Bead], place: Place) -> Bool {
  claim if is_in_reading_order(piece) { result == has_bead_at(piece, place) }

  piece.get(piece.partition_point(bead => bead.place < place))?.place == place
}
