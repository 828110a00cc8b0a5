// Finds where a piece can start, and settles where each one does.
//
// A start is a whole unbroken stretch that a row makes with the row below, or else a lone bead.
// It's named by the leftmost bead of its upper row. A piece's beads are in reading order.
import ./chart { Bead, Place }
import ./figures { Figures, Mesh }

// What one `--start` asks for.
pub type Choice =
  | row(Int)     // The panel's longest stretch in this row.
  | bead(Place)  // The stretch that has this bead, for the bead's piece.
  | best         // The best start, for each piece that no other choice is for.

pub type Refusal =
  | no_such_row(top: Int, bottom: Int)  // These are the rows that the panel has.
  | no_such_bead(Place)

// Returns each piece's start. The first piece is the panel.
pub fn choose_starts(pieces: [List<Bead>], choices: [Choice]) -> List<Place> {
  var chosen = Map<Int, Place>()
  for choice in choices {
    match choice {
      :best => {}
      :row(row) => chosen[0] = start_in_row(pieces[0], row)
      :bead(place) => {
        index =
          pieces.find_where(piece => has_place(piece, place)) else fail Refusal.no_such_bead(place)
        chosen[index] = start_at(pieces[index], place)
      }
    }
  }

  wants_best = choices.has(:best)
  List.filled_by(pieces.size, index => {
    piece = pieces[index]
    chosen.get(index)
      else if wants_best { rank_starts(piece)[0].start } else { default_start(piece) }
  })
}

pub data Rating { figures: Figures, start: Place }

Rating is Ordered

// Returns every start of a piece, best first.
pub fn rank_starts(piece: [Bead]) -> List<Rating> {
  mesh = Mesh(piece)
  starts = piece.map(bead => bead.place).filter(place => names_start(piece, place))
  starts.map(start => Rating { figures: mesh.figures_from(start), start }).sorted()
}

fn names_start(piece: [Bead], place: Place) -> Bool {
  upper_bead(piece, place) == place and not has_more_to_left(piece, place)
}

pub fn default_start(piece: [Bead]) -> Place { longest_start(piece, piece[0].place.row) }

// A row is strung with the one below it, except that the last row is strung with the one above.
fn start_in_row(piece: [Bead], row: Int) -> Place {
  (top, bottom) = (piece[0].place.row, piece[piece.size - 1].place.row)
  if not (top <= row <= bottom) { fail Refusal.no_such_row(top, bottom) }
  longest_start(piece, if row == bottom and row > top { row - 1 } else { row })
}

// Of the longest stretches that a row makes with the row below, returns the leftmost.
fn longest_start(piece: [Bead], row: Int) -> Place {
  longest = piece
      .filter(bead => bead.place.row == row and not has_more_to_left(piece, bead.place))
      .max_by(bead => stretch_size(piece, bead.place))
    else panic("a piece skips no row")
  longest.place
}

fn stretch_size(piece: [Bead], start: Place) -> Int {
  var across = 1
  while has_place(piece, moved(start, across % 2, across)) { across += 1 }
  across + Int(has_place(piece, moved(start, 1, -1)))
}

// Returns the stretch that has a bead in its upper row, or failing that, in its lower row.
fn start_at(piece: [Bead], named: Place) -> Place {
  var start = upper_bead(piece, named)
  while has_more_to_left(piece, start) { start = moved(start, 0, -2) }
  start
}

// Returns the bead itself, unless it only hangs from the row above.
fn upper_bead(piece: [Bead], place: Place) -> Place {
  if touching(piece, place, 1) is not none { return place }
  touching(piece, place, -1) else place
}

// Whether the stretch that has this bead in its upper row has another there, further left.
fn has_more_to_left(piece: [Bead], place: Place) -> Bool {
  has_place(piece, moved(place, 1, -1)) and has_place(piece, moved(place, 0, -2))
}

// Returns a bead that touches this one, from the row below if `down` is 1, or above if it's -1.
fn touching(piece: [Bead], place: Place, down: Int) -> Place? {
  [moved(place, down, -1), moved(place, down, 1)].first_where(other => has_place(piece, other))
}

fn moved(place: Place, down: Int, across: Int) -> Place {
  Place { row: place.row + down, column: place.column + across }
}

fn has_place(piece: [Bead], place: Place) -> Bool {
  piece.get(piece.partition_point(bead => bead.place < place))?.place == place
}
