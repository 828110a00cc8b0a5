// Divides a chart into passes of the needle.
//
// A pass follows the zigzag that one row makes with the row behind it, for as far as that's
// unbroken. It goes through the beads that are already in place, and picks up the others. So an
// ordinary row picks up every other bead of its zigzag, the starting rows pick up all of theirs,
// and a widening is a stretch where the row behind has to be picked up too.
//
// A piece is swept downward from its starting rows. Whatever that can't reach, such as the second
// lobe of a heart, is swept upward from the finished work, and so on until nothing is left.
import ./chart { Bead, Chart, Color, Place }
import ./pieces { find_pieces }

pub table Side | step: Int {
  left         | -1
  right        | 1
}

pub fn Side.opposite(self) -> Side {
  if self is :left { :right } else { :left }
}

pub table Growth | step: Int {
  down           | 1
  up             | -1
}

fn Growth.opposite(self) -> Growth {
  if self is :down { :up } else { :down }
}

pub data Cell { bead: Bead, is_new: Bool }

pub data Pass {
  row: Int,
  growth: Growth,
  heading: Side,
  cells: List<Cell>,   // One for each column, from left to right.
  parents: List<Int>,  // The passes of the same sweep that this one builds on, by index.
}

pub fn Pass.end(self, side: Side) -> Cell {
  if side is :left { @cells[0] } else { @cells[@cells.size - 1] }
}

pub fn Pass.edge(self, side: Side) -> Int { @end(side).bead.place.column }

pub fn Pass.mirrored(self, width: Int) -> Pass {
  cells = @cells.reversed().map(cell => Cell { ..cell, bead: cell.bead.mirrored(width) })
  Pass { ..self, heading: @heading.opposite(), cells }
}

// The rows that the panel has, when it was asked to start from another.
pub data NoSuchRow { top: Int, bottom: Int }

// Returns the passes sweep by sweep, with the panel's before those of any separate piece. The panel
// starts from `start_row`, or else from its top, as the other pieces do.
pub fn find_passes(chart: Chart, start_row: Int? = none) -> List<Pass> {
  var tracer = Tracer { colors: Map.of(chart.beads, bead => (bead.place, bead.color)) }
  for index, piece in find_pieces(chart) {
    tracer.add_piece(piece, upper_starting_row(piece, if index == 0 { start_row } else { none }))
  }

  tracer.passes
}

// A row is strung with the one below it, except that the last row is strung with the one above.
fn upper_starting_row(piece: [Bead], wanted: Int?) -> Int {
  (top, bottom) = (piece[0].place.row, piece[piece.size - 1].place.row)
  row = wanted else return top
  if not (top <= row <= bottom) { fail NoSuchRow { top, bottom } }
  if row == bottom and row > top { row - 1 } else { row }
}

type Tracer {
  colors: Map<Place, Color>,
  picked_by: Map<Place, Int> = Map(),  // The index of the pass that picks up each bead.
  passes: List<Pass> = [],
}

fn Tracer.add_piece(edit self, piece: [Bead], start_row: Int) {
  first = @passes.size
  @add(@longest_zigzag(piece, start_row), start_row + 1, :down, first)
  @sweep(:down, first, first)

  // Only the beads of one sweep can give the next one something new to build on.
  var growth = Growth.up, previous = first
  while previous < @passes.size {
    next = @passes.size
    @sweep(growth, previous, next)
    previous = next
    growth = growth.opposite()
  }

  choose_headings(edit @passes[first..])
}

// Returns the longest zigzag that a row of the piece makes with the row below it.
fn Tracer.longest_zigzag(self, piece: [Bead], row: Int) -> List<Cell> {
  var longest = List<Cell>(), reached = 0
  for bead in piece {
    if bead.place.row != row or bead.place.column <= reached { continue }
    cells = @zigzag(bead.place, row + 1)
    reached = cells[cells.size - 1].bead.place.column
    if cells.size > longest.size { longest = cells }
  }

  longest
}

// Adds every pass that grows one way from the passes since `base`. This sweep's own passes begin at
// `first`.
fn Tracer.sweep(edit self, growth: Growth, base: Int, first: Int) {
  var anchors = Map<Int, List<Place>>()  // By row.
  for pass in @passes[base..] { add_anchors(edit anchors, pass.cells) }

  var behind = anchors.keys().min_by(row => row * growth.step) else return
  while not anchors.is_empty() {
    row = behind + growth.step
    for anchor in (anchors.swap_remove(behind) else []).sorted() {
      if not Side.all.any(side => @is_free(Place { row, column: anchor.column + side.step })) {
        continue
      }

      cells = @zigzag(anchor, row)
      add_anchors(edit anchors, cells.filter(cell => cell.bead.place.row == row))
      @add(cells, row, growth, first)
    }

    behind = row
  }
}

fn add_anchors(edit anchors: Map<Int, List<Place>>, cells: [Cell]) {
  for cell in cells {
    if cell.is_new {
      anchors.get_or_insert(cell.bead.place.row, []).push(cell.bead.place)
    }
  }
}

fn Tracer.is_free(self, place: Place) -> Bool { @colors.has(place) and not @picked_by.has(place) }

// Returns the zigzag through a bead of the row behind `row`. It ends at a gap in either row, or
// where `row` is already in place.
fn Tracer.zigzag(self, through: Place, row: Int) -> List<Cell> {
  places = @follow(through, row, :left).reversed() + [through] + @follow(through, row, :right)
  places.map(place => Cell { bead: Bead { place, color: @colors[place] }, is_new: @is_free(place) })
}

fn Tracer.follow(self, from: Place, row: Int, side: Side) -> List<Place> {
  var places = List<Place>(), column = from.column
  loop {
    ahead = Place { row, column: column + side.step }
    if not @is_free(ahead) { return places }
    places.push(ahead)

    column += 2 * side.step
    behind = Place { row: from.row, column }
    if not @colors.has(behind) { return places }
    places.push(behind)
  }
}

fn Tracer.add(edit self, take cells: List<Cell>, row: Int, growth: Growth, first_of_sweep: Int) {
  var parents = cells.filter_map(cell => @picked_by.get(cell.bead.place))
  parents.retain(parent => parent >= first_of_sweep)
  parents.dedup()
  for cell in cells {
    if cell.is_new { @picked_by[cell.bead.place] = @passes.size }
  }

  @passes.push(Pass { row, growth, heading: :right, cells, parents })
}

// A piece's rows alternate, so its starting rows settle them all. They run whichever way leaves
// fewer rows ending on a new bead, since that takes an awkward turn. An even-count band has none.
fn choose_headings(edit passes: [Pass]) {
  start_row = passes[0].row
  best = [Side.right, Side.left].min_by(start => passes.count(pass => {
    pass.end(heading_of(pass.row, start_row, start)).bead.place.row == pass.row
  })) else panic("there are two sides")

  for edit pass in passes { pass.heading = heading_of(pass.row, start_row, best) }
}

fn heading_of(row: Int, start_row: Int, start: Side) -> Side {
  if (row - start_row) % 2 == 0 { start } else { start.opposite() }
}
