// Divides a chart into passes of the needle.
//
// A pass follows the zigzag that one row makes with the row behind it, for as far as that's
// unbroken. It goes through the beads that are already in place, and picks up the others. So an
// ordinary row picks up every other bead of its zigzag, the starting rows pick up all of theirs,
// and a widening is a stretch where the row behind has to be picked up too.
//
// A piece is swept downward from its starting rows. Whatever that can't reach, such as the second
// lobe of a heart, is swept upward from the finished work, and so on until nothing is left.
//
// figures.stet repeats these rules in a quick dry run, so change it when you change them.
part proofs/passes, proofs/mirror

import ./chart { Bead, Chart, Color, Place, are_neighbors, has_bead_at, have_own_places }
import ./pieces { find_pieces, is_one_piece }
import ./spool { Capacity }
import ./starts { Choice, choose_starts }

pub table Side | step: Int {
  left         | -1
  right        | 1
}

pub fn Side.opposite(self) -> Side {
  if self is :left { :right } else { :left }
}

pub table Growth | step: Int {
  down           | 1
  up             | -1
}

pub fn Growth.opposite(self) -> Growth {
  if self is :down { :up } else { :down }
}

pub data Cell { bead: Bead, is_new: Bool }

pub spec fn new_beads(cells: [Cell]) -> [Bead] {
  cells.filter(cell => cell.is_new).map(cell => cell.bead)
}

pub spec fn is_unbroken(cells: [Cell]) -> Bool {
  every index in 1..cells.size {
    are_neighbors(cells[index - 1].bead.place, cells[index].bead.place)
  }
}

pub spec fn picks_up(cells: [Cell], place: Place) -> Bool {
  any cell in cells { cell.is_new and cell.bead.place == place }
}

pub spec fn are_starting_rows(cells: [Cell]) -> Bool {
  every cell in cells { cell.is_new }
}

pub data Pass {
  row: Int,
  growth: Growth,
  heading: Side,
  cells: List<Cell>,   // One for each column, from left to right.
  sweep: Int,          // The index of the first pass of its sweep.
  parents: List<Int>,  // The passes of the same sweep that this one builds on, by index.
}

pub spec fn times_picked(passes: [Pass], bead: Bead) -> Int {
  passes.sum(pass => new_beads(pass.cells).count_of(bead))
}

pub spec fn is_one_sweep(passes: [Pass], first: Int, end: Int) -> Bool {
  0 <= first <= end <= passes.size and every index in first..end { passes[index].sweep == first }
}

pub spec fn have_earlier_parents(passes: [Pass]) -> Bool {
  every index, pass in passes {
    is_one_sweep(passes, pass.sweep, index)
      and every parent in pass.parents { pass.sweep <= parent < index }
  }
}

pub spec fn is_picked_before(passes: [Pass], end: Int, place: Place) -> Bool {
  any index, pass in passes { index < end and picks_up(pass.cells, place) }
}

// Whether the passes before `end` leave no bead that touches theirs.
pub spec fn finish_their_pieces(passes: [Pass], end: Int, beads: [Bead]) -> Bool {
  opaque
  every a in beads {
    every b in beads {
      if are_neighbors(a.place, b.place) and is_picked_before(passes, end, a.place) {
        is_picked_before(passes, end, b.place)
      }
    }
  }
}

// Whether each bead that a pass only goes through comes from a parent, or from an earlier sweep.
pub spec fn builds_on_parents(pass: Pass, passes: [Pass]) -> Bool {
  opaque
  every cell in pass.cells {
    cell.is_new or any index, other in passes {
      picks_up(other.cells, cell.bead.place) and (index < pass.sweep or pass.parents.has(index))
    }
  }
}

// A pass either builds on earlier ones, or starts a piece once those before it are finished.
pub spec fn has_footing(pass: Pass, index: Int, passes: [Pass], beads: [Bead]) -> Bool {
  is_unbroken(pass.cells)
    and builds_on_parents(pass, passes)
    and if are_starting_rows(pass.cells) {
      pass.sweep == index and pass.parents.size == 0 and finish_their_pieces(passes, index, beads)
    }
}

pub spec fn all_have_footing(passes: [Pass], beads: [Bead]) -> Bool {
  opaque
  every index, pass in passes { has_footing(pass, index, passes, beads) }
}

// Whether the passes pick up each of the beads once, and no other, and each pass has its footing.
pub spec fn are_passes_of(passes: [Pass], beads: [Bead]) -> Bool {
  have_earlier_parents(passes)
    and all_have_footing(passes, beads)
    and every bead: Bead { times_picked(passes, bead) == beads.count_of(bead) }
}

pub fn Pass.end(self, side: Side) -> Cell {
  if side is :left { @cells[0] } else { @cells[@cells.size - 1] }
}

pub fn Pass.edge(self, side: Side) -> Int { @end(side).bead.place.column }

pub fn Pass.mirrored(self, width: Int) -> Pass {
  claim is_mirrored_pass(result, self, width)

  cells = @cells.reversed().map(cell => Cell { ..cell, bead: cell.bead.mirrored(width) })
  Pass { ..self, heading: @heading.opposite(), cells }
}

pub fn mirror_passes(passes: [Pass], chart: Chart) -> List<Pass> {
  proved require are_passes_of(passes, chart.beads)
  claim are_passes_of(result, chart.mirrored().beads)

  width = chart.width()
  images = passes.map(pass => pass.mirrored(width))
  proof mirroring_keeps_passes(passes, chart.beads, images, chart.mirrored().beads, width)
  images
}

// Returns the passes sweep by sweep, with the panel's before those of any separate piece.
pub fn find_passes(chart: Chart, choices: [Choice] = [], capacity: Capacity? = none) -> List<Pass> {
  proved require have_own_places(chart.beads)
  claim if choices.is_empty() { succeeds }
  claim if succeeds { are_passes_of(result, chart.beads) }

  var tracer = Tracer {
    charted: proof_only(chart.beads),
    colors: Map.of(chart.beads, bead => (bead.place, bead.color)),
  }

  spec colors = tracer.colors
  prove every bead: Bead {
    chart.beads.has(bead) == (colors.get(bead.place) == bead.color)
  }

  all = find_pieces(chart)
  starts = choose_starts(all, choices, capacity)
  for index, piece in all {
    // Between pieces, no bead in place has a free neighbor.
    invariant tracer.is_sound() and tracer.is_settled() and identical(tracer.colors, colors)
    invariant every done in 0..index {
      every bead in all[done] { tracer.picked_by.has(bead.place) }
    }

    tracer.add_piece(piece, starts[index])
  }

  prove every bead in chart.beads { tracer.picked_by.has(bead.place) }
  prove every bead: Bead {
    times_picked(tracer.passes, bead) == chart.beads.count_of(bead)
  }

  tracer.passes
}

type Tracer {
  charted: ProofOnly<List<Bead>>,
  colors: Map<Place, Color>,
  picked_by: Map<Place, Int> = Map(),  // The index of the pass that picks up each bead.
  passes: List<Pass> = [],
}

fn Tracer.add_piece(edit self, piece: [Bead], start: Place) {
  proved require @is_sound() and @is_settled()
  proved require @has_all(piece) and is_one_piece(piece)
  proved require has_bead_at(piece, start)
  claim @is_sound() and @is_settled() and @follows(old self)
  claim every bead in piece { @picked_by.has(bead.place) }

  first = @passes.size
  @add(@zigzag(start, start.row + 1), start.row + 1, :down, first)
  @sweep(:down, first, first)

  // Only the beads of one sweep can give the next one something new to build on.
  var growth = Growth.up, previous = first
  while previous < @passes.size {
    invariant @is_sound() and @follows(old self) and first <= previous <= @passes.size
    invariant any bead in piece { @picked_by.has(bead.place) }
    invariant every place: Place {
      if @picked_by.get(place) is some(index) {
        @is_spent(place, growth.opposite()) and (index >= previous or @is_spent(place, growth))
      }
    }

    next = @passes.size
    @sweep(growth, previous, next)
    previous = next
    growth = growth.opposite()
  }

  prove @is_settled()
  proof pieces.spreads(piece, place => @picked_by.has(place))
  spec traced = @passes
  choose_headings(edit @passes[first..])
  proof headings_are_ignored(traced, @passes, @charted)
}

// Adds every pass that grows one way from the passes since `base`. This sweep's own passes begin at
// `first`.
fn Tracer.sweep(edit self, growth: Growth, base: Int, first: Int) {
  proved require @is_sound() and 0 <= base <= @passes.size
  proved require is_one_sweep(@passes, first, @passes.size)
  claim @is_sound() and @follows(old self)
  claim every place: Place {
    if @is_picked_since(place, base) { @is_spent(place, growth) }
  }

  var anchors = @anchors_since(base)
  var behind = anchors.keys().min_by(row => row * growth.step) else return
  while not anchors.is_empty() {
    invariant is_one_sweep(@passes, first, @passes.size)
    invariant @is_sound() and @follows(old self) and @are_in_place(anchors)
    invariant every place: Place {
      if @is_picked_since(place, base) { @is_spent(place, growth) or is_anchor(anchors, place) }
    }

    row = behind + growth.step
    spec waiting = anchors
    in_row = (anchors.swap_remove(behind) else []).sorted()
    prove every place: Place {
      in_row.has(place) == (is_anchor(waiting, place) and place.row == behind)
    }

    for at, anchor in in_row {
      invariant is_one_sweep(@passes, first, @passes.size)
      invariant @is_sound() and @follows(old self) and @are_in_place(anchors)
      invariant every place in in_row { @picked_by.has(place) }
      invariant every index in 0..at { @is_spent(in_row[index], growth) }
      invariant every place: Place {
        if @is_picked_since(place, base) {
          @is_spent(place, growth) or is_anchor(anchors, place) or in_row.has(place)
        }
      }

      if not @has_room_beside(anchor, row) { continue }

      cells = @zigzag(anchor, row)
      add_anchors(edit anchors, cells.filter(cell => cell.bead.place.row == row))
      spec added = cells
      @add(cells, row, growth, first)
      prove every cell in added {
        cell.bead.place.row == row or @is_spent(cell.bead.place, growth)
      }
    }

    behind = row
  }
}

// Beads in place that a sweep may be able to build on, by row.
type Anchors = Map<Int, List<Place>>

fn Tracer.anchors_since(self, base: Int) -> Anchors {
  proved require @is_sound() and 0 <= base <= @passes.size
  claim @are_in_place(result)
  claim every place: Place {
    if @is_picked_since(place, base) { is_anchor(result, place) }
  }

  var anchors = Anchors()
  for index in base..@passes.size {
    invariant every place: Place {
      if @picked_by.get(place) is some(picker) and base <= picker < index {
        is_anchor(anchors, place)
      }
    }

    add_anchors(edit anchors, @passes[index].cells)
  }

  anchors
}

fn add_anchors(edit anchors: Anchors, cells: [Cell]) {
  proved require are_by_row(anchors)
  claim are_by_row(anchors)
  claim every place: Place {
    is_anchor(anchors, place) == (is_anchor(old anchors, place) or picks_up(cells, place))
  }

  for cell in cells {
    if cell.is_new {
      anchors.get_or_insert(cell.bead.place.row, []).push(cell.bead.place)
    }
  }
}

fn Tracer.has_room_beside(self, anchor: Place, row: Int) -> Bool {
  claim result or every place: Place {
    if place.row == row and are_neighbors(anchor, place) { not @is_free(place) }
  }

  Side.all.any(side => @is_free(Place { row, column: anchor.column + side.step }))
}

fn Tracer.is_free(self, place: Place) -> Bool { @colors.has(place) and not @picked_by.has(place) }

// Returns the zigzag through a bead of the row behind `row`. It ends at a gap in either row, or
// where `row` is already in place.
fn Tracer.zigzag(self, through: Place, row: Int) -> List<Cell> {
  proved require @colors.has(through) and (through.row - row).abs() == 1
  claim @is_zigzag(result) and passes_through(result, through)
  claim every cell in result {
    cell.bead.place.row == row or cell.bead.place.row == through.row
  }

  claim every cell in result {
    every place: Place {
      if place.row == row and are_neighbors(cell.bead.place, place) and @is_free(place) {
        passes_through(result, place)
      }
    }
  }

  (left, right) = (@follow(through, row, :left), @follow(through, row, :right))
  proof arms_make_zigzag(self, through, row, left, right, left.reversed() + [through] + right)
  places = left.reversed() + [through] + right
  cells = places.map(place => Cell {
    bead: Bead { place, color: @colors[place] },
    is_new: @is_free(place),
  })

  prove every index, place in places {
    cells[index].bead.place == place and passes_through(cells, place)
  }

  cells
}

fn Tracer.follow(self, from: Place, row: Int, side: Side) -> List<Place> {
  claim @is_arm(from, row, side, result) and @ends_arm(from, row, side, result.size)

  var places = List<Place>(), column = from.column
  loop {
    invariant @is_arm(from, row, side, places)
    invariant places.size % 2 == 0 and column == column_along(from, side, places.size)

    ahead = Place { row, column: column + side.step }
    if not @is_free(ahead) { return places }
    places.push(ahead)

    column += 2 * side.step
    behind = Place { row: from.row, column }
    if not @colors.has(behind) { return places }
    places.push(behind)
  }
}

fn Tracer.add(edit self, take cells: List<Cell>, row: Int, growth: Growth, first_of_sweep: Int) {
  proved require @is_sound() and @is_zigzag(cells)
  proved require is_one_sweep(@passes, first_of_sweep, @passes.size)
  proved require if are_starting_rows(cells) { first_of_sweep == @passes.size and @is_settled() }
  claim is_one_sweep(@passes, first_of_sweep, @passes.size)
  claim @is_sound() and @follows(old self)
  claim every place: Place {
    @picked_by.has(place) == ((old @picked_by).has(place) or picks_up(old cells, place))
  }

  var parents = cells.filter_map(cell => @picked_by.get(cell.bead.place))
  parents.retain(parent => parent >= first_of_sweep)
  parents.dedup()
  for at, cell in cells {
    invariant every place: Place {
      @picked_by.get(place)
        == if picks_up(cells[..at], place) { @passes.size } else { (old @picked_by).get(place) }
    }

    if cell.is_new { @picked_by[cell.bead.place] = @passes.size }
  }

  @passes.push(Pass { row, growth, heading: :right, cells, sweep: first_of_sweep, parents })
  proof adding_is_sound(old self, self, @passes[@passes.size - 1])
}

// A piece's rows alternate, so its starting rows settle them all. They run whichever way leaves
// fewer rows ending on a new bead, since that takes an awkward turn. An even-count band has none.
fn choose_headings(edit passes: [Pass]) {
  claim differ_in_headings(old passes, passes)

  start_row = passes[0].row
  best = [Side.right, Side.left].min_by(start => passes.count(pass => {
    pass.end(heading_of(pass.row, start_row, start)).bead.place.row == pass.row
  })) else panic("there are two sides")

  for edit pass in passes { pass.heading = heading_of(pass.row, start_row, best) }
}

pub fn heading_of(row: Int, start_row: Int, start: Side) -> Side {
  if (row - start_row) % 2 == 0 { start } else { start.opposite() }
}
