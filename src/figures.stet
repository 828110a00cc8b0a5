// Counts how much loose work, and how many threads, a piece takes from a given start.
//
// A lace or fringed collar has thousands of starts, which is too many to plan each in full. So this
// makes a dry run, with beads as numbers and no record of what's picked up. It follows the
// planner's rules, and has to change when they do. figures.tests compares it with the printed
// instructions.
//
//   Here                    In the planner
//   Mesh.figures_from       passes.stet  Tracer.add_piece
//   DryRun.finish_sweep     passes.stet  Tracer.sweep
//   DryRun.has_room_beside  passes.stet  Tracer.has_room_beside
//   DryRun.along            passes.stet  Tracer.follow
//   DryRun.add_pass         passes.stet  Tracer.zigzag and Tracer.add
//                           needle.stet  action_for
//   DryRun.count_widening   needle.stet  straight_edge
//   choose_heading          passes.stet  choose_headings
//   working_order           parts.stet   Outline.working_order and Outline.release_children
//   Sketch.begins_on        needle.stet  way_to
//   count_short_threads     spool.stet   work_row
import ./chart { Bead, Place }
import ./passes { Growth, Side, heading_of }
import ./spool { Capacity }

// Smaller figures are better, and an earlier one matters more.
pub data Figures {
  longest: Int = 0,  // The most columns in one Widen or Bridge.
  loose: Int = 0,    // The columns in all of them.
  threads: Int = 0,
}

Figures is Ordered

// A piece's beads are numbered in reading order.
pub type Mesh { numbers: Map<Place, Size>, rows: List<Int>, neighbors: List<[Size?; 4]> }

pub fn Mesh.new(piece: [Bead]) -> Mesh {
  var numbers = Map<Place, Size>()
  for number, bead in piece { numbers[bead.place] = number }
  Mesh {
    rows: piece.map(bead => bead.place.row),
    neighbors: piece.map(bead => {
      around = bead.place.neighbors()
      [
        numbers.get(around[0]),
        numbers.get(around[1]),
        numbers.get(around[2]),
        numbers.get(around[3]),
      ]
    }),
    numbers,
  }
}

// `Place.neighbors` has the upper two first, and the left one of each two.
fn Mesh.neighbor(self, bead: Int, growth: Growth, side: Side) -> Size? {
  @neighbors[bead][2 * Int(growth is :down) + Int(side is :right)]
}

pub fn Mesh.figures_from(self, start: Place, capacity: Capacity? = none) -> Figures {
  var run = DryRun { mesh: self, picked_by: List.filled(@rows.size, none) }
  run.add_pass(@numbers[start])
  run.finish_sweep([])
  while not run.overhangs.is_empty() {
    run.growth = run.growth.opposite()
    run.sweep = run.passes.size
    run.finish_sweep(replace(edit run.overhangs, []))
  }

  order = working_order(run.passes, choose_heading(run.passes))

  // Counting beads would slow every start down by a twentieth, so it's only done for a capacity.
  threads = match capacity {
    none => count_threads(order)
    some(most) => count_short_threads(order, run.beads_by_pass(), most)
  }

  Figures { ..run.figures, threads }
}

// One end of a pass.
data End {
  is_in_row: Bool,  // Whether the last bead is in the pass's own row, and not the one behind.
  // The parent, if it's one, that picked up the nearest bead that's in place.
  parent: Size? = none,
}

// A pass's children are next to each other in the next row, so they have consecutive indexes.
data Sketch {
  row: Int,
  left: End,
  right: End,
  parents: Int,
  first_child: Int = 0,
  children: Int = 0,
}

fn Sketch.end(self, side: Side) -> End {
  if side is :left { @left } else { @right }
}

type DryRun {
  mesh: read Mesh,
  picked_by: List<Size?>,  // The index of the pass that picks up each bead.
  passes: List<Sketch> = [],
  figures: Figures = Figures {},
  growth: Growth = :down,
  sweep: Int = 0,             // The index of this sweep's first pass.
  anchors: List<Int> = [],    // Beads that the next row may be able to build on.
  overhangs: List<Int> = [],  // Beads picked up in the row behind, for the next sweep to build on.
}

fn DryRun.finish_sweep(edit self, take waiting: List<Int>) {
  waiting.retain(bead => @has_room_beside(bead))
  waiting.sort_by(bead => -@mesh.rows[bead] * @growth.step)  // The first row to work is last.
  var behind = List<Int>()
  while (@anchors.first() else waiting.last()) is some(first) {
    swap(edit behind, edit @anchors)
    @anchors.clear()
    in_order = behind.size
    while waiting.last() is some(bead) and @mesh.rows[bead] == @mesh.rows[first] {
      behind.push(bead)
      waiting.pop()
    }

    if behind.size > in_order { behind.sort() }
    for anchor in behind {
      if @has_room_beside(anchor) { @add_pass(anchor) }
    }
  }
}

fn DryRun.has_room_beside(self, anchor: Int) -> Bool {
  @along(anchor, false, :left) is not none or @along(anchor, false, :right) is not none
}

// Returns the next bead of a zigzag. It ends at a gap, or where its own row is already in place.
fn DryRun.along(self, bead: Int, is_in_row: Bool, side: Side) -> Size? {
  if is_in_row { return @mesh.neighbor(bead, @growth.opposite(), side) }
  ahead = try @mesh.neighbor(bead, @growth, side)
  if @picked_by[ahead] is none { ahead } else { none }
}

// Works the zigzag through a bead of the row behind, from left to right.
//
// It's `inline` because a lace or a fringe has a pass for every few beads, and calling it for each
// made the dry run take about a quarter longer.
inline fn DryRun.add_pass(edit self, through: Int) {
  var bead = through, is_in_row = false
  while @along(bead, is_in_row, :left) is some(next) { (bead, is_in_row) = (next, not is_in_row) }

  var left = End { is_in_row }, parent: Size? = none, parents = 0
  var held_by: Size? = none, strung = 0  // The last bead that was in place, and the new ones since.
  loop {
    if @picked_by[bead] is some(picker) {
      parent = if picker >= @sweep { picker } else { none }
      if parent is some(index) { parents += Int(@adopt(index)) }
      if held_by is none {
        left.parent = parent
        @count_widening(strung, bead, :left)
      } else if strung > 1 {
        @count_loose(strung)  // A bridge.
      }

      (held_by, strung) = (bead, 0)
    } else {
      @picked_by[bead] = @passes.size
      if is_in_row { @anchors.push(bead) } else { @overhangs.push(bead) }
      strung += 1
    }

    bead = @along(bead, is_in_row, :right) else break
    is_in_row = not is_in_row
  }

  if held_by is some(anchor) { @count_widening(strung, anchor, :right) }
  row = @mesh.rows[through] + @growth.step
  @passes.push(Sketch { row, left, right: End { is_in_row, parent }, parents })
}

// Makes the pass that's being worked a child of an earlier one. Returns false if it already was.
fn DryRun.adopt(edit self, index: Int) -> Bool {
  child = @passes.size
  edit parent = @passes[index]
  if parent.children == 0 { parent.first_child = child }
  is_new = parent.first_child + parent.children == child
  parent.children += Int(is_new)
  is_new
}

// One bead that carries on a column is a straight edge, and no widening.
fn DryRun.count_widening(edit self, columns: Int, anchor: Int, side: Side) {
  is_straight = columns == 1 and @mesh.neighbor(anchor, @growth.opposite(), side) is not none
  if not is_straight { @count_loose(columns) }
}

fn DryRun.count_loose(edit self, columns: Int) {
  @figures.longest = max(@figures.longest, columns)
  @figures.loose += columns
}

fn DryRun.beads_by_pass(self) -> List<Int> {
  var beads = List.filled(@passes.size, 0)
  for picker in @picked_by {
    beads[picker else panic("every bead has been picked up")] += 1
  }

  beads
}

// Returns the way that the starting rows run. It's whichever leaves fewer rows ending on a bead of
// their own, or else right. Both ways are counted in one go, for speed.
fn choose_heading(passes: [Sketch]) -> Side {
  start_row = passes[0].row
  var if_right = 0, if_left = 0
  for pass in passes {
    heading = heading_of(pass.row, start_row, :right)
    if_right += Int(pass.end(heading).is_in_row)
    if_left += Int(pass.end(heading.opposite()).is_in_row)
  }

  if if_left < if_right { :left } else { :right }
}

// Whether the pass at `index` picked up the first finished bead that this one goes through.
fn Sketch.begins_on(self, index: Int, heading: Side) -> Bool {
  @end(heading.opposite()).parent == index
}

// A pass, and whether it can carry on with the thread of the one that's worked just before it.
data Visit { index: Int, carries_on: Bool }

// `start` is the way that the starting rows run. Keeping a heading in each Sketch, as the planner
// does in each Pass, was up to a tenth slower.
fn working_order(passes: [Sketch], start: Side) -> List<Visit> {
  start_row = passes[0].row
  var order = List<Visit>(), waiting = passes.map(pass => pass.parents)
  var ready = List<Int>(), previous = 0
  order.reserve(passes.size)
  for root in 0..passes.size {
    if passes[root].parents > 0 { continue }

    ready.push(root)
    while ready.pop() is some(index) {
      pass = passes[index]
      heading = heading_of(pass.row, start_row, start)
      order.push(Visit { index, carries_on: pass.begins_on(previous, heading) })
      previous = index

      // The child that's nearest to the needle goes on top.
      var child = pass.first_child + if heading is :right { 0 } else { pass.children - 1 }
      for _ in 0..pass.children {
        waiting[child] -= 1
        if waiting[child] == 0 { ready.push(child) }
        child += heading.step
      }
    }
  }

  order
}

fn count_threads(order: [Visit]) -> Int { order.count(visit => not visit.carries_on) }

// `beads` has how many each pass picks up.
fn count_short_threads(order: [Visit], beads: [Int], capacity: Capacity) -> Int {
  var threads = 0, used = 0
  for visit in order {
    used += beads[visit.index]
    if not visit.carries_on or used > capacity {
      threads += 1
      used = beads[visit.index]
    }
  }

  threads
}
