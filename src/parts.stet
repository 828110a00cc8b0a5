// Finds the parts of the outline, and the order in which to work them.
//
// A part is a run of passes that neither splits nor joins, such as one point of a hem or one side
// of an opening. Each is finished before the next is begun, so that a thread lasts as long as it
// can.
import ./passes { Pass, Side }

// How a part begins. Parts are named by their indexes.
pub type Origin =
  | start            // The starting rows of a piece.
  | branch(Int)      // One of several that a part splits into.
  | join(List<Int>)  // It closes the opening between several parts.
  | offshoot         // It grows the other way from work that's already finished.

pub data Part { origin: Origin, passes: List<Int>, is_tip: Bool = false }

pub type Outline { passes: [Pass], children: List<List<Int>> }

pub fn Outline.new(passes: [Pass]) -> Outline {
  var children = List.filled(passes.size, List<Int>())
  for index, pass in passes {
    for parent in pass.parents { children[parent].push(index) }
  }

  Outline { passes, children }
}

// Returns the parts in working order. No pass comes before one that it builds on.
pub fn Outline.parts(self) -> List<Part> {
  var parts = List<Part>(), part_of = Map<Int, Int>()
  for index in @working_order() {
    if @origin(index, part_of) is some(origin) { parts.push(Part { origin, passes: [] }) }
    part_of[index] = parts.size - 1
    edit part = parts[parts.size - 1]
    part.passes.push(index)
    part.is_tip = @children[index].is_empty()
  }

  parts
}

fn Outline.working_order(self) -> List<Int> {
  var order = List<Int>(), waiting = @passes.map(pass => pass.parents.size)
  for root in 0..@passes.size {
    if not @passes[root].parents.is_empty() { continue }

    var ready: List<Int> = [root]
    while ready.pop() is some(index) {
      order.push(index)

      // The child that's nearest to the needle goes on top, so that it gets the same thread.
      heading = @passes[index].heading
      for child in @children[index].sorted_by(child => @reach(child, heading)) {
        waiting[child] -= 1
        if waiting[child] == 0 { ready.push(child) }
      }
    }
  }

  order
}

// Returns none for a pass that simply carries its parent's part on.
fn Outline.origin(self, index: Int, part_of: Map<Int, Int>) -> Origin? {
  pass = @passes[index]
  match pass.parents {
    [] => if pass.cells.all(cell => cell.is_new) { :start } else { :offshoot }
    [parent] => if @children[parent].size > 1 { :branch(part_of[parent]) } else { none }
    else => :join(pass.parents.map(parent => part_of[parent]).sorted())
  }
}

// How many columns a pass drops from one edge of the work. The gap between two points isn't an
// edge.
pub fn Outline.narrowing(self, index: Int, side: Side) -> Int {
  parent = @outermost(@passes[index].parents, side) else return 0
  if @outermost(@children[parent], side) != index { return 0 }
  max(@reach(parent, side) - @reach(index, side), 0)
}

// A pass's parents and children are in order across the row, so only the two ends need a look.
fn Outline.outermost(self, indexes: [Int], side: Side) -> Int? {
  ends = [try indexes.first(), try indexes.last()]
  ends.max_by(index => @reach(index, side))
}

// This is larger for a pass that goes further to that side.
fn Outline.reach(self, index: Int, side: Side) -> Int { @passes[index].edge(side) * side.step }
