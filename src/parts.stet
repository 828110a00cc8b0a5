// Finds the parts of the outline, and the order in which to work them.
//
// A part is a run of passes that neither splits nor joins, such as one point of a hem or one side
// of an opening. Each is finished before the next is begun, so that a thread lasts as long as it
// can.
//
// figures.stet repeats the working order in a quick dry run, so change it when you change that.
part proofs/parts

import ./passes { Pass, Side, have_earlier_parents }

// How a part begins. Parts are named by their indexes.
pub type Origin =
  | start            // The starting rows of a piece.
  | branch(Int)      // One of several that a part splits into.
  | join(List<Int>)  // It closes the opening between several parts.
  | offshoot         // It grows the other way from work that's already finished.

pub data Part { origin: Origin, passes: List<Int>, is_tip: Bool = false }

pub type Outline { pub readonly passes: [Pass], children: List<List<Int>> }
  claim have_earlier_parents(@passes) and are_children(@children, @passes, @passes.size)

pub fn Outline.new(passes: [Pass]) -> Outline {
  proved require have_earlier_parents(passes)
  claim result.passes == passes

  var children = List.filled(passes.size, List<Int>())
  for index, pass in passes {
    for at, parent in pass.parents {
      invariant every other, listed in children {
        every child: Int {
          listed.count_of(child)
            == if child == index {
              pass.parents[..at].count_of(other)
            } else {
              links(passes, other, child, index)
            }
        }
      }

      children[parent].push(index)
    }
  }

  Outline { passes, children }
}

// Whether the order has every pass once, and none before its turn.
pub spec fn is_working_order(order: [Int], passes: [Pass]) -> Bool {
  is_permutation(order, range_list(0, passes.size)) and takes_turns(order, passes)
}

pub spec fn takes_turns(order: [Int], passes: [Pass]) -> Bool {
  opaque
  every at, index in order { may_follow(index, order[..at], passes) }
}

// A pass waits for its parents and for all earlier sweeps. No later sweep gets ahead of a root.
pub spec fn may_follow(index: Int, worked: [Int], passes: [Pass]) -> Bool {
  opaque
  passes.get(index) is some(pass)
    and (every parent in pass.parents { worked.has(parent) })
    and (every earlier in 0..pass.sweep { worked.has(earlier) })
    and (pass.parents.size > 0 or are_swept_before(worked, passes, index))
}

pub spec fn are_swept_before(worked: [Int], passes: [Pass], end: Int) -> Bool {
  every index in worked { passes.get(index) is some(pass) and pass.sweep < end }
}

pub spec fn passes_in(parts: [Part]) -> [Int] { parts.flat_map(part => part.passes) }

// Returns the parts in working order. No pass comes before one that it builds on.
pub fn Outline.parts(self) -> List<Part> {
  claim is_working_order(passes_in(result), @passes)

  var parts = List<Part>(), part_of = Map<Int, Int>()
  order = @working_order()
  for at, index in order {
    invariant passes_in(parts) == order[..at]

    if @origin(index, part_of) is some(origin) { parts.push(Part { origin, passes: [] }) }
    part_of[index] = parts.size - 1
    edit part = parts[parts.size - 1]
    part.passes.push(index)
    part.is_tip = @children[index].is_empty()
  }

  parts
}

fn Outline.working_order(self) -> List<Int> {
  claim is_working_order(result, @passes)

  var order = List<Int>(), waiting: List<Int> = @passes.map(pass => pass.parents.size)
  for root in 0..@passes.size {
    // Parents have lower indexes, so by a root's turn every pass before it has been worked.
    invariant every index in 0..root { order.has(index) }
    invariant has_released(order, [], @passes, waiting, root)
    invariant takes_turns(order, @passes) and are_swept_before(order, @passes, root)

    // So one that has parents was released by the last of them, and has been worked too.
    prove waiting[root] == 0 and order.count_of(root) == Int(not @passes[root].parents.is_empty())
    if not @passes[root].parents.is_empty() { continue }

    var ready: List<Int> = [root]
    while ready.pop() is some(index) {
      invariant counts_unworked_parents(waiting, @passes, order)
      invariant has_released(order, ready, @passes, waiting, root + 1)
      invariant every earlier in 0..root { order.has(earlier) }
      invariant order.has(root) or (ready == [root] and are_swept_before(order, @passes, root))

      prove 0 <= index < @passes.size and order.count_of(index) == 0
      prove every pass in @passes {
        unworked(pass, order + [index]) == unworked(pass, order) - pass.parents.count_of(index)
      } by {
        works_one_more(pass, order, index)
      }

      prove unworked(@passes[index], order) == 0

      // Earlier roots have been worked, and later ones haven't been released.
      prove not order.has(index) and index >= root
      prove is_released(index, @passes, waiting, root + 1)
      prove @passes[index].parents.size > 0 or index == root
      proof takes_next_turn(order, @passes, index, root)
      order.push(index)
      @release_children(index, edit waiting, edit ready)
    }

    // Nothing that was released is left waiting.
    prove order.count_of(root) == 1
  }

  proof has_each_index_once(order, @passes.size)
  order
}

// Counts a pass as worked, and adds the children that were waiting only for it to `ready`.
fn Outline.release_children(self, index: Int, edit waiting: List<Int>, edit ready: List<Int>) {
  proved require 0 <= index < @passes.size and waiting.size == @passes.size
  proved require every child, pass in @passes { waiting[child] >= pass.parents.count_of(index) }
  claim waiting.size == @passes.size
  claim every child, pass in @passes {
    waiting[child] == (old waiting)[child] - pass.parents.count_of(index)
  }

  claim every child: Int {
    ready.count_of(child)
      == (old ready).count_of(child) + Int(stops_waiting(child, old waiting, waiting))
  }

  // The child that's nearest to the needle goes on top, so that it gets the same thread.
  heading = @passes[index].heading
  children = @children[index].sorted_by(child => @reach(child, heading))
  prove every child, pass in @passes { children.count_of(child) == pass.parents.count_of(index) }

  for at, child in children {
    invariant every other in 0..@passes.size {
      waiting[other] == (old waiting)[other] - children[..at].count_of(other)
    }

    prove children[..at].count_of(child) < children.count_of(child)
    waiting[child] -= 1
    if waiting[child] == 0 { ready.push(child) }
  }
}

// Returns none for a pass that simply carries its parent's part on.
fn Outline.origin(self, index: Int, part_of: Map<Int, Int>) -> Origin? {
  pass = @passes[index]
  match pass.parents {
    [] => if pass.cells.all(cell => cell.is_new) { :start } else { :offshoot }
    [parent] => if @children[parent].size > 1 { :branch(part_of[parent]) } else { none }
    else => :join(pass.parents.map(parent => part_of[parent]).sorted())
  }
}

// How many columns a pass drops from one edge of the work. The gap between two points isn't an
// edge.
pub fn Outline.narrowing(self, index: Int, side: Side) -> Int {
  parent = @outermost(@passes[index].parents, side) else return 0
  if @outermost(@children[parent], side) != index { return 0 }
  max(@reach(parent, side) - @reach(index, side), 0)
}

// A pass's parents and children are in order across the row, so only the two ends need a look.
fn Outline.outermost(self, indexes: [Int], side: Side) -> Int? {
  ends = [try indexes.first(), try indexes.last()]
  ends.max_by(index => @reach(index, side))
}

// This is larger for a pass that goes further to that side.
fn Outline.reach(self, index: Int, side: Side) -> Int { @passes[index].edge(side) * side.step }
