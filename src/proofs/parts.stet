// Why the working order has every pass once, and each in its turn.
part of parts

// Whether each pass before `end` is listed under each of its parents, and nothing else is listed.
spec fn are_children(children: [List<Int>], passes: [Pass], end: Int) -> Bool {
  children.size == passes.size and every parent, listed in children {
    every child: Int { listed.count_of(child) == links(passes, parent, child, end) }
  }
}

spec fn links(passes: [Pass], parent: Int, child: Int, end: Int) -> Int {
  if child < end and passes.get(child) is some(pass) { pass.parents.count_of(parent) } else { 0 }
}

spec fn unworked(pass: Pass, order: [Int]) -> Int {
  pass.parents.count(parent => not order.has(parent))
}

spec fn counts_unworked_parents(waiting: [Int], passes: [Pass], order: [Int]) -> Bool {
  waiting.size == passes.size
    and every index, pass in passes { waiting[index] == unworked(pass, order) }
}

// A pass is released by its last parent. If it has none, it's released in its turn as a root.
spec fn is_released(index: Int, passes: [Pass], waiting: [Int], next_root: Int) -> Bool {
  passes.get(index) is some(pass)
    and waiting.get(index) == 0
    and (pass.parents.size > 0 or index < next_root)
}

spec fn has_released(
  order: [Int],
  ready: [Int],
  passes: [Pass],
  waiting: [Int],
  next_root: Int,
) -> Bool {
  every index: Int {
    order.count_of(index) + ready.count_of(index)
      == Int(is_released(index, passes, waiting, next_root))
  }
}

spec fn stops_waiting(index: Int, before: [Int], after: [Int]) -> Bool {
  before.get(index) != 0 and after.get(index) == 0
}

proof fn works_one_more(pass: Pass, order: [Int], index: Int) {
  require not order.has(index)
  claim unworked(pass, order + [index]) == unworked(pass, order) - pass.parents.count_of(index)
}

proof fn has_each_index_once(order: [Int], size: Int) {
  require every index in order { 0 <= index < size }
  require every index in 0..size { order.count_of(index) == 1 }
  claim is_permutation(order, range_list(0, size))

  prove every index in 0..size { range_list(0, size).count_of(index) == 1 }
}

proof fn takes_next_turn(order: [Int], passes: [Pass], index: Int, root: Int) {
  require have_earlier_parents(passes),
    0 <= index < passes.size,
    unworked(passes[index], order) == 0
  require takes_turns(order, passes), are_swept_before(order, passes, root + 1)
  require every earlier in 0..root { order.has(earlier) }
  require passes[index].parents.size > 0
    or (index == root and are_swept_before(order, passes, root))
  claim takes_turns(order + [index], passes) and passes[index].sweep <= root
}
