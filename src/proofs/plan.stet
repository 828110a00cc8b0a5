// Why working the passes in order picks up every bead once.
part of plan

spec fn times_picked_by(worked: [Int], all: [Pass], bead: Bead) -> Int {
  worked.sum(index => if all.get(index) is some(pass) {
    new_beads(pass.cells).count_of(bead)
  } else {
    0
  })
}

// Whether these are the beads of the passes that have been worked so far.
spec fn is_work_of(picked: [Bead], worked: [Int], all: [Pass]) -> Bool {
  opaque
  every bead: Bead { picked.count_of(bead) == times_picked_by(worked, all, bead) }
}

proof fn works_next_pass(picked: [Bead], worked: [Int], all: [Pass], index: Int, added: [Bead]) {
  require is_work_of(picked, worked, all), 0 <= index < all.size
  require every bead: Bead {
    added.count_of(bead) == new_beads(all[index].cells).count_of(bead)
  }

  claim is_work_of(picked + added, worked + [index], all)

  unfold is_work_of(picked, worked, all)
}

proof fn whole_work_is_chart(picked: [Bead], worked: [Int], all: [Pass], charted: [Bead]) {
  require is_work_of(picked, worked, all),
    is_working_order(worked, all),
    are_passes_of(all, charted)
  claim is_permutation(picked, charted)

  unfold is_work_of(picked, worked, all)
  prove every bead: Bead { picked.count_of(bead) == charted.count_of(bead) } by {
    prove times_picked_by(worked, all, bead) == times_picked_by(range_list(0, all.size), all, bead)
    prove times_picked_by(range_list(0, all.size), all, bead) == passes.times_picked(all, bead)
  }
}
