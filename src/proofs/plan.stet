// Why working the passes in order picks up every bead once, and joins every bead that it can.
part of plan

spec fn times_picked_by(worked: [Int], all: [Pass], bead: Bead) -> Int {
  worked.sum(index => if all.get(index) is some(pass) {
    new_beads(pass.cells).count_of(bead)
  } else {
    0
  })
}

// Whether these are the beads of the passes that have been worked so far.
spec fn is_work_of(picked: [Bead], worked: [Int], all: [Pass]) -> Bool {
  opaque
  every bead: Bead { picked.count_of(bead) == times_picked_by(worked, all, bead) }
}

proof fn works_next_pass(picked: [Bead], worked: [Int], all: [Pass], index: Int, added: [Bead]) {
  require is_work_of(picked, worked, all), 0 <= index < all.size
  require every bead: Bead {
    added.count_of(bead) == new_beads(all[index].cells).count_of(bead)
  }

  claim is_work_of(picked + added, worked + [index], all)
}

proof fn whole_work_is_chart(picked: [Bead], worked: [Int], all: [Pass], charted: [Bead]) {
  require is_work_of(picked, worked, all),
    is_working_order(worked, all),
    are_passes_of(all, charted)
  claim is_permutation(picked, charted)
}

spec fn joins_all_it_can(picked: [Bead], charted: [Bead]) -> Bool {
  opaque
  every index in 0..picked.size {
    is_supported(picked, index) or is_finished(picked[..index], charted)
  }
}

proof fn is_next_in_turn(
  in_order: [parts.Part],
  finished: Int,
  at: Int,
  all: [Pass],
  charted: [Bead],
) {
  require is_working_order(passes_in(in_order), all), are_passes_of(all, charted)
  require 0 <= finished < in_order.size, 0 <= at < in_order[finished].passes.size
  claim may_follow(
    in_order[finished].passes[at],
    passes_in(in_order[..finished]) + in_order[finished].passes[..at],
    all,
  )
  claim every pass in all { passes.is_unbroken(pass.cells) }
}

spec fn is_new_in(pass: Pass, bead: Bead) -> Bool {
  any cell in pass.cells { cell.is_new and cell.bead == bead }
}

proof fn is_picked_if_worked(worked: [Int], all: [Pass], bead: Bead) {
  decreases worked.size
  claim times_picked_by(worked, all, bead) >= 0
  claim (times_picked_by(worked, all, bead) > 0)
    == any index in worked { all.get(index) is some(pass) and is_new_in(pass, bead) }

  if worked.last() is some(last) { is_picked_if_worked(worked[..worked.size - 1], all, bead) }
}

proof fn work_is_in_place(picked: [Bead], worked: [Int], all: [Pass], charted: [Bead]) {
  require is_work_of(picked, worked, all), are_passes_of(all, charted)
  claim every bead in picked { charted.has(bead) }
  claim every place: chart.Place {
    has_bead_at(picked, place)
      == any index in worked { all.get(index) is some(pass) and picks_up(pass.cells, place) }
  }

  prove every bead: Bead {
    picked.has(bead)
      == any index in worked { all.get(index) is some(pass) and is_new_in(pass, bead) }
  } by {
    is_picked_if_worked(worked, all, bead)
  }
}

// A piece's starting rows come after just those passes that were traced before them.
proof fn starts_after_finished_work(
  picked: [Bead],
  worked: [Int],
  all: [Pass],
  index: Int,
  charted: [Bead],
) {
  require is_work_of(picked, worked, all),
    are_passes_of(all, charted),
    may_follow(index, worked, all)
  require 0 <= index < all.size, are_starting_rows(all[index].cells)
  claim is_finished(picked, charted)

  prove passes.has_footing(all[index], index, all, charted)

  work_is_in_place(picked, worked, all, charted)
}

proof fn joins_next_pass(
  picked: [Bead],
  worked: [Int],
  all: [Pass],
  index: Int,
  added: [Bead],
  charted: [Bead],
) {
  require is_work_of(picked, worked, all),
    are_passes_of(all, charted),
    may_follow(index, worked, all)
  require joins_all_it_can(picked, charted),
    0 <= index < all.size,
    are_held(added, all[index].cells)
  claim joins_all_it_can(picked + added, charted)

  prove every cell in all[index].cells { cell.is_new or has_bead_at(picked, cell.bead.place) } by {
    work_is_in_place(picked, worked, all, charted)
  }

  if are_starting_rows(all[index].cells) {
    starts_after_finished_work(picked, worked, all, index, charted)
  }

  joins_held_beads(picked, added, all[index].cells, charted)
}

proof fn joins_held_beads(picked: [Bead], added: [Bead], cells: [passes.Cell], charted: [Bead]) {
  require joins_all_it_can(picked, charted), are_held(added, cells)
  require every cell in cells { cell.is_new or has_bead_at(picked, cell.bead.place) }
  require if are_starting_rows(cells) { is_finished(picked, charted) }
  claim joins_all_it_can(picked + added, charted)
}

proof fn reports_only_new_pieces(picked: [Bead], reported: [Int], charted: [Bead]) {
  require joins_all_it_can(picked, charted), order.reports_unsupported(picked, reported)
  claim every index in reported { is_finished(picked[..index], charted) }

  prove every index in reported { 0 < index < picked.size and reported.has(index) }
}

proof fn one_piece_has_no_report(picked: [Bead], reported: [Int], charted: [Bead]) {
  require is_permutation(picked, charted), charted.all_distinct(bead => bead.place)
  require every index in reported {
    0 < index < picked.size and is_finished(picked[..index], charted)
  }

  claim if is_one_piece(charted) { reported.size == 0 }

  if is_one_piece(charted) and reported.first() is some(index) {
    permutation_has_same_items(picked, charted)
    permutation_distinct(picked, charted, bead => bead.place)
    prove charted.has(picked[index]) and not has_bead_at(picked[..index], picked[index].place)
    before = picked[..index]
    pieces.spreads(charted, place => has_bead_at(before, place))
  }
}
