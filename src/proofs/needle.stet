// Why each bead of a pass has something to hold it: a run of new beads is strung from an end that
// meets finished work, unless it's the whole pass.
part of needle

spec fn are_runs_of(runs: [List<Cell>], cells: [Cell]) -> Bool {
  (every run in runs {
    run.size > 0
      and is_unbroken(run)
      and every cell in run { cells.has(cell) and cell.is_new == run[0].is_new }
  })
    and (every index in 1..runs.size { meet(runs[index - 1], runs[index]) })
    and (runs.size != 1 or runs[0] == cells)
}

spec fn meet(run: [Cell], next: [Cell]) -> Bool {
  run.last() is some(a)
    and next.first() is some(b)
    and a.is_new != b.is_new
    and are_neighbors(a.bead.place, b.bead.place)
}

proof fn runs_meet(cells: [Cell]) {
  require is_unbroken(cells)
  decreases cells.size
  claim are_runs_of(cells.chunks_by(cell => cell.is_new), cells)

  runs = cells.chunks_by(cell => cell.is_new)
  if cells.size > 0 {
    (first, rest) = (cells[..runs[0].size], cells[runs[0].size..])
    later = rest.chunks_by(cell => cell.is_new)
    prove runs == [first] + later
    runs_meet(rest)
    if rest.size > 0 {
      prove later[0][0] == rest[0]
      prove meet(first, later[0])
    }
  }
}

proof fn run_is_held(
  picked: [Bead],
  cells: [Cell],
  runs: [List<Cell>],
  index: Int,
  strung: [Bead],
) {
  require are_held(picked, cells),
    are_runs_of(runs, cells),
    0 <= index < runs.size,
    runs[index][0].is_new
  require index > 0 or picked.size == 0
  require strung.size == runs[index].size
  require every at, bead in strung {
    bead == runs[index][if index == 0 and runs.size > 1 { strung.size - 1 - at } else { at }].bead
  }

  claim are_held(picked + strung, cells)

  prove every at in 1..strung.size { are_neighbors(strung[at - 1].place, strung[at].place) }
}
