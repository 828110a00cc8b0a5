// Why changing thread only where it's needed is enough, and leaves the beads alone.
part of spool

proof fn thread_has_its_rows(rows: [Row], first: Int, end: Int) {
  require 0 <= first <= end <= rows.size
  require every later in first + 1..end { carries_on(rows[later]) }
  decreases end
  claim beads_in_rows(rows[first..end]).size <= used_after(rows[..end])

  if first < end { thread_has_its_rows(rows, first, end - 1) }
}

proof fn changes_suffice(rows: [Row], usual: [Row], capacity: Int) {
  require are_changed_if_needed(rows, usual, capacity)
  claim never_runs_out(rows, capacity)

  prove every last in 0..rows.size {
    every first in 0..last {
      if every later in first + 1..=last { carries_on(rows[later]) } {
        beads_in_rows(rows[first..last + 1]).size <= capacity
      }
    }
  } by {
    thread_has_its_rows(rows, first, last)
  }
}

proof fn changes_keep_beads(sections: [Section], usual: [Section], capacity: Int) {
  require are_changed_if_needed(rows_in(sections), rows_in(usual), capacity)
  claim beads_in_sections(sections) == beads_in_sections(usual)

  prove every index, row in rows_in(sections) { row.steps == rows_in(usual)[index].steps }

  rows_have_the_beads(sections)
  rows_have_the_beads(usual)
}

proof fn rows_have_the_beads(sections: [Section]) {
  decreases sections.size
  claim beads_in_sections(sections) == beads_in_rows(rows_in(sections))

  if sections.last() is some(last) {
    rest = sections[..sections.size - 1]
    rows_have_the_beads(rest)
  }
}
