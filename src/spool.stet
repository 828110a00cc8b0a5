// Carries out `--thread`: changes the thread between rows, for a beader whose thread only holds so
// many beads.
//
// figures.stet repeats this rule in a quick dry run, so change it when you change the rule.
part proofs/spool

import ./needle { beads_in }
import ./plan { Row, Section, beads_in_rows, beads_in_sections }

// The most beads that one thread can pick up.
pub type Capacity = Int where it >= 1

pub spec fn rows_in(sections: [Section]) -> [Row] { sections.flat_map(section => section.rows) }

pub spec fn carries_on(row: Row) -> Bool {
  row.approach is some(approach) and approach.way is not :new_thread
}

// Whether no two or more rows that share a thread pick up more beads than it holds.
pub spec fn never_runs_out(rows: [Row], capacity: Int) -> Bool {
  opaque
  every last in 0..rows.size {
    every first in 0..last {
      if every later in first + 1..=last { carries_on(rows[later]) } {
        beads_in_rows(rows[first..last + 1]).size <= capacity
      }
    }
  }
}

// How many beads the thread that's in use has picked up, after these rows.
pub spec fn used_after(rows: [Row]) -> Int {
  claim result >= 0

  last = rows.last() else return 0
  beads_in(last.steps).size + if carries_on(last) { used_after(rows[..rows.size - 1]) } else { 0 }
}

// Whether a row is the usual one, but for a new thread if its beads don't fit in the `room` left.
pub spec fn is_changed_if_needed(row: Row, usual: Row, room: Int) -> Bool {
  opaque
  if usual.approach is some(approach) and beads_in(usual.steps).size > room {
    row.approach is some(changed)
      and changed.way is :new_thread
      and changed.goal == approach.goal
      and row == Row { ..usual, approach: row.approach }
  } else {
    row == usual
  }
}

pub spec fn are_changed_if_needed(rows: [Row], usual: [Row], capacity: Int) -> Bool {
  opaque
  rows.size == usual.size and every index, row in rows {
    is_changed_if_needed(row, usual[index], capacity - used_after(rows[..index]))
  }
}

// Whether the sections differ in nothing but what's in their rows.
pub spec fn are_same_parts(sections: [Section], usual: [Section]) -> Bool {
  sections.size == usual.size and every index, section in sections {
    section.rows.size == usual[index].rows.size
      and section == Section { ..usual[index], rows: section.rows }
  }
}

// Gives a new thread to each row that the one in use can't take.
pub fn change_threads(edit sections: List<Section>, capacity: Capacity) {
  claim never_runs_out(rows_in(sections), capacity)
  claim are_changed_if_needed(rows_in(sections), rows_in(old sections), capacity)
  claim are_same_parts(sections, old sections)
  claim beads_in_sections(sections) == beads_in_sections(old sections)

  spec usual = sections
  var used = 0
  for finished, edit section in sections {
    spec done = rows_in(sections[..finished])

    invariant sections.size == usual.size
      and every later in finished..usual.size { sections[later] == usual[later] }
    invariant used == used_after(done)

    spec (earlier, was) = (rows_in(usual[..finished]), usual[finished].rows)
    for at, edit row in section.rows {
      invariant section.rows.size == was.size
        and every later in at..was.size { section.rows[later] == was[later] }
      invariant used == used_after(done + section.rows[..at])
      invariant are_changed_if_needed(done + section.rows[..at], earlier + was[..at], capacity)

      used = work_row(edit row, used, capacity)
    }
  }

  proof changes_suffice(rows_in(sections), rows_in(usual), capacity)
  proof changes_keep_beads(sections, usual, capacity)
}

// Returns how many beads the row's thread has picked up by the end of it.
fn work_row(edit row: Row, used: Int, capacity: Capacity) -> Int {
  claim is_changed_if_needed(row, old row, capacity - used)
  claim result == beads_in(row.steps).size + if carries_on(row) { used } else { 0 }

  beads = row.steps.sum(step => step.beads.size)
  if used + beads > capacity and edit row.approach is some(approach) { approach.way = :new_thread }
  if row.keeps_thread() { used + beads } else { beads }
}
