// Changes the thread between rows, for a beader whose thread only holds so many beads.
import ./plan { Section }

// The most beads that one thread can pick up.
pub type Capacity = Int where it >= 1

// Gives a new thread to each row that the one in use can't take.
pub fn change_threads(edit sections: List<Section>, capacity: Capacity) {
  var used = 0
  for edit section in sections {
    for edit row in section.rows {
      beads = row.steps.sum(step => step.beads.size)
      if used + beads > capacity and edit row.approach is some(approach) {
        approach.way = :new_thread
      }

      used = if row.keeps_thread() { used + beads } else { beads }
    }
  }
}
