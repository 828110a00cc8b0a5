// Works out what the needle does in one pass, and how it gets there from the pass before.
// Changing the thread for `--thread` comes afterward, in spool.stet.
//
// figures.stet repeats the rules for a Widen, a Bridge and a new thread in a quick dry run, so
// change it when you change them.
part proofs/needle

import ./chart { Bead, Place, are_neighbors }
import ./passes { Cell, Pass, Side, are_starting_rows, is_unbroken, new_beads }

// The bead that the thread comes out of, and on which side.
pub data Needle { place: Place, side: Side }

// Where the thread has to come out for a row to begin, and how it gets there.
pub data Approach { goal: Needle, way: Way }

pub type Way =
  | new_thread
  | turn      // The needle is already where the row begins.
  | odd_turn  // It's at the right bead, but on the wrong side.
  | weave     // It has to travel through finished beads.

pub type Action =
  | string       // The starting rows.
  | stitch       // One bead at a time, each followed by a bead that's in place.
  | edge         // A last bead on a straight edge, with none to go through after it.
  | widen_start  // New columns before the row. They're strung outward, against its heading.
  | widen_end    // New columns after the row.
  | bridge       // New columns between two finished stretches.

// The beads are in the order in which they're picked up.
pub data Step { action: Action, beads: List<Bead> }

pub spec fn beads_in(steps: [Step]) -> [Bead] { steps.flat_map(step => step.beads) }

// Whether each bead of a pass goes next to an earlier one, or to one that was already in place.
// Only the first bead of the starting rows is let off.
pub spec fn are_held(beads: [Bead], cells: [Cell]) -> Bool {
  every index, bead in beads {
    (any earlier in 0..index { are_neighbors(beads[earlier].place, bead.place) })
      or touches_finished_bead(bead, cells)
      or (index == 0 and are_starting_rows(cells))
  }
}

pub spec fn touches_finished_bead(bead: Bead, cells: [Cell]) -> Bool {
  any cell in cells {
    not cell.is_new and are_neighbors(cell.bead.place, bead.place)
  }
}

// Returns none for starting rows, which have no bead to come out of. `parent` is the pass that was
// just finished, if this one builds on it.
pub fn approach(pass: Pass, parent: read Pass?, charted: Set<Place>) -> Approach? {
  cells = in_working_order(pass)
  first = try cells.find_where(cell => not cell.is_new)
  anchor = cells[first].bead.place
  goal = if first == 0 {
    Needle { place: anchor, side: pass.heading }
  } else {
    place = straight_edge(pass, cells[..first], charted) else anchor
    Needle { place, side: pass.heading.opposite() }
  }

  Approach { goal, way: way_to(goal, anchor, parent) }
}

// `anchor` is the first finished bead that the row goes through.
fn way_to(goal: Needle, anchor: Place, parent: read Pass?) -> Way {
  // If the row begins on the far side of an opening, there are no beads to weave across.
  previous = parent else return :new_thread
  if not previous.cells.any(cell => cell.bead.place == anchor) { return :new_thread }

  here = Needle { place: previous.end(previous.heading).bead.place, side: previous.heading }
  if here == goal { :turn } else if here.place == goal.place { :odd_turn } else { :weave }
}

pub fn steps(pass: Pass, charted: Set<Place>) -> List<Step> {
  proved require is_unbroken(pass.cells)
  claim are_held(beads_in(result), pass.cells)
  claim every bead: Bead {
    beads_in(result).count_of(bead) == new_beads(pass.cells).count_of(bead)
  }

  cells = in_working_order(pass)
  runs = cells.chunks_by(cell => cell.is_new)
  proof runs_meet(cells)
  var found = List<Step>()
  for index, run in runs {
    invariant are_held(beads_in(found), cells) and (index > 0 or beads_in(found).size == 0)
    invariant every bead: Bead {
      beads_in(found).count_of(bead)
        == new_beads(runs[..index].flat_map(done => done)).count_of(bead)
    }

    prove every cell in run { cell.is_new == run[0].is_new }
    prove runs[..index + 1].flat_map(done => done) == runs[..index].flat_map(done => done) + run
    prove new_beads(runs[..index + 1].flat_map(done => done))
      == new_beads(runs[..index].flat_map(done => done)) + new_beads(run)
    if not run[0].is_new { continue }

    action = action_for(
      is_first: index == 0,
      is_last: index == runs.size - 1,
      is_straight: straight_edge(pass, run, charted) is not none,
      size: run.size,
    )
    beads = run.map(cell => cell.bead)
    prove beads == new_beads(run)
    strung = if action is :widen_start { beads.reversed() } else { beads }
    proof run_is_held(beads_in(found), cells, runs, index, strung)
    add_step(edit found, action, strung)
  }

  found
}

// Stitches that follow one another make one step.
fn add_step(edit found: List<Step>, action: Action, take beads: List<Bead>) {
  claim beads_in(found) == beads_in(old found) + old beads

  if action is :stitch and edit found.last() is some(step) and step.action is :stitch {
    step.beads.extend(beads)
  } else {
    found.push(Step { action, beads })
  }
}

// How a run of new beads is added, by where it lies in its pass.
table action_for(is_first: Bool, is_last: Bool, is_straight: Bool, size: Int) -> Action {
  true  | true  | _     | _ => :string
  true  | false | true  | _ => :stitch
  true  | false | false | _ => :widen_start
  false | true  | true  | _ => :edge
  false | true  | false | _ => :widen_end
  false | false | _     | 1 => :stitch
  false | false | _     | _ => :bridge
}

// If a run is one bead that carries on a column, returns the place of the bead that it sits on.
fn straight_edge(pass: Pass, run: [Cell], charted: Set<Place>) -> Place? {
  [cell] = run else return none
  base = Place { row: pass.row - 2 * pass.growth.step, column: cell.bead.place.column }
  if charted.has(base) { base } else { none }
}

fn in_working_order(pass: Pass) -> List<Cell> {
  claim if is_unbroken(pass.cells) { is_unbroken(result) }
  claim (every cell in result { pass.cells.has(cell) })
    and are_starting_rows(result) == are_starting_rows(pass.cells)
  claim every bead: Bead {
    new_beads(result).count_of(bead) == new_beads(pass.cells).count_of(bead)
  }

  if pass.heading is :right { pass.cells } else { pass.cells.reversed() }
}
