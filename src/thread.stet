// Works out what the needle does in one pass, and how it gets there from the pass before.
import ./chart { Bead, Place }
import ./passes { Cell, Pass, Side }

// The bead that the thread comes out of, and on which side.
pub data Needle { place: Place, side: Side }

pub type Approach =
  | new_thread(Needle)
  | turn           // The needle is already where the row begins.
  | odd_turn       // It's at the right bead, but on the wrong side.
  | weave(Needle)  // It has to travel through finished beads.

pub type Action =
  | string       // The starting rows.
  | stitch       // One bead at a time, each followed by a bead that's in place.
  | edge         // A last bead on a straight edge, with none to go through after it.
  | widen_start  // New columns before the row. They're strung outward, against its heading.
  | widen_end    // New columns after the row.
  | bridge       // New columns between two finished stretches.

// The beads are in the order in which they're picked up.
pub data Step { action: Action, beads: List<Bead> }

// Returns none for starting rows, which have no bead to come out of. `needle` is where the pass
// before left it, or none if that thread can't be used.
pub fn approach(pass: Pass, needle: Needle?, charted: Set<Place>) -> Approach? {
  goal = try entry(pass, charted)
  here = needle else return :new_thread(goal)
  if here == goal { :turn } else if here.place == goal.place { :odd_turn } else { :weave(goal) }
}

// Where the needle has to be before it picks up a pass's first bead.
fn entry(pass: Pass, charted: Set<Place>) -> Needle? {
  cells = in_working_order(pass)
  first = try cells.find_where(cell => not cell.is_new)
  anchor = cells[first].bead.place
  if first == 0 { return Needle { place: anchor, side: pass.heading } }

  place = straight_edge(pass, cells[..first], charted) else anchor
  Needle { place, side: pass.heading.opposite() }
}

// Where a pass leaves the needle.
pub fn exit(pass: Pass) -> Needle {
  Needle { place: pass.end(pass.heading).bead.place, side: pass.heading }
}

pub fn steps(pass: Pass, charted: Set<Place>) -> List<Step> {
  cells = in_working_order(pass)
  runs = cells.chunks_by(cell => cell.is_new)
  var found = List<Step>()
  for index, run in runs {
    if not run[0].is_new { continue }

    action = action_for(
      is_first: index == 0,
      is_last: index == runs.size - 1,
      is_straight: straight_edge(pass, run, charted) is not none,
      size: run.size,
    )
    beads = run.map(cell => cell.bead)
    if action is :stitch and edit found.last() is some(step) and step.action is :stitch {
      step.beads.extend(beads)
    } else {
      found.push(Step {
        action,
        beads: if action is :widen_start { beads.reversed() } else { beads },
      })
    }
  }

  found
}

// How a run of new beads is added, by where it lies in its pass.
table action_for(is_first: Bool, is_last: Bool, is_straight: Bool, size: Int) -> Action {
  true  | true  | _     | _ => :string
  true  | false | true  | _ => :stitch
  true  | false | false | _ => :widen_start
  false | true  | true  | _ => :edge
  false | true  | false | _ => :widen_end
  false | false | _     | 1 => :stitch
  false | false | _     | _ => :bridge
}

// If a run is one bead that carries on a column, returns the place of the bead that it sits on.
fn straight_edge(pass: Pass, run: [Cell], charted: Set<Place>) -> Place? {
  [cell] = run else return none
  base = Place { row: pass.row - 2 * pass.growth.step, column: cell.bead.place.column }
  if charted.has(base) { base } else { none }
}

fn in_working_order(pass: Pass) -> List<Cell> {
  if pass.heading is :right { pass.cells } else { pass.cells.reversed() }
}
