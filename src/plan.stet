// Puts a chart's passes together into the rows that a beader works.
part proofs/plan, proofs/unsupported

import ./chart { Bead, Chart, Color, Place, are_neighbors, count_color, has_bead_at }
import ./needle { Approach, Step, are_held, beads_in }
import ./order { find_unsupported, is_finished, is_supported }
import ./parts { Origin, Outline, is_working_order, may_follow, passes_in }
import ./passes {
  Growth, Pass, Side, are_passes_of, are_starting_rows, find_passes, mirror_passes, new_beads,
  picks_up,
}
import ./pieces { is_one_piece }
import ./spool { Capacity, change_threads, never_runs_out, rows_in }
import ./starts { Choice }

pub data Narrowing { side: Side, columns: Int }

pub data Row {
  number: Int,
  heading: Side,
  narrowings: List<Narrowing>,
  approach: Approach?,  // Starting rows have none.
  steps: List<Step>,
}

// Whether the row is worked with the same thread as the row before.
pub fn Row.keeps_thread(self) -> Bool { @approach?.way is some(:turn | :odd_turn | :weave) }

// The rows of one part of the outline.
pub data Section { origin: Origin, growth: Growth, is_tip: Bool, rows: List<Row> }

pub spec fn beads_in_rows(rows: [Row]) -> [Bead] { rows.flat_map(row => beads_in(row.steps)) }

pub spec fn beads_in_sections(sections: [Section]) -> [Bead] {
  sections.flat_map(section => beads_in_rows(section.rows))
}

pub fn Section.pickups(self) -> List<Bead> {
  claim result == beads_in_rows(@rows)

  @rows.flat_map(row => row.steps.flat_map(step => step.beads))
}

fn pickups(sections: [Section]) -> List<Bead> {
  claim result == beads_in_sections(sections)

  sections.flat_map(section => section.pickups())
}

pub type Plan {
  pub readonly chart: Chart,
  pub readonly sections: List<Section>,
  pub readonly order: List<Bead>,       // Every bead, as it's picked up.
  pub readonly unsupported: List<Int>,  // Indexes into `order`.
}
  claim @chart.is_valid()
  claim @order == beads_in_sections(@sections)
  claim is_permutation(@order, @chart.beads)
  claim order.reports_unsupported(@order, @unsupported)
  // A bead is reported only when nothing that's left could be joined to the work so far.
  claim every index in @unsupported { is_finished(@order[..index], @chart.beads) }
  claim if is_one_piece(@chart.beads) { @unsupported.size == 0 }

// However a chart is started, it has the same number of unsupported beads.
pub proof fn as_many_are_unsupported(a: Plan, b: Plan) {
  require a.chart.beads == b.chart.beads
  claim a.unsupported.size == b.unsupported.size

  reports_no_more(a.order, a.unsupported, b.order, b.unsupported, a.chart.beads)
  reports_no_more(b.order, b.unsupported, a.order, a.unsupported, a.chart.beads)
}

pub type Pair { pub readonly panel: Plan, pub readonly partner: Plan }
  claim every color: Color {
    count_color(@partner.order, color) == count_color(@panel.chart.beads, color)
  }
  claim @partner.order.size == @panel.chart.beads.size

pub fn plan_pair(chart: Chart, choices: [Choice] = [], capacity: Capacity? = none) -> Pair {
  proved require chart.is_valid()

  // No shape is refused.
  claim if choices.is_empty() { succeeds }
  claim if succeeds {
    identical(result.panel.chart, chart) and identical(result.partner.chart, chart.mirrored())
  }

  claim if succeeds {
    every color: Color {
      count_color(result.panel.order, color) == count_color(chart.beads, color)
        and count_color(result.partner.order, color) == count_color(chart.beads, color)
    }
  }

  claim if succeeds and capacity is some(most) {
    never_runs_out(rows_in(result.panel.sections), most)
      and never_runs_out(rows_in(result.partner.sections), most)
  }

  // The partner isn't planned afresh, so that both sides are worked alike, row for row.
  all = find_passes(chart, choices, capacity)
  Pair {
    panel: assemble(chart, all, capacity),
    partner: assemble(chart.mirrored(), mirror_passes(all, chart), capacity),
  }
}

fn assemble(chart: Chart, all: [Pass], capacity: Capacity?) -> Plan {
  proved require chart.is_valid() and are_passes_of(all, chart.beads)
  claim identical(result.chart, chart)
  claim if capacity is some(most) { never_runs_out(rows_in(result.sections), most) }
  claim if write_sections(chart, all) returns usual {
    match capacity {
      none => result.sections == usual
      some(most) => spool.are_same_parts(result.sections, usual)
        and spool.are_changed_if_needed(rows_in(result.sections), rows_in(usual), most)
    }
  }

  var sections = write_sections(chart, all)
  if capacity is some(most) { change_threads(edit sections, most) }
  picked = pickups(sections)
  unsupported = find_unsupported(picked)
  proof reports_only_new_pieces(picked, unsupported, chart.beads)
  proof one_piece_has_no_report(picked, unsupported, chart.beads)
  Plan { chart, sections, order: picked, unsupported }
}

fn write_sections(chart: Chart, all: [Pass]) -> List<Section> {
  proved require are_passes_of(all, chart.beads)
  claim is_permutation(beads_in_sections(result), chart.beads)
  claim joins_all_it_can(beads_in_sections(result), chart.beads)

  charted = Set.of(chart.beads.map(bead => bead.place))
  outline = Outline(all)
  in_order = outline.parts()
  var sections = List<Section>(), previous: Int? = none
  for finished, part in in_order {
    invariant is_work_of(beads_in_sections(sections), passes_in(in_order[..finished]), all)
    invariant joins_all_it_can(beads_in_sections(sections), chart.beads)

    var rows = List<Row>()
    for at, index in part.passes {
      spec picked = beads_in_sections(sections) + beads_in_rows(rows)
      spec worked = passes_in(in_order[..finished]) + part.passes[..at]

      invariant is_work_of(picked, worked, all) and joins_all_it_can(picked, chart.beads)

      proof is_next_in_turn(in_order, finished, at, all, chart.beads)
      pass = all[index]
      parent = if previous is some(last) and pass.parents.has(last) { all.get(last) } else { none }
      rows.push(Row {
        number: pass.row,
        heading: pass.heading,
        narrowings: narrowings(outline, index, pass.heading),
        approach: needle.approach(pass, parent, charted),
        steps: needle.steps(pass, charted),
      })

      spec added = beads_in(rows[rows.size - 1].steps)
      proof works_next_pass(picked, worked, all, index, added)
      proof joins_next_pass(picked, worked, all, index, added, chart.beads)
      previous = index
    }

    growth = all[part.passes[0]].growth
    sections.push(Section { origin: part.origin, growth, is_tip: part.is_tip, rows })
  }

  proof whole_work_is_chart(beads_in_sections(sections), passes_in(in_order), all, chart.beads)
  sections
}

// The edge where the row begins comes first.
fn narrowings(outline: Outline, index: Int, heading: Side) -> List<Narrowing> {
  [heading.opposite(), heading]
    .map(side => Narrowing { side, columns: outline.narrowing(index, side) })
    .filter(narrowing => narrowing.columns > 0)
}
