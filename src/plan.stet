// Puts a chart's passes together into the rows that a beader works.
import ./chart { Bead, Chart, Color, count_color, have_own_places }
import ./order { find_unsupported, picks_up_each_once }
import ./parts { Origin, Outline }
import ./passes { Growth, Pass, Side, find_passes }
import ./thread { Approach, Step }

pub data Narrowing { side: Side, columns: Int }

pub data Row {
  number: Int,
  heading: Side,
  narrowings: List<Narrowing>,
  approach: Approach?,  // Starting rows have none.
  steps: List<Step>,
}

// The rows of one part of the outline.
pub data Section { origin: Origin, growth: Growth, is_tip: Bool, rows: List<Row> }

pub fn Section.pickups(self) -> List<Bead> {
  @rows.flat_map(row => row.steps.flat_map(step => step.beads))
}

fn pickups(sections: [Section]) -> List<Bead> { sections.flat_map(section => section.pickups()) }

pub type Plan {
  pub readonly chart: Chart,
  pub readonly sections: List<Section>,
  pub readonly order: List<Bead>,       // Every bead, as it's picked up.
  pub readonly unsupported: List<Int>,  // Indexes into `order`.
}
  claim @order == pickups(@sections)
  claim is_permutation(@order, @chart.beads)
  claim order.reports_unsupported(@order, @unsupported)

pub data Pair { panel: Plan, partner: Plan }

pub fn plan_pair(chart: Chart, start_row: Int? = none) -> Pair {
  proved require have_own_places(chart.beads)

  // No shape is refused.
  claim if start_row is none { succeeds }
  claim if succeeds {
    identical(result.panel.chart, chart) and identical(result.partner.chart, chart.mirrored())
  }

  claim if succeeds {
    every color: Color {
      count_color(result.panel.order, color) == count_color(chart.beads, color)
        and count_color(result.partner.order, color) == count_color(chart.beads, color)
    }
  }

  // The partner isn't planned afresh, so that both sides are worked alike, row for row.
  all = find_passes(chart, start_row)
  width = chart.width()
  Pair {
    panel: assemble(chart, all),
    partner: assemble(chart.mirrored(), all.map(pass => pass.mirrored(width))),
  }
}

fn assemble(chart: Chart, all: [Pass]) -> Plan {
  claim identical(result.chart, chart)

  sections = write_sections(chart, all)
  picked = pickups(sections)
  if not picks_up_each_once(picked, chart.beads) { panic("the plan skips or repeats a bead") }
  Plan { chart, sections, order: picked, unsupported: find_unsupported(picked) }
}

fn write_sections(chart: Chart, all: [Pass]) -> List<Section> {
  charted = Set.of(chart.beads.map(bead => bead.place))
  outline = Outline(all)
  var sections = List<Section>(), previous: Int? = none
  for part in outline.parts() {
    var rows = List<Row>()
    for index in part.passes {
      pass = all[index]
      parent = if previous is some(last) and pass.parents.has(last) { all.get(last) } else { none }
      rows.push(Row {
        number: pass.row,
        heading: pass.heading,
        narrowings: narrowings(outline, index, pass.heading),
        approach: thread.approach(pass, parent, charted),
        steps: thread.steps(pass, charted),
      })

      previous = index
    }

    growth = all[part.passes[0]].growth
    sections.push(Section { origin: part.origin, growth, is_tip: part.is_tip, rows })
  }

  sections
}

// The edge where the row begins comes first.
fn narrowings(outline: Outline, index: Int, heading: Side) -> List<Narrowing> {
  [heading.opposite(), heading]
    .map(side => Narrowing { side, columns: outline.narrowing(index, side) })
    .filter(narrowing => narrowing.columns > 0)
}
