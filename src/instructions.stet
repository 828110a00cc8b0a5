// Puts a plan's rows into words.
import ./chart { Bead }
import ./needle { Approach, Needle, Step }
import ./passes { Side }
import ./plan { Plan, Row, Section }

const page_width = 80

pub const key = """
  String     Pick the beads up all together. They settle into a zigzag.
  Stitch     Pick up one bead, go through the next that sticks out, and repeat.
  Edge bead  Pick it up, and catch the thread that runs down the edge.
  Turn       Work back the other way, from where the thread comes out.
  Odd turn   Catch the nearest thread, and go back through the last bead.
  Widen      String new columns out from the edge. To come back, skip the last
             bead, and go back through the rest and the bead they hang from.
  Bridge     String across a gap, and go through the finished bead beyond it.
  3R         Three beads of color R, one after another.

  """

pub fn write_instructions(plan: Plan) -> Text {
  label_width = "Rows {plan.chart.height() - 1}+{plan.chart.height()}".size
  var text = ""
  for index, section in plan.sections {
    text.add("\n{wrap(heading(section, index), "", 2)}")
    for position, row in section.rows {
      var lines = sentences(row)
      next = section.rows.get(position + 1) else plan.sections.get(index + 1)?.rows.first()
      if not (next?.keeps_thread() else false) { lines.push("Fasten off.") }

      var margin = "  {label(row).pad_end(label_width)}  {arrow(row.heading)}  "
      for line in lines {
        text.add(wrap(line, margin, margin.size + 2))
        margin = " ".repeat(margin.size)
      }
    }
  }

  text
}

fn heading(section: Section, index: Int) -> Text {
  shape = if section.is_tip { "a separate point" } else { "a branch" }
  what = match section.origin {
    :start => if index == 0 { "the start" } else { "an UNSUPPORTED piece" }
    :branch(parent) => "{shape} from part {parent + 1}"
    :join(parents) => "joining parts {in_words(parents.map(parent => "{parent + 1}"))}"
    :offshoot => "{shape} from the finished work"
  }

  rows = section.pickups().map(bead => bead.place.row).sorted()
  (top, bottom) = (rows[0], rows[rows.size - 1])
  span = if top == bottom { "row {top}" } else { "rows {top} to {bottom}" }
  "Part {index + 1}: {what}, {span}, worked {section.growth.name}ward"
}

fn in_words(items: [Text]) -> Text {
  "{items[..items.size - 1].join(", ")} and {items[items.size - 1]}"
}

fn label(row: Row) -> Text {
  if row.approach is not none { return "Row {row.number}" }
  is_lone_bead = row.steps[0].beads.size == 1
  if is_lone_bead { "Row {row.number - 1}" } else { "Rows {row.number - 1}+{row.number}" }
}

table arrow(heading: Side) -> Str {
  :left  => "<--"
  :right => "-->"
}

fn sentences(row: Row) -> List<Text> {
  var lines = row.narrowings.map(narrowing => {
    "Narrow the {narrowing.side.name} edge by {narrowing.columns.with_noun("column")}."
  })

  if row.approach is some(approach) { lines.push(describe_approach(approach)) }
  for step in row.steps { lines.push(describe_step(step, row.heading)) }
  lines
}

fn describe_approach(approach: Approach) -> Text {
  match approach.way {
    :new_thread => "New thread, {describe_needle(approach.goal)}."
    :turn => "Turn."
    :odd_turn => "Odd turn."
    :weave => "Weave through, {describe_needle(approach.goal)}."
  }
}

fn describe_needle(needle: Needle) -> Text {
  "coming out {needle.side.name} of row {needle.place.row}, column {needle.place.column}"
}

fn describe_step(step: Step, heading: Side) -> Text {
  beads = "column {step.beads[0].place.column}: {runs(step.beads)}"
  columns = step.beads.size.with_noun("column")
  match step.action {
    :string => "String from {beads}"
    :stitch => "Stitch from {beads}"
    :edge => "Edge bead at {beads}"
    :widen_start => "Widen {heading.opposite().name} by {columns} and come back, from {beads}"
    :widen_end => "Widen {heading.name} by {columns}, from {beads}"
    :bridge => "Bridge {columns}, from {beads}"
  }
}

fn runs(beads: [Bead]) -> Text {
  beads
    .chunks_by(bead => bead.color)
    .map(run => if run.size == 1 { "{run[0].color}" } else { "{run.size}{run[0].color}" })
    .join(" ")
}

// Breaks a sentence into lines that fit the page. The first begins with `margin`.
fn wrap(sentence: Str, margin: Str, indent: Int) -> Text {
  var text = "", line: Text = margin, gap = ""
  for word in sentence.words() {
    if not gap.is_empty() and line.size + 1 + word.size > page_width {
      text.add("{line}\n")
      line = " ".repeat(indent)
      gap = ""
    }

    line.add("{gap}{word}")
    gap = " "
  }

  "{text}{line}\n"
}
