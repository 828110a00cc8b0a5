// A beader who has only the printed instructions, and follows them with a needle. Where each bead
// lands comes from where the needle is, so this shares nothing with the planner.

pub data Spot { row: Int, column: Int }

// What a part's heading says, and what the needle did there.
data Part {
  heading: List<Text>,
  rows_begun: Int = 0,
  bead_rows: List<Int> = [],
  builds_on: Set<Int> = Set(),  // The parts that the thread of its first row joins it to.
}

// What one piece's instructions came to, from the leftmost bead of its upper starting row.
pub data Tally { start: Spot, longest: Int = 0, loose: Int = 0, threads: Int = 0 }

// What one labeled row came to, and where the needle was before it picked anything up.
pub data WorkedRow { thread: Int, from: Spot?, pointing: Int, beads: Int = 0 }

pub type Beader {
  parity: Int,  // Of row + column, which tells the first bead of a strand which row it's in.
  pub readonly beads: Map<Spot, Char> = Map(),
  pub readonly links: Set<(Spot, Spot)> = Set(),  // The thread runs between these, upper one first.
  pub readonly strands: List<Spot> = [],          // The first bead of each piece.
  pub readonly tallies: List<Tally> = [],
  pub readonly rows: List<WorkedRow> = [],
  fastened: Int = 0,
  parts: List<Part> = [],
  part_of: Map<Spot, Int> = Map(),
  needle: Spot? = none,
  pointing: Int = 0,  // Like `heading`, 1 is right and -1 is left.
  growth: Int = 0,
  row: Int = 0,
  heading: Int = 0,
  columns: List<Int> = [],  // Those that the needle has visited in this row.
  previous_columns: List<Int> = [],
  narrowed: Map<Int, Int> = Map(),
}

pub fn follow(instructions: Str, parity: Int) -> Beader {
  var beader = Beader { parity }
  for words in unwrapped(instructions) { beader.obey(words) }
  expect beader.needle is none
  check_headings(beader.parts)
  beader
}

// Each heading has its part's number and rows, and names parts that it really builds on. A branch
// is named by a later part, and a separate point isn't.
fn check_headings(parts: [Part]) {
  named = Set.of(parts.flat_map(part => part.parents()))
  for index, part in parts {
    expect number(part.heading[1]) == index + 1
    span = part.heading[part.span_start()..].filter_map(word => word.to_int())
    expect (span.first(), span.last()) == (part.bead_rows.min(), part.bead_rows.max())
    expect part.parents().all(parent => part.builds_on.has(parent))
    if part.heading.has("branch") { expect named.has(index + 1) }
    if part.heading.has("point") { expect not named.has(index + 1) }
    expect part.heading.has("UNSUPPORTED") == (index > 0 and part.builds_on.is_empty())
  }
}

fn Part.span_start(self) -> Int {
  @heading.find_where(word => word.starts_with("row")) else panic("no rows")
}

fn Part.parents(self) -> List<Int> { @heading[2..@span_start()].filter_map(word => word.to_int()) }

// Returns the words of each instruction. A line that doesn't begin with a keyword carries one on.
fn unwrapped(text: Str) -> List<List<Str>> {
  keywords = "Part Row Rows Narrow New Turn. Odd Weave String Stitch Edge Widen Bridge Fasten"
  var instructions = List<List<Str>>()
  for line in text.lines() {
    expect line.size <= 80
    for word in line.words() {
      if keywords.words().has(word) { instructions.push([]) }
      instructions[instructions.size - 1].push(word.trim_chars(punctuation))
    }
  }

  instructions
}

const punctuation = ascii_set(".,:")

fn number(word: Str) -> Int { word.to_int() else panic("not a number") }

table direction(word: Str) -> Int {
  "right" or "-->" or "downward" => 1
  "left" or "<--" or "upward"    => -1
  else                           => panic("not a direction")
}

fn Beader.obey(edit self, words: [Str]) {
  match words {
    ["Part", ..] => {
      @finish_row()
      @previous_columns = []
      @parts.push(Part { heading: words.map(word => "{word}") })
      @growth = direction(words[words.size - 1])
    }
    ["Row" | "Rows", label, arrow] => {
      row = number(label.split('+').last() else "")
      if words[0] == "Rows" { expect label == "{row - 1}+{row}" }
      @begin_row(row, direction(arrow))
    }
    ["Narrow", _, side, _, _, count, _] => @narrowed[direction(side)] = number(count)
    ["Turn"] => expect @needle is not none
    ["Odd", "turn"] => @pointing = -@pointing
    ["New" | "Weave", _, _, _, side, _, _, row, _, column] => {
      goal = Spot { row: number(row), column: number(column) }
      expect @beads.has(goal)
      if words[0] == "New" { expect @needle is none } else { @check_weave(goal) }
      @needle = goal
      @pointing = direction(side)
    }
    ["Fasten", "off"] => {
      @needle = none
      @fastened += 1
      @tallies[@tallies.size - 1].threads += 1
    }
    else => @pick_up(words)
  }
}

fn Beader.begin_row(edit self, row: Int, heading: Int) {
  @finish_row()
  if @needle is not none { expect (row, heading) == (@row + @growth, -@heading) }
  @parts[@parts.size - 1].rows_begun += 1
  @row = row
  @heading = heading
}

// Within a part, a row says that it narrows exactly when it stops short of the row before.
fn Beader.finish_row(edit self) {
  for side in [-1, 1] {
    before = @previous_columns.map(column => column * side).max() else continue
    now = @columns.map(column => column * side).max() else continue
    expect (@narrowed.get(side) else 0) == max(before - now, 0)
  }

  @previous_columns = replace(edit @columns, [])
  @narrowed.clear()
}

// There have to be beads all the way.
fn Beader.check_weave(self, goal: Spot) {
  from = @here().column
  for column in min(from, goal.column)..=max(from, goal.column) {
    expect [1, 2].any(back => @beads.has(Spot { row: @row - back * @growth, column }))
  }
}

fn Beader.pick_up(edit self, words: [Str]) {
  at = words.find_last_where(word => word == "column") else panic("no column")
  column = number(words[at + 1])
  colors = words[at + 2..].flat_map(run => {
    List.filled(run[..run.size - 1].to_int() else 1, Char(run[run.size - 1]))
  })

  first = @beads.size
  if @columns.is_empty() {
    @rows.push(WorkedRow { thread: @fastened, from: @needle, pointing: @pointing })
  }

  @rows[@rows.size - 1].beads += colors.size

  match words {
    ["String", ..] => @start(column, colors)
    ["Stitch", ..] => for color in colors { @stitch(color) }
    ["Edge", ..] => {
      expect colors.size == 1 and @beads.has(Spot { row: @row - 2 * @growth, column })
      @string(colors, @heading)
    }
    ["Widen", side, _, count, _, "and", "come", "back", ..] => {
      expect (direction(side), number(count)) == (-@heading, colors.size)
      anchor = @here()
      @string(colors, -@heading)
      @needle = anchor
      @pointing = @heading
    }
    ["Widen", side, _, count, ..] => {
      expect (direction(side), number(count)) == (@heading, colors.size)
      @string(colors, @heading)
    }
    ["Bridge", count, ..] => {
      expect number(count) == colors.size
      @string(colors, @heading)
      @go_through(@zigzag_from_needle())
    }
    else => panic("not an instruction")
  }

  if words[0] == "Widen" or words[0] == "Bridge" {
    edit tally = @tallies[@tallies.size - 1]
    tally.longest = max(tally.longest, colors.size)
    tally.loose += colors.size
  }

  expect @beads.key_at(first).column == column
  for index in first..@beads.size {
    spot = @beads.key_at(index)
    @part_of[spot] = @parts.size
    @parts[@parts.size - 1].bead_rows.push(spot.row)
  }
}

fn Beader.start(edit self, column: Int, colors: [Char]) {
  expect @needle is none
  spot = Spot { row: if (@row + column) % 2 == @parity { @row } else { @row - 1 }, column }
  expect @beads.put(spot, colors[0]) is none
  @strands.push(spot)
  @columns.push(column)
  @needle = spot
  @pointing = @heading
  @string(colors[1..], @heading)

  strung = List.filled_by(colors.size, back => @beads.key_at(@beads.size - 1 - back))
  @tallies.push(Tally { start: strung.min_by(it => (it.row, it.column)) else panic("no beads") })
}

fn Beader.stitch(edit self, color: Char) {
  if @pointing == @heading {
    @string([color], @heading)
  } else {
    // At a turn, the new bead sits on the one that the thread comes out of.
    spot = Spot { row: @here().row + 2 * @growth, column: @here().column }
    expect @beads.put(spot, color) is none
    @needle = spot
    @pointing = @heading
  }

  expect @here().row == @row
  @go_through(@zigzag_from_needle())
}

fn Beader.string(edit self, colors: [Char], toward: Int) {
  expect @pointing == toward
  for color in colors {
    spot = @zigzag_from_needle()
    expect @beads.put(spot, color) is none
    @go_through(spot)
  }
}

fn Beader.zigzag_from_needle(self) -> Spot {
  behind = @row - @growth
  expect [@row, behind].has(@here().row)
  Spot { row: @row + behind - @here().row, column: @here().column + @pointing }
}

fn Beader.go_through(edit self, spot: Spot) {
  expect @beads.has(spot)
  from = @here()
  owners = [from, spot].filter_map(end => @part_of.get(end))
  edit part = @parts[@parts.size - 1]
  if part.rows_begun == 1 { part.builds_on.extend(owners) }
  @links.add(if from.row < spot.row { (from, spot) } else { (spot, from) })
  @columns.extend([from.column, spot.column])
  @needle = spot
}

fn Beader.here(self) -> Spot { @needle else panic("there's no thread") }
