// Types out generated charts, and reads each whole sheet back, as a beader would. What's expected
// comes from the shape that was typed, and never from the chart that was read or from its plan.
import random
import ./beader { Spot, follow }
import ./plan { plan_pair }
import ./reader { read_chart }
import ./shapes { Percent, SheetExtent }

type Shape = Map<Spot, Char>

const palette = "RrGAzZa"
const names: Map<Char, Text> = Map.of_pairs([('R', "ruby 8/0 #401"), ('z', "金"), ('Q', "unused")])

// The two beads in its top left corner settle its numbering and its spacing.
fn ragged_shape(seed: u64, rows: Int, columns: Int, percent_filled: Int) -> Shape {
  var rng = random.new(seed), shape = Shape()
  for row in 1..=rows {
    for column in 2 - row % 2..=columns by 2 {
      if max(row, column) <= 2 or rng.below(100) < percent_filled {
        shape[Spot { row, column }] = Char(palette[rng.below(palette.size)])
      }
    }
  }

  shape
}

fn width_of(shape: Shape) -> Int { shape.map((spot, _) => spot.column).max() else 0 }

fn height_of(shape: Shape) -> Int { shape.map((spot, _) => spot.row).max() else 0 }

fn flipped(shape: Shape) -> Shape {
  width = width_of(shape)
  Map.of_pairs(
    shape.map((spot, color) => (Spot { ..spot, column: width + 1 - spot.column }, color))
  )
}

// Packed, with a dot in every empty place, so that no loose bead is taken for a slip.
fn typed(shape: Shape) -> Text {
  var text = "packed: first column high\n"
  for color, name in names { text.add("{color} = {name}\n") }
  width = width_of(shape)
  for upper in 1..=height_of(shape) by 2 {
    for column in 1..=width {
      text.push_char(shape.get(Spot { row: upper + 1 - column % 2, column }) else '.')
    }

    text.add("\n")
  }

  text
}

fn check_sheet(shape: Shape) {
  sheet = write_sheet(plan_pair(read_chart(typed(shape))))
  (front, some(sides)) = sheet.cut_text("\nPANEL\n=====\n\n") else panic("no panel")
  (panel, some(partner)) =
    sides.cut_text("\nMIRRORED PARTNER\n================\n\n") else panic("no partner")

  paragraphs = front.split_text("\n\n").list()
  expect paragraphs[0].words().filter_map(word => word.replace(",", "").to_int())
    == [shape.size, width_of(shape), height_of(shape)]
  check_table(paragraphs[1], shape.values())
  check_side(panel, shape)
  check_side(partner, flipped(shape))
}

fn check_table(printed: Str, colors: [Char]) {
  var wanted: List<Text> = ["Color Panel Partner Both"]
  for color in Set.of(colors).keys().sorted() {
    label = if names.get(color) is some(name) { "{color} {name}" } else { "{color}" }
    wanted.push("{label} {figures(colors.count(other => other == color))}")
  }

  wanted.push("Total {figures(colors.size)}")
  expect printed.lines().map(line => line.words().list().join(" ")) == wanted
}

fn figures(count: Int) -> Text {
  [count, count, 2 * count].map(n => n.with_commas()).join(" ")
}

fn check_side(printed: Str, shape: Shape) {
  at = printed.find_bytes("\nPart 1:") else panic("no instructions")
  (picture, listing) = printed[..at].cut_text("\nUNSUPPORTED:")
  expect read_drawing(picture) == shape

  corner = shape.key_at(0)
  made = follow(printed[at..], (corner.row + corner.column) % 2)
  expect made.beads == shape

  // The list has the bead that starts each piece, but for the panel, which is the largest.
  listed = if listing is some(text) { text.lines()[1..].map(read_listed) } else { [] }
  expect listed == made.strands[1..].map(spot => (spot, shape[spot]))
  expect listed.is_empty() == (listing is none)
  var left = copy shape
  sizes = made.strands.map(spot => remove_piece(edit left, spot))
  expect left.is_empty() and sizes.all(size => 0 < size <= sizes[0])
}

// Finds each letter's row from the start of its line, and its column from the ruler above it.
fn read_drawing(picture: Str) -> Shape {
  lines = picture.lines()
  top = lines.find_where(line => line.bytes.any(byte => byte.is_letter())) else panic("no beads")
  var shape = Shape()
  for index, line in lines[top..] {
    row = index + 1
    expect line.words().filter(word => not word[0].is_letter()) == ["{row}"]
    for x, byte in line.bytes {
      if not byte.is_letter() { continue }
      column = lines[..top].map(digits => digits[x]).trim().to_int() else panic("no column")
      expect shape.put(Spot { row, column }, Char(byte)) is none
    }
  }

  expect lines.size - top == height_of(shape)
  shape
}

fn read_listed(line: Str) -> (Spot, Char) {
  [color, "at", "row", row, "column", column] = line.words().list() else panic("not a bead")
  spot = Spot {
    row: row.trim_suffix(",").to_int() else panic("no row"),
    column: column.to_int() else panic("no column"),
  }

  (spot, Char(color[0]))
}

// Removes a bead and all that hang together with it, and returns how many that was.
fn remove_piece(edit shape: Shape, first: Spot) -> Int {
  before = shape.size
  var reached: List<Spot> = [first]
  while reached.pop() is some(spot) {
    if shape.swap_remove(spot) is none { continue }
    for (down, across) in [(-1, -1), (-1, 1), (1, -1), (1, 1)] {
      reached.push(Spot { row: spot.row + down, column: spot.column + across })
    }
  }

  before - shape.size
}

test "the whole sheet reads back as the chart that was typed" (
  seed: u64,
  rows: SheetExtent,
  columns: SheetExtent,
  filled: Percent,
) {
  check_sheet(ragged_shape(seed, rows, columns, filled))
}

test "the sheet reads back where a row's or a column's number gains a digit" {
  extent = each(9, 10, 99, 100, 1000)
  (rows, columns) = each((extent, 3), (3, extent))
  check_sheet(ragged_shape(1, rows, columns, each(60, 100)))
}

test "the sheet reads back for one bead, and for thousands of each color" {
  extent = each(1, 130)
  check_sheet(ragged_shape(1, extent, extent, 95))
}
