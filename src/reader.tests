// Lists each bead as its color, row and column.
pub fn beads_of(text: Str) -> Text {
  beads = read_chart(text).beads
  beads.map(bead => "{bead.color}{bead.place.row},{bead.place.column}").join(" ")
}

pub fn error_of(text: [u8]) -> Text {
  _ = read_chart(text) catch e { return e.message() }
  "no error"
}

test "the lattice is the same at any spacing and margin" {
  text = each(
    "R G\n B\nR g",
    "R   G\n  B\nR   g\n",
    "\n\n     R     G\n\n        B\n\n     R     g\n\n",
    "R.G\n.B.\nR.g",
    "\u{feff}R G \t\r\n B\r\nR g\r\n",
    "# A collar\nR G  # the top edge\n  # a note\nB = blue\n B\nR g",
  )
  expect beads_of(text) == "R1,1 G1,3 B2,2 R3,1 g3,3"
}

test "a drawing may be tiny, or have gaps" {
  expect beads_of("  R") == "R1,1"
  expect beads_of("R G B") == "R1,1 G1,3 B1,5"
  expect beads_of("R\n\nG") == "R1,1 G3,1"
  expect beads_of(" R\nG\n\n\n B") == "R1,2 G2,1 B5,2"
}

test "a packed drawing has every column on each line" {
  drawing = each("ABC\nD.E", "  A B C\n  D . E", "ABC\n\nD E")
  expect beads_of("packed: first column high\n{drawing}") == "A1,1 B2,2 C1,3 D3,1 E3,3"
  expect beads_of("{drawing}\npacked: first column low") == "A2,1 B1,2 C2,3 D4,1 E4,3"
}

test "a packed drawing's first column may be all dots" {
  expect beads_of("packed: first column high\n.AB\n.C.") == "A2,1 B1,2 C4,1"
}

test "a margin of spaces isn't among a packed drawing's columns" {
  expect beads_of("packed: first column high\n AB\n C") == "A1,1 B2,2 C3,1"
}

test "a title with no # can become beads" {
  expect beads_of("packed: first column high\nCuff\nRGRG").starts_with("C1,1 u2,2 f1,3 f2,4 R3,1 ")
}

test "a packed drawing isn't guessed at" {
  expect error_of(each("ABC\nDEF", "A B C\nD E F")).contains("add 'packed: first column high'")
  expect error_of("packed: yes\nA").starts_with("line 1: a chart may have one layout line")
  expect error_of("packed: first column low\n".repeat(2)).starts_with("line 2: a chart may have")
  expect error_of("packed: first column low\n..") == "the chart has no beads"
}

test "colors can have names" {
  expect read_chart("R = ruby, 8/0 #401\n b=jet\u{1b}\n R").names
    == Map.of_pairs([('R', "ruby, 8/0 #401"), ('b', "jet\u{fffd}")])
}

test "a name begins at the left margin or at the drawing's left edge, above it or below" {
  drawing = each("    G R\n   R G", "   .G.R\n    .R", "packed: first column low\n   .G\n   .R")
  spaces = each(0..7)
  name = "{" ".repeat(spaces)}R = ruby"
  (text, line) = each(("{name}\n{drawing}", 1), ("{drawing}\n\n{name}", drawing.count("\n") + 3))
  if spaces is 0 | 3 {
    expect read_chart(text).names == Map.of_pairs([('R', "ruby")])
  } else {
    expect error_of(text).starts_with("line {line}: R could be a bead or a color's name. ")
  }
}

test "a note with = is the line that's blamed, even if its bead's color has a name" {
  expect error_of(each("B = blue\nR R\n B = tip", "R R\n\n B = tip\nB = blue"))
    .starts_with("line 3: B could be a bead or a color's name. ")
}

test "a mistake that moves the drawing's left edge is blamed, and not a name at that edge" {
  (widest, message) = each(
    ("   G   R   G", "line 4, character 4: G is out of line, with 2 others. "),
    ("     G  R   G", "line 4, character 6: G is out of line. "),
    ("  * G   R   G", "line 4, character 3: '*' isn't a bead. "),
    ("\tG   R   G", "line 4: line the beads up with spaces"),
  )
  drawing = "        G\n      G   G\n{widest}\n      G   G\n        G"
  expect error_of("    G = gold\n{drawing}\n    R = ruby").starts_with(message)
}

test "a note with = inside the drawing is blamed, and not the lines around it" {
  expect error_of("R G R\n G R\n  B = waist\n G R\nR G R")
    .starts_with("line 3: B could be a bead or a color's name. ")
}

test "a name may follow a tab, since no bead can" {
  expect read_chart("\tR = ruby\nR").names == Map.of_pairs([('R', "ruby")])
}

test "mistakes are reported with their lines" {
  expect error_of([0xff]) == "the chart isn't UTF-8 text"
  expect error_of(each("", "# R\n. .\nR = ruby")) == "the chart has no beads"
  expect error_of("R\n\tR").starts_with("line 2: line the beads up with spaces")
  expect error_of("R R\n é").starts_with("line 2, character 2: 'é' isn't a bead")
  expect error_of(each("RR = ruby", "R =", "1 = one")).starts_with("line 1: to name a color")
  expect error_of("R = ruby\nR = rose\nR") == "line 2: R already has a name"
  expect error_of("R R R\n R R\nR R R\nG G")
    .starts_with("line 4, character 1: G is out of line, with 1 other. ")
}

test "only A to Z and a to z are beads" {
  var accepted = ""
  for code in 0..256 {
    chart = read_chart("{Char(u8(code))}") catch _ { continue }
    accepted.push_char(chart.beads[0].color)
  }

  expect accepted == "ABCDEFGHIJKLMNOPQRSTUVWXYZabcdefghijklmnopqrstuvwxyz"
}

// The drawing of one piece, and the layout line that goes below it, if it needs one.
data Typed { lines: List<Text>, layout: Text }

// A diamond with an eye, in each layout and spacing, with or without dots and a margin.
fn any_diamond() -> Typed {
  (picture, layout) = each(
    ("...R.../..G.G../.R.b.R./G.R.R.G/.R...R./..G.G../...R...", ""),
    ("..R../.GRG./RbRGR/RG.GR/RGRGR/.RG../..R..", "packed: first column high"),
  )
  (margin, gap, empty) = (each("", "  "), each("", " "), each(" ", "."))
  lines = picture.split('/').map(line => {
    margin + line.char_list().map(mark => "{mark}").join(gap).replace(".", empty).trim_end()
  })

  Typed { lines, layout }
}

fn Typed.with_line(self, index: Int, line: Str) -> Text {
  var lines = copy @lines
  lines[index] = line
  "{lines.join("\n")}\n{@layout}"
}

test "any symbol that's typed in place of a bead is refused where it stands" {
  typed = any_diamond()
  note = each("", "  # a note")
  for index, line in typed.lines {
    for x, mark in line.char_list() {
      if not is_color(mark) { continue }

      for symbol in `!"#$%&'()*+,-/0123456789;<>?@[\]^_{|}~`.chars {
        // This makes the whole line a comment.
        if symbol == '#' and line[..x].is_blank() { continue }

        expect error_of(typed.with_line(index, "{line[..x]}{symbol}{line[x + 1..]}{note}"))
          .starts_with("line {index + 1}, character {x + 1}: '{symbol}' isn't a bead. ")
      }
    }
  }
}

test "a note after any line's beads changes nothing" {
  typed = any_diamond()
  gap = each(" ", "   ", "\t")
  note = each("widest row", "a tip", "TOP", "3", "?", "R = ruby", "note: use #401", "金")
  for index, line in typed.lines {
    expect read_chart(typed.with_line(index, "{line}{gap}# {note}"))
      == read_chart(typed.with_line(index, line))
  }
}

test "whatever is typed after a line's beads, the chart keeps them all or is refused there" {
  typed = any_diamond()
  after = "{each("", " ", "   ")}{each("=", ":", "#", "-", "//")}{each("", " ")}{each("tip", "R")}"
  beads = read_chart(typed.with_line(0, typed.lines[0])).beads
  for index, line in typed.lines {
    chart = read_chart(typed.with_line(index, line + after)) catch e {
      expect e.message().starts_with("line {index + 1}")
      continue
    }

    expect chart.beads == beads
  }
}

test "a note after beads needs a word, and in a packed chart a space on each side of its #" {
  expect beads_of(each("R G #top", "R G# top", "R G#top", "R G  ## top ##")) == "R1,1 G1,3"
  expect error_of(each("R G #", "R G # x", "R G # # R", "R G # . R  # top"))
    .starts_with("line 1, character 5: '#' isn't a bead. ")
  expect error_of("packed: first column low\n{each("RR #RG", "RRR# RG", "RR ## RG")}")
    .starts_with("line 2, character 4: '#' isn't a bead. ")
}

test "a line that says packed makes the rule for notes stricter, even if it's mistyped" {
  expect error_of("RG #top\n{each("packed: yes", " packed: first column = high")}")
    .starts_with("line 1, character 4: '#' isn't a bead. ")
  expect error_of("RG #top\nlayout: packed").starts_with("line 2: a chart may have one layout line")
}

test "a line that begins with # is a comment, even if it looks like beads" {
  expect beads_of("R G\n{each("# R R", "  #RR", "#")}\n B") == "R1,1 G1,3 B2,2"
}

table Piece | text: Str {
  red       | "R"
  green     | "G"
  space     | " "
  spaces    | "   "
  dot       | "."
  newline   | "\n"
}

test "a drawing that's accepted keeps every letter, each in its own place" (
  pieces: List<Piece>,
  packing: FirstColumn?,
) {
  drawing = pieces.map(piece => piece.text).join("")
  layout = if packing is some(first) { "packed: first column {first.name}\n" } else { "" }
  beads = read_chart(layout + drawing).beads catch :no_beads | :out_of_line(_) { return }
  expect beads.map(bead => bead.color) == drawing.char_list().filter(c => c is 'R' | 'G')
  expect Set.of(beads.map(bead => bead.place)).size == beads.size
  expect Set.of(beads.map(bead => (bead.place.row + bead.place.column) % 2)).size == 1
}
