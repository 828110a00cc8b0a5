// Reads the text of a chart: its drawing, its layout, its color names and its comments.
import printf
import ./chart { Bead, Chart, Color, is_color, is_lattice, is_same_shape }
import ./lattice { FirstColumn, Layout, Mark, Spacing, are_on_page, dot, is_drawing_of }
import ./pieces { is_one_piece }
import ./slips { OutOfLine, place_unless_slipped }

pub type ChartError =
  | not_utf8
  | no_beads
  | tab(line: Int)
  | not_a_letter(line: Int, position: Int, found: Char)
  | bad_name(line: Int)
  | bead_or_name(line: Int, color: Color)
  | named_twice(line: Int, color: Color)
  | bad_layout(line: Int)
  | out_of_line(OutOfLine)

pub fn ChartError.message(self) -> Text {
  match self {
    :not_utf8 => "the chart isn't UTF-8 text"
    :no_beads => "the chart has no beads"
    :tab(line) => "line {line}: line the beads up with spaces, since a tab has no fixed width"
    :not_a_letter(line, position, found) => "line {line}, character {position}: '{printf.replace_control_chars("{found}")}' isn't a bead. "
      + "Use A to Z or a to z, and a space or a dot where there's no bead"
    :bad_name(line) => "line {line}: to name a color, write one letter and its name, as in R = ruby"
    :bead_or_name(line, color) => "line {line}: {color} could be a bead or a color's name. "
      + "Begin a note with #, as in R # tip, or begin a name at the left margin, as in R = ruby"
    :named_twice(line, color) => "line {line}: {color} already has a name"
    :bad_layout(line) => "line {line}: a chart may have one layout line, which is "
      + "'packed: first column high' or 'packed: first column low'"
    :out_of_line(OutOfLine { first, count, breaks }) => {
      mark = if first.symbol == dot { "a dot" } else { "{first.symbol}" }
      others = if count > 1 { ", with {(count - 1).with_noun("other")}" } else { "" }
      advice = match breaks {
        :straight_columns => "Keep the columns straight, with the same spacing on every line"
        :staggered_lines => "Each line's letters go halfway between those of the line above. "
          + "If each line has every column, add 'packed: first column high' (or low)"
        :even_lines => "Leave the same number of blank lines between every two lines of beads"
      }

      "line {first.line}, character {first.x + 1}: {mark} is out of line{others}. {advice}"
    }
  }
}

pub fn read_chart(bytes: [u8]) -> Chart {
  // Each bead has a place of its own on one lattice.
  claim if succeeds { result.beads.size > 0 and is_lattice(result.beads) }
  claim if succeeds { result.is_valid() }

  // No letter is dropped, added, recolored or moved.
  claim if succeeds and read_page(bytes) returns page {
    any spacing: Spacing {
      is_drawing_of(page.marks, page.layout, spacing, result.beads)
    }
  }

  // A drawing of one piece, at any spacing, is never refused for a slip, and is read as that piece.
  claim if read_page(bytes) returns page and page.misplaced is none {
    every spacing: Spacing {
      every meant: List<Bead> {
        if meant.size > 0
            and is_one_piece(meant)
            and is_drawing_of(page.marks, page.layout, spacing, meant) {
          succeeds and is_same_shape(result.beads, meant)
        }
      }
    }
  }

  page = read_page(bytes)

  // A slip can move the drawing's left edge away from a name, so it's pointed out first. But a
  // bead's line that's missing from inside the drawing would itself look like a slip.
  if page.misplaced is some(name) and page.is_inside_drawing(name.line) { fail name.error() }
  beads = place_unless_slipped(take page.marks, page.layout) catch e {
    fail ChartError.out_of_line(e)
  }

  if page.misplaced is some(name) { fail name.error() }
  if beads.is_empty() { fail ChartError.no_beads }
  Chart { beads, names: page.names }
}

// A chart as it's typed, before its lattice is known.
data Page {
  marks: List<Mark>,
  layout: Layout,
  names: Map<Color, Text>,
  misplaced: MisplacedName?,  // The first, if there are several.
}

fn Page.is_inside_drawing(self, line: Int) -> Bool {
  @marks.any(mark => mark.line < line) and @marks.any(mark => mark.line > line)
}

// A name that stands where it could be a lone bead with a note.
data MisplacedName { line: Int, color: Color }

fn MisplacedName.error(self) -> ChartError { :bead_or_name(@line, @color) }

// Only the drawing's own lines take up a row, and that includes blank ones.
spec fn is_drawing_line(line: [u8]) -> Bool {
  (content, comment) = line.cut('#')
  is_only_comment = comment is not none and every n in utf8_chars(content) { is_blank_char(n) }
  not (is_only_comment or content.has('=') or content.has(':'))
}

spec fn drawn_characters(line: [u8]) -> [Int] {
  opaque
  if is_drawing_line(line) { utf8_chars(line.cut('#').0.trim_end()) } else { [] }
}

// Whether the drawing has this mark, just where the mark says.
spec fn is_typed(mark: Mark, lines: [Str]) -> Bool {
  1 <= mark.line <= lines.size
    and drawn_characters(lines[mark.line - 1]).get(mark.x) == Int(mark.symbol)
    and mark.y == lines[..mark.line - 1].count(line => is_drawing_line(line))
}

spec fn has_marks_of(marks: [Mark], characters: [Int], line: Int) -> Bool {
  every x, character in characters {
    character == ' ' or any mark in marks { mark.line == line and mark.x == x }
  }
}

fn read_page(bytes: [u8]) -> Page {
  // The marks are all of the drawing's characters but its spaces, and no others.
  claim if succeeds and bytes.utf8() is some(text) {
    lines = text.lines()
    (every mark in result.marks { is_typed(mark, lines) }) and every index, line in lines {
      has_marks_of(result.marks, drawn_characters(line), index + 1)
    }
  }

  claim if succeeds { are_on_page(result.marks) }
  claim if succeeds {
    every mark in result.marks { is_color(mark.symbol) or mark.symbol == dot }
  }

  text = bytes.utf8() else fail ChartError.not_utf8
  lines = text.lines()
  survey = survey_lines(lines)
  var marks = List<Mark>(), names = Map<Color, Text>(), y = 0
  var layout = Layout.staggered, misplaced: MisplacedName? = none
  for index, whole_line in lines {
    invariant y == lines[..index].count(line => is_drawing_line(line))
    invariant are_on_page(marks)
    invariant every mark in marks { mark.y < y and (is_color(mark.symbol) or mark.symbol == dot) }
    invariant every i in 0..index { has_marks_of(marks, drawn_characters(lines[i]), i + 1) }

    line = index + 1
    match survey.kinds[index] {
      :comment => {}
      :name => {
        (color, name) = read_name(whole_line) else fail ChartError.bad_name(line)
        if survey.may_be_name(whole_line) {
          if names.put(color, name) is not none { fail ChartError.named_twice(line, color) }
        } else if misplaced is none {
          misplaced = MisplacedName { line, color }
        }
      }
      :layout => {
        if layout is not :staggered { fail ChartError.bad_layout(line) }
        layout = read_layout(whole_line) else fail ChartError.bad_layout(line)
      }
      :blank | :marks => {
        if not whole_line.is_empty() {
          marks.append(read_marks(whole_line, y, line, survey.is_packed))
        }

        y += 1
      }
    }
  }

  Page { marks, layout, names, misplaced }
}

type LineKind = comment | name | layout | blank | marks

fn kind_of(line: Str) -> LineKind {
  claim (result is :blank | :marks) == is_drawing_line(line)

  (content, note) = line.cut('#')
  if content.is_blank() {
    return if note is none { :blank } else { :comment }
  }

  if content.has('=') { :name } else if content.has(':') { :layout } else { :marks }
}

// What has to be known of all the lines before any is read, since the layout line, the names and
// the drawing may come in any order.
data Survey {
  kinds: List<LineKind>,
  is_packed: Bool,       // Whether a line says so, even one that's then refused.
  drawing_indent: Int?,  // How far the leftmost mark is from the margin, if there is one.
}

fn survey_lines(lines: [Str]) -> Survey {
  claim result.kinds.size == lines.size
  claim every index, line in lines {
    (result.kinds[index] is :blank | :marks) == is_drawing_line(line)
  }

  kinds = lines.map(kind_of)
  var is_packed = false, drawing_indent: Int? = none
  for index, line in lines {
    match kinds[index] {
      :comment | :blank => {}
      :name | :layout => if line.trim_start().starts_with("packed:") { is_packed = true }
      :marks => drawing_indent = min(indent(line), drawing_indent else indent(line))
    }
  }

  Survey { kinds, is_packed, drawing_indent }
}

// Whether a line begins where a name may. Anywhere else, it could be a lone bead with a note.
fn Survey.may_be_name(self, line: Str) -> Bool {
  @drawing_indent is none or indent(line) == 0 or indent(line) == @drawing_indent
}

fn indent(line: Str) -> Int { line.bytes.skip(0, " ") }

// Reads a line such as "R = ruby red". A name runs to the end of its line, since catalog numbers
// are written with a #.
fn read_name(line: Str) -> (Color, Text)? {
  (key, value) = line.cut('=')
  name = (try value).trim()
  [color] = key.trim().char_list() else return none
  if not is_color(color) or name.is_empty() { return none }
  (color, printf.replace_control_chars(name))
}

fn read_layout(line: Str) -> Layout? {
  ["packed:", "first", "column", height] = line.cut('#').0.words().list() else return none
  Layout.packed(try FirstColumn.from_name(height))
}

spec fn is_on_line(mark: Mark, characters: [Int], y: Int, line: Int) -> Bool {
  characters.get(mark.x) == Int(mark.symbol)
    and mark.y == y
    and mark.line == line
    and (is_color(mark.symbol) or mark.symbol == dot)
}

fn read_marks(whole_line: Str, y: Int, line: Int, is_packed: Bool) -> List<Mark> {
  proved require is_drawing_line(whole_line)
  claim if succeeds { has_marks_of(result, drawn_characters(whole_line), line) }
  claim if succeeds { result.all_distinct(mark => mark.x) }
  claim if succeeds {
    every mark in result { is_on_line(mark, drawn_characters(whole_line), y, line) }
  }

  (content, note) = whole_line.cut('#')
  var marks = List<Mark>()
  characters = content.trim_end().char_list()
  for x, character in characters {
    invariant every mark in marks {
      mark.x < x and is_on_line(mark, drawn_characters(whole_line), y, line)
    }

    match character {
      ' ' => {}
      '\t' => fail ChartError.tab(line)
      _ if is_color(character) or character == dot =>
        marks.push(Mark { symbol: character, x, y, line })
      else => fail ChartError.not_a_letter(line, x + 1, character)
    }
  }

  if note is some(rest) and not is_note(content, rest, is_packed) {
    fail ChartError.not_a_letter(line, content.char_count() + 1, '#')
  }

  marks
}

// Whether a # after some beads begins a note, and wasn't typed as one more bead. A packed chart's
// beads can stand together like the letters of a word, so there it also needs a space on each side.
fn is_note(beads: Str, rest: Str, is_packed: Bool) -> Bool {
  is_set_apart = beads.trim_end() != beads and rest.trim_start() != rest
  has_word(rest.trim_chars("#").cut('#').0) and (is_set_apart or not is_packed)
}

// Whether the text has two letters together, or anything that a drawing can't have.
fn has_word(text: Str) -> Bool {
  text.replace(".", " ").words().any(word => word.size > 1 or not word[0].is_letter())
}
