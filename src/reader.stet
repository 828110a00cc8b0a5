// Reads the text of a chart: its drawing, its layout, its color names and its comments.
import printf
import ./chart { Chart, Color }
import ./lattice { FirstColumn, Letter, OutOfLine, dot }

pub type ChartError =
  | not_utf8
  | no_beads
  | tab(line: Int)
  | not_a_letter(line: Int, position: Int, found: Char)
  | bad_name(line: Int)
  | named_twice(line: Int, color: Color)
  | bad_layout(line: Int)
  | out_of_line(OutOfLine)

pub fn ChartError.message(self) -> Text {
  match self {
    :not_utf8 => "the chart isn't UTF-8 text"
    :no_beads => "the chart has no beads"
    :tab(line) => "line {line}: line the beads up with spaces, since a tab has no fixed width"
    :not_a_letter(line, position, found) => "line {line}, character {position}: '{printf.replace_control_chars("{found}")}' isn't a bead. "
      + "Use A to Z or a to z, and a space or a dot where there's no bead"
    :bad_name(line) => "line {line}: to name a color, write one letter and its name, as in R = ruby"
    :named_twice(line, color) => "line {line}: {color} already has a name"
    :bad_layout(line) => "line {line}: a chart may have one layout line, which is "
      + "'packed: first column high' or 'packed: first column low'"
    :out_of_line(OutOfLine { first, count, is_packed }) => {
      others = if count > 1 { ", with {(count - 1).with_noun("other")}" } else { "" }
      advice = if is_packed {
        "Keep the columns straight, with the same spacing on every line"
      } else {
        "Each line's letters go halfway between those of the line above. "
          + "If each line has every column, add 'packed: first column high' (or low)"
      }

      "line {first.line}, character {first.x + 1}: {first.color} is out of line{others}. {advice}"
    }
  }
}

pub fn read_chart(bytes: [u8]) -> Chart {
  text = bytes.utf8() else fail ChartError.not_utf8
  var letters = List<Letter>(), names = Map<Color, Text>(), y = 0
  var packing: FirstColumn? = none
  for index, whole_line in text.lines() {
    line = index + 1
    (content, comment) = whole_line.cut('#')

    // Only the drawing's own lines take up a row, and that includes blank ones.
    if comment is not none and content.is_blank() { continue }
    if content.has('=') {
      // A name runs to the end of its line, since catalog numbers are written with a #.
      (color, name) = read_name(whole_line) else fail ChartError.bad_name(line)
      if names.has(color) { fail ChartError.named_twice(line, color) }
      names[color] = name
    } else if content.has(':') {
      if packing is not none { fail ChartError.bad_layout(line) }
      packing = read_packing(content) else fail ChartError.bad_layout(line)
    } else {
      letters.append(read_letters(content.trim_end(), y, line))
      y += 1
    }
  }

  beads = match packing {
    some(first_column) => lattice.packed(letters, first_column)
    none => lattice.staggered(letters)
  } catch e {
    fail ChartError.out_of_line(e)
  }

  if beads.is_empty() { fail ChartError.no_beads }
  Chart { beads, names }
}

fn is_color(character: Char) -> Bool { character is 'A'..='Z' | 'a'..='z' }

// Reads a line such as "R = ruby red".
fn read_name(content: Str) -> (Color, Text)? {
  (key, value) = content.cut('=')
  name = (try value).trim()
  [color] = key.trim().char_list() else return none
  if not is_color(color) or name.is_empty() { return none }
  (color, printf.replace_control_chars(name))
}

fn read_packing(content: Str) -> FirstColumn? {
  ["packed:", "first", "column", height] = content.words().list() else return none
  FirstColumn.from_name(height)
}

fn read_letters(content: Str, y: Int, line: Int) -> List<Letter> {
  var letters = List<Letter>()
  for x, character in content.char_list() {
    match character {
      ' ' => {}
      '\t' => fail ChartError.tab(line)
      _ if is_color(character) or character == dot =>
        letters.push(Letter { color: character, x, y, line })
      else => fail ChartError.not_a_letter(line, x + 1, character)
    }
  }

  letters
}
