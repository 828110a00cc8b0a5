# Notes

## Rules that must always hold

1. Wherever I start, I pick up every bead on my chart exactly once, and no bead that isn't on it.
2. After the starting rows, every bead goes next to one that's already in place, or I'm told that
   it's unsupported. I'm never told so of a bead that could have been joined to the panel, and as
   many pieces are unsupported wherever I start.
3. The color counts are those of my chart, and the mirrored partner takes exactly as many of each.
4. If I follow the sheet, with each row running opposite to the one before, I get the panel that I
   drew, and then its mirror image.
5. A letter that's out of line, or such a dot in a packed chart, is pointed out, and never moved or
   dropped. It doesn't change how the rest of my chart is read. But a chart whose beads all join
   into one piece is never refused for a slip, so long as a packed chart's dots keep its spacing.
6. A bead that I've drawn is never quietly taken for a comment or a name, outside the limits that
   README.md gives.
7. Each line of `--compare` has the figures that I'd count on the sheet for that start, and no start
   that I could name is better than the one that `--start best` chooses.
8. With `--thread N`, no thread picks up more than N beads, unless it works just one row, and I'm
   only given an extra thread where the one in use can't take the next row.

## Other rules

### Reading a chart

- Row 1 and column 1 are the first that have a bead. The partner's columns count from its own left.
- Unless something has slipped, the spacing is the widest that every letter keeps, and in a packed
  chart every dot, so a double-spaced chart reads the same. Other than that, a blank line is an
  empty row. A staggered chart that isn't staggered at that spacing, such as a single line, is read
  with a column for each character and a row for each line, and none of its beads touch.
- Comments, names and the layout line take up no row, so a comment can't stand in for a
  double-spaced chart's blank line.
- A tab inside the drawing, a second layout line and a second name for one letter are refused.
- A name runs to the end of its line, even past a `#`. Only spaces count toward where it begins, so
  one that follows a tab is at the margin.

### Slips

- More of the beads hang together at a taller spacing if more pairs of them share a piece there,
  leaving out the letters that are off it. They also do if putting right each blank line too many or
  too few would leave under a quarter as many pieces, where a letter that's still off counts as one.
  That's only tried if under a third of the places between lines need it.
- In a staggered chart that no spacing fits, letters only count as squeezed in down a column if they
  touch another bead as they're typed. So a line that's pushed along by a column doesn't.
- In a packed chart, the letters decide which side of a slip is in line, and dots only break a tie.
  Where letters that are off the usual spacing are taken as meant, the dots are too.

### The instructions

- A bead is held only by one in the next column, half a bead up or down, and not by the one straight
  above it.
- If several pieces are the largest, the panel is the first of them to be typed. Each other piece is
  reported by the first bead that's strung for it, wherever it starts, and that bead is still
  counted.
- The starting rows run whichever way leaves fewer rows ending on a bead of their own, which makes
  for an awkward turn, or else left to right.
- An overhang that nothing above it holds is strung with the row below, as a widening. What rises
  above that, such as a second horn, is worked upward afterward. The first row that grows back from
  finished work, as for that horn or above `--start`, says where its thread comes out, but not how
  it narrows.
- Where the outline splits, the point nearest the needle keeps the thread, and the others get new
  ones. Both sides of an opening are finished before the row that closes it.
- The partner has the panel's instructions, with left and right exchanged.
- Instructions are wrapped at 80 characters. The drawing isn't.

### Options and refusals

- Of two equally long stretches in the top row, or in a plain `--start ROW`, the left one is the
  start. A plain ROW at the bottom of the panel is paired with the row above.
- A plain ROW is a value for the panel, so it replaces an earlier ROW,COLUMN there, and `best`
  leaves the panel alone.
- A number in `--start` or `--thread` may have a plus sign or leading zeros, but no spaces or commas
  of its own. In `--start`, it may have a minus sign, and one that doesn't fit in 64 bits is refused
  as out of range. The N of `--thread` has no upper limit.
- If `--thread` is given several times, the last counts, but every one is checked.
- `--compare` gives the sheet's message about unsupported pieces. A piece's number in its table is a
  label, like a part's, and has no comma.
- `--compare` with any `--start` is refused first. Then come a `--start` that can't be read, a wrong
  `--thread`, the chart's own faults, and the first `--start` that names no row or bead. A name that
  could be a bead comes after the chart's other faults, since they can move the drawing's left edge.
  But one inside the drawing comes before a slip.
