# Notes

## Open questions about the spec

- **How does the workroom type a chart?** The spec shows none. A chart is read as it looks: each
  line is half a bead lower than the one before, so its letters sit between those above them.
  In case they type a plain grid, that's read too, if the chart says which columns are high.
- **Does a bead count as "next to" the one straight above it?** Here it doesn't. The thread runs
  sideways through the beads, so only a bead in the next column, half a bead up or down, can hold it.
- **Is an unsupported bead still picked up?** Here it is, since every charted bead has to be. It
  starts a separate piece, which has its own instructions and is included in the counts.

## Rules that must always hold

1. I pick up every bead on my chart exactly once, and no bead that isn't on it.
2. After the starting rows, every bead goes next to one that's already in place, or I'm told that
   it's unsupported.
3. I'm never told that a bead is unsupported when it could have been joined to the panel.
4. The color counts are those of my chart, and the mirrored partner takes exactly as many of each.
5. If I follow the sheet, with each row running opposite to the one before, I get the panel that I
   drew, and then its mirror image.
6. A letter that's out of line is pointed out, and never moved or dropped.

## Other rules

- Row 1 and column 1 are the first that have a bead. The partner's columns count from its own left.
- The spacing is the widest that fits every letter, so a double-spaced chart reads the same. Other
  than that, a blank line is an empty row. Comments, names and the layout line take up no row.
- A tab inside the drawing, any other character that isn't a bead, and a second name for one letter
  are refused. A name runs to the end of its line, even past a `#`.
- The panel is the chart's largest piece, or the first of equals. Each other piece is reported by
  the one bead that starts it.
- The starting rows are the longest unbroken stretch of the top row, or of the `--start` row, with
  the row below. `--start` at the bottom row pairs it with the row above.
- The starting rows run whichever way leaves fewer rows ending on a new bead, or else left to right.
- An overhang that nothing above it holds is strung with the row below, as a widening. What rises
  above that, such as a second horn, is worked upward afterward.
- Where the outline splits, the point nearest the needle keeps the thread, and the others get new
  ones. Both sides of an opening are finished before the row that closes it.
- The partner has the panel's instructions, with left and right exchanged.
- Instructions are wrapped at 80 characters. The drawing isn't.
