# Notes

## Open questions about the spec

- **How does the workroom type a chart?** The spec shows none. A chart is read as it looks: each
  line is half a bead lower than the one before, so its letters sit between those above them.
- **Does a bead count as "next to" the one straight above it?** Here it doesn't. The thread runs
  sideways through the beads, so only a bead in the next column, half a bead up or down, can hold it.
- **Is an unsupported bead still picked up?** Here it is, since every charted bead has to be. It
  starts a separate piece, which has its own instructions and is included in the counts.

## Rules that must always hold

1. I pick up every bead on my chart exactly once, and no bead that isn't on it.
2. After the starting rows, every bead goes next to one that's already in place, or I'm told that
   it's unsupported.
3. I'm never told that a bead is unsupported when it could have been joined to the panel.
4. The color counts are those of my chart, and the mirrored partner takes exactly as many of each.
5. If I follow the sheet, with each row running opposite to the one before, I get the panel that I
   drew, and then its mirror image.
6. A letter that's out of line is pointed out, and never moved or dropped.
