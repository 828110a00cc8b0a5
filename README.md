# beadorder

Reads a staggered (peyote) bead chart, and prints a sheet to work from: the color counts, the order
in which to pick up the beads, with every turn, widening, narrowing and separate point, and the same
again for the mirrored partner on the costume's other side.

    stet release -o out/beadorder
    out/beadorder examples/crest.txt
    out/beadorder examples/crest.txt --start 9

With no file, it reads standard input. A panel starts from its top rows. `--start ROW` starts from
that row instead, and works down and then up. A wide row with no gaps saves most of the widening.

It exits with 0, or with 1 if the sheet reports unsupported beads. A chart or an option that's wrong
gives 2 and no sheet, and a sheet that couldn't be written gives 3.

## Drawing a chart

Each letter is a bead, and `r` is a different color from `R`. Each line is half a bead lower than
the one before, so its letters go halfway between those above. Any regular spacing will do, and a
space or a dot means no bead. Comments and color names are optional.

    # A small diamond
    G = gold
    R = ruby
        G
      G   G
    G   R   G
      G   G
        G

Its instructions are below. The sheet explains the terms, and draws the chart with these numbers.

    Part 1: the start, rows 1 to 5, worked downward
      Rows 1+2  -->  String from column 2: 3G
      Row 3     <--  Turn.
                     Widen right by 1 column and come back, from column 5: G
                     Stitch from column 3: R
                     Widen left by 1 column, from column 1: G
      Row 4     -->  Odd turn.
                     Stitch from column 2: 2G
      Row 5     <--  Narrow the right edge by 1 column.
                     Narrow the left edge by 1 column.
                     Weave through, coming out left of row 4, column 4.
                     Stitch from column 3: G
                     Fasten off.

A chart can also be packed, with a bead of every column on each line. Say whether its first column
stands half a bead `high` or `low` of the second. This is the same diamond:

    packed: first column high
    .GGG.
    GGRGG
    ..G..

## Letters that are out of line

A chart with a slipped letter is refused. The message gives the first such letter's line and
character, and how many others there are. A staggered chart that no spacing fits is always refused.

Otherwise, a drawing can't always show whether a letter has slipped or its bead is meant to be
loose, so one rule decides. The usual spacing is the commonest one between neighboring letters.
Letters that are off it have slipped if the chart as typed is in pieces, and they don't outnumber
the beads that join another at the usual spacing. But if two or more are squeezed in between letters
that are already neighbors, as in a solid band above a fringe, a narrower spacing is taken as meant.

The rule has limits:
- It misses a slip that lands where a bead could be, that leaves the chart in one piece, or that
  moves about half of a small chart. It looks only for letters that have slipped sideways, and not
  for a slipped dot or a missing blank line.
- It can refuse a chart that's mostly loose beads, if most of them happen to keep a wider spacing.
  To have that read as it is, draw it packed, with a dot in every empty place.

## How sure it is

**Proved,** for the order that's planned from a chart once it has been read:
- Every bead after the first goes next to one that's already in place, or is listed as unsupported.
  No bead is listed that has such a neighbor.
- The partner's chart is the panel's mirror image, and colors are counted correctly.
- Both sides pick up exactly the chart's number of each color. This rests on the check below.

**Checked on every run,** by a check that's proved right: each side picks up every charted bead
exactly once, and no other. If a plan failed it, the program would stop and print no sheet.

**Only tested:** reading the chart, recovering its lattice and finding slipped letters; that a chart
in one piece is never refused for a slip; that planning never fails that check; that a bead is
unsupported only if nothing could join it to the panel; and the rows, turns, edge changes and
wording of the sheet. A simulated needle follows the printed instructions for every small shape and
many ragged ones, and has to make the chart, with the thread joining every two beads that touch.
Nobody has yet tried a sheet with real beads.
