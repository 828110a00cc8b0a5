# beadorder

beadorder tells a beader the order in which to pick up the beads of a shaped panel. It's for
staggered (peyote) charts, whose columns stand like bricks on end. Each working row adds only every
other bead and runs opposite to the row before, so such a chart can't simply be read across.

You type the chart as letters in a text file, and beadorder prints a sheet to work from. The sheet
has the color counts and the instructions, with every turn, widening, narrowing and separate point.
It then does the same for the mirrored partner, which goes on the costume's other side.

Much of the program is proved correct, and the rest is tested. [How sure it is](#how-sure-it-is)
says which is which.

## An example

This chart is in examples/diamond.txt. Each letter is a bead, and each line is half a bead lower
than the one before.

    # A small diamond
    G = gold
    R = ruby
        G
      G   G
    G   R   G
      G   G
        G

From the top of the project, the first command builds the program, and the second runs it.

    stet release -o out/beadorder
    out/beadorder examples/diamond.txt

It prints this sheet. The arrows show which way each row runs, and the rows and columns in the
instructions are those of the drawing above them.

    9 beads in 5 columns and 5 rows

    Color   Panel  Partner  Both
    G gold      8        8    16
    R ruby      1        1     2
    Total       9        9    18

    String     Pick the beads up all together. They settle into a zigzag.
    Stitch     Pick up one bead, go through the next that sticks out, and repeat.
    Edge bead  Pick it up, and catch the thread that runs down the edge.
    Turn       Work back the other way, from where the thread comes out.
    Odd turn   Catch the nearest thread, and go back through the last bead.
    Widen      String new columns out from the edge. To come back, skip the last
               bead, and go back through the rest and the bead they hang from.
    Bridge     String across a gap, and go through the finished bead beyond it.
    3R         Three beads of color R, one after another.

    PANEL
    =====

          1 2 3 4 5
      1       G
      2     G   G
      3   G   R   G
      4     G   G
      5       G

    Part 1: the start, rows 1 to 5, worked downward
      Rows 1+2  -->  String from column 2: 3G
      Row 3     <--  Turn.
                     Widen right by 1 column and come back, from column 5: G
                     Stitch from column 3: R
                     Widen left by 1 column, from column 1: G
      Row 4     -->  Odd turn.
                     Stitch from column 2: 2G
      Row 5     <--  Narrow the right edge by 1 column.
                     Narrow the left edge by 1 column.
                     Weave through, coming out left of row 4, column 4.
                     Stitch from column 3: G
                     Fasten off.

    MIRRORED PARTNER
    ================

          1 2 3 4 5
      1       G
      2     G   G
      3   G   R   G
      4     G   G
      5       G

    Part 1: the start, rows 1 to 5, worked downward
      Rows 1+2  <--  String from column 4: 3G
      Row 3     -->  Turn.
                     Widen left by 1 column and come back, from column 1: G
                     Stitch from column 3: R
                     Widen right by 1 column, from column 5: G
      Row 4     <--  Odd turn.
                     Stitch from column 4: 2G
      Row 5     -->  Narrow the left edge by 1 column.
                     Narrow the right edge by 1 column.
                     Weave through, coming out right of row 4, column 2.
                     Stitch from column 3: G
                     Fasten off.

There are two larger charts to try in examples/. With no file, the program reads standard input.

Beads that hang together make a *piece*, and the largest piece is the *panel*. If a chart has other
pieces, the sheet gives instructions for them too, and lists the first bead of each as
*unsupported*, since nothing holds it. Each piece starts from its top rows, unless you
[choose a start](#choosing-where-to-start). A thread is taken to last as long as it's needed, unless
you [say how much it holds](#changing-thread).

The program exits with 0, or with 1 if the sheet reports unsupported beads. It exits with 2 and
prints no sheet if the chart or an option is wrong, and with 3 if the sheet couldn't be written. If
a pipe is closed early, as by `head`, it stops quietly with 141.

## Drawing a chart

A bead is a letter from A to Z or a to z, and `r` is a different color from `R`. In a *staggered*
chart like the one above, each line's letters go halfway between those of the line before. Any
regular spacing will do, and a space or a dot means no bead. Comments and color names are optional.

A chart can also be *packed*, with a bead of every column on each line. It then needs a layout line,
which says whether its first column stands half a bead `high` or `low` of the second. This is the
same diamond:

    packed: first column high
    .GGG.
    GGRGG
    ..G..

A margin of dots counts among a packed chart's columns, so it can change which of them are high. A
margin of spaces doesn't.

### Comments, notes and names

A line that begins with `#` is a comment. After beads, `#` begins a note, as in
`G   R   G  # widest row`. A note needs a word before any further `#`: two letters together, or
anything but a letter or a dot. In a packed chart, its `#` also needs a space on each side. Any
other `#` is refused, like any symbol that isn't a bead. The rule has a limit: a `#` that's meant as
a bead loses the rest of its line if it comes first on that line, or passes for a note, as in packed
`RR # RR`.

Begin a title with `#` too. Without one, it can become beads, as `Cuff` does above packed `RGRG`.

A color's name, such as `R = ruby`, begins at the left margin or at the drawing's left edge, which
is its leftmost letter or dot. Anywhere else it's refused, since it could be a bead with a note. The
limit is that a lone bead with `= tip` after it is still taken for a name, if it stands at the
margin or at the left edge of the rest of the drawing.

## Choosing where to start

A start is a whole unbroken stretch of two or more beads that a row makes with the row below, so a
row with gaps can have several. A piece of one bead has that bead as its only start. A start is
named ROW,COLUMN, for the leftmost bead of its upper row. From there, the work goes down and then
up. A good start saves most of the widening.

- `--start best` starts every piece from its own best start.
- `--start ROW,COLUMN` names any bead, as numbered on the PANEL drawing. Its piece starts from the
  stretch that has the bead in its upper row, or in its lower row if no bead below touches it.
- `--start ROW` starts the panel from its longest stretch in that row.

Give `--start` several times to start several pieces. If two values are for one piece, the later
counts, but every value is checked. `best` is only for the pieces that no other value is for,
wherever it's given, and without it they start from the top. The partner is worked from the mirror
image of each start.

Each start has three figures, counted from its own piece's instructions, for one side:

- **Longest** is the most columns in any one Widen or Bridge, or 0 if there's none.
- **Loose** is the columns in all of them together.
- **Threads** is how many times it says "Fasten off."

The better start has the smaller Longest, then the smaller Loose, then fewer Threads, then the
smaller row, and then the smaller column. `--compare` prints them all in place of the sheet, with
the sheet's exit codes, and takes no `--start`. Pieces are numbered in the sheet's order, each has
its starts best first, and `default` marks the one that it has with no `--start`. This is what
`out/beadorder examples/diamond.txt --compare` prints:

    Piece  Start  Longest  Loose  Threads
        1    2,2        0      0        2
        1    3,1        0      0        2
        1    1,3        1      2        1  default
        1    4,2        1      2        2

`best` and `--compare` try every start, so their time grows with a piece's beads times its starts.
A solid collar of 10,000 beads takes a moment, and a lace or fringed one about two seconds.
A ragged piece of 100,000 beads takes some minutes.

## Changing thread

`--thread N` says that one thread can pick up N beads at most, and the sheet then tells you to
change it between rows. N is a whole number from 1 up. A row is one labeled entry, so the two
starting rows count as one. Only the beads that you pick up count, and not those that the needle
goes through.

Where a row would take the thread past N beads, the row before ends with "Fasten off." The row's
own Turn, Odd turn or Weave through becomes a New thread, which comes out of the same bead, on the
side where that line would have left it. With `--thread 6`, these are the instructions for the
diamond's panel:

    Part 1: the start, rows 1 to 5, worked downward
      Rows 1+2  -->  String from column 2: 3G
      Row 3     <--  Turn.
                     Widen right by 1 column and come back, from column 5: G
                     Stitch from column 3: R
                     Widen left by 1 column, from column 1: G
                     Fasten off.
      Row 4     -->  New thread, coming out right of row 3, column 1.
                     Stitch from column 2: 2G
      Row 5     <--  Narrow the right edge by 1 column.
                     Narrow the left edge by 1 column.
                     Weave through, coming out left of row 4, column 4.
                     Stitch from column 3: G
                     Fasten off.

Exactly N beads fit, and the count begins again with every new thread, including those that the
sheet already calls for. A row is never split, so one with more than N beads has a thread to itself.
The partner changes thread at the same rows.

From any one start, nothing else on the sheet changes. But the extra threads count in that start's
Threads figure, so give `--compare` the same `--thread` as your sheet. Where starts tie on Longest
and Loose, `--start best` can then choose a different one than it does without `--thread`.

`best` doesn't look at whether the starting rows fit on the thread. So `--start best --thread N` can
begin with rows of more than N beads, with no warning, as the diamond does with `--thread 3`.

## Letters and dots that are out of line

A chart with a slipped letter is refused. The message gives the first such letter's line and
character, and how many others there are. A staggered chart that no spacing fits is always refused.

In a packed chart, dots count toward the spacing, and a slipped dot is refused in the same way. The
rule below and its limits apply to those dots as they do to letters. But if a letter has slipped
too, only the letters are named and counted. In a staggered chart, a dot is the same as a space and
sets no spacing, so draw a chart packed if you mean evenly spaced loose beads.

Otherwise, a drawing can't always show whether a letter has slipped or its bead is meant to be
loose, so one rule decides. The usual spacing is the commonest one between neighboring letters, and
between neighboring lines. Blank lines only count toward it if more of the beads hang together that
way. Letters that are off it have slipped if the chart as typed is in pieces, and they don't
outnumber the beads that join another at the usual spacing. But if two or more are squeezed in
between letters that are already neighbors, along a line or down a column, as in a solid band above
a fringe, a narrower spacing is taken as meant.

In a double-spaced chart, a blank line too many or too few puts the letters on one side of it out of
line, and the side with fewer is named.

The rule has these limits:

- It misses a slip that lands where a bead could be, that leaves the chart in one piece, or that
  moves about half of the chart. It takes two letters typed in place of spaces, or a line typed in
  place of a blank one, for a narrower spacing. In a chart of only a few lines, it can miss a whole
  line that has slipped up or down, or name the wrong one. It can miss a blank line too many or too
  few in a chart that would be in many pieces anyway.
- It can refuse a chart that's mostly loose beads or separate strips, if most of them happen to keep
  a wider spacing. To have that read as it is, draw it packed, with a dot in every empty place.
- It refuses a packed strap with spangles down its left, such as twelve lines of `G RR`. With a dot
  in the gap, as `G.RR`, the strap is read.

## How sure it is

The program first makes a *plan* for each side, which is its own list of the rows and the beads in
each, and then writes that out as instructions. The proofs cover the plan, but not the writing out.
Nobody has yet tried a sheet with real beads.

### What is proved

The compiler has proved that these hold for every chart, in every run that finishes.

- **Reading keeps every letter.** In a chart that's accepted, each letter of the drawing is one bead
  of its color, in a place of its own, and there are no other beads. The beads lie as their letters
  do, at one spacing for the whole chart. For a chart in several pieces, it's only tested that this
  is the spacing you meant. The proof takes whatever follows a `#`, and any line with `=`, to be no
  part of the drawing, so it's only tested that no bead is mistaken for a note or a name.
- **A chart in one piece is never refused for a slip,** and is read as that piece, in any layout and
  at any regular spacing. In a packed chart, the dots have to keep that spacing too. So beads that
  are meant to be loose are joined, if some spacing makes one piece of them.
- **Each side's plan picks up every charted bead exactly once,** and no other, wherever it starts.
  The partner's chart is the panel's mirror image, and both plans take the chart's number of each
  color. With no `--start`, every shape gets a plan.
- **In a plan, every bead after the first goes next to one that's in place, or is listed as
  unsupported.** A bead is listed only when no bead that's left touches the work so far, so a chart
  in one piece has none. Starting somewhere else doesn't change how many are listed.
- **`best` takes the start with the best figures,** out of all that you could name for that piece.
  The figures come from a quick dry run, and it's only tested that they're the same as the sheet's.
- **With `--thread N`, no thread in a plan picks up more than N beads,** unless it works just one
  row. The step that adds threads adds one only where the thread in use can't take the row, has it
  come out where the old one would have, and changes nothing else. It's only tested that this step
  is given your N, and that the partner changes thread at the same rows.
- **The color table** has one line for each of the chart's colors, with the chart's number of it for
  each side and twice that for both, and its totals are right.
- **The drawing** has a numbered line for each row, with each bead's letter at its column and
  nothing else. Its ruler has each column's number.
- **The list of unsupported beads** has each of them once, with its color, row and column, and no
  others.

### What is only tested

Tests try these on many charts, but nothing proves them.

- **The printed instructions are right.** That includes the letters, counts and columns in them,
  "Fasten off." and "New thread", the headings, and that the turns and edge changes really hold the
  beads.
- **A slipped letter or dot is pointed out,** within the limits above. The other reasons for
  refusing a chart are only tested too.
- **The layout line, notes, color names and options are read properly,** and wrong values are
  refused.
- **The work begins where it should.** A `--start` finds the start that it names, the plan begins at
  the start that was named or chosen, and the panel is the largest piece.
- **The sheet is laid out properly.** Its first line is right, the table and the ruler line up, and
  each side's drawing and list are under its heading. The same goes for the `--compare` table.
- **The exit codes are right,** and the program doesn't crash or run forever.

No rule is left to a check at run time. These are the main tests:

- A simulated needle follows the printed instructions for every small shape and many ragged ones. It
  has to make the chart, in the planned order, with the thread joining every two beads that touch.
- For every small shape and many ragged ones, a sheet is made from each bead in turn, and the needle
  counts its figures. `--compare` has to list just those, and `best` has to give the best of them.
  That's done with a short thread too.
- For every small shape and many ragged ones, the instructions with `--thread` have to be the usual
  ones as a plain model marks them up, and the needle has to make the same panel from them.
- Generated charts are typed out, and their whole sheets are read back and compared with what was
  typed: the first line, the color table, and each side's drawing, list and instructions.

To check all of this, run `stet prove --thorough` and then `stet test --thorough --scripts`.
`stet prove --list-claims` lists the claims, whose lemmas are in src/proofs/.
