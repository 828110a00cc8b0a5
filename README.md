# beadorder

Reads a staggered (peyote) bead chart, and prints a sheet to work from: the color counts, the order
in which to pick up the beads, with every turn, widening, narrowing and separate point, and the same
again for the mirrored partner on the costume's other side.

    stet release -o out/beadorder
    out/beadorder examples/crest.txt
    out/beadorder examples/crest.txt --start 9
    out/beadorder examples/crest.txt --start best
    out/beadorder examples/crest.txt --compare
    out/beadorder examples/crest.txt --thread 16

With no file, it reads standard input. Each piece starts from its top rows, unless you
[choose a start](#choosing-where-to-start). A thread is taken to last as long as it's needed, unless
you [say how much it holds](#changing-thread).

It exits with 0, or with 1 if the sheet reports unsupported beads. A chart or an option that's wrong
gives 2 and no sheet, and a sheet that couldn't be written gives 3. If a pipe is closed early, as by
`head`, it stops quietly with 141.

## Drawing a chart

Each letter is a bead, and `r` is a different color from `R`. Each line is half a bead lower than
the one before, so its letters go halfway between those above. Any regular spacing will do, and a
space or a dot means no bead. Comments and color names are optional.

    # A small diamond
    G = gold
    R = ruby
        G
      G   G
    G   R   G
      G   G
        G

Its instructions are below. The sheet explains the terms, and draws the chart with these numbers.

    Part 1: the start, rows 1 to 5, worked downward
      Rows 1+2  -->  String from column 2: 3G
      Row 3     <--  Turn.
                     Widen right by 1 column and come back, from column 5: G
                     Stitch from column 3: R
                     Widen left by 1 column, from column 1: G
      Row 4     -->  Odd turn.
                     Stitch from column 2: 2G
      Row 5     <--  Narrow the right edge by 1 column.
                     Narrow the left edge by 1 column.
                     Weave through, coming out left of row 4, column 4.
                     Stitch from column 3: G
                     Fasten off.

A chart can also be packed, with a bead of every column on each line. Say whether its first column
stands half a bead `high` or `low` of the second. This is the same diamond:

    packed: first column high
    .GGG.
    GGRGG
    ..G..

### Comments, notes and names

A line that begins with `#` is a comment. After beads, `#` begins a note, as in
`G   R   G  # widest row`. A note needs a word before any further `#`: two letters together, or
anything but a letter or a dot. In a packed chart, its `#` also needs a space on each side. Any
other `#` is refused, like any symbol that isn't a bead. The rule has a limit: a `#` that's meant as
a bead loses the rest of its line if it comes first on that line, or passes for a note, as in packed
`RR # RR`.

A color's name, such as `R = ruby`, begins at the left margin or at the drawing's left edge, which
is its leftmost letter or dot. Anywhere else it's refused, since it could be a bead with a note. The
limit is that a lone bead with `= tip` after it is still taken for a name, if it stands at the
margin or at the left edge of the rest of the drawing.

## Choosing where to start

A start is a whole unbroken stretch of two or more beads that a row makes with the row below, so a
row with gaps can have several. A piece of one bead has that bead as its only start. A start is
named ROW,COLUMN, for the leftmost bead of its upper row. From there, the work goes down and then
up. A good start saves most of the widening.

- `--start best` starts every piece from its own best start.
- `--start ROW,COLUMN` names any bead, as numbered on the PANEL drawing. Its piece starts from the
  stretch that has the bead in its upper row, or in its lower row if no bead below touches it.
- `--start ROW` starts the panel from its longest stretch in that row.

Give `--start` several times to start several pieces. If two values are for one piece, the later
counts, but every value is checked. `best` is only for the pieces that no other value is for,
wherever it's given, and without it they start from the top. The partner is worked from the mirror
image of each start.

Each start has three figures, counted from its own piece's instructions, for one side:

- **Longest** is the most columns in any one Widen or Bridge, or 0 if there's none.
- **Loose** is the columns in all of them together.
- **Threads** is how many times it says "Fasten off."

The better start has the smaller Longest, then the smaller Loose, then fewer Threads, then the
smaller row, and then the smaller column. `--compare` prints them all in place of the sheet, with
the sheet's exit codes, and takes no `--start`. Pieces are numbered in the sheet's order, each has
its starts best first, and `default` marks the one that it has with no `--start`. This is
examples/collar.txt:

    Piece  Start  Longest  Loose  Threads
        1    4,2        1      2        3
        1    5,3        1      4        3
        1    6,4        1      6        3
        1    3,1        4      5        3
        1    3,7        4      5        3
        1    2,2        4      6        3
        1    2,8        4      6        3
        1    1,1        4      7        2  default
        1    1,9        4      7        2

`best` and `--compare` try every start, so their time grows with a piece's beads times its starts.
A solid collar of 10,000 beads takes a moment, and a lace or fringed one about two seconds.
A ragged piece of 100,000 beads takes some minutes.

## Changing thread

`--thread N` says that one thread can pick up N beads at most, and the sheet then tells you to
change it between rows. N is a whole number from 1 up. A row is one labeled entry, so the two
starting rows count as one. Only the beads that you pick up count, and not those that the needle
goes through.

Where a row would take the thread past N beads, the row before ends with "Fasten off." The row's
own Turn, Odd turn or Weave through becomes a New thread, which comes out of the same bead, on the
side where that line would have left it. This is the diamond with `--thread 6`:

    Part 1: the start, rows 1 to 5, worked downward
      Rows 1+2  -->  String from column 2: 3G
      Row 3     <--  Turn.
                     Widen right by 1 column and come back, from column 5: G
                     Stitch from column 3: R
                     Widen left by 1 column, from column 1: G
                     Fasten off.
      Row 4     -->  New thread, coming out right of row 3, column 1.
                     Stitch from column 2: 2G
      Row 5     <--  Narrow the right edge by 1 column.
                     Narrow the left edge by 1 column.
                     Weave through, coming out left of row 4, column 4.
                     Stitch from column 3: G
                     Fasten off.

Exactly N beads fit, and the count begins again with every new thread, including those that the
sheet already calls for. A row is never split, so one with more than N beads has a thread to itself.
The partner changes thread at the same rows.

From any one start, nothing else on the sheet changes. But the extra threads count in that start's
Threads figure, so give `--compare` the same `--thread` as your sheet. Where starts tie on Longest
and Loose, `--start best` can then choose a different one than it does without `--thread`.

## Letters and dots that are out of line

A chart with a slipped letter is refused. The message gives the first such letter's line and
character, and how many others there are. A staggered chart that no spacing fits is always refused.

In a packed chart, dots count toward the spacing, and a slipped dot is refused in the same way. The
rule below and its limits apply to those dots as they do to letters. But if a letter has slipped
too, only the letters are named and counted. In a staggered chart, a dot is the same as a space and
sets no spacing, so draw a chart packed if you mean evenly spaced loose beads.

Otherwise, a drawing can't always show whether a letter has slipped or its bead is meant to be
loose, so one rule decides. The usual spacing is the commonest one between neighboring letters, and
between neighboring lines. Blank lines only count toward it if more of the beads hang together that
way. Letters that are off it have slipped if the chart as typed is in pieces, and they don't
outnumber the beads that join another at the usual spacing. But if two or more are squeezed in
between letters that are already neighbors, along a line or down a column, as in a solid band above
a fringe, a narrower spacing is taken as meant.

In a double-spaced chart, a blank line too many or too few puts the letters on one side of it out of
line, and the side with fewer is named.

The rule has limits:
- It misses a slip that lands where a bead could be, that leaves the chart in one piece, or that
  moves about half of the chart. It takes two letters typed in place of spaces, or a line typed in
  place of a blank one, for a narrower spacing. In a chart of only a few lines, it can miss a whole
  line that has slipped up or down, or name the wrong one. It can miss a blank line too many or too
  few in a chart that would be in many pieces anyway.
- It can refuse a chart that's mostly loose beads or separate strips, if most of them happen to keep
  a wider spacing. To have that read as it is, draw it packed, with a dot in every empty place.

## How sure it is

**Proved,** for every run that finishes. The program first makes a *plan* for each side, which is
its own list of the rows and the beads in each, and then writes that out as instructions. The proofs
cover the plan, but not the writing out.

- **Reading keeps every letter.** In a chart that's accepted, each letter of the drawing is one bead
  of its color, in a place of its own, and there are no other beads. The beads lie as their letters
  do, at one spacing for the whole chart. For a chart in several pieces, it's only tested that this
  is the spacing you meant. The proof takes whatever follows a `#`, and any line with `=`, to be no
  part of the drawing, so it's only tested that no bead is mistaken for a note or a name.
- **A chart in one piece is never refused for a slip,** and is read as that piece, in any layout and
  at any regular spacing. In a packed chart, the dots have to keep that spacing too. So beads that
  are meant to be loose are joined, if some spacing makes one piece of them.
- **Each side's plan picks up every charted bead exactly once,** and no other, wherever it starts.
  The partner's chart is the panel's mirror image, and both plans take the chart's number of each
  color. With no `--start`, every shape gets a plan.
- **In a plan, every bead after the first goes next to one that's in place, or is listed as
  unsupported.** A bead is listed only when no bead that's left touches the work so far, so a chart
  in one piece has none. Starting somewhere else doesn't change how many are listed.
- **`best` takes the start with the best figures,** out of all that you could name for that piece.
  The figures come from a quick dry run, and it's only tested that they're the same as the sheet's.
- **With `--thread N`, no thread in a plan picks up more than N beads,** unless it works just one
  row. The step that adds threads adds one only where the thread in use can't take the row, has it
  come out where the old one would have, and changes nothing else. It's only tested that this step
  is given your N, and that the partner changes thread at the same rows.
- **The color table** has one line for each of the chart's colors, with the chart's number of it for
  each side and twice that for both, and its totals are right.
- **The drawing** has a numbered line for each row, with each bead's letter at its column and
  nothing else. Its ruler has each column's number.
- **The list of unsupported beads** has each of them once, with its color, row and column, and no
  others.

**Only tested:**

- **The printed instructions.** That includes the letters, counts and columns in them, "Fasten off."
  and "New thread", the headings, and that the turns and edge changes really hold the beads.
- **Pointing out a slipped letter or dot,** and the other reasons for refusing a chart.
- **Reading the layout line, notes, color names and the options,** and which values are refused.
- **Where the work begins:** which start a `--start` names, that the plan begins at the start that
  was named or chosen, and that the panel is the largest piece.
- **Laying the sheet out:** its first line, lining up the table and the ruler, and putting each
  side's drawing and list under its heading. The same goes for the `--compare` table.
- **The exit codes,** and that the program doesn't crash or run forever.

No rule is left to a check at run time. These are the main tests:

- A simulated needle follows the printed instructions for every small shape and many ragged ones. It
  has to make the chart, in the planned order, with the thread joining every two beads that touch.
- For every small shape and many ragged ones, a sheet is made from each bead in turn, and the needle
  counts its figures. `--compare` has to list just those, and `best` has to give the best of them.
  That's done with a short thread too.
- For every small shape and many ragged ones, the instructions with `--thread` have to be the usual
  ones as a plain model marks them up, and the needle has to make the same panel from them.
- Generated charts are typed out, and their whole sheets are read back and compared with what was
  typed: the first line, the color table, and each side's drawing, list and instructions.

Nobody has yet tried a sheet with real beads.

`stet prove --list-claims` lists the claims. Their lemmas are in src/proofs/.
