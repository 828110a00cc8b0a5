# Reviews

## 2027-01-09, of f0df798

Two bugs, both in pointing out a slip in a double-spaced chart. I found none in the instructions,
the counts, the partner, the starts or the changes of thread.

### What I tried

- A needle of my own followed both sides' sheets for 3,000 ragged charts, from eight starts each,
  with and without `--thread`. I checked them against the chart, `--compare` and `best`.
- About 90,000 charts with no slip or with one to three, in both layouts and at several spacings.
  As many again in several pieces, and 40,000 scraps of letters and dots. Nothing crashed.
- CR LF, a byte order mark, UTF-16, titles, comments, odd names, one chart twice, a file cut short,
  a link, the sheet as input, a full disk, and the edges of `--start` and `--thread`.
- `best` and `--compare` on eight shapes of about 10,000 beads. The slowest took under 4 seconds.

### Bugs

**1. One missing blank line under a fringed band isn't pointed out, and the chart is misread.**

    { echo 'packed: first column high'; echo RRRRRRRRRRRRRRRRRRRRRRRRRRRRRR
      for i in $(seq 8); do echo; echo RR..RR..RR..RR..RR..RR..RR..RR; done; } > good.txt
    sed 3d good.txt | tmp/main

- Right: exit code 2, no sheet, and "line 2, character 1: R is out of line, with 29 others".
  good.txt is one piece of 18 rows. Rule 6 in NOTES.md says that a slip is pointed out, and doesn't
  change how the rest is read. README.md says that with a blank line too few, the side with fewer
  letters is named. None of its limits fits: the slip moves under a fifth of the beads, and leaves
  the chart in pieces. Leaving out the next blank line instead (`sed 5d`) is refused properly.
- Seen: exit code 1, and a sheet for "158 beads in 30 columns and 32 rows", with 56 pieces "not
  joined to the panel". Every other blank line has become an empty row, and nothing names the slip.
- It isn't only in a chart of a few lines. With 3 lines of band and 30 of that fringe, 302 columns
  wide, the 5,466 beads get a sheet with 2,206 loose pieces. There, a blank line too many under the
  band is missed too. The same shapes drawn staggered are refused properly.

**2. With two slips, a letter that's in line is blamed, along with half of the chart.**

    for i in $(seq 20); do printf 'R   R   R   R\n\n  R   R   R   R\n\n'; done > good.txt
    sed '41s/^/  /; 79s/R$//; 80s/^/              R/' good.txt | tmp/main

- Right: "line 41, character 3: R is out of line, with 4 others". Line 41 is pushed one column
  along, and the last letter has dropped a line. README.md says that the message gives the first
  slipped letter and how many others there are. Either slip alone is named correctly.
- Seen: "line 1, character 1: R is out of line, with 76 others". The chart is refused, but line 1
  is right, and only 5 of the 160 letters have slipped.

### For the owner to decide

These look deliberate or are known limits, but could cost a beader some work. In the charts, a
slash separates lines, and the packed ones begin with `packed: first column high`.

- **A `#` among the beads drops the rest of its line,** as a comment. `R R # R` in the middle of a
  panel loses the last R, with exit code 0. Someone who uses `#` as a color isn't told, though any
  other symbol is refused, and README.md doesn't say that a comment can follow beads.
- **A title with no `#` can become beads.** `Cuff` above packed `RGRG/GRGR` gives 12 beads, in the
  colors C, f, u, G and R, with exit code 0.
- **A margin of dots changes a packed chart's shape, and one of spaces doesn't.** The diamond as
  `..GGG./.GGRGG/...G..` is staggered the other way and has a loose bead. With spaces for those
  dots, it's the diamond. Neither README.md nor NOTES.md says that dots can be the first column.
- **`--thread` can change the order of the beads,** with `--start best`, though the ticket says that
  it mustn't. The diamond starts from 2,2, but from 3,1 with `--thread 6`. This is the open question
  in NOTES.md.
- **README.md's limits on slips are real, and some give no warning.** Packed `RGRG/GR GR/RGRG`
  becomes 5 columns wide. Two packed strips with a blank line between them become one panel, and so
  do evenly spaced spangles on a staggered grid of dots. All three exit with 0.
- **`--start best` took 3 minutes on a ragged piece of 100,000 beads,** as README.md warns.

## 2027-01-09, a second look, of 954a838

One more bug in pointing out a slip, this time in a packed chart with dots. The code hasn't changed
since the review above, so its two bugs are still open.

### What I tried

- About 50,000 ovals, nets, sashes, straps, scallops and other shapes with one slip each: a letter,
  the rest of a line, several lines, a blank line, or a line left out or typed twice. Then 24,000
  dotted ones, some with a dotted margin, and 30,000 shapes with spangles or a twin and no slip.
- On 20,000 ragged charts with up to four `--start` values, a model of my own checked each piece's
  starting rows, the order of the pieces, and every Narrow, including those where a part begins,
  which the tests' needle skips. All were right, if "the first of equals" means the first typed. In
  a packed chart, that piece can begin half a bead lower than another.
- "Without `--thread`, every answer is as before, and no slower." A build of 7566382 printed the
  same for those charts. It also did for ten extreme ones (a spiral, combs, a cord of 200,000 rows,
  225,000 spangles, a million blank lines), in about the same time, and all in under a second.
- The 32 given cases pass. I also tried odd file names, a folder, closed streams, a slow pipe,
  options with a missing or non-UTF-8 value, color names in other scripts, and notes beside beads.

### Bugs

**1. Dots in the empty places hide slipped letters, and the whole chart is misread.**

    { echo 'packed: first column high'
      for i in $(seq 6); do echo 'R R R R R R R R R R R R R R R R R R R R'; done
      for i in $(seq 16); do echo '. . . . . . . . . R R . . . . . . . . .'; done; } > good.txt
    sed '8,$s/^/ /' good.txt | tmp/main

- Right: exit code 2, no sheet, and "line 8, character 20: R is out of line, with 31 others".
  good.txt is a yoke with a pendant, in one piece, and the pendant's lines now have a space too
  many. Rule 6 in NOTES.md says that a slip is pointed out, and doesn't change how the rest is read.
  README.md's rule fits too: the chart as typed is in pieces, and the 32 letters don't outnumber the
  yoke's 120. None of its limits does. With spaces for the dots (`tr . ' '`), that's the message.
- Seen: exit code 1, and a sheet for "152 beads in 39 columns", in place of 20. Every bead is a
  piece of its own, even in the yoke, and nothing names the slip.
- A yoke of 4,800 beads does the same, with 4,799 loose pieces.
- So does a blank line too few or too many: `sed G good.txt | sed 14d | tmp/main` gives 84 rows in
  place of 44. That looks like bug 1 of the first review, but that chart is misread with or without
  its dots, and this one is refused properly without them.

### For the owner to decide

- **`--start best --thread N` can choose starting rows that don't fit on the thread,** with no
  warning and exit code 0. An oval of 710 beads with `--thread 50` has no row of more than 30 from
  the top, but `best` begins by stringing 60. README.md's diamond does it with `--thread 3`. The
  ticket allows a long row, but neither the sheet nor `--compare` shows that one is too long.
- **A note with `=` beside a lone bead removes the bead.** The lines `R G R`, ` G R` and `  B = tip`
  give 5 beads and no B, with exit code 0, since the last is taken for a color's name.
- **A slip among dots alone can spoil a chart whose letters are all in line.** Take 4 packed lines
  of `R R R R R R R R R R` above 11 of dots, and indent the last 5 by a space. All 40 beads come out
  loose, and no dot is named. README.md's rule allows it, as the 50 dots outnumber the beads, but
  rule 6 doesn't.
- **A strap with spangles down one side is refused, though its mirror image isn't.** Twelve packed
  lines of `G RR` give "line 2, character 4: R is out of line", and those of `RR G` get a sheet.
  README.md only warns of this where most beads are loose, and here a third are. `G.RR` works.
