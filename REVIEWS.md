# Reviews

## 2027-01-09, of f0df798

Two bugs, both in pointing out a slip in a double-spaced chart. I found none in the instructions,
the counts, the partner, the starts or the changes of thread.

### What I tried

- A needle of my own followed both sides' sheets for 3,000 ragged charts, from eight starts each,
  with and without `--thread`. I checked them against the chart, `--compare` and `best`.
- About 90,000 charts with no slip or with one to three, in both layouts and at several spacings.
  As many again in several pieces, and 40,000 scraps of letters and dots. Nothing crashed.
- CR LF, a byte order mark, UTF-16, titles, comments, odd names, one chart twice, a file cut short,
  a link, the sheet as input, a full disk, and the edges of `--start` and `--thread`.
- `best` and `--compare` on eight shapes of about 10,000 beads. The slowest took under 4 seconds.

### Bugs

**1. One missing blank line under a fringed band isn't pointed out, and the chart is misread.**

    { echo 'packed: first column high'; echo RRRRRRRRRRRRRRRRRRRRRRRRRRRRRR
      for i in $(seq 8); do echo; echo RR..RR..RR..RR..RR..RR..RR..RR; done; } > good.txt
    sed 3d good.txt | tmp/main

- Right: exit code 2, no sheet, and "line 2, character 1: R is out of line, with 29 others".
  good.txt is one piece of 18 rows. Rule 6 in NOTES.md says that a slip is pointed out, and doesn't
  change how the rest is read. README.md says that with a blank line too few, the side with fewer
  letters is named. None of its limits fits: the slip moves under a fifth of the beads, and leaves
  the chart in pieces. Leaving out the next blank line instead (`sed 5d`) is refused properly.
- Seen: exit code 1, and a sheet for "158 beads in 30 columns and 32 rows", with 56 pieces "not
  joined to the panel". Every other blank line has become an empty row, and nothing names the slip.
- It isn't only in a chart of a few lines. With 3 lines of band and 30 of that fringe, 302 columns
  wide, the 5,466 beads get a sheet with 2,206 loose pieces. There, a blank line too many under the
  band is missed too. The same shapes drawn staggered are refused properly.

**2. With two slips, a letter that's in line is blamed, along with half of the chart.**

    for i in $(seq 20); do printf 'R   R   R   R\n\n  R   R   R   R\n\n'; done > good.txt
    sed '41s/^/  /; 79s/R$//; 80s/^/              R/' good.txt | tmp/main

- Right: "line 41, character 3: R is out of line, with 4 others". Line 41 is pushed one column
  along, and the last letter has dropped a line. README.md says that the message gives the first
  slipped letter and how many others there are. Either slip alone is named correctly.
- Seen: "line 1, character 1: R is out of line, with 76 others". The chart is refused, but line 1
  is right, and only 5 of the 160 letters have slipped.

### For the owner to decide

These look deliberate or are known limits, but could cost a beader some work. In the charts, a
slash separates lines, and the packed ones begin with `packed: first column high`.

- **A `#` among the beads drops the rest of its line,** as a comment. `R R # R` in the middle of a
  panel loses the last R, with exit code 0. Someone who uses `#` as a color isn't told, though any
  other symbol is refused, and README.md doesn't say that a comment can follow beads.
- **A title with no `#` can become beads.** `Cuff` above packed `RGRG/GRGR` gives 12 beads, in the
  colors C, f, u, G and R, with exit code 0.
- **A margin of dots changes a packed chart's shape, and one of spaces doesn't.** The diamond as
  `..GGG./.GGRGG/...G..` is staggered the other way and has a loose bead. With spaces for those
  dots, it's the diamond. Neither README.md nor NOTES.md says that dots can be the first column.
- **`--thread` can change the order of the beads,** with `--start best`, though the ticket says that
  it mustn't. The diamond starts from 2,2, but from 3,1 with `--thread 6`. This is the open question
  in NOTES.md.
- **README.md's limits on slips are real, and some give no warning.** Packed `RGRG/GR GR/RGRG`
  becomes 5 columns wide. Two packed strips with a blank line between them become one panel, and so
  do evenly spaced spangles on a staggered grid of dots. All three exit with 0.
- **`--start best` took 3 minutes on a ragged piece of 100,000 beads,** as README.md warns.
