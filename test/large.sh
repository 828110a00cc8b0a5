#!/bin/sh
# Runs charts far larger than any costume through the built program, $PROGRAM.
set -e

# Draws a chart of $1 rows and $2 columns, with a bead wherever the awk condition $3 holds.
draw() {
  awk "BEGIN {
    srand(1)
    for (row = 0; row < $1; row++) {
      for (column = 0; column < $2; column++)
        printf \"%s\", (row + column) % 2 == 0 && ($3) ? substr(\"RGB\", 1 + int(rand() * 3), 1) : \" \"
      print \"\"
    }
  }" > chart
}

# Checks the exit code, and that the two sides' instructions pick up twice the chart's beads.
check() {
  code=0
  "$PROGRAM" chart > sheet 2> errors || code=$?
  [ "$code" = "$2" ] || { echo "$1: exit code $code: $(cat errors)"; exit 1; }

  charted=$(tr -cd RGB < chart | wc -c)
  picked=$(awk '/^[A-Z]+( [A-Z]+)?$/ { listing = 0 } /^Part / { listing = 1 }
    listing { for (i = 1; i <= NF; i++) if ($i ~ /^[0-9]*[RGB]$/) total += length($i) > 1 ? $i + 0 : 1 }
    END { print total }' sheet)
  [ "$picked" -eq $((2 * charted)) ] || { echo "$1: $charted charted, but $picked picked up"; exit 1; }

  # With a short thread, the same beads are picked up, and no two rows or more use too much of one.
  code=0
  "$PROGRAM" chart --thread 1500 > sheet 2> errors || code=$?
  [ "$code" = "$2" ] || { echo "$1: exit code $code with --thread: $(cat errors)"; exit 1; }

  counted=$(awk '/^[A-Z]+( [A-Z]+)?$/ { listing = 0 } /^Part / { listing = 1 } /^  Row/ { rows++ }
    listing { for (i = 1; i <= NF; i++) if ($i ~ /^[0-9]*[RGB]$/) used += length($i) > 1 ? $i + 0 : 1 }
    /Fasten off\./ { total += used; overfull += (rows > 1 && used > 1500); rows = used = 0 }
    END { print total, overfull }' sheet)
  [ "$counted" = "$picked 0" ] || { echo "$1: beads and overfull threads are $counted"; exit 1; }
}

# Checks that the chart in the file `slipped` is refused with the message $2.
check_refused() {
  code=0
  "$PROGRAM" slipped > sheet 2> errors || code=$?
  [ "$code" = 2 ] && [ ! -s sheet ] && grep -q "$2" errors ||
    { echo "$1: exit code $code: $(cat errors)"; exit 1; }
}

draw 1000 1000 1
check "a solid panel" 0

draw 600 600 'rand() < 0.65'
check "a ragged panel" 1

draw 6 200000 'row < 2 || row > 3 || column % 6 < 3'
check "a row of many openings" 0

draw 500 1000 'column % 6 < 3 || (row < 2 && column % 12 < 6) || (row > 497 && column % 12 >= 6)'
check "a snake that winds up and down" 0

# Spaces out a solid panel, and types two spaces too many halfway along one line.
draw 1000 1000 1
awk '{ gsub(/./, "&  "); print NR == 501 ? substr($0, 1, 1500) "  " substr($0, 1501) : $0 }' chart > slipped
check_refused "a slip" 'line 501, character 1503: . is out of line, with 249 others'

# Double-spaces that panel, and leaves out one of the blank lines.
awk '{ print; if (NR != 900) print "" }' chart > slipped
check_refused "a missing blank line" 'line 1800, character 1: . is out of line, with 49,999 others'

# Packs and spaces out a panel with a dotted margin, and types a full stop after one line.
awk 'BEGIN {
  print "packed: first column high"
  for (line = 2; line <= 501; line++) {
    for (column = 0; column < 1000; column++) printf "%s ", column < 100 ? "." : "R"
    print line == 300 ? "R." : "R"
  }
}' > slipped
check_refused "a stray dot" 'line 300, character 2002: a dot is out of line\. '

# Double-spaces a yoke with a long, dotted fringe, and leaves out the blank line between them.
awk 'BEGIN {
  print "packed: first column high"
  for (line = 1; line <= 500; line++) {
    for (column = 0; column < 1000; column++) printf "%s", line <= 3 || column % 4 < 2 ? "R" : "."
    print line == 3 ? "" : "\n"
  }
}' > slipped
check_refused "a fringed yoke" 'line 2, character 1: R is out of line, with 2,999 others'

# Double-spaces the solid panel, pushes one line along by a column, and drops a letter a line.
awk '{ print NR == 501 ? " " $0 : NR == 999 ? " " substr($0, 2) : $0; print NR == 999 ? "R" : "" }' chart > slipped
check_refused "two slips" 'line 1001, character 2: . is out of line, with 500 others'
