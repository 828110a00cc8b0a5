#!/bin/sh
# Compares the starts of collars of about 10,000 beads, with the built program, $PROGRAM.
set -e

# Draws a chart of $1 rows and $2 columns, with a bead wherever the awk condition $3 holds. There,
# `out` is how far the place is from the middle of the top row.
draw() {
  awk "BEGIN {
    for (row = 0; row < $1; row++) {
      for (column = 0; column < $2; column++) {
        out = sqrt(row ^ 2 + (column - $2 / 2) ^ 2)
        printf \"%s\", (row + column) % 2 == 0 && ($3) ? \"R\" : \" \"
      }
      print \"\"
    }
  }" > chart
}

# Each run takes under three seconds. The limit leaves room for a slow or busy machine, and still
# catches planning every start in full.
run() {
  timeout 20 "$PROGRAM" chart $thread "$@" || [ $? = 1 ] || { echo "$name: $* failed" >&2; exit 1; }
}

# Checks a line of the table against the panel's instructions on the sheet.
check_line() {
  run --start "$2" > sheet 2> errors
  counted=$(awk '/^MIRRORED/ || /an UNSUPPORTED piece/ { exit }
    /^Part / { listing = 1 }
    listing && match($0, /(Widen [a-z]+ by|Bridge) [0-9,]+/) {
      columns = substr($0, RSTART, RLENGTH)
      gsub(/[^0-9]/, "", columns)
      loose += columns
      if (columns + 0 > longest) longest = columns + 0
    }
    /Fasten off\./ { threads++ }
    END { print longest + 0, loose + 0, threads }' sheet)
  listed=$(echo "$3 $4 $5" | tr -d ,)
  [ "$counted" = "$listed" ] || { echo "$name: $2 has $counted, but is listed with $listed"; exit 1; }
}

# Checks the panel's best start and its worst. $2 is any --thread option for every run.
check() {
  name=$1
  thread=$2
  run --compare > table
  check_line $(awk '$1 == 1' table | tail -n 1)
  check_line $(sed -n 2p table)
  run --start best > best
  cmp -s best sheet || { echo "$name: best isn't the table's first start"; exit 1; }
}

draw 140 280 'out >= 80 && out <= 138'
check "a solid collar"
check "a solid collar with a short thread" "--thread 300"

draw 160 320 'out >= 80 && out <= 153 && (row % 2 == 1 || (row + column) % 4 == 2) && row > 0'
check "a lace collar"

draw 116 600 'row < 6 || column % 8 < 2'
check "a fringed collar"
check "a fringed collar with a short thread" "--thread 300"

draw 10000 2 1
check "a strap with a start in every row"
