#!/bin/sh
set -eu
# Runs the built program, $PROGRAM, on a small pseudoknot and on a strand the size of a large genome.

expect_count() {
  found=$(grep -c -- "$2" "$3" || true)
  [ "$found" = "$1" ] || { echo "expected $1 lines with '$2' in $3, but found $found"; exit 1; }
}

printf 'GGGAAGGACCCAACC\n1-11 2-10 3-9\n6-15 7-14\n' | "$PROGRAM" > knot.svg
expect_count 15 'class="letter ' knot.svg
expect_count 3 'class="rung"' knot.svg
expect_count 2 'class="arc"' knot.svg

code=0
printf 'GAC\n1 3\n2 3\n' | "$PROGRAM" > refused.svg 2> err || code=$?
[ "$code" = 1 ]
[ ! -s refused.svg ]
expect_count 1 'line 3: position 3 is already paired with 1' err

# Each of 48 domains forks five times, and has an interlocked pair between its first and last hairpins.
awk 'function fork(depth,  first, rung) {
  first = size + 1
  size += 4
  if (depth == 0) { size += 4; tips[++tip_count] = size - 1 }
  else { size += 1; fork(depth - 1); fork(depth - 1); size += 2 }
  size += 4
  for (rung = 0; rung < 4; rung++) pairs[++pair_count] = (first + rung) " " (size - rung)
}
BEGIN {
  for (domain = 0; domain < 48; domain++) {
    fork(5)
    pairs[++pair_count] = tips[tip_count - 31] " " tips[tip_count]
    size += 3
  }
  for (at = 0; at < size; at++) printf "%s", substr("GCAU", at % 4 + 1, 1)
  print ""
  for (at = 1; at <= pair_count; at++) print pairs[at]
}' > genome.txt

"$PROGRAM" genome.txt -o genome.svg 2> err
[ ! -s err ]
expect_count 34944 'class="letter ' genome.svg
expect_count 12096 'class="rung"' genome.svg
expect_count 48 'class="arc"' genome.svg
expect_count 0 'class="overlap"' genome.svg

# The letters are written in order, and the rungs and arcs join just the pairs that were listed.
sed -n 's|.*class="letter .*>\(.\)</text>.*|\1|p' genome.svg | tr -d '\n' > letters
[ "$(cat letters)" = "$(head -n 1 genome.txt)" ]
awk -F '"' 'NR == FNR { if (/class="letter /) { gsub(/[a-z()]/, "", $4); position[$4] = ++size }; next }
/class="rung"/ { print position[$4 "," $6], position[$8 "," $10] }
/class="arc"/ { split($4, path, " "); print position[path[2]], position[path[5]] }' genome.svg genome.svg |
  sort > drawn
tail -n +2 genome.txt | sort | cmp - drawn

"$PROGRAM" genome.txt --no-untangle -o tangled.svg 2> err
grep -q 'overlap remains at' err
grep -q 'Overlap remains at' tangled.svg

# The genome goes through every form, and comes back as the same picture.
"$PROGRAM" genome.txt --to ct | "$PROGRAM" --to brackets | "$PROGRAM" --to bpseq > genome.bpseq
awk '$1 < $3 { print $1, $3 }' genome.bpseq | sort | cmp - drawn
"$PROGRAM" genome.bpseq | cmp - genome.svg

# Renumbered from the highest start, the genome has the same rungs and arcs, and still reads back.
awk 'NR == 1 { print; next } { printf "%d %d\n", $1 + 999999998, $2 + 999999998 }' genome.txt > far.txt
"$PROGRAM" far.txt --start 999999999 -o far.svg
grep -E 'class="(rung|arc)"' genome.svg > joins
grep -E 'class="(rung|arc)"' far.svg | cmp - joins
expect_count 1 '<title>U1000034942<' far.svg
"$PROGRAM" far.txt --start 999999999 --to ct | "$PROGRAM" | cmp - genome.svg
