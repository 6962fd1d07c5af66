#!/bin/sh
# Runs the built program, $PROGRAM, on tickets far larger than any real one.
set -eu

# Prints the settings, and then $1 panels that are each sewn to the one before.
chain() {
  printf 'units cm\nroll width 137 length 1000000\nrepeat along 32 across 34.25\nnap no\nmargin 1.5\n'
  awk -v count="$1" 'BEGIN {
    for (i = 0; i < count; i++) {
      print "panel p" i, 10 + i * 37 % 71, "x", 10 + i * 53 % 67
      if (i > 0) print "seam p" (i - 1) ".bottom to p" i ".top centered"
    }
  }'
}

chain 2000 > ticket
"$PROGRAM" ticket > out
test "$(grep -c '^p[0-9]' out)" = 2000

# That takes no more cloth than it would facing up, and is the same with no-break spaces.
length_used() { awk '/^Length used/ { print $3 * 10000 }' OFMT=%.0f; }
upright=$(sed 's/^panel .*/& facing up/' ticket | "$PROGRAM" - | length_used)
test "$(length_used < out)" -le "$upright"
sed "s/ /$(printf '\302\240')/g" ticket | "$PROGRAM" - | cmp - out

# One bad seam among 2,000 is blamed with the one that it contradicts.
echo 'seam p1000.left to p1001.left centered' >> ticket
code=0
"$PROGRAM" ticket > out 2> err || code=$?
test "$code" = 1
test ! -s out
test "$(grep -c '| seam' err)" = 2
grep -qF '| seam p1000.bottom to p1001.top centered' err

# With nap, a tube that's out of step is blamed without the seams that lead to other facings.
chain 2000 | sed -e 's/^nap no/nap yes/' -e 's/^panel .*/& facing up/' > ticket
echo 'seam p1000.right to p1000.left' >> ticket
code=0
"$PROGRAM" ticket > out 2> err || code=$?
test "$code" = 1
test "$(grep -c '| seam' err)" = 1
test "$(grep -c '| panel' err)" = 1
grep -qF '| seam p1000.right to p1000.left' err

# Every panel of the chain is centered. Then one that's moved is blamed with just a neighbor.
{ chain 2000 | sed 's/^panel .*/& facing up/'; echo 'motif along 20 across 68.5'; } > ticket
awk 'BEGIN { for (i = 0; i < 2000; i++) print "center p" i, "sideways" }' >> ticket
"$PROGRAM" ticket > out
test "$(grep -c '^p[0-9]' out)" = 2000
code=0
sed 's/^center p1999 sideways/center p1999 left 0/' ticket | "$PROGRAM" - > out 2> err || code=$?
test "$code" = 1
test "$(grep -c '| center' err)" = 2
test "$(grep -c '| seam' err)" = 1

# The chain is laid out with a gap. With the largest, it's the roll that's blamed, and no panel.
{ chain 2000; echo 'gap 1.0001'; } | "$PROGRAM" - > out
test "$(grep -c '^p[0-9]' out)" = 2000
code=0
{ chain 2000; echo 'gap 1000000'; } | "$PROGRAM" - > out 2> err || code=$?
test "$code" = 1
grep -q '^<stdin>:2: the shortest layout that was found takes 1999' err
test "$(grep -c ' | ' err)" = 1

# The largest numbers that a ticket may hold, beside the smallest.
cat > ticket <<'END'
units mm
roll width 1000000 length 1000000
repeat along 0.0001 across 1000000
nap yes
margin 0
panel a 1000000 x 999999.9999 facing up
panel b 0.0001 x 0.0001 facing up
seam a.bottom to b.top offset 999999.9999
END
"$PROGRAM" ticket > out
grep -qF 'Length used: 1000000 mm of 1000000 mm' out
printf 'motif along -1000000 across 1000000\ncenter b left 0.0001 top 0\n' >> ticket
"$PROGRAM" ticket | cmp - out

# Nearly all of the longest roll is a gap.
{ sed 's/x 999999.9999/x 0.0001/' ticket; echo 'gap 999999.9998'; } | "$PROGRAM" - > out
grep -qF 'Length used: 1000000 mm of 1000000 mm' out
