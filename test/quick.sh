#!/bin/sh
# Times the built program, $PROGRAM, on jobs of a real size, and sees that it repeats its answers.
# The limits are several times what a run takes, to allow for a slow machine.
set -eu

# Lays out a chain of $1 panels twice, on a repeat of $2, with $3 seconds for each run. If $4
# is given, it's the motif, and every panel is centered sideways on it. $5 is any gap.
expect_quick_layout() {
  {
    printf 'units cm\nroll width 137 length 100000\nrepeat %s\nnap no\nmargin 1.5\n' "$2"
    if [ -n "${5-}" ]; then echo "gap $5"; fi
    awk -v count="$1" -v motif="${4-}" 'BEGIN {
      if (motif) print "motif", motif
      for (i = 0; i < count; i++) {
        print "panel p" i, 20 + i * 37 % 51, "x", 20 + i * 53 % 67
        if (i > 0) print "seam p" (i - 1) ".bottom to p" i ".top centered"
        if (motif) print "center p" i, "sideways"
      }
    }'
  } > ticket

  for out in first second; do
    timeout "$3" "$PROGRAM" ticket > $out || { echo "no layout in time for: $*"; exit 1; }
  done
  cmp first second
}

for repeat in 'along 69 across 45.5' 'along 0.0001 across 0.0001' 'along none across 0.0001'; do
  expect_quick_layout 5 "$repeat" 5
  expect_quick_layout 6 "$repeat" 5
  expect_quick_layout 40 "$repeat" 20
done

for repeat in 'along 69 across 45.5' 'along 0.0001 across 0.0001'; do
  expect_quick_layout 5 "$repeat" 5 'along 20 across 68.5'
  expect_quick_layout 40 "$repeat" 20 'along 20 across 68.5'
  expect_quick_layout 5 "$repeat" 5 '' 1.0001
  expect_quick_layout 40 "$repeat" 20 '' 1.0001
done
