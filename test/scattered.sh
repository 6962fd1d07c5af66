#!/bin/sh
# Times the built program, $PROGRAM, on small panels that a large repeat scatters over the cloth.
# They leave far more openings than panels that lie close together. Each run takes a second or two.
set -eu

# Lays out 400 squares of size $1, each sewn to the right of the last and $2 further along the roll.
# The repeat is $3 along, and as wide as the roll, which has room for the whole strip twice.
expect_quick_layout() {
  width=$(($1 * 800))
  {
    printf 'units cm\nroll width %s length 1000000\nrepeat along %s across %s\n' $width $3 $width
    printf 'nap no\nmargin 0\n'
    awk -v size="$1" -v offset="$2" 'BEGIN {
      for (i = 0; i < 400; i++) {
        print "panel p" i, size, "x", size
        if (i > 0) print "seam p" (i - 1) ".right to p" i ".left offset", offset
      }
    }'
  } > ticket

  timeout 30 "$PROGRAM" ticket > out || { echo "no layout within 30 s for: $*"; exit 1; }
  test "$(grep -c '^p[0-9]' out)" = 400
}

# The panels form two staircases, which face each other.
expect_quick_layout 1 0.9 180

# Strips of any slope, that wrap around the repeat a few times or many.
for offset in 1 3 -5; do
  for wraps in 2 3 7; do
    expect_quick_layout 6 $offset $((${offset#-} * 400 / wraps))
  done
done
