# Reviews

## 2027-01-06, after the `gap` line

One small bug, which wastes cloth. No layout broke a seam, a facing, a center or a gap, and nothing
panicked.

### Bug: a layout can begin with a blank strip, and be refused because of it

    units cm
    roll width 122 length 500
    repeat along 39 across none
    nap yes
    margin 2
    panel p0 58 x 50 facing up
    panel p1 56 x 54 facing up
    panel p2 16 x 10 facing up
    panel p3 54 x 60 facing up
    panel p4 14 x 68 facing up
    seam p0.top to p2.bottom offset 1
    seam p3.left to p0.right offset 4
    seam p4.right to p1.left offset 4

**What it did.** The panels run from 3 to 127 along the roll, and it says `Length used: 127 cm`.
Nothing is cut from the first 3 cm. With `length 125`, the ticket is refused: "the shortest layout
that was found takes 127 cm".

**The right answer** begins at 0, takes at most 124 cm, and fits the 125 cm roll. Nothing is
centered, so the printed layout still keeps every rule with all of its panels moved up by 3 cm, as a
separate checker confirmed. This ticket isn't promised the shortest layout, but the one that was
found only needs 124 cm, and no owner would throw the strip away.

It's rare: 13 of about 9,500 random layouts had such a strip with no `center` line. One was 6 cm.

### For the owner to decide

README.md or NOTES.md allows each of these, but they can cost cloth or turn a job away.

1. **Should every small job get the shortest layout, even if it isn't all sewn together?** This one
   is refused, as taking 72 cm. With the stricter `gap 2`, it's laid out in 53 cm. A gap that was
   1 cm wider gave a shorter layout for 33 of 2,295 random tickets.

       units cm
       roll width 137 length 60
       repeat along 42 across 40
       nap no
       margin 1.5
       gap 1
       panel a 20 x 14
       panel b 68 x 10
       panel c 50 x 46
       panel d 36 x 64
       seam c.left to b.top offset 4

2. **Should it warn when a gap costs whole repeats?** README.md's first ticket takes 70 cm with
   `gap 8.5`, and 154 cm with `gap 8.5001`. See the open question in NOTES.md.
3. **Should a ticket be able to state a half-drop or a symmetrical design?** Take a half-drop on a
   137 cm roll, written as README.md says: `repeat along 64 across 68`. Centering a panel that's
   `80 x 60 facing up` is refused with `motif along 30 across 34`, as "the roll is too narrow". It's
   laid out if the dropped motif is given instead, as `motif along 62 across 68`. And on stripes that
   run along the roll, `seam a.top to b.top` between panels that face up is always refused, though
   symmetrical stripes would match.
4. **Should names that look alike be refused?** `siège` in two Unicode spellings gives two rows that
   can't be told apart by name.

### What was tried

All of it was on the built program, with a checker and a brute-force search written for this review.

- 4,000 sewn tickets of up to five panels, with centers, loops, stripes, fine numbers, and gaps up
  to wider than the roll. All 2,543 layouts kept the rules and were the shortest. Each fitted a roll
  of just that length, and was refused on one 0.0001 shorter. All 1,457 contradictions were real,
  and needed every seam and center that was quoted.
- 10,000 tickets of up to 20 panels, many of them in several groups. Every layout kept the rules.
- 200 plain jobs made by cutting up 200 cm of cloth, with `gap 1`. Each panel lay just the gap from
  another, or at the roll's edge. Those of four or five panels all took 200 cm. The worst, of eight,
  took 232 cm.
- 6,000 tickets that were damaged, cut short or had extreme numbers. Also negative and repeated
  gaps, odd line breaks and encodings, keywords as names, and a ticket pasted twice.
- A link, a pipe, a folder, a full disk, and the program's own output as a ticket. A ticket that's
  cut off where it still makes sense, as from `offset 30` to `offset 3`, is laid out as it stands.
- 10,000 panels with a gap took up to 7 s, and blaming a loop of 2,000 seams took 2.5 s.

## 2027-01-06, a second look at the same code

Two small bugs, and no panic. The blank strip above hasn't been fixed yet.

### Bug 1: a chair can be cut with its pattern upside down, though that saves no cloth

    units cm
    roll width 137 length 500
    repeat along 64 across 68.5
    nap no
    margin 1.5
    panel back 48 x 80
    panel seat 48 x 50
    panel border 48 x 16
    seam back.bottom to seat.top
    seam seat.bottom to border.top

**What it did.** All three panels face down, and take 84 cm.

**The right answer** has them facing up. With `facing up` on each, the program lays them out in the
same 84 cm. README.md says that a panel with no facing "may be turned to save cloth", and this saves
none. One of the tests is even named "a panel isn't turned for nothing".

It happened to 1 of 1,000 such chairs. Among 3,556 random layouts of up to 12 panels, 105 turned a
panel though the program did as well (62) or better (43) with every panel facing up. Most of those
tickets aren't promised the shortest layout.

### Bug 2: two refusals of seams leave out the line that's at fault

    units cm
    roll width 137 length 500
    repeat along 32 across 34.25
    nap yes
    margin 1.5
    panel back 100 x 60 facing up
    panel seat-l 61.5 x 55 facing up
    panel seat-r 51.5 x 55 facing up
    seam back.bottom to seat-l.top offset 0
    seam back.bottom to seat-r.top offset 48.5

Line 7 has 61.5 for 51.5. Once that's corrected, the ticket is laid out.

**What it did.** It says "these seams both sew the same part of back.bottom", and quotes only lines
9 and 10, which are both right. It does the same if the only slip is `margin 1`.

The other is README.md's first ticket, with `offset 30` on its seam, and `margin 15` for 1.5. It says
"at this offset, the two stitching lines don't meet", and quotes the seam and the two panels, whose
edges overlap by 30 cm. It neither quotes nor mentions the margin. With `margin 1.5`, it's laid out.

**The right answer** also quotes the panels and the margin in the first case, and the margin in the
second, as a loop that's out of step does. SPEC.md says that the command "points to the lines
responsible". Rules 5 and 8 in NOTES.md say that I'm shown the lines to blame, and that they really
do contradict each other. These don't, without the lines that are left out.

### For the owner to decide

README.md or NOTES.md allows each of these.

1. **Should it warn when the nap runs opposite ways across a seam?** With `repeat none` and
   `nap yes`, a panel that faces up can be sewn beside one that faces down, by
   `seam a.right to b.left`. It's laid out without a word, though velvet would show two shades.
2. **Should a panel with no facing stay upright on patterned cloth?** With `nap no`, 268 of the 1,000
   chairs above were turned sideways to save cloth. Even a centered panel can be, with its motif on
   its side. Only the table's `facing` column shows it.
3. **Should a match have a tolerance?** Three repeats across 140 cm can only be written as `46.6667`.
   A tube of two repeats, 96.3333 wide with `margin 1.5`, is then refused as "out of step by
   0.0001 cm".
4. **Should a big order repeat the layout of a small one?** Take README.md's first cloth, and chairs
   of three panels sewn bottom to top: `44 x 64`, `44 x 40` and `44 x 14`. Six take 261 cm, so 60
   would fit in 2,610 cm. On one ticket, 60 take 2,955 cm, and are refused on a 2,900 cm roll.

### What was tried

All of it was on the built program, and found nothing else.

- 1,741 contradictions, each tried again four times with the lines that it didn't quote changed or
  removed. All were still refused.
- 6,000 tickets with up to three seams on one edge, against a separate model of the stitches. Just
  those that can't be sewn were refused for it.
- 2,000 sewn tickets of up to five panels, against a copy in millimeters with its lines shuffled and
  each seam written from its other side. The verdict and the length never changed.
- 800 tickets against a build from before the `gap` line. The output was the same, and so was the
  layout with `gap 0`.
- 3,556 layouts, for a blank band between panels that could be closed up. None had one.
- 60 kinds of chair in sets of up to 60, a quilt of 1,600 panels with and without one bad seam, 5,000
  contradictions on one ticket, and 200,000 malformed lines. None took 2 s.
- Wrong command lines, a closed input or output, a file name that isn't UTF-8, names in other
  scripts, decimal commas and fractions. A no-break space isn't taken as a space, so a line that's
  pasted with one can be refused though it looks right.

## 2027-01-07, the owner's answer

For each question that the two reviews above leave to the owner, the program stays as it is.
