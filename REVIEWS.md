# Reviews

## 2027-01-06, after the `gap` line

One small bug, which wastes cloth. No layout broke a seam, a facing, a center or a gap, and nothing
panicked.

### Bug: a layout can begin with a blank strip, and be refused because of it

    units cm
    roll width 122 length 500
    repeat along 39 across none
    nap yes
    margin 2
    panel p0 58 x 50 facing up
    panel p1 56 x 54 facing up
    panel p2 16 x 10 facing up
    panel p3 54 x 60 facing up
    panel p4 14 x 68 facing up
    seam p0.top to p2.bottom offset 1
    seam p3.left to p0.right offset 4
    seam p4.right to p1.left offset 4

**What it did.** The panels run from 3 to 127 along the roll, and it says `Length used: 127 cm`.
Nothing is cut from the first 3 cm. With `length 125`, the ticket is refused: "the shortest layout
that was found takes 127 cm".

**The right answer** begins at 0, takes at most 124 cm, and fits the 125 cm roll. Nothing is
centered, so the printed layout still keeps every rule with all of its panels moved up by 3 cm, as a
separate checker confirmed. This ticket isn't promised the shortest layout, but the one that was
found only needs 124 cm, and no owner would throw the strip away.

It's rare: 13 of about 9,500 random layouts had such a strip with no `center` line. One was 6 cm.

### For the owner to decide

README.md or NOTES.md allows each of these, but they can cost cloth or turn a job away.

1. **Should every small job get the shortest layout, even if it isn't all sewn together?** This one
   is refused, as taking 72 cm. With the stricter `gap 2`, it's laid out in 53 cm. A gap that was
   1 cm wider gave a shorter layout for 33 of 2,295 random tickets.

       units cm
       roll width 137 length 60
       repeat along 42 across 40
       nap no
       margin 1.5
       gap 1
       panel a 20 x 14
       panel b 68 x 10
       panel c 50 x 46
       panel d 36 x 64
       seam c.left to b.top offset 4

2. **Should it warn when a gap costs whole repeats?** README.md's first ticket takes 70 cm with
   `gap 8.5`, and 154 cm with `gap 8.5001`. See the open question in NOTES.md.
3. **Should a ticket be able to state a half-drop or a symmetrical design?** Take a half-drop on a
   137 cm roll, written as README.md says: `repeat along 64 across 68`. Centering a panel that's
   `80 x 60 facing up` is refused with `motif along 30 across 34`, as "the roll is too narrow". It's
   laid out if the dropped motif is given instead, as `motif along 62 across 68`. And on stripes that
   run along the roll, `seam a.top to b.top` between panels that face up is always refused, though
   symmetrical stripes would match.
4. **Should names that look alike be refused?** `siège` in two Unicode spellings gives two rows that
   can't be told apart by name.

### What was tried

All of it was on the built program, with a checker and a brute-force search written for this review.

- 4,000 sewn tickets of up to five panels, with centers, loops, stripes, fine numbers, and gaps up
  to wider than the roll. All 2,543 layouts kept the rules and were the shortest. Each fitted a roll
  of just that length, and was refused on one 0.0001 shorter. All 1,457 contradictions were real,
  and needed every seam and center that was quoted.
- 10,000 tickets of up to 20 panels, many of them in several groups. Every layout kept the rules.
- 200 plain jobs made by cutting up 200 cm of cloth, with `gap 1`. Each panel lay just the gap from
  another, or at the roll's edge. Those of four or five panels all took 200 cm. The worst, of eight,
  took 232 cm.
- 6,000 tickets that were damaged, cut short or had extreme numbers. Also negative and repeated
  gaps, odd line breaks and encodings, keywords as names, and a ticket pasted twice.
- A link, a pipe, a folder, a full disk, and the program's own output as a ticket. A ticket that's
  cut off where it still makes sense, as from `offset 30` to `offset 3`, is laid out as it stands.
- 10,000 panels with a gap took up to 7 s, and blaming a loop of 2,000 seams took 2.5 s.
