# Notes

## Rules that must always hold
1. Every panel is cut once, at its full size, from cloth that's on the roll and that no other panel
   uses. No two panels are ever closer than the gap that I asked for.
2. Saving cloth never costs me a facing, a seam or a center. Every panel faces the way that I asked,
   the pattern carries on unbroken across every stitching line, and every panel that I center has a
   motif exactly where I asked. On napped cloth, every panel has a stated facing.
3. A layout that keeps these rules is never turned down by the last check.
4. Every size, facing, seam, motif, center and gap is the one that I wrote. Every printed number is
   the layout's, including the length that it takes.
5. A malformed or contradictory ticket gets no layout, and I'm shown the lines to blame. When I'm
   told that seams can't be sewn, I'm shown every line that the refusal depends on.
6. I'm never told that my seams or centers contradict each other when they can all be met, on the
   design that my ticket describes. The lines that I'm shown really do contradict each other.
7. Every seam and center that I'm shown is needed for the contradiction.
8. A panel is only called too long if it can't be cut from the roll in any facing that I allowed.
   One that fits the roll by itself still fits, however large the gap.
9. On patterned cloth, five panels or fewer that are all sewn together never take more cloth than
   they need to meet their seams and centers, and to leave the gap.
10. No layout could be moved, as a whole, toward the cut end and still keep every rule.
11. Leaving out every facing never costs more cloth than writing `facing up` on every panel, and if
    it saves none, no panel is turned.

## Other rules
Reading a ticket:
- No number may be larger than 1,000,000, which keeps the arithmetic exact. A number may be written
  as `.5` or `5.`, and may have zeros beyond its fourth decimal place.
- A line ends with LF or CR LF. A comment with any other line break inside it, such as a lone CR or
  U+2028, is refused, since it would hide what an editor shows as the next line.
- A panel's name is one word, with no dot, `#` or control character. Names are compared exactly as
  typed, so case matters, and two that only look alike are different names.
- In a `center` line, `left` comes before `top`. Its point has to be on the panel even in a
  direction that stripes leave free.

Seams:
- A match has no tolerance, and a seam that would turn the design doesn't match, even on stripes.
- On plain cloth, a seam asks nothing of its panels' places or facings, even with nap.
- A panel that's sewn has to be more than two margins wide and high.
- An edge may be sewn to several others, and a panel may be sewn to itself, as a tube.

Refusals:
- Problems are reported in stages: malformed lines, settings (with the motif and the gap), panels,
  seams, centers, panels too wide or too long for the roll, and contradictions.
- A setting that's repeated has all of its lines quoted. The last heads the message, except that for
  `gap`, the second does.
- A line that's quoted keeps any Unicode spaces that it was typed with.
- Each group of sewn panels reports one contradiction at a time, which may be any of those that it
  has. But a center that pushes its own panel off the roll is shown before any other.
- If the quoted panels are free to turn, they fail every way, but the reason describes just one.
  It's one in which each panel is narrow enough for the roll, if there is one. When a center is
  blamed, it's one in which the quoted seams match.
- A panel's size is judged without its seams and its center. If it fits by itself, but they turn it
  or move it so that it runs off the roll's end, only the roll's line is blamed.
- The length in a refusal is the upright layout's, if that's the one that a longer roll would get.
