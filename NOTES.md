# Notes

## Rules that must always hold
1. Every panel is cut once, at its full size, from cloth that's on the roll and that no other panel
   uses.
2. Every panel faces the way that I asked, even when turning it would save cloth. On napped cloth,
   every panel has a stated facing.
3. At every seam, the pattern carries on unbroken across the stitching line.
4. The length that's reported is the length that the layout takes.
5. A malformed or contradictory ticket gets no layout, and I'm shown the lines to blame.
6. I'm never told that my seams contradict each other when they can all be matched, on the design
   that my ticket describes.
7. Every seam that I'm shown is needed for the contradiction that I'm shown.
8. The lines that I'm shown really do contradict each other.
9. Every size, facing, seam, motif, center and gap is the one that I wrote, and every printed number
   is the layout's.
10. A layout that keeps these rules is never turned down by the last check.
11. On patterned cloth, five panels or fewer that are all sewn together never take more cloth than
    they need to meet their seams and centers, and to leave the gap.
12. Saving cloth never costs me a matched seam, or a facing or a center that I asked for.
13. A panel is only called too long if it can't be cut from the roll in any facing that I allowed.
14. Every panel that I center has a motif exactly where I asked, and its seams still match.
15. I'm never told that my centers and seams contradict each other when they can all be met.
16. Every center that I'm shown is needed for the contradiction.
17. No two panels are ever closer than the gap that I asked for.
18. A panel that fits the roll by itself still fits, however large the gap.
19. When I'm told that seams can't be sewn, I'm shown every line that the refusal depends on.
20. No layout could be moved, as a whole, toward the cut end and still keep every rule.
21. Leaving out every facing never costs more cloth than writing `facing up` on every panel, and if
    it saves none, no panel is turned.

## Other rules
- No number may be larger than 1,000,000, which keeps the arithmetic exact. Nothing is rounded, and
  a match has no tolerance.
- A number may be written as `.5` or `5.`, and may have zeros beyond its fourth decimal place.
- A line ends with LF or CR LF. A comment with any other line break inside it, such as a lone CR or
  U+2028, is refused, since it would hide what an editor shows as the next line.
- A line that's quoted in a message keeps any Unicode spaces that it was typed with.
- If a group of sewn panels has several sets of seams and centers that clash, any one of them may be
  shown. But a center that pushes its own panel off the roll is shown before any other set.
- If the quoted panels are free to turn, they fail every way, but the reason describes just one.
  It's one in which each panel is narrow enough for the roll, if there is one. When a center is
  blamed, it's one in which the quoted seams match.
- A design recurs only as its `repeat` line says, and is never taken as symmetrical. So a seam that
  would turn it doesn't match, even on stripes.
- On plain cloth, a seam asks nothing of its panels' places or facings, even with nap.
- A panel's name is one word, with no dot, `#` or control character. Names are compared
  exactly as typed, so case matters, and two that only look alike are different names.
- A panel that's sewn has to be more than two margins wide and high.
- An edge may be sewn to several others, but to only one at each point. A panel may be sewn to
  itself, as a tube.
- In a `center` line, `left` comes before `top`. Its point has to be on the panel even in a
  direction that stripes leave free.
- Problems are reported in stages: malformed lines, settings (with the motif and the gap), panels,
  seams, centers, panels too wide or too long for the roll, and contradictions. Each group of sewn
  panels reports one contradiction at a time.
- A panel's size is judged without its seams and its center. If it fits by itself, but they turn it
  or move it so that it runs off the roll's end, only the roll's line is blamed.
- A ticket is refused if the shortest layout that was found is longer than the roll. Unless rule 11
  covers it, a shorter one might exist. The length that's given is the upright layout's, if that's
  the one that a longer roll would get.
- The layout that's found with each sewn group's first panel as far up and left as it can go is
  kept, unless a shorter one is found, or README.md's rules on turning call for another.
- A ticket with no `center` line gets the same layout with or without a `motif` line.
- If there are three or more `gap` lines, all are quoted, and the second heads the message. For any
  other setting that's repeated, the last does.
