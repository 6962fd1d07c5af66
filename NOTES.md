# Notes

## Open questions about the spec
- **Does a facing count on fabric without nap?** The spec only binds it on napped fabric. A print
  can have a right way up too, so a facing that's written down is always obeyed. Only a panel that
  has none may be turned, and on napped fabric every panel has to have one.
- **Is the repeat one distance or two?** The spec names one, but a design also recurs across the
  roll, and ignoring that would break the match. A ticket states both, and either may be `none`.
- **Is a panel's size its cut size or its finished size?** It's taken as the cut size, since the
  spec puts the stitching line inside the cut edge.

## Rules that must always hold
1. Every panel is cut once, at its full size, from cloth that's on the roll and that no other panel
   uses.
2. Every panel faces the way that I asked, even when turning it would save cloth.
3. At every seam, the pattern carries on unbroken across the stitching line.
4. The length that's reported is the length that the layout takes.
5. A malformed or contradictory ticket gets no layout, and I'm shown the lines to blame.
6. I'm never told that my seams contradict each other when they can all be matched.

## Other rules
- No number may be larger than 1,000,000, which keeps the arithmetic exact. Nothing is rounded, and
  a match has no tolerance.
- A design is never assumed to be symmetrical, so a seam that would turn it doesn't match, even on
  stripes.
- On plain cloth, a seam asks nothing of its panels' places or facings, even with nap.
- A panel's name is one word, with no dot, `#` or control character. Case matters.
- A panel that's sewn has to be more than two margins wide and high.
- An edge may be sewn to several others, but to only one at each point. A panel may be sewn to
  itself, as a tube.
- Problems are reported in stages: malformed lines, settings, panels, seams, panels too wide for the
  roll, and contradictions. Each group of sewn panels reports one contradiction at a time.
- A ticket is refused if the shortest layout that was found is longer than the roll, though a
  shorter one might exist.
- Panels may touch. No cloth is left between them for the shears.
