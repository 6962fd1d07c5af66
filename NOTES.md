# Notes

## Open questions about the spec
- **Does a facing count on fabric without nap?** The spec only binds it on napped fabric. A print
  can have a right way up too, so a facing that's written down is always obeyed. Only a panel that
  has none may be turned, and on napped fabric every panel has to have one.
- **Is the repeat one distance or two?** The spec names one, but a design also recurs across the
  roll, and ignoring that would break the match. A ticket states both, and either may be `none`.
- **Is a panel's size its cut size or its finished size?** It's taken as the cut size, since the
  spec puts the stitching line inside the cut edge.

## Rules that must always hold
1. Every panel is cut once, at its full size, from cloth that's on the roll and that no other panel
   uses.
2. Every panel faces the way that I asked, even when turning it would save cloth.
3. At every seam, the pattern carries on unbroken across the stitching line.
4. The length that's reported is the length that the layout takes.
5. A malformed or contradictory ticket gets no layout, and I'm shown the lines to blame.
6. I'm never told that my seams contradict each other when they can all be matched.
