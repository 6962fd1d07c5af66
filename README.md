# cutplan

cutplan tells an upholsterer where to cut each panel from a roll of fabric, and how much cloth the
job takes. You write a cutting ticket, which is a text file that describes the roll, the panels and
the seams between them. cutplan lays the panels out so that each faces the way that you asked, the
pattern carries on across every seam, and any motif falls where you want it. If that can't be done,
it shows you the lines to blame.

## Running it

The file examples/chair.ticket asks for the back and the seat of a chair, in a patterned velvet:

    units cm
    roll width 137 length 500
    repeat along 32 across 34.25
    nap yes
    margin 1.5
    panel back 60 x 70 facing up
    panel seat 60 x 55 facing up
    seam back.bottom to seat.top

From the top of this project, build the program and run it on that ticket:

    stet build -o tmp/cutplan
    tmp/cutplan examples/chair.ticket

It prints where to cut each panel:

    Lay the roll face up, with its cut end at the top. Measure across from its left
    edge, and along from its cut end. A panel faces the way that its top points.

    panel  facing  across (cm)    along (cm)
    back   up      0 to 60        0 to 70
    seat   up      68.5 to 128.5  3 to 58

    Length used: 70 cm of 500 cm

There's a larger job in examples/armchair.ticket. Give `-` in place of a file to read the ticket
from standard input. The exit code is 0 for a layout, 1 for a ticket that's refused, 2 for a wrong
command line or an unreadable file, and 3 if the layout couldn't be written out.

## Writing a ticket

Lines may come in any order, and `#` starts a comment. Numbers have up to four decimal places. A
no-break space, or any other Unicode space (category Zs), counts as an ordinary one, and so is never
part of a name. Each of the first five lines below has to appear once.

| Line | Meaning |
|-|-|
| `units mm`, `cm` or `inches` | Every number is in this unit. |
| `roll width W length L` | This is the usable cloth, without its selvedges. |
| `repeat along A across B` | The design recurs after these distances, and both have to be stated. For stripes, write `none` for the direction that they run in. For a half-drop design, give the distance across to the next motif at the same height. For plain cloth, write `repeat none`. |
| `nap yes` or `no` | With nap, every panel has to say which way it faces. |
| `margin M` | The stitching line is this far inside the cut edge. |
| `panel NAME W x H` | A panel is cut to this size, margins included. Add `facing up`, `down`, `left` or `right` to say where its top points, where `up` is toward the roll's cut end. That's obeyed with or without nap. A panel with no facing may be turned to save cloth. |
| `seam A.SIDE to B.SIDE` | These two edges are sewn together. A side is the `top`, `bottom`, `left` or `right` of the upright panel. |
| `motif along A across B` | One motif has its middle this far from the cut end and the left edge. The numbers may be negative, for a motif that's off the cloth. For stripes, write `none` just where the repeat has it, and give the middle of a stripe. The line is optional, may appear once, and is refused on plain cloth. |
| `center NAME` | The middle of a motif goes at the middle of this panel. See "Placing the motif". |
| `gap G` | At least this much waste, which may be 0, is left between any two panels. The line is optional, and may appear once. See "Room for the shears". |

If a seam's edges differ in length, add `centered` or `offset N`. Hold the first panel upright and
lay the second against it. N is how far the second edge begins below, or to the right of, the start
of the first, and it may be negative.

A seam whose stitching lines don't meet is refused, and so are two that sew the same part of an
edge. Either message quotes the margin, and every panel that its seams join.

Every seam in the ticket is matched. Some can't all be, such as the three at the corner of a box, so
leave out those where you accept a break. A contradiction is narrowed down to the lines that cause
it. With the panels as they're written, facings included, the quoted seams can't all be matched, but
with any one left out, the rest can. The last of them heads the message, and the panels that they
join are quoted if their sizes or facings matter.

If you copy the ticket above to a file named `chair`, and add `seam seat.bottom to back.top`, you
get:

    chair:9: the pattern can't be matched: with 'back' facing up, this loop of seams ends up out of step by 9 cm along the roll
      3 | repeat along 32 across 34.25
      5 | margin 1.5
      6 | panel back 60 x 70 facing up
      7 | panel seat 60 x 55 facing up
      8 | seam back.bottom to seat.top
      9 | seam seat.bottom to back.top

A panel that can't be cut from the roll, in any facing that its line allows, is pointed to before
any contradiction. If it's too long, the message gives its least length in a facing that's narrow
enough. Typing 700 for 70 gives:

    chair:6: 'back' needs 700 cm along the roll, which is only 500 cm long
      2 | roll width 137 length 500
      6 | panel back 60 x 700 facing up

## Placing the motif

Say where the motif is on the roll, and then where you want it on each panel that matters. This
chair has one 28 cm below the top of its back, and a line of them down the middle of its seat:

    units cm
    roll width 100 length 500
    repeat along 64 across 68.5
    motif along 30 across 50
    nap yes
    margin 1.5
    panel back 66 x 72 facing up
    panel seat 66 x 60 facing up
    seam back.bottom to seat.top
    center back top 28
    center seat sideways

Its table is below. The length used counts any cloth that's skipped.

    panel  facing  across (cm)  along (cm)
    back   up      17 to 83     2 to 74
    seat   up      17 to 83     135 to 195

    Length used: 195 cm of 500 cm

| Line | Where the middle of a motif goes, with the panel held upright |
|-|-|
| `center back` | At the middle of the panel. |
| `center back left 20 top 28` | 20 from the left cut edge and 28 below the top one. A part that's left out means halfway. Each runs from 0 to the panel's width or height. |
| `center back sideways` | Halfway between left and right, at any height, even beyond the panel. |

These turn with the panel, and a panel with no facing may be turned to any that works. On stripes,
only the direction that has a repeat is fixed. A `center` line needs a `motif` line, and a panel may
have only one. A `motif` line by itself doesn't change the layout.

Seams carry the pattern on from a centered panel, so several sewn panels can only be centered if
they agree. Centers that can't be met within the roll's width are narrowed down with the seams, in
the same way. If this ticket is saved as `chair`, changing its last line to `center seat` gives:

    chair:11: the motif can't be placed: with 'back' facing up, these centers are out of step by 7 cm along the roll
       3 | repeat along 64 across 68.5
       4 | motif along 30 across 50
       6 | margin 1.5
       7 | panel back 66 x 72 facing up
       8 | panel seat 66 x 60 facing up
       9 | seam back.bottom to seat.top
      10 | center back top 28
      11 | center seat

A center that pushes its own panel off the side of the roll is blamed alone. If centering only makes
the layout too long, the roll's line is blamed.

## Room for the shears

Panels may be laid edge to edge, unless the ticket has a line such as `gap 1`. Then every two panels
have at least that much between them, either across the roll or along it. Exactly the gap is enough,
and the diagonal from corner to corner doesn't count. `gap 0` is the same as no `gap` line.

None is needed at the roll's sides, at its cut end or after the last panel, so a panel that fits the
roll by itself still fits. The table shows each panel at its own size, without the waste. With
`gap 1`, two arms just fit across plain cloth that's 121 cm wide:

    panel      facing  across (cm)  along (cm)
    left-arm   up      0 to 60      0 to 40
    right-arm  up      61 to 121    0 to 40

On a narrower roll, one goes further along, from 41 to 81. If the gaps make the layout too long, the
roll's line is blamed.

Seams and centers are still met, and cloth that the pattern skips counts toward the gap. Where
that's too little, a panel that has to keep in step moves by whole repeats. So the first ticket on
this page takes the same 70 cm with `gap 1`, but 154 cm with `gap 10`.

## How much cloth it takes

On patterned cloth, stripes included, a ticket of up to five panels that seams join into one group
gets the shortest layout that meets its centers and leaves its gaps, in any facing that's open to its
panels. No layout that's as short turns fewer panels. If it's refused for length, then no layout
fits the roll, and the message gives the least length that would do.

Any other ticket gets the shortest layout that a search finds, and is refused if that's longer than
the roll, though a shorter one might exist. The search first cuts each sewn group's first panel as
far up and left as it can go, and only shifts the groups from there if that saves cloth. It takes a
few seconds at most for a real job, and the same ticket always gets the same answer.

A panel with no facing is only turned if the layout is then shorter than the one for the same ticket
with `facing up` on every such panel, or if that ticket has none. If the turns would save nothing,
you get that upright layout. Leaving out every facing never costs more cloth than writing
`facing up` on every panel. Looking for both layouts takes up to twice as long.

Leaving out only some facings can cost a little. If a ticket states any facing, and its layout turns
no panel, it keeps that layout, even if `facing up` on the rest would give a shorter one.

A layout begins at the cut end, unless a center fixes its place along the roll. Then it skips less
than one repeat. That holds before two layouts are compared, and for the length in a refusal.

## What's proved and what's tested

What's proved holds for every ticket, and `stet prove` checks it. What's only tested has been tried
on many tickets, by `stet test --scripts`.

### Proved

**A ticket is read as it's written** (src/parse.stet, in the terms of src/wording.stet). If it's
accepted, then each setting, size, facing, seam, motif, center and gap is just what its line says,
and no number is rounded. With no `gap` line, the gap is 0. A seam or a center is for the panels that
it names, and no two panels share a name. Every line that isn't blank or a comment keeps to the
grammar, and none is overlooked. Only a line feed counts as the end of a line, and any of Unicode's
spaces ends a word.

**A printed layout keeps the rules** (src/layout.stet, in the terms of src/promises.stet). They're
checked on every run, and it's proved that the check passes exactly those layouts that keep them.

- Each panel has one place, on the roll, and no two panels share any cloth.
- No part of a panel is closer to another panel than the gap: there's at least that much between
  them, either across the roll or along it.
- Each panel that asks for a facing has it. On napped cloth, every panel asks for one.
- At every point of a seam, the second panel shows just what the first would have shown if it had
  carried on past the stitching line.
- Each centered panel has the middle of a motif, or of a stripe, exactly where its line asks.

**A printed layout begins as near to the cut end as it can** (src/plan.stet). It couldn't be moved
toward the cut end, as a whole, and still keep those rules.

**The table shows that layout** (src/report.stet, in the terms of src/printout.stet). Each panel has
one row, with its name, its facing and exactly where it begins and ends, in the ticket's unit. The
length used ends exactly where the last panel does. Apart from help, nothing else goes to standard
output, and a refused ticket prints nothing there (src/main.stet).

**A panel is blamed for its size just when it doesn't fit** (src/misfits.stet and src/plan.stet).
Once a ticket has been read, every panel that can't be cut from the roll, in any facing that its
line allows, is blamed. If there are any, nothing else is. A panel that fits by itself is never
blamed for its size, however large the gap.

**A contradiction is a real one** (src/blame.stet and src/plan.stet). Seams and centers are only
blamed for a contradiction if they can't all be met within the roll's width, with the panels facing
as you asked. This takes the design to recur only as the `repeat` line says. On a symmetrical or
half-drop design, a seam or a center that would work may still be refused.

**A job that can be done is only refused for length** (src/plan.stet). If a ticket has been read,
each panel fits the roll, and its seams and centers can all be met, then it's only refused if the
layout that was found runs off the roll's end. Another layout might still fit.

These last three cover the decision to refuse, and what's blamed. That the message then shows the
right lines is only tested.

### Only tested

- **A layout is found.** If the search proposed one that broke a rule, the program would stop with a
  panic and print no layout. No proof rules out a panic outside the check, or says that the program
  finishes.
- **A layout is short.** Five sewn panels or fewer get the shortest there is, a gap moves panels no
  further apart than it has to, and the length in a refusal counts no needless strip at the cut end.
- **A panel is only turned to save cloth.** Leaving out every facing costs none, and a shortest
  layout turns as few panels as it can.
- **A well-formed ticket is accepted.** Seams that couldn't be sewn on any cloth are refused, such
  as two on the same part of an edge. So are a second center for a panel, a point that's off its
  panel, and a second `gap` line.
- **Some lines don't change the layout.** They are a `motif` line with no `center` line, `gap 0`,
  and any gap on a ticket of one panel.
- **The list of Unicode's spaces is right.** It's compared with the library's, for every character
  beyond ASCII.
- **A comment can't hide a line** behind another kind of line break, such as a lone CR.
- **The rest of a refusal is right.** Each quoted seam and center is needed, and the panels and
  settings that it depends on are quoted. A malformed ticket has the right line blamed. The reason
  that's given is true, such as too wide or too long and by how much.
- **The command behaves as this page shows.** That covers the words above the table, the order of
  its rows, how its columns line up, the exit codes, and reading the file that was named.

Layouts and refusals are compared with a slow model, which shares no code with the program. It tries
every place and facing for thousands of small random tickets with seams, centers and gaps. Hundreds
of larger tickets, with four decimal places, are made either to match exactly or to miss by a known
amount. The scripts in test/ run the built program on up to 2,000 panels, and time it.
