# An armchair in a patterned velvet.
units cm
roll width 137 length 800
repeat along 32 across 34.25
nap yes
margin 1.5

panel inside-back   66 x 72 facing up
panel seat          66 x 60 facing up
panel front-border  66 x 18 facing up
panel left-arm      58 x 50 facing up
panel right-arm     58 x 50 facing up
panel outside-back  70 x 85 facing up
panel left-side     64 x 55 facing up
panel right-side    64 x 55 facing up

# The pattern flows down the front, and wraps around the back.
seam inside-back.bottom to seat.top
seam seat.bottom        to front-border.top
seam outside-back.left  to left-side.right  offset 30
seam outside-back.right to right-side.left  offset 30
