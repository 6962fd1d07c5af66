units cm
roll width 137 length 500
repeat along 32 across 34.25
nap yes
margin 1.5
panel back 60 x 70 facing up
panel seat 60 x 55 facing up
seam back.bottom to seat.top
