# Up to three shots, for as long as x is held.
buttons x

layer base
  x = macro burst while held

macro burst
  tap f for 20
  wait 80
  tap f for 20
  wait 80
  tap f for 20
