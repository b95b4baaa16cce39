# A dozen buttons that stand in for a keyboard.
buttons a b x y up down left right l r start select
keys mouse1
hold-time 200
chord-time 50

layer base
  up     = w
  left   = a
  down   = s
  right  = d
  a      = space
  b      = mouse1
  x      = e
  y      = macro dash
  a+b    = r                                  # reload
  l      = tap tab hold layer items or tap
  r      = shift
  start  = tap esc hold ctrl+s after 500      # menu, or quick save
  select = layer chat

layer items
  a = 1
  b = 2
  x = 3
  y = 4

layer chat
  a = macro good-game
  b = none

macro dash
  press shift
  tap space for 40
  wait 160
  release shift

macro good-game
  tap t for 20
  wait 50
  tap g for 20
  wait 20
  tap g for 20
  tap enter for 20
