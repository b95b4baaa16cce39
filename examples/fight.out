time  event       delay  reason
  20  down r         20  a+b pressed in base; waited 20 ms for a chord
  90  up r            0  a released, ending the press of a+b in base
 350  down space     50  a pressed in base; waited 50 ms for a chord
 400  up space        0  a released, ending its press in base
1200  down 3         50  x pressed in items; buffered until l was decided
1260  up 3            0  x released, ending its press in items
2000  down shift      0  r pressed in base
2050  down space      0  y pressed in base, starting macro dash
2090  up space        0  40 ms into macro dash (y at 2050)
2250  up shift        0  200 ms into macro dash (y at 2050)

10 key events, delayed by at most 50 ms.
No key remains pressed.
