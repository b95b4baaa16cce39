# Press a by itself, and then tap l.
0 down a
60 up a
100 down l
180 up l

# Hold l and press a, but let go of l first.
300 down l
450 down a
600 up l
650 up a
