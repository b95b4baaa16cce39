# Reload with a chord, and then jump with one of its buttons.
0 down a
20 down b
90 up a
100 up b
300 down a
400 up a

# Choose an item, and let go of the layer first.
1000 down l
1150 down x
1230 up l
1260 up x

# Dash while sprinting, and stop sprinting halfway.
2000 down r
2050 down y
2080 up y
2100 up r
