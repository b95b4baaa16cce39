# Tap the inventory button, and then jump with a press that's over before its chord time.
0 down l
80 up l
85 down a
125 up a

# Tap it again, and start walking at once.
300 down l
380 up l
385 down up
500 up up
