#!/bin/sh
# Runs the built program on long recordings, where anything quadratic would never finish.
set -eu

cat > profile <<'END'
buttons a b l
layer base
  a = tap x hold shift after 1000000000000000
  b = macro long
  l = y
  l+b = z
macro long
  press w
  wait 1000000000000000
END

expect_ending() {
  "$PROGRAM" profile presses > out
  printf '%s\nNo key remains pressed.\n' "$1" > expected
  tail -n 2 out | diff expected -
}

# Half a million inputs wait in the buffer behind one undecided press.
awk 'BEGIN {
  print "0 down a"
  for (at = 1; at <= 250000; at++) { print at " down l"; print at " up l" }
  print "300000 up a"
}' > presses
expect_ending '500,002 key events, delayed by at most 300000 ms.'

# A quarter of a million taps of one key, rolled together in pairs, each last 0 ms.
printf 'buttons a b\nlayer base\na = tap x hold y\nb = tap x hold z\n' > rolled
awk 'BEGIN {
  for (at = 0; at < 500000; at += 4) {
    print at " down a"; print at + 1 " down b"; print at + 2 " up a"; print at + 3 " up b"
  }
}' > presses
[ "$("$PROGRAM" --poll 1 rolled presses | grep -c '^  x down for 0 ms at ')" = 250000 ]

# A quarter of a million runs of one macro all hold the same key.
awk 'BEGIN { for (at = 0; at < 250000; at++) { print at " down b"; print at " up b" } }' > presses
expect_ending '2 key events, delayed by at most 0 ms.'

# The longest macro begins at the latest time.
printf '1000000000000000 down b\n' > presses
"$PROGRAM" profile presses | grep -q '^2000000000000050  up w '

# The longest key time holds back half a million events, which as many rows in parentheses pass.
printf 'buttons a b\nkey-time 1000\nlayer base\na = x\nb = none\n' > paced
awk 'BEGIN {
  for (at = 0; at < 500000; at++) {
    print at (at % 2 ? " up a" : " down a"); print at " down b"; print at " up b"
  }
}' > presses
"$PROGRAM" --all --poll 1000 paced presses > out
tail -n 3 out > ending
diff - ending <<'END'
500,000 key events, delayed by at most 499499001 ms.
No key remains pressed.
A game that polls every 1000 ms misses no key event. Combinations of keys aren't checked.
END

# Without the key time, every one of those presses and gaps is too short.
grep -v key-time paced > unpaced
[ "$("$PROGRAM" --poll 1000 unpaced presses | grep -c '^  x .* for 1 ms at ')" = 499999 ]

# A quarter of a million runs of a macro with 200,000 moves are each stopped with a key down.
awk 'BEGIN {
  print "buttons a"; print "layer base"; print "a = macro fire while held"; print "macro fire"
  for (shot = 0; shot < 100000; shot++) print "tap f for 2"
}' > profile
awk 'BEGIN { for (at = 0; at < 2500000; at += 10) { print at " down a"; print at + 3 " up a" } }' > presses
expect_ending '1,000,000 key events, delayed by at most 0 ms.'
