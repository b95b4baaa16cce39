#!/bin/sh
# Runs the built program on long recordings, where anything quadratic would never finish.
set -eu

# Each case begins with this, in a new and empty folder, so it has only the files that it writes.
top=$PWD
begin_case() {
  echo "$1"
  cd "$top"
  rm -rf case
  mkdir case
  cd case
}

# Checks that the file $1 ends with the lines that follow.
expect_ending() {
  file=$1
  shift
  printf '%s\n' "$@" > expected
  tail -n $# "$file" | diff expected -
}

# Checks that the file $1 has $2 lines that match the pattern $3.
expect_count() {
  count=$(grep -c -- "$3" "$1" || true)
  [ "$count" = "$2" ] || { echo "expected $2 lines like '$3', but got $count"; exit 1; }
}

begin_case 'Half a million inputs wait in the buffer behind one undecided press.'
cat > profile <<'END'
buttons a b l
layer base
  a = tap x hold shift after 1000000000000000
  l = y
  l+b = z
END
awk 'BEGIN {
  print "0 down a"
  for (at = 1; at <= 250000; at++) { print at " down l"; print at " up l" }
  print "300000 up a"
}' > presses
"$PROGRAM" profile presses > out
expect_ending out '500,002 key events, delayed by at most 300000 ms.' 'No key remains pressed.'

begin_case 'A quarter of a million taps of one key, rolled together in pairs, each last 0 ms.'
cat > profile <<'END'
buttons a b
layer base
  a = tap x hold y
  b = tap x hold z
END
awk 'BEGIN {
  for (at = 0; at < 500000; at += 4) {
    print at " down a"; print at + 1 " down b"; print at + 2 " up a"; print at + 3 " up b"
  }
}' > presses
"$PROGRAM" --poll 1 profile presses > out || [ $? = 4 ]
expect_count out 250000 '^  x down for 0 ms at '

begin_case 'A quarter of a million runs of one macro all hold the same key.'
cat > profile <<'END'
buttons b l
layer base
  b = macro long
  l+b = z
macro long
  press w
  wait 1000000000000000
END
awk 'BEGIN { for (at = 0; at < 250000; at++) { print at " down b"; print at " up b" } }' > presses
"$PROGRAM" profile presses > out
expect_ending out '2 key events, delayed by at most 0 ms.' 'No key remains pressed.'

begin_case 'The longest macro begins after the latest time, having waited 50 ms for a chord.'
cat > profile <<'END'
buttons b l
layer base
  b = macro long
  l+b = z
macro long
  press w
  wait 1000000000000000
END
echo '1000000000000000 down b' > presses
"$PROGRAM" profile presses > out
expect_count out 1 '^2000000000000050  up w '

begin_case 'The longest key time holds back half a million events, which rows in parentheses pass.'
cat > profile <<'END'
buttons a b
key-time 1000
layer base
  a = x
  b = none
END
awk 'BEGIN {
  for (at = 0; at < 500000; at++) {
    print at (at % 2 ? " up a" : " down a"); print at " down b"; print at " up b"
  }
}' > presses
"$PROGRAM" --all --poll 1000 profile presses > out
expect_ending out \
  '500,000 key events, delayed by at most 499499001 ms.' \
  'No key remains pressed.' \
  "A game that polls every 1000 ms misses no key event. Combinations of keys aren't checked."

begin_case 'With no key time, half a million presses and gaps of 1 ms are all too short.'
cat > profile <<'END'
buttons a b
layer base
  a = x
  b = none
END
awk 'BEGIN {
  for (at = 0; at < 500000; at++) {
    print at (at % 2 ? " up a" : " down a"); print at " down b"; print at " up b"
  }
}' > presses
"$PROGRAM" --poll 1000 profile presses > out || [ $? = 4 ]
expect_count out 499999 '^  x .* for 1 ms at '

begin_case 'A quarter of a million runs of 200,000 moves are each stopped with a key down.'
awk 'BEGIN {
  print "buttons a"; print "layer base"; print "a = macro fire while held"; print "macro fire"
  for (shot = 0; shot < 100000; shot++) print "tap f for 2"
}' > profile
awk 'BEGIN {
  for (at = 0; at < 2500000; at += 10) { print at " down a"; print at + 3 " up a" }
}' > presses
"$PROGRAM" profile presses > out
expect_ending out '1,000,000 key events, delayed by at most 0 ms.' 'No key remains pressed.'
