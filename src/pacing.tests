// Key times, and the events that they hold back.
import server/scenarios { CommandResult }
import ./harness { received, rows }
import ./main { expect_result }

// ## What the game receives

test "a key stays down, and then up, for its key time and no longer" {
  paced = "key-time 17\nlayer base\na = x"
  expect received(paced, "0 down a, 17 up a, 34 down a") == "0 down x, 17 up x, 34 down x"
  expect received(paced, "0 down a, 16 up a, 33 down a") == "0 down x, 17 up x, 34 down x"
}

test "a new press of a key that's only being kept down is a separate stroke" {
  expect received("key-time 17\nlayer base\na = x\nb = x", "0 down a, 1 up a, 2 down b, 3 up b")
    == "0 down x, 17 up x, 34 down x, 51 up x"
}

// ## Rows and reasons

test "a key's own time is named in a tie, unless it's 0" {
  expect rows("key-time 9 x\nlayer base\na = x\nb = y", "0 down a, 1 up a, 2 down b, 3 up b")[2..]
    == [
      "9 down y 7 b pressed in base; held back 7 ms behind up x",
      "9 up y 6 b released, ending its press in base; held back 6 ms behind down y",
    ]
  expect rows("key-time 1\nlayer base\na = x+y", "0 down a, 0 up a")[3]
    == "1 up x 1 a released, ending its press in base; held back 1 ms to keep x down"
}

test "holding back comes last in a reason, and adds to the wait in the buffer" {
  profile =
    "key-time 50 x\nlayer base\na = x\nl = tap esc hold layer nav or tap\nlayer nav\na = home"
  expect rows(profile, "0 down a, 5 down l, 10 up a, 30 up l")[3]
    == "50 up x 40 a released, ending its press in base; buffered until l was decided; held back 20 ms to keep x down"
}

// ## Whole runs of the command

test "an event that's held back says why, and its delay grows" with scenarios {
  profile = """
    buttons a b
    key-time 17
    layer base
      a = tap ctrl+c hold alt
      b = v
    """
  expected = """
    time  event      delay  reason
      80  down ctrl     80  a tapped for 80 ms in base
      80  down c        80  a tapped for 80 ms in base
      97  up c          17  a released, ending its tap in base; held back 17 ms to keep c down
      97  up ctrl       17  a released, ending its tap in base; held back 17 ms to keep ctrl down
      97  down v        12  b pressed in base; held back 12 ms behind up ctrl
     150  up v           0  b released, ending its press in base

    6 key events, delayed by at most 80 ms.
    No key remains pressed.

    """
  expect_result("", profile, "0 down a, 80 up a, 85 down b, 150 up b", CommandResult {
    stdout: expected,
  })
}

test "a key whose time is 0 is held back behind the event before it" with scenarios {
  profile = """
    buttons a l
    key-time 17 tab
    layer base
      l = tap tab hold shift
      a = t
    """
  expected = """
    time  event     delay  reason
      80  down tab     80  l tapped for 80 ms in base
      97  up tab       17  l released, ending its tap in base; held back 17 ms to keep tab down
      97  down t       12  a pressed in base; held back 12 ms behind up tab
      97  up t          7  a released, ending its press in base; held back 7 ms behind down t

    4 key events, delayed by at most 80 ms.
    No key remains pressed.

    """
  expect_result("", profile, "0 down l, 80 up l, 85 down a, 90 up a", CommandResult {
    stdout: expected,
  })
}

test "rows in parentheses keep their times, and hold nothing back" with scenarios {
  profile = """
    buttons a b l r
    key-time 30
    layer base
      a = shift
      b = shift
      l = layer nav
      r = x
    layer nav
      r = home
    """
  expected = """
    time  event               delay  reason
       0  down shift              0  a pressed in base
       2  (shift stays down)      0  b pressed in base; a holds it too
       4  (shift stays down)      0  a released, ending its press in base; b holds it too
      10  (layers: base nav)      0  l pressed in base
      30  up shift               24  b released, ending its press in base; held back 24 ms to keep shift down
      30  down home              18  r pressed in nav; held back 18 ms behind up shift
      30  (layers: base)          0  l released, ending its press in base
      60  up home                25  r released, ending its press in nav; held back 25 ms to keep home down

    4 key events, delayed by at most 25 ms.
    No key remains pressed.

    """
  expect_result(
    "--all",
    profile,
    "0 down a, 2 down b, 4 up a, 6 up b, 10 down l, 12 down r, 30 up l, 35 up r",
    CommandResult { stdout: expected },
  )
}

test "a macro keeps its own clock when its first key is held back" with scenarios {
  profile = """
    buttons a b y
    key-time 20
    layer base
      a = space
      b = e
      a+b = r
      y = macro jump
    macro jump
      tap space for 70
    """
  expected = """
    time  event       delay  reason
      30  down space     30  a pressed in base; waited 30 ms for a chord
      50  up space       20  a released, ending its press in base; held back 20 ms to keep space down
      70  down space     35  y pressed in base, starting macro jump; held back 35 ms to keep space up
     105  up space        0  70 ms into macro jump (y at 35)

    4 key events, delayed by at most 35 ms.
    No key remains pressed.

    """
  expect_result("", profile, "0 down a, 30 up a, 35 down y, 60 up y", CommandResult {
    stdout: expected,
  })
}
