// Taps and holds, and the buffer that waits for them.
import server/scenarios { CommandResult }
import ./harness { received, rows }
import ./main { expect_result }

// ## What the game receives

// `options` are for l's hold.
fn dual_role(options: Str) -> Text {
  """
    layer base
      a = x
      b = shift
      l = tap esc hold layer nav {options}
      r = tap space hold ctrl
    layer nav
      a = home
    """
}

test "a release before the hold time is a tap, and one at that time is a hold" {
  expect received(dual_role(""), "0 down r, 199 up r") == "199 down space, 199 up space"
  expect received(dual_role(""), "0 down r, 200 up r") == "200 down ctrl, 200 up ctrl"
}

test "time goes on after the last input" {
  expect received(dual_role(""), "5 down r") == "205 down ctrl"
}

test "buffered presses get the meaning that the decision gives them" {
  expect received(dual_role(""), "0 down l, 10 down a, 20 up a, 30 up l")
    == "30 down esc, 30 up esc, 30 down x, 30 up x"
  expect received(dual_role(""), "0 down l, 10 down a, 20 up a, 300 up l")
    == "200 down home, 200 up home"
}

test "a release waits its turn, so a modifier still covers the tap" {
  expect received(dual_role(""), "0 down b, 10 down r, 20 up b, 30 up r")
    == "0 down shift, 30 down space, 30 up space, 30 up shift"
}

test "a plain press that's over in the buffer stays down until its release's turn" {
  expect received(dual_role(""), "0 down l, 10 down b, 50 down r, 60 up b")
    == "200 down shift, 250 down ctrl, 250 up shift"
}

test "a key that another source holds stays down through a tap" {
  expect received(
    "layer base\na = tap ctrl+c hold alt\nb = ctrl",
    "0 down b, 10 down a, 20 up b, 30 up a",
  ) == "0 down ctrl, 30 down c, 30 up c, 30 up ctrl"
}

test "a tapped button can't join a chord that began before it really came up" {
  expect received(
    "layer base\na = tap x hold alt\nb = y\na+b = z",
    "0 down a, 60 down b, 70 up a, 80 down a, 90 up a",
  ) == "70 down x, 70 up x, 70 down y, 90 down x, 90 up x"
}

test "a buffered press counts its hold time from when it went down" {
  expect received(dual_role(""), "0 down l, 50 down r") == "250 down ctrl"
}

test "'or press' holds as soon as another button goes down" {
  expect received(dual_role("or press"), "0 down l, 10 down a, 20 up l, 30 up a")
    == "10 down home, 30 up home"
}

test "'or tap' holds for a whole tap inside it, but not for a roll" {
  expect received(dual_role("or tap"), "0 down l, 10 down a, 20 up a") == "20 down home, 20 up home"
  expect received(dual_role("or tap"), "0 down l, 10 down a, 20 up l, 30 up a")
    == "20 down esc, 20 up esc, 20 down x, 30 up x"
  expect received(dual_role("or tap"), "0 down a, 10 down l, 20 up a, 30 up l")
    == "0 down x, 30 down esc, 30 up esc, 30 up x"
}

// ## Rows and reasons

const early_holds = """
  layer base
    a = x
    b = tap y hold shift or press
    l = tap esc hold layer nav or tap
  layer nav
    a = home
  """

test "a tap says how long it was, and a buffered press says what it waited for" {
  expect rows(early_holds, "0 down l, 10 down a, 30 up l, 40 up a") == [
    "30 down esc 30 l tapped for 30 ms in base",
    "30 up esc 0 l released, ending its tap in base",
    "30 down x 20 a pressed in base; buffered until l was decided",
    "40 up x 0 a released, ending its press in base",
  ]
}

test "a hold says what decided it" {
  expect rows(early_holds, "0 down b") == ["200 down shift 200 b held for 200 ms in base"]
  expect rows(early_holds, "0 down b, 7 down a")
    == ["7 down shift 7 b held in base, as a was pressed meanwhile", "7 down x 0 a pressed in base"]
  expect rows(early_holds, "0 down l, 7 down a, 9 up a, 12 up l") == [
    "9 (layers: base nav) 9 l held in base, as a was tapped meanwhile",
    "9 down home 2 a pressed in nav; buffered until l was decided",
    "9 up home 0 a released, ending its press in nav",
    "12 (layers: base) 0 l released, ending its hold in base",
  ]
}

test "an input says that it was buffered if it waited even 1 ms, and not otherwise" {
  expect rows(early_holds, "0 down l, 29 down a, 30 up l")[2]
    == "30 down x 1 a pressed in base; buffered until l was decided"
  expect rows(early_holds, "0 down l, 30 down a, 30 up l")[2] == "30 down x 0 a pressed in base"
  expect rows(early_holds, "0 down a, 5 down l, 29 up a, 30 up l")[3]
    == "30 up x 1 a released, ending its press in base; buffered until l was decided"
}

// ## Whole runs of the command

test "another button, or a hold time of 0, makes a hold early" with scenarios {
  profile = """
    buttons a l r z
    hold-time 150
    layer base
      a = x
      l = tap tab hold layer nav or tap
      r = tap space hold shift or press
      z = tap e hold alt after 0
    layer nav
      a = home
    """
  expected = """
    time  event       delay  reason
      30  down home      20  a pressed in nav; buffered until l was decided
      30  up home         0  a released, ending its press in nav
     120  down shift     20  r held in base, as a was pressed meanwhile
     120  down x          0  a pressed in base
     130  up shift        0  r released, ending its hold in base
     140  up x            0  a released, ending its press in base
     349  down space    149  r tapped for 149 ms in base
     349  up space        0  r released, ending its tap in base
     550  down shift    150  r held for 150 ms in base
     550  up shift        0  r released, ending its hold in base
     600  down alt        0  z held for 0 ms in base
     600  up alt          0  z released, ending its hold in base

    12 key events, delayed by at most 150 ms.
    No key remains pressed.

    """
  inputs = "0 down l, 10 down a, 30 up a, 60 up l, 100 down r, 120 down a, 130 up r, 140 up a, "
    + "200 down r, 349 up r, 400 down r, 550 up r, 600 down z, 600 up z"
  expect_result("", profile, inputs, CommandResult { stdout: expected })
}

test "a tap doesn't wait for a later press to be decided" with scenarios {
  profile = """
    buttons a l start
    layer base
      l = tap tab hold layer items or tap
      start = tap esc hold ctrl+s after 500
    layer items
      a = 1
    """
  expected = """
    time  event      delay  reason
      50  down tab      50  l tapped for 50 ms in base
      50  up tab         0  l released, ending its tap in base
     510  down ctrl    500  start held for 500 ms in base
     510  down s       500  start held for 500 ms in base
     600  up s           0  start released, ending its hold in base
     600  up ctrl        0  start released, ending its hold in base

    6 key events, delayed by at most 500 ms.
    No key remains pressed.

    """
  expect_result("", profile, "0 down l, 10 down start, 50 up l, 600 up start", CommandResult {
    stdout: expected,
  })
}

test "a press that's rolled into a tap doesn't get the tap's keys" with scenarios {
  profile = """
    buttons a b
    key-time 17
    layer base
      a = tap ctrl+c hold alt
      b = w
    """
  expected = """
    time  event      delay  reason
      50  down ctrl     50  a tapped for 50 ms in base
      50  down c        50  a tapped for 50 ms in base
      67  up c          17  a released, ending its tap in base; held back 17 ms to keep c down
      67  up ctrl       17  a released, ending its tap in base; held back 17 ms to keep ctrl down
      67  down w        27  b pressed in base; buffered until a was decided; held back 17 ms behind up ctrl
      90  up w           0  b released, ending its press in base

    6 key events, delayed by at most 50 ms.
    No key remains pressed.

    """
  expect_result("", profile, "0 down a, 40 down b, 50 up a, 90 up b", CommandResult {
    stdout: expected,
  })
}

test "a tap is a stroke of its own, even as a chord or from the buffer" with scenarios {
  profile = """
    buttons a b c d s
    layer base
      a = tap e hold alt
      b = e
      c+d = tap x hold y
      s = tap esc hold ctrl after 500
    """
  expected = """
    time  event      delay  reason
      50  down e        50  a tapped for 50 ms in base
      50  up e           0  a released, ending its tap in base
      50  down e        10  b pressed in base; buffered until a was decided
      90  up e           0  b released, ending its press in base
    1500  down ctrl    500  s held for 500 ms in base
    1500  down x       100  c+d tapped for 30 ms in base; buffered until s was decided
    1500  up x          70  d released, ending the tap of c+d in base; buffered until s was decided
    1500  down e        80  b pressed in base; buffered until s was decided
    1640  down alt     200  a held for 200 ms in base
    1640  up e         190  b released, ending its press in base; buffered until a was decided
    1700  up ctrl        0  s released, ending its hold in base
    1800  up alt         0  a released, ending its hold in base

    12 key events, delayed by at most 500 ms.
    No key remains pressed.

    """
  inputs = "0 down a, 40 down b, 50 up a, 90 up b, 1000 down s, 1400 down c, 1410 down d, "
    + "1420 down b, 1430 up d, 1440 down a, 1450 up b, 1460 up c, 1700 up s, 1800 up a"
  expect_result("--all", profile, inputs, CommandResult { stdout: expected })
}

test "a tap that starts a macro doesn't keep other events out of it" with scenarios {
  profile = """
    buttons a b
    layer base
      a = tap macro hello hold alt
      b = w
    macro hello
      tap h for 20
    """
  expected = """
    time  event   delay  reason
      50  down h     50  a tapped for 50 ms in base, starting macro hello
      50  down w     10  b pressed in base; buffered until a was decided
      70  up h       50  20 ms into macro hello (a at 0)
      90  up w        0  b released, ending its press in base

    4 key events, delayed by at most 50 ms.
    No key remains pressed.

    """
  inputs = "0 down a, 40 down b, 50 up a, 90 up b"
  expect_result("", profile, inputs, CommandResult { stdout: expected })
}
