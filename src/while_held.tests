// Macros that run `while held`.
import server/scenarios { CommandResult }
import ./harness { rows }
import ./main { expect_result }

// ## Rows and reasons

const charging = """
  layer base
    a = macro charge while held
    b = shift
  macro charge
    press ctrl+shift+w
    release ctrl
    press ctrl
    wait 50
    tap x
  """

test "a stopped run lets go of its keys, last pressed first, but not of another source's" {
  expect rows(charging, "0 down a, 5 down b, 10 up a")[6..] == [
    "10 (macro charge stops) 0 a released, ending its press in base",
    "10 up ctrl 0 a released, ending its press in base",
    "10 up w 0 a released, ending its press in base",
    "10 (shift stays down) 0 a released, ending its press in base; b holds it too",
  ]
}

test "a stopped run's keys get their key time, and its stop isn't held back" {
  expect rows("key-time 30 w\n{charging}", "0 down a, 10 up a")[5..] == [
    "10 (macro charge stops) 0 a released, ending its press in base",
    "10 up ctrl 0 a released, ending its press in base",
    "30 up w 20 a released, ending its press in base; held back 20 ms to keep w down",
    "30 up shift 20 a released, ending its press in base; held back 20 ms behind up w",
  ]
}

test "a run whose button never comes up goes to its end, and goes first in a tie" {
  inputs = "0 down a, 50 down b"
  expect rows(charging, inputs) == rows(charging.replace(" while held", ""), inputs)
}

test "a last wait only leaves something to stop if the run holds a key" {
  bound = "layer base\na = macro m while held\nmacro m\n"
  expect rows(bound + "tap x\nwait 50", "0 down a, 10 up a").size == 2
  expect rows(bound + each("", "wait 50"), "0 down a, 10 up a")
    == ["0 (nothing) 0 a pressed in base, starting macro m"]
  expect rows(bound + "press x\nwait 50", "0 down a, 10 up a")[1..] == [
    "10 (macro m stops) 0 a released, ending its press in base",
    "10 up x 0 a released, ending its press in base",
  ]
}

// ## Whole runs of the command

const burst = """
  macro burst
    tap f for 20
    wait 80
    tap f for 20
    wait 80
    tap f for 20
  """

test "a release stops a macro that runs while held, and holding doesn't repeat it" with scenarios {
  profile = """
    buttons a x
    layer base
      x = macro burst while held
      a = macro burst
    {burst}
    """
  expected = """
    time  event   delay  reason
       0  down f      0  x pressed in base, starting macro burst
      20  up f        0  20 ms into macro burst (x at 0)
     100  down f      0  100 ms into macro burst (x at 0)
     120  up f        0  120 ms into macro burst (x at 0)
    1000  down f      0  x pressed in base, starting macro burst
    1020  up f        0  20 ms into macro burst (x at 1000)
    1100  down f      0  100 ms into macro burst (x at 1000)
    1120  up f        0  120 ms into macro burst (x at 1000)
    1200  down f      0  200 ms into macro burst (x at 1000)
    1220  up f        0  220 ms into macro burst (x at 1000)

    10 key events, delayed by at most 0 ms.
    No key remains pressed.

    """
  expect_result("", profile, "0 down x, 150 up x, 1000 down x, 1600 up x", CommandResult {
    stdout: expected,
  })
}

test "a release leaves another run of the same macro alone" with scenarios {
  profile = """
    buttons a x
    layer base
      x = macro burst while held
      a = macro burst
    {burst}
    """
  expected = """
    time  event                delay  reason
       0  down f                   0  a pressed in base, starting macro burst
      20  up f                     0  20 ms into macro burst (a at 0)
      50  down f                   0  x pressed in base, starting macro burst
      70  up f                     0  20 ms into macro burst (x at 50)
      80  (macro burst stops)      0  x released, ending its press in base
     100  down f                   0  100 ms into macro burst (a at 0)
     120  up f                     0  120 ms into macro burst (a at 0)
     200  down f                   0  200 ms into macro burst (a at 0)
     220  up f                     0  220 ms into macro burst (a at 0)

    8 key events, delayed by at most 0 ms.
    No key remains pressed.

    """
  expect_result("--all", profile, "0 down a, 40 up a, 50 down x, 80 up x", CommandResult {
    stdout: expected,
  })
}

test "moves that are due at the release are made, and a finished run has no stop" with scenarios {
  profile = """
    buttons x
    layer base
      x = macro combo while held
    macro combo
      tap q
      wait 60
      tap e
      wait 60
      tap r
    """
  expected = """
    time  event                delay  reason
       0  down q                   0  x pressed in base, starting macro combo
       0  up q                     0  x pressed in base, starting macro combo
      59  (macro combo stops)      0  x released, ending its press in base
     200  down q                   0  x pressed in base, starting macro combo
     200  up q                     0  x pressed in base, starting macro combo
     260  down e                   0  60 ms into macro combo (x at 200)
     260  up e                     0  60 ms into macro combo (x at 200)
     260  (macro combo stops)      0  x released, ending its press in base
     400  down q                   0  x pressed in base, starting macro combo
     400  up q                     0  x pressed in base, starting macro combo
     460  down e                   0  60 ms into macro combo (x at 400)
     460  up e                     0  60 ms into macro combo (x at 400)
     520  down r                   0  120 ms into macro combo (x at 400)
     520  up r                     0  120 ms into macro combo (x at 400)

    12 key events, delayed by at most 0 ms.
    No key remains pressed.

    """
  expect_result(
    "--all",
    profile,
    "0 down x, 59 up x, 200 down x, 260 up x, 400 down x, 520 up x",
    CommandResult { stdout: expected },
  )
}

test "a chord's first release stops its run, though its layer has closed" with scenarios {
  profile = """
    buttons a b l
    layer base
      l = layer fight
      a = space
    layer fight
      a+b = macro burst while held
    {burst}
    """
  expected = """
    time  event                 delay  reason
       0  (layers: base fight)      0  l pressed in base
      30  down f                   20  a+b pressed in fight, starting macro burst; waited 20 ms for a chord
      50  up f                     20  20 ms into macro burst (a+b at 10)
      60  (layers: base)            0  l released, ending its press in base
     130  down f                   20  100 ms into macro burst (a+b at 10)
     150  up f                     20  120 ms into macro burst (a+b at 10)
     170  (macro burst stops)       0  b released, ending the press of a+b in fight

    4 key events, delayed by at most 20 ms.
    No key remains pressed.

    """
  expect_result(
    "--all",
    profile,
    "0 down l, 10 down a, 30 down b, 60 up l, 170 up b, 400 up a",
    CommandResult { stdout: expected },
  )
}

test "a hold can run a macro while held" with scenarios {
  profile = """
    buttons x
    layer base
      x = tap e hold macro burst while held after 100 or press
    {burst}
    """
  expected = """
    time  event                delay  reason
      40  down e                  40  x tapped for 40 ms in base
      40  up e                     0  x released, ending its tap in base
     600  down f                 100  x held for 100 ms in base, starting macro burst
     620  up f                   100  20 ms into macro burst (x at 500)
     650  (macro burst stops)      0  x released, ending its hold in base

    4 key events, delayed by at most 100 ms.
    No key remains pressed.

    """
  expect_result("--all", profile, "0 down x, 40 up x, 500 down x, 650 up x", CommandResult {
    stdout: expected,
  })
}

test "a buffered release stops its run when it leaves the buffer" with scenarios {
  profile = """
    buttons x l
    layer base
      x = macro burst while held
      l = tap tab hold shift
    {burst}
    """
  expected = """
    time  event                delay  reason
       0  down f                   0  x pressed in base, starting macro burst
      20  up f                     0  20 ms into macro burst (x at 0)
     100  down f                   0  100 ms into macro burst (x at 0)
     120  up f                     0  120 ms into macro burst (x at 0)
     170  down tab               140  l tapped for 140 ms in base
     170  up tab                   0  l released, ending its tap in base
     170  (macro burst stops)    120  x released, ending its press in base; buffered until l was decided

    6 key events, delayed by at most 140 ms.
    No key remains pressed.

    """
  expect_result("--all", profile, "0 down x, 30 down l, 50 up x, 170 up l", CommandResult {
    stdout: expected,
  })
}

test "a stopped run leaves another source's key down, and its own get their key time"
    with scenarios {
  profile = """
    buttons x r
    key-time 30 w
    layer base
      x = macro charge while held
      r = shift
    macro charge
      press ctrl+shift+w
      wait 500
      tap f
    """
  expected = """
    time  event                 delay  reason
       0  down ctrl                 0  x pressed in base, starting macro charge
       0  down shift                0  x pressed in base, starting macro charge
       0  down w                    0  x pressed in base, starting macro charge
       5  (shift stays down)        0  r pressed in base; macro charge (x at 0) holds it too
      10  (macro charge stops)      0  x released, ending its press in base
      10  (shift stays down)        0  x released, ending its press in base; r holds it too
      30  up w                     20  x released, ending its press in base; held back 20 ms to keep w down
      30  up ctrl                  20  x released, ending its press in base; held back 20 ms behind up w
     100  up shift                  0  r released, ending its press in base

    6 key events, delayed by at most 20 ms.
    No key remains pressed.

    """
  inputs = "0 down x, 5 down r, 10 up x, 100 up r"
  expect_result("--all", profile, inputs, CommandResult { stdout: expected })
}
