// Macros that run to their ends. while_held.tests has those that a release stops.
import server/scenarios { CommandResult }
import ./harness { received, rows }
import ./main { expect_result }

// ## What the game receives

const scripted = """
  layer base
    a = macro shout
    b = macro sprint
    l = shift
    r = tap esc hold ctrl
  macro shout
    press shift
    tap h for 10
    wait 10
    tap i
    release shift
  macro sprint
    press shift+w
    wait 100
  """

test "a macro runs to its end, whenever its button comes up" {
  expect received(scripted, each("0 down a", "0 down a, 1 up a", "0 down a, 99 up a"))
    == "0 down shift, 0 down h, 10 up h, 20 down i, 20 up i, 20 up shift"
}

test "a macro lets go of what it still holds when it ends" {
  expect received(scripted, "0 down b") == "0 down shift, 0 down w, 100 up w, 100 up shift"
}

test "a macro's line presses its keys in order, and releases them in reverse" {
  lines = each("press ctrl+alt+c\nwait 5\nrelease ctrl+alt+c", "tap ctrl+alt+c for 5")
  expect received("layer base\na = macro m\nmacro m\n{lines}\nwait 5", "0 down a")
    == "0 down ctrl, 0 down alt, 0 down c, 5 up c, 5 up alt, 5 up ctrl"
}

test "a macro can't release a key that a button or another macro holds" {
  expect received(scripted, "0 down l, 5 down a, 90 up l")
    == "0 down shift, 5 down h, 15 up h, 25 down i, 25 up i, 90 up shift"
  expect received(scripted, "0 down b, 5 down a")
    == "0 down shift, 0 down w, 5 down h, 15 up h, 25 down i, 25 up i, 100 up w, 100 up shift"
}

test "a macro overlaps itself" {
  expect received(scripted, "0 down b, 1 up b, 30 down b")
    == "0 down shift, 0 down w, 130 up w, 130 up shift"
}

test "a macro keeps running while a press is undecided, and goes first in a tie" {
  expect received(scripted, "0 down a, 5 down r, 20 up r")
    == "0 down shift, 0 down h, 10 up h, 20 down i, 20 up i, 20 up shift, 20 down esc, 20 up esc"
}

// ## Rows and reasons

test "each run of a macro is named, and keeps the delay of its start" {
  tapped = "layer base\na = tap macro m hold x\nmacro m\npress shift\nwait 50\nrelease shift"
  expect rows(tapped, "0 down a, 10 up a, 20 down a, 25 up a") == [
    "10 down shift 10 a tapped for 10 ms in base, starting macro m",
    "25 (shift stays down) 5 a tapped for 5 ms in base, starting macro m; macro m (a at 0) holds it too",
    "60 (shift stays down) 10 50 ms into macro m (a at 0); macro m (a at 20) holds it too",
    "75 up shift 5 50 ms into macro m (a at 20)",
  ]
  expect rows("layer base\na = macro m\nmacro m\npress x\nwait 5", "0 down a")[1]
    == "5 up x 0 end of macro m (a at 0)"
}

test "a press that starts a macro has a row, even if no key moves at first" {
  tapped = "layer base\na = tap macro m hold x\nmacro m\n"
  start = "150 (nothing) 150 a tapped for 150 ms in base, starting macro m"
  expect rows(tapped + each("", "wait 10"), "0 down a, 150 up a") == [start]
  expect rows(tapped + "wait 10\ntap y for 5", "0 down a, 150 up a") == [
    start,
    "160 down y 150 10 ms into macro m (a at 0)",
    "165 up y 150 15 ms into macro m (a at 0)",
  ]
}

// ## Whole runs of the command

test "overlapping runs of a macro share its keys" with scenarios {
  profile = """
    buttons y
    layer base
      y = macro sprint
    macro sprint
      wait 10
      press shift+w
      wait 100
    """
  expected = """
    time  event               delay  reason
       0  (nothing)               0  y pressed in base, starting macro sprint
      10  down shift              0  10 ms into macro sprint (y at 0)
      10  down w                  0  10 ms into macro sprint (y at 0)
      50  (nothing)               0  y pressed in base, starting macro sprint
      60  (shift stays down)      0  10 ms into macro sprint (y at 50); macro sprint (y at 0) holds it too
      60  (w stays down)          0  10 ms into macro sprint (y at 50); macro sprint (y at 0) holds it too
     110  (w stays down)          0  end of macro sprint (y at 0); macro sprint (y at 50) holds it too
     110  (shift stays down)      0  end of macro sprint (y at 0); macro sprint (y at 50) holds it too
     160  up w                    0  end of macro sprint (y at 50)
     160  up shift                0  end of macro sprint (y at 50)

    4 key events, delayed by at most 0 ms.
    No key remains pressed.

    """
  inputs = "0 down y, 20 up y, 50 down y, 60 up y"
  expect_result("--all", profile, inputs, CommandResult { stdout: expected })
}
