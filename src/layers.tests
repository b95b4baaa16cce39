// Stacked layers.
import server/scenarios { CommandResult }
import ./harness { received, rows }
import ./main { expect_result }

// ## What the game receives

const layered = """
  layer base
    a = enter
    b = esc
    c = layer nav
    l = layer nav
    r = layer numbers
  layer nav
    a = home
    b = none
  layer numbers
    a = 1
  """

test "a release undoes its own press, whether a layer has opened or closed since" {
  expect received(layered, "0 down a, 1 down l, 2 up a") == "0 down enter, 2 up enter"
  expect received(layered, "0 down l, 1 down a, 2 up l, 3 up a") == "1 down home, 3 up home"
}

test "the layer that was opened last is on top" {
  expect received(layered, "0 down l, 1 down r, 2 down a") == "2 down 1"
  expect received(layered, "0 down r, 1 down l, 2 down a") == "2 down home"
}

test "a layer can close while another is open above it" {
  expect received(layered, "0 down l, 1 down r, 2 up l, 3 down a, 4 down b")
    == "3 down 1, 4 down esc"
}

test "a button falls through the layers that don't mention it, as far as a 'none'" {
  expect received(layered, "0 down r, 1 down b") == "1 down esc"
  expect received(layered, "0 down l, 1 down r, 2 down b") == ""
}

test "a layer that two buttons hold stays open until both are up" {
  expect received(layered, "0 down l, 1 down c, 2 up l, 3 down a, 4 up a, 5 up c, 6 down a")
    == "3 down home, 4 up home, 6 down enter"
}

// ## Rows and reasons

test "a layer's release shows the layers that stay open, in their order" {
  stacked = "layer base\na = layer p\nb = layer q\nc = layer r\nlayer p\nlayer q\nlayer r"
  expect rows(stacked, "0 down c, 1 down a, 2 down b, 3 up c, 4 up b")[2..] == [
    "2 (layers: base r p q) 0 b pressed in base",
    "3 (layers: base p q) 0 c released, ending its press in base",
    "4 (layers: base p) 0 b released, ending its press in base",
  ]
}

test "a second button for an open layer puts it on top until that button is up" {
  stacked = "layer base\nl = layer p\nb = layer q\nr = layer p\nlayer p\na = x\nlayer q\na = y"
  expect rows(stacked, "0 down l, 1 down b, 2 down r, 3 down a, 4 up a, 5 up r, 6 down a")[2..] == [
    "2 (layers: base p q p) 0 r pressed in base",
    "3 down x 0 a pressed in p",
    "4 up x 0 a released, ending its press in p",
    "5 (layers: base p q) 0 r released, ending its press in base",
    "6 down y 0 a pressed in q",
  ]
}

// ## Whole runs of the command

test "layers stack, and each release undoes its own press under them" with scenarios {
  profile = """
    buttons a b c l m r
    layer base
      a = enter
      b = esc
      l = layer nav
      m = layer items
      r = layer nav
    layer nav
      a = home
      b = none
    layer items
      a = 1
    """
  expected = """
    time  event                         delay  reason
       0  (layers: base nav)                0  l pressed in base
      10  (layers: base nav items)          0  m pressed in base
      20  down 1                            0  a pressed in items
      30  (layers: base nav items nav)      0  r pressed in base
      40  up 1                              0  a released, ending its press in items
      50  down home                         0  a pressed in nav
      60  (layers: base nav items)          0  r released, ending its press in base
      70  (nothing)                         0  b pressed in nav
      80  (layers: base items)              0  l released, ending its press in base
     100  down esc                          0  b pressed in base
     110  (layers: base)                    0  m released, ending its press in base
     120  up home                           0  a released, ending its press in nav
     130  up esc                            0  b released, ending its press in base
     140  (nothing)                         0  c pressed, but no open layer binds it

    6 key events, delayed by at most 0 ms.
    No key remains pressed.

    """
  inputs = "0 down l, 10 down m, 20 down a, 30 down r, 40 up a, 50 down a, 60 up r, 70 down b, "
    + "80 up l, 90 up b, 100 down b, 110 up m, 120 up a, 130 up b, 140 down c, 150 up c"
  expect_result("--all", profile, inputs, CommandResult { stdout: expected })
}
