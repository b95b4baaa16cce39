// Chords.
import server/scenarios { CommandResult }
import ./harness { received, rows }
import ./lines { Millis, Mistake }
import ./main { expect_result }

// ## What the game receives

const chorded = """
  chord-time 40
  layer base
    a = 1
    b = 2
    c = 3
    l = layer nav
    r = 4
    a+b = tab
    a+b+c = esc
    c+r = tap enter hold shift or press
  layer nav
    b = home
    c+r = end
  """

test "a chord's buttons go down in any order, within the chord time" {
  expect received(chorded, each("0 down a, 39 down b", "0 down b, 39 down a")) == "40 down tab"
  expect received(chorded, "0 down a, 40 down b") == "40 down 1, 40 down 2"
}

test "a chord can be pressed, or else its profile is refused at the first chord" (
  any_time: Millis,
  is_in_base: Bool,
) {
  time = each(0, 1, any_time)
  buttons = ["a", "b", "c", "r"].first_items(each(2..=4)).map(name => "{name}")
  meaning = each("x", "tap y hold x")
  layer = if is_in_base { "" } else { "layer nav" }
  profile =
    "chord-time {time}\nlayer base\nl = layer nav\n{layer}\n{buttons.join("+")} = {meaning}\n"
      + "b+r = z\n{if is_in_base { "layer nav" } else { "" }}"
  inputs = "0 down l, " + buttons.map(button => "0 down {button}").join(", ")
  events = received(profile, inputs) catch mistake {
    expect time == 0
    expect mistake
      == Mistake { line: 6, message: "a chord can't be pressed when 'chord-time' is 0" }
    return
  }

  expect events.ends_with(" down x")
}

test "a chord fires at once if no longer one is possible" {
  expect received(chorded, "0 down c, 5 down a, 9 down b") == "9 down esc"
}

test "the first release ends a chord, and its other buttons stay silent" {
  expect received(chorded, "0 down a, 5 down b, 60 up b, 70 down b, 80 up a, 90 up b")
    == "40 down tab, 60 up tab, 70 down 2, 90 up 2"
}

test "a release or an outside press ends the wait" {
  expect received(chorded, "0 down a, 5 up a") == "5 down 1, 5 up 1"
  expect received(chorded, "0 down a, 5 down b, 9 down r") == "9 down tab, 49 down 4"
}

test "presses that made no chord can begin another" {
  expect received(chorded, "0 down a, 5 down c, 9 down r, 20 up c")
    == "9 down 1, 20 down enter, 20 up enter"
}

test "an outside release doesn't break a chord" {
  expect received(chorded, "0 down r, 100 down a, 105 up r, 110 down b")
    == "40 down 4, 140 down tab, 140 up 4"
}

test "a button that was down when a chord began can't join it by being pressed again" {
  expect received(chorded, "0 down b, 100 down a, 105 up b, 110 down b, 200 up a, 210 up b")
    == "40 down 2, 100 down 1, 105 up 2, 110 down 2, 200 up 1, 210 up 2"
}

test "a chord can be held, and its own buttons don't interrupt it" {
  expect received(chorded, "0 down c, 5 down r") == "200 down shift"
}

test "a higher layer replaces a chord, or hides it by binding one of its buttons" {
  expect received(chorded, "0 down l, 1 down c, 2 down r") == "2 down end"
  expect received(chorded, "0 down l, 1 down a, 2 down b") == "1 down 1, 2 down home"
}

// ## Rows and reasons

test "a chord names its buttons, and a press says when it waited for one" {
  pair = "layer base\na = x\na+b = tab"
  expect rows(pair, "0 down a") == ["50 down x 50 a pressed in base; waited 50 ms for a chord"]
  expect rows(pair, "0 down b, 8 down a, 90 up a, 95 up b") == [
    "8 down tab 8 b+a pressed in base; waited 8 ms for a chord",
    "90 up tab 0 a released, ending the press of b+a in base",
  ]
}

// ## Whole runs of the command

test "the longest chord wins, unless it's too late or a layer hides it" with scenarios {
  profile = """
    buttons a b c l
    chord-time 40
    layer base
      a = 1
      b = 2
      c = 3
      a+b = tab
      a+b+c = esc
      l = layer nav
    layer nav
      b = home
    """
  expected = """
    time  event      delay  reason
       9  down esc       9  c+a+b pressed in base; waited 9 ms for a chord
      50  up esc         0  a released, ending the press of c+a+b in base
     140  down tab      40  b+a pressed in base; waited 40 ms for a chord
     200  up tab         0  a released, ending the press of b+a in base
     340  down 1        40  a pressed in base; waited 40 ms for a chord
     340  down 2         0  b pressed in base
     400  up 1           0  a released, ending its press in base
     410  up 2           0  b released, ending its press in base
     510  down 1         0  a pressed in base
     515  down home      0  b pressed in nav
     550  up 1           0  a released, ending its press in base
     560  up home        0  b released, ending its press in nav

    12 key events, delayed by at most 40 ms.
    No key remains pressed.

    """
  inputs = "0 down c, 5 down a, 9 down b, 50 up a, 60 up b, 70 up c, 100 down b, 139 down a, "
    + "200 up a, 210 up b, 300 down a, 340 down b, 400 up a, 410 up b, 500 down l, "
    + "510 down a, 515 down b, 550 up a, 560 up b, 570 up l"
  expect_result("", profile, inputs, CommandResult { stdout: expected })
}
