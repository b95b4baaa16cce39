import ./parser

// Takes inputs such as "0 down a, 5 up a", and returns what the game receives in the same form.
fn received(profile_text: Str, inputs: Str) -> Text {
  mapping = parser.parse("buttons a b c l r\n{profile_text}")
  replay = run(mapping, recording.parse(inputs.replace(",", "\n"), mapping.buttons))
  var events = List<Text>()
  for entry in replay.entries {
    if entry.is_sent() and entry.step.change is :key(direction, key) {
      events.push("{entry.step.at} {direction.name} {key}")
    }
  }

  events.join(", ")
}

const plain = """
  layer base
    a = ctrl+c
    b = ctrl+v
    c = none
  """

test "keys go down in order, and come up in reverse" {
  expect received(plain, "0 down a, 9 up a") == "0 down ctrl, 0 down c, 9 up c, 9 up ctrl"
}

test "a key that two buttons share stays down until both are up" {
  expect received(plain, "0 down a, 1 down b, 2 up a, 3 up b")
    == "0 down ctrl, 0 down c, 1 down v, 2 up c, 3 up v, 3 up ctrl"
}

test "an unbound button sends nothing" {
  expect received(plain, "0 down c, 1 down l, 2 up c, 3 up l") == ""
}

const layered = """
  layer base
    a = enter
    b = esc
    c = layer nav
    l = layer nav
    r = layer numbers
  layer nav
    a = home
    b = none
  layer numbers
    a = 1
  """

test "a release undoes its own press, whether a layer has opened or closed since" {
  expect received(layered, "0 down a, 1 down l, 2 up a") == "0 down enter, 2 up enter"
  expect received(layered, "0 down l, 1 down a, 2 up l, 3 up a") == "1 down home, 3 up home"
}

test "the layer that was opened last is on top" {
  expect received(layered, "0 down l, 1 down r, 2 down a") == "2 down 1"
  expect received(layered, "0 down r, 1 down l, 2 down a") == "2 down home"
}

test "a layer can close while another is open above it" {
  expect received(layered, "0 down l, 1 down r, 2 up l, 3 down a, 4 down b")
    == "3 down 1, 4 down esc"
}

test "a button falls through the layers that don't mention it, as far as a 'none'" {
  expect received(layered, "0 down r, 1 down b") == "1 down esc"
  expect received(layered, "0 down l, 1 down r, 2 down b") == ""
}

test "a layer that two buttons hold stays open until both are up" {
  expect received(layered, "0 down l, 1 down c, 2 up l, 3 down a, 4 up a, 5 up c, 6 down a")
    == "3 down home, 4 up home, 6 down enter"
}
