import ./parser

// Takes inputs such as "0 down a, 5 up a", and returns what the game receives in the same form.
fn received(profile_text: Str, inputs: Str) -> Text {
  mapping = parser.parse("buttons a b c l r\n{profile_text}")
  replay = run(mapping, recording.parse(inputs.replace(",", "\n"), mapping.buttons))
  var events = List<Text>()
  for entry in replay.entries {
    if entry.is_sent() and entry.step.change is :key(direction, key) {
      events.push("{entry.step.at} {direction.name} {key}")
    }
  }

  events.join(", ")
}

const plain = """
  layer base
    a = ctrl+c
    b = ctrl+v
    c = none
  """

test "keys go down in order, and come up in reverse" {
  expect received(plain, "0 down a, 9 up a") == "0 down ctrl, 0 down c, 9 up c, 9 up ctrl"
}

test "a key that two buttons share stays down until both are up" {
  expect received(plain, "0 down a, 1 down b, 2 up a, 3 up b")
    == "0 down ctrl, 0 down c, 1 down v, 2 up c, 3 up v, 3 up ctrl"
}

test "an unbound button sends nothing" {
  expect received(plain, "0 down c, 1 down l, 2 up c, 3 up l") == ""
}
