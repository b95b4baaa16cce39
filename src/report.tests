import ./parser

// Returns the rows of the full table, with single spaces between the columns.
fn rows(profile_text: Str, inputs: Str) -> List<Text> {
  mapping = parser.parse("buttons a b c l r\n{profile_text}")
  presses = recording.parse(inputs.replace(",", "\n"), mapping.buttons)
  (body, _) = render(replay.run(mapping, presses), presses, show_all: true).cut_text("\n\n")
  body.lines()[1..].map(row => row.words().list().join(" "))
}

const dual = """
  layer base
    a = x
    b = tap y hold shift or press
    l = tap esc hold layer nav or tap
  layer nav
    a = home
  """

test "a tap says how long it was, and a buffered press says what it waited for" {
  expect rows(dual, "0 down l, 10 down a, 30 up l, 40 up a") == [
    "30 down esc 30 l tapped for 30 ms in base",
    "30 down x 20 a pressed in base; buffered until l was decided",
    "30 up esc 0 l released, ending its tap in base",
    "40 up x 0 a released, ending its press in base",
  ]
}

test "a hold says what decided it" {
  expect rows(dual, "0 down b") == ["200 down shift 200 b held for 200 ms in base"]
  expect rows(dual, "0 down b, 7 down a")
    == ["7 down shift 7 b held in base, as a was pressed meanwhile", "7 down x 0 a pressed in base"]
  expect rows(dual, "0 down l, 7 down a, 9 up a, 12 up l") == [
    "9 (layers: base nav) 9 l held in base, as a was tapped meanwhile",
    "9 down home 2 a pressed in nav; buffered until l was decided",
    "9 up home 0 a released, ending its press in nav",
    "12 (layers: base) 0 l released, ending its hold in base",
  ]
}

test "a chord names its buttons, and a press says when it waited for one" {
  chorded = "layer base\na = x\na+b = tab"
  expect rows(chorded, "0 down a") == ["50 down x 50 a pressed in base; waited 50 ms for a chord"]
  expect rows(chorded, "0 down b, 8 down a, 90 up a, 95 up b") == [
    "8 down tab 8 b+a pressed in base; waited 8 ms for a chord",
    "90 up tab 0 a released, ending the press of b+a in base",
  ]
}

test "each run of a macro is named, and keeps the delay of its start" {
  scripted = "layer base\na = tap macro m hold x\nmacro m\npress shift\nwait 50\nrelease shift"
  expect rows(scripted, "0 down a, 10 up a, 20 down a, 25 up a") == [
    "10 down shift 10 a tapped for 10 ms in base, starting macro m",
    "25 (shift stays down) 5 a tapped for 5 ms in base, starting macro m; macro m (a at 0) holds it too",
    "60 (shift stays down) 10 50 ms into macro m (a at 0); macro m (a at 20) holds it too",
    "75 up shift 5 50 ms into macro m (a at 20)",
  ]
  expect rows("layer base\na = macro m\nmacro m\npress x\nwait 5", "0 down a")[1]
    == "5 up x 0 end of macro m (a at 0)"
}
