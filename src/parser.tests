fn complaint(text: Str) -> Text {
  _ = parse(text) catch mistake { return "{mistake.line}: {mistake.message}" }
  "accepted"
}

// The given lines start at line 3.
fn in_layer(text: Str) -> Text { "buttons a b c\nlayer base\n{text}" }

fn binding_of_a(text: Str) -> Binding {
  parse(in_layer(text)).layer("base").buttons.get("a") else panic("a isn't bound")
}

// ## Names

test "a profile declares its buttons, and any keys that a keyboard lacks" {
  expect complaint("buttons layer\nkeys mouse1\nlayer base\nlayer = mouse1") == "accepted"
  expect complaint(in_layer("a = entre")) == "3: unknown key 'entre' (declare it with 'keys')"
  expect complaint(in_layer("z = a")) == "3: unknown button 'z' (declare it with 'buttons')"
  expect complaint("buttons a b a") == "1: 'a' is already a button"
  expect complaint("buttons") == "1: expected a button, but the line ends"
}

test "a word of the language can't be a key" {
  word = each("none", "layer", "macro", "tap", "hold")
  expect complaint("keys {word}") == "1: '{word}' is reserved, and can't be a key"
  expect complaint(in_layer("macro m\nrelease {word}"))
    == "4: '{word}' is reserved, and can't be a key"
  expect complaint(in_layer("{word} = x"))
    == "3: unknown button '{word}' (declare it with 'buttons')"
}

test "a reserved word isn't called an unknown key" {
  expect complaint(in_layer("a = hold shift")) == "3: 'hold' is reserved, and can't be a key"
}

test "wherever a key is read, a word is either reserved, or accepted once it's declared as advised" {
  word =
    each("none", "layer", "macro", "tap", "hold", "while", "after", "or", "for", "press", "keys")
  (setting, body) = each(
    ("key-time 5 {word}", ""),
    ("key-time 5 x {word}", ""),
    ("", "a = x+{word}"),
    ("", "a+b = tap x+{word} hold y"),
    ("", "a = tap x hold y+{word}"),
    ("", "macro m\npress {word}\nrelease {word}"),
    ("", "macro m\ntap {word} for 5"),
  )
  (_, some(message)) = complaint("{setting}\n" + in_layer(body)).cut(' ') else panic("it's refused")

  // The declaration goes as late as the advice allows.
  if message == "unknown key '{word}' (declare it with 'keys')" {
    expect complaint("{setting}\nkeys {word}\n" + in_layer(body)) == "accepted"
  } else if message == "unknown key '{word}' (declare it with 'keys' above this line)" {
    expect complaint("keys {word}\n{setting}\n" + in_layer(body)) == "accepted"
  } else {
    expect message == "'{word}' is reserved, and can't be a key"
    expect complaint("keys {word}") == "1: {message}"
  }
}

test "names are case-sensitive, and may have digits, _ and -" {
  expect complaint("buttons a A left_2 d-pad\nlayer base\nleft_2+d-pad = x") == "accepted"
  expect complaint(in_layer("a = Enter")) == "3: unknown key 'Enter' (declare it with 'keys')"
}

test "every letter, digit and function key is standard" {
  for key in "abcdefghijklmnopqrstuvwxyz0123456789".chars {
    expect complaint(in_layer("a = {key}")) == "accepted"
  }

  for number in 1..=12 { expect complaint(in_layer("a = f{number}")) == "accepted" }
}

test "'while' and 'held' can still be names" {
  expect complaint("buttons while\nkeys while held\nlayer held\nwhile = while+held") == "accepted"
  expect binding_of_a("a = macro while\nmacro while").action == :macro("while", :to_end)
  expect binding_of_a("a = macro while while held\nmacro while").action
    == :macro("while", :while_held)
}

// ## Times in the settings

test "a time can only be set once" {
  setting = each("hold-time", "chord-time", "key-time")
  expect complaint("{setting} 1\n{setting} 2") == "2: this time is already set"
}

fn time_of(key: Key, settings: Str) -> Int {
  parse("{settings}\nlayer base").key_times.time_of(key)
}

test "a key has its own time, higher or lower, or the general one, or 0" {
  settings = each(
    "key-time 17\nkey-time 40 esc tab\nkey-time 0 1",
    "key-time 0 1\nkey-time 40 esc tab\nkey-time 17",
  )
  expect ["esc", "tab", "1", "x"].map(key => time_of(key, settings)) == [40, 40, 0, 17]
  expect time_of("x", each("", "key-time 40 esc")) == 0
}

test "a key time is a whole number from 0 to 1000" {
  expect time_of("x", each("key-time 1000", "key-time 1000 x")) == 1000
  word = each("1001", "-1", "1.5", "17ms", "esc", "18446744073709551615")
  expect complaint("key-time {word}")
    == "1: expected a whole number of milliseconds from 0 to 1000, but found '{word}'"
  expect complaint("key-time")
    == "1: expected a whole number of milliseconds from 0 to 1000, but the line ends"
}

test "a key's time is given once, after the key is declared" {
  expect complaint("key-time 0\nkey-time 0") == "2: this time is already set"
  expect complaint("key-time 40 esc tab\nkey-time 40 tab") == "2: the time of 'tab' is already set"
  expect complaint("key-time 17\nkey-time 40 esc tab\nkey-time 30 tab")
    == "3: the time of 'tab' is already set"
  expect complaint("key-time 40 esc esc") == "1: the time of 'esc' is already set"
  expect time_of("mouse1", "keys mouse1\nkey-time 5 mouse1") == 5
  expect complaint("key-time 5 mouse1\nkeys mouse1")
    == "1: unknown key 'mouse1' (declare it with 'keys' above this line)"
}

// ## Layers and bindings

test "a button is bound to a key, to several or to nothing" {
  expect binding_of_a("a = enter").action == :keys(["enter"])
  expect binding_of_a(each("a=ctrl+c", "  a = ctrl + c  # copy")).action == :keys(["ctrl", "c"])
  expect binding_of_a("a = none").action == :nothing
}

test "the first layer is the base" {
  expect parse("layer one\nlayer two").base == "one"
  expect complaint("buttons a") == "1: a profile needs a layer, such as 'layer base'"
  expect complaint("layer one\nlayer one") == "2: there's already a layer 'one'"
}

test "a malformed or misplaced binding is refused" {
  expect complaint("buttons a\na = b") == "2: a binding belongs under a 'layer' line"
  expect complaint(in_layer("macro m\na = x")) == "4: a binding belongs under a 'layer' line"
  expect complaint(in_layer("a = x\na = y")) == "4: a is already bound in this layer"
  expect complaint(in_layer("a = x+x")) == "3: 'x' is named twice"
  expect complaint(in_layer("a = x+")) == "3: expected a key, but the line ends"
  expect complaint(in_layer("a b = x")) == "3: expected '=', but found 'b'"
  expect complaint(in_layer("a = x y")) == "3: expected the end of the line, but found 'y'"
  expect complaint(in_layer("buttons d"))
    == "3: expected a binding such as 'a = enter' (settings go first)"
}

test "a binding can open a layer that's defined later, but not one that's missing" {
  expect binding_of_a("a = layer nav\nlayer nav").action == :layer("nav")
  expect complaint(in_layer("a = layer nva\nlayer nav")) == "3: there's no layer 'nva'"
}

test "a hold has its own time, or the profile's, or 200 ms" {
  expect binding_of_a("a = tap x hold y").hold?.time == 200
  expect binding_of_a("a = tap x hold layer base after 90 or tap") == Binding {
    layer: "base",
    action: :keys(["x"]),
    hold: Hold { action: :layer("base"), time: 90, interruption: :tap },
  }

  slow = parse("hold-time 300\n" + in_layer("a = tap x hold y"))
  expect slow.binding(["base"], "a")?.hold?.time == 300
}

test "a malformed tap-or-hold is refused" {
  expect complaint(in_layer("a = tap x")) == "3: expected 'hold', but the line ends"
  expect complaint(in_layer("a = tap x hold y or z"))
    == "3: expected 'press' or 'tap', but found 'z'"
  expect complaint(in_layer("a = tap layer base hold y"))
    == "3: a tap ends at once, so it can't keep a layer open"
}

test "a chord is a set of different buttons" {
  expect parse(in_layer("b+a = x")).layer("base").chords.keys() == [["a", "b"]]
  expect complaint(in_layer("a+b = x\nb+a = y")) == "4: b+a is already bound in this layer"
  expect complaint(in_layer("a+a = x")) == "3: 'a' is named twice"
}

test "a chord time of 0 refuses a chord, though a button may hold several keys" {
  expect complaint("chord-time 0\n" + in_layer("a = space\na+b = x"))
    == "5: a chord can't be pressed when 'chord-time' is 0"
  expect complaint("chord-time 0\n" + in_layer("a = ctrl+c")) == "accepted"
}

// ## Macros

test "a macro has to exist, and can only let go of what it holds" {
  expect complaint(in_layer("a = macro m")) == "3: there's no macro 'm'"
  expect complaint(in_layer("macro m\nmacro m")) == "4: there's already a macro 'm'"
  expect complaint(in_layer("macro m\nrelease x")) == "4: this macro doesn't hold x"
  expect complaint(in_layer("macro m\npress x\ntap x")) == "5: this macro already holds x"
  expect complaint(in_layer("macro m\nwait 1000000000000000\nwait 1"))
    == "5: this macro lasts over 10^15 ms"
  expect complaint(in_layer("macro m\nsleep 5"))
    == "4: expected 'press', 'release', 'tap' or 'wait', but found 'sleep'"
}

test "a macro may run only while held, but not as a tap" {
  expect binding_of_a("a = macro m\nmacro m").action == :macro("m", :to_end)
  expect binding_of_a("a = macro m while held\nmacro m").action == :macro("m", :while_held)
  expect binding_of_a("a = tap macro m hold macro m while held after 90 or tap\nmacro m")
    == Binding {
      layer: "base",
      action: :macro("m", :to_end),
      hold: Hold { action: :macro("m", :while_held), time: 90, interruption: :tap },
    }

  expect complaint(in_layer("a = tap macro m while held hold x\nmacro m"))
    == "3: a tap ends at once, so it can't run a macro 'while held'"
}

test "'while held' goes straight after a macro's name, and nowhere else" {
  meaning = each(
    "x",
    "none",
    "layer base",
    "macro m while held",
    "tap x hold macro m after 90",
    "tap x hold macro m or tap",
  )
  expect complaint(in_layer("a = {meaning} while held\nmacro m"))
    == "3: expected the end of the line, but found 'while'"
  expect complaint(in_layer("a = macro m while\nmacro m"))
    == "3: expected 'held', but the line ends"
}

// ## Several mistakes

test "a missing macro is reported before a missing layer that's further down" {
  expect complaint(in_layer("a = macro m\nb = layer nav")) == "3: there's no macro 'm'"
}

table Meaning   | words: Str                    | mistake: Str? {
  fine          | "tap macro m hold layer base" | none
  missing_layer | "layer m"                     | "there's no layer 'm'"
  missing_macro | "macro base"                  | "there's no macro 'base'"
  both_missing  | "tap macro p hold layer q"    | "there's no macro 'p'"
  unknown_key   | "entre"                       | "unknown key 'entre' (declare it with 'keys')"
}

test "of several mistakes, the first is reported" (meanings: List<Meaning>) {
  var text = "buttons a\nlayer base\n"
  for index, meaning in meanings { text.add("layer l{index}\na = {meaning.words}\n") }
  text.add("macro m\n")

  // A name is only known to be missing once every line has been understood.
  first = meanings.find(:unknown_key) else meanings.find_where(meaning => meaning is not :fine)
  if first is some(index) and meanings[index].mistake is some(message) {
    expect complaint(text) == "{4 + 2 * index}: {message}"
  } else {
    expect complaint(text) == "accepted"
  }
}
