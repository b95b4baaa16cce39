// Reads the language of profiles, which README.md describes.
import ./key_names
import ./keyboard { Key }
import ./lines { Line, Millis, Mistake }
import ./macros { Draft }
import ./profile {
  Action, Binding, Extent, Hold, Interruption, KeyTime, KeyTimes, Layer, Profile, max_key_time,
}
import ./recording { Button }

// Each of these begins an action or a part of one, so it can't be the name of a key.
const reserved_words: List<Text> = ["none", "layer", "macro", "tap", "hold"]

const default_hold_time = 200
const default_chord_time = 50
const default_key_time = 0

type Section = settings | layer(name: Text) | macro(name: Text)

// A layer or a macro may be defined further down, so each mention of one is checked at the end.
data Mention { kind: SectionKind, name: Text, line: Int }

// The sections that a binding can name. Users see `noun` in messages.
table SectionKind | noun: Str {
  layer           | "layer"
  macro           | "macro"
}

// The names that have to be declared before they're used. Users see both columns in messages.
table NameKind | noun: Str | declared_with: Str {
  button       | "button"  | "buttons"
  key          | "key"     | "keys"
}

type Parser {
  section: Section = :settings,
  buttons: Set<Button> = Set(),
  keys: Set<Key>,
  hold_time: Millis? = none,
  chord_time: Millis? = none,
  key_time: KeyTime? = none,
  own_key_times: Map<Key, KeyTime> = Map(),
  layers: Map<Text, Layer> = Map(),
  macros: Map<Text, Draft> = Map(),
  mentions: List<Mention> = [],
}

pub fn parse(text: [u8]) -> Profile {
  var parser = Parser { keys: key_names.standard() }
  lines.each_line(text, (edit line) => parser.read_line(edit line))
  parser.finish()
}

fn Parser.read_line(edit self, edit line: Line) {
  // Only a binding has an equals sign, so a button may have any name, even "layer".
  if line.has("=") {
    :layer(layer) = @section else fail line.mistake("a binding belongs under a 'layer' line")
    return @read_binding(edit line, layer)
  }

  if line.accept("layer") { return @begin_layer(edit line) }
  if line.accept("macro") { return @begin_macro(edit line) }
  match @section {
    :settings => @read_setting(edit line)
    :layer(_) => fail line.mistake("expected a binding such as 'a = enter' (settings go first)")
    :macro(name) => {
      edit draft = @macros.get(name) else panic("a section's macro is added when it begins")
      read_macro_line(edit line, edit draft, @keys)
    }
  }
}

fn Parser.finish(take self) -> Profile {
  if @mentions.first_where(mention => not @defines(mention)) is some(unknown) {
    fail Mistake { line: unknown.line, message: "there's no {unknown.kind.noun} '{unknown.name}'" }
  }

  base = @layers.keys().first()
    else fail Mistake { line: 1, message: "a profile needs a layer, such as 'layer base'" }
  Profile {
    buttons: @buttons,
    layers: @layers,
    macros: Map.of_pairs(@macros.map((name, draft) => (copy name, draft.finish()))),
    base,
    chord_time: @chord_time else default_chord_time,
    key_times: KeyTimes { general: @key_time else default_key_time, own: @own_key_times },
  }
}

fn Parser.defines(self, mention: Mention) -> Bool {
  match mention.kind {
    :layer => @layers.has(mention.name)
    :macro => @macros.has(mention.name)
  }
}

fn Parser.read_setting(edit self, edit line: Line) {
  if line.accept("buttons") {
    declare(edit line, :button, edit @buttons)
  } else if line.accept("keys") {
    declare(edit line, :key, edit @keys)
  } else if line.accept("hold-time") {
    read_time(edit line, edit @hold_time)
  } else if line.accept("chord-time") {
    read_time(edit line, edit @chord_time)
  } else if line.accept("key-time") {
    @read_key_time(edit line)
  } else {
    fail line.expected(
      "'buttons', 'keys', 'hold-time', 'chord-time', 'key-time', 'layer' or 'macro'"
    )
  }
}

fn read_time(edit line: Line, edit setting: Millis?) {
  refuse_if_set(setting, line)
  setting = line.millis()
}

fn refuse_if_set(time: Int?, line: Line) {
  if time is not none { fail line.mistake("this time is already set") }
}

// Reads "MS [KEY…]". With no keys, the time is for each key that has none of its own.
fn Parser.read_key_time(edit self, edit line: Line) {
  time = line.number_up_to(max_key_time, "a whole number of milliseconds from 0 to {max_key_time}")
  if line.is_finished() {
    refuse_if_set(@key_time, line)
    @key_time = time
  }

  while not line.is_finished() {
    key = read_name(edit line, :key)
    if not @keys.has(key) {
      // Its declaration may just be further down, among the same settings.
      fail line.mistake("unknown key '{key}' (declare it with 'keys' above this line)")
    }

    if @own_key_times.has(key) { fail line.mistake("the time of '{key}' is already set") }
    @own_key_times[key] = time
  }
}

// Adds the names on the rest of the line, which has to have at least one.
fn declare(edit line: Line, kind: NameKind, edit names: Set<Text>) {
  loop {
    name = read_name(edit line, kind)
    if not names.add(name) { fail line.mistake("'{name}' is already a {kind.noun}") }
    if line.is_finished() { return }
  }
}

fn Parser.begin_layer(edit self, edit line: Line) {
  name = line.name("the layer's name")
  if @layers.has(name) { fail line.mistake("there's already a layer '{name}'") }
  @layers[name] = Layer {}
  @section = :layer(name)
}

fn Parser.read_binding(edit self, edit line: Line, layer_name: Text) {
  buttons = read_combination(edit line, :button, @buttons)
  if not line.accept("=") { fail line.expected("'='") }
  if buttons.size > 1 and @chord_time == 0 {
    fail line.mistake("a chord can't be pressed when 'chord-time' is 0")
  }

  binding = @read_meaning(edit line, layer_name)

  edit layer = @layers.get(layer_name) else panic("a section's layer is added when it begins")
  earlier = if buttons is [button] {
    layer.buttons.put(button, binding)
  } else {
    layer.chords.put(buttons.sorted(), binding)
  }

  if earlier is not none {
    fail line.mistake("{buttons.join("+")} is already bound in this layer")
  }
}

// Reads "ACTION", or "tap ACTION hold ACTION [after MS] [or press | or tap]".
fn Parser.read_meaning(edit self, edit line: Line, layer: Text) -> Binding {
  if not line.accept("tap") { return Binding { layer, action: @read_action(edit line) } }

  tapped = @read_action(edit line)
  if tapped is :layer(_) {
    fail line.mistake("a tap ends at once, so it can't keep a layer open")
  }

  if tapped is :macro(_, :while_held) {
    fail line.mistake("a tap ends at once, so it can't run a macro 'while held'")
  }

  if not line.accept("hold") { fail line.expected("'hold'") }
  held = @read_action(edit line)
  time = if line.accept("after") { line.millis() } else { @hold_time else default_hold_time }
  hold = Hold { action: held, time, interruption: read_interruption(edit line) }
  Binding { layer, action: tapped, hold }
}

fn read_interruption(edit line: Line) -> Interruption {
  if not line.accept("or") { return :ignored }
  if line.accept("press") { return :press }
  if line.accept("tap") { return :tap }
  fail line.expected("'press' or 'tap'")
}

fn Parser.read_action(edit self, edit line: Line) -> Action {
  if line.accept("none") { return :nothing }
  if line.accept("layer") {
    name = line.name("the layer's name")
    @mentions.push(Mention { kind: :layer, name, line: line.number })
    return :layer(name)
  }

  if line.accept("macro") {
    name = line.name("the macro's name")
    @mentions.push(Mention { kind: :macro, name, line: line.number })
    return :macro(name, read_extent(edit line))
  }

  :keys(read_combination(edit line, :key, @keys))
}

fn read_extent(edit line: Line) -> Extent {
  if not line.accept("while") { return :to_end }
  if line.accept("held") { return :while_held }
  fail line.expected("'held'")
}

fn Parser.begin_macro(edit self, edit line: Line) {
  name = line.name("the macro's name")
  if @macros.has(name) { fail line.mistake("there's already a macro '{name}'") }
  @macros[name] = Draft()
  @section = :macro(name)
}

fn read_macro_line(edit line: Line, edit draft: Draft, known_keys: Set<Key>) {
  if line.accept("press") {
    for key in read_combination(edit line, :key, known_keys) { draft.press(key, line) }
  } else if line.accept("release") {
    for key in reverse read_combination(edit line, :key, known_keys) { draft.release(key, line) }
  } else if line.accept("tap") {
    keys = read_combination(edit line, :key, known_keys)
    time = if line.accept("for") { line.millis() } else { 0 }
    for key in keys { draft.press(key, line) }
    draft.wait(time, line)
    for key in reverse keys { draft.release(key, line) }
  } else if line.accept("wait") {
    time = line.millis()
    draft.wait(time, line)
  } else {
    fail line.expected("'press', 'release', 'tap' or 'wait'")
  }
}

// Reads one or more different, known names that are joined by "+".
fn read_combination(edit line: Line, kind: NameKind, known: Set<Text>) -> List<Text> {
  var names = Set<Text>()
  loop {
    name = read_name(edit line, kind)
    if not known.has(name) {
      fail line.mistake("unknown {kind.noun} '{name}' (declare it with '{kind.declared_with}')")
    }

    if not names.add(name) { fail line.mistake("'{name}' is named twice") }
    if not line.accept("+") { return names.into_list() }
  }
}

fn read_name(edit line: Line, kind: NameKind) -> Text {
  name = line.name("a {kind.noun}")
  if kind is :key and reserved_words.has(name) {
    fail line.mistake("'{name}' is reserved, and can't be a key")
  }

  name
}
