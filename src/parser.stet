// Reads the language of profiles, which README.md describes.
import ./key_names
import ./keyboard { Key }
import ./lines { Line, Mistake }
import ./profile { Action, Binding, Layer, Profile }
import ./recording { Button }

// Each of these begins an action or a part of one, so it can't be the name of a key.
const reserved_words: List<Text> = ["none", "layer"]

type Section = settings | layer(name: Text)

// A name that may be defined further down, so it's checked at the end.
data Mention { name: Text, line: Int }

type Parser {
  section: Section = :settings,
  buttons: Set<Button> = Set(),
  keys: Set<Key>,
  layers: Map<Text, Layer> = Map(),
  layers_used: List<Mention> = [],
}

pub fn parse(text: [u8]) -> Profile {
  var parser = Parser { keys: key_names.standard() }
  lines.each_line(text, (edit line) => parser.read_line(edit line))
  parser.finish()
}

fn Parser.read_line(edit self, edit line: Line) {
  // Only a binding has an equals sign, so a button may have any name, even "layer".
  if line.has("=") {
    :layer(layer) = @section else fail line.mistake("a binding belongs under a 'layer' line")
    return @read_binding(edit line, layer)
  }

  if line.accept("layer") { return @begin_layer(edit line) }
  match @section {
    :settings => @read_setting(edit line)
    :layer(_) => fail line.mistake("expected a binding such as 'a = enter' (settings go first)")
  }
}

fn Parser.finish(take self) -> Profile {
  if @layers_used.first_where(used => not @layers.has(used.name)) is some(unknown) {
    fail Mistake { line: unknown.line, message: "there's no layer '{unknown.name}'" }
  }

  base = @layers.keys().first()
    else fail Mistake { line: 1, message: "a profile needs a layer, such as 'layer base'" }
  Profile { buttons: @buttons, layers: @layers, base }
}

fn Parser.read_setting(edit self, edit line: Line) {
  if line.accept("buttons") {
    declare(edit line, "a button", edit @buttons, reserved: [])
  } else if line.accept("keys") {
    declare(edit line, "a key", edit @keys, reserved: reserved_words)
  } else {
    fail line.expected("'buttons', 'keys' or 'layer'")
  }
}

// Adds the names on the rest of the line, which has to have at least one.
fn declare(edit line: Line, what: Str, edit names: Set<Text>, reserved: [Text]) {
  loop {
    name = line.name(what)
    if reserved.has(name) {
      fail line.mistake("'{name}' is reserved, and can't be {what}")
    }

    if not names.add(name) { fail line.mistake("'{name}' is already {what}") }
    if line.is_finished() { return }
  }
}

fn Parser.begin_layer(edit self, edit line: Line) {
  name = line.name("the layer's name")
  if @layers.has(name) { fail line.mistake("there's already a layer '{name}'") }
  @layers[name] = Layer {}
  @section = :layer(name)
}

fn Parser.read_binding(edit self, edit line: Line, layer_name: Text) {
  button = line.name("a button")
  if not @buttons.has(button) {
    fail line.mistake("unknown button '{button}' (declare it with 'buttons')")
  }

  if not line.accept("=") { fail line.expected("'='") }
  binding = Binding { layer: layer_name, action: @read_action(edit line) }

  edit layer = @layers.get(layer_name) else panic("a section's layer is added when it begins")
  if layer.buttons.has(button) { fail line.mistake("{button} is already bound in this layer") }
  layer.buttons[button] = binding
}

fn Parser.read_action(edit self, edit line: Line) -> Action {
  if line.accept("none") { return :nothing }
  if line.accept("layer") {
    name = line.name("the layer's name")
    @layers_used.push(Mention { name, line: line.number })
    return :layer(name)
  }

  :keys(read_combination(edit line, "key", @keys))
}

// Reads one or more different names that are joined by "+".
fn read_combination(edit line: Line, kind: Str, known: Set<Text>) -> List<Text> {
  var names = Set<Text>()
  loop {
    name = line.name("a {kind}")
    if not known.has(name) {
      fail line.mistake("unknown {kind} '{name}' (declare it with '{kind}s')")
    }

    if not names.add(name) { fail line.mistake("'{name}' is named twice") }
    if not line.accept("+") { return names.into_list() }
  }
}
