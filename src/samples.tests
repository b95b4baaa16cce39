// Random profiles and presses for tests. They use few buttons, few keys and short times, so that
// things often overlap and tie. Nothing here comes from the real code.
import random { Rng }

pub type Act = nothing | keys(List<Text>) | layer(Int) | macro(Int) | macro_while_held(Int)
pub type Early = no | press | tap

pub data Rule {
  layer: Int,
  buttons: List<Text>,  // In any order.
  act: Act,
  hold: Act?,
  after: Int?,  // Its own hold time.
  early: Early,
}

pub type MacroLine =
  | press(List<Text>)
  | release(List<Text>)
  | tap(keys: List<Text>, time: Int?)
  | wait(Int)

pub data Event { at: Int, is_down: Bool, button: Text }

// Every button is up after the last event.
pub data Sample {
  chord_time: Int,
  hold_time: Int,
  rules: List<Rule>,
  macros: List<List<MacroLine>>,
  events: List<Event>,
  key_time: Int? = none,
  own_key_times: List<(Text, Int)> = [],
}

const all_buttons: List<Text> = ["a", "b", "c", "d", "e"]
const all_keys: List<Text> = ["w", "x", "y", "z"]
const layer_count = 3
const macro_count = 2

pub fn generate(seed: u64) -> Sample {
  var rng = random.new(seed)
  chord_time = rng.below(8)
  Sample {
    chord_time,
    hold_time: rng.below(12),
    // A profile with no chord time can't have chords.
    rules: random_rules(edit rng).filter(rule => chord_time > 0 or rule.buttons.size == 1),
    macros: List.filled_by(macro_count, _ => random_macro(edit rng)),
    events: random_events(edit rng),
  }
}

// The same sample as `generate` gives, with some key times.
pub fn generate_paced(seed: u64) -> Sample {
  var rng = random.new(~seed)
  longest = 1 + rng.below(8)
  key_time = optional_time(edit rng, longest + 1)
  count = rng.below(all_keys.size + 1)
  keys = pick(edit rng, all_keys, count)
  own_key_times = keys.map(key => (copy key, rng.below(longest + 1)))
  Sample { ..generate(seed), key_time, own_key_times }
}

pub fn Sample.key_time_of(self, key: Text) -> Int {
  for (named, time) in @own_key_times {
    if named == key { return time }
  }

  @key_time else 0
}

pub fn Sample.hold_time_of(self, rule: Rule) -> Int { rule.after else @hold_time }

pub fn Rule.binds(self, buttons: [Text]) -> Bool { @buttons.sorted() == buttons.sorted() }

fn pick(edit rng: Rng, names: [Text], count: Int) -> List<Text> {
  var shuffled = copy names
  rng.shuffle(edit shuffled)
  shuffled.first_items(count)
}

// A time that a profile may leave out.
fn optional_time(edit rng: Rng, limit: Int) -> Int? {
  if rng.below(3) == 0 { none } else { rng.below(limit) }
}

fn random_act(edit rng: Rng, is_tap: Bool) -> Act {
  match rng.below(10) {
    0 => :nothing
    1 | 2 if not is_tap => :layer(rng.below(layer_count))
    3 => :macro(rng.below(macro_count))
    4 | 5 if not is_tap => :macro_while_held(rng.below(macro_count))
    else => {
      count = 1 + rng.below(3)
      :keys(pick(edit rng, all_keys, count))
    }
  }
}

fn random_rules(edit rng: Rng) -> List<Rule> {
  var rules = List<Rule>()
  for layer in 0..layer_count {
    for _ in 0..if layer == 0 { 12 } else { 4 } {
      size = max(1, rng.below(4))
      buttons = pick(edit rng, all_buttons, size)
      if rules.any(rule => rule.layer == layer and rule.binds(buttons)) { continue }

      hold: Act? = if rng.below(3) == 0 { random_act(edit rng, is_tap: false) } else { none }
      act = random_act(edit rng, is_tap: hold is not none)
      rules.push(Rule {
        layer,
        buttons,
        act,
        hold,
        after: optional_time(edit rng, 12),
        early: Early.all[rng.below(3)],
      })
    }
  }

  rules
}

fn random_macro(edit rng: Rng) -> List<MacroLine> {
  var script = List<MacroLine>(), held = Set<Text>()
  for _ in 0..rng.below(8) {
    is_release = held.has(all_keys[rng.below(all_keys.size)])
    count = 1 + rng.below(3)
    keys = pick(edit rng, all_keys.filter(key => held.has(key) == is_release), count)
    if is_release {
      held.retain(key => not keys.has(key))
      script.push(:release(keys))
    } else if rng.below(3) == 0 {
      script.push(:tap(keys, optional_time(edit rng, 10)))
    } else {
      held.extend(keys)
      script.push(:press(keys))
    }

    if rng.below(2) == 0 { script.push(:wait(rng.below(10))) }
  }

  script
}

fn random_events(edit rng: Rng) -> List<Event> {
  var events = List<Event>(), down = Set<Text>(), at = 0
  longest_gap = 1 + rng.below(8)
  for _ in 0..rng.below(40) {
    at += rng.below(longest_gap + 1)
    button = all_buttons[rng.below(all_buttons.size)]
    is_down = not down.swap_remove(button)
    if is_down { down.add(button) }
    events.push(Event { at, is_down, button })
  }

  for button in down {
    at += rng.below(longest_gap + 1)
    events.push(Event { at, is_down: false, button })
  }

  events
}

fn act_text(act: Act) -> Text {
  match act {
    :nothing => "none"
    :keys(keys) => keys.join("+")
    :layer(number) => "layer l{number}"
    :macro(number) => "macro m{number}"
    :macro_while_held(number) => "macro m{number} while held"
  }
}

fn meaning_text(rule: Rule) -> Text {
  hold = rule.hold else return act_text(rule.act)
  early = if rule.early is :no { "" } else { "or {rule.early.name}" }
  after = if rule.after is some(time) { "after {time}" } else { "" }
  "tap {act_text(rule.act)} hold {act_text(hold)} {after} {early}"
}

pub fn Sample.profile_text(self) -> Text {
  var text = "buttons {all_buttons.join(" ")}\nchord-time {@chord_time}\nhold-time {@hold_time}\n"
  if @key_time is some(time) { text.add("key-time {time}\n") }
  for (key, time) in @own_key_times { text.add("key-time {time} {key}\n") }
  for layer in 0..layer_count {
    text.add("layer l{layer}\n")
    for rule in @rules {
      if rule.layer == layer {
        text.add("{rule.buttons.join("+")} = {meaning_text(rule)}\n")
      }
    }
  }

  for number, script in @macros {
    text.add("macro m{number}\n")
    for line in script {
      text.add(match line {
        :press(keys) => "press {keys.join("+")}\n"
        :release(keys) => "release {keys.join("+")}\n"
        :tap(keys, some(time)) => "tap {keys.join("+")} for {time}\n"
        :tap(keys, none) => "tap {keys.join("+")}\n"
        :wait(time) => "wait {time}\n"
      })
    }
  }

  text
}

pub fn Sample.presses_text(self) -> Text {
  @events
    .map(event => "{event.at} {if event.is_down { "down" } else { "up" }} {event.button}\n")
    .join("")
}
