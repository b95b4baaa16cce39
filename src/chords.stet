// Decides whether a press begins a chord.
part proofs/chord_watch

import ./profile { Binding, Profile, Stack }
import ./recording { Button, Input, agree_until, is_in_order, pressed_buttons }

pub data Candidate { buttons: [Button], binding: read Binding }

pub data Match {
  buttons: List<Button>,  // In the order that they went down.
  binding: read Binding,
  used: Size,  // How many of the later inputs it took to complete the chord.
}

// `at` is when it can first be known whether there's a chord, and which.
pub data Decision { found: Match?, at: Int }

// Lists the chords that a press of `button` could begin, from the top layer down. A button that's
// already down can't join one, and a layer that binds a button hides its chords in lower layers.
pub fn candidates(
  profile: Profile,
  stack: Stack,
  button: Button,
  down: Set<Button>,
) -> List<Candidate> {
  claim every chord in result {
    every member in chord.buttons { not down.has(member) }
  }

  claim every limit: Int {
    if profile.waits_at_most(limit) {
      every chord in result { chord.binding.waits_at_most(limit) }
    }
  }

  var found = List<Candidate>()
  for depth, name in reverse stack {
    above = stack[depth + 1..]
    for buttons, binding in profile.layer(name).chords {
      if not buttons.has(button) { continue }
      if buttons.all(member => not down.has(member) and profile.binding(above, member) is none) {
        found.push(Candidate { buttons, binding })
      }
    }
  }

  found
}

spec fn is_drawn_from(buttons: [Button], first: Button, chords: [Candidate]) -> Bool {
  buttons.first() == first and every button in buttons {
    button == first or any chord in chords { chord.buttons.has(button) }
  }
}

pub spec fn are_distinct(buttons: [Button]) -> Bool {
  every i, button in buttons { not buttons[..i].has(button) }
}

// Gathers the presses that follow for as long as they could make a chord, and takes the longest
// one that they completed.
pub fn decide(
  take possible: List<Candidate>,
  press: Input,
  later: [Input],
  deadline: Int,
) -> Decision {
  claim if result.found is some(found) { is_drawn_from(found.buttons, press.button, old possible) }
  claim if result.found is some(found) {
    any chord in old possible { chord.binding == found.binding }
  }

  // A chord takes the presses that come next, and skips none.
  claim if result.found is some(found) {
    found.used <= later.size
      and found.buttons == [press.button] + pressed_buttons(later[..found.used])
      and are_distinct(found.buttons)
  }

  claim result.at <= max(press.at, deadline)
  claim if press.at <= deadline and every input in later { press.at <= input.at } {
    press.at <= result.at
  }

  claim Sighting { best: best_of(result.found), at: result.at }
    == sighting(old possible, press, later, deadline)

  var gathered: List<Button> = [press.button], found: Match? = none
  if possible.is_empty() { return Decision { found, at: press.at } }

  for index, input in later {
    invariant every chord in possible { (old possible).has(chord) }
    invariant is_drawn_from(gathered, press.button, old possible)
    invariant gathered == [press.button] + pressed_buttons(later[..index])
      and are_distinct(gathered)
    invariant watch(possible, gathered, best_of(found), later, index, deadline)
      == sighting(old possible, press, later, deadline)

    if input.at >= deadline { break }
    if gathered.has(input.button) { return Decision { found, at: input.at } }  // It came up.
    if input.direction is :up { continue }

    gathered.push(input.button)
    possible.retain(chord => chord.buttons.has(input.button))
    if possible.find_where(chord => chord.buttons.size == gathered.size) is some(complete) {
      found = Match { buttons: gathered, binding: possible[complete].binding, used: index + 1 }
    }

    can_grow = possible.any(chord => chord.buttons.size > gathered.size)
    if not can_grow { return Decision { found, at: input.at } }
  }

  Decision { found, at: deadline }
}
