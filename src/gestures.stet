// Decides what a press means: first whether it begins a chord, and then whether it's a tap.
//
// A handheld would keep the inputs in a buffer until it knew. A replay has them all, so it reads
// ahead instead, and notes when the answer would have been known.
import ./chords
import ./lines { Millis }
import ./profile { Action, Binding, Profile, Stack }
import ./recording { Button, Input }
import ./tap_hold

// A press or a chord whose meaning is known.
pub data Gesture {
  buttons: List<Button>,
  pressed_at: Millis,
  chord_decided_at: Int,
  layer: Text? = none,  // Where its binding was found, if it has one.
  action: Action = :nothing,
  tap_or_hold: tap_hold.Decision? = none,
}

pub fn Gesture.decided_at(self) -> Int {
  decision = @tap_or_hold else return @chord_decided_at
  max(@chord_decided_at, decision.at)
}

// `down` has the buttons that went down before `press`, and `later` the inputs that follow it.
pub fn decide(
  profile: Profile,
  stack: Stack,
  down: Set<Button>,
  press: Input,
  later: [Input],
) -> Gesture {
  claim result.buttons.first() == press.button
  claim every member in result.buttons { member == press.button or not down.has(member) }
  claim result.pressed_at == press.at
  claim every limit: Int {
    if profile.waits_at_most(limit) { result.decided_at() <= press.at + limit }
  }

  possible = chords.candidates(profile, stack, press.button, down)
  chord = chords.decide(possible, press, later, press.at + profile.chord_time)
  var gesture = Gesture {
    buttons: [press.button],
    pressed_at: press.at,
    chord_decided_at: chord.at,
  }

  if chord.found is some(found) {
    gesture.buttons = found.buttons
    gesture.bind(found.binding, later[found.used..])
  } else if profile.binding(stack, press.button) is some(binding) {
    gesture.bind(binding, later)
  }

  gesture
}

fn Gesture.bind(edit self, binding: Binding, later: [Input]) {
  @layer = binding.layer
  @action = binding.action
  if binding.hold is some(hold) {
    decision = tap_hold.decide(@buttons, later, @pressed_at + hold.time, hold.interruption)
    if decision.verdict is not :tapped { @action = hold.action }
    @tap_or_hold = decision
  }
}
