// Decides what a press means: first whether it begins a chord, and then whether it's a tap.
//
// A handheld would keep the inputs in a buffer until it knew. A replay has them all, so it reads
// ahead instead, and notes when the answer would have been known.
import ./chords
import ./lines { Millis }
import ./profile { Action, Binding, Profile, Stack }
import ./recording { Button, Input, agree_until, is_in_order, pressed_buttons }
import ./tap_hold

// A press or a chord whose meaning is known.
pub data Gesture {
  buttons: List<Button>,
  position: Size,  // Of its first press, among the inputs.
  pressed_at: Millis,
  chord_decided_at: Int,
  layer: Text? = none,  // Where its binding was found, if it has one.
  action: Action = :nothing,
  tap_or_hold: tap_hold.Decision? = none,
}

pub fn Gesture.decided_at(self) -> Int {
  decision = @tap_or_hold else return @chord_decided_at
  max(@chord_decided_at, decision.at)
}

pub fn Gesture.is_tap(self) -> Bool { @tap_or_hold?.verdict is some(:tapped) }

// Its first press is the input that it names, and it's decided no sooner than that.
pub spec fn Gesture.starts_in(self, inputs: [Input]) -> Bool {
  press = inputs.get(@position) else return false
  press.direction is :down
    and @buttons.first() == press.button
    and press.at == @pressed_at <= @chord_decided_at
}

pub spec fn Gesture.is_let_go_by(self, input: Input) -> Bool {
  input.direction is :up and @buttons.has(input.button)
}

// It began among the first `count` inputs, and none of its buttons has come up in them since.
pub spec fn Gesture.is_held_after(self, inputs: [Input], count: Int) -> Bool {
  0 <= @position < count <= inputs.size
    and every i in @position..count { not @is_let_go_by(inputs[i]) }
}

// The input at `position` is the first release of any of its buttons.
pub spec fn Gesture.ends_at(self, inputs: [Input], position: Int) -> Bool {
  position < inputs.size and @is_held_after(inputs, position) and @is_let_go_by(inputs[position])
}

// If it's a tap, its release has happened by the time that it's decided.
pub spec fn Gesture.tap_ends_in_time(self, inputs: [Input]) -> Bool {
  if @is_tap() {
    any position in 0..inputs.size {
      @ends_at(inputs, position) and inputs[position].at <= @decided_at()
    }
  }
}

// If any of its buttons has come up, then one of them was the first to.
proof fn is_held_or_has_ended(gesture: Gesture, inputs: [Input], count: Int) {
  require gesture.position < count <= inputs.size and inputs[gesture.position].direction is :down
  claim gesture.is_held_after(inputs, count)
    or any position in 0..count { gesture.ends_at(inputs, position) }

  if count > gesture.position + 1 { is_held_or_has_ended(gesture, inputs, count - 1) }
}

// Decides the press at `position`. `down` has the buttons that went down before it.
pub fn decide(
  profile: Profile,
  stack: Stack,
  down: Set<Button>,
  inputs: [Input],
  position: Size,
) -> Gesture {
  proved require position < inputs.size and inputs[position].direction is :down
  proved require is_in_order(inputs)
  claim result.starts_in(inputs) and result.position == position
  claim result.tap_ends_in_time(inputs)
  claim every member in result.buttons { member == inputs[position].button or not down.has(member) }
  claim result.buttons.is_prefix_of(pressed_buttons(inputs[position..]))
    and chords.are_distinct(result.buttons)
  claim every limit: Int {
    if profile.waits_at_most(limit) { result.decided_at() <= result.pressed_at + limit }
  }

  press = inputs[position]
  later = inputs[position + 1..]
  possible = chords.candidates(profile, stack, press.button, down)
  chord = chords.decide(possible, press, later, press.at + profile.chord_time)
  var gesture = Gesture {
    buttons: [press.button],
    position,
    pressed_at: press.at,
    chord_decided_at: chord.at,
  }

  if chord.found is some(found) {
    gesture.buttons = found.buttons
    gesture.bind(found.binding, later[found.used..])
  } else if profile.binding(stack, press.button) is some(binding) {
    gesture.bind(binding, later)
  }

  proof is_held_or_has_ended(gesture, inputs, inputs.size)
  gesture
}

// A press is decided just the same, whatever comes after the time that it's said to be decided.
pub proof fn decide_ignores_future(
  profile: Profile,
  stack: Stack,
  down: Set<Button>,
  inputs: [Input],
  other: [Input],
  position: Size,
) {
  require position < inputs.size and inputs[position].direction is :down
  require is_in_order(inputs), is_in_order(other)
  require position < other.size and other[position] == inputs[position]
  claim if decide(profile, stack, down, inputs, position) returns gesture
      and decide(profile, stack, down, other, position) returns again
      and agree_until(inputs, other, gesture.decided_at()) {
    again == gesture
  }

  if decide(profile, stack, down, inputs, position) returns gesture
      and decide(profile, stack, down, other, position) returns _
      and agree_until(inputs, other, gesture.decided_at()) {
    press = inputs[position]
    later = inputs[position + 1..]
    instead = other[position + 1..]
    possible = chords.candidates(profile, stack, press.button, down)
    deadline = press.at + profile.chord_time
    chords.sighting_ignores_future(possible, press, later, instead, deadline)

    best = chords.sighting(possible, press, later, deadline).best
    used = best?.used else 0
    hold = if best is some(chord) {
      chord.binding.hold
    } else {
      profile.binding(stack, press.button)?.hold
    }

    if hold is some(timed) {
      tap_hold.watch_ignores_future(
        gesture.buttons,
        later[used..],
        instead[used..],
        0,
        press.at + timed.time,
        timed.interruption,
      )
    }
  }
}

fn Gesture.bind(edit self, binding: Binding, later: [Input]) {
  @layer = binding.layer
  @action = binding.action
  if binding.hold is some(hold) {
    decision = tap_hold.decide(@buttons, later, @pressed_at + hold.time, hold.interruption)
    if decision.verdict is not :tapped { @action = hold.action }
    @tap_or_hold = decision
  }
}
