// Decides what a press means.
//
// A handheld would keep the inputs in a buffer until it knew. A replay has them all, so it reads
// ahead instead, and notes when the answer would have been known.
import ./lines { Millis }
import ./profile { Action, Profile, Stack }
import ./recording { Button, Input }
import ./tap_hold { Decision }

// A press whose meaning is known.
pub data Gesture {
  buttons: List<Button>,
  pressed_at: Millis,
  layer: Text? = none,  // Where its binding was found, if it has one.
  action: Action = :nothing,
  tap_or_hold: Decision? = none,
}

pub fn Gesture.decided_at(self) -> Int { @tap_or_hold?.at else @pressed_at }

// `later` has the inputs that follow `press`.
pub fn decide(profile: Profile, stack: Stack, press: Input, later: [Input]) -> Gesture {
  var gesture = Gesture { buttons: [press.button], pressed_at: press.at }
  binding = profile.binding(stack, press.button) else return gesture
  gesture.layer = binding.layer
  gesture.action = binding.action
  if binding.hold is some(hold) {
    decision = tap_hold.decide(gesture.buttons, later, press.at + hold.time, hold.interruption)
    if decision.verdict is not :tapped { gesture.action = hold.action }
    gesture.tap_or_hold = decision
  }

  gesture
}
