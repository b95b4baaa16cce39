// Decides what a press means.
import ./profile { Action, Profile, Stack }
import ./recording { Button, Input }

// A press whose meaning is known.
pub data Gesture {
  buttons: List<Button>,
  layer: Text?,  // Where its binding was found, if it has one.
  action: Action,
}

pub fn decide(profile: Profile, stack: Stack, press: Input) -> Gesture {
  binding = profile.binding(stack, press.button)
    else return Gesture { buttons: [press.button], layer: none, action: :nothing }
  Gesture { buttons: [press.button], layer: binding.layer, action: binding.action }
}
