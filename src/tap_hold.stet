// Decides whether a press is a tap or a hold.
part proofs/tap_hold_watch

import ./profile { Interruption }
import ./recording { Button, Input, agree_until, is_in_order, pressed_buttons }

pub type Verdict =
  | tapped
  | held_long
  | held_over_press(Button)  // This other button went down meanwhile.
  | held_over_tap(Button)    // This other button went down and came up meanwhile.

// `at` is when the verdict can first be known.
pub data Decision { verdict: Verdict, at: Int }

// `later` has the inputs that follow the press of `buttons`.
pub fn decide(
  buttons: [Button],
  later: [Input],
  deadline: Int,
  interruption: Interruption,
) -> Decision {
  claim result.at <= deadline
  claim if result.verdict is :tapped {
    any input in later {
      input.direction is :up and buttons.has(input.button) and input.at == result.at
    }
  }

  claim result == watch(buttons, later, 0, deadline, interruption)

  var pressed_since = Set<Button>()
  for index, input in later {
    invariant every button: Button {
      pressed_since.has(button) == pressed_buttons(later[..index]).has(button)
    }

    invariant watch(buttons, later, index, deadline, interruption)
      == watch(buttons, later, 0, deadline, interruption)

    if input.at >= deadline { break }
    match input.direction {
      :down if interruption is :press => return Decision {
        verdict: :held_over_press(input.button),
        at: input.at,
      }
      :down => pressed_since.add(input.button)
      :up if buttons.has(input.button) => return Decision { verdict: :tapped, at: input.at }
      :up if interruption is :tap and pressed_since.has(input.button) => return Decision {
        verdict: :held_over_tap(input.button),
        at: input.at,
      }
      :up => {}
    }
  }

  Decision { verdict: :held_long, at: deadline }
}
