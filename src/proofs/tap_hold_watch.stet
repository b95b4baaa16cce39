// Shows that a tap or a hold depends on no input that comes after the time of its verdict.
part of tap_hold

// What `input` settles, given the buttons that have gone down since the press.
spec fn verdict_of(
  buttons: [Button],
  pressed_since: [Button],
  input: Input,
  interruption: Interruption,
) -> Verdict? {
  if input.direction is :down {
    return if interruption is :press { some(:held_over_press(input.button)) } else { none }
  }

  if buttons.has(input.button) { return some(:tapped) }
  if interruption is :tap and pressed_since.has(input.button) {
    some(:held_over_tap(input.button))
  } else {
    none
  }
}

// The decision, if the inputs before `index` haven't settled it.
pub spec fn watch(
  buttons: [Button],
  later: [Input],
  index: Int,
  deadline: Int,
  interruption: Interruption,
) -> Decision {
  claim result.at == deadline
    or any i in max(index, 0)..later.size { result.at == later[i].at < deadline }
  decreases later.size - index

  if not (0 <= index < later.size and later[index].at < deadline) {
    return Decision { verdict: :held_long, at: deadline }
  }

  if verdict_of(buttons, pressed_buttons(later[..index]), later[index], interruption)
      is some(verdict) {
    return Decision { verdict, at: later[index].at }
  }

  watch(buttons, later, index + 1, deadline, interruption)
}

pub proof fn watch_ignores_future(
  buttons: [Button],
  later: [Input],
  other: [Input],
  index: Int,
  deadline: Int,
  interruption: Interruption,
) {
  require 0 <= index <= min(later.size, other.size), later[..index] == other[..index]
  require is_in_order(later)
  require agree_until(later, other, watch(buttons, later, index, deadline, interruption).at)
  claim watch(buttons, other, index, deadline, interruption)
    == watch(buttons, later, index, deadline, interruption)
  decreases later.size - index

  if index < later.size
      and later[index].at < deadline
      and verdict_of(buttons, pressed_buttons(later[..index]), later[index], interruption) is none {
    watch_ignores_future(buttons, later, other, index + 1, deadline, interruption)
  }
}
