// Shows that the stack that the planner works out from what it holds is the one in the rules.
part of timeline

spec fn held_layers(held: [Held]) -> [Text] { held.filter_map(each => rules.layer_of(each.action)) }

// `held` has just the gestures that haven't ended after `count` inputs, oldest first.
spec fn lists_unended(held: [Held], all: [Gesture], inputs: [Input], count: Int) -> Bool {
  (every j, later in held {
    0 <= later.start.source < all.size
      and all[later.start.source].action == later.action
      and all[later.start.source].is_held_after(inputs, count)
      and every i in 0..j { held[i].start.source < later.start.source }
  })
    and every source, gesture in all {
      if gesture.is_held_after(inputs, count) {
        any each in held { each.start.source == source }
      }
    }
}

proof fn held_layers_are_open(held: [Held], all: [Gesture], inputs: [Input], count: Int) {
  require lists_unended(held, all, inputs, count)
  claim held_layers(held) == rules.open_layers(all, inputs, count)

  if all.last() is some(newest) {
    is_held = newest.is_held_after(inputs, count)
    prove if is_held {
      held.size > 0 and held[held.size - 1].start.source == all.size - 1
    }

    held_layers_are_open(
      if is_held { held[..held.size - 1] } else { held },
      all[..all.size - 1],
      inputs,
      count,
    )
  } else {
    prove held.first() is none
  }
}
