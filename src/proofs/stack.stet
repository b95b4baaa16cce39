// Shows that the stack that the planner works out from what it holds is the one in the rules.
part of timeline

spec fn held_layers(held: [Step], all: [Gesture]) -> [Text] {
  held.filter_map(start => rules.layer_of(action_of(start, all)))
}

// `held` has just the gestures that haven't ended after `count` inputs, oldest first.
spec fn lists_unended(held: [Step], all: [Gesture], inputs: [Input], count: Int) -> Bool {
  (every j, later in held {
    0 <= later.source < all.size
      and all[later.source].is_held_after(inputs, count)
      and every i in 0..j { held[i].source < later.source }
  })
    and every source, gesture in all {
      if gesture.is_held_after(inputs, count) {
        any start in held { start.source == source }
      }
    }
}

proof fn held_layers_are_open(held: [Step], all: [Gesture], inputs: [Input], count: Int) {
  require lists_unended(held, all, inputs, count)
  claim held_layers(held, all) == rules.open_layers(all, inputs, count)

  if all.last() is some(newest) {
    is_held = newest.is_held_after(inputs, count)
    prove if is_held { held.size > 0 and held[held.size - 1].source == all.size - 1 }

    older = if is_held { held[..held.size - 1] } else { held }
    held_layers_are_open(older, all[..all.size - 1], inputs, count)
    prove held_layers(older, all) == held_layers(older, all[..all.size - 1])
  }
}

proof fn other_release_keeps_layers(held: [Step], all: [Gesture], slot: Size) {
  require slot < held.size, action_of(held[slot], all) is not :layer(_)
  claim held_layers(held.without(slot), all) == held_layers(held, all)
}
