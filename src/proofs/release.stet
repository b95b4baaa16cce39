// Shows that a release leaves the planner sound.
part of timeline

// The input at `position` ends the press in `before.held[slot]`, at the moment `end`.
spec fn is_release(
  before: Planner,
  after: Planner,
  profile: Profile,
  position: Size,
  slot: Size,
  end: Step,
) -> Bool {
  input = before.inputs.get(position) else return false
  start = before.held.get(slot) else return false
  gesture = before.gestures.get(start.source) else return false
  gesture.buttons.has(input.button)
    and after.inputs == before.inputs
    and after.gestures == before.gestures
    and after.held == before.held.without(slot)
    and lets_go(before, after, position)
    and end.source == start.source
    and end.cause == :released(input.button)
    and (if rules.taps_keys(gesture) {
      after.now == before.now
        and after.last_decided == before.last_decided
        and end.at == start.at
        and end.input == position
        and end.turn == start.turn
        and end.delay == start.at - input.at
        and end.behind == start.behind
        and end.change is :nothing
    } else {
      advances(before, after, end, position, input.at)
    })
    and (if gesture.action is :layer(_) {
      after.stack == [profile.base] + held_layers(after.held, after.gestures)
    } else {
      after.stack == before.stack
    })
    and adds_release(before.steps, after.steps, profile, gesture.action, start, end, after.stack)
}

proof fn release_is_sound(
  before: Planner,
  after: Planner,
  profile: Profile,
  position: Size,
  slot: Size,
  end: Step,
) {
  require before.is_sound(profile, position),
    is_release(before, after, profile, position, slot, end)
  claim after.is_sound(profile, position + 1)

  start = before.held[slot]
  gestures = before.gestures
  gesture = gestures[start.source]
  inputs = before.inputs
  steps = added(before.steps, after.steps)

  // A release takes no press, and decides none.
  prove after.has_taken(position + 1, before.joined(position))
  prove after.has_taken(position + 1, after.joined(position + 1))
  prove after.has_decided(profile, position + 1)
  prove after.keeps_time(position + 1)

  // It ends this press and no other.
  prove every source, other in gestures {
    other.ends_at(inputs, position) == (source == start.source)
  }

  prove lists_unended(after.held, gestures, inputs, position + 1)
  prove after.holds_unended(position + 1)

  // The stack only has to change if that press had opened a layer.
  held_layers_are_open(before.held, gestures, inputs, position)
  held_layers_are_open(after.held, gestures, inputs, position + 1)
  prove if gesture.action is not :layer(_) {
    held_layers(after.held, gestures) == held_layers(before.held, gestures)
  } by {
    other_release_keeps_layers(before.held, gestures, slot)
  }

  prove after.stack == [profile.base] + rules.open_layers(gestures, inputs, position + 1)

  // The new steps are the release's, or those of a run that was put off. Neither had any before.
  prove fits(end, gestures, inputs, position + 1)
  prove after.steps == before.steps + steps
  prove rules.is_while_held(gesture.action) == defers(before.held, gestures, start.input)
  prove every step in steps {
    step.input == position or (step.input == start.input and rules.is_while_held(gesture.action))
  }

  prove every step in before.steps {
    step.input < position and (step.input != start.input or not rules.is_while_held(gesture.action))
  }

  joining_keeps_order(before.steps, steps)
  prove can_be_woven(after.steps)
  prove every step in after.steps { fits(step, gestures, inputs, position + 1) }
  prove rules.show_open_layers(after.steps, gestures, inputs, profile.base)

  // So they're all that those two inputs lead to, and they undo the press or stop the run.
  steps_of_both(before.steps, steps)
  settled_inputs_stand(before, after.steps, gestures, profile, position)
  prove rules.steps_of(after.steps, position) == rules.steps_of(steps, position)
  prove rules.releases_undo(after.steps, gestures, inputs, position + 1)
  prove if rules.is_while_held(gesture.action) {
    rules.steps_of(after.steps, gesture.position) == rules.steps_of(steps, start.input)
      and end.at == rules.leaves_buffer_at(gestures, inputs, position)
  }

  prove rules.releases_stop(after.steps, gestures, inputs, profile, position + 1)

  // The press has no hold left open, and no run left to list.
  release_ends_its_holds(before.held, gestures, slot)
  prove after.is_balanced()
  prove every other in after.held {
    before.held.has(other) and other.input != start.input and other.input < position
  }

  prove after.has_listed(profile, position + 1)
}

// If just one of two lists has steps of an input, those are all that the two have.
proof fn steps_of_both(first: [Step], second: [Step]) {
  claim every position: Int {
    if (every step in first { step.input != position }) {
      rules.steps_of(first + second, position) == rules.steps_of(second, position)
    }
  }

  claim every position: Int {
    if (every step in second { step.input != position }) {
      rules.steps_of(first + second, position) == rules.steps_of(first, position)
    }
  }

  claim every position: Int {
    if (every step in second { step.input == position }) {
      rules.steps_of(second, position) == second
    }
  }
}

proof fn joining_keeps_order(first: [Step], second: [Step]) {
  require can_be_woven(first), can_be_woven(second)
  require every one in first {
    every other in second { one.input != other.input }
  }

  claim can_be_woven(first + second)
}

proof fn release_ends_its_holds(held: [Step], gestures: [Gesture], slot: Size) {
  require slot < held.size
  claim every key: Key {
    held_holds(held.without(slot), gestures, key)
      == held_holds(held, gestures, key) - holds_of(action_of(held[slot], gestures), key)
  }
}
