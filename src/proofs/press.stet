// Shows that a press leaves the planner sound.
part of timeline

// `gesture` is what `decide` says of the press at `position`.
spec fn Planner.decides(self, gesture: Gesture, profile: Profile, position: Size) -> Bool {
  gesture.position == position
    and gesture.starts_in(@inputs)
    and gesture.tap_ends_in_time(@inputs)
    and waits_within(gesture, profile)
    and (every button in gesture.buttons { not @down.has(button) })
    and gesture.buttons.is_prefix_of(pressed_buttons(@inputs[position..]))
    and chords.are_distinct(gesture.buttons)
    and rules.is_decided_under(
      gesture,
      rules.open_layers(@gestures, @inputs, position),
      profile,
      @inputs,
    )
}

// What `Planner.press` does with a press that no chord has taken.
spec fn is_press(before: Planner, after: Planner, profile: Profile, position: Size) -> Bool {
  gesture = after.gestures.last() else return false
  start = after.held.last() else return false
  before.decides(gesture, profile, position)
    and after.inputs == before.inputs
    and after.gestures == before.gestures + [gesture]
    and after.held == before.held + [start]
    and (every button: Button {
      after.down.has(button) == (before.down.has(button) or gesture.buttons.has(button))
    })
    and start.source == before.gestures.size
    and start.cause is :pressed
    and advances(before, after, start, position, gesture.decided_at())
    and (if gesture.action is :layer(name) {
      after.stack == before.stack + [name]
    } else {
      after.stack == before.stack
    })
    and adds_press(before.steps, after.steps, profile, gesture.action, start, after.stack)
}

proof fn press_is_sound(before: Planner, after: Planner, profile: Profile, position: Size) {
  require before.is_sound(profile, position), is_press(before, after, profile, position)
  claim after.is_sound(profile, position + 1)

  gesture = after.gestures[before.gestures.size]
  start = after.held[before.held.size]
  inputs = before.inputs

  // The gesture takes this press, and any others of its chord are still to come.
  prove before.joined(position).is_empty()
  prove after.has_taken(position + 1, gesture.buttons[1..])
  prove after.has_taken(position + 1, after.joined(position + 1))

  // It's decided, timed and held.
  later_press_changes_no_past(before.gestures, gesture, inputs)
  prove after.has_decided(profile, position + 1)
  prove after.keeps_time(position + 1)
  prove fits(start, after.gestures, inputs, position + 1)
  prove after.holds_unended(position + 1)

  // Any layer that it opens goes on top.
  held_layers_are_open(before.held, before.gestures, inputs, position)
  held_layers_are_open(after.held, after.gestures, inputs, position + 1)
  prove held_layers(before.held, after.gestures) == held_layers(before.held, before.gestures)
  prove after.stack == [profile.base] + rules.open_layers(after.gestures, inputs, position + 1)

  // Its steps are its own, so they disturb no other input's.
  added_steps_stand_apart(before.steps, after.steps, position)
  prove can_be_woven(after.steps)
  prove every step in after.steps { fits(step, after.gestures, inputs, position + 1) }
  prove rules.show_open_layers(after.steps, after.gestures, inputs, profile.base)
  settled_inputs_stand(before, after.steps, after.gestures, profile, position)
  prove settles(after.steps, after.gestures, inputs, profile, position + 1)

  // The holds that they open are the new press's.
  prove every key: Key {
    held_holds(before.held, after.gestures, key) == held_holds(before.held, before.gestures, key)
  }

  prove after.is_balanced()
  prove after.has_listed(profile, position + 1)
}

proof fn later_press_changes_no_past(gestures: [Gesture], newest: Gesture, inputs: [Input]) {
  claim every position in 0..newest.position {
    rules.leaves_buffer_at(gestures + [newest], inputs, position)
      == rules.leaves_buffer_at(gestures, inputs, position)
  }

  claim every count in 0..=newest.position {
    rules.open_layers(gestures + [newest], inputs, count)
      == rules.open_layers(gestures, inputs, count)
  }

  claim every step: Step {
    if fits(step, gestures, inputs, newest.position) {
      fits(step, gestures + [newest], inputs, newest.position + 1)
    }
  }
}
