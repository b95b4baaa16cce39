// Shows that a press leaves the planner sound.
part of timeline

// `gesture` is what `decide` says of the press at `position`.
spec fn Planner.decides(self, gesture: Gesture, profile: Profile, position: Size) -> Bool {
  gesture.position == position
    and gesture.starts_in(@inputs)
    and gesture.ends_in_time(@inputs)
    and waits_within(gesture, profile)
    and (every button in gesture.buttons { not @down.has(button) })
    and gesture.buttons.is_prefix_of(presses(@inputs[position..]))
    and chords.are_distinct(gesture.buttons)
    and rules.is_decided_under(
      gesture,
      rules.open_layers(@gestures, @inputs, position),
      profile,
      @inputs,
    )
}

// `step` is the moment that the input at `position` leaves the buffer, if it's ready at `ready_at`.
spec fn advances(
  before: Planner,
  after: Planner,
  step: Step,
  position: Size,
  ready_at: Int,
) -> Bool {
  after.now == max(before.now, ready_at)
    and after.last_decided
      == (if ready_at > before.now { some(step.source) } else { before.last_decided })
    and step.at == after.now
    and step.input == position
    and step.turn == position
    and before.inputs.get(position) is some(input)
    and step.delay == step.at - input.at
    and step.behind == (if ready_at < before.now { before.last_decided } else { none })
    and step.change is :nothing
}

spec fn is_press(before: Planner, after: Planner, profile: Profile, position: Size) -> Bool {
  gesture = after.gestures.last() else return false
  start = after.held.last() else return false
  before.decides(gesture, profile, position)
    and after.inputs == before.inputs
    and after.gestures == before.gestures + [gesture]
    and after.held == before.held + [start]
    and (every button: Button {
      after.down.has(button) == (before.down.has(button) or gesture.buttons.has(button))
    })
    and start.source == before.gestures.size
    and start.cause is :pressed
    and advances(before, after, start, position, gesture.decided_at())
    and (if gesture.action is :layer(name) {
      after.stack == before.stack + [name]
    } else {
      after.stack == before.stack
    })
    and adds_press(before.steps, after.steps, profile, gesture.action, start, after.stack)
}

proof fn press_is_sound(before: Planner, after: Planner, profile: Profile, position: Size) {
  require before.is_sound(profile, position), is_press(before, after, profile, position)
  claim after.is_sound(profile, position + 1)

  gesture = after.gestures[before.gestures.size]
  start = after.held[before.held.size]
  inputs = before.inputs
  prove before.joined(position).is_empty()
  prove after.has_taken(position + 1, gesture.buttons[1..])
  prove after.has_taken(position + 1, after.joined(position + 1))
  later_press_changes_no_past(before.gestures, gesture, inputs)
  prove after.has_decided(profile, position + 1)
  prove after.keeps_time(position + 1)
  prove fits(start, after.gestures, inputs, position + 1)
  prove after.holds_unended(position + 1)
  held_layers_are_open(before.held, before.gestures, inputs, position)
  held_layers_are_open(after.held, after.gestures, inputs, position + 1)
  prove held_layers(before.held, after.gestures) == held_layers(before.held, before.gestures)
  prove after.stack == [profile.base] + rules.open_layers(after.gestures, inputs, position + 1)
  added_steps_stand_apart(before.steps, after.steps, position)
  prove has_each_input_in_order(after.steps)
  prove every step in after.steps { fits(step, after.gestures, inputs, position + 1) }
  prove rules.show_open_layers(after.steps, after.gestures, inputs, profile.base)
  settled_inputs_stand(before, after.steps, after.gestures, profile, position)
  prove settles(after.steps, after.gestures, inputs, profile, position + 1)
  prove every key: Key {
    held_holds(before.held, after.gestures, key) == held_holds(before.held, before.gestures, key)
  }

  prove after.is_balanced()
  prove after.has_listed(profile, position + 1)
}

proof fn later_press_changes_no_past(gestures: [Gesture], newest: Gesture, inputs: [Input]) {
  claim every position in 0..newest.position {
    rules.leaves_buffer_at(gestures + [newest], inputs, position)
      == rules.leaves_buffer_at(gestures, inputs, position)
  }

  claim every count in 0..=newest.position {
    rules.open_layers(gestures + [newest], inputs, count)
      == rules.open_layers(gestures, inputs, count)
  }

  claim every step: Step {
    if fits(step, gestures, inputs, newest.position) {
      fits(step, gestures + [newest], inputs, newest.position + 1)
    }
  }
}

// Listing a run that was put off changes nothing that was said of other presses, or of releases.
proof fn settled_inputs_stand(
  planner: Planner,
  steps: [Step],
  gestures: [Gesture],
  profile: Profile,
  count: Int,
) {
  require planner.is_sound(profile, count)
  require planner.gestures.is_prefix_of(gestures)
  require every i in planner.gestures.size..gestures.size { gestures[i].position >= count }
  require every position in 0..count {
    defers(planner.held, planner.gestures, position)
      or rules.steps_of(steps, position) == rules.steps_of(planner.steps, position)
  }

  claim rules.presses_begin(steps, planner.gestures, profile)
  claim rules.releases_undo(steps, gestures, planner.inputs, count)
  claim rules.releases_stop(steps, gestures, planner.inputs, profile, count)

  prove every gesture in planner.gestures {
    if defers(planner.held, planner.gestures, gesture.position) {
      rules.is_while_held(gesture.action) and gesture.is_held_after(planner.inputs, count)
    }
  }

  prove every position, input in planner.inputs {
    if input.direction is :up { not defers(planner.held, planner.gestures, position) }
  }
}
