// Shows that a sound planner's steps keep the rules, once the last runs are listed and woven in.
part of timeline

// `steps` are the planner's, and then the whole of each run that its first `done` presses put off.
spec fn Planner.is_followed_by_runs(self, steps: [Step], done: Int, profile: Profile) -> Bool {
  0 <= done <= @held.size
    and can_be_woven(steps)
    and (every key: Key { open_holds(steps, key) == open_holds(@steps, key) })
    and (every step in steps {
      @steps.has(step) or any start in @held[..done] {
        rules.is_while_held(action_of(start, @gestures)) and step.continues(start)
      }
    })
    and (every position: Int {
      defers(@held[..done], @gestures, position)
        or rules.steps_of(steps, position) == rules.steps_of(@steps, position)
    })
    and every start in @held[..done] {
      if rules.is_while_held(action_of(start, @gestures)) {
        rules.begins(
          rules.steps_of(steps, start.input),
          start.source,
          action_of(start, @gestures),
          profile,
        )
      }
    }
}

proof fn next_run_is_listed(
  planner: Planner,
  before: [Step],
  after: [Step],
  done: Size,
  profile: Profile,
) {
  require planner.is_sound(profile, planner.inputs.size), done < planner.held.size
  require planner.is_followed_by_runs(before, done, profile)
  require if action_of(planner.held[done], planner.gestures) is :macro(name, :while_held) {
    adds_run(before, after, profile, name, planner.held[done], none)
  } else {
    after == before
  }

  claim planner.is_followed_by_runs(after, done + 1, profile)

  start = planner.held[done]
  if rules.is_while_held(action_of(start, planner.gestures)) {
    added_steps_stand_apart(before, after, start.input)
  }
}

// Every input has been handled, and every step listed, though perhaps not in order.
spec fn is_complete(steps: [Step], gestures: [Gesture], inputs: [Input], profile: Profile) -> Bool {
  (if (every button: Button { not is_down_after(inputs, button) }) {
    every key: Key { open_holds(steps, key) == 0 }
  })
    and rules.buttons_of(gestures) == pressed_buttons(inputs)
    and rules.are_runs_of_presses(gestures, inputs)
    and rules.follow_open_layers(gestures, profile, inputs)
    and (every gesture in gestures {
      gesture.tap_ends_in_time(inputs) and waits_within(gesture, profile)
    })
    and can_be_woven(steps)
    and (every step in steps { fits(step, gestures, inputs, inputs.size) })
    and rules.show_open_layers(steps, gestures, inputs, profile.base)
    and settles(steps, gestures, inputs, profile, inputs.size)
    and rules.unreleased_runs_finish(steps, gestures, inputs, profile)
}

proof fn last_runs_complete_it(planner: Planner, steps: [Step], profile: Profile) {
  require planner.is_sound(profile, planner.inputs.size)
  require planner.is_followed_by_runs(steps, planner.held.size, profile)
  claim is_complete(steps, planner.gestures, planner.inputs, profile)

  prove planner.joined(planner.inputs.size).is_empty()
  prove every start in planner.held {
    planner.gestures[start.source].buttons.first() is some(first)
      and planner.down.has(first)
      and is_down_after(planner.inputs, first)
  }

  prove if (every button: Button { not is_down_after(planner.inputs, button) }) {
    planner.held.first() is none
  }

  prove every start in planner.held { start.input == planner.gestures[start.source].position }
  prove rules.unreleased_runs_finish(steps, planner.gestures, planner.inputs, profile)

  settled_inputs_stand(planner, steps, planner.gestures, profile, planner.inputs.size)
}

proof fn woven_steps_keep_rules(
  woven: [Step],
  steps: [Step],
  gestures: [Gesture],
  profile: Profile,
  recording: Recording,
) {
  require is_woven(woven, steps), is_complete(steps, gestures, recording.inputs, profile)
  claim keeps_rules(woven, gestures, profile, recording)

  weaving_keeps_effects(woven, steps, gestures, recording.inputs, profile)
  inputs_leave_in_turn(woven, gestures, recording.inputs)
  waits_dont_add_up(woven, gestures, recording.inputs, profile)
  sorting_joins_taps(woven, gestures, recording.inputs)
}

// These rules look at a list of steps one input at a time, so they survive weaving.
proof fn weaving_keeps_effects(
  woven: [Step],
  steps: [Step],
  gestures: [Gesture],
  inputs: [Input],
  profile: Profile,
) {
  require is_woven(woven, steps), settles(steps, gestures, inputs, profile, inputs.size)
  require rules.unreleased_runs_finish(steps, gestures, inputs, profile)
  claim settles(woven, gestures, inputs, profile, inputs.size)
  claim rules.unreleased_runs_finish(woven, gestures, inputs, profile)
}

// An input waits for itself or an earlier press, and each counts its time from when it happened.
proof fn waits_dont_add_up(steps: [Step], gestures: [Gesture], inputs: [Input], profile: Profile) {
  require is_in_order(inputs), rules.are_runs_of_presses(gestures, inputs)
  require every gesture in gestures { waits_within(gesture, profile) }
  require every step in steps { rules.is_truthful(step, inputs, gestures) }
  claim every limit: Int {
    if profile.waits_at_most(limit) { delays_at_most(steps, limit) }
  }
}

proof fn inputs_leave_in_turn(steps: [Step], gestures: [Gesture], inputs: [Input]) {
  require is_in_order(inputs), every step in steps { fits(step, gestures, inputs, inputs.size) }
  claim rules.leave_in_turn(steps)
}

// A tap's steps share a time and a turn, and no other source has that turn.
proof fn sorting_joins_taps(steps: [Step], gestures: [Gesture], inputs: [Input]) {
  require steps.sorted(is_sooner), rules.are_runs_of_presses(gestures, inputs)
  require every step in steps { fits(step, gestures, inputs, inputs.size) }
  claim rules.taps_stand_together(steps, gestures)
}
