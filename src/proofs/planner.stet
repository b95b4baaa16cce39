// What the planner keeps true from one input to the next. The proof of `plan` begins here:
// - listing.stet says which steps a press or a release adds.
// - press.stet and release.stet show that each leaves the planner sound, with stack.stet's help.
// - finish.stet gets from a sound planner to the rules, with weaving.stet's help for the sort.
part of timeline

// ## A sound planner

// This holds once it has handled the first `count` inputs.
spec fn Planner.is_sound(self, profile: Profile, count: Int) -> Bool {
  is_in_order(@inputs)
    and takes_turns(@inputs)
    and 0 <= count <= @inputs.size
    and @has_taken(count, @joined(count))
    and @has_decided(profile, count)
    and @keeps_time(count)
    and @holds_unended(count)
    and @stack == [profile.base] + rules.open_layers(@gestures, @inputs, count)
    and @has_listed(profile, count)
}

// The presses after the first `count` inputs that a chord has already taken.
spec fn Planner.joined(self, count: Int) -> [Button] {
  require 0 <= count <= @inputs.size

  taken = rules.buttons_of(@gestures)
  taken[min(pressed_buttons(@inputs[..count]).size, taken.size)..]
}

// Every press so far is in a gesture, and so are `joined`, which come next and are part of a chord.
spec fn Planner.has_taken(self, count: Int, joined: [Button]) -> Bool {
  0 <= count <= @inputs.size
    and rules.buttons_of(@gestures) == pressed_buttons(@inputs[..count]) + joined
    and joined.is_prefix_of(pressed_buttons(@inputs[count..]))
    and chords.are_distinct(joined)
    and (every button in joined { not is_down_after(@inputs[..count], button) })
    and every button: Button {
      @down.has(button) == (is_down_after(@inputs[..count], button) or joined.has(button))
    }
}

// Each gesture so far is what `decide` made of its press, under the layers that were open then.
spec fn Planner.has_decided(self, profile: Profile, count: Int) -> Bool {
  rules.are_runs_of_presses(@gestures, @inputs)
    and rules.follow_open_layers(@gestures, profile, @inputs)
    and every gesture in @gestures {
      gesture.position < count
        and gesture.tap_ends_in_time(@inputs)
        and waits_within(gesture, profile)
    }
}

spec fn waits_within(gesture: Gesture, profile: Profile) -> Bool {
  every limit: Int {
    if profile.waits_at_most(limit) { gesture.decided_at() <= gesture.pressed_at + limit }
  }
}

// Every press so far has been decided. If the next input has to wait, that's for `last_decided`.
spec fn Planner.keeps_time(self, count: Int) -> Bool {
  (every gesture in @gestures { gesture.decided_at() <= @now })
    and if 0 <= count < @inputs.size and @now > @inputs[count].at {
      @last_decided is some(source)
        and 0 <= source < @gestures.size
        and @gestures[source].decided_at() == @now
        and every earlier in 0..source { @gestures[earlier].decided_at() < @now }
    }
}

// It holds the start of each press that hasn't ended. Such a press's buttons are all down, and
// belong to no other.
spec fn Planner.holds_unended(self, count: Int) -> Bool {
  lists_unended(@held, @gestures, @inputs, count)
    and (every start in @held { start.is_start() and fits(start, @gestures, @inputs, count) })
    and every j, start in @held {
      every button in @gestures[start.source].buttons {
        @down.has(button) and every i in 0..j { not @gestures[@held[i].source].buttons.has(button) }
      }
    }
}

// The step is true to one of the first `count` inputs, and counts from when that left the buffer.
spec fn fits(step: Step, gestures: [Gesture], inputs: [Input], count: Int) -> Bool {
  step.input < count
    and rules.is_truthful(step, inputs, gestures)
    and rules.may_stop(step, gestures, inputs)
    and rules.handled_at(step) == rules.leaves_buffer_at(gestures, inputs, step.turn)
    and (rules.offset(step.cause) == 0 or gestures[step.source].action is :macro(_, _))
}

spec fn action_of(step: Step, gestures: [Gesture]) -> Action {
  gestures.get(step.source)?.action else :nothing
}

// The steps are all that the first `count` inputs lead to, but for the runs that are still held.
spec fn Planner.has_listed(self, profile: Profile, count: Int) -> Bool {
  can_be_woven(@steps)
    and (every step in @steps { fits(step, @gestures, @inputs, count) })
    and rules.show_open_layers(@steps, @gestures, @inputs, profile.base)
    and settles(@steps, @gestures, @inputs, profile, count)
    and @is_balanced()
    and every step in @steps { not defers(@held, @gestures, step.input) }
}

// Each press, and each release among the first `count` inputs, has just the steps that it should.
spec fn settles(
  steps: [Step],
  gestures: [Gesture],
  inputs: [Input],
  profile: Profile,
  count: Int,
) -> Bool {
  rules.presses_begin(steps, gestures, profile)
    and rules.releases_undo(steps, gestures, inputs, count)
    and rules.releases_stop(steps, gestures, inputs, profile, count)
}

// Every hold that's still open belongs to a press that hasn't been released.
spec fn Planner.is_balanced(self) -> Bool {
  every key: Key { open_holds(@steps, key) == held_holds(@held, @gestures, key) }
}

spec fn held_holds(held: [Step], gestures: [Gesture], key: Key) -> Int {
  held.sum(start => holds_of(action_of(start, gestures), key))
}

// One of these is the press at `position`, and its run is still to be listed.
spec fn defers(held: [Step], gestures: [Gesture], position: Int) -> Bool {
  any start in held {
    start.input == position and rules.is_while_held(action_of(start, gestures))
  }
}

// ## From one input to the next

// `step` is the moment that the input at `position` leaves the buffer, if it's ready at `ready_at`.
spec fn advances(
  before: Planner,
  after: Planner,
  step: Step,
  position: Size,
  ready_at: Int,
) -> Bool {
  after.now == max(before.now, ready_at)
    and after.last_decided
      == (if ready_at > before.now { some(step.source) } else { before.last_decided })
    and step.at == after.now
    and step.input == position
    and step.turn == position
    and before.inputs.get(position) is some(input)
    and step.delay == step.at - input.at
    and step.behind == (if ready_at < before.now { before.last_decided } else { none })
    and step.change is :nothing
}

// The input at `position` is a release, and just its button has left `down`.
spec fn lets_go(before: Planner, after: Planner, position: Size) -> Bool {
  before.inputs.get(position) is some(input) and input.direction is :up and every button: Button {
    after.down.has(button) == (before.down.has(button) and button != input.button)
  }
}

// Listing a run that was put off changes nothing that was said of other presses, or of releases.
proof fn settled_inputs_stand(
  planner: Planner,
  steps: [Step],
  gestures: [Gesture],
  profile: Profile,
  count: Int,
) {
  require planner.is_sound(profile, count)
  require planner.gestures.is_prefix_of(gestures)
  require every i in planner.gestures.size..gestures.size { gestures[i].position >= count }
  require every position in 0..count {
    defers(planner.held, planner.gestures, position)
      or rules.steps_of(steps, position) == rules.steps_of(planner.steps, position)
  }

  claim rules.presses_begin(steps, planner.gestures, profile)
  claim rules.releases_undo(steps, gestures, planner.inputs, count)
  claim rules.releases_stop(steps, gestures, planner.inputs, profile, count)

  prove every gesture in planner.gestures {
    if defers(planner.held, planner.gestures, gesture.position) {
      rules.is_while_held(gesture.action) and gesture.is_held_after(planner.inputs, count)
    }
  }

  prove every position, input in planner.inputs {
    if input.direction is :up { not defers(planner.held, planner.gestures, position) }
  }
}

// The input is a press that a chord has taken, or a release whose chord has already ended.
proof fn passing_is_sound(before: Planner, after: Planner, profile: Profile, position: Size) {
  require before.is_sound(profile, position), position < before.inputs.size
  require after.inputs == before.inputs,
    after.gestures == before.gestures,
    after.steps == before.steps
  require after.held == before.held, after.stack == before.stack
  require after.now == before.now, after.last_decided == before.last_decided
  require if before.inputs[position].direction is :down {
    before.down.has(before.inputs[position].button) and after.down == before.down
  } else {
    lets_go(before, after, position) and every start in before.held {
      not before.gestures[start.source].buttons.has(before.inputs[position].button)
    }
  }

  claim after.is_sound(profile, position + 1)

  joined = before.joined(position)
  prove after.has_taken(
    position + 1,
    if before.inputs[position].direction is :down { joined[1..] } else { joined },
  )
  prove after.has_taken(position + 1, after.joined(position + 1))
  prove after.has_decided(profile, position + 1)
  prove after.holds_unended(position + 1)
  held_layers_are_open(before.held, before.gestures, before.inputs, position)
}
