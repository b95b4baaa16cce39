// What the planner keeps true from one input to the next.
part of timeline

// This holds once it has handled the first `count` inputs.
spec fn Planner.is_sound(self, count: Int) -> Bool {
  is_in_order(@inputs)
    and @is_balanced()
    and @owns_buttons()
    and @holds_gestures(count)
    and @knows_blocker(count)
    and (every gesture in @gestures { gesture.decided_at() <= @now })
    and @keeps_starts(count)
    and has_each_input_in_order(@steps)
    and every step in @steps { fits(step, @gestures, @inputs, count) }
}

spec fn Held.holds_on(self, key: Key) -> Int {
  if @action is :keys(keys) { keys.count(held => held == key) } else { 0 }
}

// Every hold that's still open belongs to a press that hasn't been released.
spec fn Planner.is_balanced(self) -> Bool {
  every key: Key {
    open_holds(@steps, key) == @held.sum(held => held.holds_on(key))
  }
}

// A held press's buttons are all down, and belong to no other.
spec fn Planner.owns_buttons(self) -> Bool {
  every position, held in @held {
    every button in held.buttons {
      @down.has(button) and every earlier in 0..position { not @held[earlier].buttons.has(button) }
    }
  }
}

// What's held is a true copy of a gesture that hasn't ended.
spec fn Planner.holds_gestures(self, count: Int) -> Bool {
  (every gesture in @gestures { gesture.position < count and gesture.starts_in(@inputs) })
    and every held in @held {
      0 <= held.start.source < @gestures.size
        and @gestures[held.start.source].buttons == held.buttons
        and @gestures[held.start.source].action == held.action
        and @gestures[held.start.source].is_held_after(@inputs, count)
    }
}

// If the next input has to wait, that's for `last_decided`.
spec fn Planner.knows_blocker(self, count: Int) -> Bool {
  if 0 <= count < @inputs.size and @now > @inputs[count].at {
    @last_decided is some(source)
      and 0 <= source < @gestures.size
      and @gestures[source].decided_at() == @now
      and every earlier in 0..source { @gestures[earlier].decided_at() < @now }
  }
}

// The step is true to one of the first `count` inputs, and counts from when that left the buffer.
spec fn fits(step: Step, gestures: [Gesture], inputs: [Input], count: Int) -> Bool {
  step.input < count
    and rules.is_truthful(step, inputs, gestures)
    and rules.may_stop(step, gestures, inputs)
    and rules.handled_at(step) == rules.leaves_buffer_at(gestures, inputs, step.turn)
    and (rules.offset(step.cause) == 0 or gestures[step.source].action is :macro(_, _))
}

// Each held press keeps the step that it began with. If its run is still to be listed, no step is
// that press's yet.
spec fn Planner.keeps_starts(self, count: Int) -> Bool {
  every j, held in @held {
    held.start.cause is :pressed
      and held.start.change is :nothing
      and fits(held.start, @gestures, @inputs, count)
      and (every i in 0..j { @held[i].start.input < held.start.input })
      and if rules.is_while_held(held.action) {
        every step in @steps { step.input != held.start.input }
      }
  }
}

// One of these is the press at `position`, and its run is still to be listed.
spec fn defers(held: [Held], position: Int) -> Bool {
  any each in held {
    rules.is_while_held(each.action) and each.start.input == position
  }
}

// The steps are `before`, and then the whole of each run that these presses had put off.
spec fn Planner.lists_runs(self, before: [Step], held: [Held], profile: Profile) -> Bool {
  has_each_input_in_order(@steps)
    and (every step in @steps {
      before.has(step) or any each in held {
        rules.is_while_held(each.action) and step.continues(each.start)
      }
    })
    and (every position: Int {
      defers(held, position) or rules.steps_of(@steps, position) == rules.steps_of(before, position)
    })
    and every each in held {
      if rules.is_while_held(each.action) {
        rules.begins(
          rules.steps_of(@steps, each.start.input),
          each.start.source,
          each.action,
          profile,
        )
      }
    }
}

// The steps are `before`, and then some that the input at `position` led to.
spec fn Planner.has_added(self, before: [Step], position: Int) -> Bool {
  before.is_prefix_of(@steps)
    and every i in before.size..@steps.size { @steps[i].input == position }
}

spec fn Planner.shows_stack_from(self, first: Int) -> Bool {
  every i, step in @steps {
    if i >= first and step.change is :layers(stack) { stack == [@base] + held_layers(@held) }
  }
}

// Every press so far is in a gesture, and so are `joined`, which come next and are part of a chord.
spec fn Planner.has_taken(self, count: Int, joined: [Button]) -> Bool {
  0 <= count <= @inputs.size
    and rules.buttons_of(@gestures) == presses(@inputs[..count]) + joined
    and joined.is_prefix_of(presses(@inputs[count..]))
    and chords.are_distinct(joined)
    and (every button in joined { not is_down_after(@inputs[..count], button) })
    and every button: Button {
      @down.has(button) == (is_down_after(@inputs[..count], button) or joined.has(button))
    }
}

// It's `start` again, but for its change and how far into a macro it is.
spec fn Step.continues(self, start: Step) -> Bool {
  @input == start.input
    and @turn == start.turn
    and @source == start.source
    and @delay == start.delay
    and @behind == start.behind
    and @cause is not :released(_)
    and @change is :key(_, _) | :nothing
    and @at == start.at + rules.offset(@cause)
}

proof fn added_steps_stand_apart(before: [Step], after: [Step], position: Int) {
  require before.is_prefix_of(after), every step in before { step.input != position }
  require every i in before.size..after.size { after[i].input == position }
  claim rules.steps_of(after, position) == after[before.size..]
  claim every other: Int {
    other == position or rules.steps_of(after, other) == rules.steps_of(before, other)
  }
}

proof fn inputs_leave_in_turn(steps: [Step], gestures: [Gesture], inputs: [Input]) {
  require is_in_order(inputs), every step in steps { fits(step, gestures, inputs, inputs.size) }
  claim rules.leave_in_turn(steps)
}

// A tap's steps share a time and a turn, and no other source has that turn.
proof fn sorting_joins_taps(steps: [Step], gestures: [Gesture], inputs: [Input]) {
  require steps.sorted(is_sooner), rules.are_runs_of_presses(gestures, inputs)
  require every step in steps { fits(step, gestures, inputs, inputs.size) }
  claim rules.taps_stand_together(steps, gestures)
}

// Listing a run that was put off changes nothing that was said of other presses, or of releases.
proof fn settled_inputs_stand(
  planner: Planner,
  steps: [Step],
  gestures: [Gesture],
  profile: Profile,
  count: Int,
) {
  require planner.is_sound(count), rules.are_runs_of_presses(planner.gestures, planner.inputs)
  require rules.presses_begin(planner.steps, planner.gestures, profile)
  require rules.releases_undo(planner.steps, planner.gestures, planner.inputs, count)
  require rules.releases_stop(planner.steps, planner.gestures, planner.inputs, profile, count)
  require planner.gestures.is_prefix_of(gestures)
  require every i in planner.gestures.size..gestures.size { gestures[i].position >= count }
  require every position in 0..count {
    defers(planner.held, position)
      or rules.steps_of(steps, position) == rules.steps_of(planner.steps, position)
  }

  claim rules.presses_begin(steps, planner.gestures, profile)
  claim rules.releases_undo(steps, gestures, planner.inputs, count)
  claim rules.releases_stop(steps, gestures, planner.inputs, profile, count)

  prove every gesture in planner.gestures {
    if defers(planner.held, gesture.position) {
      rules.is_while_held(gesture.action) and gesture.is_held_after(planner.inputs, count)
    }
  }

  prove every position, input in planner.inputs {
    if input.direction is :up { not defers(planner.held, position) }
  }
}

proof fn unreleased_runs_are_listed(before: Planner, after: Planner, profile: Profile) {
  require before.is_sound(before.inputs.size), after.lists_runs(before.steps, before.held, profile)
  require lists_unended(before.held, before.gestures, before.inputs, before.inputs.size)
  claim rules.unreleased_runs_finish(after.steps, before.gestures, before.inputs, profile)
  claim every step in after.steps {
    fits(step, before.gestures, before.inputs, before.inputs.size)
  }
}

// The rules look at a list of steps one input at a time, so they survive weaving.
proof fn weaving_keeps_rules(
  woven: [Step],
  steps: [Step],
  gestures: [Gesture],
  inputs: [Input],
  profile: Profile,
) {
  require every position: Int {
    rules.steps_of(woven, position) == rules.steps_of(steps, position)
  }

  require rules.presses_begin(steps, gestures, profile)
  require rules.releases_undo(steps, gestures, inputs, inputs.size)
  require rules.releases_stop(steps, gestures, inputs, profile, inputs.size)
  require rules.unreleased_runs_finish(steps, gestures, inputs, profile)
  claim rules.presses_begin(woven, gestures, profile)
  claim rules.releases_undo(woven, gestures, inputs, inputs.size)
  claim rules.releases_stop(woven, gestures, inputs, profile, inputs.size)
  claim rules.unreleased_runs_finish(woven, gestures, inputs, profile)
}
