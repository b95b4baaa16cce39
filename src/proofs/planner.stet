// What the planner keeps true from one input to the next.
part of timeline

// This holds once it has handled the first `count` inputs.
spec fn Planner.is_sound(self, count: Int) -> Bool {
  is_in_order(@inputs)
    and @is_balanced()
    and @owns_buttons()
    and @holds_gestures(count)
    and @knows_blocker(count)
    and @is_queued()
    and has_each_input_in_order(@steps)
    and every step in @steps {
      step.input < count and rules.is_truthful(step, @inputs, @gestures)
    }
}

spec fn Held.holds_on(self, key: Key) -> Int {
  if @action is :keys(keys) { keys.count(held => held == key) } else { 0 }
}

// Every hold that's still open belongs to a press that hasn't been released.
spec fn Planner.is_balanced(self) -> Bool {
  every key: Key {
    open_holds(@steps, key) == @held.sum(held => held.holds_on(key))
  }
}

// A held press's buttons are all down, and belong to no other.
spec fn Planner.owns_buttons(self) -> Bool {
  every position, held in @held {
    every button in held.buttons {
      @down.has(button) and every earlier in 0..position { not @held[earlier].buttons.has(button) }
    }
  }
}

// What's held is a true copy of a gesture that hasn't ended.
spec fn Planner.holds_gestures(self, count: Int) -> Bool {
  (every gesture in @gestures { gesture.position < count and gesture.starts_in(@inputs) })
    and every held in @held {
      0 <= held.start.source < @gestures.size
        and @gestures[held.start.source].buttons == held.buttons
        and @gestures[held.start.source].action == held.action
        and @gestures[held.start.source].is_held_after(@inputs, count)
    }
}

// If the next input has to wait, that's for `last_decided`.
spec fn Planner.knows_blocker(self, count: Int) -> Bool {
  if 0 <= count < @inputs.size and @now > @inputs[count].at {
    @last_decided is some(source)
      and 0 <= source < @gestures.size
      and @gestures[source].decided_at() == @now
  }
}

// Inputs take effect in the order that they came, each at one time, and none is ahead of `now`.
spec fn Planner.is_queued(self) -> Bool {
  every j, later in @steps {
    rules.handled_at(later) <= @now and every i in 0..j {
      (@steps[i].input < later.input and rules.handled_at(@steps[i]) <= rules.handled_at(later))
        or (@steps[i].input == later.input
          and rules.handled_at(@steps[i]) == rules.handled_at(later))
    }
  }
}

// The steps are `before`, and then some that the input at `position` led to.
spec fn Planner.has_added(self, before: [Step], position: Int) -> Bool {
  before.is_prefix_of(@steps)
    and every i in before.size..@steps.size { @steps[i].input == position }
}

spec fn Planner.shows_stack_from(self, first: Int) -> Bool {
  every i, step in @steps {
    if i >= first and step.change is :layers(stack) { stack == [@base] + held_layers(@held) }
  }
}

// Every press so far is in a gesture, and so are `joined`, which come next and are part of a chord.
spec fn Planner.has_taken(self, count: Int, joined: [Button]) -> Bool {
  0 <= count <= @inputs.size
    and rules.buttons_of(@gestures) == presses(@inputs[..count]) + joined
    and joined.is_prefix_of(presses(@inputs[count..]))
    and chords.are_distinct(joined)
    and (every button in joined { not is_down_after(@inputs[..count], button) })
    and every button: Button {
      @down.has(button) == (is_down_after(@inputs[..count], button) or joined.has(button))
    }
}

// It's `start` again, but for its change and how far into a macro it is.
spec fn Step.continues(self, start: Step) -> Bool {
  @input == start.input
    and @source == start.source
    and @delay == start.delay
    and @behind == start.behind
    and @cause is not :released(_)
    and @at == start.at + rules.offset(@cause)
}

proof fn added_steps_stand_apart(before: [Step], after: [Step], position: Int) {
  require before.is_prefix_of(after), every step in before { step.input < position }
  require every i in before.size..after.size { after[i].input == position }
  claim rules.steps_of(after, position) == after[before.size..]
  claim every earlier in 0..position {
    rules.steps_of(after, earlier) == rules.steps_of(before, earlier)
  }
}
