// What each function that lists steps adds to the list: `adds_press` is about `list_press`, and so
// on. Each says how the list `after` a call extends the one `before` it.
part of timeline

spec fn added(before: [Step], after: [Step]) -> [Step] {
  if before.size <= after.size { after[before.size..] } else { [] }
}

// How many holds on `key` a press keeps open until its release. A run is listed with its own end.
spec fn holds_of(action: Action, key: Key) -> Int {
  if action is :keys(keys) { keys.count(held => held == key) } else { 0 }
}

spec fn Step.is_start(self) -> Bool { @cause is :pressed and @change is :nothing }

spec fn Step.is_end_of(self, start: Step) -> Bool {
  @source == start.source and @input != start.input
}

// It's `moment` again, but for its change.
spec fn Step.is_at(self, moment: Step) -> Bool { self == Step { ..moment, change: @change } }

// It's `start` again, but for its change and how far into a macro it is.
spec fn Step.continues(self, start: Step) -> Bool {
  @input == start.input
    and @turn == start.turn
    and @source == start.source
    and @delay == start.delay
    and @behind == start.behind
    and @cause is not :released(_)
    and @change is :key(_, _) | :nothing
    and @at == start.at + rules.offset(@cause)
}

// It stops no run but that of `action`, and shows no layers but `stack`.
spec fn Step.shows(self, action: Action, stack: [Text]) -> Bool {
  match @change {
    :layers(shown) => shown == stack
    :stop(name) => action == :macro(name, :while_held)
    :key(_, _) | :nothing => true
  }
}

spec fn adds_moves(before: [Step], after: [Step], moves: [Move], start: Step) -> Bool {
  steps = added(before, after)
  before.is_prefix_of(after)
    and can_be_woven(steps)
    and (every step in steps { step.continues(start) })
    and (every key: Key {
      open_holds(after, key) == open_holds(before, key) + balance(moves, key)
    })
    and rules.are_run(steps, start.source, moves)
    and steps.first() is some(first)
    and first.cause is :pressed
}

spec fn adds_letting_go(before: [Step], after: [Step], keys: [Key], end: Step) -> Bool {
  steps = added(before, after)
  before.is_prefix_of(after)
    and (every step in steps { step.is_at(end) and step.change is :key(:up, _) })
    and (every key: Key {
      open_holds(after, key) == open_holds(before, key) - keys.count(held => held == key)
    })
    and rules.are_key_changes(steps, end.source, :up, keys.reversed())
}

spec fn adds_run(
  before: [Step],
  after: [Step],
  profile: Profile,
  name: Text,
  start: Step,
  end: Step?,
) -> Bool {
  steps = added(before, after)
  before.is_prefix_of(after)
    and can_be_woven(steps)
    and (every key: Key { open_holds(after, key) == open_holds(before, key) })
    and if end is some(release) {
      (every step in steps {
        step.continues(start)
          or (step.is_at(release) and (step.change == :stop(name) or step.change is :key(_, _)))
      })
        and rules.is_cut_at(
          release.at,
          rules.steps_of(steps, start.input),
          rules.steps_of(steps, release.input),
          start.source,
          :macro(name, :while_held),
          profile,
        )
    } else {
      (every step in steps { step.continues(start) })
        and rules.begins(steps, start.source, :macro(name, :to_end), profile)
    }
}

spec fn adds_press(
  before: [Step],
  after: [Step],
  profile: Profile,
  action: Action,
  start: Step,
  stack: [Text],
) -> Bool {
  steps = added(before, after)
  before.is_prefix_of(after)
    and can_be_woven(steps)
    and (every key: Key {
      open_holds(after, key) == open_holds(before, key) + holds_of(action, key)
    })
    and (every step in steps {
      if action is :macro(_, _) {
        step.continues(start)
      } else {
        step.is_at(start) and step.shows(action, stack)
      }
    })
    and if rules.is_while_held(action) {
      steps.is_empty()
    } else {
      rules.begins(steps, start.source, action, profile)
    }
}

spec fn adds_release(
  before: [Step],
  after: [Step],
  profile: Profile,
  action: Action,
  start: Step,
  end: Step,
  stack: [Text],
) -> Bool {
  steps = added(before, after)
  before.is_prefix_of(after)
    and can_be_woven(steps)
    and (every key: Key {
      open_holds(after, key) == open_holds(before, key) - holds_of(action, key)
    })
    and (every step in steps {
      (step.is_at(end) and step.shows(action, stack))
        or (rules.is_while_held(action) and step.continues(start))
    })
    and if rules.is_while_held(action) {
      rules.is_cut_at(
        end.at,
        rules.steps_of(steps, start.input),
        rules.steps_of(steps, end.input),
        start.source,
        action,
        profile,
      )
    } else {
      rules.undoes(steps, start.source, action)
    }
}

spec fn adds_stop(before: [Step], after: [Step], name: Text, made: [Move], end: Step) -> Bool {
  steps = added(before, after)
  before.is_prefix_of(after)
    and (every step in steps {
      step.is_at(end) and (step.change == :stop(name) or step.change is :key(_, _))
    })
    and (every key: Key {
      open_holds(after, key) == open_holds(before, key) - balance(made, key)
    })
    and rules.are_stop(steps, end.source, name, made)
}

// A run's first `made` moves take the steps from `before` to `listed`, and any stop to `after`.
proof fn run_is_cut(
  before: [Step],
  listed: [Step],
  after: [Step],
  profile: Profile,
  name: Text,
  made: Size,
  start: Step,
  end: Step,
) {
  require start.is_start(), end.is_end_of(start)
  require profile.macros.get(name) is some(macro)
    and made <= macro.moves.size
    and (every i, move in macro.moves { (i < made) == (move.offset <= end.at - start.at) })
    and adds_moves(before, listed, macro.moves[..made], start)
    and if made < macro.moves.size {
      adds_stop(listed, after, name, macro.moves[..made], end)
    } else {
      after == listed
    }

  claim adds_run(before, after, profile, name, start, end)

  run = added(before, listed)
  stop = added(listed, after)
  prove added(before, after) == run + stop
  added_steps_stand_apart([], run, start.input)
  added_steps_stand_apart(run, run + stop, end.input)
  prove rules.steps_of(added(before, after), start.input) == run
  prove rules.steps_of(added(before, after), end.input) == stop
  prove rules.is_cut_at(end.at, run, stop, start.source, :macro(name, :while_held), profile)
}

proof fn added_steps_stand_apart(before: [Step], after: [Step], position: Int) {
  require before.is_prefix_of(after), every step in before { step.input != position }
  require every i in before.size..after.size { after[i].input == position }
  claim rules.steps_of(after, position) == after[before.size..]
  claim every other: Int {
    other == position or rules.steps_of(after, other) == rules.steps_of(before, other)
  }
}
