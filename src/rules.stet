// The terms of the claims on `replay.run`: what a timeline has to say of its recording, and when
// its key events may then be sent. None of this runs, and it's kept apart from the code on purpose.
import ./gestures { Gesture, decide }
import ./keyboard { Key, Source }
import ./macros { Move, balance }
import ./profile { Action, KeyTimes, Profile, Stack }
import ./recording { Button, Direction, Input, is_down_after, is_in_order, pressed_buttons }
import ./replay { Entry }
import ./timeline { Cause, Step, open_holds }

// ## No press is lost

// Each gesture is a run of presses with none between them, and begins after the one before it.
pub spec fn are_runs_of_presses(gestures: [Gesture], inputs: [Input]) -> Bool {
  every source, gesture in gestures {
    gesture.starts_in(inputs)
      and gesture.buttons.is_prefix_of(pressed_buttons(inputs[gesture.position..]))
      and every earlier in 0..source { gestures[earlier].position < gesture.position }
  }
}

pub spec fn buttons_of(gestures: [Gesture]) -> [Button] {
  gestures.flat_map(gesture => gesture.buttons)
}

// ## Order and delay

// How long after its input took effect a step comes. Only a macro goes on after that.
pub spec fn offset(cause: Cause) -> Int {
  match cause {
    :pressed | :released(_) => 0
    :macro_continued(time) | :macro_ended(time) => time
  }
}

// When the step's input left the buffer.
pub spec fn handled_at(step: Step) -> Int { step.at - offset(step.cause) }

// An input leaves the buffer once it has happened, and every press up to it has been decided.
pub spec fn leaves_buffer_at(gestures: [Gesture], inputs: [Input], position: Int) -> Int {
  claim result >= (inputs.get(position)?.at else 0)
  claim every gesture in gestures {
    if gesture.position <= position { result >= gesture.decided_at() }
  }

  claim result == (inputs.get(position)?.at else 0) or any gesture in gestures {
    gesture.position <= position and result == gesture.decided_at()
  }

  last = gestures.last() else return inputs.get(position)?.at else 0
  earlier = leaves_buffer_at(gestures[..gestures.size - 1], inputs, position)
  if last.position <= position { max(earlier, last.decided_at()) } else { earlier }
}

// The step names the input that led to it, its turn, its true delay, and the press that it waited
// behind.
pub spec fn is_truthful(step: Step, inputs: [Input], gestures: [Gesture]) -> Bool {
  input = inputs.get(step.input) else return false
  gesture = gestures.get(step.source) else return false
  names_its_input = if step.cause is :released(button) {
    gesture.ends_at(inputs, step.input) and input.button == button
  } else {
    gesture.position == step.input
  }

  // Every input has a turn of its own but a tap's release, which goes with its press.
  goes_with_press = step.cause is not :released(_) or taps_keys(gesture)
  names_its_turn = step.turn == if goes_with_press { gesture.position } else { step.input }

  // An input takes effect as soon as its meaning is known, or else when an earlier press's is.
  ready_at = if goes_with_press { gesture.decided_at() } else { input.at }
  names_its_wait = if step.behind is some(source) {
    gestures.get(source) is some(blocker)
      and blocker.position < step.turn
      and handled_at(step) == blocker.decided_at() > ready_at
      and every earlier in 0..source { gestures[earlier].decided_at() < blocker.decided_at() }
  } else {
    handled_at(step) == ready_at
  }

  names_its_input
    and names_its_turn
    and names_its_wait
    and step.delay == handled_at(step) - input.at >= 0
}

// Inputs leave the buffer in their turns, and each at just one time. So all of a macro's moves
// count from the same start.
pub spec fn leave_in_turn(steps: [Step]) -> Bool {
  every one in steps {
    every other in steps {
      if one.turn <= other.turn { handled_at(one) <= handled_at(other) }
    }
  }
}

// A later turn's step only overtakes an earlier one's if that's further on in a macro, and isn't
// due yet.
pub spec fn may_precede(first: Step, second: Step) -> Bool {
  first.turn <= second.turn or handled_at(second) <= first.at < second.at
}

// ## What a press begins, and its release undoes

// What the input at `position` led to.
pub spec fn steps_of(steps: [Step], position: Int) -> [Step] {
  steps.filter(step => step.input == position)
}

// These steps are one source pressing or releasing these keys, in order, and nothing else.
pub spec fn are_key_changes(
  steps: [Step],
  source: Source,
  direction: Direction,
  keys: [Key],
) -> Bool {
  steps.size == keys.size and every i, step in steps {
    step.source == source and step.change == :key(direction, keys[i])
  }
}

// A step that changes nothing may come first in a run, to mark its start.
pub spec fn lead_of(run: [Step]) -> Int {
  if run.first() is some(first) and first.change is :nothing { 1 } else { 0 }
}

// These steps are one source making all of these moves, each at its own time.
pub spec fn are_run(steps: [Step], source: Source, moves: [Move]) -> Bool {
  lead = lead_of(steps)
  steps.size == lead + moves.size
    and (every step in steps { step.source == source })
    and every i, move in moves {
      steps[lead + i].change == :key(move.direction, move.key)
        and offset(steps[lead + i].cause) == move.offset
    }
}

// Every press has a step at the moment that it takes effect, even if that changes nothing.
pub spec fn begins(steps: [Step], source: Source, action: Action, profile: Profile) -> Bool {
  first = steps.first() else return false
  first.cause is :pressed and match action {
    :keys(keys) => are_key_changes(steps, source, :down, keys)
    :layer(_) => steps is [step] and step.source == source and step.change is :layers(_)
    :macro(name, _) =>
      profile.macros.get(name) is some(macro) and are_run(steps, source, macro.moves)
    :nothing => steps is [step] and step.source == source and step.change is :nothing
  }
}

pub spec fn undoes(steps: [Step], source: Source, action: Action) -> Bool {
  match action {
    :keys(keys) => are_key_changes(steps, source, :up, keys.reversed())
    :layer(_) => steps is [step] and step.source == source and step.change is :layers(_)
    :macro(_, _) | :nothing => steps.is_empty()
  }
}

// Each press leads to just what its gesture means. `releases_stop` and `unreleased_runs_finish`
// cover the macros that run while held, here and in `releases_undo`.
pub spec fn presses_begin(steps: [Step], gestures: [Gesture], profile: Profile) -> Bool {
  every source, gesture in gestures {
    is_while_held(gesture.action)
      or begins(steps_of(steps, gesture.position), source, gesture.action, profile)
  }
}

// Among the first `count` inputs, the first release of a gesture's buttons leads to just the
// reverse.
pub spec fn releases_undo(steps: [Step], gestures: [Gesture], inputs: [Input], count: Int) -> Bool {
  every source, gesture in gestures {
    every position in 0..count {
      if gesture.ends_at(inputs, position) and not is_while_held(gesture.action) {
        undoes(steps_of(steps, position), source, gesture.action)
      }
    }
  }
}

// ## Taps

pub spec fn taps_keys(gesture: Gesture) -> Bool {
  gesture.action is :keys(_)
    and gesture.tap_or_hold is some(decision)
    and decision.verdict is :tapped
}

// Each tap has a release, so `releases_undo` has its keys come up.
pub spec fn taps_are_released(gestures: [Gesture], inputs: [Input]) -> Bool {
  every gesture in gestures {
    if taps_keys(gesture) {
      any position in 0..inputs.size { gesture.ends_at(inputs, position) }
    }
  }
}

// A tap's steps are all at one time and waited behind the same press, if any. Those of its press
// come first, and no other source has a step between them.
pub spec fn taps_stand_together(steps: [Step], gestures: [Gesture]) -> Bool {
  every k, last in steps {
    every i, first in steps[..k] {
      if first.source == last.source
          and gestures.get(last.source) is some(gesture)
          and taps_keys(gesture) {
        first.at == last.at
          and first.behind == last.behind
          and first.input <= last.input
          and every j in i..k { steps[j].source == last.source }
      }
    }
  }
}

// ## Macros that run while held

pub spec fn is_while_held(action: Action) -> Bool { action is :macro(_, :while_held) }

// A run is only stopped by its own press's release, and only if it's bound `while held`.
pub spec fn may_stop(step: Step, gestures: [Gesture], inputs: [Input]) -> Bool {
  :stop(name) = step.change else return true
  gestures.get(step.source) is some(gesture)
    and gesture.action == :macro(name, :while_held)
    and gesture.ends_at(inputs, step.input)
}

// The run makes just the moves that are due by `time`. If any are left, its release stops it and
// lets go of just the keys that it holds. If none is, its release does nothing.
pub spec fn is_cut_at(
  time: Int,
  run: [Step],
  release: [Step],
  source: Source,
  action: Action,
  profile: Profile,
) -> Bool {
  opaque
  :macro(name, _) = action else return false
  macro = profile.macros.get(name) else return false
  start = run.first() else return false
  made = run.size - lead_of(run)
  start.cause is :pressed
    and made <= macro.moves.size
    and are_run(run, source, macro.moves[..made])
    and (every i, move in macro.moves { (i < made) == (start.at + move.offset <= time) })
    and if made == macro.moves.size {
      release.is_empty()
    } else {
      are_stop(release, source, name, macro.moves[..made])
    }
}

pub spec fn are_stop(steps: [Step], source: Source, name: Text, made: [Move]) -> Bool {
  first = steps.first() else return false
  first.change == :stop(name)
    and (every i, step in steps {
      step.source == source and (i == 0 or step.change is :key(:up, _))
    })
    and every key: Key { balance(made, key) + open_holds(steps, key) == 0 }
}

// Among the first `count` inputs, the first release of a macro that runs while held cuts its run
// short when it leaves the buffer.
pub spec fn releases_stop(
  steps: [Step],
  gestures: [Gesture],
  inputs: [Input],
  profile: Profile,
  count: Int,
) -> Bool {
  every source, gesture in gestures {
    every position in 0..count {
      if gesture.ends_at(inputs, position) and is_while_held(gesture.action) {
        is_cut_at(
          leaves_buffer_at(gestures, inputs, position),
          steps_of(steps, gesture.position),
          steps_of(steps, position),
          source,
          gesture.action,
          profile,
        )
      }
    }
  }
}

// With no release, such a macro runs once, to its end.
pub spec fn unreleased_runs_finish(
  steps: [Step],
  gestures: [Gesture],
  inputs: [Input],
  profile: Profile,
) -> Bool {
  every source, gesture in gestures {
    if is_while_held(gesture.action) and gesture.is_held_after(inputs, inputs.size) {
      begins(steps_of(steps, gesture.position), source, gesture.action, profile)
    }
  }
}

// ## Layers

pub spec fn layer_of(action: Action) -> Text? {
  if action is :layer(name) { some(name) } else { none }
}

// The layers above the base after `count` inputs. Each is there from its press until its release,
// and they're in the order of their presses.
pub spec fn open_layers(gestures: [Gesture], inputs: [Input], count: Int) -> [Text] {
  gestures
    .filter(gesture => gesture.is_held_after(inputs, count))
    .filter_map(gesture => layer_of(gesture.action))
}

pub spec fn show_open_layers(
  steps: [Step],
  gestures: [Gesture],
  inputs: [Input],
  base: Text,
) -> Bool {
  every step in steps {
    if step.change is :layers(stack) {
      stack == [base] + open_layers(gestures, inputs, step.input + 1)
    }
  }
}

// `gesture` is what `decide` makes of its press, given `layers` above the base and the buttons that
// the recording has down by then.
pub spec fn is_decided_under(
  gesture: Gesture,
  layers: [Text],
  profile: Profile,
  inputs: [Input],
) -> Bool {
  gesture.starts_in(inputs) and is_in_order(inputs) and any stack: Stack, down: Set<Button> {
    stack == [profile.base] + layers
      and (every button: Button {
        down.has(button) == is_down_after(inputs[..gesture.position], button)
      })
      and decide(profile, stack, down, inputs, gesture.position) returns _
      and decide(profile, stack, down, inputs, gesture.position) == gesture
  }
}

pub spec fn follow_open_layers(gestures: [Gesture], profile: Profile, inputs: [Input]) -> Bool {
  every gesture in gestures {
    is_decided_under(gesture, open_layers(gestures, inputs, gesture.position), profile, inputs)
  }
}

// ## Key times
//
// These are about a replay's entries, which add any holding back to the timeline's steps.

// The game hears `key` go down or come up.
pub spec fn sends(entry: Entry, key: Key) -> Bool {
  entry.is_sent() and entry.step.change is :key(_, moved) and moved == key
}

// Key events are sent in their order, and those of one key are at least its key time apart.
pub spec fn keep_key_times(entries: [Entry], times: KeyTimes) -> Bool {
  every j, later in entries {
    every earlier in entries[..j] {
      if earlier.is_sent() and later.is_sent() and later.step.change is :key(_, key) {
        later.at() - earlier.at() >= if sends(earlier, key) { times.time_of(key) } else { 0 }
      }
    }
  }
}

// An entry keeps its step's time, unless it's a key event that couldn't go sooner after those
// `before` it. It names its own key's time if that isn't 0 and ran out just then, and else the last
// key event.
pub spec fn waits_only_as_needed(entry: Entry, before: [Entry], times: KeyTimes) -> Bool {
  holdback = entry.holdback else return entry.at() == entry.step.at
  :key(_, key) = entry.step.change else return false
  key_time_ran_out = times.time_of(key) > 0 and any earlier in before {
    sends(earlier, key) and entry.at() == earlier.at() + times.time_of(key)
  }

  entry.is_sent() and entry.at() > entry.step.at and match holdback.waits_for {
    :key_time => key_time_ran_out
    :behind(position) => not key_time_ran_out
      and is_last_sent(before, position)
      and entry.at() == before[position].at()
  }
}

pub spec fn is_last_sent(entries: [Entry], position: Size) -> Bool {
  position < entries.size
    and entries[position].is_sent()
    and every i in position + 1..entries.size { not entries[i].is_sent() }
}

pub spec fn wait_only_as_needed(entries: [Entry], times: KeyTimes) -> Bool {
  every i, entry in entries { waits_only_as_needed(entry, entries[..i], times) }
}
