// Works through the inputs in order, and lists what each source does and when.
part proofs/planner, proofs/stack, proofs/weaving

import ./chords
import ./gestures { Gesture }
import ./keyboard { Key, Source, weight }
import ./lines { Millis }
import ./macros { Move, are_in_order, balance }
import ./profile { Action, Profile, Stack }
import ./recording {
  Button, Direction, Input, Recording, is_down_after, is_in_order, presses, takes_turns,
}
import ./rules

pub type Change = key(Direction, Key) | layers(Stack) | stop(macro: Text) | nothing

// An offset counts from the start of a macro's run.
pub type Cause =
  | pressed
  | released(Button)
  | macro_continued(offset: Millis)
  | macro_ended(offset: Millis)

pub data Step {
  at: Int,
  input: Size,      // The position of the press or release that led to this.
  turn: Size,       // Its place in the buffer. That's `input`, but a tap's release has its press's.
  delay: Int,       // How long after its input this happens.
  behind: Source?,  // The earlier press that kept its input in the buffer, if one did.
  source: Source,
  cause: Cause,
  change: Change = :nothing,
}

// The steps are in order of time. A step's source is a position in `gestures`.
pub data Timeline { gestures: List<Gesture>, steps: List<Step> }

pub spec fn Step.effect_on(self, key: Key) -> Int {
  if @change is :key(direction, moved) and moved == key { weight(direction) } else { 0 }
}

// How many holds on `key` these steps begin and don't end.
pub spec fn open_holds(steps: [Step], key: Key) -> Int { steps.sum(step => step.effect_on(key)) }

pub spec fn delays_at_most(steps: [Step], limit: Int) -> Bool {
  every step in steps { step.delay <= limit }
}

// What a press began. Its release undoes this, and never looks at the layers again.
data Held { start: Step, buttons: List<Button>, action: Action }

type Planner {
  inputs: [Input],
  base: Text,
  // The buffer has been handled up to this time. It's ahead of any input that had to wait.
  now: Int = 0,
  last_decided: Source? = none,  // The last press whose decision moved `now`.
  down: Set<Button> = Set(),
  held: List<Held> = [],
  gestures: List<Gesture> = [],
  steps: List<Step> = [],
}

pub fn plan(profile: Profile, recording: Recording) -> Timeline {
  claim if recording.still_down.is_empty() {
    every key: Key { open_holds(result.steps, key) == 0 }
  }

  claim every i in 1..result.steps.size { result.steps[i - 1].at <= result.steps[i].at }
  claim every limit: Int {
    if profile.waits_at_most(limit) { delays_at_most(result.steps, limit) }
  }

  claim every step in result.steps { rules.is_truthful(step, recording.inputs, result.gestures) }
  claim rules.are_runs_of_presses(result.gestures, recording.inputs)
  claim rules.buttons_of(result.gestures) == presses(recording.inputs)
  claim rules.leave_in_turn(result.steps)
  claim every j, later in result.steps {
    every earlier in result.steps[..j] { rules.may_precede(earlier, later) }
  }

  claim rules.presses_begin(result.steps, result.gestures, profile)
  claim rules.releases_undo(result.steps, result.gestures, recording.inputs, recording.inputs.size)
  claim rules.taps_are_released(result.gestures, recording.inputs)
  claim rules.taps_stand_together(result.steps, result.gestures)
  claim rules.releases_stop(
    result.steps, result.gestures, recording.inputs, profile, recording.inputs.size,
  )
  claim rules.unreleased_runs_finish(result.steps, result.gestures, recording.inputs, profile)
  claim every step in result.steps { rules.may_stop(step, result.gestures, recording.inputs) }
  claim rules.show_open_layers(result.steps, result.gestures, recording.inputs, profile.base)
  claim rules.follow_open_layers(result.gestures, profile, recording.inputs)

  spec var joined: [Button] = []  // The presses still to come that a chord has already taken.
  var planner = Planner { inputs: recording.inputs, base: profile.base }
  for index, input in recording.inputs {
    invariant planner.inputs == recording.inputs and planner.base == profile.base
    invariant planner.is_sound(index) and planner.has_taken(index, joined)
    invariant lists_unended(planner.held, planner.gestures, recording.inputs, index)
    invariant held_layers(planner.held)
      == rules.open_layers(planner.gestures, recording.inputs, index)
    invariant rules.are_runs_of_presses(planner.gestures, recording.inputs)
    invariant every gesture in planner.gestures { gesture.ends_in_time(recording.inputs) }
    invariant rules.presses_begin(planner.steps, planner.gestures, profile)
    invariant rules.releases_undo(planner.steps, planner.gestures, recording.inputs, index)
    invariant rules.releases_stop(planner.steps, planner.gestures, recording.inputs, profile, index)
    invariant rules.show_open_layers(
      planner.steps, planner.gestures, recording.inputs, profile.base,
    )
    invariant rules.follow_open_layers(planner.gestures, profile, recording.inputs)
    invariant every held in planner.held {
      held.buttons.first() is some(first) and is_down_after(recording.inputs[..index], first)
    }

    invariant every limit: Int {
      if profile.waits_at_most(limit) {
        delays_at_most(planner.steps, limit)
          and (every held in planner.held { held.start.delay <= limit })
          and planner.now <= (recording.inputs[..index].last()?.at else 0) + limit
      }
    }

    spec before = planner
    match input.direction {
      :down if planner.down.has(input.button) => {  // It has already joined a chord.
        spec joined = joined[1..]
      }
      :down => {
        gesture = gestures.decide(profile, planner.stack(), planner.down, recording.inputs, index)
        prove rules.is_decided_under(gesture, held_layers(planner.held), profile, recording.inputs)
        spec joined = gesture.buttons[1..]
        planner.begin(profile, gesture)
      }
      :up => planner.release(profile, index)
    }

    // Handling an input changes nothing that was said of the earlier ones.
    proof settled_inputs_stand(before, planner.steps, planner.gestures, profile, index)
    prove every source, gesture in planner.gestures {
      if gesture.ends_at(recording.inputs, index) {
        any ended in before.held {
          ended.start.source == source
            and ended.start.input == gesture.position
            and ended.action == gesture.action
            and ended.buttons.has(recording.inputs[index].button)
        }
      }
    }

    prove every count in 0..=index {
      rules.open_layers(planner.gestures, recording.inputs, count)
        == rules.open_layers(before.gestures, recording.inputs, count)
    }

    proof held_layers_are_open(planner.held, planner.gestures, recording.inputs, index + 1)
  }

  prove if recording.still_down.is_empty() { planner.held.first() is none }

  spec unfinished = planner
  planner.finish_runs(profile)
  proof settled_inputs_stand(
    unfinished, planner.steps, planner.gestures, profile, recording.inputs.size,
  )
  proof unreleased_runs_are_listed(unfinished, planner, profile)

  // Each run's steps were listed together, and this weaves them in with the rest. It also moves a
  // tap's release up to its press. The sort has to be stable, so that one input's steps in the same
  // millisecond stay in their order.
  spec unsorted = planner.steps
  planner.steps.sort_by(step => (step.at, step.turn, step.input))
  prove every key: Key { open_holds(planner.steps, key) == open_holds(unsorted, key) } by {
    permutation_sum(planner.steps, unsorted, step => step.effect_on(key))
  }

  prove every position: Int {
    rules.steps_of(planner.steps, position) == rules.steps_of(unsorted, position)
  } by {
    sort_keeps_each_input(planner.steps, unsorted, position)
  }

  proof weaving_keeps_rules(planner.steps, unsorted, planner.gestures, recording.inputs, profile)
  proof inputs_leave_in_turn(planner.steps, planner.gestures, recording.inputs)
  proof sorting_joins_taps(planner.steps, planner.gestures, recording.inputs)
  Timeline { gestures: planner.gestures, steps: planner.steps }
}

// The stack is worked out from what's held, so a layer can't be left open by mistake.
fn Planner.stack(self) -> Stack {
  claim result == [@base] + held_layers(@held)

  var stack: Stack = [@base]
  for held in @held {
    if held.action is :layer(name) { stack.push(name) }
  }

  stack
}

// An input takes effect once it's ready and those before it have. Returns a step for that moment.
fn Planner.advance(edit self, source: Source, cause: Cause, input: Size, ready_at: Int) -> Step {
  behind = if ready_at < @now { @last_decided } else { none }
  if ready_at > @now {
    @now = ready_at
    @last_decided = source
  }

  Step { at: @now, input, turn: input, delay: @now - @inputs[input].at, behind, source, cause }
}

fn Planner.begin(edit self, profile: Profile, take gesture: Gesture) {
  proved require @is_sound(gesture.position) and gesture.starts_in(@inputs)
  proved require every button in gesture.buttons { not @down.has(button) }
  claim @is_sound(old gesture.position + 1)
  claim @gestures == old @gestures + [old gesture]
  claim @held.last() is some(newest)
    and @held == old @held + [newest]
    and newest.start.source == old @gestures.size
    and newest.start.delay == @now - old gesture.pressed_at
    and newest.buttons == old gesture.buttons
    and newest.action == old gesture.action

  claim every button: Button {
    @down.has(button) == ((old @down).has(button) or (old gesture.buttons).has(button))
  }

  claim @now == max(old @now, (old gesture).decided_at())
  claim every step in @steps {
    (old @steps).has(step) or step.delay == @now - old gesture.pressed_at
  }

  claim @has_added(old @steps, old gesture.position) and @shows_stack_from(old @steps.size)
  claim rules.is_while_held(old gesture.action)
    or rules.begins(
      rules.steps_of(@steps, old gesture.position),
      old @gestures.size,
      old gesture.action,
      profile,
    )
  claim every other: Int {
    other == old gesture.position
      or rules.steps_of(@steps, other) == rules.steps_of(old @steps, other)
  }

  step = @advance(@gestures.size, :pressed, gesture.position, ready_at: gesture.decided_at())
  spec start = step
  @down.extend(gesture.buttons)
  @held.push(Held { start: step, buttons: gesture.buttons, action: gesture.action })
  match gesture.action {
    :layer(_) => @steps.push(Step { ..step, change: :layers(@stack()) })
    :macro(name, :to_end) => @schedule(profile.macro(name).moves, step)
    :macro(_, :while_held) => {}  // Its steps are listed once it's known how far it gets.
    :nothing => @steps.push(step)
    :keys(keys) => for key in keys { @steps.push(Step { ..step, change: :key(:down, key) }) }
  }

  @gestures.push(gesture)
  proof added_steps_stand_apart(old @steps, @steps, start.input)
  prove every position in 0..start.input {
    rules.leaves_buffer_at(@gestures, @inputs, position)
      == rules.leaves_buffer_at(old @gestures, @inputs, position)
  }

  prove fits(start, @gestures, @inputs, start.input + 1)
  prove every earlier in old @steps { fits(earlier, @gestures, @inputs, start.input + 1) }
}

fn Planner.schedule(edit self, moves: [Move], start: Step) {
  proved require start.cause is :pressed and start.change is :nothing
  proved require are_in_order(moves) and has_each_input_in_order(@steps)
  proved require every step in @steps { step.input != start.input }
  claim every key: Key {
    open_holds(@steps, key) == open_holds(old @steps, key) + balance(moves, key)
  }

  claim has_each_input_in_order(@steps)
  claim (old @steps).is_prefix_of(@steps)
  claim every i in old @steps.size..@steps.size { @steps[i].continues(start) }
  claim rules.are_run(@steps[old @steps.size..], start.source, moves)
  claim @steps.get(old @steps.size) is some(first) and first.cause is :pressed

  moves_at_once = moves.first() is some(first) and cause_of(first) is :pressed
  if not moves_at_once { @steps.push(start) }  // Nothing else would show the press.
  for move in moves {
    @steps.push(Step {
      ..start,
      at: start.at + move.offset,
      cause: cause_of(move),
      change: :key(move.direction, move.key),
    })
  }
}

fn cause_of(move: Move) -> Cause {
  if move.is_cleanup { return :macro_ended(move.offset) }
  if move.offset == 0 { :pressed } else { :macro_continued(move.offset) }
}

// A chord ends with the first of its buttons to come up, so the others find nothing to undo.
fn Planner.release(edit self, profile: Profile, position: Size) {
  proved require @is_sound(position)
    and position < @inputs.size
    and @inputs[position].direction is :up
  proved require every gesture in @gestures { gesture.ends_in_time(@inputs) }
  claim @is_sound(position + 1)
  claim every button: Button {
    @down.has(button) == ((old @down).has(button) and button != @inputs[position].button)
  }

  claim @now <= max(old @now, @inputs[position].at)
  claim every step in @steps {
    (old @steps).has(step)
      or (step.input == position and step.delay <= @now - @inputs[position].at)
      or any held in old @held { step.continues(held.start) }
  }

  // It ends the press that this button is in, and no other, and undoes what that press began.
  claim @held == (old @held).filter(held => not held.buttons.has(@inputs[position].button))
  claim every ended in old @held {
    if ended.buttons.has(@inputs[position].button) {
      if rules.is_while_held(ended.action) {
        rules.is_cut_at(
          rules.leaves_buffer_at(@gestures, @inputs, position),
          rules.steps_of(@steps, ended.start.input),
          rules.steps_of(@steps, position),
          ended.start.source,
          ended.action,
          profile,
        )
      } else {
        rules.undoes(rules.steps_of(@steps, position), ended.start.source, ended.action)
      }
    }
  }

  claim every other: Int {
    other == position
      or defers(old @held, other)
      or rules.steps_of(@steps, other) == rules.steps_of(old @steps, other)
  }

  claim every step in @steps {
    if step.change is :layers(stack) {
      (old @steps).has(step) or (step.input == position and stack == [@base] + held_layers(@held))
    }
  }

  input = @inputs[position]
  @down.swap_remove(input.button)
  slot = @held.find_where(held => held.buttons.has(input.button)) else return
  ended = @held.remove(slot)
  cause = Cause.released(input.button)

  // A tap's keys come up in its press's turn. Its button was still in `down` for the presses
  // between, as their chords depend on what was really down.
  step = if ended.action is :keys(_) and @gestures[ended.start.source].is_tap() {
    Step { ..ended.start, input: position, delay: ended.start.at - input.at, cause }
  } else {
    @advance(ended.start.source, cause, position, ready_at: input.at)
  }

  prove fits(step, @gestures, @inputs, position + 1)
  match ended.action {
    :layer(_) => @steps.push(Step { ..step, change: :layers(@stack()) })
    :macro(name, :while_held) => @stop(profile, name, ended.start, step)
    :macro(_, :to_end) | :nothing => {}  // Such a run lets go of its own keys when it ends.
    :keys(keys) => @let_go(keys, step)
  }

  prove if not rules.is_while_held(ended.action) {
    rules.steps_of(@steps, position) == @steps[old @steps.size..] and every other: Int {
      other == position or rules.steps_of(@steps, other) == rules.steps_of(old @steps, other)
    }
  } by {
    added_steps_stand_apart(old @steps, @steps, position)
  }
}

// Lists a run as far as it has got by its release, and ends it there if it has moves left.
fn Planner.stop(edit self, profile: Profile, name: Text, start: Step, release: Step) {
  proved require start.cause is :pressed and start.change is :nothing
  proved require has_each_input_in_order(@steps)
    and start.input != release.input
    and start.source == release.source
  proved require every step in @steps { step.input != start.input and step.input != release.input }
  claim every key: Key { open_holds(@steps, key) == open_holds(old @steps, key) }
  claim (old @steps).is_prefix_of(@steps) and has_each_input_in_order(@steps)
  claim every i in old @steps.size..@steps.size {
    @steps[i].continues(start)
      or (@steps[i] == Step { ..release, change: @steps[i].change }
        and (@steps[i].change == :stop(name) or @steps[i].change is :key(_, _)))
  }

  claim every other: Int {
    other == start.input
      or other == release.input
      or rules.steps_of(@steps, other) == rules.steps_of(old @steps, other)
  }

  claim rules.is_cut_at(
    release.at,
    rules.steps_of(@steps, start.input),
    rules.steps_of(@steps, release.input),
    start.source,
    :macro(name, :while_held),
    profile,
  )

  macro = profile.macro(name)
  made = macro.moves.partition_point(move => move.offset <= release.at - start.at)
  prove if made < macro.moves.size { macro.moves[made].offset > release.at - start.at }
  prove are_in_order(macro.moves)
  @schedule(macro.moves[..made], start)
  proof added_steps_stand_apart(old @steps, @steps, start.input)
  spec listed = @steps
  prove rules.steps_of(listed, release.input).is_empty() by {
    filter_none(listed, step => step.input == release.input)
  }

  if made == macro.moves.size { return }

  @steps.push(Step { ..release, change: :stop(name) })
  @let_go(macros.held_after(macro.moves[..made]), release)
  proof added_steps_stand_apart(listed, @steps, release.input)
  prove rules.are_stop(@steps[listed.size..], start.source, name, macro.moves[..made])
}

fn Planner.let_go(edit self, keys: [Key], release: Step) {
  claim every key: Key {
    open_holds(@steps, key) == open_holds(old @steps, key) - keys.count(held => held == key)
  }

  claim (old @steps).is_prefix_of(@steps)
  claim every i in old @steps.size..@steps.size {
    @steps[i] == Step { ..release, change: @steps[i].change } and @steps[i].change is :key(:up, _)
  }

  claim rules.are_moves(@steps[old @steps.size..], release.source, :up, keys.reversed())

  for left, key in reverse keys {
    invariant every other: Key {
      open_holds(@steps, other)
        == open_holds(old @steps, other) - keys[left..].count(held => held == other)
    }

    @steps.push(Step { ..release, change: :key(:up, key) })
  }
}

// A run whose button never comes up goes on to its end.
fn Planner.finish_runs(edit self, profile: Profile) {
  proved require @is_sound(@inputs.size)
  claim every key: Key { open_holds(@steps, key) == open_holds(old @steps, key) }
  claim @lists_runs(old @steps, @held, profile)

  for done in 0..@held.size {
    invariant every key: Key { open_holds(@steps, key) == open_holds(old @steps, key) }
    invariant @lists_runs(old @steps, @held[..done], profile)

    spec before = @steps
    held = @held[done]
    if held.action is :macro(name, :while_held) {
      @schedule(profile.macro(name).moves, held.start)
      proof added_steps_stand_apart(before, @steps, @held[done].start.input)
    }
  }
}
