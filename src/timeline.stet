// Works through the inputs in order, and lists what each source does and when.
//
// Each press or release is timed by the buffer, and then its steps are listed. A macro's run is
// listed all at once, as soon as it's known how far it gets, and a last sort weaves the runs in.
// The code comes first, then what's claimed of it. Its proof begins in proofs/planner.stet.
part proofs/planner, proofs/listing, proofs/press, proofs/release, proofs/stack
part proofs/finish, proofs/weaving

import ./chords
import ./gestures { Gesture }
import ./keyboard { Key, Source, weight }
import ./lines { Millis }
import ./macros { Move, are_in_order, balance }
import ./profile { Action, Profile, Stack }
import ./recording {
  Button, Direction, Input, Recording, is_down_after, is_in_order, pressed_buttons, takes_turns,
}
import ./rules

pub type Change = key(Direction, Key) | layers(Stack) | stop(macro: Text) | nothing

// An offset counts from the start of a macro's run.
pub type Cause =
  | pressed
  | released(Button)
  | macro_continued(offset: Millis)
  | macro_ended(offset: Millis)

pub data Step {
  at: Int,
  input: Size,      // The position of the press or release that led to this.
  turn: Size,       // Its place in the buffer. That's `input`, but a tap's release has its press's.
  delay: Int,       // How long after its input this happens.
  behind: Source?,  // The earlier press that kept its input in the buffer, if one did.
  source: Source,
  cause: Cause,
  change: Change = :nothing,
}

// The steps are in order of time. A step's source is a position in `gestures`.
pub data Timeline { gestures: List<Gesture>, steps: List<Step> }

type Planner {
  inputs: [Input],
  stack: Stack,  // The open layers.
  // The buffer has been handled up to this time. It's ahead of any input that had to wait.
  now: Int = 0,
  last_decided: Source? = none,  // The last press whose decision moved `now`.
  down: Set<Button> = Set(),
  held: List<Step> = [],  // The start of each press that hasn't been released, oldest first.
  gestures: List<Gesture> = [],
  steps: List<Step> = [],
}

// ## Going through the inputs

pub fn plan(profile: Profile, recording: Recording) -> Timeline {
  claim keeps_rules(result.steps, result.gestures, profile, recording)

  var planner = Planner { inputs: recording.inputs, stack: [profile.base] }
  for position, input in recording.inputs {
    invariant planner.inputs == recording.inputs and planner.is_sound(profile, position)

    match input.direction {
      :down => planner.press(profile, position)
      :up => planner.release(profile, position)
    }
  }

  planner.finish_runs(profile)
  spec listed = planner.steps
  weave(edit planner.steps)
  proof woven_steps_keep_rules(planner.steps, listed, planner.gestures, profile, recording)
  Timeline { gestures: planner.gestures, steps: planner.steps }
}

fn Planner.press(edit self, profile: Profile, position: Size) {
  proved require @is_sound(profile, position) and @inputs.get(position)?.direction == :down
  claim @is_sound(profile, position + 1)

  if @down.has(@inputs[position].button) {  // It has already joined a chord.
    proof passing_is_sound(old self, self, profile, position)
    return
  }

  gesture = gestures.decide(profile, @stack, @down, @inputs, position)
  start = @advance(@gestures.size, :pressed, position, ready_at: gesture.decided_at())
  if gesture.action is :layer(name) { @stack.push(name) }
  list_press(edit @steps, profile, gesture.action, start, @stack)
  @down.extend(gesture.buttons)
  @held.push(start)
  @gestures.push(gesture)
  proof press_is_sound(old self, self, profile, position)
}

// A release undoes what its press began, and never looks at the bindings again. A chord ends with
// the first of its buttons to come up, so the others find nothing to undo.
fn Planner.release(edit self, profile: Profile, position: Size) {
  proved require @is_sound(profile, position) and @inputs.get(position)?.direction == :up
  claim @is_sound(profile, position + 1)

  button = @inputs[position].button
  @down.swap_remove(button)
  slot = @held.find_where(start => @gestures[start.source].buttons.has(button)) else {
    proof passing_is_sound(old self, self, profile, position)
    return
  }

  start = @held.remove(slot)
  end = @advance_to_release(start, position)
  action = @gestures[start.source].action
  if action is :layer(_) { @stack = @held_stack(profile) }
  list_release(edit @steps, profile, action, start, end, @stack)
  proof release_is_sound(old self, self, profile, position, slot, end)
}

// A run whose button never comes up goes on to its end.
fn Planner.finish_runs(edit self, profile: Profile) {
  proved require @is_sound(profile, @inputs.size)
  claim is_complete(@steps, @gestures, @inputs, profile)

  for done, start in @held {
    // The runs of the presses so far have been added, and nothing else has.
    invariant (old self).is_followed_by_runs(@steps, done, profile)

    spec before = @steps
    if @gestures[start.source].action is :macro(name, :while_held) {
      list_run(edit @steps, profile, name, start, end: none)
    }

    proof next_run_is_listed(old self, before, @steps, done, profile)
  }

  proof last_runs_complete_it(old self, @steps, profile)
}

// Puts the runs' steps among the rest, and moves a tap's release up to its press. The sort has to
// be stable, so that one input's steps in the same millisecond stay in their order.
fn weave(edit steps: List<Step>) {
  proved require can_be_woven(steps)
  claim is_woven(steps, old steps)

  steps.sort_by(step => (step.at, step.turn, step.input))
  proof sorting_weaves(steps, old steps)
}

// The stack is worked out afresh from what's held, so a layer can't be left open by mistake.
fn Planner.held_stack(self, profile: Profile) -> Stack {
  claim result == [profile.base] + held_layers(@held, @gestures)

  var stack: Stack = [profile.base]
  for start in @held {
    if @gestures[start.source].action is :layer(name) { stack.push(name) }
  }

  stack
}

// ## When an input takes effect

// An input takes effect once it's ready and those before it have. Returns a step for that moment.
fn Planner.advance(edit self, source: Source, cause: Cause, input: Size, ready_at: Int) -> Step {
  behind = if ready_at < @now { @last_decided } else { none }
  if ready_at > @now {
    @now = ready_at
    @last_decided = source
  }

  Step { at: @now, input, turn: input, delay: @now - @inputs[input].at, behind, source, cause }
}

// Returns a step for the moment that a release takes effect. A tap's keys come up in its press's
// turn, though its button stayed in `down` for the presses between, as their chords depend on what
// was really down. Any other release has a turn of its own.
fn Planner.advance_to_release(edit self, start: Step, position: Size) -> Step {
  input = @inputs[position]
  cause = Cause.released(input.button)
  if @gestures[start.source].is_tap() and @gestures[start.source].action is :keys(_) {
    Step { ..start, input: position, delay: start.at - input.at, cause }
  } else {
    @advance(start.source, cause, position, ready_at: input.at)
  }
}

// ## What an input does
//
// `start` is the moment that a press takes effect, and `end` the moment that its release does.

fn list_press(edit steps: List<Step>, profile: Profile, action: Action, start: Step, stack: Stack) {
  proved require start.is_start()
  claim adds_press(old steps, steps, profile, action, start, stack)

  match action {
    :nothing => steps.push(start)
    :keys(keys) => for key in keys { steps.push(Step { ..start, change: :key(:down, key) }) }
    :layer(_) => steps.push(Step { ..start, change: :layers(stack) })
    :macro(name, :to_end) => list_run(edit steps, profile, name, start, end: none)
    :macro(_, :while_held) => {}  // How far it gets isn't known until its press is over.
  }
}

fn list_release(
  edit steps: List<Step>,
  profile: Profile,
  action: Action,
  start: Step,
  end: Step,
  stack: Stack,
) {
  proved require start.is_start() and end.is_end_of(start)
  claim adds_release(old steps, steps, profile, action, start, end, stack)

  match action {
    :nothing => {}
    :keys(keys) => let_go(edit steps, keys, end)
    :layer(_) => steps.push(Step { ..end, change: :layers(stack) })
    :macro(_, :to_end) => {}  // Such a run lets go of its own keys when it ends.
    :macro(name, :while_held) => list_run(edit steps, profile, name, start, end)
  }
}

// Every run is listed here. If it still has moves left at `end`, it's stopped there.
fn list_run(edit steps: List<Step>, profile: Profile, name: Text, start: Step, end: read Step?) {
  proved require start.is_start() and if end is some(release) { release.is_end_of(start) }
  claim adds_run(old steps, steps, profile, name, start, end)

  macro = profile.macro(name)
  release = end else return list_moves(edit steps, macro.moves, start)
  made = macro.count_due(release.at - start.at)
  list_moves(edit steps, macro.moves[..made], start)
  spec listed = steps
  if made < macro.moves.size { list_stop(edit steps, name, macro.moves[..made], release) }
  proof run_is_cut(old steps, listed, steps, profile, name, made, start, release)
}

fn list_moves(edit steps: List<Step>, moves: [Move], start: Step) {
  proved require start.is_start() and are_in_order(moves)
  claim adds_moves(old steps, steps, moves, start)

  moves_at_once = moves.first() is some(first) and cause_of(first) is :pressed
  if not moves_at_once { steps.push(start) }  // Nothing else would show the press.
  for move in moves {
    steps.push(Step {
      ..start,
      at: start.at + move.offset,
      cause: cause_of(move),
      change: :key(move.direction, move.key),
    })
  }
}

fn list_stop(edit steps: List<Step>, name: Text, made: [Move], end: Step) {
  claim adds_stop(old steps, steps, name, made, end)

  steps.push(Step { ..end, change: :stop(name) })
  let_go(edit steps, macros.held_after(made), end)
}

fn let_go(edit steps: List<Step>, keys: [Key], end: Step) {
  claim adds_letting_go(old steps, steps, keys, end)

  for key in reverse keys { steps.push(Step { ..end, change: :key(:up, key) }) }
}

fn cause_of(move: Move) -> Cause {
  if move.is_cleanup { return :macro_ended(move.offset) }
  if move.offset == 0 { :pressed } else { :macro_continued(move.offset) }
}

// ## What's claimed

// `replay.run` says what each of these means to the game.
pub spec fn keeps_rules(
  steps: [Step],
  gestures: [Gesture],
  profile: Profile,
  recording: Recording,
) -> Bool {
  inputs = recording.inputs
  (if recording.still_down.is_empty() {
    every key: Key { open_holds(steps, key) == 0 }
  })
    and (every i in 1..steps.size { steps[i - 1].at <= steps[i].at })
    and (every limit: Int {
      if profile.waits_at_most(limit) { delays_at_most(steps, limit) }
    })
    and (every step in steps { rules.is_truthful(step, inputs, gestures) })
    and rules.are_runs_of_presses(gestures, inputs)
    and rules.buttons_of(gestures) == pressed_buttons(inputs)
    and rules.leave_in_turn(steps)
    and (every j, later in steps {
      every earlier in steps[..j] { rules.may_precede(earlier, later) }
    })
    and rules.presses_begin(steps, gestures, profile)
    and rules.releases_undo(steps, gestures, inputs, inputs.size)
    and rules.taps_are_released(gestures, inputs)
    and rules.taps_stand_together(steps, gestures)
    and rules.releases_stop(steps, gestures, inputs, profile, inputs.size)
    and rules.unreleased_runs_finish(steps, gestures, inputs, profile)
    and (every step in steps { rules.may_stop(step, gestures, inputs) })
    and rules.show_open_layers(steps, gestures, inputs, profile.base)
    and rules.follow_open_layers(gestures, profile, inputs)
}

pub spec fn Step.effect_on(self, key: Key) -> Int {
  if @change is :key(direction, moved) and moved == key { weight(direction) } else { 0 }
}

// How many holds on `key` these steps begin and don't end.
pub spec fn open_holds(steps: [Step], key: Key) -> Int { steps.sum(step => step.effect_on(key)) }

pub spec fn delays_at_most(steps: [Step], limit: Int) -> Bool {
  every step in steps { step.delay <= limit }
}
