// Works through the inputs in order, and lists what each source does and when.
import ./gestures { Gesture }
import ./keyboard { Key, Source, weight }
import ./lines { Millis }
import ./macros { Macro, Move, balance }
import ./profile { Action, Profile, Stack }
import ./recording { Button, Direction, Input, Recording, is_down_after }

pub type Change = key(Direction, Key) | layers(Stack) | nothing
pub type Cause = pressed | released(Button) | macro_continued(offset: Millis) | macro_ended

pub data Step {
  at: Int,
  delay: Int,       // How long after its input this happens.
  behind: Source?,  // The earlier press that kept its input in the buffer, if one did.
  source: Source,
  cause: Cause,
  change: Change = :nothing,
}

// The steps are in order of time. A step's source is a position in `gestures`.
pub data Timeline { gestures: List<Gesture>, steps: List<Step> }

pub spec fn Step.effect_on(self, key: Key) -> Int {
  if @change is :key(direction, moved) and moved == key { weight(direction) } else { 0 }
}

// How many holds on `key` these steps begin and don't end.
pub spec fn open_holds(steps: [Step], key: Key) -> Int { steps.sum(step => step.effect_on(key)) }

pub spec fn delays_at_most(steps: [Step], limit: Int) -> Bool {
  every step in steps { step.delay <= limit }
}

// These steps are one source moving these keys, in order, and nothing else.
spec fn are_moves(steps: [Step], source: Source, direction: Direction, keys: [Key]) -> Bool {
  steps.size == keys.size and every i, step in steps {
    step.source == source and step.change == :key(direction, keys[i])
  }
}

// What a press began. Its release undoes this, and never looks at the profile again.
data Held { source: Source, buttons: List<Button>, action: Action }

spec fn Held.holds_on(self, key: Key) -> Int {
  if @action is :keys(keys) { keys.count(held => held == key) } else { 0 }
}

type Planner {
  base: Text,
  // The buffer has been handled up to this time. It's ahead of any input that had to wait.
  now: Int = 0,
  last_decided: Source? = none,  // The last press whose decision moved `now`.
  down: Set<Button> = Set(),
  held: List<Held> = [],
  gestures: List<Gesture> = [],
  steps: List<Step> = [],
}

// Every hold that's still open belongs to a press that hasn't been released.
spec fn Planner.is_balanced(self) -> Bool {
  every key: Key {
    open_holds(@steps, key) == @held.sum(held => held.holds_on(key))
  }
}

// A held press's buttons are all down, and belong to no other.
spec fn Planner.owns_buttons(self) -> Bool {
  every position, held in @held {
    every button in held.buttons {
      @down.has(button) and every earlier in 0..position { not @held[earlier].buttons.has(button) }
    }
  }
}

pub fn plan(profile: Profile, recording: Recording) -> Timeline {
  claim if recording.still_down.is_empty() {
    every key: Key { open_holds(result.steps, key) == 0 }
  }

  claim every i in 1..result.steps.size { result.steps[i - 1].at <= result.steps[i].at }
  claim every limit: Int {
    if profile.waits_at_most(limit) { delays_at_most(result.steps, limit) }
  }

  var planner = Planner { base: profile.base }
  for index, input in recording.inputs {
    invariant planner.is_balanced() and planner.owns_buttons()
    invariant every held in planner.held {
      held.buttons.first() is some(first) and is_down_after(recording.inputs[..index], first)
    }

    invariant every limit: Int {
      if profile.waits_at_most(limit) {
        delays_at_most(planner.steps, limit)
          and planner.now <= (recording.inputs[..index].last()?.at else 0) + limit
      }
    }

    match input.direction {
      :down if planner.down.has(input.button) => {}  // It has already joined a chord.
      :down => {
        later = recording.inputs[index + 1..]
        planner.begin(
          profile,
          gestures.decide(profile, planner.stack(), planner.down, input, later),
        )
      }
      :up => planner.release(input)
    }
  }

  prove if recording.still_down.is_empty() { planner.held.first() is none }

  // A macro's steps were all listed when it began, and this weaves them in with what came later.
  // The sort has to be stable, so that steps in the same millisecond stay in the order they began.
  spec unsorted = planner.steps
  planner.steps.sort_by_int(step => step.at)
  prove every key: Key { open_holds(planner.steps, key) == open_holds(unsorted, key) } by {
    permutation_sum(planner.steps, unsorted, step => step.effect_on(key))
  }

  Timeline { gestures: planner.gestures, steps: planner.steps }
}

// The stack is worked out from what's held, so a layer can't be left open by mistake.
fn Planner.stack(self) -> Stack {
  var stack: Stack = [@base]
  for held in @held {
    if held.action is :layer(name) { stack.push(name) }
  }

  stack
}

// An input takes effect once it's ready and those before it have. Returns a step for that moment.
fn Planner.advance(
  edit self,
  source: Source,
  cause: Cause,
  input_at: Millis,
  ready_at: Int,
) -> Step {
  behind = if ready_at < @now { @last_decided } else { none }
  if ready_at > @now {
    @now = ready_at
    @last_decided = source
  }

  Step { at: @now, delay: @now - input_at, behind, source, cause }
}

fn Planner.begin(edit self, profile: Profile, take gesture: Gesture) {
  proved require @is_balanced() and @owns_buttons()
  proved require every button in gesture.buttons { not @down.has(button) }
  claim @is_balanced() and @owns_buttons()
  claim @held
    == old @held + [
      Held { source: old @gestures.size, buttons: old gesture.buttons, action: old gesture.action },
    ]

  claim @now == max(old @now, (old gesture).decided_at())
  claim every step in @steps {
    (old @steps).has(step) or step.delay == @now - old gesture.pressed_at
  }

  claim if old gesture.action is :keys(keys) {
    are_moves(@steps[old @steps.size..], old @gestures.size, :down, keys)
  }

  step = @advance(@gestures.size, :pressed, gesture.pressed_at, ready_at: gesture.decided_at())
  @down.extend(gesture.buttons)
  @held.push(Held { source: step.source, buttons: gesture.buttons, action: gesture.action })
  match gesture.action {
    :layer(_) => @steps.push(Step { ..step, change: :layers(@stack()) })
    :macro(name) => @schedule(profile.macro(name), step)
    :nothing => @steps.push(step)
    :keys(keys) => for key in keys { @steps.push(Step { ..step, change: :key(:down, key) }) }
  }

  @gestures.push(gesture)
}

fn Planner.schedule(edit self, macro: Macro, start: Step) {
  claim every key: Key { open_holds(@steps, key) == open_holds(old @steps, key) }
  claim every step in @steps { (old @steps).has(step) or step.delay == start.delay }

  for done, move in macro.moves {
    invariant every key: Key {
      open_holds(@steps, key) == open_holds(old @steps, key) + balance(macro.moves[..done], key)
    }

    @steps.push(Step {
      ..start,
      at: start.at + move.offset,
      cause: cause_of(move),
      change: :key(move.direction, move.key),
    })
  }
}

fn cause_of(move: Move) -> Cause {
  if move.is_cleanup { return :macro_ended }
  if move.offset == 0 { :pressed } else { :macro_continued(move.offset) }
}

// A chord ends with the first of its buttons to come up, so the others find nothing to undo.
fn Planner.release(edit self, input: Input) {
  proved require @is_balanced() and @owns_buttons()
  claim @is_balanced() and @owns_buttons()
  claim @now <= max(old @now, input.at)
  claim every step in @steps { (old @steps).has(step) or step.delay == @now - input.at }

  // It ends the press that this button is in, and no other, and lets go of that press's own keys.
  claim @held == (old @held).filter(held => not held.buttons.has(input.button))
  claim every ended in old @held {
    if ended.buttons.has(input.button) and ended.action is :keys(keys) {
      are_moves(@steps[old @steps.size..], ended.source, :up, keys.reversed())
    }
  }

  @down.swap_remove(input.button)
  position = @held.find_where(held => held.buttons.has(input.button)) else return
  ended = @held.remove(position)
  step = @advance(ended.source, :released(input.button), input.at, ready_at: input.at)
  match ended.action {
    :layer(_) => @steps.push(Step { ..step, change: :layers(@stack()) })
    :macro(_) | :nothing => {}  // A macro runs to its end, and lets go of its own keys.
    :keys(keys) => for left, key in reverse keys {
      invariant every other: Key {
        open_holds(@steps, other)
          == open_holds(old @steps, other) - keys[left..].count(held => held == other)
      }

      @steps.push(Step { ..step, change: :key(:up, key) })
    }
  }
}
