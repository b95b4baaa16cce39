// Works through the inputs in order, and lists what each source does and when.
import ./gestures { Gesture }
import ./keyboard { Key, Source }
import ./profile { Action, Profile, Stack }
import ./recording { Button, Direction, Input, Recording }

pub type Change = key(Direction, Key) | layers(Stack) | nothing
pub type Cause = pressed | released(Button)
pub data Step { at: Int, source: Source, cause: Cause, change: Change }

// A step's source is a position in `gestures`.
pub data Timeline { gestures: List<Gesture>, steps: List<Step> }

// What a press began. Its release undoes this, and never looks at the profile again.
data Held { source: Source, buttons: List<Button>, action: Action }

type Planner {
  base: Text,
  now: Int = 0,
  held: List<Held> = [],
  gestures: List<Gesture> = [],
  steps: List<Step> = [],
}

pub fn plan(profile: Profile, recording: Recording) -> Timeline {
  var planner = Planner { base: profile.base }
  for input in recording.inputs {
    planner.now = input.at
    match input.direction {
      :down => planner.begin(gestures.decide(profile, planner.stack(), input))
      :up => planner.release(input)
    }
  }

  Timeline { gestures: planner.gestures, steps: planner.steps }
}

// The stack is worked out from what's held, so a layer can't be left open by mistake.
fn Planner.stack(self) -> Stack {
  var stack: Stack = [@base]
  for held in @held {
    if held.action is :layer(name) { stack.push(name) }
  }

  stack
}

fn Planner.begin(edit self, take gesture: Gesture) {
  step = Step { at: @now, source: @gestures.size, cause: :pressed, change: :nothing }
  @held.push(Held { source: step.source, buttons: gesture.buttons, action: gesture.action })
  match gesture.action {
    :layer(_) => @steps.push(Step { ..step, change: :layers(@stack()) })
    :nothing => @steps.push(step)
    :keys(keys) => for key in keys { @steps.push(Step { ..step, change: :key(:down, key) }) }
  }

  @gestures.push(gesture)
}

fn Planner.release(edit self, input: Input) {
  position = @held.find_where(held => held.buttons.has(input.button)) else return
  ended = @held.remove(position)
  step = Step { at: @now, source: ended.source, cause: :released(input.button), change: :nothing }
  match ended.action {
    :layer(_) => @steps.push(Step { ..step, change: :layers(@stack()) })
    :nothing => {}
    :keys(keys) => for key in reverse keys { @steps.push(Step { ..step, change: :key(:up, key) }) }
  }
}
