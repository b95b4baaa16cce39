// Works through the inputs in order, and lists what each source does and when.
import ./gestures { Gesture }
import ./keyboard { Key, Source }
import ./profile { Action, Profile }
import ./recording { Button, Direction, Input, Recording }

pub type Change = key(Direction, Key) | nothing
pub type Cause = pressed | released(Button)
pub data Step { at: Int, source: Source, cause: Cause, change: Change }

// A step's source is a position in `gestures`.
pub data Timeline { gestures: List<Gesture>, steps: List<Step> }

// What a press began. Its release undoes this, and never looks at the profile again.
data Held { source: Source, buttons: List<Button>, action: Action }

type Planner {
  now: Int = 0,
  held: List<Held> = [],
  gestures: List<Gesture> = [],
  steps: List<Step> = [],
}

pub fn plan(profile: Profile, recording: Recording) -> Timeline {
  var planner = Planner {}
  for input in recording.inputs {
    planner.now = input.at
    match input.direction {
      :down => planner.begin(gestures.decide(profile, input))
      :up => planner.release(input)
    }
  }

  Timeline { gestures: planner.gestures, steps: planner.steps }
}

fn Planner.begin(edit self, take gesture: Gesture) {
  step = Step { at: @now, source: @gestures.size, cause: :pressed, change: :nothing }
  match gesture.action {
    :nothing => @steps.push(step)
    :keys(keys) => for key in keys { @steps.push(Step { ..step, change: :key(:down, key) }) }
  }

  @held.push(Held { source: step.source, buttons: gesture.buttons, action: gesture.action })
  @gestures.push(gesture)
}

fn Planner.release(edit self, input: Input) {
  position = @held.find_where(held => held.buttons.has(input.button)) else return
  ended = @held.remove(position)
  step = Step { at: @now, source: ended.source, cause: :released(input.button), change: :nothing }
  match ended.action {
    :nothing => {}
    :keys(keys) => for key in reverse keys { @steps.push(Step { ..step, change: :key(:up, key) }) }
  }
}
