// What a timeline has to say of its recording. The claims on `replay.run` are made of these.
import ./gestures { Gesture }
import ./recording { Button, Input }
import ./timeline { Cause, Step }

// How long after its input took effect a step comes. Only a macro goes on after that.
pub spec fn offset(cause: Cause) -> Int {
  match cause {
    :pressed | :released(_) => 0
    :macro_continued(time) | :macro_ended(time) => time
  }
}

// When the step's input left the buffer.
pub spec fn handled_at(step: Step) -> Int { step.at - offset(step.cause) }

pub spec fn buttons_of(gestures: [Gesture]) -> [Button] {
  gestures.flat_map(gesture => gesture.buttons)
}

// A later input's step only overtakes an earlier one's if that's further on in a macro, and isn't
// due yet.
pub spec fn may_precede(first: Step, second: Step) -> Bool {
  first.input <= second.input or handled_at(second) <= first.at < second.at
}

// The step names the input that led to it, its true delay, and the press that it waited behind.
pub spec fn is_truthful(step: Step, inputs: [Input], gestures: [Gesture]) -> Bool {
  input = inputs.get(step.input) else return false
  gesture = gestures.get(step.source) else return false
  names_its_input = if step.cause is :released(button) {
    gesture.ends_at(inputs, step.input) and input.button == button
  } else {
    gesture.position == step.input
  }

  // An input takes effect as soon as its meaning is known, or else when an earlier press's is.
  ready_at = if step.cause is :released(_) { input.at } else { gesture.decided_at() }
  names_its_wait = if step.behind is some(source) {
    gestures.get(source) is some(blocker)
      and blocker.position < step.input
      and handled_at(step) == blocker.decided_at() > ready_at
  } else {
    handled_at(step) == ready_at
  }

  names_its_input and names_its_wait and step.delay == handled_at(step) - input.at >= 0
}
