// Timed presses and releases of buttons, as the handheld reported them.
import ./lines { Line, Millis }

pub type Button = Text
pub type Direction = down | up
pub data Input { at: Millis, direction: Direction, button: Button }

// Whether the last of these inputs to name `button` was a press.
pub spec fn is_down_after(inputs: [Input], button: Button) -> Bool {
  last = inputs.last() else return false
  if last.button == button {
    last.direction is :down
  } else {
    is_down_after(inputs[..inputs.size - 1], button)
  }
}

pub spec fn is_in_order(inputs: [Input]) -> Bool {
  every later in 0..inputs.size {
    every earlier in 0..later { inputs[earlier].at <= inputs[later].at }
  }
}

// Both have the same inputs up to and including `time`, whatever either has after it.
pub spec fn agree_until(one: [Input], other: [Input], time: Int) -> Bool {
  (every i, input in one {
    if input.at <= time { other.get(i) == input }
  })
    and every i, input in other {
      if input.at <= time { one.get(i) == input }
    }
}

// Each button goes down and up by turns, and starts up.
pub spec fn takes_turns(inputs: [Input]) -> Bool {
  every i, input in inputs {
    (input.direction is :up) == is_down_after(inputs[..i], input.button)
  }
}

// The buttons that these inputs press, in order.
pub spec fn pressed_buttons(inputs: [Input]) -> [Button] {
  inputs.filter(input => input.direction is :down).map(input => input.button)
}

pub type Recording {
  pub readonly inputs: List<Input> = [],
  pub readonly still_down: Set<Button> = Set(),
}
  claim every button: Button { @still_down.has(button) == is_down_after(@inputs, button) }
  claim is_in_order(@inputs) and takes_turns(@inputs)

fn Recording.add(edit self, take input: Input, line: Line) {
  if @inputs.last() is some(last) and input.at < last.at {
    fail line.mistake("time goes backward, from {last.at} to {input.at}")
  }

  has_moved = match input.direction {
    :down => @still_down.add(input.button)
    :up => @still_down.swap_remove(input.button)
  }

  if not has_moved {
    fail line.mistake("{input.button} is already {input.direction.name}")
  }

  @inputs.push(input)
}

fn read_direction(edit line: Line) -> Direction {
  if line.accept("down") { return :down }
  if line.accept("up") { return :up }
  fail line.expected("'down' or 'up'")
}

// Reads lines such as "120 down a".
pub fn parse(text: [u8], buttons: Set<Button>) -> Recording {
  var recording = Recording {}
  lines.each_line(text, (edit line) => {
    at = line.millis()
    direction = read_direction(edit line)
    button = line.name("a button")
    if not buttons.has(button) { fail line.mistake("the profile has no button '{button}'") }
    recording.add(Input { at, direction, button }, line)
  })

  recording
}
