// What a profile says, once it has been read and checked.
import ./keyboard { Key }
import ./lines { Millis }
import ./macros { Macro }
import ./recording { Button }

pub type Keys = List<Key> where it.size > 0

pub type Action =
  | nothing
  | keys(Keys)  // These go down in order, and come up in reverse.
  | layer(Text)
  | macro(name: Text, Extent)

// Whether a macro's run outlives its button, or stops when that's released.
pub type Extent = to_end | while_held

// What another button has to do to make a press into a hold before its time is up.
pub type Interruption = ignored | press | tap

pub data Hold { action: Action, time: Millis, interruption: Interruption }

// If there's a `hold`, then `action` is what a tap does.
pub data Binding { layer: Text, action: Action, hold: Hold? = none }

pub data Layer {
  buttons: Map<Button, Binding> = Map(),
  chords: Map<List<Button>, Binding> = Map(),  // A chord's buttons are sorted.
}

pub const max_key_time = 1000

// The least time that a key stays down, and stays up between presses.
pub type KeyTime = Int where 0 <= it <= max_key_time

pub data KeyTimes { general: KeyTime, own: Map<Key, KeyTime> }

pub fn KeyTimes.time_of(self, key: Key) -> KeyTime { @own.get(key) else @general }

pub data Profile {
  buttons: Set<Button>,
  layers: Map<Text, Layer>,
  macros: Map<Text, Macro>,
  base: Text,  // This layer is always open, at the bottom of the stack.
  chord_time: Millis,
  key_times: KeyTimes,
}

pub spec fn Binding.waits_at_most(self, limit: Int) -> Bool {
  if @hold is some(hold) { hold.time <= limit }
}

// No chord time or hold time in the profile is longer than `limit`.
pub spec fn Profile.waits_at_most(self, limit: Int) -> Bool {
  @chord_time <= limit and every _, layer in @layers {
    (every _, binding in layer.buttons { binding.waits_at_most(limit) })
      and (every _, binding in layer.chords { binding.waits_at_most(limit) })
  }
}

pub fn Profile.layer(self, name: Str) -> read Layer {
  @layers.get(name) else panic("the parser checks each layer's name")
}

pub fn Profile.macro(self, name: Str) -> read Macro {
  @macros.get(name) else panic("the parser checks each macro's name")
}

// The names of the open layers, from the bottom up.
pub type Stack = List<Text>

// A button that a layer doesn't mention falls through to the layers below it.
pub fn Profile.binding(self, stack: [Text], button: Button) -> read Binding? {
  claim every limit: Int {
    if @waits_at_most(limit) and result is some(binding) { binding.waits_at_most(limit) }
  }

  for name in reverse stack {
    if @layer(name).buttons.get(button) is some(binding) { return binding }
  }

  none
}
