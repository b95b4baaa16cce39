// What a profile says, once it has been read and checked.
import ./keyboard { Key }
import ./recording { Button }

pub type Action =
  | nothing
  | keys(List<Key>)  // These go down in order, and come up in reverse.

pub data Binding { layer: Text, action: Action }

pub data Layer { buttons: Map<Button, Binding> = Map() }

pub data Profile {
  buttons: Set<Button>,
  layers: Map<Text, Layer>,
  base: Text,  // This layer is always open, at the bottom of the stack.
}

pub fn Profile.layer(self, name: Str) -> read Layer {
  @layers.get(name) else panic("the parser checks each layer's name")
}
