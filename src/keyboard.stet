// The keyboard that the game sees. Several sources may hold one key, and the game only hears from
// the first to take it and the last to let go.
import ./recording { Direction }

pub type Key = Text

// A number for one press, one chord or one run of a macro.
pub type Source = Int

pub type Keyboard { pub readonly holders: Map<Key, Set<Source>> = Map() }

pub type Outcome =
  | sent
  | absorbed(holder: Source)  // The game hears nothing, because this other source holds the key.

pub fn Keyboard.new() -> Keyboard { Keyboard {} }

pub fn Keyboard.apply(edit self, source: Source, direction: Direction, key: Key) -> Outcome {
  edit holders = @holders.get_or_insert(key, Set())
  if direction is :up and not holders.swap_remove(source) {
    panic("a source only lets go of a key that it holds")
  }

  outcome: Outcome = if holders.is_empty() { :sent } else { :absorbed(holders.key_at(0)) }
  if direction is :down and not holders.add(source) {
    panic("a source only takes a key that it doesn't hold")
  }

  outcome
}

pub fn Keyboard.keys_down(self) -> List<Key> {
  @holders.filter_map((key, holders) => if holders.is_empty() { none } else { some(copy key) })
}
