// The keyboard that the game sees. Several sources may hold one key, and the game only hears from
// the first to take it and the last to let go.
import ./recording { Direction }

pub type Key = Text

// A number for one press, one chord or one run of a macro.
pub type Source = Int

pub type Keyboard { pub readonly holders: Map<Key, Set<Source>> = Map() }

pub type Outcome =
  | sent
  | absorbed(holder: Source)  // The game hears nothing, because this other source holds the key.

pub spec fn Keyboard.holds(self, source: Source, key: Key) -> Bool {
  @holders.get(key) is some(holders) and holders.has(source)
}

pub spec fn Keyboard.holder_count(self, key: Key) -> Int { @holders.get(key)?.size else 0 }

// What a move adds to the number of sources that hold its key.
pub spec fn weight(direction: Direction) -> Int {
  if direction is :down { 1 } else { -1 }
}

pub fn Keyboard.new() -> Keyboard {
  claim every key: Key { result.holder_count(key) == 0 }

  Keyboard {}
}

pub fn Keyboard.apply(edit self, source: Source, direction: Direction, key: Key) -> Outcome {
  // A source only changes its own hold on this one key.
  claim @holds(source, key) == (direction is :down)
  claim every other: Source, other_key: Key {
    (other == source and other_key == key)
      or @holds(other, other_key) == (old self).holds(other, other_key)
  }

  claim every counted: Key {
    @holder_count(counted)
      == (old self).holder_count(counted) + if counted == key { weight(direction) } else { 0 }
  }

  // The game hears of it exactly when no other source holds the key.
  claim (result is :sent) == (@holder_count(key) == 0 or (old self).holder_count(key) == 0)
  claim if result is :absorbed(other) { other != source and @holds(other, key) }

  edit holders = @holders.get_or_insert(key, Set())
  if direction is :up and not holders.swap_remove(source) {
    panic("a source only lets go of a key that it holds")
  }

  outcome: Outcome = if holders.is_empty() { :sent } else { :absorbed(holders.key_at(0)) }
  if direction is :down and not holders.add(source) {
    panic("a source only takes a key that it doesn't hold")
  }

  outcome
}

pub fn Keyboard.keys_down(self) -> List<Key> {
  claim every key: Key { result.has(key) == (@holder_count(key) > 0) }

  @holders.filter_map((key, holders) => if holders.is_empty() { none } else { some(copy key) })
}
