// A macro is a list of timed key moves that ends with nothing held.
import ./keyboard { Key, weight }
import ./lines { Line, Millis }
import ./recording { Direction }

pub data Move {
  offset: Millis,  // From the macro's start.
  direction: Direction,
  key: Key,
  is_cleanup: Bool = false,  // The macro ended while it held this key.
}

// How many more times these moves press `key` than release it.
pub spec fn balance(moves: [Move], key: Key) -> Int {
  moves.sum(move => if move.key == key { weight(move.direction) } else { 0 })
}

pub spec fn are_in_order(moves: [Move]) -> Bool {
  every later in 0..moves.size {
    every earlier in 0..later { moves[earlier].offset <= moves[later].offset }
  }
}

pub type Macro { pub readonly moves: List<Move> }
  claim every key: Key { balance(@moves, key) == 0 }
  claim are_in_order(@moves)

// How many of its moves a run has made once it has lasted for `time`.
pub fn Macro.count_due(self, time: Int) -> Size {
  claim result <= @moves.size and every i, move in @moves { (i < result) == (move.offset <= time) }

  @moves.partition_point(move => move.offset <= time)
}

// The keys that a run holds once it has made these first moves, in the order that it took them.
pub fn held_after(moves: [Move]) -> List<Key> {
  claim every key: Key { result.count(held => held == key) == balance(moves, key) }

  var held = List<Key>()
  for move in moves {
    match move.direction {
      :down => held.push(move.key)
      :up => _ = held.remove(held.find(move.key) else panic("a macro only releases what it holds"))
    }
  }

  held
}

// A macro that's still being read. A mistake is reported against the given line.
pub type Draft { moves: List<Move> = [], held: List<Key> = [], length: Millis = 0 }
  claim every key: Key { balance(@moves, key) == @held.count(held => held == key) }
  claim are_in_order(@moves) and every move in @moves { move.offset <= @length }

pub fn Draft.new() -> Draft { Draft {} }

pub fn Draft.press(edit self, key: Key, line: Line) {
  if @held.has(key) { fail line.mistake("this macro already holds {key}") }
  @held.push(key)
  @moves.push(Move { offset: @length, direction: :down, key })
}

pub fn Draft.release(edit self, key: Key, line: Line) {
  position = @held.find(key) else fail line.mistake("this macro doesn't hold {key}")
  _ = @held.remove(position)
  @moves.push(Move { offset: @length, direction: :up, key })
}

pub fn Draft.wait(edit self, time: Millis, line: Line) {
  @length = Millis.of(@length + time) else fail line.mistake("this macro lasts over 10^15 ms")
}

pub fn Draft.finish(self) -> Macro {
  var moves = copy @moves
  for left, key in reverse @held {
    invariant every other: Key {
      balance(moves, other) == @held[..left].count(held => held == other)
    }

    moves.push(Move { offset: @length, direction: :up, key, is_cleanup: true })
  }

  Macro { moves }
}
