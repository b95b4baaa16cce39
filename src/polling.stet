// Finds what a game could miss if it only reads the keyboard every so often.
import ./keyboard { Key }
import ./recording { Direction }
import ./replay { Entry }

pub type Interval = Int where 1 <= it <= 1000, "has to be from 1 to 1000"

// A press of a key, or a gap between two of its presses. It begins with the key going `direction`.
pub data Span { key: Key, direction: Direction, at: Int, length: Int }

pub data Check { interval: Interval, misses: List<Span> }

// The misses are the spans that are shorter than `interval`, in the order that they begin.
pub fn check(entries: [Entry], interval: Interval) -> Check {
  var misses = List<Span>(), next_move_at = Map<Key, Int>()
  for entry in reverse entries {
    if entry.is_sent() and entry.step.change is :key(direction, key) {
      at = entry.at()
      if next_move_at.put(key, at) is some(end) and end - at < interval {
        misses.push(Span { key, direction, at, length: end - at })
      }
    }
  }

  misses.reverse()
  Check { interval, misses }
}
