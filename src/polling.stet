// Finds what a game could miss if it only reads the keyboard every so often.
import ./keyboard { Key }
import ./profile { KeyTimes }
import ./recording { Direction }
import ./replay { Entry }
import ./rules

pub type Interval = Int where 1 <= it <= 1000, "has to be from 1 to 1000"

// A press of a key, or a gap between two of its presses. It begins with the key going `direction`.
pub data Span { key: Key, direction: Direction, at: Int, ends_at: Int }

pub fn Span.length(self) -> Int { @ends_at - @at }

pub data Check { interval: Interval, misses: List<Span> }

// When the game first hears of `key`, among these entries.
spec fn first_move_at(entries: [Entry], key: Key) -> Int? {
  entries.first_where(entry => rules.sends(entry, key))?.at()
}

// Each key event begins a span, which ends at its key's next event, if there is one.
spec fn spans(entries: [Entry]) -> [Span] {
  first = entries.first() else return []
  rest = entries[1..]
  if first.is_sent()
      and first.step.change is :key(direction, key)
      and first_move_at(rest, key) is some(ends_at) {
    [Span { key, direction, at: first.at(), ends_at }] + spans(rest)
  } else {
    spans(rest)
  }
}

pub fn check(entries: [Entry], interval: Interval) -> Check {
  // It lists every span that's too short, and no other, in the order that they begin.
  claim result.interval == interval
  claim result.misses == spans(entries).filter(span => span.ends_at - span.at < interval)

  // Key times that are at least the interval leave nothing to miss.
  claim every times: KeyTimes {
    if rules.keep_key_times(entries, times) and every key: Key { times.time_of(key) >= interval } {
      result.misses.is_empty()
    }
  }

  var misses = List<Span>(), next_move_at = Map<Key, Int>()
  for left, entry in reverse entries {
    invariant every key: Key { next_move_at.get(key) == first_move_at(entries[left..], key) }

    // The misses are gathered from the end, so they're in reverse.
    invariant misses.reversed()
      == spans(entries[left..]).filter(span => span.ends_at - span.at < interval)

    if entry.is_sent() and entry.step.change is :key(direction, key) {
      at = entry.at()
      if next_move_at.put(key, at) is some(ends_at) and ends_at - at < interval {
        misses.push(Span { key, direction, at, ends_at })
      }
    }
  }

  misses.reverse()
  Check { interval, misses }
}
