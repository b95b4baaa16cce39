// Holds key events back, so that each key stays down, and stays up, for at least its key time.
import ./keyboard { Key }
import ./profile { KeyTime }

pub data Holdback { until: Int, waits_for: Obstacle }

// What kept a key event from being sent when it was due.
pub type Obstacle =
  | key_time                // Its own key had only just moved.
  | behind(position: Size)  // The key event before it was sent late.

pub data Sent { position: Size, at: Int }

pub type Pacer {
  pub readonly latest: Sent? = none,
  // When each key that has moved may move again.
  pub readonly free_at: Map<Key, Int> = Map(),
}

pub fn Pacer.new() -> Pacer { Pacer {} }

// Sends the next key event as soon as it may go. Returns none if that's when it's due.
pub fn Pacer.send(edit self, position: Size, due: Int, key: Key, time: KeyTime) -> Holdback? {
  free_at = @free_at.get(key) else due
  at = max(due, max(@latest?.at else due, free_at))
  previous = replace(edit @latest, Sent { position, at })
  @free_at[key] = at + time
  if at == due { return none }

  // In a tie, the key's own time is the obstacle, unless it's 0.
  waits_for: Obstacle = if previous is some(sent) and (sent.at > free_at or time == 0) {
    :behind(sent.position)
  } else {
    :key_time
  }

  Holdback { until: at, waits_for }
}
