// Shows that the pacer's short memory is enough to keep the rules on key times.
part of replay

// The pacer knows the last of the key events, and when each key's time runs out.
spec fn remembers(pacer: Pacer, entries: [Entry], times: KeyTimes) -> Bool {
  (if pacer.latest is some(latest) {
    rules.is_last_sent(entries, latest.position) and entries[latest.position].at() == latest.at
  })
    and (every entry in entries {
      if entry.is_sent() and entry.step.change is :key(_, key) {
        pacer.latest is some(latest)
          and entry.at() <= latest.at
          and pacer.free_at.get(key) is some(free_at)
          and entry.at() + times.time_of(key) <= free_at
      }
    })
    and every key, free_at in pacer.free_at {
      any entry in entries {
        rules.sends(entry, key) and entry.at() + times.time_of(key) == free_at
      }
    }
}

proof fn none_held_back_without_times(entries: [Entry], times: KeyTimes) {
  require rules.wait_only_as_needed(entries, times)
  require every j, later in entries {
    every earlier in entries[..j] { earlier.step.at <= later.step.at }
  }

  claim if (every key: Key { times.time_of(key) == 0 }) {
    every entry in entries { entry.holdback is none }
  }

  if entries.size > 0 {
    none_held_back_without_times(entries[..entries.size - 1], times)
  }
}
