// Plain keys, and what has to hold of any replay. Layers, chords, taps, macros and key times each
// have a file of their own.
import ./handheld { Sent }
import ./harness { play_sample, received }
import ./samples { Sample }
import ./timeline { Change }

// ## Plain keys

const plain = """
  layer base
    a = ctrl+c
    b = ctrl+v
    c = none
  """

test "keys go down in order, and come up in reverse" {
  expect received(plain, "0 down a, 9 up a") == "0 down ctrl, 0 down c, 9 up c, 9 up ctrl"
}

test "a key that two buttons share stays down until both are up" {
  expect received(plain, "0 down a, 1 down b, 2 up a, 3 up b")
    == "0 down ctrl, 0 down c, 1 down v, 2 up c, 3 up v, 3 up ctrl"
}

test "an unbound button sends nothing" {
  expect received(plain, "0 down c, 1 down l, 2 up c, 3 up l") == ""
}

// ## Random replays

test "whatever is pressed, the game's events make sense, come in time and leave nothing down" (
  seed: u64,
) {
  sample = samples.generate(seed)
  longest_hold = sample.rules
      .filter(rule => rule.hold is not none)
      .map(rule => sample.hold_time_of(rule))
      .max()
    else 0
  var down = Set<Text>(), now = 0
  for entry in play_sample(sample).replay.entries {
    expect entry.step.at >= now
    expect 0 <= entry.step.delay <= max(sample.chord_time, longest_hold)
    now = entry.step.at
    if entry.is_sent() and entry.step.change is :key(direction, key) {
      has_moved = if direction is :down { down.add(key) } else { down.swap_remove(key) }
      expect has_moved
    }
  }

  expect down.is_empty()
}

test "every press is in exactly one gesture, in the order that they happened" (seed: u64) {
  sample = samples.generate(seed)
  expect play_sample(sample).replay.gestures.flat_map(gesture => copy gesture.buttons)
    == sample.events.filter(event => event.is_down).map(event => copy event.button)
}

test "a tap's keys go down and come straight up, but for those that another source holds" (
  seed: u64,
) {
  for sample in [samples.generate(seed), samples.generate_paced(seed)] {
    played = play_sample(sample).replay
    sent = played.entries.filter(entry => entry.is_sent())
    for source, gesture in played.gestures {
      :keys(keys) = gesture.action else continue
      if gesture.tap_or_hold?.verdict != :tapped { continue }

      start = played.entries.find_where(entry => entry.step.source == source)
        else panic("every press has a step")
      before = played.entries[..start].filter(entry => entry.is_sent())
      free = keys.filter(key => {
        before.count(entry => entry.step.change == :key(:down, key))
          == before.count(entry => entry.step.change == :key(:up, key))
      })

      stroke = sent[before.size..].first_items(2 * free.size)
      expect stroke.map(entry => copy entry.step.change)
        == free.map(key => Change.key(:down, key))
          + free.reversed().map(key => Change.key(:up, key))
      expect stroke == sent.filter(entry => entry.step.source == source)
      if keys.all(key => sample.key_time_of(key) == 0) {
        expect stroke.all(entry => entry.at() == stroke[0].at())
      }
    }
  }
}

test "the past doesn't depend on what's pressed later" (seed: u64) {
  whole = samples.generate(seed)
  entries = play_sample(whole).replay.entries
  for kept, first_dropped in whole.events {
    shorter = play_sample(Sample { ..whole, events: whole.events[..kept] }).replay
    expect shorter.entries.filter(entry => entry.step.at < first_dropped.at)
      == entries.filter(entry => entry.step.at < first_dropped.at)
  }
}

test "key times only delay key events, and leave no press or gap too short" (seed: u64) {
  sample = samples.generate_paced(seed)
  paced = play_sample(sample).replay.entries
  expect paced.map(entry => Entry { ..entry, holdback: none })
    == play_sample(samples.generate(seed)).replay.entries

  var moved_at = Map<Text, Int>(), now = 0
  for entry in paced {
    if entry.is_sent() and entry.step.change is :key(_, key) {
      expect entry.at() >= max(now, entry.step.at)
      now = entry.at()
      if moved_at.put(key, now) is some(before) { expect now - before >= sample.key_time_of(key) }
    }
  }
}

test "'while held' only takes away a run's own moves after its stop, and adds the stop" (
  seed: u64,
) {
  sample = samples.generate(seed)
  played = play_sample(sample).replay
  steps = played.entries.map(entry => copy entry.step)
  stops = steps.filter(step => step.change is :stop(_))
  expect stops.all(stop => played.gestures[stop.source].action is :macro(_, :while_held))

  uncut_profile = sample.profile_text().replace(" while held", "")
  uncut = harness.play(uncut_profile, sample.presses_text()).replay
  expect steps.filter(step => not stops.any(stop => stop.input == step.input))
    == uncut.entries
      .map(entry => copy entry.step)
      .filter(step => not stops.any(stop => stop.source == step.source and stop.at < step.at))
}

test "the game receives what a handheld with a real buffer would send" (seed: u64) {
  for variation in 0..20 {
    sample = samples.generate(seed *% 20 +% u64(variation))
    var sent = List<Sent>()
    for entry in play_sample(sample).replay.entries {
      if entry.is_sent() and entry.step.change is :key(direction, key) {
        sent.push(Sent {
          at: entry.step.at,
          is_down: direction is :down,
          key,
          delay: entry.step.delay,
        })
      }
    }

    expect sent == handheld.play(sample).sent
  }
}
