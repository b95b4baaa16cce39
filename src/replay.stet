// Plays a timeline on the keyboard, to find out what the game receives.
part proofs/holding_back

import ./gestures { Gesture }
import ./keyboard { Key, Keyboard, Outcome }
import ./pacing { Holdback, Pacer }
import ./profile { KeyTimes, Profile }
import ./recording { Recording, pressed_buttons }
import ./rules
import ./timeline { Step, Timeline, open_holds }

// Only a step that changes a key has an outcome, and only one that's sent can be held back.
pub data Entry { step: Step, outcome: Outcome?, holdback: Holdback? }

// The entries are in the order of their steps, which is the order that the game hears of them.
pub data Replay { gestures: List<Gesture>, entries: List<Entry>, keys_down: List<Key> }

pub spec fn Replay.steps(self) -> [Step] { @entries.map(entry => entry.step) }

pub fn Entry.is_sent(self) -> Bool { @outcome is some(:sent) }

// These include any holding back, which the step's own time and delay don't.
pub fn Entry.at(self) -> Int { @holdback?.until else @step.at }
pub fn Entry.delay(self) -> Int { @step.delay + @held_back_by() }

pub fn Entry.held_back_by(self) -> Int { @at() - @step.at }

// How many more times the game has seen `key` go down than come up.
pub spec fn seen_down(entries: [Entry], key: Key) -> Int {
  entries.sum(entry => if entry.outcome is some(:sent) { entry.step.effect_on(key) } else { 0 })
}

// The game has `key` down once if any hold on it is open, and otherwise not at all.
spec fn mirrors(entries: [Entry], steps: [Step], key: Key) -> Bool {
  seen_down(entries, key) == if open_holds(steps, key) > 0 { 1 } else { 0 }
}

pub fn run(profile: Profile, recording: Recording) -> Replay {
  // Once all buttons are up, nothing remains pressed.
  claim if recording.still_down.is_empty() {
    result.keys_down.is_empty() and every key: Key { seen_down(result.entries, key) == 0 }
  }

  // The game has a key down exactly while some source holds it.
  claim every key: Key {
    every count in 0..=result.entries.size {
      mirrors(result.entries[..count], result.steps()[..count], key)
    }
  }

  // The game sees each key go down and up by turns. This follows from the claim above, but stays
  // because it's the harm to the game, and would still be claimed if `mirrors` had a slip.
  claim every key: Key {
    every count in 0..=result.entries.size { 0 <= seen_down(result.entries[..count], key) <= 1 }
  }

  // Time never runs backward.
  claim every i in 1..result.entries.size {
    result.entries[i - 1].step.at <= result.entries[i].step.at
  }

  // Waits don't add up, however many undecided presses are in the buffer.
  claim every limit: Int {
    if profile.waits_at_most(limit) {
      every entry in result.entries { entry.step.delay <= limit }
    }
  }

  // A delay is the time since the input that led to the event, and any wait has its true cause.
  claim every entry in result.entries {
    rules.is_truthful(entry.step, recording.inputs, result.gestures)
  }

  // No press is lost, repeated or reordered, and inputs take effect in the order that they came,
  // but for a tap's release.
  claim rules.are_runs_of_presses(result.gestures, recording.inputs)
  claim rules.buttons_of(result.gestures) == pressed_buttons(recording.inputs)
  claim rules.leave_in_turn(result.steps())
  claim every j, later in result.entries {
    every earlier in result.entries[..j] { rules.may_precede(earlier.step, later.step) }
  }

  // A press does what its gesture means, and its release undoes that, whatever has happened since.
  claim rules.presses_begin(result.steps(), result.gestures, profile)
  claim rules.releases_undo(
    result.steps(),
    result.gestures,
    recording.inputs,
    recording.inputs.size,
  )

  // A tap's keys go down and come straight up, with nothing between.
  claim rules.taps_are_released(result.gestures, recording.inputs)
  claim rules.taps_stand_together(result.steps(), result.gestures)

  // A macro that runs while held does what any run does, until its own release leaves the buffer.
  claim rules.releases_stop(
    result.steps(),
    result.gestures,
    recording.inputs,
    profile,
    recording.inputs.size,
  )
  claim rules.unreleased_runs_finish(result.steps(), result.gestures, recording.inputs, profile)
  claim every entry in result.entries {
    rules.may_stop(entry.step, result.gestures, recording.inputs)
  }

  // A release closes the layer that its own press opened, and leaves the others in their order.
  claim rules.show_open_layers(result.steps(), result.gestures, recording.inputs, profile.base)

  // Each press is decided by the layers and buttons that earlier inputs left. Of the later inputs,
  // only those up to its `decided_at` count, as `gestures.decide_ignores_future` shows.
  claim rules.follow_open_layers(result.gestures, profile, recording.inputs)

  // No press or gap is shorter than its key's time, and no event is later than it has to be.
  claim rules.keep_key_times(result.entries, profile.key_times)
  claim rules.wait_only_as_needed(result.entries, profile.key_times)

  // Holding back is part of the delay, and there's none unless some key has a time.
  claim every entry in result.entries {
    entry.delay()
      == entry.at() - rules.offset(entry.step.cause) - recording.inputs[entry.step.input].at
  }

  claim if (every key: Key { profile.key_times.time_of(key) == 0 }) {
    every entry in result.entries { entry.holdback is none }
  }

  played = play(timeline.plan(profile, recording), profile.key_times)
  proof none_held_back_without_times(played.entries, profile.key_times)
  played
}

fn play(take planned: Timeline, key_times: KeyTimes) -> Replay {
  claim result.steps() == old planned.steps
  claim result.gestures == old planned.gestures

  claim every key: Key {
    every count in 0..=result.entries.size {
      mirrors(result.entries[..count], (old planned.steps)[..count], key)
    }
  }

  claim every key: Key {
    result.keys_down.has(key) == (seen_down(result.entries, key) == 1)
  }

  claim rules.keep_key_times(result.entries, key_times)
  claim rules.wait_only_as_needed(result.entries, key_times)

  spec steps = planned.steps
  var keyboard = Keyboard(), pacer = Pacer(), entries = List<Entry>()
  for done, step in take planned.steps {
    // There's an entry for each step so far, and the keyboard counts the holds that they left open.
    invariant entries.map(entry => entry.step) == steps[..done]
    invariant every key: Key { keyboard.holder_count(key) == open_holds(steps[..done], key) }

    // The game has a key down while anything holds it.
    invariant every key: Key {
      seen_down(entries, key) == min(keyboard.holder_count(key), 1)
    }

    invariant remembers(pacer, entries, key_times)
    invariant rules.wait_only_as_needed(entries, key_times)

    outcome: Outcome? = match step.change {
      :key(direction, key) => keyboard.apply(step.source, direction, key)
      :layers(_) | :stop(_) | :nothing => none
    }

    holdback = if outcome is some(:sent) and step.change is :key(_, key) {
      pacer.send(done, step.at, key, key_times.time_of(key))
    } else {
      none
    }

    entries.push(Entry { step, outcome, holdback })
  }

  Replay { gestures: planned.gestures, entries, keys_down: keyboard.keys_down() }
}
