// Plays a timeline on the keyboard, to find out what the game receives.
import ./gestures { Gesture }
import ./keyboard { Key, Keyboard, Outcome }
import ./profile { Profile }
import ./recording { Recording }
import ./timeline { Step }

// Only a step that changes a key has an outcome.
pub data Entry { step: Step, outcome: Outcome? }

pub data Replay { gestures: List<Gesture>, entries: List<Entry>, keys_down: List<Key> }

pub fn Entry.is_sent(self) -> Bool { @outcome is some(:sent) }

pub fn run(profile: Profile, recording: Recording) -> Replay {
  planned = timeline.plan(profile, recording)
  var keyboard = Keyboard(), entries = List<Entry>()
  for step in take planned.steps {
    outcome: Outcome? = match step.change {
      :key(direction, key) => keyboard.apply(step.source, direction, key)
      :layers(_) | :nothing => none
    }

    entries.push(Entry { step, outcome })
  }

  Replay { gestures: planned.gestures, entries, keys_down: keyboard.keys_down() }
}
