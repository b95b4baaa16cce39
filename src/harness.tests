// Ways for a test to replay a profile, and to look at what comes out.
import ./parser
import ./recording { Recording }
import ./replay { Replay }
import ./report
import ./samples { Sample }

pub data Session { recording: Recording, replay: Replay }

// Reads both files and replays them, or fails with the first mistake.
pub fn play(profile_text: [u8], presses_text: [u8]) -> Session {
  profile = parser.parse(profile_text)
  recorded = recording.parse(presses_text, profile.buttons)
  Session { replay: replay.run(profile, recorded), recording: recorded }
}

pub fn play_sample(sample: Sample) -> Session { play(sample.profile_text(), sample.presses_text()) }

// Takes a profile that may use the buttons a, b, c, l and r without declaring them, and inputs such
// as "0 down a, 5 up a".
pub fn play_short(profile_text: Str, inputs: Str) -> Session {
  play("buttons a b c l r\n{profile_text}", inputs.replace(",", "\n"))
}

pub fn Session.output(self, show_all: Bool) -> Text { report.render(@replay, @recording, show_all) }

// Returns the table's rows, with single spaces between the columns, and the summary below them.
pub fn Session.printed(self, show_all: Bool) -> (List<Text>, Text) {
  output = @output(show_all)
  (body, ending) = output.cut_text("\n\n")
  (body.lines()[1..].map(row => row.words().list().join(" ")), "{ending else ""}")
}

// What the game receives, in the same form as the inputs.
pub fn received(profile_text: Str, inputs: Str) -> Text {
  var events = List<Text>()
  for entry in play_short(profile_text, inputs).replay.entries {
    if entry.is_sent() and entry.step.change is :key(direction, key) {
      events.push("{entry.at()} {direction.name} {key}")
    }
  }

  events.join(", ")
}

// The rows that `--all` prints.
pub fn rows(profile_text: Str, inputs: Str) -> List<Text> {
  play_short(profile_text, inputs).printed(show_all: true).0
}
