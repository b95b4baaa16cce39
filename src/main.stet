// layers [--all] [--poll MS] PROFILE [PRESSES]
import cli
import io
import system
import ./lines { Mistake }
import ./parser
import ./polling
import ./recording
import ./replay
import ./report

// Replays timed button presses through a profile, and prints the key events that a game receives.
data Options {
  profile: cli.File,        // what each button means
  presses: cli.File?,       // lines such as "120 down a" (default: standard input)
  all: Bool,                // also show the steps that send nothing to the game
  poll: polling.Interval?,  // list what a game that polls every MS milliseconds could miss
}

Options is cli.Cli {
  profile as "PROFILE", presses as "PRESSES", all as "-a --all", poll as "--poll MS"
}

type Failure = invalid(file: Text, Mistake) | unreadable(io.Error) | unwritable(io.Error)

fn read_input(file: cli.File?) -> List<u8> {
  io.reader_or_stdin(file?.path()).read_all() catch e { fail Failure.unreadable(e) }
}

fn file_name(file: cli.File?) -> Text {
  if file is some(named) { named.text() } else { "standard input" }
}

// Returns the exit code.
fn run(options: Options) -> u8 {
  profile_text = read_input(options.profile)
  profile = parser.parse(profile_text) catch mistake {
    fail Failure.invalid(file_name(options.profile), mistake)
  }

  presses_text = read_input(options.presses)
  recorded = recording.parse(presses_text, profile.buttons) catch mistake {
    fail Failure.invalid(file_name(options.presses), mistake)
  }

  played = replay.run(profile, recorded)
  var output = report.render(played, recorded, options.all), exit_code: u8 = 0
  if options.poll is some(interval) {
    check = polling.check(played.entries, interval)
    output.add(report.render_check(check))
    if not check.misses.is_empty() { exit_code = 4 }
  }

  io.with_stdout(add => add(output)) catch e { fail Failure.unwritable(e) }
  exit_code
}

// Prints the message on standard error, with any control characters escaped, and returns the code.
fn complain(exit_code: u8, message: Str) -> u8 {
  io.report(exit_code, "layers: {system.unquoted_line(message)}")
}

fn main() -> u8 {
  options = cli.read<Options>("layers") catch e { return cli.report(e) }
  run(options) catch failure {
    match failure {
      :invalid(file, mistake) => complain(1, "{file}:{mistake.line}: {mistake.message}")
      :unreadable(e) => complain(2, "{e}")
      :unwritable(e) => complain(3, "the output is incomplete: {e.text()}")
    }
  }
}
