// These tests run the real main on a simulated machine.
import server/scenarios { CommandResult, run_command, start_command }
import ./harness
import ./samples

const files: [(Str, [u8])] = [
  ("profile", "buttons a b c\nlayer base\na = shift\nb = shift+x\n"),
  ("presses", "0 down a\n5 down b\n7 down c\n10 up a\n120 up b\n"),
  ("broken", "buttons a\nlayer base\na = \u{1b}[2J\n"),
]

fn with_tool(scene: fn()) { scenarios.run(main, autostart: false, files: files, scene) }

// Runs the command on a profile, with inputs such as "0 down a, 5 up a". The tests of each subject
// use this for their whole tables.
pub fn expect_result(options: Str, profile: Str, inputs: Str, expected: CommandResult) {
  scenarios.run(main, autostart: false, files: [("p.profile", profile.bytes)], () => {
    expect run_command("{options} p.profile", input: inputs.replace(",", "\n")) == expected
  })
}

// ## Input and output

test "it prints what the game receives, from a file or from standard input" with scenarios {
  expected = """
    time  event       delay  reason
       0  down shift      0  a pressed in base
       5  down x          0  b pressed in base
     120  up x            0  b released, ending its press in base
     120  up shift        0  b released, ending its press in base

    4 key events, delayed by at most 0 ms.
    Buttons still down: c
    No key remains pressed.

    """
  with_tool(() => {
    expect run_command("profile presses") == CommandResult { stdout: expected }
    expect run_command("profile", input: files[1].1) == CommandResult { stdout: expected }
  })
}

test "--all shows the steps that send nothing" with scenarios {
  expected = """
    time  event               delay  reason
       0  down shift              0  a pressed in base
       5  (shift stays down)      0  b pressed in base; a holds it too
       5  down x                  0  b pressed in base
       7  (nothing)               0  c pressed, but no open layer binds it

    2 key events, delayed by at most 0 ms.
    Buttons still down: a b c
    Keys still pressed: shift x

    """
  with_tool(() => {
    expect run_command(each("--all profile", "-a profile"), input: "0 down a\n5 down b\n7 down c")
      == CommandResult { stdout: expected }
  })
}

test "a byte order mark is ignored on a later line, in a profile or in presses" with scenarios {
  profile = """
    key-time 17
    \u{feff}buttons a
    chord-time 0
    layer base
      a = space
    """
  expected = """
    time  event       delay  reason
       0  down space      0  a pressed in base
      17  up space       12  a released, ending its press in base; held back 12 ms to keep space down

    2 key events, delayed by at most 12 ms.
    No key remains pressed.

    """
  expect_result("", profile, "0 down a\n\u{feff}5 up a", CommandResult { stdout: expected })
}

// ## Mistakes in the files
//
// parser.tests and recording.tests have each mistake's message.

test "a mistake names its file and line, exits with 1 and prints no events" with scenarios {
  with_tool(() => {
    expect run_command("profile", input: "0 down a\n1 up b")
      == CommandResult { exit_code: 1, stderr: "layers: standard input:2: b is already up\n" }

    broken = run_command("broken presses")
    expect broken.exit_code == 1 and broken.stdout == ""
    expect broken.stderr.starts_with("layers: broken:3: expected a key")
    expect not broken.stderr.contains("\u{1b}")
  })
}

test "a mistake in a file of presses counts its comments and blank lines" with scenarios {
  bad_files: [(Str, [u8])] = [
    ("p.profile", "buttons a\nlayer base\n  a = x\n"),
    ("run.presses", "# A bad recording.\n50 down a\n\n40 up a\n"),
  ]
  stderr = "layers: run.presses:4: time goes backward, from 50 to 40\n"
  scenarios.run(main, autostart: false, files: bad_files, () => {
    expect run_command("p.profile run.presses") == CommandResult { exit_code: 1, stderr }
  })
}

test "of two mistakes in a profile, only the first is printed" with scenarios {
  profile = """
    buttons a b
    layer base
      a = macro dash
      b = layer nva
    layer nav
    """
  stderr = "layers: p.profile:3: there's no macro 'dash'\n"
  expect_result("", profile, "0 down a", CommandResult { exit_code: 1, stderr })
}

test "a damaged profile or recording is replayed or refused, with no panic" (
  seed: u64,
  in_profile: Bool,
  position: u16,
  new_byte: u8?,
) {
  sample = samples.generate_paced(seed)
  var profile_text = sample.profile_text().into_bytes()
  var presses_text = sample.presses_text().into_bytes()
  edit damaged = if in_profile or presses_text.is_empty() { profile_text } else { presses_text }
  index = Int(position) % damaged.size
  if new_byte is some(byte) { damaged[index] = byte } else { damaged.truncate(index) }

  session = harness.play(profile_text, presses_text) catch _ { return }
  expect session.output(show_all: true).starts_with("time")
}

// ## The command line and exit codes

test "a missing file or operand exits with 2" with scenarios {
  with_tool(() => {
    expect run_command(each("x presses", "profile x"))
      == CommandResult { exit_code: 2, stderr: "layers: \"x\": no such file or folder\n" }
    expect run_command("").exit_code == 2
    expect run_command("--help").stdout.contains("usage")
  })
}

test "--poll takes a whole number from 1 to 1000" with scenarios {
  with_tool(() => {
    expect run_command("profile presses --poll 1").exit_code == 0
    expect run_command("profile presses --poll 1000").exit_code == 4

    value = each("0", "1001", "-1", "1.5", "1e2", "0x11", "17ms", "99999999999999999999", "")
    refused = run_command("profile presses --poll {value}")
    expect refused.exit_code == 2 and refused.stdout == "" and refused.stderr.contains("--poll")
  })
}

test "a reader that goes away ends the tool with 141" with scenarios {
  with_tool(() => {
    process = start_command("profile presses")
    process.close_output()
    expect process.wait_for_exit(1m) == 141
  })
}

// ## The examples in README.md

const readme: [u8] = embed "../README.md"

const first_profile: [u8] = embed "../examples/first.profile"
const first_presses: [u8] = embed "../examples/first.presses"

const first_files: [(Str, [u8])] = [
  ("examples/first.profile", first_profile),
  ("examples/first.presses", first_presses),
]

test "the first example in README.md shows both files, and runs as shown" with scenarios {
  for (_, text) in first_files { expect readme.contains(concat(["```\n", text, "```"])) }
  scenarios.run(main, autostart: false, files: first_files, () => {
    arguments = "examples/first.profile examples/first.presses"
    ran = run_command(arguments)
    expect ran.exit_code == 0 and readme.contains("$ out/layers {arguments}\n{ran.stdout}```")
  })
}

test "the example of --all in README.md" with scenarios {
  scenarios.run(main, autostart: false, files: first_files, () => {
    arguments = "--all examples/first.profile"
    ran = run_command(arguments, input: "0 down l\n300 up l\n")
    expect ran.exit_code == 0 and readme.contains("| out/layers {arguments}\n{ran.stdout}```")
  })
}

const handheld_profile: [u8] = embed "../examples/handheld.profile"
const fight_presses: [u8] = embed "../examples/fight.presses"
const fight_output: [u8] = embed "../examples/fight.out"

test "examples/fight.out is what its presses print" with scenarios {
  scenarios.run(main, autostart: false, files: [("profile", handheld_profile)], () => {
    expect run_command("profile", input: fight_presses)
      == CommandResult { stdout: fight_output.utf8_lossy() }
  })
}

const taps_presses: [u8] = embed "../examples/taps.presses"

test "the examples of polling in README.md" with scenarios {
  (setting, exit_code) = each(("", 4), ("key-time 17\n", 0))
  profile = concat([setting, handheld_profile])
  scenarios.run(main, autostart: false, files: [("profile", profile[..])], () => {
    ran = run_command("--poll 17 profile", input: taps_presses)
    expect ran.exit_code == exit_code
    expect readme.contains("examples/taps.presses\n{ran.stdout}```")
  })
}

const burst_profile: [u8] = embed "../examples/burst.profile"

test "the example of 'while held' in README.md" with scenarios {
  scenarios.run(main, autostart: false, files: [("profile", burst_profile)], () => {
    ran = run_command("--all profile", input: "0 down x\n110 up x\n")
    expect ran.exit_code == 0 and readme.contains("examples/burst.profile\n{ran.stdout}```")
  })
}
