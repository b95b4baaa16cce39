// These tests run the real main on a simulated machine.
import server/scenarios { CommandResult, run_command, start_command }
import ./harness
import ./samples

const files: [(Str, [u8])] = [
  ("profile", "buttons a b c\nlayer base\na = shift\nb = shift+x\n"),
  ("presses", "0 down a\n5 down b\n7 down c\n10 up a\n120 up b\n"),
  ("broken", "buttons a\nlayer base\na = \u{1b}[2J\n"),
]

fn with_tool(scene: fn()) { scenarios.run(main, autostart: false, files: files, scene) }

// Runs the command on a profile, with inputs such as "0 down a, 5 up a". The tests of each subject
// use this for their whole tables.
pub fn expect_result(options: Str, profile: Str, inputs: Str, expected: CommandResult) {
  scenarios.run(main, autostart: false, files: [("p.profile", profile.bytes)], () => {
    expect run_command("{options} p.profile", input: inputs.replace(",", "\n")) == expected
  })
}

test "it prints what the game receives, from a file or from standard input" with scenarios {
  expected = """
    time  event       delay  reason
       0  down shift      0  a pressed in base
       5  down x          0  b pressed in base
     120  up x            0  b released, ending its press in base
     120  up shift        0  b released, ending its press in base

    4 key events, delayed by at most 0 ms.
    Buttons still down: c
    No key remains pressed.

    """
  with_tool(() => {
    expect run_command("profile presses") == CommandResult { stdout: expected }
    expect run_command("profile", input: files[1].1) == CommandResult { stdout: expected }
  })
}

test "--all shows the steps that send nothing" with scenarios {
  expected = """
    time  event               delay  reason
       0  down shift              0  a pressed in base
       5  (shift stays down)      0  b pressed in base; a holds it too
       5  down x                  0  b pressed in base
       7  (nothing)               0  c pressed, but no open layer binds it

    2 key events, delayed by at most 0 ms.
    Buttons still down: a b c
    Keys still pressed: shift x

    """
  with_tool(() => {
    expect run_command(each("--all profile", "-a profile"), input: "0 down a\n5 down b\n7 down c")
      == CommandResult { stdout: expected }
  })
}

test "a mistake names its file and line, exits with 1 and prints no events" with scenarios {
  with_tool(() => {
    expect run_command("profile", input: "0 down a\n1 up b")
      == CommandResult { exit_code: 1, stderr: "layers: standard input:2: b is already up\n" }

    broken = run_command("broken presses")
    expect broken.exit_code == 1 and broken.stdout == ""
    expect broken.stderr.starts_with("layers: broken:3: expected a key")
    expect not broken.stderr.contains("\u{1b}")
  })
}

test "a missing file or operand exits with 2" with scenarios {
  with_tool(() => {
    expect run_command(each("x presses", "profile x"))
      == CommandResult { exit_code: 2, stderr: "layers: \"x\": no such file or folder\n" }
    expect run_command("").exit_code == 2
    expect run_command("--help").stdout.contains("usage")
  })
}

test "a reader that goes away ends the tool with 141" with scenarios {
  with_tool(() => {
    process = start_command("profile presses")
    process.close_output()
    expect process.wait_for_exit(1m) == 141
  })
}

test "a damaged profile or recording is replayed or refused, with no panic" (
  seed: u64,
  in_profile: Bool,
  position: u16,
  new_byte: u8?,
) {
  sample = samples.generate_paced(seed)
  var profile_text = sample.profile_text().into_bytes()
  var presses_text = sample.presses_text().into_bytes()
  edit damaged = if in_profile or presses_text.is_empty() { profile_text } else { presses_text }
  index = Int(position) % damaged.size
  if new_byte is some(byte) { damaged[index] = byte } else { damaged.truncate(index) }

  session = harness.play(profile_text, presses_text) catch _ { return }
  expect session.output(show_all: true).starts_with("time")
}

const example_profile: [u8] = embed "../examples/handheld.profile"
const example_presses: [u8] = embed "../examples/fight.presses"
const example_output: [u8] = embed "../examples/fight.out"

test "the example in README.md" with scenarios {
  scenarios.run(main, autostart: false, files: [("profile", example_profile)], () => {
    expect run_command("profile", input: example_presses)
      == CommandResult { stdout: example_output.utf8_lossy() }
  })
}

const example_taps: [u8] = embed "../examples/taps.presses"
const readme: [u8] = embed "../README.md"

test "the examples of polling in README.md" with scenarios {
  (setting, exit_code) = each(("", 4), ("key-time 17\n", 0))
  profile = concat([setting, example_profile])
  scenarios.run(main, autostart: false, files: [("profile", profile[..])], () => {
    ran = run_command("--poll 17 profile", input: example_taps)
    expect ran.exit_code == exit_code
    expect readme.contains("examples/taps.presses\n{ran.stdout}```")
  })
}

const example_burst: [u8] = embed "../examples/burst.profile"

test "the example of 'while held' in README.md" with scenarios {
  scenarios.run(main, autostart: false, files: [("profile", example_burst)], () => {
    ran = run_command("--all profile", input: "0 down x\n110 up x\n")
    expect ran.exit_code == 0 and readme.contains("examples/burst.profile\n{ran.stdout}```")
  })
}

test "an event that's held back says why, and its delay grows" with scenarios {
  profile = """
    buttons a b
    key-time 17
    layer base
      a = tap ctrl+c hold alt
      b = v
    """
  expected = """
    time  event      delay  reason
      80  down ctrl     80  a tapped for 80 ms in base
      80  down c        80  a tapped for 80 ms in base
      97  up c          17  a released, ending its tap in base; held back 17 ms to keep c down
      97  up ctrl       17  a released, ending its tap in base; held back 17 ms to keep ctrl down
      97  down v        12  b pressed in base; held back 12 ms behind up ctrl
     150  up v           0  b released, ending its press in base

    6 key events, delayed by at most 80 ms.
    No key remains pressed.

    """
  expect_result("", profile, "0 down a, 80 up a, 85 down b, 150 up b", CommandResult {
    stdout: expected,
  })
}

test "rows in parentheses keep their times, and hold nothing back" with scenarios {
  profile = """
    buttons a b l r
    key-time 30
    layer base
      a = shift
      b = shift
      l = layer nav
      r = x
    layer nav
      r = home
    """
  expected = """
    time  event               delay  reason
       0  down shift              0  a pressed in base
       2  (shift stays down)      0  b pressed in base; a holds it too
       4  (shift stays down)      0  a released, ending its press in base; b holds it too
      10  (layers: base nav)      0  l pressed in base
      30  up shift               24  b released, ending its press in base; held back 24 ms to keep shift down
      30  down home              18  r pressed in nav; held back 18 ms behind up shift
      30  (layers: base)          0  l released, ending its press in base
      60  up home                25  r released, ending its press in nav; held back 25 ms to keep home down

    4 key events, delayed by at most 25 ms.
    No key remains pressed.

    """
  expect_result(
    "--all",
    profile,
    "0 down a, 2 down b, 4 up a, 6 up b, 10 down l, 12 down r, 30 up l, 35 up r",
    CommandResult { stdout: expected },
  )
}

test "a macro keeps its own clock when its first key is held back" with scenarios {
  profile = """
    buttons a b y
    key-time 20
    layer base
      a = space
      b = e
      a+b = r
      y = macro jump
    macro jump
      tap space for 70
    """
  expected = """
    time  event       delay  reason
      30  down space     30  a pressed in base; waited 30 ms for a chord
      50  up space       20  a released, ending its press in base; held back 20 ms to keep space down
      70  down space     35  y pressed in base, starting macro jump; held back 35 ms to keep space up
     105  up space        0  70 ms into macro jump (y at 35)

    4 key events, delayed by at most 35 ms.
    No key remains pressed.

    """
  expect_result("", profile, "0 down a, 30 up a, 35 down y, 60 up y", CommandResult {
    stdout: expected,
  })
}

test "a key's time can't be given twice" with scenarios {
  profile = "buttons a\nkey-time 17\nkey-time 40 esc tab\nkey-time 30 tab\nlayer base\n  a = tab\n"
  stderr = "layers: p.profile:4: the time of 'tab' is already set\n"
  expect_result("", profile, "0 down a", CommandResult { exit_code: 1, stderr })
}

test "--poll lists the presses and gaps that are too short, and exits with 4" with scenarios {
  profile = """
    buttons a b l
    layer base
      a = space
      b = e
      l = tap tab hold shift
    """
  expected = """
    time  event       delay  reason
       0  down space      0  a pressed in base
       8  down tab        6  l tapped for 6 ms in base
       8  up tab          0  l released, ending its tap in base
      10  up space        0  a released, ending its press in base
      40  down e          0  b pressed in base
      57  up e            0  b released, ending its press in base
      62  down e          0  b pressed in base

    7 key events, delayed by at most 6 ms.
    Buttons still down: b
    Keys still pressed: e
    A game that polls every 17 ms could miss:
      space down for 10 ms at 0
      tab down for 0 ms at 8
      e up for 5 ms at 57

    """
  expect_result(
    "--poll 17",
    profile,
    "0 down a, 2 down l, 8 up l, 10 up a, 40 down b, 57 up b, 62 down b",
    CommandResult { exit_code: 4, stdout: expected },
  )
}

test "--poll lists nothing if the key time is as long" with scenarios {
  profile = """
    buttons a b l
    key-time 17
    layer base
      a = space
      b = e
      l = tap tab hold shift
    """
  expected = """
    time  event       delay  reason
       0  down space      0  a pressed in base
       8  down tab        6  l tapped for 6 ms in base
      25  up tab         17  l released, ending its tap in base; held back 17 ms to keep tab down
      25  up space       15  a released, ending its press in base; held back 15 ms behind up tab
      40  down e          0  b pressed in base
      57  up e            0  b released, ending its press in base
      74  down e         12  b pressed in base; held back 12 ms to keep e up

    7 key events, delayed by at most 17 ms.
    Buttons still down: b
    Keys still pressed: e
    A game that polls every 17 ms misses no key event. Combinations of keys aren't checked.

    """
  expect_result(
    "--poll 17",
    profile,
    "0 down a, 2 down l, 8 up l, 10 up a, 40 down b, 57 up b, 62 down b",
    CommandResult { stdout: expected },
  )
}

test "--poll lists the keys whose own times are too short" with scenarios {
  profile = """
    buttons a
    keys mouse1
    key-time 40 enter
    key-time 0 t mouse1
    key-time 20
    layer base
      a = macro chat
    macro chat
      tap t
      tap g
      tap g
      tap enter
    """
  expected = """
    time  event       delay  reason
     100  down t          0  a pressed in base, starting macro chat
     100  up t            0  a pressed in base, starting macro chat
     100  down g          0  a pressed in base, starting macro chat
     120  up g           20  a pressed in base, starting macro chat; held back 20 ms to keep g down
     140  down g         40  a pressed in base, starting macro chat; held back 40 ms to keep g up
     160  up g           60  a pressed in base, starting macro chat; held back 60 ms to keep g down
     160  down enter     60  a pressed in base, starting macro chat; held back 60 ms behind up g
     200  up enter      100  a pressed in base, starting macro chat; held back 100 ms to keep enter down

    8 key events, delayed by at most 100 ms.
    No key remains pressed.
    A game that polls every 25 ms could miss:
      t down for 0 ms at 100
      g down for 20 ms at 100
      g up for 20 ms at 120
      g down for 20 ms at 140

    """
  expect_result("--poll 25", profile, "100 down a, 130 up a", CommandResult {
    exit_code: 4,
    stdout: expected,
  })
}

test "--poll takes a whole number from 1 to 1000" with scenarios {
  with_tool(() => {
    expect run_command("profile presses --poll 1").exit_code == 0
    expect run_command("profile presses --poll 1000").exit_code == 4

    value = each("0", "1001", "-1", "1.5", "1e2", "0x11", "17ms", "99999999999999999999", "")
    refused = run_command("profile presses --poll {value}")
    expect refused.exit_code == 2 and refused.stdout == "" and refused.stderr.contains("--poll")
  })
}

test "a key whose time is 0 is held back behind the event before it" with scenarios {
  profile = """
    buttons a l
    key-time 17 tab
    layer base
      l = tap tab hold shift
      a = t
    """
  expected = """
    time  event     delay  reason
      80  down tab     80  l tapped for 80 ms in base
      97  up tab       17  l released, ending its tap in base; held back 17 ms to keep tab down
      97  down t       12  a pressed in base; held back 12 ms behind up tab
      97  up t          7  a released, ending its press in base; held back 7 ms behind down t

    4 key events, delayed by at most 80 ms.
    No key remains pressed.

    """
  expect_result("", profile, "0 down l, 80 up l, 85 down a, 90 up a", CommandResult {
    stdout: expected,
  })
}

test "--poll doesn't promise that a game sees two keys down together" with scenarios {
  profile = """
    buttons a b
    key-time 17
    layer base
      a = shift
      b = x
    """
  expected = """
    time  event       delay  reason
       0  down shift      0  a pressed in base
     103  down x          0  b pressed in base
     104  up shift        0  a released, ending its press in base
     150  up x            0  b released, ending its press in base

    4 key events, delayed by at most 0 ms.
    No key remains pressed.
    A game that polls every 17 ms misses no key event. Combinations of keys aren't checked.

    """
  expect_result("--poll 17", profile, "0 down a, 103 down b, 104 up a, 150 up b", CommandResult {
    stdout: expected,
  })
}

test "a chord is a mistake if the chord time is 0" with scenarios {
  profile = """
    buttons a b
    chord-time 0
    layer base
      a = space
      a+b = x
    """
  stderr = "layers: p.profile:5: a chord can't be pressed when 'chord-time' is 0\n"
  expect_result("", profile, "0 down a, 0 down b", CommandResult { exit_code: 1, stderr })
}

test "a byte order mark is ignored on a later line, in a profile or in presses" with scenarios {
  profile = """
    key-time 17
    \u{feff}buttons a
    chord-time 0
    layer base
      a = space
    """
  expected = """
    time  event       delay  reason
       0  down space      0  a pressed in base
      17  up space       12  a released, ending its press in base; held back 12 ms to keep space down

    2 key events, delayed by at most 12 ms.
    No key remains pressed.

    """
  expect_result("", profile, "0 down a\n\u{feff}5 up a", CommandResult { stdout: expected })
}

test "a reserved word isn't called an unknown key" with scenarios {
  profile = """
    buttons a
    layer base
      a = hold shift
    """
  stderr = "layers: p.profile:3: 'hold' is reserved, and can't be a key\n"
  expect_result("", profile, "0 down a", CommandResult { exit_code: 1, stderr })
}

test "a key that's declared below its time has to be declared above" with scenarios {
  profile = """
    buttons a
    key-time 5 mouse1
    keys mouse1
    layer base
      a = mouse1
    """
  stderr = "layers: p.profile:2: unknown key 'mouse1' (declare it with 'keys' above this line)\n"
  expect_result("", profile, "0 down a", CommandResult { exit_code: 1, stderr })
}

test "a mistake in a file of presses counts its comments and blank lines" with scenarios {
  bad_files: [(Str, [u8])] = [
    ("p.profile", "buttons a\nlayer base\n  a = x\n"),
    ("run.presses", "# A bad recording.\n50 down a\n\n40 up a\n"),
  ]
  stderr = "layers: run.presses:4: time goes backward, from 50 to 40\n"
  scenarios.run(main, autostart: false, files: bad_files, () => {
    expect run_command("p.profile run.presses") == CommandResult { exit_code: 1, stderr }
  })
}

test "of two mistakes in a profile, only the first is printed" with scenarios {
  profile = """
    buttons a b
    layer base
      a = macro dash
      b = layer nva
    layer nav
    """
  stderr = "layers: p.profile:3: there's no macro 'dash'\n"
  expect_result("", profile, "0 down a", CommandResult { exit_code: 1, stderr })
}
