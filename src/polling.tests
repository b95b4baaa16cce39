// What `--poll` lists.
import server/scenarios { CommandResult }
import ./handheld { Sent }
import ./harness { play_sample, play_short }
import ./main { expect_result }
import ./report
import ./samples { Sample }

// ## What's missed

fn misses_at_17(inputs: Str) -> List<Text> {
  played = play_short("layer base\na = x\nb = x\nc = y", inputs).replay
  check(played.entries, 17).misses
    .map(span => "{span.key} {span.direction.name} {span.length()} at {span.at}")
}

test "a press or a gap that lasts as long as the interval isn't missed" {
  expect misses_at_17("0 down a, 17 up a, 34 down a").is_empty()
  expect misses_at_17("0 down a, 16 up a, 32 down a") == ["x down 16 at 0", "x up 16 at 16"]
}

test "a press that never ends isn't missed, and nor is the time before the first" {
  expect misses_at_17(each("", "1 down a")).is_empty()
}

test "a key that two buttons hold has one press" {
  expect misses_at_17("0 down a, 1 down b, 2 up a, 20 up b").is_empty()
}

test "misses that begin in the same millisecond are in the order of their events" {
  expect misses_at_17("0 down c, 0 down a, 1 up a, 2 up c") == ["y down 2 at 0", "x down 1 at 0"]
}

// ## Whole runs of the command

test "--poll lists the presses and gaps that are too short, and exits with 4" with scenarios {
  profile = """
    buttons a b l
    layer base
      a = space
      b = e
      l = tap tab hold shift
    """
  expected = """
    time  event       delay  reason
       0  down space      0  a pressed in base
       8  down tab        6  l tapped for 6 ms in base
       8  up tab          0  l released, ending its tap in base
      10  up space        0  a released, ending its press in base
      40  down e          0  b pressed in base
      57  up e            0  b released, ending its press in base
      62  down e          0  b pressed in base

    7 key events, delayed by at most 6 ms.
    Buttons still down: b
    Keys still pressed: e
    A game that polls every 17 ms could miss:
      space down for 10 ms at 0
      tab down for 0 ms at 8
      e up for 5 ms at 57

    """
  expect_result(
    "--poll 17",
    profile,
    "0 down a, 2 down l, 8 up l, 10 up a, 40 down b, 57 up b, 62 down b",
    CommandResult { exit_code: 4, stdout: expected },
  )
}

test "--poll lists nothing if the key time is as long" with scenarios {
  profile = """
    buttons a b l
    key-time 17
    layer base
      a = space
      b = e
      l = tap tab hold shift
    """
  expected = """
    time  event       delay  reason
       0  down space      0  a pressed in base
       8  down tab        6  l tapped for 6 ms in base
      25  up tab         17  l released, ending its tap in base; held back 17 ms to keep tab down
      25  up space       15  a released, ending its press in base; held back 15 ms behind up tab
      40  down e          0  b pressed in base
      57  up e            0  b released, ending its press in base
      74  down e         12  b pressed in base; held back 12 ms to keep e up

    7 key events, delayed by at most 17 ms.
    Buttons still down: b
    Keys still pressed: e
    A game that polls every 17 ms misses no key event. Combinations of keys aren't checked.

    """
  expect_result(
    "--poll 17",
    profile,
    "0 down a, 2 down l, 8 up l, 10 up a, 40 down b, 57 up b, 62 down b",
    CommandResult { stdout: expected },
  )
}

test "--poll lists the keys whose own times are too short" with scenarios {
  profile = """
    buttons a
    keys mouse1
    key-time 40 enter
    key-time 0 t mouse1
    key-time 20
    layer base
      a = macro chat
    macro chat
      tap t
      tap g
      tap g
      tap enter
    """
  expected = """
    time  event       delay  reason
     100  down t          0  a pressed in base, starting macro chat
     100  up t            0  a pressed in base, starting macro chat
     100  down g          0  a pressed in base, starting macro chat
     120  up g           20  a pressed in base, starting macro chat; held back 20 ms to keep g down
     140  down g         40  a pressed in base, starting macro chat; held back 40 ms to keep g up
     160  up g           60  a pressed in base, starting macro chat; held back 60 ms to keep g down
     160  down enter     60  a pressed in base, starting macro chat; held back 60 ms behind up g
     200  up enter      100  a pressed in base, starting macro chat; held back 100 ms to keep enter down

    8 key events, delayed by at most 100 ms.
    No key remains pressed.
    A game that polls every 25 ms could miss:
      t down for 0 ms at 100
      g down for 20 ms at 100
      g up for 20 ms at 120
      g down for 20 ms at 140

    """
  expect_result("--poll 25", profile, "100 down a, 130 up a", CommandResult {
    exit_code: 4,
    stdout: expected,
  })
}

test "--poll doesn't promise that a game sees two keys down together" with scenarios {
  profile = """
    buttons a b
    key-time 17
    layer base
      a = shift
      b = x
    """
  expected = """
    time  event       delay  reason
       0  down shift      0  a pressed in base
     103  down x          0  b pressed in base
     104  up shift        0  a released, ending its press in base
     150  up x            0  b released, ending its press in base

    4 key events, delayed by at most 0 ms.
    No key remains pressed.
    A game that polls every 17 ms misses no key event. Combinations of keys aren't checked.

    """
  expect_result("--poll 17", profile, "0 down a, 103 down b, 104 up a, 150 up b", CommandResult {
    stdout: expected,
  })
}

// ## Random replays

fn misses(sample: Sample, interval: Interval) -> List<Span> {
  check(play_sample(sample).replay.entries, interval).misses
}

fn short_spans(events: [Sent], interval: Int) -> List<Span> {
  var spans = List<Span>()
  for index, event in events {
    next = events[index + 1..].first_where(later => later.key == event.key) else continue
    direction: Direction = if event.is_down { :down } else { :up }
    spans.push(Span { key: event.key, direction, at: event.at, ends_at: next.at })
  }

  spans.filter(span => span.length() < interval)
}

test "the misses are the short presses and gaps in what a handheld would send" (seed: u64) {
  for sample in [samples.generate(seed), samples.generate_paced(seed)] {
    sent = handheld.play(sample).sent
    for interval in [1, 3, 8, 1000] {
      expect misses(sample, interval) == short_spans(sent, interval)
    }
  }
}

test "nothing is missed if every key's time is at least the interval" (
  seed: u64,
  interval: Interval,
) {
  sample = Sample { ..samples.generate(seed), key_time: interval, own_key_times: [("x", 1000)] }
  expect misses(sample, interval).is_empty()
}

// How many presses and releases a game notices, if it first reads the keyboard at `first_poll`.
fn noticed_by_game(events: [Sent], first_poll: Int, interval: Int) -> Int {
  var down = Set<Text>(), next = 0, now = first_poll, noticed = 0
  while next < events.size {
    before = copy down
    while events.get(next) is some(event) and event.at <= now {
      if event.is_down { down.add(event.key) } else { down.swap_remove(event.key) }
      next += 1
    }

    noticed += down.difference(before).size + before.difference(down).size
    now += interval
  }

  noticed
}

test "an empty list promises just that a game notices each key event, whenever it polls" (
  seed: u64,
) {
  sample = Sample { ..samples.generate_paced(seed), key_time: 8 }
  sent = handheld.play(sample).sent
  for interval in [1, 3, 8, 9] {
    listed = misses(sample, interval)
    if not listed.is_empty() { continue }

    for first_poll in 0..interval {
      expect noticed_by_game(sent, first_poll, interval) == sent.size
    }

    expect report.render_check(Check { interval, misses: listed })
      == "A game that polls every {interval} ms misses no key event. Combinations of keys aren't checked.\n"
  }
}
