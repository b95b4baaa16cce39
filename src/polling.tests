import ./handheld { Sent }
import ./harness { play_sample, play_short }
import ./report
import ./samples { Sample }

fn misses(sample: Sample, interval: Interval) -> List<Span> {
  check(play_sample(sample).replay.entries, interval).misses
}

fn misses_at_17(inputs: Str) -> List<Text> {
  played = play_short("layer base\na = x\nb = x\nc = y", inputs).replay
  check(played.entries, 17).misses
    .map(span => "{span.key} {span.direction.name} {span.length()} at {span.at}")
}

test "a press or a gap that lasts as long as the interval isn't missed" {
  expect misses_at_17("0 down a, 17 up a, 34 down a").is_empty()
  expect misses_at_17("0 down a, 16 up a, 32 down a") == ["x down 16 at 0", "x up 16 at 16"]
}

test "a press that never ends isn't missed, and nor is the time before the first" {
  expect misses_at_17(each("", "1 down a")).is_empty()
}

test "a key that two buttons hold has one press" {
  expect misses_at_17("0 down a, 1 down b, 2 up a, 20 up b").is_empty()
}

test "misses that begin in the same millisecond are in the order of their events" {
  expect misses_at_17("0 down c, 0 down a, 1 up a, 2 up c") == ["y down 2 at 0", "x down 1 at 0"]
}

fn short_spans(events: [Sent], interval: Int) -> List<Span> {
  var spans = List<Span>()
  for index, event in events {
    next = events[index + 1..].first_where(later => later.key == event.key) else continue
    direction: Direction = if event.is_down { :down } else { :up }
    spans.push(Span { key: event.key, direction, at: event.at, ends_at: next.at })
  }

  spans.filter(span => span.length() < interval)
}

test "the misses are the short presses and gaps in what a handheld would send" (seed: u64) {
  for sample in [samples.generate(seed), samples.generate_paced(seed)] {
    sent = handheld.play(sample).sent
    for interval in [1, 3, 8, 1000] {
      expect misses(sample, interval) == short_spans(sent, interval)
    }
  }
}

test "nothing is missed if every key's time is at least the interval" (
  seed: u64,
  interval: Interval,
) {
  sample = Sample { ..samples.generate(seed), key_time: interval, own_key_times: [("x", 1000)] }
  expect misses(sample, interval).is_empty()
}

// How many presses and releases a game notices, if it first reads the keyboard at `first_poll`.
fn noticed_by_game(events: [Sent], first_poll: Int, interval: Int) -> Int {
  var down = Set<Text>(), next = 0, now = first_poll, noticed = 0
  while next < events.size {
    before = copy down
    while events.get(next) is some(event) and event.at <= now {
      if event.is_down { down.add(event.key) } else { down.swap_remove(event.key) }
      next += 1
    }

    noticed += down.difference(before).size + before.difference(down).size
    now += interval
  }

  noticed
}

test "an empty list promises just that a game notices each key event, whenever it polls" (
  seed: u64,
) {
  sample = Sample { ..samples.generate_paced(seed), key_time: 8 }
  sent = handheld.play(sample).sent
  for interval in [1, 3, 8, 9] {
    listed = misses(sample, interval)
    if not listed.is_empty() { continue }

    for first_poll in 0..interval {
      expect noticed_by_game(sent, first_poll, interval) == sent.size
    }

    expect report.render_check(Check { interval, misses: listed })
      == "A game that polls every {interval} ms misses no key event. Combinations of keys aren't checked.\n"
  }
}
