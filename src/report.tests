// The printed table and summary, against the model's. Each subject's tests have its own wording.
import ./handheld { Log, Row }
import ./harness { play_sample }
import ./samples { Sample }

// The spec doesn't say which of a key's other holders a row names.
fn Row.wordings(self) -> List<Text> {
  text = "{@at} {@event} {@delay} {@reason}"
  if @other_holders.is_empty() { return [text] }
  @other_holders.map(holder => "{text}; {holder} holds it too")
}

fn expected_summary(sample: Sample, log: Log) -> Text {
  var text = if log.sent.size == 1 { "1 key event" } else { "{log.sent.size} key events" }
  if log.sent.max_by(sent => sent.delay) is some(slowest) {
    text.add(", delayed by at most {slowest.delay} ms")
  }

  text.add(".\n")
  buttons = Map
    .of(sample.events, event => (copy event.button, event.is_down))
    .filter_map((button, is_down) => if is_down { some(copy button) } else { none })
  if not buttons.is_empty() {
    text.add("Buttons still down: {buttons.sorted().join(" ")}\n")
  }

  if log.keys_down.is_empty() { return text + "No key remains pressed.\n" }
  text + "Keys still pressed: {log.keys_down.keys().sorted().join(" ")}\n"
}

fn expect_as_modeled(sample: Sample, show_all: Bool) {
  log = handheld.play(sample)
  expected = log.rows.filter(row => show_all or not row.event.starts_with("("))
  (table, ending) = play_sample(sample).printed(show_all)
  expect table.size == expected.size
  for index, row in expected { expect row.wordings().has(table[index]) }
  expect ending == expected_summary(sample, log)
}

test "every row, reason and summary is what a handheld with a real buffer would log" (seed: u64) {
  for variation in 0..8 {
    // Half of the recordings stop partway, with buttons still down.
    var sample = samples.generate(seed *% 8 +% u64(variation))
    if variation >= 4 { sample.events.truncate(sample.events.size * variation / 8) }
    expect_as_modeled(sample, show_all: variation % 4 != 0)
  }
}

test "with key times, they're what it would log with a queue before the game" (seed: u64) {
  for variation in 0..4 {
    var sample = samples.generate_paced(seed *% 4 +% u64(variation))
    if variation >= 2 { sample.events.truncate(sample.events.size * variation / 4) }
    expect_as_modeled(sample, show_all: variation % 2 != 0)
  }
}
