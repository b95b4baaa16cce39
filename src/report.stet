// Words a replay as a table, with a reason for each event.
import unicode
import ./gestures { Gesture }
import ./polling { Check }
import ./recording { Recording }
import ./replay { Entry, Replay }
import ./timeline { Step }

// With `show_all`, it also lists the steps that the game doesn't hear of, in parentheses.
pub fn render(played: Replay, recording: Recording, show_all: Bool) -> Text {
  // A key event that's held back is passed by rows in parentheses. Ties have to keep their order.
  var positions = List.filled_by(played.entries.size, position => position)
  positions.sort_by_int(position => played.entries[position].at())

  var rows: List<List<Text>> = [["time", "event", "delay", "reason"]]
  for position in positions {
    entry = played.entries[position]
    if show_all or entry.is_sent() {
      rows.push(["{entry.at()}", event(entry), "{entry.delay()}", reason(played, entry)])
    }
  }

  unicode.format_table(rows, [:right, :left, :right]) + "\n" + summary(played, recording)
}

fn event(entry: Entry) -> Text {
  match entry.step.change {
    :key(direction, key) if entry.is_sent() => "{direction.name} {key}"
    :key(_, key) => "({key} stays down)"
    :layers(stack) => "(layers: {stack.join(" ")})"
    :stop(name) => "(macro {name} stops)"
    :nothing => "(nothing)"
  }
}

fn reason(played: Replay, entry: Entry) -> Text {
  var text = cause(entry.step, played.gestures[entry.step.source])
  if entry.step.behind is some(earlier) {
    text.add("; buffered until {button_names(played.gestures[earlier])} was decided")
  }

  if entry.outcome is some(:absorbed(holder)) {
    text.add("; {source_name(played.gestures[holder])} holds it too")
  }

  if entry.holdback is some(holdback) and entry.step.change is :key(direction, key) {
    text.add("; held back {entry.held_back_by()} ms ")
    text.add(match holdback.waits_for {
      :key_time => "to keep {key} {if direction is :up { "down" } else { "up" }}"
      :behind(earlier) => "behind {event(played.entries[earlier])}"
    })
  }

  text
}

fn cause(step: Step, gesture: Gesture) -> Text {
  match step.cause {
    :pressed if gesture.action is :macro(name, _) =>
      "{beginning(gesture)}, starting macro {name}{chord_wait(gesture)}"
    :pressed => beginning(gesture) + chord_wait(gesture)
    :macro_continued(offset) => "{offset} ms into {source_name(gesture)}"
    :macro_ended(_) => "end of {source_name(gesture)}"
    :released(button) if gesture.buttons.size > 1 =>
      "{button} released, ending the {noun(gesture)} of {button_names(gesture)}{place(gesture)}"
    :released(button) => "{button} released, ending its {noun(gesture)}{place(gesture)}"
  }
}

fn beginning(gesture: Gesture) -> Text {
  names = button_names(gesture)
  decision = gesture.tap_or_hold else return "{names} pressed{place(gesture)}"
  length = decision.at - gesture.pressed_at
  match decision.verdict {
    :tapped => "{names} tapped for {length} ms{place(gesture)}"
    :held_long => "{names} held for {length} ms{place(gesture)}"
    :held_over_press(other) => "{names} held{place(gesture)}, as {other} was pressed meanwhile"
    :held_over_tap(other) => "{names} held{place(gesture)}, as {other} was tapped meanwhile"
  }
}

// The wait for a chord is only mentioned if it outlasted the wait for a tap or a hold.
fn chord_wait(gesture: Gesture) -> Text {
  if gesture.chord_decided_at <= (gesture.tap_or_hold?.at else gesture.pressed_at) { return "" }
  "; waited {gesture.chord_decided_at - gesture.pressed_at} ms for a chord"
}

fn noun(gesture: Gesture) -> Str {
  if gesture.tap_or_hold is none { return "press" }
  if gesture.is_tap() { "tap" } else { "hold" }
}

fn place(gesture: Gesture) -> Text {
  if gesture.layer is some(layer) { " in {layer}" } else { ", but no open layer binds it" }
}

fn button_names(gesture: Gesture) -> Text { gesture.buttons.join("+") }

// The time of the press tells overlapping runs of one macro apart.
fn source_name(gesture: Gesture) -> Text {
  :macro(name, _) = gesture.action else return button_names(gesture)
  "macro {name} ({button_names(gesture)} at {gesture.pressed_at})"
}

fn summary(played: Replay, recording: Recording) -> Text {
  count = played.entries.count(entry => entry.is_sent())
  var text = count.with_noun("key event", "key events")
  delays =
    played.entries.filter_map(entry => if entry.is_sent() { some(entry.delay()) } else { none })
  if delays.max() is some(longest) { text.add(", delayed by at most {longest} ms") }
  text.add(".\n")
  if not recording.still_down.is_empty() {
    text.add("Buttons still down: {recording.still_down.keys().sorted().join(" ")}\n")
  }

  if played.keys_down.is_empty() {
    text.add("No key remains pressed.\n")
  } else {
    text.add("Keys still pressed: {played.keys_down.sorted().join(" ")}\n")
  }

  text
}

pub fn render_check(check: Check) -> Text {
  game = "A game that polls every {check.interval} ms"
  if check.misses.is_empty() {
    return "{game} misses no key event. Combinations of keys aren't checked.\n"
  }

  var text = "{game} could miss:\n"
  for span in check.misses {
    text.add("  {span.key} {span.direction.name} for {span.length()} ms at {span.at}\n")
  }

  text
}
