import ./handheld { Sent }
import ./harness { play_sample, received }
import ./lines { Millis, Mistake }
import ./samples { Sample }
import ./timeline { Change }

const plain = """
  layer base
    a = ctrl+c
    b = ctrl+v
    c = none
  """

test "keys go down in order, and come up in reverse" {
  expect received(plain, "0 down a, 9 up a") == "0 down ctrl, 0 down c, 9 up c, 9 up ctrl"
}

test "a key that two buttons share stays down until both are up" {
  expect received(plain, "0 down a, 1 down b, 2 up a, 3 up b")
    == "0 down ctrl, 0 down c, 1 down v, 2 up c, 3 up v, 3 up ctrl"
}

test "an unbound button sends nothing" {
  expect received(plain, "0 down c, 1 down l, 2 up c, 3 up l") == ""
}

const layered = """
  layer base
    a = enter
    b = esc
    c = layer nav
    l = layer nav
    r = layer numbers
  layer nav
    a = home
    b = none
  layer numbers
    a = 1
  """

test "a release undoes its own press, whether a layer has opened or closed since" {
  expect received(layered, "0 down a, 1 down l, 2 up a") == "0 down enter, 2 up enter"
  expect received(layered, "0 down l, 1 down a, 2 up l, 3 up a") == "1 down home, 3 up home"
}

test "the layer that was opened last is on top" {
  expect received(layered, "0 down l, 1 down r, 2 down a") == "2 down 1"
  expect received(layered, "0 down r, 1 down l, 2 down a") == "2 down home"
}

test "a layer can close while another is open above it" {
  expect received(layered, "0 down l, 1 down r, 2 up l, 3 down a, 4 down b")
    == "3 down 1, 4 down esc"
}

test "a button falls through the layers that don't mention it, as far as a 'none'" {
  expect received(layered, "0 down r, 1 down b") == "1 down esc"
  expect received(layered, "0 down l, 1 down r, 2 down b") == ""
}

test "a layer that two buttons hold stays open until both are up" {
  expect received(layered, "0 down l, 1 down c, 2 up l, 3 down a, 4 up a, 5 up c, 6 down a")
    == "3 down home, 4 up home, 6 down enter"
}

fn dual(options: Str) -> Text {
  """
    layer base
      a = x
      b = shift
      l = tap esc hold layer nav {options}
      r = tap space hold ctrl
    layer nav
      a = home
    """
}

test "a release before the hold time is a tap, and one at that time is a hold" {
  expect received(dual(""), "0 down r, 199 up r") == "199 down space, 199 up space"
  expect received(dual(""), "0 down r, 200 up r") == "200 down ctrl, 200 up ctrl"
}

test "time goes on after the last input" {
  expect received(dual(""), "5 down r") == "205 down ctrl"
}

test "buffered presses get the meaning that the decision gives them" {
  expect received(dual(""), "0 down l, 10 down a, 20 up a, 30 up l")
    == "30 down esc, 30 up esc, 30 down x, 30 up x"
  expect received(dual(""), "0 down l, 10 down a, 20 up a, 300 up l")
    == "200 down home, 200 up home"
}

test "a release waits its turn, so a modifier still covers the tap" {
  expect received(dual(""), "0 down b, 10 down r, 20 up b, 30 up r")
    == "0 down shift, 30 down space, 30 up space, 30 up shift"
}

test "a plain press that's over in the buffer stays down until its release's turn" {
  expect received(dual(""), "0 down l, 10 down b, 50 down r, 60 up b")
    == "200 down shift, 250 down ctrl, 250 up shift"
}

test "a key that another source holds stays down through a tap" {
  expect received(
    "layer base\na = tap ctrl+c hold alt\nb = ctrl",
    "0 down b, 10 down a, 20 up b, 30 up a",
  ) == "0 down ctrl, 30 down c, 30 up c, 30 up ctrl"
}

test "a tapped button can't join a chord that began before it really came up" {
  expect received(
    "layer base\na = tap x hold alt\nb = y\na+b = z",
    "0 down a, 60 down b, 70 up a, 80 down a, 90 up a",
  ) == "70 down x, 70 up x, 70 down y, 90 down x, 90 up x"
}

test "a buffered press counts its hold time from when it went down" {
  expect received(dual(""), "0 down l, 50 down r") == "250 down ctrl"
}

test "'or press' holds as soon as another button goes down" {
  expect received(dual("or press"), "0 down l, 10 down a, 20 up l, 30 up a")
    == "10 down home, 30 up home"
}

test "'or tap' holds for a whole tap inside it, but not for a roll" {
  expect received(dual("or tap"), "0 down l, 10 down a, 20 up a") == "20 down home, 20 up home"
  expect received(dual("or tap"), "0 down l, 10 down a, 20 up l, 30 up a")
    == "20 down esc, 20 up esc, 20 down x, 30 up x"
  expect received(dual("or tap"), "0 down a, 10 down l, 20 up a, 30 up l")
    == "0 down x, 30 down esc, 30 up esc, 30 up x"
}

const chorded = """
  chord-time 40
  layer base
    a = 1
    b = 2
    c = 3
    l = layer nav
    r = 4
    a+b = tab
    a+b+c = esc
    c+r = tap enter hold shift or press
  layer nav
    b = home
    c+r = end
  """

test "a chord's buttons go down in any order, within the chord time" {
  expect received(chorded, each("0 down a, 39 down b", "0 down b, 39 down a")) == "40 down tab"
  expect received(chorded, "0 down a, 40 down b") == "40 down 1, 40 down 2"
}

test "a chord can be pressed, or else its profile is refused at the first chord" (
  any_time: Millis,
  is_in_base: Bool,
) {
  time = each(0, 1, any_time)
  buttons = ["a", "b", "c", "r"].first_items(each(2..=4)).map(name => "{name}")
  meaning = each("x", "tap y hold x")
  layer = if is_in_base { "" } else { "layer nav" }
  profile =
    "chord-time {time}\nlayer base\nl = layer nav\n{layer}\n{buttons.join("+")} = {meaning}\n"
      + "b+r = z\n{if is_in_base { "layer nav" } else { "" }}"
  inputs = "0 down l, " + buttons.map(button => "0 down {button}").join(", ")
  events = received(profile, inputs) catch mistake {
    expect time == 0
    expect mistake
      == Mistake { line: 6, message: "a chord can't be pressed when 'chord-time' is 0" }
    return
  }

  expect events.ends_with(" down x")
}

test "a chord fires at once if no longer one is possible" {
  expect received(chorded, "0 down c, 5 down a, 9 down b") == "9 down esc"
}

test "the first release ends a chord, and its other buttons stay silent" {
  expect received(chorded, "0 down a, 5 down b, 60 up b, 70 down b, 80 up a, 90 up b")
    == "40 down tab, 60 up tab, 70 down 2, 90 up 2"
}

test "a release or an outside press ends the wait" {
  expect received(chorded, "0 down a, 5 up a") == "5 down 1, 5 up 1"
  expect received(chorded, "0 down a, 5 down b, 9 down r") == "9 down tab, 49 down 4"
}

test "presses that made no chord can begin another" {
  expect received(chorded, "0 down a, 5 down c, 9 down r, 20 up c")
    == "9 down 1, 20 down enter, 20 up enter"
}

test "an outside release doesn't break a chord" {
  expect received(chorded, "0 down r, 100 down a, 105 up r, 110 down b")
    == "40 down 4, 140 down tab, 140 up 4"
}

test "a button that was down when a chord began can't join it by being pressed again" {
  expect received(chorded, "0 down b, 100 down a, 105 up b, 110 down b, 200 up a, 210 up b")
    == "40 down 2, 100 down 1, 105 up 2, 110 down 2, 200 up 1, 210 up 2"
}

test "a chord can be held, and its own buttons don't interrupt it" {
  expect received(chorded, "0 down c, 5 down r") == "200 down shift"
}

test "a higher layer replaces a chord, or hides it by binding one of its buttons" {
  expect received(chorded, "0 down l, 1 down c, 2 down r") == "2 down end"
  expect received(chorded, "0 down l, 1 down a, 2 down b") == "1 down 1, 2 down home"
}

const scripted = """
  layer base
    a = macro shout
    b = macro sprint
    l = shift
    r = tap esc hold ctrl
  macro shout
    press shift
    tap h for 10
    wait 10
    tap i
    release shift
  macro sprint
    press shift+w
    wait 100
  """

test "a macro runs to its end, whenever its button comes up" {
  expect received(scripted, each("0 down a", "0 down a, 1 up a", "0 down a, 99 up a"))
    == "0 down shift, 0 down h, 10 up h, 20 down i, 20 up i, 20 up shift"
}

test "a macro lets go of what it still holds when it ends" {
  expect received(scripted, "0 down b") == "0 down shift, 0 down w, 100 up w, 100 up shift"
}

test "a macro's line presses its keys in order, and releases them in reverse" {
  lines = each("press ctrl+alt+c\nwait 5\nrelease ctrl+alt+c", "tap ctrl+alt+c for 5")
  expect received("layer base\na = macro m\nmacro m\n{lines}\nwait 5", "0 down a")
    == "0 down ctrl, 0 down alt, 0 down c, 5 up c, 5 up alt, 5 up ctrl"
}

test "a macro can't release a key that a button or another macro holds" {
  expect received(scripted, "0 down l, 5 down a, 90 up l")
    == "0 down shift, 5 down h, 15 up h, 25 down i, 25 up i, 90 up shift"
  expect received(scripted, "0 down b, 5 down a")
    == "0 down shift, 0 down w, 5 down h, 15 up h, 25 down i, 25 up i, 100 up w, 100 up shift"
}

test "a macro overlaps itself" {
  expect received(scripted, "0 down b, 1 up b, 30 down b")
    == "0 down shift, 0 down w, 130 up w, 130 up shift"
}

test "a macro keeps running while a press is undecided, and goes first in a tie" {
  expect received(scripted, "0 down a, 5 down r, 20 up r")
    == "0 down shift, 0 down h, 10 up h, 20 down i, 20 up i, 20 up shift, 20 down esc, 20 up esc"
}

test "a key stays down, and then up, for its key time and no longer" {
  paced = "key-time 17\nlayer base\na = x"
  expect received(paced, "0 down a, 17 up a, 34 down a") == "0 down x, 17 up x, 34 down x"
  expect received(paced, "0 down a, 16 up a, 33 down a") == "0 down x, 17 up x, 34 down x"
}

test "a new press of a key that's only being kept down is a separate stroke" {
  expect received("key-time 17\nlayer base\na = x\nb = x", "0 down a, 1 up a, 2 down b, 3 up b")
    == "0 down x, 17 up x, 34 down x, 51 up x"
}

test "whatever is pressed, the game's events make sense, come in time and leave nothing down" (
  seed: u64,
) {
  sample = samples.generate(seed)
  longest_hold = sample.rules
      .filter(rule => rule.hold is not none)
      .map(rule => sample.hold_time_of(rule))
      .max()
    else 0
  var down = Set<Text>(), now = 0
  for entry in play_sample(sample).replay.entries {
    expect entry.step.at >= now
    expect 0 <= entry.step.delay <= max(sample.chord_time, longest_hold)
    now = entry.step.at
    if entry.is_sent() and entry.step.change is :key(direction, key) {
      has_moved = if direction is :down { down.add(key) } else { down.swap_remove(key) }
      expect has_moved
    }
  }

  expect down.is_empty()
}

test "every press is in exactly one gesture, in the order that they happened" (seed: u64) {
  sample = samples.generate(seed)
  expect play_sample(sample).replay.gestures.flat_map(gesture => copy gesture.buttons)
    == sample.events.filter(event => event.is_down).map(event => copy event.button)
}

test "a tap's keys go down and come straight up, but for those that another source holds" (
  seed: u64,
) {
  for sample in [samples.generate(seed), samples.generate_paced(seed)] {
    played = play_sample(sample).replay
    sent = played.entries.filter(entry => entry.is_sent())
    for source, gesture in played.gestures {
      :keys(keys) = gesture.action else continue
      if gesture.tap_or_hold?.verdict != :tapped { continue }

      start = played.entries.find_where(entry => entry.step.source == source)
        else panic("every press has a step")
      before = played.entries[..start].filter(entry => entry.is_sent())
      free = keys.filter(key => {
        before.count(entry => entry.step.change == :key(:down, key))
          == before.count(entry => entry.step.change == :key(:up, key))
      })

      stroke = sent[before.size..].first_items(2 * free.size)
      expect stroke.map(entry => copy entry.step.change)
        == free.map(key => Change.key(:down, key))
          + free.reversed().map(key => Change.key(:up, key))
      expect stroke == sent.filter(entry => entry.step.source == source)
      if keys.all(key => sample.key_time_of(key) == 0) {
        expect stroke.all(entry => entry.at() == stroke[0].at())
      }
    }
  }
}

test "the past doesn't depend on what's pressed later" (seed: u64) {
  whole = samples.generate(seed)
  entries = play_sample(whole).replay.entries
  for kept, first_dropped in whole.events {
    shorter = play_sample(Sample { ..whole, events: whole.events[..kept] }).replay
    expect shorter.entries.filter(entry => entry.step.at < first_dropped.at)
      == entries.filter(entry => entry.step.at < first_dropped.at)
  }
}

test "key times only delay key events, and leave no press or gap too short" (seed: u64) {
  sample = samples.generate_paced(seed)
  paced = play_sample(sample).replay.entries
  expect paced.map(entry => Entry { ..entry, holdback: none })
    == play_sample(samples.generate(seed)).replay.entries

  var moved_at = Map<Text, Int>(), now = 0
  for entry in paced {
    if entry.is_sent() and entry.step.change is :key(_, key) {
      expect entry.at() >= max(now, entry.step.at)
      now = entry.at()
      if moved_at.put(key, now) is some(before) { expect now - before >= sample.key_time_of(key) }
    }
  }
}

test "'while held' only takes away a run's own moves after its stop, and adds the stop" (
  seed: u64,
) {
  sample = samples.generate(seed)
  played = play_sample(sample).replay
  steps = played.entries.map(entry => copy entry.step)
  stops = steps.filter(step => step.change is :stop(_))
  expect stops.all(stop => played.gestures[stop.source].action is :macro(_, :while_held))

  uncut_profile = sample.profile_text().replace(" while held", "")
  uncut = harness.play(uncut_profile, sample.presses_text()).replay
  expect steps.filter(step => not stops.any(stop => stop.input == step.input))
    == uncut.entries
      .map(entry => copy entry.step)
      .filter(step => not stops.any(stop => stop.source == step.source and stop.at < step.at))
}

test "the game receives what a handheld with a real buffer would send" (seed: u64) {
  for variation in 0..20 {
    sample = samples.generate(seed *% 20 +% u64(variation))
    var sent = List<Sent>()
    for entry in play_sample(sample).replay.entries {
      if entry.is_sent() and entry.step.change is :key(direction, key) {
        sent.push(Sent {
          at: entry.step.at,
          is_down: direction is :down,
          key,
          delay: entry.step.delay,
        })
      }
    }

    expect sent == handheld.play(sample).sent
  }
}
