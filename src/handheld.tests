// A slow model of a handheld, written from the rules of the language and sharing no code with the
// replay. It ticks once a millisecond, keeps a real buffer, and can't see the future.
import ./samples { Act, Event, MacroLine, Rule, Sample }

pub data Sent { at: Int, is_down: Bool, key: Text, delay: Int }

// A row of the table that `--all` prints. If other sources hold its key, it may name any of them.
pub data Row { at: Int, event: Text, delay: Int, reason: Text, other_holders: List<Text> = [] }

pub data Log { sent: List<Sent> = [], rows: List<Row> = [], keys_down: Set<Text> = Set() }

// Why something happens. `buffered` is the part of the reason that says what it waited behind.
data Why { delay: Int, cause: Text, buffered: Text }

data Press {
  buttons: List<Text>,
  called: Text,
  keys: List<Text> = [],
  layer: Int? = none,
  stops: Int? = none,  // The run that its release stops.
}

data Run {
  macro: Int,
  name: Text,
  start: Why,
  started_at: Int,
  lines: List<MacroLine>,
  wakes_at: Int,
  keys: List<Text> = [],
}

// What a press turned out to be, and when the buffer first had enough in it to tell.
data Gathered { buttons: List<Text>, known_at: Int }
data Verdict { kind: Text, known_at: Int, because: Text? = none }

data Handheld {
  sample: Sample,
  now: Int = 0,
  buffer: List<Event> = [],
  unblocked_by: Text? = none,  // The first press to leave the buffer in this millisecond.
  down: List<Text> = [],
  presses: List<Press> = [],
  runs: List<Run> = [],
  log: Log = Log {},
}

pub fn play(sample: Sample) -> Log {
  var handheld = Handheld { sample }
  while handheld.is_busy() {
    for run in 0..handheld.runs.size { handheld.continue_run(run) }
    handheld.buffer.append(sample.events.filter(event => event.at == handheld.now))
    while handheld.handle_oldest() {}
    handheld.now += 1
    handheld.unblocked_by = none
  }

  pace(handheld.log, sample)
}

// Passes the key events through a queue, whose head only leaves once its key has rested for long
// enough. Rows in parentheses don't join it.
fn pace(unpaced: Log, sample: Sample) -> Log {
  var log = Log { keys_down: unpaced.keys_down }
  var waiting = copy unpaced.rows, rest_left = Map<Text, Int>(), now = 0, last_event = ""
  while not waiting.is_empty() {
    var is_blocked = false
    for row in waiting.take() {
      if row.event.starts_with("(") {
        if row.at == now { log.rows.push(row) } else { waiting.push(row) }
        continue
      }

      head = unpaced.sent[log.sent.size]
      if row.at > now or (rest_left.get(head.key) else 0) > 0 { is_blocked = true }
      if is_blocked {
        waiting.push(row)
        continue
      }

      late = now - row.at
      note = if late == 0 {
        ""
      } else if rest_left.get(head.key) == 0 and sample.key_time_of(head.key) != 0 {
        "; held back {late} ms to keep {head.key} {if head.is_down { "up" } else { "down" }}"
      } else {
        "; held back {late} ms behind {last_event}"
      }

      log.rows.push(Row { ..row, at: now, delay: row.delay + late, reason: row.reason + note })
      log.sent.push(Sent { ..head, at: now, delay: head.delay + late })
      rest_left[head.key] = sample.key_time_of(head.key)
      last_event = row.event
    }

    now += 1
    for key in rest_left.keys() { rest_left.get_or_insert(key, 0) -= 1 }
  }

  log
}

fn Handheld.is_busy(self) -> Bool {
  @now <= (@sample.events.last()?.at else 0)
    or not @buffer.is_empty()
    or @runs.any(run => run.wakes_at >= @now)
}

fn Handheld.holders(self, key: Text) -> List<Text> {
  @presses.filter(press => press.keys.has(key)).map(press => press.buttons.join("+"))
    + @runs.filter(run => run.keys.has(key)).map(run => copy run.name)
}

fn Handheld.add_row(edit self, event: Text, why: Why, other_holders: List<Text> = []) {
  reason = why.cause + why.buffered
  @log.rows.push(Row { at: @now, event, delay: why.delay, reason, other_holders })
}

// This is called just before a source takes a key, and just after it lets go of one.
fn Handheld.tell_game(edit self, is_down: Bool, key: Text, why: Why) {
  others = @holders(key)
  if not others.is_empty() { return @add_row("({key} stays down)", why, others) }

  if is_down { @log.keys_down.add(key) } else { @log.keys_down.swap_remove(key) }
  @log.sent.push(Sent { at: @now, is_down, key, delay: why.delay })
  @add_row("{if is_down { "down" } else { "up" }} {key}", why)
}

fn Handheld.tell_layers(edit self, why: Why) {
  @add_row("(layers: {@open_layers().map(layer => "l{layer}").join(" ")})", why)
}

fn Handheld.open_layers(self) -> List<Int> { [0] + @presses.filter_map(press => press.layer) }

// Explains something that's being handled now, though it could have been at `ready_at`.
fn Handheld.explain(self, cause: Text, input_at: Int, ready_at: Int) -> Why {
  buffered = if ready_at == @now {
    ""
  } else {
    "; buffered until {@unblocked_by else panic("only a press blocks the buffer")} was decided"
  }

  Why { delay: @now - input_at, cause, buffered }
}

fn Handheld.continue_run(edit self, run: Int) {
  if @runs[run].wakes_at != @now { return }
  name = @runs[run].name
  elapsed = @now - @runs[run].started_at
  start = @runs[run].start
  why = if elapsed == 0 { start } else { Why { ..start, cause: "{elapsed} ms into {name}" } }
  while @runs[run].wakes_at == @now {
    if @runs[run].lines.is_empty() {
      key = @runs[run].keys.pop() else return
      @tell_game(is_down: false, key, Why { ..start, cause: "end of {name}" })
      continue
    }

    match @runs[run].lines.remove(0) {
      :wait(time) => @runs[run].wakes_at = @now + time
      :press(keys) => for key in keys {
        @tell_game(is_down: true, key, why)
        @runs[run].keys.push(key)
      }
      :release(keys) => for key in reverse keys {
        @runs[run].keys.retain(held => held != key)
        @tell_game(is_down: false, key, why)
      }
      :tap(keys, time) => {
        spelled_out: List<MacroLine> = [:press(keys), :wait(time else 0), :release(keys)]
        @runs[run].lines = spelled_out + @runs[run].lines
      }
    }
  }
}

// Returns false if the buffer is empty, or its oldest event is still undecided.
fn Handheld.handle_oldest(edit self) -> Bool {
  oldest = @buffer.first() else return false
  if not oldest.is_down {
    @release(@buffer.remove(0))
    return true
  }

  rules = @rules_in_force(oldest.button)
  gathered = @chord_run(rules) else return false
  var count = gathered.buttons.size
  while count > 1 and rule_for(rules, gathered.buttons[..count]) is none { count -= 1 }
  members = gathered.buttons[..count]

  var act: Act = :nothing, place = ", but no open layer binds it"
  var verdict = Verdict { kind: "press", known_at: oldest.at }
  if rule_for(rules, members) is some(rule) {
    if rule.hold is not none {
      verdict = @tap_or_hold(rule, oldest.at, count) else return false
    }

    act = if verdict.kind == "hold" and rule.hold is some(hold) { hold } else { rule.act }
    place = " in l{rule.layer}"
  }

  for member in members {
    _ = @buffer.remove(
      @buffer.find_where(event => event.button == member) else panic("it's buffered")
    )
  }

  names = members.join("+")
  var cause = "{names} {verdict.describe(oldest.at, place)}"
  if act is :macro(number) | :macro_while_held(number) { cause.add(", starting macro m{number}") }
  if gathered.known_at > verdict.known_at {
    cause.add("; waited {gathered.known_at - oldest.at} ms for a chord")
  }

  why = @explain(cause, oldest.at, ready_at: max(gathered.known_at, verdict.known_at))
  called = if count == 1 { "its {verdict.kind}" } else { "the {verdict.kind} of {names}" }
  @begin(Press { buttons: members, called: called + place }, act, oldest.at, why)
  if verdict.kind == "tap" { @end_tap(why) }
  if @unblocked_by is none { @unblocked_by = names }
  true
}

fn Verdict.describe(self, pressed_at: Int, place: Text) -> Text {
  if @because is some(other) { return "held{place}, as {other} meanwhile" }
  match @kind {
    "tap" => "tapped for {@known_at - pressed_at} ms{place}"
    "hold" => "held for {@known_at - pressed_at} ms{place}"
    else => "pressed{place}"
  }
}

// The rules that a press of this button could follow, from the top layer down.
fn Handheld.rules_in_force(self, button: Text) -> List<Rule> {
  var rules = List<Rule>(), unavailable = copy @down
  for layer in reverse @open_layers() {
    own = @sample.rules.filter(rule => rule.layer == layer)
    rules.append(
      own.filter(rule => rule.buttons.has(button) and not rule.buttons.any(b => unavailable.has(b)))
    )
    for rule in own {
      if rule.buttons is [alone] { unavailable.push(alone) }
    }
  }

  rules
}

fn rule_for(rules: [Rule], buttons: [Text]) -> Rule? {
  rules.first_where(rule => rule.binds(buttons))
}

// The buttons that went down together, or none if more could still join them.
fn Handheld.chord_run(self, rules: [Rule]) -> Gathered? {
  closes_at = @buffer[0].at + @sample.chord_time
  var run: List<Text> = [@buffer[0].button], joined_at = @buffer[0].at
  for event in @buffer[1..].filter(event => event.at < closes_at) {
    if not can_grow(rules, run) { break }
    is_break = if event.is_down {
      not can_grow(rules.filter(rule => rule.buttons.has(event.button)), run)
    } else {
      run.has(event.button)
    }

    if is_break { return Gathered { buttons: run, known_at: event.at } }
    if event.is_down {
      run.push(event.button)
      joined_at = event.at
    }
  }

  if not can_grow(rules, run) { return Gathered { buttons: run, known_at: joined_at } }
  if @now < closes_at { none } else { Gathered { buttons: run, known_at: closes_at } }
}

fn can_grow(rules: [Rule], run: [Text]) -> Bool {
  rules.any(rule => rule.buttons.size > run.size and run.all(button => rule.buttons.has(button)))
}

// The rule's own buttons are the first `count` presses in the buffer.
fn Handheld.tap_or_hold(self, rule: Rule, pressed_at: Int, count: Int) -> Verdict? {
  holds_at = pressed_at + @sample.hold_time_of(rule)
  var pressed = List<Text>()
  for event in @buffer.filter(event => event.at < holds_at) {
    if event.is_down {
      pressed.push(event.button)
      if rule.early is :press and pressed.size > count {
        return Verdict { kind: "hold", known_at: event.at, because: "{event.button} was pressed" }
      }
    } else if pressed.has(event.button) {
      if rule.buttons.has(event.button) { return Verdict { kind: "tap", known_at: event.at } }
      if rule.early is :tap {
        return Verdict { kind: "hold", known_at: event.at, because: "{event.button} was tapped" }
      }
    }
  }

  if @now < holds_at { none } else { Verdict { kind: "hold", known_at: holds_at } }
}

fn Handheld.begin(edit self, press: Press, act: Act, pressed_at: Int, why: Why) {
  @down.extend(press.buttons)
  newest = @presses.size
  @presses.push(press)
  match act {
    :nothing => @add_row("(nothing)", why)
    :layer(layer) => {
      @presses[newest].layer = layer
      @tell_layers(why)
    }
    :keys(keys) => for key in keys {
      @tell_game(is_down: true, key, why)
      @presses[newest].keys.push(key)
    }
    :macro(number) | :macro_while_held(number) => {
      if act is :macro_while_held(_) { @presses[newest].stops = @runs.size }
      @runs.push(Run {
        macro: number,
        name: "macro m{number} ({press.buttons.join("+")} at {pressed_at})",
        start: why,
        started_at: @now,
        lines: @sample.macros[number],
        wakes_at: @now,
      })

      rows_before = @log.rows.size
      @continue_run(@runs.size - 1)
      if @log.rows.size == rows_before { @add_row("(nothing)", why) }
    }
  }
}

// Ends the newest press at once. Its release stays in the buffer, where it has nothing left to end.
fn Handheld.end_tap(edit self, press: Why) {
  tap = @presses.pop() else panic("it has just begun")
  event = @buffer.first_where(event => tap.buttons.has(event.button)) else panic("it was released")
  cause = "{event.button} released, ending {tap.called}"
  why = Why { delay: @now - event.at, cause, buffered: press.buffered }
  for key in reverse tap.keys { @tell_game(is_down: false, key, why) }
}

fn Handheld.release(edit self, event: Event) {
  @down.retain(button => button != event.button)
  position = @presses.find_where(press => press.buttons.has(event.button)) else return
  ended = @presses.remove(position)
  why = @explain("{event.button} released, ending {ended.called}", event.at, ready_at: event.at)
  if ended.layer is not none { @tell_layers(why) }
  for key in reverse ended.keys { @tell_game(is_down: false, key, why) }
  if ended.stops is some(run) { @stop_run(run, why) }
}

fn Handheld.stop_run(edit self, run: Int, why: Why) {
  if @runs[run].keys.is_empty() and @runs[run].lines.all(line => line is :wait(_)) { return }
  @add_row("(macro m{@runs[run].macro} stops)", why)
  @runs[run].lines.clear()
  while @runs[run].keys.pop() is some(key) { @tell_game(is_down: false, key, why) }
}
