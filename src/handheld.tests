// A slow model of a handheld, written from the rules of the language and sharing no code with the
// replay. It ticks once a millisecond, keeps a real buffer, and can't see the future.
import ./samples { Act, Event, MacroLine, Rule, Sample }

pub data Sent { at: Int, is_down: Bool, key: Text, delay: Int }

data Press { buttons: List<Text>, keys: List<Text> = [], layer: Int? = none }
data Run { lines: List<MacroLine>, wakes_at: Int, delay: Int, keys: List<Text> = [] }

data Handheld {
  sample: Sample,
  now: Int = 0,
  buffer: List<Event> = [],
  down: List<Text> = [],
  presses: List<Press> = [],
  runs: List<Run> = [],
  game: Set<Text> = Set(),
  sent: List<Sent> = [],
}

pub fn play(sample: Sample) -> List<Sent> {
  var handheld = Handheld { sample }
  while handheld.is_busy() {
    for run in 0..handheld.runs.size { handheld.continue_run(run) }
    handheld.buffer.append(sample.events.filter(event => event.at == handheld.now))
    while handheld.handle_oldest() {}
    handheld.now += 1
  }

  handheld.sent
}

fn Handheld.is_busy(self) -> Bool {
  @now <= (@sample.events.last()?.at else 0)
    or not @buffer.is_empty()
    or @runs.any(run => run.wakes_at >= @now)
}

fn Handheld.tell_game(edit self, key: Text, delay: Int) {
  is_down = @presses.any(press => press.keys.has(key)) or @runs.any(run => run.keys.has(key))
  is_news = if is_down { @game.add(key) } else { @game.swap_remove(key) }
  if is_news { @sent.push(Sent { at: @now, is_down, key, delay }) }
}

fn Handheld.continue_run(edit self, run: Int) {
  delay = @runs[run].delay
  while @runs[run].wakes_at <= @now {
    if @runs[run].lines.is_empty() {
      key = @runs[run].keys.pop() else return
      @tell_game(key, delay)
      continue
    }

    match @runs[run].lines.remove(0) {
      :wait(time) => @runs[run].wakes_at = @now + time
      :press(keys) => for key in keys {
        @runs[run].keys.push(key)
        @tell_game(key, delay)
      }
      :release(keys) => for key in reverse keys {
        @runs[run].keys.retain(held => held != key)
        @tell_game(key, delay)
      }
      :tap(keys, time) => {
        spelled_out: List<MacroLine> = [:press(keys), :wait(time else 0), :release(keys)]
        @runs[run].lines = spelled_out + @runs[run].lines
      }
    }
  }
}

// Returns false if the buffer is empty, or its oldest event is still undecided.
fn Handheld.handle_oldest(edit self) -> Bool {
  oldest = @buffer.first() else return false
  if not oldest.is_down {
    @release(@buffer.remove(0))
    return true
  }

  rules = @rules_in_force(oldest.button)
  run = @chord_run(rules) else return false
  var count = run.size
  while count > 1 and rule_for(rules, run[..count]) is none { count -= 1 }
  members = run[..count]

  var act: Act = :nothing
  if rule_for(rules, members) is some(rule) {
    is_hold = @is_hold(rule, oldest.at, count) else return false
    act = if is_hold and rule.hold is some(hold) { hold } else { rule.act }
  }

  for member in members {
    _ = @buffer.remove(
      @buffer.find_where(event => event.button == member) else panic("it's buffered")
    )
  }

  @begin(members, act, @now - oldest.at)
  true
}

// The rules that a press of this button could follow, from the top layer down.
fn Handheld.rules_in_force(self, button: Text) -> List<Rule> {
  var rules = List<Rule>(), unavailable = copy @down
  for layer in @presses.filter_map(press => press.layer).reversed() + [0] {
    own = @sample.rules.filter(rule => rule.layer == layer)
    rules.append(
      own.filter(rule => rule.buttons.has(button) and not rule.buttons.any(b => unavailable.has(b)))
    )
    for rule in own {
      if rule.buttons is [alone] { unavailable.push(alone) }
    }
  }

  rules
}

fn rule_for(rules: [Rule], buttons: [Text]) -> Rule? {
  rules.first_where(rule => rule.binds(buttons))
}

// The buttons that went down together, or none if more could still join them.
fn Handheld.chord_run(self, rules: [Rule]) -> List<Text>? {
  closes_at = @buffer[0].at + @sample.chord_time
  var run: List<Text> = [@buffer[0].button]
  for event in @buffer[1..].filter(event => event.at < closes_at) {
    if event.is_down {
      if not can_grow(rules.filter(rule => rule.buttons.has(event.button)), run) { return run }
      run.push(event.button)
    } else if run.has(event.button) {
      return run
    }
  }

  if @now < closes_at and can_grow(rules, run) { none } else { run }
}

fn can_grow(rules: [Rule], run: [Text]) -> Bool {
  rules.any(rule => rule.buttons.size > run.size and run.all(button => rule.buttons.has(button)))
}

// The rule's own buttons are the first `count` presses in the buffer.
fn Handheld.is_hold(self, rule: Rule, pressed_at: Int, count: Int) -> Bool? {
  if rule.hold is none { return false }
  holds_at = pressed_at + @sample.hold_time_of(rule)
  var pressed = List<Text>()
  for event in @buffer.filter(event => event.at < holds_at) {
    if event.is_down {
      pressed.push(event.button)
      if rule.early is :press and pressed.size > count { return true }
    } else if pressed.has(event.button) {
      if rule.buttons.has(event.button) { return false }
      if rule.early is :tap { return true }
    }
  }

  if @now >= holds_at { true } else { none }
}

fn Handheld.begin(edit self, buttons: [Text], act: Act, delay: Int) {
  @down.extend(buttons)
  newest = @presses.size
  @presses.push(Press { buttons })
  match act {
    :nothing => {}
    :layer(layer) => @presses[newest].layer = layer
    :keys(keys) => for key in keys {
      @presses[newest].keys.push(key)
      @tell_game(key, delay)
    }
    :macro(number) => {
      @runs.push(Run { lines: @sample.macros[number], wakes_at: @now, delay })
      @continue_run(@runs.size - 1)
    }
  }
}

fn Handheld.release(edit self, event: Event) {
  @down.retain(button => button != event.button)
  position = @presses.find_where(press => press.buttons.has(event.button)) else return
  for key in reverse @presses.remove(position).keys { @tell_game(key, @now - event.at) }
}
