// Shows that a chord depends on no input that comes after the time when it's decided.
part of chords

// A Match and a Decision, less the buttons, which follow from `used`.
pub spec data Best { binding: Binding, used: Int }
pub spec data Sighting { best: Best?, at: Int }

pub spec fn best_of(found: Match?) -> Best? {
  chord = found else return none
  Best { binding: chord.binding, used: chord.used }
}

pub spec fn sighting(
  possible: [Candidate],
  press: Input,
  later: [Input],
  deadline: Int,
) -> Sighting {
  if possible.is_empty() { return Sighting { best: none, at: press.at } }
  watch(possible, [press.button], none, later, 0, deadline)
}

spec fn narrowed(possible: [Candidate], button: Button) -> [Candidate] {
  possible.filter(chord => chord.buttons.has(button))
}

spec fn improved(best: Best?, possible: [Candidate], size: Int, used: Int) -> Best? {
  complete = possible.find_where(chord => chord.buttons.size == size) else return best
  Best { binding: possible[complete].binding, used }
}

// The decision, if the inputs before `index` haven't settled it.
spec fn watch(
  possible: [Candidate],
  gathered: [Button],
  best: Best?,
  later: [Input],
  index: Int,
  deadline: Int,
) -> Sighting {
  claim result.at == deadline
    or any i in max(index, 0)..later.size { result.at == later[i].at < deadline }
  claim result.best == best
    or (result.best is some(chord)
      and index < chord.used <= later.size
      and (is_in_order(later) == false or later[chord.used - 1].at <= result.at))
  decreases later.size - index

  if not (0 <= index < later.size and later[index].at < deadline) {
    return Sighting { best, at: deadline }
  }

  input = later[index]
  if gathered.has(input.button) { return Sighting { best, at: input.at } }
  if input.direction is :up {
    return watch(possible, gathered, best, later, index + 1, deadline)
  }

  left = narrowed(possible, input.button)
  longer = improved(best, left, gathered.size + 1, index + 1)
  if not left.any(chord => chord.buttons.size > gathered.size + 1) {
    return Sighting { best: longer, at: input.at }
  }

  watch(left, gathered + [input.button], longer, later, index + 1, deadline)
}

proof fn watch_ignores_future(
  possible: [Candidate],
  gathered: [Button],
  best: Best?,
  later: [Input],
  other: [Input],
  index: Int,
  deadline: Int,
) {
  require index >= 0, is_in_order(later)
  require agree_until(later, other, watch(possible, gathered, best, later, index, deadline).at)
  claim watch(possible, gathered, best, other, index, deadline)
    == watch(possible, gathered, best, later, index, deadline)
  decreases later.size - index

  if later.get(index) is some(input) and input.at < deadline and not gathered.has(input.button) {
    left = narrowed(possible, input.button)
    if input.direction is :up {
      watch_ignores_future(possible, gathered, best, later, other, index + 1, deadline)
    } else if left.any(chord => chord.buttons.size > gathered.size + 1) {
      longer = improved(best, left, gathered.size + 1, index + 1)
      watch_ignores_future(
        left,
        gathered + [input.button],
        longer,
        later,
        other,
        index + 1,
        deadline,
      )
    }
  }
}

pub proof fn sighting_ignores_future(
  possible: [Candidate],
  press: Input,
  later: [Input],
  other: [Input],
  deadline: Int,
) {
  require is_in_order(later),
    agree_until(later, other, sighting(possible, press, later, deadline).at)
  claim sighting(possible, press, other, deadline) == sighting(possible, press, later, deadline)
  claim if sighting(possible, press, later, deadline).best is some(chord) {
    0 <= chord.used <= min(later.size, other.size) and later[..chord.used] == other[..chord.used]
  }

  if not possible.is_empty() {
    watch_ignores_future(possible, [press.button], none, later, other, 0, deadline)
  }
}
