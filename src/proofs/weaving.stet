// Shows that sorting the steps by time, turn and input leaves each input's own steps in their
// order. A list has only one stable sort, so it's enough to show that of an insertion sort.
part of timeline

spec fn is_sooner(first: Step, second: Step) -> Bool {
  if first.at != second.at { return first.at < second.at }
  if first.turn != second.turn { first.turn < second.turn } else { first.input < second.input }
}

// Each input's own steps are in order of time and share one turn, so the sort needn't move them.
spec fn can_be_woven(steps: [Step]) -> Bool {
  every j, later in steps {
    every i in 0..j {
      if steps[i].input == later.input { steps[i].at <= later.at and steps[i].turn == later.turn }
    }
  }
}

// `woven` is `steps` in order, and each input's own steps have kept theirs.
spec fn is_woven(woven: [Step], steps: [Step]) -> Bool {
  woven.sorted(is_sooner)
    and (every step in woven { steps.has(step) })
    and (every key: Key { open_holds(woven, key) == open_holds(steps, key) })
    and every position: Int {
      rules.steps_of(woven, position) == rules.steps_of(steps, position)
    }
}

proof fn sorting_weaves(sorted: [Step], steps: [Step]) {
  require can_be_woven(steps), is_permutation(sorted, steps)
  require sorted.sorted(is_sooner), keeps_ties(sorted, steps, is_sooner)
  claim is_woven(sorted, steps)

  prove every position: Int {
    rules.steps_of(sorted, position) == rules.steps_of(steps, position)
  } by {
    sort_keeps_each_input(sorted, steps, position)
  }
}

proof fn sort_keeps_each_input(sorted: [Step], steps: [Step], position: Int) {
  require can_be_woven(steps)
  require sorted.sorted(is_sooner), keeps_ties(sorted, steps, is_sooner)
  claim rules.steps_of(sorted, position) == rules.steps_of(steps, position)

  insertion_is_stable_sort(steps)
  insertion_keeps_each_input(steps, position)
  keeps_ties_by_indexes(insertion_sort(steps), steps, origins(steps), is_sooner)
  stable_sorts_agree(sorted, insertion_sort(steps), steps, is_sooner)
}

spec fn insertion_point(steps: [Step], added: Step) -> Int {
  claim 0 <= result <= steps.size
  claim every i in 0..result { not is_sooner(added, steps[i]) }
  claim if result < steps.size { is_sooner(added, steps[result]) }

  steps.find_where(step => is_sooner(added, step)) else steps.size
}

spec fn insertion_sort(steps: [Step]) -> [Step] {
  claim result.size == steps.size

  last = steps.last() else return []
  rest = insertion_sort(steps[..steps.size - 1])
  cut = insertion_point(rest, last)
  rest[..cut] + [last] + rest[cut..]
}

// Where in `steps` each item of `insertion_sort(steps)` came from.
spec fn origins(steps: [Step]) -> [Int] {
  claim result.size == steps.size

  last = steps.last() else return []
  rest = origins(steps[..steps.size - 1])
  cut = insertion_point(insertion_sort(steps[..steps.size - 1]), last)
  rest[..cut] + [steps.size - 1] + rest[cut..]
}

proof fn insertion_is_stable_sort(steps: [Step]) {
  claim insertion_sort(steps).sorted(is_sooner)
  claim is_gathered(insertion_sort(steps), steps, origins(steps))
  claim every j in 0..steps.size {
    every i in 0..j {
      origins(steps)[i] < origins(steps)[j]
        or is_sooner(insertion_sort(steps)[i], insertion_sort(steps)[j])
    }
  }

  if steps.size > 0 { insertion_is_stable_sort(steps[..steps.size - 1]) }
}

proof fn insertion_keeps_each_input(steps: [Step], position: Int) {
  require can_be_woven(steps)
  claim rules.steps_of(insertion_sort(steps), position) == rules.steps_of(steps, position)

  if steps.last() is some(last) {
    rest = steps[..steps.size - 1]
    insertion_keeps_each_input(rest, position)
    insertion_is_stable_sort(rest)

    // The last step only passes those of other inputs.
    passed = insertion_sort(rest)[insertion_point(insertion_sort(rest), last)..]
    filter_none(passed, step => step.input == last.input)
  }
}
