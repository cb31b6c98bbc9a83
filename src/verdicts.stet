// Decides what can be said of each link, given the targets that survived.
import ./targets { Span }

pub type Verdict =
  | restored(Span)
  | uncertain(List<Span>)  // Several targets survived.
  | contested(Span)        // One survived, but it clashes with a survivor of another link.
  | lost                   // None survived.

pub fn Verdict.has_target(self, start: Size) -> Bool {
  match self {
    :restored(target) | :contested(target) => target.start == start
    :uncertain(targets) => targets.any(target => target.start == start)
    :lost => false
  }
}

// The targets that a verdict names.
pub spec fn named_targets(verdict: Verdict) -> [Span] {
  match verdict {
    :restored(target) | :contested(target) => [target]
    :uncertain(targets) => targets
    :lost => []
  }
}

// Takes each link's surviving targets, with the links in recording order.
pub fn judge(survivors: [List<Span>]) -> List<Verdict> {
  // No survivor is left out or made up, and a link with several is always uncertain.
  claim result.size == survivors.size
  claim every i in 0..result.size { named_targets(result[i]) == survivors[i] }
  claim every i in 0..result.size { (result[i] is :uncertain(_)) == (survivors[i].size > 1) }

  // Restored records lie one after another, in recording order.
  claim every i in 0..result.size, j in 0..i {
    if result[j] is :restored(earlier) and result[i] is :restored(later) {
      earlier.end <= later.start
    }
  }

  ceilings = earliest_later_starts(survivors)
  var verdicts = List<Verdict>(), floor = 0
  verdicts.reserve(survivors.size)
  for position, targets in survivors {
    invariant every verdict in verdicts {
      if verdict is :restored(record) { record.end <= floor }
    }

    verdicts.push(verdict_between(targets, floor, ceilings[position]))
    for target in targets { floor = max(floor, target.end) }
  }

  verdicts
}

// No survivor of an earlier link ends after `floor`, and none of a later one starts before
// `ceiling`.
fn verdict_between(targets: [Span], floor: Int, ceiling: Int) -> Verdict {
  match targets {
    [] => :lost
    [only] if floor <= only.start and only.end <= ceiling => :restored(only)
    [only] => :contested(only)
    else => :uncertain(targets)
  }
}

// For each link, the earliest start of any survivor of the links after it.
fn earliest_later_starts(survivors: [List<Span>]) -> List<Int> {
  var starts = List.filled(survivors.size, 0), earliest = Int.max_value()
  for position, targets in reverse survivors {
    starts[position] = earliest
    for target in targets { earliest = min(earliest, target.start) }
  }

  starts
}
