// Decides what can be said of each link, given the targets that survived.
import ./model { Problem }
import ./proofs/certainty
import ./targets { Span }

pub type Verdict =
  | restored(Span)
  | uncertain(List<Span>)  // Several targets survived.
  | contested(Span)        // One survived, but it clashes with a survivor of another link.
  | lost                   // None survived.

// `explain` asks about every target, so this is a binary search. Candidates come in file order.
pub fn Verdict.has_target(self, start: Size) -> Bool {
  spec named = named_targets(self)
  claim if (every j in 0..named.size, i in 0..j { named[i].start < named[j].start }) {
    result == (any target in named { target.start == start })
  }

  match self {
    :restored(target) | :contested(target) => target.start == start
    :uncertain(targets) => {
      first = targets.partition_point(target => target.start < start)
      targets.get(first)?.start == start
    }
    :lost => false
  }
}

// Whether any of its targets starts at or after this offset.
pub fn Verdict.has_target_from(self, offset: Size) -> Bool {
  claim result == (any target in named_targets(self) { target.start >= offset })

  match self {
    :restored(target) | :contested(target) => target.start >= offset
    :uncertain(targets) => targets.any(target => target.start >= offset)
    :lost => false
  }
}

// The targets that a verdict names.
pub spec fn named_targets(verdict: Verdict) -> [Span] {
  match verdict {
    :restored(target) | :contested(target) => [target]
    :uncertain(targets) => targets
    :lost => []
  }
}

// Takes each link's surviving targets, with the links in recording order.
pub fn judge(survivors: [List<Span>]) -> List<Verdict> {
  // No survivor is left out or made up, and a link with several is always uncertain.
  claim result.size == survivors.size
  claim every i in 0..result.size { named_targets(result[i]) == survivors[i] }
  claim every i in 0..result.size { (result[i] is :uncertain(_)) == (survivors[i].size > 1) }

  // Restored records lie one after another, in recording order.
  claim every i in 0..result.size, j in 0..i {
    if result[j] is :restored(earlier) and result[i] is :restored(later) {
      earlier.end <= later.start
    }
  }

  // A lone survivor is restored unless it clashes with another link's.
  claim every i in 0..result.size { follows_from(result[i], survivors, i) }

  later_starts = earliest_later_starts(survivors)
  var verdicts = List<Verdict>(), earlier_end = 0
  verdicts.reserve(survivors.size)
  for position, targets in survivors {
    invariant every verdict in verdicts {
      if verdict is :restored(record) { record.end <= earlier_end }
    }

    invariant every offset: Size {
      (earlier_end <= offset) == earlier_end_by(survivors, position, offset)
    }

    verdicts.push(verdict_between(targets, earlier_end, later_starts[position]))
    earlier_end = latest_end(targets, earlier_end)
  }

  verdicts
}

// No survivor of an earlier link ends after `earlier_end`, and none of a later one starts before
// `later_start`.
fn verdict_between(targets: [Span], earlier_end: Int, later_start: Int) -> Verdict {
  match targets {
    [] => :lost
    [only] if earlier_end <= only.start and only.end <= later_start => :restored(only)
    [only] => :contested(only)
    else => :uncertain(targets)
  }
}

// For each link, the earliest start of any survivor of the links after it.
fn earliest_later_starts(survivors: [List<Span>]) -> List<Int> {
  claim result.size == survivors.size
  claim every i in 0..result.size, offset: Size {
    (offset <= result[i]) == later_start_from(survivors, i, offset)
  }

  var starts = List.filled(survivors.size, 0), earliest = Int.max_value()
  for position, targets in reverse survivors {
    invariant every offset: Size {
      (offset <= earliest) == later_start_from(survivors, position - 1, offset)
    }

    starts[position] = earliest
    earliest = earliest_start(targets, earliest)
  }

  starts
}

fn latest_end(targets: [Span], so_far: Int) -> Int {
  claim so_far <= result and (every target in targets { target.end <= result })
  claim result == so_far or (any target in targets { target.end == result })

  var latest = so_far
  for target in targets { latest = max(latest, target.end) }
  latest
}

fn earliest_start(targets: [Span], so_far: Int) -> Int {
  claim result <= so_far and (every target in targets { result <= target.start })
  claim result == so_far or (any target in targets { target.start == result })

  var earliest = so_far
  for target in targets { earliest = min(earliest, target.start) }
  earliest
}

spec fn earlier_end_by(survivors: [List<Span>], position: Int, offset: Int) -> Bool {
  every i in 0..min(position, survivors.size), target in survivors[i] { target.end <= offset }
}

spec fn later_start_from(survivors: [List<Span>], position: Int, offset: Int) -> Bool {
  every i in max(position + 1, 0)..survivors.size, target in survivors[i] { offset <= target.start }
}

pub spec fn follows_from(verdict: Verdict, survivors: [List<Span>], position: Int) -> Bool {
  own = survivors.get(position) else return false
  named_targets(verdict) == own
    and (verdict is :uncertain(_)) == (own.size > 1)
    and (verdict is :restored(_))
      == (own.size == 1
        and earlier_end_by(survivors, position, own[0].start)
        and later_start_from(survivors, position, own[0].end))
}

// If the survivors are the model's, so is the verdict.
pub proof fn verdict_is_right(
  problem: Problem,
  survivors: [List<Span>],
  position: Int,
  verdict: Verdict,
) {
  require survivors.size == problem.space.low_bits.size, follows_from(verdict, survivors, position)
  require every i, records in survivors { problem.are_survivors(i, records) }
  claim problem.is_verdict(position, verdict)

  certainty.certain_means_alone_and_unopposed(problem, position, survivors[position])
}
