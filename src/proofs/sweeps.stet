// What the sweeps' variables hold, in the model's terms, and why each step keeps that true.
part of readings

spec fn is_by_link(found: [Ranked], link_count: Int) -> Bool {
  (every target in found { target.position < link_count })
    and (every j in 0..found.size, i in 0..j { found[i].position <= found[j].position })
}

spec fn own_targets(found: [Ranked], position: Int) -> [Ranked] {
  found.filter(target => target.position == position)
}

// Whether these are targets of this link, and so is `next`.
spec fn are_own(space: SearchSpace, position: Int, own: [Ranked], next: Int) -> Bool {
  has_low_bits(space, position, next) and every target in own {
    target.position == position and has_low_bits(space, position, target.record.start)
  }
}

spec fn rise_within(ends: [Size], area: Span) -> Bool {
  ends.size > 0
    and ends[0] == area.start
    and (every end in ends { end <= area.end })
    and (every j in 0..ends.size, i in 0..j { ends[i] <= ends[j] })
}

// Whether each target lies after the end of a reading of its rank.
spec fn follow(own: [Ranked], ends: [Size], area: Span) -> Bool {
  every target in own {
    can_end_by(ends, target.rank, target.record.start) and target.record.end <= area.end
  }
}

spec fn can_end_by(ends: [Size], count: Int, offset: Int) -> Bool {
  0 <= count < ends.size and ends[count] <= offset
}

spec fn one_ends_by(own: [Ranked], rank: Int, offset: Int) -> Bool {
  any target in own { target.rank == rank and target.record.end <= offset }
}

// Whether no target from `offset` on could let a reading end any sooner.
spec fn may_stop(own: [Ranked], offset: Int, top_rank: Int, area: Span) -> Bool {
  offset >= area.end or one_ends_by(own, top_rank, offset)
}

spec fn are_noted(own: [Ranked], old_ends: [Size], ends: [Size]) -> Bool {
  every count: Size, offset: Size {
    can_end_by(ends, count, offset)
      == (can_end_by(old_ends, count, offset) or one_ends_by(own, count - 1, offset))
  }
}

// Some reading of the links before `position` ends by each item, and no best reading ends sooner.
spec fn are_earliest_ends(
  problem: Problem,
  position: Int,
  ends: [Size],
  max_unplaced: Int,
) -> Bool {
  opaque
  (every count: Size, offset: Size {
    if can_end_by(ends, count, offset) { count <= rank_at(problem, position, offset) }
  })
    and every earlier in 0..position, record: Span {
      if matters(problem, earlier, record, max_unplaced) {
        can_end_by(ends, rank_at(problem, earlier, record.start) + 1, record.end)
      }
    }
}

// Skipped targets can leave a rank too low, but never a survivor's.
spec fn is_ranked(
  problem: Problem,
  position: Int,
  record: Span,
  rank: Int,
  max_unplaced: Int,
) -> Bool {
  most = rank_at(problem, position, record.start)
  problem.passes(position, record)
    and rank <= most
    and (rank == most or not matters(problem, position, record, max_unplaced))
}

// Whether these are the link's passing targets before `next`, in file order, except perhaps for
// those that don't matter.
spec fn are_ranked(
  problem: Problem,
  position: Int,
  own: [Ranked],
  next: Int,
  max_unplaced: Int,
) -> Bool {
  opaque
  (every target in own {
    is_ranked(problem, position, target.record, target.rank, max_unplaced)
      and target.record.start < next
  })
    and (every j in 0..own.size, i in 0..j { own[i].record.start < own[j].record.start })
    and every record: Span {
      if matters(problem, position, record, max_unplaced) and record.start < next {
        any target in own { target.record == record }
      }
    }
}

// Whether each survivor among the untested targets has the rank that `rest` gives, and no other
// target there has a lower one.
spec fn survivors_share_rank(
  problem: Problem,
  position: Int,
  rest: Untested,
  max_unplaced: Int,
) -> Bool {
  rest.start >= problem.space.area.start and every record: Span {
    if problem.passes(position, record) and rest.start <= record.start {
      is_ranked(problem, position, record, rest.rank, max_unplaced)
    }
  }
}

spec fn is_swept(
  problem: Problem,
  position: Int,
  own: [Ranked],
  rest: Untested,
  max_unplaced: Int,
) -> Bool {
  are_ranked(problem, position, own, rest.start, max_unplaced)
    and survivors_share_rank(problem, position, rest, max_unplaced)
}

spec fn are_swept(
  problem: Problem,
  found: [Ranked],
  untested: [Untested],
  max_unplaced: Int,
) -> Bool {
  opaque
  every position, rest in untested {
    is_swept(problem, position, own_targets(found, position), rest, max_unplaced)
  }
}

spec fn is_sweep_of(problem: Problem, sweep: Sweep) -> Bool {
  sweep.most_placed == best_size(problem)
    and are_swept(problem, sweep.found, sweep.untested, sweep.untested.size - sweep.most_placed)
}

proof fn ends_give_ranks(problem: Problem, position: Size, ends: [Size], max_unplaced: Size) {
  require rise_within(ends, problem.space.area)
  require are_earliest_ends(problem, position, ends, max_unplaced)

  claim every count: Size, offset: Size {
    if can_end_by(ends, count, offset) { count <= rank_at(problem, position, offset) }
  }

  claim every record: Span {
    rank = rank_at(problem, position, record.start)
    if matters(problem, position, record, max_unplaced) {
      problem.passes(position, record)
        and rank >= position - max_unplaced
        and can_end_by(ends, rank, record.start)
    }
  } by {
    ranks.survivor_leads_on(problem, position, record)
    ranks.survivor_is_led_to(problem, position, record)
  }
}

// The targets that the forward sweep skips, below its floor, rank too low to matter.
proof fn none_rank_below_floor(
  problem: Problem,
  position: Size,
  ends: [Size],
  first: Int,
  max_unplaced: Size,
) {
  spec least = max(position - max_unplaced, 0)

  require rise_within(ends, problem.space.area), least < ends.size
  require has_low_bits(problem.space, position, first)
  require ends[least] <= first < ends[least] + problem.space.modulus
  require are_earliest_ends(problem, position, ends, max_unplaced)

  claim are_ranked(problem, position, [], first, max_unplaced)

  ends_give_ranks(problem, position, ends, max_unplaced)
}

// One more target has been tested, and added to the list if it passed.
proof fn ranking_advances(
  problem: Problem,
  position: Size,
  own: [Ranked],
  longer: [Ranked],
  start: Size,
  max_unplaced: Int,
) {
  require are_ranked(problem, position, own, start, max_unplaced)
  require has_low_bits(problem.space, position, start)
  require if problem.answers.at(problem.space.numbers[position], start) is none {
    longer == own
  } else {
    longer.last() is some(added)
      and longer == own + [added]
      and added.record.start == start
      and is_ranked(problem, position, added.record, added.rank, max_unplaced)
  }

  claim are_ranked(problem, position, longer, start + problem.space.modulus, max_unplaced)
}

// The untested targets can't lower an end, since one of their rank already ends before them.
proof fn ends_advance(
  problem: Problem,
  position: Size,
  own: [Ranked],
  rest: Untested,
  old_ends: [Size],
  ends: [Size],
  max_unplaced: Size,
) {
  require are_earliest_ends(problem, position, old_ends, max_unplaced)
  require is_swept(problem, position, own, rest, max_unplaced)
  require may_stop(own, rest.start, rest.rank, problem.space.area), are_noted(own, old_ends, ends)
  claim are_earliest_ends(problem, position + 1, ends, max_unplaced)

  prove every count: Size, offset: Size {
    if can_end_by(ends, count, offset) { count <= rank_at(problem, position + 1, offset) }
  } by {
    prove every target in own {
      if target.record.end <= offset { target.rank < rank_at(problem, position + 1, offset) }
    } by {
      ranks.record_raises_rank(problem, position, target.record, position + 1, offset)
    }
  }
}

proof fn own_targets_of_join(earlier: [Ranked], own: [Ranked], position: Int) {
  require every target in earlier { target.position < position }
  require every target in own { target.position == position }
  claim own_targets(earlier + own, position) == own
  claim every other in 0..position {
    own_targets(earlier + own, other) == own_targets(earlier, other)
  }
}

proof fn sweep_advances(
  problem: Problem,
  found: [Ranked],
  untested: [Untested],
  own: [Ranked],
  rest: Untested,
  max_unplaced: Size,
) {
  require is_by_link(found, untested.size), every target in own { target.position == untested.size }
  require are_swept(problem, found, untested, max_unplaced)
  require is_swept(problem, untested.size, own, rest, max_unplaced)
  claim are_swept(problem, found + own, untested + [rest], max_unplaced)
}

proof fn sweep_is_complete(problem: Problem, sweep: Sweep, ends: [Size], max_unplaced: Size) {
  spec count = problem.space.low_bits.size

  require sweep.untested.size == count, sweep.most_placed == ends.size - 1
  require count - sweep.most_placed <= max_unplaced, rise_within(ends, problem.space.area)
  require are_earliest_ends(problem, count, ends, max_unplaced)
  require are_swept(problem, sweep.found, sweep.untested, max_unplaced)

  claim is_sweep_of(problem, sweep)

  prove sweep.most_placed == best_size(problem) by { ranks.end_is_led_to(problem) }
}

// A reading that has placed n links can become a best one exactly when it ends by item n.
spec fn are_latest_starts(problem: Problem, position: Int, starts: [Int]) -> Bool {
  opaque
  starts.size == best_size(problem) + 2 and every rank in 0..starts.size, offset: Size {
    if offset > 0 {
      (offset <= starts[rank]) == leads_on(problem, position, offset, rank)
    }
  }
}

spec fn starts_are_noted(own: [Ranked], old_starts: [Int], starts: [Int]) -> Bool {
  starts.size == old_starts.size and every rank in 0..starts.size, offset: Size {
    (offset <= starts[rank]) == (offset <= old_starts[rank] or one_starts_from(own, rank, offset))
  }
}

spec fn one_starts_from(own: [Ranked], rank: Int, offset: Int) -> Bool {
  any target in own { target.rank == rank and offset <= target.record.start }
}

spec fn include_survivors(problem: Problem, position: Int, own: [Ranked]) -> Bool {
  (every target in own {
    is_ranked(problem, position, target.record, target.rank, least_unplaced(problem))
  })
    and (every j in 0..own.size, i in 0..j { own[i].record.start < own[j].record.start })
    and every record: Span {
      if problem.survives(position, record) {
        any target in own { target.record == record }
      }
    }
}

spec fn are_just_survivors(problem: Problem, position: Int, own: [Ranked]) -> Bool {
  include_survivors(problem, position, own)
    and (every target in own { problem.survives(position, target.record) })
}

// The targets that neither sweep tests leave no room for the rest of a best reading.
proof fn none_survive_beyond(
  problem: Problem,
  position: Size,
  own: [Ranked],
  rest: Untested,
  next: Int,
  starts: [Int],
) {
  require are_ranked(problem, position, own, next, least_unplaced(problem))
  require survivors_share_rank(problem, position, rest, least_unplaced(problem))
  require are_latest_starts(problem, position + 1, starts)
  require rest.rank + 1 < starts.size, next >= max(rest.start, starts[rest.rank + 1])
  claim include_survivors(problem, position, own)

  prove every record: Span {
    if problem.survives(position, record) {
      any target in own { target.record == record }
    }
  } by {
    ranks.survivor_leads_on(problem, position, record)
  }
}

proof fn starts_decide_survival(problem: Problem, position: Size, own: [Ranked], starts: [Int]) {
  require include_survivors(problem, position, own),
    are_latest_starts(problem, position + 1, starts)
  claim every target in own {
    target.rank + 1 < starts.size
      and problem.survives(position, target.record)
        == (target.record.end <= starts[target.rank + 1])
  } by {
    (space, record) = (problem.space, target.record)
    ranks.record_raises_rank(problem, position, record, space.low_bits.size, space.area.end)
    if problem.survives(position, record) { ranks.survivor_leads_on(problem, position, record) }
    if leads_on(problem, position + 1, record.end, target.rank + 1) {
      ranks.leading_on_survives(problem, position, record)
    }
  }
}

proof fn starts_advance(
  problem: Problem,
  position: Size,
  own: [Ranked],
  old_starts: [Int],
  starts: [Int],
) {
  require are_just_survivors(problem, position, own), starts_are_noted(own, old_starts, starts)
  require are_latest_starts(problem, position + 1, old_starts)
  claim are_latest_starts(problem, position, starts)
}
