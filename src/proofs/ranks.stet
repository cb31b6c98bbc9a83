// Restates the model's survivors in terms of ranks, which are what the sweeps work with.
import ../model { Placement, Problem, Reading }
import ../targets { Span }

// The most links before `position` that a reading can place so that they end by `offset`.
pub spec fn rank_at(problem: Problem, position: Int, offset: Int) -> Int {
  opaque

  decreases position
  claim 0 <= result <= max(position, 0)

  if position <= 0 { return 0 }
  last = position - 1
  without_last = rank_at(problem, last, offset)
  last_fits = any record: Span {
    problem.passes(last, record)
      and record.end <= offset
      and rank_at(problem, last, record.start) == without_last
  }

  if last_fits { without_last + 1 } else { without_last }
}

pub spec fn best_size(problem: Problem) -> Int {
  rank_at(problem, problem.space.low_bits.size, problem.space.area.end)
}

pub spec fn least_unplaced(problem: Problem) -> Int {
  problem.space.low_bits.size - best_size(problem)
}

// Whether the links from `position` on can make a best reading of one that has placed `count` links
// by `offset`.
pub spec fn leads_on(problem: Problem, position: Int, offset: Int, count: Int) -> Bool {
  opaque
  (count == best_size(problem) and offset <= problem.space.area.end)
    or any later in position..problem.space.low_bits.size, next: Span {
      problem.survives(later, next)
        and offset <= next.start
        and rank_at(problem, later, next.start) == count
    }
}

// The search supposes that a best reading leaves out at most `max_unplaced` links. If so, it
// mustn't skip a survivor, and it may skip any other target.
pub spec fn matters(problem: Problem, position: Int, record: Span, max_unplaced: Int) -> Bool {
  least_unplaced(problem) <= max_unplaced and problem.survives(position, record)
}

// Whether some best reading has `count` records of the links before `position`, which end by
// `offset`.
pub spec fn is_led_to(problem: Problem, position: Int, offset: Int, count: Int) -> Bool {
  opaque
  count == 0 or any earlier in 0..position, previous: Span {
    problem.survives(earlier, previous)
      and previous.end <= offset
      and rank_at(problem, earlier, previous.start) + 1 == count
  }
}

pub proof fn rank_grows(problem: Problem, position: Int, offset: Int, later: Int, further: Int) {
  require 0 <= position <= later, offset <= further
  decreases later
  claim rank_at(problem, position, offset) <= rank_at(problem, later, further)

  if position < later {
    rank_grows(problem, position, offset, later - 1, further)
  } else if position > 0 {
    rank_grows(problem, position - 1, offset, later - 1, further)
  }
}

pub proof fn record_raises_rank(
  problem: Problem,
  position: Int,
  record: Span,
  later: Int,
  further: Int,
) {
  require problem.passes(position, record), position < later, record.end <= further
  claim rank_at(problem, position, record.start) < rank_at(problem, later, further)

  rank_grows(problem, position, record.start, position, further)
}

// Whether the reading only places links before `position`, and ends by `offset`.
spec fn ends_by(reading: Reading, position: Int, offset: Int) -> Bool {
  every one in reading.placed { one.position < position and one.record.end <= offset }
}

spec fn can_place(problem: Problem, position: Int, offset: Int, count: Int) -> Bool {
  any reading: Reading {
    problem.is_reading(reading)
      and ends_by(reading, position, offset)
      and reading.placed.size == count
  }
}

// Some reading really places as many links as the rank says.
proof fn rank_is_reached(problem: Problem, position: Int, offset: Int) {
  require position >= 0
  decreases position
  claim can_place(problem, position, offset, rank_at(problem, position, offset))

  if position == 0 {
    empty = Reading { placed: [] }
    prove problem.is_reading(empty) and ends_by(empty, position, offset)
    return
  }

  last = position - 1
  rank_is_reached(problem, last, offset)
  prove every record: Span {
    if problem.passes(last, record) and record.end <= offset {
      can_place(problem, position, offset, rank_at(problem, last, record.start) + 1)
    }
  } by {
    rank_is_reached(problem, last, record.start)
    one_more_fits(problem, last, record, offset, rank_at(problem, last, record.start))
  }

  unfold rank_at(problem, position, offset)
}

proof fn one_more_fits(problem: Problem, position: Int, record: Span, offset: Int, count: Int) {
  require problem.passes(position, record), record.end <= offset
  require can_place(problem, position, record.start, count)
  claim can_place(problem, position + 1, offset, count + 1)

  prove every reading: Reading {
    if problem.is_reading(reading) and ends_by(reading, position, record.start) {
      can_place(problem, position + 1, offset, reading.placed.size + 1)
    }
  } by {
    longer = Reading { placed: reading.placed + [Placement { position, record }] }
    prove problem.is_reading(longer) and ends_by(longer, position + 1, offset)
  }
}

proof fn rank_counts_earlier(problem: Problem, reading: Reading, index: Int) {
  require problem.is_reading(reading), 0 <= index < reading.placed.size
  decreases index

  spec one = reading.placed[index]
  claim index <= rank_at(problem, one.position, one.record.start)

  if index > 0 {
    previous = reading.placed[index - 1]
    rank_counts_earlier(problem, reading, index - 1)
    record_raises_rank(problem, previous.position, previous.record, one.position, one.record.start)
  }
}

proof fn rank_leaves_room(problem: Problem, reading: Reading, index: Int) {
  require problem.is_reading(reading), 0 <= index < reading.placed.size
  decreases reading.placed.size - index

  spec one = reading.placed[index]
  spec left = reading.placed.size - index
  claim rank_at(problem, one.position, one.record.start) + left <= best_size(problem)
  claim one.position + left <= problem.space.low_bits.size

  if left > 1 {
    next = reading.placed[index + 1]
    rank_leaves_room(problem, reading, index + 1)
    record_raises_rank(problem, one.position, one.record, next.position, next.record.start)
  }
}

pub proof fn best_readings_have_best_size(problem: Problem) {
  claim every reading: Reading {
    problem.is_best(reading)
      == (problem.is_reading(reading) and reading.placed.size == best_size(problem))
  }

  claim any reading: Reading { problem.is_best(reading) }

  rank_is_reached(problem, problem.space.low_bits.size, problem.space.area.end)
  prove every reading: Reading {
    if problem.is_reading(reading) { reading.placed.size <= best_size(problem) }
  } by {
    if reading.placed.size > 0 { rank_leaves_room(problem, reading, 0) }
  }
}

// In a best reading, a record's rank is the count of those before it.
proof fn rank_is_index(problem: Problem, best: Reading, index: Int) {
  require problem.is_best(best), 0 <= index < best.placed.size

  spec one = best.placed[index]
  claim problem.is_reading(best) and best.placed.size == best_size(problem)
  claim rank_at(problem, one.position, one.record.start) == index
  claim problem.survives(one.position, one.record)

  prove problem.is_reading(best) and best.placed.size == best_size(problem) by {
    best_readings_have_best_size(problem)
  }

  rank_counts_earlier(problem, best, index)
  rank_leaves_room(problem, best, index)
}

pub proof fn survivors_pass(problem: Problem, position: Int) {
  claim every record: Span {
    if problem.survives(position, record) { problem.passes(position, record) }
  }
}

pub proof fn survivor_is_led_to(problem: Problem, position: Int, record: Span) {
  require problem.survives(position, record)

  spec goal = is_led_to(problem, position, record.start, rank_at(problem, position, record.start))
  claim goal

  prove every best: Reading {
    every index in 0..best.placed.size {
      if problem.is_best(best) and best.placed[index] == Placement { position, record } { goal }
    }
  } by {
    // The reading's previous record, if it has one, is a survivor of the rank below.
    rank_is_index(problem, best, index)
    if index > 0 { rank_is_index(problem, best, index - 1) }
  }
}

pub proof fn end_is_led_to(problem: Problem) {
  spec goal =
    is_led_to(problem, problem.space.low_bits.size, problem.space.area.end, best_size(problem))
  claim goal

  best_readings_have_best_size(problem)
  prove every best: Reading {
    if problem.is_best(best) { goal }
  } by {
    if best.placed.size > 0 { rank_is_index(problem, best, best.placed.size - 1) }
  }
}

// This and the next lemma show that a passing target survives exactly when it leads on.
pub proof fn survivor_leads_on(problem: Problem, position: Int, record: Span) {
  require problem.survives(position, record)

  spec rank = rank_at(problem, position, record.start)
  spec goal = problem.passes(position, record)
    and position - rank <= least_unplaced(problem)
    and leads_on(problem, position + 1, record.end, rank + 1)
  claim goal

  prove every best: Reading {
    every index in 0..best.placed.size {
      if problem.is_best(best) and best.placed[index] == Placement { position, record } { goal }
    }
  } by {
    // The reading's next record, if it has one, is a survivor of the next rank.
    rank_is_index(problem, best, index)
    rank_leaves_room(problem, best, index)
    if index + 1 < best.placed.size { rank_is_index(problem, best, index + 1) }
  }
}

pub proof fn leading_on_survives(problem: Problem, position: Int, record: Span) {
  spec rank = rank_at(problem, position, record.start)

  require problem.passes(position, record), leads_on(problem, position + 1, record.end, rank + 1)

  claim problem.survives(position, record)

  if rank + 1 == best_size(problem) {
    survives_before(problem, position, record, Reading { placed: [] })
    return
  }

  prove every best: Reading {
    every index in 0..best.placed.size {
      next = best.placed[index]
      if problem.is_best(best)
          and position < next.position
          and record.end <= next.record.start
          and rank_at(problem, next.position, next.record.start) == rank + 1 {
        problem.survives(position, record)
      }
    }
  } by {
    rank_is_index(problem, best, index)
    survives_before(problem, position, record, Reading { placed: best.placed[index..] })
  }
}

// Joins the longest reading before the record, the record itself and the rest.
proof fn survives_before(problem: Problem, position: Int, record: Span, rest: Reading) {
  spec rank = rank_at(problem, position, record.start)

  require problem.passes(position, record), problem.is_reading(rest)
  require every one in rest.placed { position < one.position and record.end <= one.record.start }
  require rank + 1 + rest.placed.size == best_size(problem)

  claim problem.survives(position, record)

  rank_is_reached(problem, position, record.start)
  prove every first: Reading {
    if problem.is_reading(first)
        and ends_by(first, position, record.start)
        and first.placed.size == rank {
      problem.survives(position, record)
    }
  } by {
    whole = Reading { placed: first.placed + [Placement { position, record }] + rest.placed }
    prove problem.is_best(whole) by { best_readings_have_best_size(problem) }
  }
}
