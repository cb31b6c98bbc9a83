// Uses recording order to choose among the targets that pass the header tests.
//
// A reading of the file gives targets to some of the links, so that their records lie in recording
// order and share no bytes. The best readings place the most links, which is all of them unless
// the file is damaged. A target survives if some best reading uses it.
//
// This is a longest increasing subsequence. A forward sweep ranks each target by how many links
// can be placed before it, and a backward sweep keeps the targets that lead on to a best reading.
// Testing a target costs a read, so each sweep skips those that the neighboring links already rule
// out. If look-alikes make that too few, the forward sweep also skips those above each link's
// ceiling. The answer is the same as if all were tested.
part proofs/sweeps

import ./answers { Answers }
import ./ceilings { Ceilings, is_ceiling }
import ./model { Problem }
import ./proofs/ranks { best_size, leads_on, least_unplaced, matters, rank_at }
import ./targets { Modulus, Span, first_target }

// Where each link's targets are. Both lists have an item for each link, in recording order.
pub data SearchSpace {
  numbers: List<Size>,  // in the table
  low_bits: List<Size>,
  modulus: Modulus,
  area: Span,  // where records may lie
} where numbers.size == low_bits.size

// A target that passed the header tests.
data Ranked {
  position: Size,  // of its link, in recording order
  record: Span,
  rank: Size,  // how many earlier links can be placed before it, which is the most if it survives
}

// Where the forward sweep stopped testing a link's targets. Any of the rest that survives has this
// rank, though one that doesn't may really rank higher.
data Untested { start: Int, rank: Size }

data Sweep {
  found: List<Ranked>,       // by link, and then in file order
  untested: List<Untested>,  // one for each link
  most_placed: Size,
}

// Returns each link's surviving targets, in file order. `record_size(number, offset)` tests a
// target. It returns the size of the record there, which has to be positive and fit in the area.
pub fn survivors<E>(
  space: SearchSpace,
  record_size: fn(Size, Size) -> Size? fails E,
) -> List<List<Span>> {
  claim if succeeds { result.size == space.low_bits.size }
  claim if succeeds {
    every i in 0..result.size {
      every target in result[i] { has_low_bits(space, i, target.start) }
    }
  }

  // They're just the model's survivors, whatever the tests that were skipped would have answered.
  claim every answers: Answers {
    if succeeds and were_given(answers) { are_all_survivors(result, space, answers) }
  }

  // Half a wrap's worth of links is nearly free, as it seldom brings a second target within reach.
  wraps = space.area.size() / space.modulus + 1
  var max_unplaced = space.low_bits.size / wraps / 2
  loop {
    if take sweep_forward(space, max_unplaced, record_size) is some(sweep) {
      return sweep_backward(space, sweep, record_size)
    }

    max_unplaced = 2 * max_unplaced + 1
  }
}

// Ranks the targets, supposing that a best reading leaves out at most `max_unplaced` links, and
// returns none if that turns out to be false. Such a reading places all but that many of the links
// before each target, so targets that leave no room for them needn't be tested.
fn sweep_forward<E>(
  space: SearchSpace,
  max_unplaced: Size,
  record_size: fn(Size, Size) -> Size? fails E,
) -> Sweep? {
  claim if succeeds and result is some(sweep) { keeps_low_bits(space, sweep) }
  claim if succeeds and result is some(sweep) { is_by_link(sweep.found, space.low_bits.size) }
  claim every problem: Problem {
    if succeeds and fits_tests(problem, space) and result is some(sweep) {
      is_sweep_of(problem, sweep)
    }
  }

  // Item n is the earliest that a reading can end if it places n of the links so far.
  var earliest_ends: List<Size> = [space.area.start]
  var found = List<Ranked>(), untested = List<Untested>()
  var link_ceilings = Ceilings.unknown(0)
  for position in 0..space.low_bits.size {
    invariant untested.size == position and is_by_link(found, position)
    invariant rise_within(earliest_ends, space.area)
      and position - max_unplaced < earliest_ends.size
    invariant every problem: Problem {
      if fits_tests(problem, space) {
        are_earliest_ends(problem, position, earliest_ends, max_unplaced)
          and are_swept(problem, found, untested, max_unplaced)
          and link_ceilings.hold_for(problem, max_unplaced)
      }
    }

    if link_ceilings.are_due(space.low_bits.size) {
      link_ceilings = :known(try ceilings.find(space, position, max_unplaced, record_size))
    }

    spec (old_ends, old_found, old_untested) = (earliest_ends, found, untested)
    first_own = found.size
    ceiling = link_ceilings.at(space, position)
    rest =
      rank_targets(space, position, earliest_ends, ceiling, max_unplaced, edit found, record_size)
    untested.push(rest)

    // This comes last, so that no target is ranked after another of the same link.
    own = found[first_own..]
    note_ends(edit earliest_ends, own, proof_only(space.area))
    prove every problem: Problem {
      if fits_tests(problem, space) {
        are_earliest_ends(problem, position + 1, earliest_ends, max_unplaced)
          and are_swept(problem, found, untested, max_unplaced)
      }
    } by {
      ends_advance(problem, position, own, rest, old_ends, earliest_ends, max_unplaced)
      sweep_advances(problem, old_found, old_untested, own, rest, max_unplaced)
    }

    if edit link_ceilings is :unknown(wasted_tests) {
      wasted_tests += tests_for_look_alike(own, rest, space.modulus)
    }

    unplaced = untested.size - (earliest_ends.size - 1)
    if unplaced > max_unplaced { return none }
  }

  sweep = Sweep { found, untested, most_placed: earliest_ends.size - 1 }
  prove every problem: Problem {
    if fits_tests(problem, space) { is_sweep_of(problem, sweep) }
  } by {
    sweep_is_complete(problem, sweep, earliest_ends, max_unplaced)
  }

  sweep
}

// Adds one link's targets to `found`, up to the ceiling or until one ranks as high as any could.
fn rank_targets<E>(
  space: SearchSpace,
  position: Size,
  earliest_ends: [Size],
  ceiling: Int,
  max_unplaced: Size,
  edit found: List<Ranked>,
  record_size: fn(Size, Size) -> Size? fails E,
) -> Untested {
  spec first_own = old found.size
  require position < space.low_bits.size
  proved require rise_within(earliest_ends, space.area)
  claim if succeeds {
    (old found).is_prefix_of(found) and are_own(space, position, found[first_own..], result.start)
  }

  claim if succeeds { follow(found[first_own..], earliest_ends, space.area) }
  claim if succeeds {
    may_stop(found[first_own..], result.start, result.rank, space.area)
  }

  claim every problem: Problem {
    if succeeds
        and fits_tests(problem, space)
        and are_earliest_ends(problem, position, earliest_ends, max_unplaced)
        and is_ceiling(problem, position, ceiling, max_unplaced) {
      is_swept(problem, position, found[first_own..], result, max_unplaced)
    }
  }

  top_rank = earliest_ends.size - 1
  floor = earliest_ends[max(position - max_unplaced, 0)]
  var start = first_target(space.low_bits[position], space.modulus, floor), limit = space.area.end
  prove every problem: Problem {
    if problem.space == space
        and are_earliest_ends(problem, position, earliest_ends, max_unplaced) {
      are_ranked(problem, position, [], start, max_unplaced)
    }
  } by {
    none_rank_below_floor(problem, position, earliest_ends, start, max_unplaced)
  }

  while start < limit and start <= ceiling {
    invariant (old found).is_prefix_of(found) and floor <= start
    invariant are_own(space, position, found[first_own..], start)
    invariant follow(found[first_own..], earliest_ends, space.area)
    invariant may_stop(found[first_own..], limit, top_rank, space.area)
    invariant every problem: Problem {
      if fits_tests(problem, space)
          and are_earliest_ends(problem, position, earliest_ends, max_unplaced)
          and is_ceiling(problem, position, ceiling, max_unplaced) {
        are_ranked(problem, position, found[first_own..], start, max_unplaced)
      }
    }

    spec own = found[first_own..]
    if test_target(space.area, space.numbers[position], start, record_size) is some(record) {
      rank = earliest_ends.partition_point(end => end <= start) - 1
      found.push(Ranked { position, record, rank })

      // No target beyond this record can rank higher or end sooner.
      if rank == top_rank { limit = min(limit, record.end) }
    }

    prove every problem: Problem {
      if fits_tests(problem, space)
          and are_earliest_ends(problem, position, earliest_ends, max_unplaced)
          and is_ceiling(problem, position, ceiling, max_unplaced) {
        are_ranked(problem, position, found[first_own..], start + space.modulus, max_unplaced)
      }
    } by {
      ends_give_ranks(problem, position, earliest_ends, max_unplaced)
      ranking_advances(problem, position, own, found[first_own..], Size(start), max_unplaced)
    }

    start += space.modulus
  }

  // What lies above the ceiling isn't left for the backward sweep either.
  if start > ceiling {
    start = first_target(space.low_bits[position], space.modulus, space.area.end)
  }

  rest = Untested { start, rank: top_rank }
  prove every problem: Problem {
    if problem.space == space
        and are_earliest_ends(problem, position, earliest_ends, max_unplaced) {
      survivors_share_rank(problem, position, rest, max_unplaced)
    }
  } by {
    ends_give_ranks(problem, position, earliest_ends, max_unplaced)
  }

  rest
}

// Counts the tests that a link took after its first passing target, if that was for a look-alike.
//
// The sign of one is that the link passes twice: first below the top rank, among its real
// neighbors, and then at the top rank, where it keeps a longer reading going. If it never reaches
// the top rank, it only clashes with its neighbors, and a ceiling would save nothing.
fn tests_for_look_alike(own: [Ranked], rest: Untested, modulus: Modulus) -> Int {
  top_rank = rest.rank
  if own.first() is some(first) and first.rank < top_rank and own.last()?.rank == top_rank {
    (rest.start - first.record.start) / modulus - 1
  } else {
    0
  }
}

fn note_ends(edit earliest_ends: List<Size>, own: [Ranked], area: ProofOnly<Span>) {
  proved require rise_within(earliest_ends, area) and follow(own, earliest_ends, area)
  claim rise_within(earliest_ends, area) and are_noted(own, old earliest_ends, earliest_ends)

  for target in own {
    invariant rise_within(earliest_ends, area) and follow(own, earliest_ends, area)

    placed = target.rank + 1
    if placed == earliest_ends.size {
      earliest_ends.push(target.record.end)
    } else {
      earliest_ends[placed] = min(earliest_ends[placed], target.record.end)
    }
  }
}

// Keeps each target that ends before some later link's survivor of the next rank. It tests the
// remaining targets only as far as those survivors leave room.
fn sweep_backward<E>(
  space: SearchSpace,
  take sweep: Sweep,
  record_size: fn(Size, Size) -> Size? fails E,
) -> List<List<Span>> {
  proved require keeps_low_bits(space, sweep) and is_by_link(sweep.found, space.low_bits.size)
  claim if succeeds { result.size == space.low_bits.size }
  claim if succeeds {
    every i in 0..result.size {
      every target in result[i] { has_low_bits(space, i, target.start) }
    }
  }

  claim every problem: Problem {
    if succeeds and fits_tests(problem, space) and is_sweep_of(problem, sweep) {
      every position, records in result { problem.are_survivors(position, records) }
    }
  }

  // Item n is the latest start of a later link's survivor of rank n. No record ends by 0, so that
  // stands for none. The end of the area follows the last rank, and nothing follows that.
  var latest_starts = List.filled(sweep.most_placed + 2, 0)
  latest_starts[sweep.most_placed] = space.area.end

  var kept = List.filled(sweep.untested.size, List<Span>())
  for position, rest in reverse sweep.untested {
    invariant is_by_link(sweep.found, position) and keeps_low_bits(space, sweep)
    invariant every earlier in 0..position {
      own_targets(sweep.found, earlier) == own_targets(old sweep.found, earlier)
    }

    invariant every problem: Problem {
      if fits_tests(problem, space) and is_sweep_of(problem, old sweep) {
        are_latest_starts(problem, position, latest_starts)
          and (every later in position..kept.size { problem.are_survivors(later, kept[later]) })
      }
    }

    var own = split_off_own(edit sweep.found, position)
    prove are_own(space, position, own, rest.start)
    prove every problem: Problem {
      if problem.space == space and is_sweep_of(problem, old sweep) {
        is_swept(problem, position, own, rest, least_unplaced(problem))
      }
    }

    test_rest(space, position, rest, latest_starts, edit own, record_size)
    kept[position] = keep_survivors(own, edit latest_starts, proof_only(position))
  }

  kept
}

// Removes and returns this link's targets, which are the last in `found`.
fn split_off_own(edit found: List<Ranked>, position: Size) -> List<Ranked> {
  proved require is_by_link(found, position + 1)
  claim old found == found + result and is_by_link(found, position)
  claim result == own_targets(old found, position)
  claim every earlier in 0..position {
    own_targets(found, earlier) == own_targets(old found, earlier)
  }

  first_own = (found.find_last_where(target => target.position != position) else -1) + 1
  own = found.split_off(first_own)
  proof own_targets_of_join(found, own, position)
  own
}

// Tests the targets that the forward sweep left, as far as the later links leave room.
fn test_rest<E>(
  space: SearchSpace,
  position: Size,
  rest: Untested,
  latest_starts: [Int],
  edit own: List<Ranked>,
  record_size: fn(Size, Size) -> Size? fails E,
) {
  proved require are_own(space, position, own, rest.start)
  claim every target in own { has_low_bits(space, position, target.record.start) }
  claim every problem: Problem {
    if succeeds
        and fits_tests(problem, space)
        and is_swept(problem, position, old own, rest, least_unplaced(problem))
        and are_latest_starts(problem, position + 1, latest_starts) {
      include_survivors(problem, position, own)
    }
  }

  var start = rest.start
  while start < latest_starts[rest.rank + 1] {
    invariant are_own(space, position, own, start) and rest.start <= start
    invariant every problem: Problem {
      unplaced = least_unplaced(problem)
      if fits_tests(problem, space) and is_swept(problem, position, old own, rest, unplaced) {
        are_ranked(problem, position, own, start, unplaced)
      }
    }

    spec earlier = own
    if test_target(space.area, space.numbers[position], start, record_size) is some(record) {
      own.push(Ranked { position, record, rank: rest.rank })
    }

    prove every problem: Problem {
      unplaced = least_unplaced(problem)
      if fits_tests(problem, space) and is_swept(problem, position, old own, rest, unplaced) {
        are_ranked(problem, position, own, start + space.modulus, unplaced)
      }
    } by {
      ranking_advances(problem, position, earlier, own, Size(start), least_unplaced(problem))
    }

    start += space.modulus
  }

  prove every problem: Problem {
    if are_ranked(problem, position, own, start, least_unplaced(problem))
        and survivors_share_rank(problem, position, rest, least_unplaced(problem))
        and are_latest_starts(problem, position + 1, latest_starts) {
      include_survivors(problem, position, own)
    }
  } by {
    none_survive_beyond(problem, position, own, rest, start, latest_starts)
  }
}

// Returns the records that lead on to a best reading, and notes their starts for the earlier links.
fn keep_survivors(
  take own: List<Ranked>,
  edit latest_starts: List<Int>,
  position: ProofOnly<Size>,
) -> List<Span> {
  claim every record in result {
    any target in own { target.record == record }
  }

  claim every problem: Problem {
    if include_survivors(problem, position, own)
        and are_latest_starts(problem, position + 1, old latest_starts) {
      problem.are_survivors(position, result)
        and are_latest_starts(problem, position, latest_starts)
    }
  }

  own.retain(target => target.record.end <= latest_starts[target.rank + 1])
  prove every problem: Problem {
    if include_survivors(problem, position, old own)
        and are_latest_starts(problem, position + 1, latest_starts) {
      are_just_survivors(problem, position, own)
    }
  } by {
    starts_decide_survival(problem, position, old own, latest_starts)
  }

  for target in own {
    latest_starts[target.rank] = max(latest_starts[target.rank], target.record.start)
  }

  records = own.map(target => target.record)
  prove every problem: Problem {
    if are_just_survivors(problem, position, own)
        and are_latest_starts(problem, position + 1, old latest_starts) {
      problem.are_survivors(position, records)
        and are_latest_starts(problem, position, latest_starts)
    }
  } by {
    starts_advance(problem, position, own, old latest_starts, latest_starts)
  }

  records
}

// Every test goes through here, so that claims can ask what it answered.
pub fn test_target<E>(
  area: Span,
  number: Size,
  start: Size,
  record_size: fn(Size, Size) -> Size? fails E,
) -> Span? {
  claim if succeeds and result is some(record) { start == record.start < record.end <= area.end }

  size = try record_size(number, start)
  if size == 0 or start + size > area.end { panic("a record is empty, or outside the area") }
  Span { start, end: start + size }
}

// Whether each test so far has agreed with these answers.
pub spec fn were_given(answers: Answers) -> Bool {
  every test_target(_, number, start, _) returned record {
    answers.at(number, start) == record?.size()
  }
}

pub spec fn are_all_survivors(kept: [List<Span>], space: SearchSpace, answers: Answers) -> Bool {
  every position, records in kept { Problem { space, answers }.are_survivors(position, records) }
}

// Whether the search could be solving this problem, for all that it has seen so far.
pub spec fn fits_tests(problem: Problem, space: SearchSpace) -> Bool {
  problem.space == space and were_given(problem.answers)
}

pub spec fn has_low_bits(space: SearchSpace, position: Int, offset: Int) -> Bool {
  0 <= position < space.low_bits.size
    and offset % space.modulus == space.low_bits[position] % space.modulus
}

spec fn keeps_low_bits(space: SearchSpace, sweep: Sweep) -> Bool {
  sweep.untested.size == space.low_bits.size
    and (every i in 0..sweep.untested.size { has_low_bits(space, i, sweep.untested[i].start) })
    and (every target in sweep.found { has_low_bits(space, target.position, target.record.start) })
}
