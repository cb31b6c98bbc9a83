// Uses recording order to choose among the targets that pass the header tests.
//
// A reading of the file gives targets to some of the links, so that their records lie in recording
// order and share no bytes. The best readings place the most links, which is all of them unless
// the file is damaged. A target survives if some best reading uses it.
//
// This is a longest increasing subsequence. A forward sweep ranks each target by how many links
// can be placed before it, and a backward sweep keeps the targets that lead on to a best reading.
// Testing a target costs a read, so each sweep skips those that the neighboring links already rule
// out. The answer is the same as if all were tested.
part proofs/sweeps

import ./answers { Answers }
import ./model { Problem }
import ./proofs/ranks { best_size, leads_on, rank_at }
import ./targets { Modulus, Span, first_target, no_target_within_a_wrap }

pub data Links {
  low_bits: List<Size>,  // in recording order
  modulus: Modulus,
  area: Span,  // where records may lie
}

// A target that passed the header tests.
data Ranked {
  position: Size,  // of its link, in recording order
  record: Span,
  rank: Size,  // the most earlier links that can be placed before it
}

// Where the forward sweep stopped testing a link's targets. All the rest would have the same rank.
data Untested { start: Int, rank: Size }

data Sweep {
  found: List<Ranked>,       // by link, and then in file order
  untested: List<Untested>,  // one for each link
  most_placed: Size,
}

// Returns each link's surviving targets, in file order. `record_size(position, offset)` tests a
// target. It returns the size of the record there, which has to be positive and fit in the area.
pub fn survivors<E>(
  links: Links,
  record_size: fn(Size, Size) -> Size? fails E,
) -> List<List<Span>> {
  claim if succeeds { result.size == links.low_bits.size }
  claim if succeeds {
    every i in 0..result.size {
      every target in result[i] { has_low_bits(links, i, target.start) }
    }
  }

  claim every answers: Answers {
    if succeeds and were_given(answers) {
      every i in 0..result.size {
        every target in result[i] { answers.at(i, target.start) == target.size() }
      }
    }
  }

  // Half a wrap's worth of links is nearly free, as it seldom brings a second target within reach.
  wraps = links.area.size() / links.modulus + 1
  var max_unplaced = links.low_bits.size / wraps / 2
  loop {
    if take sweep_forward(links, max_unplaced, record_size) is some(sweep) {
      return sweep_backward(links, sweep, record_size)
    }

    max_unplaced = 2 * max_unplaced + 1
  }
}

// Ranks the targets, supposing that a best reading leaves out at most `max_unplaced` links, and
// returns none if that turns out to be false. Such a reading places all but that many of the links
// before each target, so targets that leave no room for them needn't be tested.
fn sweep_forward<E>(
  links: Links,
  max_unplaced: Size,
  record_size: fn(Size, Size) -> Size? fails E,
) -> Sweep? {
  claim if succeeds and result is some(sweep) { keeps_low_bits(links, sweep) }
  claim if succeeds and result is some(sweep) { is_by_link(sweep.found, links.low_bits.size) }
  claim every answers: Answers {
    if succeeds and were_given(answers) and result is some(sweep) { all_pass(answers, sweep.found) }
  }

  claim every problem: Problem {
    if succeeds and fits_tests(problem, links) and result is some(sweep) {
      is_sweep_of(problem, sweep)
    }
  }

  // Item n is the earliest that a reading can end if it places n of the links so far.
  var earliest_ends: List<Size> = [links.area.start]
  var found = List<Ranked>(), untested = List<Untested>()
  for position in 0..links.low_bits.size {
    invariant untested.size == position and is_by_link(found, position)
    invariant rise_within(earliest_ends, links.area)
      and position - max_unplaced < earliest_ends.size
    invariant every problem: Problem {
      if fits_tests(problem, links) {
        are_earliest_ends(problem, position, earliest_ends, max_unplaced)
          and are_swept(problem, found, untested, max_unplaced)
      }
    }

    spec (old_ends, old_found, old_untested) = (earliest_ends, found, untested)
    first_own = found.size
    rest = rank_targets(links, position, earliest_ends, max_unplaced, edit found, record_size)
    untested.push(rest)

    // This comes last, so that no target is ranked after another of the same link.
    own = found[first_own..]
    note_ends(edit earliest_ends, own, proof_only(links.area))
    prove every problem: Problem {
      if fits_tests(problem, links) {
        are_earliest_ends(problem, position + 1, earliest_ends, max_unplaced)
          and are_swept(problem, found, untested, max_unplaced)
      }
    } by {
      ends_advance(problem, position, own, rest, old_ends, earliest_ends, max_unplaced)
      sweep_advances(problem, old_found, old_untested, own, rest, max_unplaced)
    }

    unplaced = untested.size - (earliest_ends.size - 1)
    if unplaced > max_unplaced { return none }
  }

  sweep = Sweep { found, untested, most_placed: earliest_ends.size - 1 }
  prove every problem: Problem {
    if fits_tests(problem, links) { is_sweep_of(problem, sweep) }
  } by {
    sweep_is_complete(problem, sweep, earliest_ends, max_unplaced)
  }

  sweep
}

// Adds one link's targets to `found`, until one ranks as high as any could.
fn rank_targets<E>(
  links: Links,
  position: Size,
  earliest_ends: [Size],
  max_unplaced: Size,
  edit found: List<Ranked>,
  record_size: fn(Size, Size) -> Size? fails E,
) -> Untested {
  spec first_own = old found.size
  require position < links.low_bits.size
  proved require rise_within(earliest_ends, links.area)
  claim if succeeds {
    (old found).is_prefix_of(found) and are_own(links, position, found[first_own..], result.start)
  }

  claim if succeeds { follow(found[first_own..], earliest_ends, links.area) }
  claim if succeeds {
    may_stop(found[first_own..], result.start, result.rank, links.area)
  }

  claim every problem: Problem {
    if succeeds
        and fits_tests(problem, links)
        and are_earliest_ends(problem, position, earliest_ends, max_unplaced) {
      is_swept(problem, position, found[first_own..], result, max_unplaced)
    }
  }

  claim every answers: Answers {
    if succeeds and were_given(answers) and all_pass(answers, old found) {
      all_pass(answers, found)
    }
  }

  top_rank = earliest_ends.size - 1
  floor = earliest_ends[max(position - max_unplaced, 0)]
  var start = first_target(links.low_bits[position], links.modulus, floor), limit = links.area.end
  prove every problem: Problem {
    if problem.links == links
        and are_earliest_ends(problem, position, earliest_ends, max_unplaced) {
      are_ranked(problem, position, [], start, max_unplaced)
    }
  } by {
    none_rank_below_floor(problem, position, earliest_ends, start, max_unplaced)
  }

  while start < limit {
    invariant (old found).is_prefix_of(found) and floor <= start
    invariant are_own(links, position, found[first_own..], start)
    invariant follow(found[first_own..], earliest_ends, links.area)
    invariant may_stop(found[first_own..], limit, top_rank, links.area)
    invariant every problem: Problem {
      if fits_tests(problem, links)
          and are_earliest_ends(problem, position, earliest_ends, max_unplaced) {
        are_ranked(problem, position, found[first_own..], start, max_unplaced)
      }
    }

    spec own = found[first_own..]
    if test_target(links, position, start, record_size) is some(record) {
      rank = earliest_ends.partition_point(end => end <= start) - 1
      found.push(Ranked { position, record, rank })

      // No target beyond this record can rank higher or end sooner.
      if rank == top_rank { limit = min(limit, record.end) }
    }

    prove every problem: Problem {
      if fits_tests(problem, links)
          and are_earliest_ends(problem, position, earliest_ends, max_unplaced) {
        are_ranked(problem, position, found[first_own..], start + links.modulus, max_unplaced)
      }
    } by {
      ends_give_ranks(problem, position, earliest_ends, max_unplaced)
      ranking_advances(problem, position, own, found[first_own..], Size(start), max_unplaced)
    }

    start += links.modulus
  }

  rest = Untested { start, rank: top_rank }
  prove every problem: Problem {
    if problem.links == links
        and are_earliest_ends(problem, position, earliest_ends, max_unplaced) {
      has_one_rank(problem, position, rest)
    }
  } by {
    ends_give_ranks(problem, position, earliest_ends, max_unplaced)
  }

  rest
}

fn note_ends(edit earliest_ends: List<Size>, own: [Ranked], area: ProofOnly<Span>) {
  proved require rise_within(earliest_ends, area) and follow(own, earliest_ends, area)
  claim rise_within(earliest_ends, area) and are_noted(own, old earliest_ends, earliest_ends)

  for done, target in own {
    invariant rise_within(earliest_ends, area) and follow(own, earliest_ends, area)
    invariant are_noted(own[..done], old earliest_ends, earliest_ends)

    placed = target.rank + 1
    if placed == earliest_ends.size {
      earliest_ends.push(target.record.end)
    } else {
      earliest_ends[placed] = min(earliest_ends[placed], target.record.end)
    }
  }
}

// Keeps each target that ends before some later link's survivor of the next rank. It tests the
// remaining targets only as far as those survivors leave room.
fn sweep_backward<E>(
  links: Links,
  take sweep: Sweep,
  record_size: fn(Size, Size) -> Size? fails E,
) -> List<List<Span>> {
  proved require keeps_low_bits(links, sweep)
  claim if succeeds { result.size == links.low_bits.size }
  claim if succeeds {
    every i in 0..result.size {
      every target in result[i] { has_low_bits(links, i, target.start) }
    }
  }

  claim every answers: Answers {
    if succeeds and were_given(answers) and all_pass(answers, sweep.found) {
      every i in 0..result.size {
        every target in result[i] { answers.at(i, target.start) == target.size() }
      }
    }
  }

  // Item n is the latest start of a later link's survivor of rank n. No record ends by 0, so that
  // stands for none. The end of the area follows the last rank, and nothing follows that.
  var latest_starts = List.filled(sweep.most_placed + 2, 0)
  latest_starts[sweep.most_placed] = links.area.end

  var kept = List.filled(sweep.untested.size, List<Span>())
  for position, untested in reverse sweep.untested {
    invariant every answers: Answers {
      if were_given(answers) and all_pass(answers, old sweep.found) {
        all_pass(answers, sweep.found) and every i in 0..kept.size, target in kept[i] {
          answers.at(i, target.start) == target.size()
        }
      }
    }

    first_own = (sweep.found.find_last_where(target => target.position != position) else -1) + 1
    var own = sweep.found.split_off(first_own), start = untested.start
    while start < latest_starts[untested.rank + 1] {
      invariant has_low_bits(links, position, start)
      invariant every target in own { has_low_bits(links, position, target.record.start) }
      invariant every target in own { target.position == position }
      invariant every answers: Answers {
        if were_given(answers) and all_pass(answers, old sweep.found) { all_pass(answers, own) }
      }

      if test_target(links, position, start, record_size) is some(record) {
        own.push(Ranked { position, record, rank: untested.rank })
      }

      start += links.modulus
    }

    own.retain(target => target.record.end <= latest_starts[target.rank + 1])
    for target in own {
      latest_starts[target.rank] = max(latest_starts[target.rank], target.record.start)
    }

    kept[position] = own.map(target => target.record)
  }

  kept
}

// Every test goes through here, so that claims can ask what it answered.
fn test_target<E>(
  links: Links,
  position: Size,
  start: Size,
  record_size: fn(Size, Size) -> Size? fails E,
) -> Span? {
  claim if succeeds and result is some(record) {
    start == record.start < record.end <= links.area.end
  }

  size = try record_size(position, start)
  if size == 0 or start + size > links.area.end { panic("a record is empty, or outside the area") }
  Span { start, end: start + size }
}

// Whether each test so far has agreed with these answers.
pub spec fn were_given(answers: Answers) -> Bool {
  every test_target(_, position, start, _) returned record {
    answers.at(position, start) == record?.size()
  }
}

spec fn all_pass(answers: Answers, found: [Ranked]) -> Bool {
  every target in found {
    answers.at(target.position, target.record.start) == target.record.size()
  }
}

// Whether the search could be solving this problem, for all that it has seen so far.
spec fn fits_tests(problem: Problem, links: Links) -> Bool {
  problem.links == links and were_given(problem.answers)
}

spec fn has_low_bits(links: Links, position: Int, offset: Int) -> Bool {
  0 <= position < links.low_bits.size
    and offset % links.modulus == links.low_bits[position] % links.modulus
}

spec fn keeps_low_bits(links: Links, sweep: Sweep) -> Bool {
  sweep.untested.size == links.low_bits.size
    and (every i in 0..sweep.untested.size { has_low_bits(links, i, sweep.untested[i].start) })
    and (every target in sweep.found { has_low_bits(links, target.position, target.record.start) })
}
