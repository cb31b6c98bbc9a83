// Finds how far on in the file each link's record could start, by working back from the end.
//
// Going forward, a reading that takes a look-alike in place of a wiped header seems to be the best,
// until it runs out of file. Ceilings rule it out at once, as it leaves the later links no room.
//
// A ceiling may be too high, so any target that isn't tested is supposed to pass. That lets this
// test few of them, which matters since a disk is slow to read backward.
import ./model { Problem }
import ./proofs/ranks { best_size, matters, rank_at }
import ./readings { SearchSpace, fits_tests, has_low_bits, test_target }
import ./targets { Span, first_target }

// Returns an offset for each link, after which none of its survivors starts. For those before
// `first`, that's just the area's end. It supposes that a best reading leaves out at most
// `max_unplaced` links, and returns none if it sees that that's false.
pub fn find<E>(
  space: SearchSpace,
  first: Size,
  max_unplaced: Size,
  record_size: fn(Size, Size) -> Size? fails E,
) -> List<Int>? {
  claim every problem: Problem {
    if succeeds and fits_tests(problem, space) and result is some(found) {
      are_ceilings(problem, found, max_unplaced)
    }
  }

  count = space.low_bits.size
  var found = List.filled(count, Int(space.area.end))
  prove every problem: Problem, position: Size {
    if problem.space == space { is_ceiling(problem, position, space.area.end, max_unplaced) }
  } by {
    ranks.survivors_pass(problem, position)
  }

  // No reading that places n of the links so far starts after item n.
  var latest_starts: List<Size> = [space.area.end]
  var stride = 1, next_tested = count - 1
  for position in reverse first..count {
    invariant found.size == count and fall_from(latest_starts, space.area.end)
    invariant every problem: Problem {
      if fits_tests(problem, space) {
        are_ceilings(problem, found, max_unplaced)
          and bound_survivors(problem, position, latest_starts, max_unplaced)
      }
    }

    later_links = count - 1 - position
    limit = try latest_starts.get(max(later_links - max_unplaced, 0))
    highest = target_before(space, position, limit)
    var ceiling = highest

    // While the highest targets pass, tests can't lower the ceilings, so they're made less often.
    if position == next_tested {
      ceiling = last_passing(space, position, highest, record_size)
      stride = if ceiling == highest { min(2 * stride, max_unplaced + 1) } else { 1 }
      next_tested -= stride
    }

    spec old_starts = latest_starts
    found[position] = ceiling
    note_starts(edit latest_starts, space, position, ceiling)
    prove every problem: Problem {
      if fits_tests(problem, space) {
        is_ceiling(problem, position, ceiling, max_unplaced)
          and bound_survivors(problem, position, latest_starts, max_unplaced)
      }
    } by {
      survivors_leave_room(problem, position, old_starts, max_unplaced)
    }
  }

  found
}

// Tests the link's targets from `highest` down. If none passes, the result is before the area.
fn last_passing<E>(
  space: SearchSpace,
  position: Size,
  highest: Int,
  record_size: fn(Size, Size) -> Size? fails E,
) -> Int {
  require position < space.low_bits.size
  proved require is_target_or_negative(space, position, highest)
  claim if succeeds {
    result <= highest and is_target_or_negative(space, position, result)
  }

  claim every problem: Problem, record: Span {
    if succeeds and fits_tests(problem, space) and problem.passes(position, record) {
      not (result < record.start <= highest)
    }
  }

  var start = highest
  while start >= space.area.start {
    invariant start <= highest and is_target_or_negative(space, position, start)
    invariant every problem: Problem, record: Span {
      if fits_tests(problem, space) and problem.passes(position, record) {
        not (start < record.start <= highest)
      }
    }

    if test_target(space.area, space.numbers[position], start, record_size) is not none { break }
    start = target_before(space, position, start)
  }

  start
}

// Notes that the link may be placed at any of its targets up to `ceiling`. Of those that would lead
// the same number of links, only the latest counts.
fn note_starts(edit latest_starts: List<Size>, space: SearchSpace, position: Size, ceiling: Int) {
  require position < space.low_bits.size
  proved require fall_from(latest_starts, space.area.end) and ceiling < space.area.end
  proved require is_target_or_negative(space, position, ceiling)
  claim fall_from(latest_starts, space.area.end) and are_raised(old latest_starts, latest_starts)
  claim are_noted(space, position, ceiling, old latest_starts, latest_starts)

  var start = ceiling
  while start >= space.area.start {
    invariant fall_from(latest_starts, space.area.end)
    invariant are_raised(old latest_starts, latest_starts)
    invariant every count, later in old latest_starts, target in space.area.start..=ceiling {
      if has_low_bits(space, position, target) and start < target < later {
        can_start_from(latest_starts, count + 1, target)
      }
    }

    placed = latest_starts.partition_point(later => later > start)
    if placed == latest_starts.size {
      latest_starts.push(start)
      return
    }

    start = target_before(space, position, replace(edit latest_starts[placed], start))
  }
}

// Returns the last offset before `limit` that has the link's low bits.
fn target_before(space: SearchSpace, position: Size, limit: Size) -> Int {
  require position < space.low_bits.size
  claim result < limit and is_target_or_negative(space, position, result)
  claim every target in 0..limit {
    if has_low_bits(space, position, target) { target <= result }
  }

  first_target(space.low_bits[position], space.modulus, limit) - space.modulus
}

pub spec fn is_ceiling(problem: Problem, position: Int, ceiling: Int, max_unplaced: Int) -> Bool {
  every record: Span {
    if matters(problem, position, record, max_unplaced) { record.start <= ceiling }
  }
}

pub spec fn are_ceilings(problem: Problem, found: [Int], max_unplaced: Int) -> Bool {
  opaque
  every position, ceiling in found { is_ceiling(problem, position, ceiling, max_unplaced) }
}

spec fn is_target_or_negative(space: SearchSpace, position: Int, offset: Int) -> Bool {
  offset < 0 or has_low_bits(space, position, offset)
}

// Whether each of the link's targets up to the ceiling may lead any reading that starts after it.
spec fn are_noted(
  space: SearchSpace,
  position: Int,
  ceiling: Int,
  old_starts: [Size],
  starts: [Size],
) -> Bool {
  every count, later in old_starts, target in space.area.start..=ceiling {
    if has_low_bits(space, position, target) and target < later {
      can_start_from(starts, count + 1, target)
    }
  }
}

spec fn fall_from(starts: [Size], end: Size) -> Bool {
  starts.size > 0
    and starts[0] == end
    and every j in 0..starts.size, i in 0..j { starts[i] >= starts[j] }
}

spec fn can_start_from(starts: [Size], count: Int, offset: Int) -> Bool {
  0 <= count < starts.size and offset <= starts[count]
}

spec fn are_raised(old_starts: [Size], starts: [Size]) -> Bool {
  every count, start in old_starts { can_start_from(starts, count, start) }
}

// Whether each survivor of the links from `position` on starts by the item for the rest of its
// reading.
spec fn bound_survivors(
  problem: Problem,
  position: Int,
  starts: [Size],
  max_unplaced: Int,
) -> Bool {
  opaque
  every later in position..problem.space.low_bits.size, record: Span {
    if matters(problem, later, record, max_unplaced) {
      can_start_from(
        starts,
        best_size(problem) - rank_at(problem, later, record.start),
        record.start,
      )
    }
  }
}

// A survivor ends by the start of the rest of its reading, which has most of the later links.
proof fn survivors_leave_room(
  problem: Problem,
  position: Size,
  starts: [Size],
  max_unplaced: Size,
) {
  require fall_from(starts, problem.space.area.end)
  require bound_survivors(problem, position + 1, starts, max_unplaced)
  claim every record: Span {
    rest = best_size(problem) - rank_at(problem, position, record.start) - 1
    if matters(problem, position, record, max_unplaced) {
      problem.passes(position, record)
        and rest >= problem.space.low_bits.size - 1 - position - max_unplaced
        and can_start_from(starts, rest, record.end)
    }
  } by {
    ranks.survivor_leads_on(problem, position, record)
  }
}
