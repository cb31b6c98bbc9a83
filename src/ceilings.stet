// Finds how far on in the file each link's record could start, by working back from the end.
//
// Going forward, a reading that takes a look-alike in place of a wiped header seems to be the best,
// until it runs out of file. Ceilings rule it out at once, as it leaves the later links no room.
//
// A ceiling may be too high, so any target that isn't tested is supposed to pass. That lets this
// test few of them, which matters since a disk is slow to read backward.
import ./model { Problem }
import ./proofs/ranks { best_size, matters, rank_at }
import ./readings { SearchSpace, fits_tests, has_low_bits, test_target }
import ./targets { Span, first_target }

// What the forward sweep has of the ceilings. It does without them for as long as that's cheaper.
pub type Ceilings =
  | unknown(wasted_tests: Int)  // Look-alikes have cost this many tests, which ceilings might save.
  | known(List<Int>)            // one for each link

// They aren't worth finding until look-alikes have cost about as much time as that takes.
pub fn Ceilings.are_due(self, link_count: Size) -> Bool {
  self is :unknown(wasted_tests) and wasted_tests > link_count / 4
}

// Returns an offset after which none of the link's survivors starts.
pub fn Ceilings.at(self, space: SearchSpace, position: Size) -> Int {
  claim every problem: Problem, max_unplaced: Size {
    if problem.space == space and @hold_for(problem, max_unplaced) {
      is_ceiling(problem, position, result, max_unplaced)
    }
  }

  match self {
    :unknown(_) => space.area.end
    :known(found) => found[position]
  }
}

pub spec fn Ceilings.hold_for(self, problem: Problem, max_unplaced: Int) -> Bool {
  if self is :known(found) { are_ceilings(problem, found, max_unplaced) }
}

// Returns an offset for each link, after which none of its survivors starts. For those before
// `first`, that's just the area's end. It supposes that a best reading leaves out at most
// `max_unplaced` links, and returns none if it sees that that's false.
pub fn find<E>(
  space: SearchSpace,
  first: Size,
  max_unplaced: Size,
  record_size: fn(Size, Size) -> Size? fails E,
) -> List<Int>? {
  claim every problem: Problem {
    if succeeds and fits_tests(problem, space) and result is some(found) {
      are_ceilings(problem, found, max_unplaced)
    }
  }

  count = space.low_bits.size
  var found = List.filled(count, Int(space.area.end))
  prove every problem: Problem, position: Size {
    if problem.space == space { is_ceiling(problem, position, space.area.end, max_unplaced) }
  } by {
    ranks.survivors_pass(problem, position)
  }

  // No reading that places n of the links so far starts after item n. It may well start sooner.
  var bounds: List<Size> = [space.area.end]
  var stride = 1, next_tested = count - 1
  for position in reverse first..count {
    invariant found.size == count and fall_from(bounds, space.area.end)
    invariant every problem: Problem {
      if fits_tests(problem, space) {
        are_ceilings(problem, found, max_unplaced)
          and bound_survivors(problem, position, bounds, max_unplaced)
      }
    }

    later_links = count - 1 - position
    limit = try bounds.get(max(later_links - max_unplaced, 0))
    highest = target_before(space, position, limit)
    var ceiling = highest

    // While the highest targets pass, tests can't lower the ceilings, so they're made less often.
    if position == next_tested {
      ceiling = last_passing(space, position, highest, record_size)
      stride = if ceiling == highest { min(2 * stride, max_unplaced + 1) } else { 1 }
      next_tested -= stride
    }

    spec old_bounds = bounds
    found[position] = ceiling
    raise_bounds(edit bounds, space, position, ceiling)
    prove every problem: Problem {
      if fits_tests(problem, space) {
        is_ceiling(problem, position, ceiling, max_unplaced)
          and bound_survivors(problem, position, bounds, max_unplaced)
      }
    } by {
      survivors_leave_room(problem, position, old_bounds, max_unplaced)
    }
  }

  found
}

// Tests the link's targets from `highest` down. If none passes, the result is before the area.
fn last_passing<E>(
  space: SearchSpace,
  position: Size,
  highest: Int,
  record_size: fn(Size, Size) -> Size? fails E,
) -> Int {
  require position < space.low_bits.size
  proved require is_target_or_negative(space, position, highest)
  claim if succeeds {
    result <= highest and is_target_or_negative(space, position, result)
  }

  claim every problem: Problem, record: Span {
    if succeeds and fits_tests(problem, space) and problem.passes(position, record) {
      not (result < record.start <= highest)
    }
  }

  var start = highest
  while start >= space.area.start {
    invariant start <= highest and is_target_or_negative(space, position, start)
    invariant every problem: Problem, record: Span {
      if fits_tests(problem, space) and problem.passes(position, record) {
        not (start < record.start <= highest)
      }
    }

    if test_target(space.area, space.numbers[position], start, record_size) is not none { break }
    start = target_before(space, position, start)
  }

  start
}

// Notes that the link may be placed at any of its targets up to `ceiling`. Of those that would lead
// the same number of links, only the latest counts.
fn raise_bounds(edit bounds: List<Size>, space: SearchSpace, position: Size, ceiling: Int) {
  require position < space.low_bits.size
  proved require fall_from(bounds, space.area.end) and ceiling < space.area.end
  proved require is_target_or_negative(space, position, ceiling)
  claim fall_from(bounds, space.area.end) and are_raised(old bounds, bounds)
  claim are_noted(space, position, ceiling, old bounds, bounds)

  var start = ceiling
  while start >= space.area.start {
    invariant fall_from(bounds, space.area.end)
    invariant are_raised(old bounds, bounds)
    invariant every count, later in old bounds, target in space.area.start..=ceiling {
      if has_low_bits(space, position, target) and start < target < later {
        can_start_from(bounds, count + 1, target)
      }
    }

    placed = bounds.partition_point(later => later > start)
    if placed == bounds.size {
      bounds.push(start)
      return
    }

    // The targets from the old bound up to this one would all lead the same number of links.
    old_bound = bounds[placed]
    bounds[placed] = start
    start = target_before(space, position, old_bound)
  }
}

// Returns the last offset before `limit` that has the link's low bits.
fn target_before(space: SearchSpace, position: Size, limit: Size) -> Int {
  require position < space.low_bits.size
  claim result < limit and is_target_or_negative(space, position, result)
  claim every target in 0..limit {
    if has_low_bits(space, position, target) { target <= result }
  }

  first_target(space.low_bits[position], space.modulus, limit) - space.modulus
}

pub spec fn is_ceiling(problem: Problem, position: Int, ceiling: Int, max_unplaced: Int) -> Bool {
  every record: Span {
    if matters(problem, position, record, max_unplaced) { record.start <= ceiling }
  }
}

spec fn are_ceilings(problem: Problem, found: [Int], max_unplaced: Int) -> Bool {
  opaque
  every position, ceiling in found { is_ceiling(problem, position, ceiling, max_unplaced) }
}

spec fn is_target_or_negative(space: SearchSpace, position: Int, offset: Int) -> Bool {
  offset < 0 or has_low_bits(space, position, offset)
}

// Whether each of the link's targets up to the ceiling may lead any reading that starts after it.
spec fn are_noted(
  space: SearchSpace,
  position: Int,
  ceiling: Int,
  old_bounds: [Size],
  bounds: [Size],
) -> Bool {
  every count, later in old_bounds, target in space.area.start..=ceiling {
    if has_low_bits(space, position, target) and target < later {
      can_start_from(bounds, count + 1, target)
    }
  }
}

spec fn fall_from(bounds: [Size], end: Size) -> Bool {
  bounds.size > 0
    and bounds[0] == end
    and every j in 0..bounds.size, i in 0..j { bounds[i] >= bounds[j] }
}

spec fn can_start_from(bounds: [Size], count: Int, offset: Int) -> Bool {
  0 <= count < bounds.size and offset <= bounds[count]
}

spec fn are_raised(old_bounds: [Size], bounds: [Size]) -> Bool {
  every count, start in old_bounds { can_start_from(bounds, count, start) }
}

// Whether each survivor of the links from `position` on starts by the bound for the rest of its
// reading.
spec fn bound_survivors(
  problem: Problem,
  position: Int,
  bounds: [Size],
  max_unplaced: Int,
) -> Bool {
  opaque
  every later in position..problem.space.low_bits.size, record: Span {
    if matters(problem, later, record, max_unplaced) {
      can_start_from(
        bounds,
        best_size(problem) - rank_at(problem, later, record.start),
        record.start,
      )
    }
  }
}

// A survivor ends by the start of the rest of its reading, which has most of the later links.
proof fn survivors_leave_room(
  problem: Problem,
  position: Size,
  bounds: [Size],
  max_unplaced: Size,
) {
  require fall_from(bounds, problem.space.area.end)
  require bound_survivors(problem, position + 1, bounds, max_unplaced)
  claim every record: Span {
    rest = best_size(problem) - rank_at(problem, position, record.start) - 1
    if matters(problem, position, record, max_unplaced) {
      problem.passes(position, record)
        and rest >= problem.space.low_bits.size - 1 - position - max_unplaced
        and can_start_from(bounds, rest, record.end)
    }
  } by {
    ranks.survivor_leads_on(problem, position, record)
  }
}
