// Uses recording order to choose among the targets that pass the header tests.
//
// A reading of the file gives targets to some of the links, so that their records lie in recording
// order and share no bytes. The best readings place the most links, which is all of them unless
// the file is damaged. A target survives if some best reading uses it.
//
// This is a longest increasing subsequence. A forward sweep ranks each target by how many links
// can be placed before it, and a backward sweep keeps the targets that lead on to a best reading.
// Testing a target costs a read, so each sweep skips those that the neighboring links already rule
// out. The answer is the same as if all were tested.
import ./answers { Answers }
import ./targets { Modulus, Span, first_target }

pub data Links {
  low_bits: List<Size>,  // in recording order
  modulus: Modulus,
  area: Span,  // where records may lie
}

// A target that passed the header tests.
data Ranked {
  position: Size,  // of its link, in recording order
  record: Span,
  rank: Size,  // the most earlier links that can be placed before it
}

// Where the forward sweep stopped testing a link's targets. All the rest would have the same rank.
data Untested { start: Int, rank: Size }

data Sweep {
  found: List<Ranked>,       // by link, and then in file order
  untested: List<Untested>,  // one for each link
  most_placed: Size,
}

// Returns each link's surviving targets, in file order. `record_size(position, offset)` tests a
// target. It returns the size of the record there, which has to be positive and fit in the area.
pub fn survivors<E>(
  links: Links,
  record_size: fn(Size, Size) -> Size? fails E,
) -> List<List<Span>> {
  claim if succeeds { result.size == links.low_bits.size }
  claim if succeeds {
    every i in 0..result.size {
      every target in result[i] { has_low_bits(links, i, target.start) }
    }
  }

  claim every answers: Answers {
    if succeeds and were_given(answers) {
      every i in 0..result.size {
        every target in result[i] { answers.at(i, target.start) == target.size() }
      }
    }
  }

  // Half a wrap's worth of links is nearly free, as it seldom brings a second target within reach.
  wraps = links.area.size() / links.modulus + 1
  var max_unplaced = links.low_bits.size / wraps / 2
  loop {
    if take sweep_forward(links, max_unplaced, record_size) is some(sweep) {
      return sweep_backward(links, sweep, record_size)
    }

    max_unplaced = 2 * max_unplaced + 1
  }
}

// Ranks the targets, supposing that a best reading leaves out at most `max_unplaced` links, and
// returns none if that turns out to be false. Such a reading places all but that many of the links
// before each target, so targets that leave no room for them needn't be tested.
fn sweep_forward<E>(
  links: Links,
  max_unplaced: Size,
  record_size: fn(Size, Size) -> Size? fails E,
) -> Sweep? {
  claim if succeeds and result is some(sweep) { keeps_low_bits(links, sweep) }
  claim every answers: Answers {
    if succeeds and were_given(answers) and result is some(sweep) { all_pass(answers, sweep.found) }
  }

  // Item n is the earliest that a reading can end if it places n of the links so far.
  var earliest_ends: List<Size> = [links.area.start]
  var found = List<Ranked>(), untested = List<Untested>()
  for position, low_bits in links.low_bits {
    first_own = found.size
    top_rank = earliest_ends.size - 1
    floor = earliest_ends[max(position - max_unplaced, 0)]
    var start = first_target(low_bits, links.modulus, floor), limit = links.area.end
    while start < limit {
      if test_target(links, position, start, record_size) is some(record) {
        rank = earliest_ends.partition_point(end => end <= start) - 1
        found.push(Ranked { position, record, rank })

        // No target beyond this record can rank higher or end sooner.
        if rank == top_rank { limit = min(limit, record.end) }
      }

      start += links.modulus
    }

    untested.push(Untested { start, rank: top_rank })

    // This comes last, so that no target is ranked after another of the same link.
    for target in found[first_own..] { note_end(edit earliest_ends, target) }
    unplaced = untested.size - (earliest_ends.size - 1)
    if unplaced > max_unplaced { return none }
  }

  Sweep { found, untested, most_placed: earliest_ends.size - 1 }
}

// Keeps each target that ends before some later link's survivor of the next rank. It tests the
// remaining targets only as far as those survivors leave room.
fn sweep_backward<E>(
  links: Links,
  take sweep: Sweep,
  record_size: fn(Size, Size) -> Size? fails E,
) -> List<List<Span>> {
  proved require keeps_low_bits(links, sweep)
  claim if succeeds { result.size == links.low_bits.size }
  claim if succeeds {
    every i in 0..result.size {
      every target in result[i] { has_low_bits(links, i, target.start) }
    }
  }

  claim every answers: Answers {
    if succeeds and were_given(answers) and all_pass(answers, sweep.found) {
      every i in 0..result.size {
        every target in result[i] { answers.at(i, target.start) == target.size() }
      }
    }
  }

  // Item n is the latest start of a later link's survivor of rank n. No record ends by 0, so that
  // stands for none. The end of the area follows the last rank, and nothing follows that.
  var latest_starts = List.filled(sweep.most_placed + 2, 0)
  latest_starts[sweep.most_placed] = links.area.end

  var kept = List.filled(sweep.untested.size, List<Span>())
  for position, untested in reverse sweep.untested {
    invariant every answers: Answers {
      if were_given(answers) and all_pass(answers, old sweep.found) {
        all_pass(answers, sweep.found) and every i in 0..kept.size, target in kept[i] {
          answers.at(i, target.start) == target.size()
        }
      }
    }

    first_own = (sweep.found.find_last_where(target => target.position != position) else -1) + 1
    var own = sweep.found.split_off(first_own), start = untested.start
    while start < latest_starts[untested.rank + 1] {
      invariant has_low_bits(links, position, start)
      invariant every target in own { has_low_bits(links, position, target.record.start) }
      invariant every target in own { target.position == position }
      invariant every answers: Answers {
        if were_given(answers) and all_pass(answers, old sweep.found) { all_pass(answers, own) }
      }

      if test_target(links, position, start, record_size) is some(record) {
        own.push(Ranked { position, record, rank: untested.rank })
      }

      start += links.modulus
    }

    own.retain(target => target.record.end <= latest_starts[target.rank + 1])
    for target in own {
      latest_starts[target.rank] = max(latest_starts[target.rank], target.record.start)
    }

    kept[position] = own.map(target => target.record)
  }

  kept
}

// Every test goes through here, so that claims can ask what it answered.
fn test_target<E>(
  links: Links,
  position: Size,
  start: Size,
  record_size: fn(Size, Size) -> Size? fails E,
) -> Span? {
  claim if succeeds and result is some(record) {
    start == record.start < record.end <= links.area.end
  }

  size = try record_size(position, start)
  if size == 0 or start + size > links.area.end { panic("a record is empty, or outside the area") }
  Span { start, end: start + size }
}

// Whether each test so far has agreed with these answers.
pub spec fn were_given(answers: Answers) -> Bool {
  every test_target(_, position, start, _) returned record {
    answers.at(position, start) == record?.size()
  }
}

spec fn all_pass(answers: Answers, found: [Ranked]) -> Bool {
  every target in found {
    answers.at(target.position, target.record.start) == target.record.size()
  }
}

fn note_end(edit earliest_ends: List<Size>, target: Ranked) {
  placed = target.rank + 1
  if placed == earliest_ends.size {
    earliest_ends.push(target.record.end)
  } else {
    earliest_ends[placed] = min(earliest_ends[placed], target.record.end)
  }
}

spec fn has_low_bits(links: Links, position: Int, offset: Int) -> Bool {
  0 <= position < links.low_bits.size
    and offset % links.modulus == links.low_bits[position] % links.modulus
}

spec fn keeps_low_bits(links: Links, sweep: Sweep) -> Bool {
  sweep.untested.size == links.low_bits.size
    and (every i in 0..sweep.untested.size { has_low_bits(links, i, sweep.untested[i].start) })
    and (every target in sweep.found { has_low_bits(links, target.position, target.record.start) })
}
