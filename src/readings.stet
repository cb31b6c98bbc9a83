// Uses recording order to choose among the targets that pass the header tests.
//
// A reading of the file gives targets to some of the links, so that their records lie in recording
// order and share no bytes. The best readings place the most links, which is all of them unless
// the file is damaged. A target survives if some best reading uses it.
//
// This is a longest increasing subsequence. A forward sweep ranks each target by how many links
// can be placed before it, and a backward sweep keeps the targets that lead on to a best reading.
import ./targets { Modulus, Span, first_target }

pub data Links {
  low_bits: List<Size>,  // in recording order
  modulus: Modulus,
  area: Span,  // where records may lie
}

// A target that passed the header tests.
data Ranked {
  position: Size,  // of its link, in recording order
  record: Span,
  rank: Size,  // the most earlier links that can be placed before it
}

// Returns each link's surviving targets, in file order. `record_size(position, offset)` tests a
// target. It returns the size of the record there, which has to be positive and fit in the area.
pub fn survivors<E>(
  links: Links,
  record_size: fn(Size, Size) -> Size? fails E,
) -> List<List<Span>> {
  tested claim if succeeds { result.size == links.low_bits.size }
  tested claim if succeeds {
    every i in 0..result.size {
      every target in result[i] { has_low_bits(links, i, target) }
    }
  }

  // Item n is the earliest that a reading can end if it places n of the links so far.
  var earliest_ends: List<Size> = [links.area.start]
  var found = List<Ranked>()
  for position, low_bits in links.low_bits {
    first_found = found.size
    first = first_target(low_bits, links.modulus, links.area.start)
    for start in first..links.area.end by links.modulus {
      size = record_size(position, start) else continue
      rank = earliest_ends.partition_point(end => end <= start) - 1
      found.push(Ranked { position, record: Span { start, end: start + size }, rank })
    }

    // This comes last, so that no target is ranked after another of the same link.
    for target in found[first_found..] { note_end(edit earliest_ends, target) }
  }

  // Item n is the latest start of a later link's survivor of rank n. No record ends by 0, so that
  // stands for none.
  var latest_starts = List.filled(earliest_ends.size - 1, 0) + [links.area.end]
  var kept = List.filled(links.low_bits.size, List<Span>())
  for position in reverse 0..kept.size {
    var first_own = found.size
    while first_own > 0 and found[first_own - 1].position == position { first_own -= 1 }
    var own = found.split_off(first_own)
    own.retain(target => target.record.end <= latest_starts[target.rank + 1])
    for target in own {
      latest_starts[target.rank] = max(latest_starts[target.rank], target.record.start)
    }

    kept[position] = own.map(target => target.record)
  }

  kept
}

fn note_end(edit earliest_ends: List<Size>, target: Ranked) {
  placed = target.rank + 1
  if placed == earliest_ends.size {
    earliest_ends.push(target.record.end)
  } else {
    earliest_ends[placed] = min(earliest_ends[placed], target.record.end)
  }
}

spec fn has_low_bits(links: Links, position: Int, target: Span) -> Bool {
  0 <= position < links.low_bits.size
    and target.start % links.modulus == links.low_bits[position] % links.modulus
}
