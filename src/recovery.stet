// Takes the table's links to a verdict on each, and states the spec's rules about the result.
part proofs/numbering

import ./answers { Answers }
import ./model { Problem }
import ./proofs/ranks
import ./readings { were_given }
import ./targets { Modulus, Span }
import ./verdicts { Verdict, follows_from, named_targets }

pub data Link {
  low_bits: Size,
  sequence: u64,  // Links were recorded in this order, and in the table's order if it's a tie.
}

// Two links, by their numbers in the table, that have the same sequence number.
pub data Tie { sequence: u64, first: Size, second: Size }

// Returns the verdicts in the table's order. `record_size(link, offset)` tests a target of the link
// with that number, as `readings.survivors` describes.
pub fn recover<E>(
  links: [Link],
  modulus: Modulus,
  area: Span,
  record_size: fn(Size, Size) -> Size? fails E,
) -> List<Verdict> {
  claim if succeeds { result.size == links.size }

  // Every restored offset, and every candidate, has exactly the low bits that were stored.
  claim if succeeds {
    every i in 0..result.size { has_low_bits(result[i], links[i].low_bits, modulus) }
  }

  // Two distinct records are never assigned overlapping bytes.
  claim if succeeds { are_apart(result) }

  // Every restored record, and every candidate, passed its test with just that size.
  claim every answers: Answers {
    if succeeds and were_given(answers) { have_answered_sizes(result, answers) }
  }

  // Each link gets the model's verdict. So one with more than one surviving target is uncertain,
  // with all its candidates, and one that the evidence settles is restored.
  claim every answers: Answers {
    if succeeds and were_given(answers) { are_verdicts(result, links, modulus, area, answers) }
  }

  order = recording_order(links)
  low_bits = order.map(number => links[number].low_bits)
  space = readings.SearchSpace { numbers: order, low_bits, modulus, area }
  survivors = readings.survivors(space, record_size)

  // Taking it apart frees the low bits before the verdicts need their memory.
  spec searched = space
  readings.SearchSpace { numbers, .. } = take space
  judged = judge_by_number(survivors, numbers)
  proof verdicts_are_right(judged, links, searched, survivors)
  judged
}

// Returns the links' numbers, in the order that their records were written.
fn recording_order(links: [Link]) -> List<Size> {
  claim is_recording_order(result, links)

  var order = List.filled_by(links.size, number => Size(number))
  if links.is_sorted_by(link => link.sequence) { return order }

  order.sort_by(number => links[number].sequence)
  order
}

// Returns the lowest sequence number that's repeated, with the first two links that have it.
pub fn lowest_tie(links: [Link]) -> Tie? {
  claim (result is not none) == has_tie(links)
  claim if result is some(tie) { is_lowest_tie(tie, links) }

  sequence = try lowest_repeat(links.map(link => link.sequence))
  first = links.find_where(link => link.sequence == sequence) else panic("a link has it")
  gap = links[first + 1..].find_where(link => link.sequence == sequence) else panic("it's repeated")
  Tie { sequence, first, second: first + 1 + gap }
}

fn lowest_repeat(take values: List<u64>) -> u64? {
  claim every j in 0..(old values).size, i in 0..j {
    if (old values)[i] == (old values)[j] { result is some(lowest) and lowest <= (old values)[i] }
  }

  claim if result is some(lowest) {
    any j in 0..(old values).size, i in 0..j {
      (old values)[i] == lowest and (old values)[j] == lowest
    }
  }

  values.sort()
  for i in 1..values.size {
    if values[i - 1] == values[i] { return values[i] }
  }

  none
}

// Takes the survivors in recording order, and returns the verdicts in the table's.
fn judge_by_number(survivors: [List<Span>], order: [Size]) -> List<Verdict> {
  proved require order.size == survivors.size and is_numbering(order)
  claim result.size == survivors.size
  claim are_judged_by_number(result, survivors, order)

  // A link with more than one surviving target is uncertain, with all its candidates.
  claim every position in 0..order.size {
    if survivors[position].size > 1 {
      result[order[position]] is :uncertain(candidates) and candidates == survivors[position]
    }
  }

  judged = verdicts.judge(survivors)
  var by_number = List.filled(judged.size, Verdict.lost)
  for position, verdict in judged { by_number[order[position]] = verdict }
  by_number
}

// The model counts links in recording order, but these arguments are all in the table's.
pub spec fn are_verdicts(
  judged: [Verdict],
  links: [Link],
  modulus: Modulus,
  area: Span,
  answers: Answers,
) -> Bool {
  opaque
  judged.size == links.size and any order: List<Size> {
    is_recording_order(order, links) and every position, number in order {
      space = readings.SearchSpace {
        numbers: order,
        low_bits: order.map(each => links[each].low_bits),
        modulus,
        area,
      }

      Problem { space, answers }.is_verdict(position, judged[number])
    }
  }
}

// Whether it has every link, by sequence number and then in the table's order.
spec fn is_recording_order(order: [Size], links: [Link]) -> Bool {
  order.size == links.size and is_numbering(order) and every j in 0..order.size, i in 0..j {
    (earlier, later) = (links[order[i]].sequence, links[order[j]].sequence)
    earlier < later or (earlier == later and order[i] < order[j])
  }
}

pub spec fn has_tie(links: [Link]) -> Bool {
  opaque
  any j in 0..links.size, i in 0..j { links[i].sequence == links[j].sequence }
}

// No lower sequence number is repeated, and these are the first two links that have this one.
pub spec fn is_lowest_tie(tie: Tie, links: [Link]) -> Bool {
  opaque
  tie.first < tie.second < links.size
    and (every i in 0..=tie.second {
      (links[i].sequence == tie.sequence) == (i == tie.first or i == tie.second)
    })
    and every j in 0..links.size, i in 0..j {
      if links[i].sequence == links[j].sequence { tie.sequence <= links[i].sequence }
    }
}

// Whether it has each number below its size just once.
spec fn is_numbering(order: [Size]) -> Bool {
  (every number in order { number < order.size })
    and (every i in 0..order.size, j in 0..i { order[i] != order[j] })
}

pub spec fn has_low_bits(verdict: Verdict, low_bits: Int, modulus: Modulus) -> Bool {
  every target in named_targets(verdict) { target.start % modulus == low_bits % modulus }
}

pub spec fn have_answered_sizes(judged: [Verdict], answers: Answers) -> Bool {
  opaque
  every link in 0..judged.size, target in named_targets(judged[link]) {
    answers.at(link, target.start) == target.end - target.start
  }
}

pub spec fn are_apart(judged: [Verdict]) -> Bool {
  every i in 0..judged.size, j in 0..judged.size { i == j or not overlap(judged[i], judged[j]) }
}

spec fn overlap(first: Verdict, second: Verdict) -> Bool {
  first is :restored(a) and second is :restored(b) and a.start < b.end and b.start < a.end
}
