// Takes the table's links to a verdict on each, and states the spec's rules about the result.
import ./answers { Answers }
import ./readings
import ./targets { Modulus, Span }
import ./verdicts { Verdict, named_targets }

pub data Link {
  low_bits: Size,
  sequence: u64,  // Links were recorded in this order, and in the table's order if it's a tie.
}

// Returns the verdicts in the table's order. `record_size(link, offset)` tests a target of the link
// with that number, as `readings.survivors` describes.
pub fn recover<E>(
  links: [Link],
  modulus: Modulus,
  area: Span,
  record_size: fn(Size, Size) -> Size? fails E,
) -> List<Verdict> {
  claim if succeeds { result.size == links.size }

  // Every restored offset, and every candidate, has exactly the low bits that were stored.
  claim if succeeds {
    every i in 0..result.size { has_low_bits(result[i], links[i].low_bits, modulus) }
  }

  // Two distinct records are never assigned overlapping bytes.
  claim if succeeds { are_apart(result) }

  // Every restored record, and every candidate, passed its test with just that size.
  claim every answers: Answers {
    if succeeds and were_given(answers) { have_answered_sizes(result, answers) }
  }

  order = recording_order(links)
  in_order = readings.Links { low_bits: order.map(number => links[number].low_bits), modulus, area }
  survivors = readings.survivors(
    in_order,
    (position, start) => test_target(order[position], start, record_size),
  )
  prove every answers: Answers {
    if were_given(answers) { readings.were_given(answers.in_order(order)) }
  }

  judged = judge_by_number(survivors, order)
  prove every answers: Answers {
    if were_given(answers) { have_answered_sizes(judged, answers) }
  } by {
    reordered = answers.in_order(order)
    prove readings.were_given(reordered)
    prove every i in 0..order.size, target in survivors[i] {
      reordered.at(i, target.start) == target.size()
    }

    unfold have_answered_sizes(judged, answers)
  }

  judged
}

// Every test goes through here, so that claims can ask what it answered.
fn test_target<E>(link: Size, start: Size, record_size: fn(Size, Size) -> Size? fails E) -> Size? {
  record_size(link, start)
}

// Whether each test so far has agreed with these answers, which are in the table's order.
pub spec fn were_given(answers: Answers) -> Bool {
  every test_target(link, start, _) returned size { answers.at(link, start) == size }
}

// Returns the links' numbers, in the order that their records were written.
fn recording_order(links: [Link]) -> List<Size> {
  claim result.size == links.size and is_numbering(result)

  var order = List.filled_by(links.size, number => Size(number))
  if links.is_sorted_by(link => link.sequence) { return order }

  order.sort_by(number => links[number].sequence)
  order
}

// Takes the survivors in recording order, and returns the verdicts in the table's.
fn judge_by_number(survivors: [List<Span>], order: [Size]) -> List<Verdict> {
  proved require order.size == survivors.size and is_numbering(order)
  claim result.size == survivors.size
  claim every number, verdict in result {
    verdict is :lost or any position in 0..order.size {
      order[position] == number and named_targets(verdict) == survivors[position]
    }
  }

  // A link with more than one surviving target is uncertain, with all its candidates.
  claim every position in 0..order.size {
    if survivors[position].size > 1 {
      result[order[position]] is :uncertain(candidates) and candidates == survivors[position]
    }
  }

  judged = verdicts.judge(survivors)
  var by_number = List.filled(judged.size, Verdict.lost)
  for position, verdict in judged { by_number[order[position]] = verdict }
  by_number
}

// Whether it has each number below its size just once.
spec fn is_numbering(order: [Size]) -> Bool {
  (every number in order { number < order.size })
    and (every i in 0..order.size, j in 0..i { order[i] != order[j] })
}

spec fn has_low_bits(verdict: Verdict, low_bits: Int, modulus: Modulus) -> Bool {
  every target in named_targets(verdict) { target.start % modulus == low_bits % modulus }
}

pub spec fn have_answered_sizes(judged: [Verdict], answers: Answers) -> Bool {
  opaque
  every link in 0..judged.size, target in named_targets(judged[link]) {
    answers.at(link, target.start) == target.end - target.start
  }
}

spec fn are_apart(judged: [Verdict]) -> Bool {
  every i in 0..judged.size, j in 0..judged.size { i == j or not overlap(judged[i], judged[j]) }
}

spec fn overlap(first: Verdict, second: Verdict) -> Bool {
  first is :restored(a) and second is :restored(b) and a.start < b.end and b.start < a.end
}
