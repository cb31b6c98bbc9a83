// Why the verdicts are the model's once they're back in the table's order.
part of recovery

spec fn are_judged_by_number(judged: [Verdict], survivors: [List<Span>], order: [Size]) -> Bool {
  opaque
  (every position, number in order {
    judged.get(number) is some(verdict) and follows_from(verdict, survivors, position)
  })
    and (every number, verdict in judged {
      verdict is :lost or any each in order { each == number }
    })
}

proof fn verdicts_are_right(
  judged: [Verdict],
  links: [Link],
  space: readings.SearchSpace,
  survivors: [List<Span>],
) {
  spec order = space.numbers

  require is_recording_order(order, links), judged.size == order.size, survivors.size == order.size
  require space.low_bits == order.map(number => links[number].low_bits)
  require are_judged_by_number(judged, survivors, order)

  claim every answers: Answers {
    if readings.are_all_survivors(survivors, space, answers) {
      have_answered_sizes(judged, answers)
        and are_verdicts(judged, links, space.modulus, space.area, answers)
    }
  } by {
    problem = Problem { space, answers }
    prove every position, number in order { problem.is_verdict(position, judged[number]) } by {
      verdicts.verdict_is_right(problem, survivors, position, judged[number])
    }

    prove every position in 0..order.size, record in survivors[position] {
      problem.passes(position, record)
    } by {
      // A survivor is part of a reading, and all of a reading's records pass.
      ranks.survivor_leads_on(problem, position, record)
    }
  }
}

pub proof fn verdicts_are_unique(
  judged: [Verdict],
  other: [Verdict],
  links: [Link],
  modulus: Modulus,
  area: Span,
  answers: Answers,
) {
  require are_verdicts(judged, links, modulus, area, answers)
  require are_verdicts(other, links, modulus, area, answers)
  claim judged == other

  prove every a: List<Size>, b: List<Size> {
    if is_recording_order(a, links) and is_recording_order(b, links) { a == b }
  } by {
    order_is_unique(a, b, links)
  }

  prove every order: List<Size> {
    if is_recording_order(order, links) { judged == other }
  } by {
    space = readings.SearchSpace {
      numbers: order,
      low_bits: order.map(each => links[each].low_bits),
      modulus,
      area,
    }

    problem = Problem { space, answers }
    prove every position, number in order { judged[number] == other[number] } by {
      verdict_is_unique(problem, position, judged[number], other[number])
    }

    pigeonhole_in_range(order, number => number, 0, order.size)
  }
}

proof fn order_is_unique(a: [Size], b: [Size], links: [Link]) {
  require is_recording_order(a, links), is_recording_order(b, links)
  claim a == b

  pigeonhole_in_range(a, number => number, 0, links.size)
  pigeonhole_in_range(b, number => number, 0, links.size)
  same_members_sorted(
    a,
    b,
    (i, j) => (links.get(i)?.sequence else 0, i) < (links.get(j)?.sequence else 0, j),
  )
}

proof fn verdict_is_unique(problem: Problem, position: Int, a: Verdict, b: Verdict) {
  require problem.is_verdict(position, a), problem.is_verdict(position, b)
  claim a == b

  same_members_sorted(named_targets(a), named_targets(b), (x, y) => x.start < y.start)
}
