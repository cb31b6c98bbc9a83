// Why the verdicts are the model's once they're back in the table's order.
part of recovery

spec fn are_judged_by_number(judged: [Verdict], survivors: [List<Span>], order: [Size]) -> Bool {
  opaque
  (every position, number in order {
    judged.get(number) is some(verdict) and follows_from(verdict, survivors, position)
  })
    and (every number, verdict in judged {
      verdict is :lost or any each in order { each == number }
    })
}

proof fn verdicts_are_right(
  judged: [Verdict],
  links: [Link],
  in_order: readings.Links,
  survivors: [List<Span>],
) {
  spec order = in_order.numbers

  require is_recording_order(order, links), judged.size == order.size, survivors.size == order.size
  require in_order.low_bits == order.map(number => links[number].low_bits)
  require are_judged_by_number(judged, survivors, order)

  claim every answers: Answers {
    if readings.are_all_survivors(survivors, in_order, answers) {
      have_answered_sizes(judged, answers)
        and are_verdicts(judged, links, in_order.modulus, in_order.area, answers)
    }
  } by {
    problem = Problem { links: in_order, answers }
    prove every position, number in order { problem.is_verdict(position, judged[number]) } by {
      verdicts.verdict_is_right(problem, survivors, position, judged[number])
    }

    prove every position in 0..order.size, record in survivors[position] {
      problem.passes(position, record)
    } by {
      // A survivor is part of a reading, and all of a reading's records pass.
      ranks.survivor_leads_on(problem, position, record)
    }
  }
}
