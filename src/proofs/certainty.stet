// Why a link's survivors, and its neighbors', are enough to tell whether all best readings agree.
import ../model { Placement, Problem, Reading }
import ../targets { Span }
import ./ranks

// Whether the record lies after every survivor of the earlier links, and before those of the later.
pub spec fn is_unopposed(problem: Problem, position: Int, record: Span) -> Bool {
  every other in 0..problem.space.low_bits.size, rival: Span {
    if problem.survives(other, rival) {
      (other >= position or rival.end <= record.start)
        and (other <= position or record.end <= rival.start)
    }
  }
}

pub proof fn certain_means_alone_and_unopposed(problem: Problem, position: Int, records: [Span]) {
  require problem.are_survivors(position, records)
  claim every record: Span {
    problem.is_certain(position, record)
      == (records == [record] and is_unopposed(problem, position, record))
  } by {
    if problem.is_certain(position, record) {
      certain_is_unopposed(problem, position, record)
    } else if records == [record] and is_unopposed(problem, position, record) {
      prove every best: Reading {
        if problem.is_best(best) { best.places(position, record) }
      } by {
        best_leaves_no_gap(problem, best, position, record)
      }
    }
  }
}

proof fn certain_is_unopposed(problem: Problem, position: Int, record: Span) {
  require problem.is_certain(position, record)
  claim problem.survives(position, record) and is_unopposed(problem, position, record)
  claim every rival: Span {
    if problem.survives(position, rival) { rival == record }
  }

  ranks.best_readings_have_best_size(problem)
}

// A reading that left this link out could be made longer.
proof fn best_leaves_no_gap(problem: Problem, best: Reading, position: Int, record: Span) {
  require problem.is_best(best), problem.passes(position, record)
  require is_unopposed(problem, position, record)
  claim any one in best.placed {
    one.position == position and problem.survives(position, one.record)
  }

  placed = best.placed
  prove every one in placed { problem.survives(one.position, one.record) }
  unfold problem.is_best(best)
  if every one in placed { one.position != position } {
    gap = placed.find_where(one => one.position > position) else placed.size
    longer = Reading { placed: placed[..gap] + [Placement { position, record }] + placed[gap..] }
    prove problem.is_reading(longer)
  }
}
