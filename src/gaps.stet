// The stretches of an area that nothing has taken.
import ./targets { Span }

// Returns each longest stretch of the area that has no byte of a taken span, in file order.
pub fn between(area: Span, take taken: List<Span>) -> List<Span> {
  claim are_separate(result)
  claim every offset: Size {
    covers(result, offset) == (area.has(offset) and not covers(old taken, offset))
  }

  taken.sort_by_int(span => span.start)
  var gaps = List<Span>(), start = area.start
  for done, span in taken {
    invariant area.start <= start and are_separate(gaps) and every gap in gaps { gap.end < start }
    invariant every i in 0..done { taken[i].start == taken[i].end or taken[i].end <= start }
    invariant every gap in gaps, i in done..taken.size { gap.end <= taken[i].start }
    invariant every offset: Size {
      if offset < start {
        covers(gaps, offset) == (area.has(offset) and not covers(taken[..done], offset))
      }
    }

    if span.size() == 0 { continue }  // An empty table doesn't split a gap.

    end = min(span.start, area.end)
    if start < end { gaps.push(Span { start, end }) }
    start = max(start, span.end)
  }

  if start < area.end { gaps.push(Span { start, end: area.end }) }
  gaps
}

pub spec fn covers(spans: [Span], offset: Int) -> Bool {
  any span in spans { span.has(offset) }
}

// None is empty, they're in file order, and no two touch.
pub spec fn are_separate(spans: [Span]) -> Bool {
  (every span in spans { span.start < span.end })
    and every j in 0..spans.size, i in 0..j { spans[i].end < spans[j].start }
}
