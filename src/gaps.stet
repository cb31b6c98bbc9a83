// The stretches of an area that nothing has taken.
import ./targets { Span }

// Returns each longest stretch of the area that has no byte of a taken span, in file order.
pub fn between(area: Span, take taken: List<Span>) -> List<Span> {
  taken.sort_by_int(span => span.start)
  var gaps = List<Span>(), start = area.start
  for span in taken {
    if span.size() == 0 { continue }  // An empty table doesn't split a gap.

    end = min(span.start, area.end)
    if start < end { gaps.push(Span { start, end }) }
    start = max(start, span.end)
  }

  if start < area.end { gaps.push(Span { start, end: area.end }) }
  gaps
}
