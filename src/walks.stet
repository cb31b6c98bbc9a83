// Finds records that no link names, by stepping through a gap from each one to the next.
import ./evidence { Evidence }
import ./recordings { Recording }
import ./targets { Span }

pub data Walk {
  found: List<Span>,
  unaccounted: Span,  // from the first failure to the gap's end, which may be no bytes
}

pub fn walk(edit recording: Recording, gap: Span) -> Walk {
  var found = List<Span>(), rest = without_padding(recording.evidence, gap)
  while recording.record_in(rest) is some(record) {
    found.push(record)
    rest = without_padding(recording.evidence, Span { start: record.end, end: gap.end })
  }

  Walk { found, unaccounted: rest }
}

// Returns the part of the span from its first aligned offset on, which is empty if it has none.
pub fn without_padding(evidence: Evidence, span: Span) -> Span {
  Span { start: min(evidence.first_aligned(span.start), span.end), end: span.end }
}
