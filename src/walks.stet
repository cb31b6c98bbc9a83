// Finds records that no link names, by stepping through a gap from each one to the next.
import io
import ./evidence { Evidence }
import ./recordings { Recording }
import ./stored
import ./targets { Span }

pub data Walk {
  gap: Span,
  found: List<Span>,
  unaccounted: Span,  // from the first failure to the gap's end, which may be no bytes
}

// Each record starts at the first aligned offset after the one before, and so does what's
// unaccounted.
pub spec fn Walk.follows_gap(self, evidence: Evidence) -> Bool {
  are_chained(@found, @gap, evidence)
    and @unaccounted.start == min(evidence.aligned(reached(@found, @gap, @found.size)), @gap.end)
    and @unaccounted.end == @gap.end
}

pub spec fn are_chained(found: [Span], gap: Span, evidence: Evidence) -> Bool {
  lie_in_order(found, gap)
    and every i, record in found { record.start == evidence.aligned(reached(found, gap, i)) }
}

pub spec fn lie_in_order(found: [Span], gap: Span) -> Bool {
  (every record in found { gap.start <= record.start < record.end <= gap.end })
    and every j in 0..found.size, i in 0..j { found[i].end <= found[j].start }
}

// Where the first `count` records end.
pub spec fn reached(found: [Span], gap: Span, count: Int) -> Int {
  if 1 <= count <= found.size { found[count - 1].end } else { gap.start }
}

// Each record passes its tests, and where the walk stops, none does that ends within the gap.
pub spec fn Walk.is_of(self, evidence: Evidence, contents: [u8]) -> Bool {
  opaque
  (every record in @found {
    stored.passes_alone(evidence.layout, contents, record.start, record.size())
  })
    and every size in 1..=@unaccounted.size() {
      not stored.passes_alone(evidence.layout, contents, @unaccounted.start, size)
    }
}

pub fn walk(edit recording: Recording, gap: Span) -> Walk {
  spec evidence = old recording.evidence
  spec header_size = evidence.layout.record.header_size
  claim recording.is_same_as(old recording)
  claim if succeeds { result.gap == gap and result.follows_gap(evidence) }
  claim every contents: List<u8> {
    if succeeds
        and io.holds(recording.name(), contents)
        and evidence.has_room(gap.start, gap.size()) {
      result.is_of(evidence, contents)
    }
  }

  // It reads one header for each found record, and at most one more.
  claim if succeeds {
    recording.bytes_read() <= (old recording).bytes_read() + (result.found.size + 1) * header_size
  }

  var found = List<Span>(), rest = without_padding(recording.evidence, gap)
  while recording.record_in(rest) is some(record) {
    invariant Walk { gap, found, unaccounted: rest }.follows_gap(evidence)

    found.push(record)
    rest = without_padding(recording.evidence, Span { start: record.end, end: gap.end })
  }

  Walk { gap, found, unaccounted: rest }
}

// Returns the part of the span from its first aligned offset on, which is empty if it has none.
pub fn without_padding(evidence: Evidence, span: Span) -> Span {
  Span { start: min(evidence.first_aligned(span.start), span.end), end: span.end }
}
