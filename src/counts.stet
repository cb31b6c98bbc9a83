// Notices a count of links that has lost its high bits, as the offsets have, or was never written.
import ./evidence { Evidence }
import ./stored
import ./verdicts { Verdict }

// The file says `stated`, but a table of `raised` links would end just where its trailer starts.
pub data WrappedCount { stated: Size, raised: Size }

// Takes the verdicts on the links that the file counts.
pub fn find_wrap(evidence: Evidence, judged: [Verdict]) -> WrappedCount? {
  claim every contents: List<u8>, count: Size {
    if stored.describes(evidence, contents) {
      (result?.raised == count) == stored.is_unwrapped_count(count, judged, evidence, contents)
    }
  }

  claim every contents: List<u8> {
    if stored.describes(evidence, contents) and result is some(wrap) {
      wrap.stated == stored.link_count(evidence.layout, contents)
    }
  }

  (layout, table) = (evidence.layout, evidence.table)
  if evidence.table_state is not :whole { return none }
  :field(field) = layout.table.count else return none
  if layout.table.place is :before_end(_) { return none }

  spare_bytes = evidence.area.end - table.end
  if spare_bytes <= 0 or spare_bytes % layout.entry.size != 0 { return none }
  missing = spare_bytes / layout.entry.size
  if i128(missing) % (i128(1) << field.width()) != 0 { return none }

  // A record in those bytes shows that they aren't entries.
  if judged.any(verdict => verdict.has_target_from(table.end)) { return none }

  stated = (table.size() - layout.table.header_size) / layout.entry.size
  WrappedCount { stated, raised: stated + missing }
}

// Whether the file counts no links in its whole table, though a record could have a byte outside
// it.
pub fn is_blank(evidence: Evidence) -> Bool {
  claim every contents: List<u8> {
    if stored.describes(evidence, contents) and evidence.table_state is :whole {
      result == stored.is_count_blank(evidence, contents)
    }
  }

  (layout, area, table) = (evidence.layout, evidence.area, evidence.table)
  layout.table.count is :field(_)
    and table.size() == layout.table.header_size
    and area.size() > 0
    and (area.start < table.start or table.end < area.end)
}
