// The doubts about a count of links that's read from the file. It may be damaged, it may have lost
// its high bits as the offsets have, or it may never have been written.
import ./evidence { Evidence }
import ./layouts { Layout }
import ./stored
import ./tables { Table }
import ./verdicts { Verdict }

// A damaged count can fit in a huge file, and still ask for far more memory than there is. So past
// these limits, a count has to come from the layout. The first catches any damage to the top byte
// of a 32-bit count.
const max_trusted_links = (1 << 24) - 1
const max_trusted_entry_bytes = 1 << 30

pub data DoubtfulCount { count: u64 }
pub data BlankCount {}

// The file says `stated`, but a table of `raised` links would end just where its trailer starts.
pub data WrappedCount { stated: Size, raised: Size }

// The limits apply to the full count, even if the table is cut short.
pub fn is_doubtful(layout: Layout, table: Table) -> Bool {
  count = table.stated_count
  layout.table.count is :field(_)
    and (count > max_trusted_links or i128(count) * layout.entry.size > max_trusted_entry_bytes)
}

// Takes the verdicts on the links that the file counts.
pub fn find_wrap(evidence: Evidence, judged: [Verdict]) -> WrappedCount? {
  claim every contents: List<u8>, count: Size {
    if stored.describes(evidence, contents) {
      (result?.raised == count) == stored.is_unwrapped_count(count, judged, evidence, contents)
    }
  }

  claim every contents: List<u8> {
    if stored.describes(evidence, contents) and result is some(wrap) {
      wrap.stated == stored.link_count(evidence.layout, contents)
    }
  }

  (layout, table) = (evidence.layout, evidence.table)
  if table.state is not :whole { return none }
  :field(field) = layout.table.count else return none
  if layout.table.place is :before_end(_) { return none }

  spare_bytes = evidence.area.end - table.span.end
  if spare_bytes <= 0 or spare_bytes % layout.entry.size != 0 { return none }
  missing = spare_bytes / layout.entry.size
  if i128(missing) % (i128(1) << field.width()) != 0 { return none }

  // A record in those bytes shows that they aren't entries.
  if judged.any(verdict => verdict.has_target_from(table.span.end)) { return none }

  stated = Size(table.stated_count)
  WrappedCount { stated, raised: stated + missing }
}

// Whether the file counts no links in its whole table, though a record could have a byte outside
// it.
pub fn is_blank(evidence: Evidence) -> Bool {
  claim every contents: List<u8> {
    if stored.describes(evidence, contents) and evidence.table.state is :whole {
      result == stored.is_count_blank(evidence, contents)
    }
  }

  (layout, area, table) = (evidence.layout, evidence.area, evidence.table)
  layout.table.count is :field(_)
    and table.stated_count == 0
    and area.size() > 0
    and (area.start < table.span.start or table.span.end < area.end)
}
