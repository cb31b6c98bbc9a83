// What the commands write: the two indexes, and the lines about the table, links, gaps and
// --from offsets.
//
// The wide index is "WIDEIDX1" and the count of links, and then each link's offset and size, in the
// table's order. The record index is "WIDEREC1" and the count of records, and then each one's
// offset, size and link, in file order. Every number has 64 bits, little-endian.
import big { Nat }
import ./evidence { Outcome }
import ./inventories { Inventory, Row }
import ./tables { Table }
import ./targets { Span }
import ./verdicts { Verdict }
import ./walks { Walk }

const wide_magic = "WIDEIDX1"
const record_magic = "WIDEREC1"
const no_offset = u64.max_value()
const no_link = u64.max_value()

pub fn is_index_magic(bytes: [u8]) -> Bool {
  bytes == wide_magic.bytes or bytes == record_magic.bytes
}

pub fn wide_index(verdicts: [Verdict]) -> List<u8> {
  // The index holds each restored record exactly, and no offset for any other link.
  claim is_index_of(result, verdicts)

  var index = copy wide_magic.bytes
  index.put_le64(u64(verdicts.size))
  for done, verdict in verdicts {
    invariant index.size == 16 + 16 * done
    invariant every link in 0..done { has_entry(index, 16 + 16 * link, verdicts[link]) }

    if verdict is :restored(record) {
      index.put_le64(u64(record.start))
      index.put_le64(u64(record.size()))
    } else {
      index.put_le64(no_offset)
      index.put_le64(0)
    }
  }

  index
}

pub spec fn is_index_of(index: [u8], verdicts: [Verdict]) -> Bool {
  opaque
  index.size == 16 + 16 * verdicts.size
    and appears_at(index, "WIDEIDX1", 0)
    and (index.le64(8) is some(count) and count == verdicts.size)
    and (every link in 0..verdicts.size { has_entry(index, 16 + 16 * link, verdicts[link]) })
}

spec fn has_entry(index: [u8], at: Int, verdict: Verdict) -> Bool {
  if verdict is :restored(record) {
    index.le64(at) == u64(record.start) and index.le64(at + 8) == u64(record.end - record.start)
  } else {
    index.le64(at) == u64.max_value() and index.le64(at + 8) == 0
  }
}

pub fn record_index(rows: [Row]) -> List<u8> {
  claim is_record_index_of(result, rows)

  var index = copy record_magic.bytes
  index.put_le64(u64(rows.size))
  for done, row in rows {
    invariant index.size == 16 + 24 * done
    invariant every i in 0..done { has_row(index, 16 + 24 * i, rows[i]) }

    index.put_le64(u64(row.record.start))
    index.put_le64(u64(row.record.size()))
    index.put_le64(if row.link is some(link) { u64(link) } else { no_link })
  }

  index
}

pub spec fn is_record_index_of(index: [u8], rows: [Row]) -> Bool {
  opaque
  index.size == 16 + 24 * rows.size
    and appears_at(index, "WIDEREC1", 0)
    and (index.le64(8) is some(count) and count == rows.size)
    and (every i in 0..rows.size { has_row(index, 16 + 24 * i, rows[i]) })
}

spec fn has_row(index: [u8], at: Int, row: Row) -> Bool {
  index.le64(at) == u64(row.record.start)
    and index.le64(at + 8) == u64(row.record.end - row.record.start)
    and index.le64(at + 16) == (if row.link is some(link) { u64(link) } else { u64.max_value() })
}

// It's empty for a whole table.
pub fn table_line(table: Table) -> Text {
  match table.state {
    :whole => ""
    :cut_short => "table: cut short: {table.whole_entries} of {table.stated_count}\n"
    :not_found => "table: not found\n"
  }
}

pub fn walk_lines(walk: Walk) -> Text {
  spec rest = walk.unaccounted
  claim if rest.start < rest.end {
    result.ends_with("unaccounted: {rest.start}+{rest.size()}\n")
  }

  claim result.is_empty() == (walk.found.is_empty() and rest.start == rest.end)

  var lines = ""
  if walk.found.first() is some(first) and walk.found.last() is some(last) {
    noun = if walk.found.size == 1 { "record" } else { "records" }
    extent = Span { start: first.start, end: last.end }
    lines.add("found {walk.found.size} {noun}: {describe(extent)}\n")
  }

  if walk.unaccounted.size() > 0 { lines.add("unaccounted: {describe(walk.unaccounted)}\n") }
  lines
}

pub fn missed_line(offset: Nat) -> Text {
  claim result == "no record at {offset.value()}\n"

  "no record at {offset.decimal()}\n"
}

pub fn verdict_line(link: Size, low_bits: Size, verdict: Verdict) -> Text {
  claim is_line_of(result, link, low_bits, verdict)

  finding: Text = match verdict {
    :restored(record) => "restored: {describe(record)}"
    :uncertain(records) => "uncertain: " + records.map(describe).join(", ")
    :contested(record) => "contested: {describe(record)}"
    :lost => "lost"
  }

  "link {link} (stored {low_bits}): {finding}\n"
}

// Whether the line names the link, its verdict and all its candidates.
spec fn is_line_of(line: Str, link: Size, low_bits: Size, verdict: Verdict) -> Bool {
  opaque
  match verdict {
    :restored(record) =>
      line == "link {link} (stored {low_bits}): restored: {record.start}+{record.size()}\n"
    :uncertain(records) => {
      listed = records.map(record => "{record.start}+{record.end - record.start}").join(", ")
      line == "link {link} (stored {low_bits}): uncertain: " + listed + "\n"
    }
    :contested(record) =>
      line == "link {link} (stored {low_bits}): contested: {record.start}+{record.size()}\n"
    :lost => line == "link {link} (stored {low_bits}): lost\n"
  }
}

// Says how one target fared in its own tests.
pub fn outcome_line(start: Size, outcome: Outcome) -> Text {
  match outcome {
    :rejected(rejection) => "{start}: {rejection.reason}\n"
    :passes(size) => "{start}+{size}: passes\n"
  }
}

// Says what became of one target, given its own tests' outcome and the verdict on its link.
pub fn target_line(start: Size, outcome: Outcome, verdict: Verdict) -> Text {
  match outcome {
    :rejected(_) => outcome_line(start, outcome)
    :passes(size) if verdict.has_target(start) => "{start}+{size}: survives\n"
    :passes(size) => "{start}+{size}: doesn't fit among the neighboring links\n"
  }
}

fn describe(record: Span) -> Text { "{record.start}+{record.size()}" }

pub fn summary(verdicts: [Verdict]) -> Text {
  links = verdicts.size.with_noun("link", "links")
  restored = verdicts.count(verdict => verdict is :restored(_))
  uncertain = verdicts.count(verdict => verdict is :uncertain(_))
  contested = verdicts.count(verdict => verdict is :contested(_))
  lost = verdicts.count(verdict => verdict is :lost)
  "{links}: {restored} restored, {uncertain} uncertain, {contested} contested, {lost} lost"
}

pub fn inventory_summary(inventory: Inventory) -> Text {
  found = inventory.found_count().with_noun("record", "records")
  unaccounted = inventory.unaccounted_bytes().with_noun("byte", "bytes")
  "{found} found, {unaccounted} unaccounted"
}
