// What's promised of an inventory. Only claims use this module.
import big { Nat }
import ./evidence { Evidence }
import ./from_offsets { is_among }
import ./gaps { are_separate, covers }
import ./inventories { Inventory, Row }
import ./proofs/coverage
import ./proofs/reruns
import ./recovery { Link }
import ./stored
import ./targets { Span }
import ./verdicts { Verdict }
import ./walks { Walk }

// All that's promised of a salvage with these --from offsets, where `contents` is the whole file.
pub spec fn is_salvage(
  inventory: Inventory,
  from: [Nat],
  links: [Link],
  judged: [Verdict],
  evidence: Evidence,
  contents: [u8],
) -> Bool {
  opaque
  stored.is_recovery(links, judged, evidence, contents)
    and evidence.layout.record.gives_size()
    and is_inventory(inventory, from, judged, evidence)
    and are_of_file(inventory.walks, from, evidence, contents)
    and are_apart(inventory.rows, evidence)
    and accounts_for_area(inventory, evidence)
}

// The table is whole, every link is restored, nothing is unaccounted and no offset is missed.
pub spec fn is_complete(inventory: Inventory, judged: [Verdict], evidence: Evidence) -> Bool {
  opaque
  evidence.table.state is :whole
    and (every verdict in judged { verdict is :restored(_) })
    and (every walk in inventory.walks { walk.unaccounted.start == walk.unaccounted.end })
    and inventory.missed.size == 0
}

// Whether it has the walks of each gap that isn't all padding, a row for just the restored and the
// found records, and the --from offsets that start no row.
pub spec fn is_inventory(
  inventory: Inventory,
  from: [Nat],
  judged: [Verdict],
  evidence: Evidence,
) -> Bool {
  opaque
  are_rows(inventory.rows, judged, inventory.walks)
    and are_missed(inventory.missed, from, inventory.rows)
    and any free: List<Span> {
      are_gaps(free, judged, evidence)
        and are_walks(inventory.walks, free, evidence)
        and every walk in inventory.walks { free.has(walk.room) or is_among(walk.room.start, from) }
    }
}

// Each --from offset either starts a row or is missed, and never both. They're listed lowest first.
pub spec fn are_missed(missed: [Nat], from: [Nat], rows: [Row]) -> Bool {
  opaque
  from_offsets.are_rising(missed) and every offset: Nat {
    missed.has(offset)
      == (from.has(offset) and not any row in rows { row.record.start == offset.value() })
  }
}

// Each walk finds what the file holds, and no record at a --from offset is left unaccounted.
pub spec fn are_of_file(walked: [Walk], from: [Nat], evidence: Evidence, contents: [u8]) -> Bool {
  opaque
  every walk in walked {
    walk.is_of(evidence, contents)
      and every offset in from { walk.hides_nothing_at(offset.value(), evidence, contents) }
  }
}

pub spec fn are_gaps(free: [Span], judged: [Verdict], evidence: Evidence) -> Bool {
  opaque
  are_separate(free) and every offset: Size {
    covers(free, offset)
      == (evidence.area.has(offset)
        and not evidence.table.span.has(offset)
        and not is_restored(offset, judged))
  }
}

pub spec fn is_restored(offset: Int, judged: [Verdict]) -> Bool {
  any verdict in judged { verdict is :restored(record) and record.has(offset) }
}

pub spec fn are_walks(walked: [Walk], free: [Span], evidence: Evidence) -> Bool {
  opaque
  (every walk in walked {
    any gap in free { walk.lies_in(gap, evidence) }
  })
    and (every gap in free {
      evidence.aligned(gap.start) >= gap.end or walks.cover(walked, gap)
    })
    and walks.are_in_order(walked)
}

pub spec fn are_rows(rows: [Row], judged: [Verdict], walked: [Walk]) -> Bool {
  opaque
  every row: Row {
    rows.has(row) == (is_restored_row(row, judged) or is_found_row(row, walked))
  }
}

pub spec fn is_restored_row(row: Row, judged: [Verdict]) -> Bool {
  row.link is some(link)
    and link < judged.size
    and judged[link] is :restored(record)
    and record == row.record
}

pub spec fn is_found_row(row: Row, walked: [Walk]) -> Bool {
  row.link is none and any walk in walked { walk.found.has(row.record) }
}

// The records are in file order and inside the area, and none shares a byte with another or with
// the table.
pub spec fn are_apart(rows: [Row], evidence: Evidence) -> Bool {
  opaque
  (every j in 0..rows.size, i in 0..j { rows[i].record.end <= rows[j].record.start })
    and every row in rows { is_placed(row.record, evidence) }
}

// It's aligned, and has at least one byte, all inside the area and clear of the table.
pub spec fn is_placed(span: Span, evidence: Evidence) -> Bool {
  evidence.aligned(span.start) == span.start
    and evidence.area.start <= span.start < span.end <= evidence.area.end
    and not span.overlaps(evidence.table.span)
}

// Every byte of the area is in exactly one of the table, a record, padding or what's unaccounted.
pub spec fn accounts_for_area(inventory: Inventory, evidence: Evidence) -> Bool {
  opaque
  every offset in evidence.area.start..evidence.area.end {
    has_one_role(offset, inventory, evidence)
  }
}

pub spec fn has_one_role(offset: Int, inventory: Inventory, evidence: Evidence) -> Bool {
  opaque
  one_if(evidence.table.span.has(offset))
      + one_if(is_indexed(offset, inventory.rows))
      + one_if(is_padding(offset, inventory.rows, evidence))
      + one_if(is_unaccounted(offset, inventory.walks))
    == 1
}

spec fn one_if(condition: Bool) -> Int {
  if condition { 1 } else { 0 }
}

pub spec fn is_indexed(offset: Int, rows: [Row]) -> Bool {
  any row in rows { row.record.has(offset) }
}

pub spec fn is_unaccounted(offset: Int, walked: [Walk]) -> Bool {
  any walk in walked { walk.unaccounted.has(offset) }
}

// Padding runs from the end of a record or of the table up to the next aligned offset. The table
// needn't be aligned, so it may lie there instead.
pub spec fn is_padding(offset: Int, rows: [Row], evidence: Evidence) -> Bool {
  not evidence.table.span.has(offset)
    and (pads(offset, evidence.table.span, evidence)
      or any row in rows { pads(offset, row.record, evidence) })
}

pub spec fn pads(offset: Int, span: Span, evidence: Evidence) -> Bool {
  span.start < span.end <= offset < evidence.aligned(span.end)
}

// What an inventory relies on: the restored records are placed well, and don't overlap.
pub spec fn are_sound(judged: [Verdict], evidence: Evidence) -> Bool {
  opaque
  recovery.are_apart(judged) and every verdict in judged {
    if verdict is :restored(record) { is_placed(record, evidence) }
  }
}

pub proof fn inventory_is_of_file(
  inventory: Inventory,
  from: [Nat],
  links: [Link],
  judged: [Verdict],
  evidence: Evidence,
) {
  require is_inventory(inventory, from, judged, evidence), evidence.layout.record.gives_size()
  require if are_sound(judged, evidence) {
    are_apart(inventory.rows, evidence) and accounts_for_area(inventory, evidence)
  }

  claim every contents: List<u8> {
    if stored.is_recovery(links, judged, evidence, contents)
        and are_of_file(inventory.walks, from, evidence, contents) {
      is_salvage(inventory, from, links, judged, evidence, contents)
    }
  } by {
    // The verdicts on a file are what an inventory relies on.
    coverage.recovery_is_sound(links, judged, evidence, contents)
  }
}

// Take two salvages of one file under one layout, of which the `plain` one was given no offsets.
// The other has the same verdicts, and all of its rows.
pub proof fn offsets_only_add_rows(
  plain: Inventory,
  plain_links: [Link],
  plain_judged: [Verdict],
  plain_evidence: Evidence,
  inventory: Inventory,
  from: [Nat],
  links: [Link],
  judged: [Verdict],
  evidence: Evidence,
  contents: [u8],
) {
  require is_salvage(plain, [], plain_links, plain_judged, plain_evidence, contents)
  require is_salvage(inventory, from, links, judged, evidence, contents)
  require plain_evidence.layout == evidence.layout
  claim judged == plain_judged
  claim every row in plain.rows { inventory.rows.has(row) }

  stored.recoveries_agree(
    links, judged, evidence, plain_links, plain_judged, plain_evidence, contents,
  )
  reruns.rows_are_kept(plain, inventory, from, judged, evidence, contents)
}
