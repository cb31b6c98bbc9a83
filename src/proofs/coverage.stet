// Shows that an inventory which follows the rules for gaps and walks gives each byte one role.
import ../accounts {
  accounts_for_area, are_apart, are_gaps, are_rows, are_sound, are_walks, has_one_role,
  is_found_row, is_indexed, is_padding, is_placed, is_restored, is_restored_row, is_unaccounted,
  pads,
}
import ../evidence { Evidence }
import ../gaps { covers }
import ../inventories { Inventory, Row }
import ../recovery { Link }
import ../stored
import ../targets { Span }
import ../verdicts { Verdict }
import ../walks { Walk, are_chained, reached }

// Everything that goes into an inventory, and comes out.
pub spec data Audit {
  inventory: Inventory,
  free: List<Span>,
  judged: List<Verdict>,
  evidence: Evidence,
}

pub spec fn Audit.follows_rules(self) -> Bool {
  @judged.size <= 1 << 56
    and are_sound(@judged, @evidence)
    and are_gaps(@free, @judged, @evidence)
    and are_walks(@inventory.walks, @free, @evidence)
    and are_rows(@inventory.rows, @judged, @inventory.walks)
}

pub proof fn recovery_is_sound(
  links: [Link],
  judged: [Verdict],
  evidence: Evidence,
  contents: [u8],
) {
  require stored.is_recovery(links, judged, evidence, contents)
  claim are_sound(judged, evidence)
}

pub proof fn gaps_are_right(free: [Span], restored: [Row], judged: [Verdict], evidence: Evidence) {
  spec taken = restored.map(row => row.record) + [evidence.table.span]

  require judged.size <= 1 << 56, gaps.are_separate(free)
  require every row: Row { restored.has(row) == is_restored_row(row, judged) }
  require every offset: Size {
    covers(free, offset) == (evidence.area.has(offset) and not covers(taken, offset))
  }

  claim are_gaps(free, judged, evidence)
  claim every gap in free { evidence.has_room(gap.start, gap.size()) }

  prove every link, verdict in judged {
    if verdict is :restored(record) { restored.has(Row { record, link }) }
  }
}

proof fn chain_covers(found: [Span], gap: Span, evidence: Evidence, count: Int, offset: Int) {
  require are_chained(found, gap, evidence), 0 <= count <= found.size
  require evidence.aligned(gap.start) <= offset < evidence.aligned(reached(found, gap, count))
  claim any record in found { record.has(offset) or pads(offset, record, evidence) }

  if count > 0 and offset < found[count - 1].start {
    chain_covers(found, gap, evidence, count - 1, offset)
  }
}

proof fn walked_bytes_are_free(audit: Audit, walk: Walk, offset: Int) {
  require audit.follows_rules(), audit.inventory.walks.has(walk)
  claim if walk.has(offset) {
    audit.evidence.area.has(offset)
      and not audit.evidence.table.span.has(offset)
      and not is_restored(offset, audit.judged)
  }
}

proof fn part_of_gap_is_placed(audit: Audit, walk: Walk, span: Span, floor: Int) {
  require audit.follows_rules(), audit.inventory.walks.has(walk)
  require walk.room.start <= span.start < span.end <= walk.unaccounted.end
  require span.start == audit.evidence.aligned(floor)
  claim is_placed(span, audit.evidence)

  walked_bytes_are_free(audit, walk, span.start)
}

proof fn row_is_placed(audit: Audit, row: Row) {
  require audit.follows_rules(), audit.inventory.rows.has(row)
  claim is_placed(row.record, audit.evidence)

  prove every walk in audit.inventory.walks, i in 0..walk.found.size {
    is_placed(walk.found[i], audit.evidence)
  } by {
    part_of_gap_is_placed(audit, walk, walk.found[i], reached(walk.found, walk.room, i))
  }
}

// A record with a byte that belongs to a walk was found by that walk.
proof fn row_in_walk_is_found(audit: Audit, walk: Walk, row: Row, offset: Int) {
  require audit.follows_rules(), audit.inventory.walks.has(walk), audit.inventory.rows.has(row)
  claim if walk.has(offset) and row.record.has(offset) {
    row.link is none and walk.found.has(row.record)
  }
}

proof fn byte_has_one_row(audit: Audit, a: Row, b: Row, offset: Int) {
  require audit.follows_rules(), audit.inventory.rows.has(a), audit.inventory.rows.has(b)
  require a.record.has(offset), b.record.has(offset)
  claim a == b

  prove every walk in audit.inventory.walks {
    if walk.found.has(a.record) or walk.found.has(b.record) { a == b }
  } by {
    row_in_walk_is_found(audit, walk, a, offset)
  }
}

pub proof fn rows_are_apart(audit: Audit) {
  spec rows = audit.inventory.rows

  require audit.follows_rules()
  require every j in 0..rows.size, i in 0..j {
    rows[i] != rows[j] and rows[i].record.start <= rows[j].record.start
  }

  claim are_apart(rows, audit.evidence)

  prove every row in rows { is_placed(row.record, audit.evidence) } by { row_is_placed(audit, row) }

  prove every j in 0..rows.size, i in 0..j { rows[i].record.end <= rows[j].record.start } by {
    if rows[j].record.start < rows[i].record.end {
      byte_has_one_row(audit, rows[i], rows[j], rows[j].record.start)
    }
  }
}

proof fn indexed_byte_has_no_other_role(audit: Audit, row: Row, offset: Int) {
  spec evidence = audit.evidence

  require audit.follows_rules(), audit.inventory.rows.has(row), row.record.has(offset)

  claim not evidence.table.span.has(offset)
    and not is_padding(offset, audit.inventory.rows, evidence)

  // A record is aligned, so it could only reach into padding through the record that's padded.
  row_is_placed(audit, row)
  prove every other in audit.inventory.rows { not pads(offset, other.record, evidence) } by {
    if pads(offset, other.record, evidence) {
      byte_has_one_row(audit, row, other, other.record.end - 1)
    }
  }
}

proof fn unaccounted_byte_has_no_other_role(audit: Audit, walk: Walk, offset: Int) {
  spec evidence = audit.evidence
  spec rows = audit.inventory.rows

  require audit.follows_rules(), audit.inventory.walks.has(walk), walk.unaccounted.has(offset)

  claim not evidence.table.span.has(offset)
    and not is_indexed(offset, rows)
    and not is_padding(offset, rows, evidence)

  part_of_gap_is_placed(
    audit,
    walk,
    walk.unaccounted,
    reached(walk.found, walk.room, walk.found.size),
  )
  prove every row in rows {
    not row.record.has(offset) and not pads(offset, row.record, evidence)
  } by {
    row_in_walk_is_found(audit, walk, row, offset)
    row_in_walk_is_found(audit, walk, row, row.record.end - 1)
  }
}

proof fn restored_byte_is_indexed(audit: Audit, offset: Int) {
  require audit.follows_rules()
  claim if is_restored(offset, audit.judged) {
    any row in audit.inventory.rows {
      is_restored_row(row, audit.judged) and row.record.has(offset)
    }
  }

  if audit.judged.find_where(verdict => verdict is :restored(own) and own.has(offset)) is some(link)
      and audit.judged[link] is :restored(record) {
    prove audit.inventory.rows.has(Row { record, link })
  }
}

// A gap starts with the area, which is aligned, or where the table or a restored record ends.
proof fn gap_starts_with_padding(audit: Audit, gap: Span, offset: Int) {
  spec evidence = audit.evidence

  require audit.follows_rules(),
    audit.free.has(gap),
    gap.has(offset),
    offset < evidence.aligned(gap.start)

  claim is_padding(offset, audit.inventory.rows, evidence)

  restored_byte_is_indexed(audit, gap.start - 1)
}

proof fn walked_byte_has_role(audit: Audit, walk: Walk, offset: Int) {
  spec evidence = audit.evidence
  spec rows = audit.inventory.rows

  require audit.follows_rules(), audit.inventory.walks.has(walk)
  require evidence.aligned(walk.room.start) <= offset < walk.unaccounted.end

  claim is_indexed(offset, rows)
    or is_padding(offset, rows, evidence)
    or walk.unaccounted.has(offset)

  walked_bytes_are_free(audit, walk, offset)
  if offset < walk.unaccounted.start {
    chain_covers(walk.found, walk.room, evidence, walk.found.size, offset)
    prove every record in walk.found { rows.has(Row { record, link: none }) }
  }
}

proof fn byte_has_role(audit: Audit, offset: Int) {
  spec evidence = audit.evidence
  spec rows = audit.inventory.rows
  spec has_role = is_indexed(offset, rows)
    or is_padding(offset, rows, evidence)
    or is_unaccounted(offset, audit.inventory.walks)

  require audit.follows_rules(), evidence.area.has(offset)

  claim evidence.table.span.has(offset) or has_role

  restored_byte_is_indexed(audit, offset)
  if audit.free.first_where(span => span.has(offset)) is some(gap) {
    if offset < evidence.aligned(gap.start) {
      gap_starts_with_padding(audit, gap, offset)
    } else {
      if audit.inventory.walks.first_where(each => each.has(offset)) is some(walk) {
        walked_byte_has_role(audit, walk, offset)
      }
    }
  }
}

pub proof fn area_is_accounted_for(audit: Audit) {
  spec evidence = audit.evidence
  spec inventory = audit.inventory

  require audit.follows_rules()

  claim accounts_for_area(inventory, evidence)

  prove every offset in evidence.area.start..evidence.area.end {
    has_one_role(offset, inventory, evidence)
  } by {
    byte_has_role(audit, offset)
    if inventory.rows.first_where(each => each.record.has(offset)) is some(row) {
      indexed_byte_has_no_other_role(audit, row, offset)
    }

    if inventory.walks.first_where(each => each.unaccounted.has(offset)) is some(walk) {
      unaccounted_byte_has_no_other_role(audit, walk, offset)
    }
  }
}
