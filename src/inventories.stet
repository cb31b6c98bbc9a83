// Accounts for all of the area for records, once the links have been judged.
import big { Nat }
import io
import ./accounts
import ./evidence { Evidence }
import ./from_offsets
import ./gaps
import ./proofs/coverage
import ./recordings { Recording }
import ./targets { Span }
import ./verdicts { Verdict }
import ./walks { Walk, without_padding }

// A record has its link's number if it was restored, and none if it was found.
pub data Row { record: Span, link: Size? }

// The lists are in file order.
pub data Inventory {
  rows: List<Row>,
  walks: List<Walk>,  // none for a gap that's all padding, as most are in a sound file
  missed: List<Nat>,  // the --from offsets where no row starts
}

// Walks start at each gap, and at the --from offsets.
pub fn make(edit recording: Recording, judged: [Verdict], from: [Nat]) -> Inventory {
  spec evidence = old recording.evidence
  claim never uses files except [files.read]
  claim before io.File.read_at(_, _, buffer) { buffer.size == evidence.layout.record.header_size }
  claim recording.is_same_as(old recording)
  claim if succeeds { accounts.is_inventory(result, from, judged, evidence) }
  claim every contents: List<u8> {
    if succeeds and io.holds(recording.name(), contents) {
      accounts.are_of_file(result.walks, from, evidence, contents)
    }
  }

  // No byte is given to two things, and none is passed over without a word.
  claim if succeeds and accounts.are_sound(judged, evidence) {
    accounts.are_apart(result.rows, evidence) and accounts.accounts_for_area(result, evidence)
  }

  restored = restored_rows(judged)
  free = gaps.between(
    recording.area(),
    restored.map(row => row.record) + [recording.evidence.table.span],
  )
  proof coverage.gaps_are_right(free, restored, judged, evidence)

  ordered = from_offsets.in_order(from)
  walked = walk_gaps(edit recording, free, ordered)
  rows = in_file_order(restored, found_rows(walked))
  missed = without_row(ordered, rows)
  inventory = Inventory { rows, walks: walked, missed }
  spec audit = coverage.Audit { inventory, free, judged, evidence }
  prove if accounts.are_sound(judged, evidence) {
    accounts.are_apart(inventory.rows, evidence) and accounts.accounts_for_area(inventory, evidence)
  } by {
    coverage.rows_are_apart(audit)
    coverage.area_is_accounted_for(audit)
  }

  inventory
}

fn restored_rows(judged: [Verdict]) -> List<Row> {
  claim are_distinct(result)
  claim every row: Row { result.has(row) == accounts.is_restored_row(row, judged) }

  var rows = List<Row>()
  for link, verdict in judged {
    if verdict is :restored(record) { rows.push(Row { record, link }) }
  }

  rows
}

fn walk_gaps(edit recording: Recording, free: [Span], ordered: [Nat]) -> List<Walk> {
  spec evidence = old recording.evidence
  proved require gaps.are_separate(free) and from_offsets.are_rising(ordered)
  proved require every gap in free { recording.evidence.has_room(gap.start, gap.size()) }
  claim recording.is_same_as(old recording)
  claim if succeeds { accounts.are_walks(result, free, evidence) }
  claim if succeeds {
    every walk in result {
      free.has(walk.room) or from_offsets.is_among(walk.room.start, ordered)
    }
  }

  claim every contents: List<u8> {
    if succeeds and io.holds(recording.name(), contents) {
      accounts.are_of_file(result, ordered, evidence, contents)
    }
  }

  starts = from_offsets.as_sizes(ordered)
  var walked = List<Walk>()
  for done, gap in free {
    // The walks so far are in order, and lie before the gaps that are left.
    invariant recording.is_same_as(old recording) and walks.are_in_order(walked)
    invariant every walk in walked, i in done..free.size { walk.unaccounted.end <= free[i].start }

    // Each lies in a gap that's done.
    invariant every walk in walked {
      any i in 0..done { walk.lies_in(free[i], evidence) }
    }

    // Each starts with its gap, or at a --from offset.
    invariant every walk in walked { free.has(walk.room) or starts.has(walk.room.start) }

    // They cover each gap that's done, unless it's all padding.
    invariant every i in 0..done {
      evidence.aligned(free[i].start) >= free[i].end or walks.cover(walked, free[i])
    }

    invariant every contents: List<u8> {
      if io.holds(recording.name(), contents) {
        every walk in walked {
          walk.is_of(evidence, contents)
            and every start in starts { walk.hides_nothing_at(start, evidence, contents) }
        }
      }
    }

    if without_padding(recording.evidence, gap).size() == 0 { continue }
    walked.append(walks.walk_gap(edit recording, gap, starts))
  }

  walked
}

fn found_rows(walked: [Walk]) -> List<Row> {
  proved require walks.are_in_order(walked)
  proved require every walk in walked {
    walks.lie_in_order(walk.found, walk.room)
      and every record in walk.found { record.end <= walk.unaccounted.end }
  }

  claim are_distinct(result)
  claim every row: Row { result.has(row) == accounts.is_found_row(row, walked) }

  var rows = List<Row>()
  for done, walk in walked {
    invariant every row in rows, i in done..walked.size { row.record.end <= walked[i].room.start }

    rows.append(walk.found.map(record => Row { record, link: none }))
  }

  rows
}

fn in_file_order(take restored: List<Row>, found: [Row]) -> List<Row> {
  proved require are_distinct(restored) and every row in restored { row.link is not none }
  proved require are_distinct(found) and every row in found { row.link is none }
  claim every row: Row {
    result.has(row) == ((old restored).has(row) or found.has(row))
  }

  claim are_distinct(result) and are_sorted(result)

  var rows = restored + found
  rows.sort_by_int(row => row.record.start)
  rows
}

fn without_row(ordered: [Nat], rows: [Row]) -> List<Nat> {
  proved require from_offsets.are_rising(ordered) and are_sorted(rows)
  claim accounts.are_missed(result, ordered, rows)

  ordered.filter(offset => not has_row_at(rows, offset))
}

fn has_row_at(rows: [Row], offset: Nat) -> Bool {
  proved require are_sorted(rows)
  claim result == any row in rows { row.record.start == offset.value() }

  start = from_offsets.as_size(offset) else return false
  rows.get(rows.partition_point(row => row.record.start < start))?.record.start == start
}

spec fn are_sorted(rows: [Row]) -> Bool {
  every j in 0..rows.size, i in 0..j { rows[i].record.start <= rows[j].record.start }
}

spec fn are_distinct(rows: [Row]) -> Bool {
  every j in 0..rows.size, i in 0..j { rows[i] != rows[j] }
}

pub fn Inventory.is_complete(self, judged: [Verdict], evidence: Evidence) -> Bool {
  claim result == accounts.is_complete(self, judged, evidence)

  evidence.table.state is :whole
    and judged.all(verdict => verdict is :restored(_))
    and @walks.all(walk => walk.unaccounted.size() == 0)
    and @missed.is_empty()
}

pub fn Inventory.found_count(self) -> Int { @walks.sum(walk => walk.found.size) }
pub fn Inventory.unaccounted_bytes(self) -> Int { @walks.sum(walk => walk.unaccounted.size()) }
