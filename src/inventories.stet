// Accounts for all of the area for records, once the links have been judged.
import big { Nat }
import io
import ./accounts
import ./evidence { Evidence }
import ./gaps
import ./offsets
import ./proofs/coverage
import ./recordings { Recording }
import ./targets { Span }
import ./verdicts { Verdict }
import ./walks { Walk, without_padding }

// A record has its link's number if it was restored, and none if it was found.
pub data Row { record: Span, link: Size? }

// The lists are in file order.
pub data Inventory {
  rows: List<Row>,
  walks: List<Walk>,  // none for a gap that's all padding, as most are in a sound file
  missed: List<Nat>,  // the given offsets where no row starts
}

// Walks start at each gap, and at the given offsets.
pub fn make(edit recording: Recording, judged: [Verdict], given: [Nat]) -> Inventory {
  spec evidence = old recording.evidence
  claim never uses files except [files.read]
  claim recording.is_same_as(old recording)
  claim if succeeds { accounts.is_inventory(result, judged, evidence) }
  claim every contents: List<u8> {
    if succeeds and io.holds(recording.name(), contents) {
      every walk in result.walks { walk.is_of(evidence, contents) }
    }
  }

  // No byte is given to two things, and none is passed over without a word.
  claim if succeeds and accounts.are_sound(judged, evidence) {
    accounts.are_apart(result.rows, evidence) and accounts.accounts_for_area(result, evidence)
  }

  restored = restored_rows(judged)
  free =
    gaps.between(recording.area(), restored.map(row => row.record) + [recording.evidence.table])
  proof coverage.gaps_are_right(free, restored, judged, evidence)

  ordered = offsets.in_order(given)
  walked = walk_gaps(edit recording, free, ordered.filter_map(offset => offsets.as_size(offset)))
  rows = in_file_order(restored, found_rows(walked))
  missed = ordered.filter(offset => not has_row_at(rows, offset))
  inventory = Inventory { rows, walks: walked, missed }
  spec survey = coverage.Survey { inventory, free, judged, evidence }
  prove if accounts.are_sound(judged, evidence) {
    accounts.are_apart(inventory.rows, evidence) and accounts.accounts_for_area(inventory, evidence)
  } by {
    coverage.rows_are_apart(survey)
    coverage.area_is_accounted_for(survey)
  }

  inventory
}

fn restored_rows(judged: [Verdict]) -> List<Row> {
  claim are_distinct(result)
  claim every row: Row { result.has(row) == accounts.is_restored_row(row, judged) }

  var rows = List<Row>()
  for link, verdict in judged {
    if verdict is :restored(record) { rows.push(Row { record, link }) }
  }

  rows
}

fn walk_gaps(edit recording: Recording, free: [Span], starts: [Size]) -> List<Walk> {
  spec evidence = old recording.evidence
  proved require gaps.are_separate(free)
  proved require every gap in free { recording.evidence.has_room(gap.start, gap.size()) }
  claim recording.is_same_as(old recording)
  claim if succeeds { accounts.are_walks(result, free, evidence) }
  claim every contents: List<u8> {
    if succeeds and io.holds(recording.name(), contents) {
      every walk in result { walk.is_of(evidence, contents) }
    }
  }

  var walked = List<Walk>()
  for gap in free {
    if without_padding(recording.evidence, gap).size() == 0 { continue }
    walked.append(walks.walk_gap(edit recording, gap, starts))
  }

  walked
}

fn found_rows(walked: [Walk]) -> List<Row> {
  proved require every j in 0..walked.size, i in 0..j { walked[i].room.end < walked[j].room.start }
  proved require every walk in walked { walks.lie_in_order(walk.found, walk.room) }
  claim are_distinct(result)
  claim every row: Row { result.has(row) == accounts.is_found_row(row, walked) }

  var rows = List<Row>()
  for done, walk in walked {
    invariant every row in rows, i in done..walked.size { row.record.end <= walked[i].room.start }

    rows.append(walk.found.map(record => Row { record, link: none }))
  }

  rows
}

fn in_file_order(take restored: List<Row>, found: [Row]) -> List<Row> {
  proved require are_distinct(restored) and every row in restored { row.link is not none }
  proved require are_distinct(found) and every row in found { row.link is none }
  claim every row: Row {
    result.has(row) == ((old restored).has(row) or found.has(row))
  }

  claim are_distinct(result)
  claim every j in 0..result.size, i in 0..j { result[i].record.start <= result[j].record.start }

  var rows = restored + found
  rows.sort_by_int(row => row.record.start)
  rows
}

fn has_row_at(rows: [Row], offset: Nat) -> Bool {
  start = offsets.as_size(offset) else return false
  rows.get(rows.partition_point(row => row.record.start < start))?.record.start == start
}

spec fn are_distinct(rows: [Row]) -> Bool {
  every j in 0..rows.size, i in 0..j { rows[i] != rows[j] }
}

pub fn Inventory.is_complete(self, judged: [Verdict], evidence: Evidence) -> Bool {
  claim result == accounts.is_complete(self, judged, evidence)

  evidence.table_state is :whole
    and judged.all(verdict => verdict is :restored(_))
    and @walks.all(walk => walk.unaccounted.size() == 0)
    and @missed.is_empty()
}

pub fn Inventory.found_count(self) -> Int { @walks.sum(walk => walk.found.size) }
pub fn Inventory.unaccounted_bytes(self) -> Int { @walks.sum(walk => walk.unaccounted.size()) }
