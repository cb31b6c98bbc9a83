// Accounts for all of the area for records, once the links have been judged.
import ./gaps
import ./recordings { Recording }
import ./targets { Span }
import ./verdicts { Verdict }
import ./walks { Walk, without_padding }

// A record has its link's number if it was restored, and none if it was found.
pub data Row { record: Span, link: Size? }

// Both lists are in file order.
pub data Inventory {
  rows: List<Row>,
  walks: List<Walk>,  // one for each gap that isn't all padding, as most are in a sound file
}

pub fn make(edit recording: Recording, judged: [Verdict]) -> Inventory {
  restored = restored_rows(judged)
  taken = restored.map(row => row.record) + [recording.evidence.table]
  walked = walk_gaps(edit recording, gaps.between(recording.area(), taken))
  Inventory { rows: with_found(restored, walked), walks: walked }
}

fn restored_rows(judged: [Verdict]) -> List<Row> {
  var rows = List<Row>()
  for link, verdict in judged {
    if verdict is :restored(record) { rows.push(Row { record, link }) }
  }

  rows
}

fn walk_gaps(edit recording: Recording, free: [Span]) -> List<Walk> {
  var walked = List<Walk>()
  for gap in free {
    if without_padding(recording.evidence, gap).size() == 0 { continue }
    walked.push(walks.walk(edit recording, gap))
  }

  walked
}

fn with_found(take restored: List<Row>, walked: [Walk]) -> List<Row> {
  found = walked.flat_map(walk => walk.found)
  var rows = restored + found.map(record => Row { record, link: none })
  rows.sort_by_int(row => row.record.start)
  rows
}

pub fn Inventory.found_count(self) -> Int { @walks.sum(walk => walk.found.size) }
pub fn Inventory.unaccounted_bytes(self) -> Int { @walks.sum(walk => walk.unaccounted.size()) }
