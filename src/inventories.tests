import io
import system { FakeDisk }
import ./fixtures/samples
import ./layouts

with Fs, Disk, FileInfo, FileControl = FakeDisk.new()

// The records are at 2, 12, 22, 32 and 42, and the table is at 52.
fn inventory(judged: [Verdict], from: [u64] = []) -> Inventory {
  io.save("survey", samples.recording([10; 5]))
  var recording = recordings.open("survey", layouts.parse(samples.layout_text), :whole_table)
  make(edit recording, judged, from.map(offset => Nat.from_u64(offset)))
}

fn ping_at(start: Size) -> Span { Span { start, end: start + 10 } }

test "restored and found records are merged in file order" {
  made = inventory([:restored(ping_at(32)), :lost, :restored(ping_at(12))])
  expect made.rows.map(row => row.record) == [2, 12, 22, 32, 42].map(start => ping_at(start))
  expect made.rows.map(row => row.link) == [none, some(2), none, some(0), none]
  expect made.found_count() == 3 and made.unaccounted_bytes() == 0
}

test "a restored record bounds a gap, and a candidate doesn't" {
  crossed = inventory([:contested(ping_at(17)), :uncertain([ping_at(2), ping_at(37)])])
  expect crossed.found_count() == 5 and crossed.walks.size == 1

  stopped = inventory([:restored(ping_at(17))])
  expect stopped.walks.map(walk => walk.found) == [[ping_at(2)], []]
  expect stopped.walks.map(walk => walk.unaccounted)
    == [Span { start: 12, end: 17 }, Span { start: 27, end: 52 }]
  expect stopped.unaccounted_bytes() == 30
}

test "a given offset is missed unless a restored or found record starts there" {
  made = inventory([:restored(ping_at(17))], [52, 32, 17, 22, 12, 0, 2, 42, 33, 12])
  expect made.rows.map(row => row.record.start) == [2, 17, 32, 42]
  expect made.missed.map(offset => offset.decimal()) == ["0", "12", "22", "33", "52"]
  expect made.found_count() == 3 and made.unaccounted_bytes() == 10
}
