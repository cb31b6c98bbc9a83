import io
import system { FakeDisk }
import ./layouts

with Fs, Disk, FileInfo, FileControl = FakeDisk.new()

// A header is R and the record's size, in one digit. Records start at 1, 5, 9 and so on.
const layout_text = `
  {
    "byte_order": "big", "table": {"place": {"at": 0}, "count": {"fixed": 0}},
    "entry": {"size": 1, "offset": {"at": 0, "bytes": 1}},
    "record": {
      "area_start": 1, "alignment": 4, "header_size": 2, "magic": {"hex": "52"},
      "size": {"field": {"at": 1, "bytes": 1, "bits": 4}}
    }
  }
  `

// Returns the offset and size of each found record and of the unaccounted bytes, and how many
// headers were read.
fn walked(file: Str, start: Size, end: Size) -> (List<(Int, Int)>, (Int, Int), Int) {
  io.save("survey", file)
  var recording = recordings.open("survey", layouts.parse(layout_text))
  Walk { found, unaccounted, .. } = walk(edit recording, Span { start, end })
  (found.map(offset_and_size), offset_and_size(unaccounted), recording.bytes_read() / 2)
}

fn offset_and_size(span: Span) -> (Int, Int) { (span.start, span.size()) }

test "padding is skipped before, between and after the records" {
  expect walked("..R2.R5..R2..R3..", 2, each(16, 17)).0 == [(5, 5), (13, 3)]
  expect walked("..R2.R5..R2..R3..", 2, 17) == ([(5, 5), (13, 3)], (17, 0), 2)
  expect walked("..R2.R5..R2..R3..", 2, 4) == ([], (4, 0), 0)
}

test "nothing is searched for past a failure" {
  expect walked(".R4..{each("X4", "R1", "R0")}..R4..", 1, 13) == ([(1, 4)], (5, 8), 2)
}

test "a record has to end within the gap, and isn't read unless its header does" {
  expect walked(".R4..R4..", 1, 9) == ([(1, 4), (5, 4)], (9, 0), 2)
  expect walked(".R4..R4..", 1, 8) == ([(1, 4)], (5, 3), 2)
  expect walked(".R4..R4..", 1, 6) == ([(1, 4)], (5, 1), 1)
}
