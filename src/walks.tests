import io
import system { FakeDisk }
import ./layouts

with Fs, Disk, FileInfo, FileControl = FakeDisk.new()

// A header is R and the record's size, in one digit. Records start at 1, 5, 9 and so on.
const layout_text = `
  {
    "byte_order": "big", "table": {"place": {"at": 0}, "count": {"fixed": 0}},
    "entry": {"size": 1, "offset": {"at": 0, "bytes": 1}},
    "record": {
      "area_start": 1, "alignment": 4, "header_size": 2, "magic": {"hex": "52"},
      "size": {"field": {"at": 1, "bytes": 1, "bits": 4}}
    }
  }
  `

// Returns the offset and size of each found record and of the unaccounted bytes, and how many
// headers were read.
fn walked(file: Str, start: Size, end: Size) -> (List<(Int, Int)>, (Int, Int), Int) {
  io.save("survey", file)
  var recording = recordings.open("survey", layouts.parse(layout_text))
  Walk { found, unaccounted, .. } = walk(edit recording, Span { start, end })
  (found.map(offset_and_size), offset_and_size(unaccounted), recording.bytes_read() / 2)
}

fn offset_and_size(span: Span) -> (Int, Int) { (span.start, span.size()) }

test "padding is skipped before, between and after the records" {
  expect walked("..R2.R5..R2..R3..", 2, each(16, 17)).0 == [(5, 5), (13, 3)]
  expect walked("..R2.R5..R2..R3..", 2, 17) == ([(5, 5), (13, 3)], (17, 0), 2)
  expect walked("..R2.R5..R2..R3..", 2, 4) == ([], (4, 0), 0)
}

test "nothing is searched for past a failure" {
  expect walked(".R4..{each("X4", "R1", "R0")}..R4..", 1, 13) == ([(1, 4)], (5, 8), 2)
}

test "a record has to end within the gap, and isn't read unless its header does" {
  expect walked(".R4..R4..", 1, 9) == ([(1, 4), (5, 4)], (9, 0), 2)
  expect walked(".R4..R4..", 1, 8) == ([(1, 4)], (5, 3), 2)
  expect walked(".R4..R4..", 1, 6) == ([(1, 4)], (5, 1), 1)
}

// Returns the offsets of each walk's records with the offset and size of its unaccounted bytes, and
// how many headers were read.
fn walked_from(file: Str, gap: Span, starts: [Size]) -> (List<(List<Int>, (Int, Int))>, Int) {
  io.save("survey", file)
  var recording = recordings.open("survey", layouts.parse(layout_text))
  outline = walk_gap(edit recording, gap, starts).map(part => {
    (part.found.map(record => Int(record.start)), offset_and_size(part.unaccounted))
  })

  (outline, recording.bytes_read() / 2)
}

// The header at 5 is wiped, and so is the one at 21. The record at 9 has a look-alike at 13.
const twice_wiped = ".R4......R7..R2..R4......R3.."
const whole_area = Span { start: 1, end: 29 }

test "a walk from an offset ends the unaccounted stretch before it" {
  expect walked_from(twice_wiped, whole_area, []) == ([([1], (5, 24))], 2)
  expect walked_from(twice_wiped, whole_area, [9, 25])
    == ([([1], (5, 4)), ([9, 17], (21, 4)), ([25], (29, 0))], 6)
}

test "an offset that an earlier walk has reached starts no other, and isn't read" {
  expect walked_from(twice_wiped, whole_area, [1, 5, 9, 13, 17, 21])
    == ([([1], (5, 4)), ([9, 17], (21, 8))], 5)
}

test "an offset that finds nothing leaves the stretch whole, and isn't rounded" {
  expect walked_from(twice_wiped, whole_area, [8, 21]) == ([([1], (5, 24))], 3)
  expect walked_from(".R4....R2R2..", Span { start: 1, end: 13 }, [7]) == ([([1], (5, 8))], 2)
}

test "a walk from an offset stays within the gap" {
  expect walked_from(twice_wiped, Span { start: 5, end: 15 }, [1, 9, 13, 17])
    == ([([], (5, 8)), ([13], (15, 0))], 3)
}
