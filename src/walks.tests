import io
import system { FakeDisk }
import ./layouts

with Fs, Disk, FileInfo, FileControl = FakeDisk.new()

// A header is R and the record's size, in one digit. Records start at 1, 5, 9 and so on.
const layout_text = `
  {
    "byte_order": "big", "table": {"place": {"at": 0}, "count": {"fixed": 0}},
    "entry": {"size": 1, "offset": {"at": 0, "bytes": 1}},
    "record": {
      "area_start": 1, "alignment": 4, "header_size": 2, "magic": {"hex": "52"},
      "size": {"field": {"at": 1, "bytes": 1, "bits": 4}}
    }
  }
  `

// A walk's records and its unaccounted bytes, each as an offset and a size.
type Outline = (List<(Int, Int)>, (Int, Int))

// Returns each walk of the gap from `start` to `end`, and how many headers were read.
fn walked(file: Str, start: Size, end: Size, from: [Size] = []) -> (List<Outline>, Int) {
  io.save("survey", file)
  var recording = recordings.open("survey", layouts.parse(layout_text), :whole_table)
  outlines = walk_gap(edit recording, Span { start, end }, from).map(each_walk => {
    (each_walk.found.map(offset_and_size), offset_and_size(each_walk.unaccounted))
  })

  (outlines, recording.bytes_read() / 2)
}

fn offset_and_size(span: Span) -> (Int, Int) { (span.start, span.size()) }

test "padding is skipped before, between and after the records" {
  expect walked("..R2.R5..R2..R3..", 2, 16) == ([([(5, 5), (13, 3)], (16, 0))], 2)
  expect walked("..R2.R5..R2..R3..", 2, 17) == ([([(5, 5), (13, 3)], (17, 0))], 2)
  expect walked("..R2.R5..R2..R3..", 2, 4) == ([([], (4, 0))], 0)
}

test "nothing is searched for past a failure" {
  expect walked(".R4..{each("X4", "R1", "R0")}..R4..", 1, 13) == ([([(1, 4)], (5, 8))], 2)
}

test "a record has to end within the gap, and isn't read unless its header does" {
  expect walked(".R4..R4..", 1, 9) == ([([(1, 4), (5, 4)], (9, 0))], 2)
  expect walked(".R4..R4..", 1, 8) == ([([(1, 4)], (5, 3))], 2)
  expect walked(".R4..R4..", 1, 6) == ([([(1, 4)], (5, 1))], 1)
}

// The header at 5 is wiped, and so is the one at 21. The record at 9 has a look-alike at 13.
const twice_wiped = ".R4......R7..R2..R4......R3.."

test "a walk from an offset ends the unaccounted stretch before it" {
  expect walked(twice_wiped, 1, 29) == ([([(1, 4)], (5, 24))], 2)
  expect walked(twice_wiped, 1, 29, from: [9, 25])
    == ([([(1, 4)], (5, 4)), ([(9, 7), (17, 4)], (21, 4)), ([(25, 3)], (29, 0))], 6)
}

test "an offset that an earlier walk has reached starts no other, and isn't read" {
  expect walked(twice_wiped, 1, 29, from: [1, 5, 9, 13, 17, 21])
    == ([([(1, 4)], (5, 4)), ([(9, 7), (17, 4)], (21, 8))], 5)
}

test "an offset that finds nothing leaves the stretch whole, and isn't rounded" {
  expect walked(twice_wiped, 1, 29, from: [8, 21]) == ([([(1, 4)], (5, 24))], 3)
  expect walked(".R4....R2R2..", 1, 13, from: [7]) == ([([(1, 4)], (5, 8))], 2)
}

test "a walk from an offset stays within the gap" {
  expect walked(twice_wiped, 5, 15, from: [1, 9, 13, 17])
    == ([([], (5, 8)), ([(13, 2)], (15, 0))], 3)
}
