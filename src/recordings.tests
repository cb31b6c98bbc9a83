import system { FakeDisk }
import ./samples

with Fs, Disk, FileInfo, FileControl = FakeDisk.new()

const pointer = `{"pointer": {"at": 0, "bytes": 1}}`
const count_field = `{"field": {"at": 1, "bytes": 1}}`

// Its records are at 2, 202 and 402, and its table runs from 602 to the end, at 610.
fn three_pings() -> List<u8> { samples.recording([200, 200, 200]) }

// Opens a file, after one change to the text of the sample layout.
fn opened(file: [u8], part: Str = pointer, replacement: Str = pointer) -> Recording {
  io.save("survey", file)
  open("survey", layouts.parse(samples.layout_text.replace(part, replacement)))
}

fn Recording.low_bits(self) -> List<Size> { @links().map(link => link.low_bits) }

test "the table is found by its wrapped pointer, from the start or from the end" {
  place = each(pointer, `{"at": 602}`, `{"before_end": 0}`)
  count = each(count_field, `{"fixed": 3}`)
  expect opened(three_pings(), pointer, place).low_bits() == [2, 202, 146]
  expect opened(three_pings(), count_field, count).low_bits() == [2, 202, 146]
}

test "a field may be in a trailer" {
  file = three_pings() + [0, 3]
  expect opened(file, count_field, `{"field": {"at": -2, "bytes": 2}}`).links().size == 3
}

test "links are in the table's order unless they have a sequence field" {
  var file = three_pings()
  file[605] = 9
  by_ping = opened(file, `"size": 2,`, `"size": 2, "sequence": {"at": 1, "bytes": 1},`)
  expect by_ping.links().map(link => link.sequence) == [9, 1, 2]
  expect opened(file).links().map(link => link.sequence) == [0, 1, 2]
}

test "a table with two possible places isn't guessed" {
  var file = three_pings()
  file[90..92].copy_from("TB")
  expect opened(file) fails Misfit.table_uncertain([90, 602])
}

test "a file that doesn't fit its layout is refused" {
  expect opened([]) fails Misfit.no_room_for_records
  expect opened([0, 200]) fails Misfit.table_too_large(200)
  expect opened(three_pings()[..609]) fails Misfit.table_not_found

  place = each(`{"at": 601}`, `{"at": 603}`, `{"before_end": 603}`)
  expect opened(three_pings(), pointer, place) fails Misfit.table_not_found

  field = each(`{"field": {"at": 609, "bytes": 2}}`, `{"field": {"at": -611, "bytes": 1}}`)
  expect opened(three_pings(), count_field, field) fails Misfit.field_outside_file(_)
}

// Opens a file that's only a count and a table, with one byte for each link.
fn opened_table(count: Size, count_setting: Str) -> Recording {
  layout_text = `
    {
      "byte_order": "big", "table": {"place": {"at": 4}, "count": COUNT},
      "entry": {"size": 1, "offset": {"at": 0, "bytes": 1}}, "record": {"fixed_size": 1}
    }
    `
  var file = List.filled(4 + count, u8(0))
  file.store_be32(0, u32(count))
  io.save("survey", file)
  open("survey", layouts.parse(layout_text.replace("COUNT", count_setting)))
}

test "a count of 2^24 or more has to come from the layout" {
  in_file = `{"field": {"at": 0, "bytes": 4}}`
  expect opened_table(16_777_215, in_file).link_count() == 16_777_215
  expect opened_table(16_777_216, in_file) fails DoubtfulCount { count: 16_777_216 }
  expect opened_table(16_777_216, `{"fixed": 16777216}`).link_count() == 16_777_216
}

test "testing a target reads one header, or nothing if none could be there" {
  var recording = opened(three_pings())
  before = recording.bytes_read()
  expect recording.test_target(2, 402) == :passes(200)
  expect recording.test_target(2, 146) == :rejected(:wrong_magic)
  expect recording.test_target(2, 602) == :rejected(:in_table)
  expect recording.bytes_read() == before + 8
}

test "a file that shrinks is an error, and not a failed header" {
  var recording = opened(three_pings())
  io.open_to_write("survey").resize(404)
  expect recording.test_target(2, 402) fails io.Error { reason: :changed, .. }
}
