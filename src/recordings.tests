import system { FakeDisk }
import ./fixtures/samples

with Fs, Disk, FileInfo, FileControl = FakeDisk.new()

const pointer = `{"pointer": {"at": 0, "bytes": 1}}`
const count_field = `{"field": {"at": 1, "bytes": 1}}`

// Its records are at 2, 202 and 402, and its table runs from 602 to the end, at 610.
fn three_pings() -> List<u8> { samples.recording([200, 200, 200]) }

// Opens a file, after one change to the text of its layout.
fn opened(
  file: [u8],
  part: Str = pointer,
  replacement: Str = pointer,
  wanted: Wanted = :whole_table,
  layout_text: Str = samples.layout_text,
) -> Recording {
  io.save("survey", file)
  open("survey", layouts.parse(layout_text.replace(part, replacement)), wanted)
}

fn Recording.low_bits(self) -> List<Size> { @links().map(link => link.low_bits) }

test "the table is found by its wrapped pointer, from the start or from the end" {
  place = each(pointer, `{"at": 602}`, `{"before_end": 0}`)
  count = each(count_field, `{"fixed": 3}`)
  expect opened(three_pings(), pointer, place).low_bits() == [2, 202, 146]
  expect opened(three_pings(), count_field, count).low_bits() == [2, 202, 146]
}

test "a field may be in a trailer" {
  file = three_pings() + [0, 3]
  expect opened(file, count_field, `{"field": {"at": -2, "bytes": 2}}`).links().size == 3
}

test "links are in the table's order unless they have a sequence field" {
  var file = three_pings()
  file[605] = 9
  by_ping = opened(file, `"size": 2,`, `"size": 2, "sequence": {"at": 1, "bytes": 1},`)
  expect by_ping.links().map(link => link.sequence) == [9, 1, 2]
  expect opened(file).links().map(link => link.sequence) == [0, 1, 2]
}

test "a table with two possible places isn't guessed" {
  var file = three_pings()
  file[90..92].copy_from("TB")
  expect opened(file) fails Misfit.table_uncertain([90, 602])
}

test "a file that doesn't fit its layout is refused" {
  expect opened([]) fails Misfit.no_room_for_records
  expect opened([0, 200]) fails Misfit.table_too_large(200)
  expect opened(three_pings()[..609]) fails Misfit.table_not_found

  place = each(`{"at": 601}`, `{"at": 603}`, `{"before_end": 603}`)
  expect opened(three_pings(), pointer, place) fails Misfit.table_not_found

  field = each(`{"field": {"at": 609, "bytes": 2}}`, `{"field": {"at": -611, "bytes": 1}}`)
  expect opened(three_pings(), count_field, field) fails Misfit.field_outside_file(_)
}

test "a table that's cut short has its whole entries, and takes the rest of the file" {
  (size, links) = each((604, 0), (605, 0), (606, 1), (609, 2))
  recording = opened(three_pings()[..size], pointer, each(pointer, `{"at": 602}`), :any_table)
  span = Span { start: 602, end: size }
  expect recording.evidence.table
    == Table { state: :cut_short, span, stated_count: 3, whole_entries: links }
  expect recording.low_bits() == opened(three_pings()).low_bits()[..links]
}

test "a table isn't found without its whole header, or by counting back from a cut" {
  (size, place) = each(
    (603, pointer),
    (500, pointer),
    (609, `{"at": 601}`),
    (609, `{"before_end": 0}`),
    (604, `{"before_end": 0}`),
  )
  recording = opened(three_pings()[..size], pointer, place, :any_table)
  expect recording.evidence.table.state == :not_found and recording.evidence.table.span.size() == 0
  expect recording.links().is_empty()
}

test "a whole table outranks a cut one, and two of either kind are refused" {
  var file = three_pings()
  file[346..348].copy_from("TB")
  expect opened(file, wanted: :any_table) fails Misfit.table_uncertain([346, 602])
  expect opened(file[..609], wanted: :any_table).evidence == opened(file[..609]).evidence

  file[1] = 200
  expect opened(file, wanted: :any_table) fails Misfit.table_uncertain([346, 602])
}

test "a damaged file still needs room for its area and its fields" {
  expect opened([0], wanted: :any_table) fails Misfit.no_room_for_records
  part = each(pointer, count_field)
  too_wide = part.replace(`"bytes": 1`, `"bytes": 3`)
  expect opened([9, 9], part, too_wide, :any_table) fails Misfit.field_outside_file(_)
}

// Opens a file that's only a count and these bytes of a table, whose header is T.
fn opened_table(
  count: u64,
  table: Str,
  wanted: Wanted,
  entry_size: Int = 1,
  count_setting: Str = `{"field": {"at": 0, "bytes": 8}}`,
) -> Recording {
  template = `
    {
      "byte_order": "big",
      "table": {"place": {"at": 8}, "count": COUNT, "header_size": 1, "magic": {"hex": "54"}},
      "entry": {"size": SIZE, "offset": {"at": 0, "bytes": 1}}, "record": {"fixed_size": 1}
    }
    `
  layout_text = template.replace("SIZE", "{entry_size}")
  opened(concat([count.be_bytes(), table]), "COUNT", count_setting, wanted, layout_text)
}

const large_fixed_count = `{"fixed": 16777216}`

test "a count of 2^24 or more has to come from the layout" {
  table = "T" + ".".repeat(16_777_216)
  expect opened_table(16_777_215, table, :whole_table).link_count() == 16_777_215
  expect opened_table(16_777_216, table, :whole_table) fails DoubtfulCount { count: 16_777_216 }
  expect opened_table(16_777_216, table, :whole_table, 1, large_fixed_count).link_count()
    == 16_777_216
}

test "the limits apply to a cut table's full count, and not to a missing table's" {
  expect opened_table(16_777_215, "T..", :any_table).link_count() == 2
  expect opened_table(1024, "T..", :any_table, entry_size: 1 << 20).link_count() == 0
  expect opened_table(0, "T..", :any_table, 1 << 56, large_fixed_count).link_count() == 0

  (count, size) = each((u64(16_777_216), 1), (u64(1025), 1 << 20), (u64.max_value(), 1 << 56))
  expect opened_table(count, "T..", :any_table, size) fails DoubtfulCount(doubt)
    and doubt.count == count
  expect opened_table(count, "...", :any_table, size).evidence.table.state == :not_found
}

test "testing a target reads one header, or nothing if none could be there" {
  var recording = opened(three_pings())
  before = recording.bytes_read()
  expect recording.test_target(2, 402) == :passes(200)
  expect recording.test_target(2, 146) == :rejected(:wrong_magic)
  expect recording.test_target(2, 602) == :rejected(:in_table)
  expect recording.bytes_read() == before + 8
}

test "a file that shrinks is an error, and not a failed header" {
  var recording = opened(three_pings())
  io.open_to_write("survey").resize(404)
  expect recording.test_target(2, 402) fails io.Error { reason: :changed, .. }
}
