// Counts of links that have wrapped, or were left at 0.
import random
import server/scenarios { CommandResult, run_command, write_file }
import ../fixtures/lettered
import ../fixtures/messages
import ../fixtures/narrow
import ../main {
  expect_refusal, older_index, recover_command, salvage_command, salvaged, saved_index, with_tool,
  write_inputs,
}

with scenarios

test "a count that has wrapped is refused until the layout gives it" {
  with_tool(() => {
    write_inputs(narrow.layout_text, narrow.five_counted_as_one)
    expect_refusal(recover_command, messages.wrapped_count(1, 5))
    expect run_command("explain layout survey 0").exit_code == 0

    write_file("layout", narrow.layout_text.replace(narrow.count_setting, `{"fixed": 1}`))
    expect run_command(recover_command).exit_code == 0 and saved_index() == [(4, 4)]

    write_file("layout", narrow.layout_text.replace(narrow.count_setting, `{"fixed": 5}`))
    expect run_command(recover_command) is CommandResult { exit_code: 0, stdout: "", .. }
    expect saved_index() == [(4, 4), (8, 4), (12, 4), (16, 4), (20, 4)]

    // This time there's an index to leave alone.
    write_file("layout", narrow.layout_text)
    expect_refusal(recover_command, messages.wrapped_count(1, 5))
  })
}

test "a table that comes before its records is read, though a longer one would fit" {
  with_tool(() => {
    write_inputs(narrow.layout_text, "21T5aRaaa....END")
    expect run_command(recover_command) is CommandResult { exit_code: 0, stdout: "", .. }
    expect saved_index() == [(5, 4)]
  })
}

test "a missing table's count isn't called wrapped, though the area would fit whole wraps" {
  with_tool(() => {
    expect salvaged("81..RaaaEND", narrow.layout_text)
      == (1, "table: not found\nfound 1 record: 4+4\n")
  })
}

test "a count that was left at 0 is refused" {
  with_tool(() => {
    write_inputs(lettered.layout_text, "<0..R4a.R4b.T4a8b")
    expect_refusal(recover_command, messages.zero_count)

    // The other commands don't doubt it.
    expect_refusal("explain layout survey 0", "there's no link 0: the table has 0, counted from 0")
    expect run_command(salvage_command).stdout == "found 2 records: 4+8\nunaccounted: 13+4\n"
  })
}

test "a count of 0 is taken if it's fixed, or the area has no byte outside the table" {
  with_tool(() => {
    for (layout, survey) in [
      (lettered.with_record_setting(`"file_trailer": 0`), "40..T"),
      (lettered.with_record_setting(`"file_trailer": 2`), "40..T.."),
      (lettered.with_record_setting(`"file_trailer": 0`), "20T."),
      (lettered.with_table(lettered.layout_text, 12, 0), "<0..R4a.R4b.T4a8b"),
    ] {
      write_inputs(layout, survey)
      write_file("out", "")
      expect run_command(recover_command) is CommandResult { exit_code: 0, stdout: "", .. }
      expect saved_index() == []
    }

    // One byte on either side is enough, and a count that may have wrapped is reported as that.
    write_file("layout", lettered.layout_text)
    for (survey, message) in [
      ("40..T.", copy messages.zero_count),
      ("50...T", copy messages.zero_count),
      ("40..T" + ".".repeat(32), messages.wrapped_count(0, 16)),
    ] {
      write_file("survey", survey)
      expect_refusal(recover_command, message)
    }
  })
}

// Returns a file for `narrow.layout_text`, and where its table starts. That's often after the
// records. Some of those are alike or wiped, and there may be padding before the trailer.
fn random_narrow_count(edit rng: random.Rng) -> (List<u8>, Int) {
  count = rng.below(10)
  before_table = if rng.chance(0.5) { count } else { rng.between(0, count) }
  var records = List<u8>(), table = copy "T".bytes
  for link in 0..count {
    start = 4 + 4 * link + if link < before_table { 0 } else { 1 + 2 * count }
    letter = u8(rng.between(1, 2))
    records.extend([if rng.chance(0.2) { '.' } else { 'R' }, letter, letter, letter])
    table.extend([u8(start % 16), letter])
  }

  split = 4 * before_table
  head = [u8((4 + split) % 16), u8(count), 0, 0]
  padding = ".".repeat(if rng.chance(0.5) { 0 } else { rng.below(17) })
  (concat([head, records[..split], table, records[split..], padding, "END"]), 4 + split)
}

// Where each target starts that's in the saved index, or in these lines about unresolved links.
fn surviving_starts(printed: Str) -> List<Int> {
  saved_index().filter_map(record => record.map(((start, _)) => start))
    + printed.words().filter(word => word.has('+')).filter_map(word => word.cut('+').0.to_int())
}

test "a count from the file is refused as wrapped or blank, or taken as if it were fixed" (
  seed: u64,
) {
  var rng = random.new(seed)
  (file, table_start) = random_narrow_count(edit rng)
  stated = Int(file[1]) % 4
  table_end = table_start + 1 + 2 * stated
  pointer = `{"pointer": {"at": 0, "bytes": 1, "bits": 4}}`
  places: List<Text> = [
    pointer,
    "\{\"at\": {table_start}}",
    "\{\"before_end\": {file.size - table_end}}",
  ]
  place = places[rng.below(3)]
  layout = narrow.layout_text.replace(pointer, place)
  longer = List.filled_by(file.size, wraps => stated + 4 * (wraps + 1))

  with_tool(() => {
    write_file("survey", file)
    write_file("layout", layout.replace(narrow.count_setting, "\{\"fixed\": {stated}}"))
    (fixed, index) = (run_command(recover_command), saved_index())

    write_file("layout", layout)
    is_table_last = surviving_starts(fixed.stdout).all(start => start < table_end)
    write_file("out", older_index)
    if is_table_last
        and not place.contains("before_end")
        and longer.first_where(count => table_start + 1 + 2 * count == file.size - 3)
          is some(raised) {
      expect_refusal(recover_command, messages.wrapped_count(stated, raised))
    } else if stated == 0 and file != concat([file[..4], "TEND"]) {
      expect_refusal(recover_command, messages.zero_count)
    } else {
      ran = run_command(recover_command)
      expect (ran.exit_code, ran.stdout, saved_index()) == (fixed.exit_code, fixed.stdout, index)
    }
  })
}
