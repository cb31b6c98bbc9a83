// These tests run the real main on a simulated machine.
import file_details
import random
import server/scenarios {
  CommandResult, check_all_or_nothing, check_concurrent, read_file_bytes, run_command, write_file,
}
import ./fixtures/formats
import ./fixtures/lettered
import ./fixtures/messages
import ./fixtures/narrow
import ./fixtures/samples
import ./fixtures/sequenced
import ./fixtures/wrecks

pub const recover_command = "recover layout survey --index out"
pub const salvage_command = "salvage layout survey --index out"
pub const older_index = "WIDEIDX1, an older one"
pub const found = -1  // in a saved row, the link's number that's all ones

// The machine starts with the files `layout` and `survey`, which hold the four sample pings.
pub fn with_tool(scene: fn()) {
  scenarios.run(main, autostart: false, files: [("layout", samples.layout_text)], () => {
    write_file("survey", samples.four_pings())
    scene()
  })
}

pub fn write_inputs(layout: Str, survey: [u8]) {
  write_file("layout", layout)
  write_file("survey", survey)
}

// Expects exit code 2 and just this message, and that the file `out` is left as it was.
pub fn expect_refusal(command: Str, message: Str) {
  index = read_file_bytes("out")
  expect run_command(command) == CommandResult { exit_code: 2, stderr: "unwrap: {message}\n" }
  expect read_file_bytes("out") == index
}

// Returns each link's offset and size from the index that was saved, or none if it has no offset.
pub fn saved_index() -> List<(Int, Int)?> {
  index = read_file_bytes("out") else panic("there's no index")
  index[16..].chunks(16).map(entry => {
    if entry.load_le64(0) == u64.max_value() { return none }
    some((Int(entry.load_le64(0)), Int(entry.load_le64(8))))
  })
}

// Returns each record's offset, size and link from the index that was saved.
pub fn saved_rows() -> List<(Int, Int, Int)> {
  index = read_file_bytes("out") else panic("there's no index")
  expect index.starts_with("WIDEREC1") and index.size == 16 + 24 * Int(index.load_le64(8))
  index[16..].chunks(24).map(row => {
    (Int(row.load_le64(0)), Int(row.load_le64(8)), Int.wrap(row.load_le64(16)))
  })
}

// Salvages this survey, and returns the exit code and standard output.
pub fn salvaged(survey: [u8], layout: Str = lettered.layout_text, from: [Int] = []) -> (Int, Text) {
  write_inputs(layout, survey)
  ran = run_command(salvage_from(from))
  (ran.exit_code, ran.stdout)
}

pub fn salvage_from(offsets: [Int]) -> Text {
  salvage_command + offsets.map(offset => " --from {offset}").join("")
}

test "tied sequence numbers are refused, whichever link is asked about" with scenarios {
  command = each(recover_command, "explain layout survey 1")
  with_tool(() => {
    write_inputs(sequenced.layout_text(2), "8141RaaaRbbb........Rxxx")
    expect_refusal(command, messages.tie(1, 0, 1))

    // No target passes, so explain has no need of the order.
    write_file("out", older_index)
    write_file("survey", "8141........")
    expect_refusal(command, messages.tie(1, 0, 1))

    // These links aren't neighbors, and differ in the bits above the field.
    write_inputs(sequenced.layout_text(3), "61:2>ARaaaRbbbRccc")
    expect_refusal(command, messages.tie(1, 0, 2))
  })
}

test "sequence numbers that differ rule out a look-alike" with scenarios {
  with_tool(() => {
    write_inputs(sequenced.layout_text(2), "8241RaaaRbbb........Rxxx")
    targets = "4+4: survives\n20+4: doesn't fit among the neighboring links\n"
    expect run_command("explain layout survey 1")
      == CommandResult { stdout: "{targets}link 1 (stored 4): restored: 4+4\n" }
  })
}

fn with_tie_setting(layout: Str, is_allowed: Bool) -> Text {
  layout.replace(`"size": 2,`, "\"size\": 2, \"ties_in_table_order\": {is_allowed},")
}

test "the layout may say that tied links were recorded in the table's order" with scenarios {
  with_tool(() => {
    write_inputs(with_tie_setting(sequenced.layout_text(2), true), "8141RaaaRbbb........Rxxx")
    targets = "4+4: doesn't fit among the neighboring links\n20+4: survives\n"
    expect run_command("explain layout survey 1")
      == CommandResult { stdout: "{targets}link 1 (stored 4): restored: 20+4\n" }
    expect run_command(recover_command).exit_code == 0 and saved_index() == [(8, 4), (20, 4)]

    write_file("layout", with_tie_setting(sequenced.layout_text(2), false))
    expect_refusal(recover_command, messages.tie(1, 0, 1))
  })
}

test "without sequence numbers, the setting for ties changes nothing" with scenarios {
  is_allowed = each(false, true)
  with_tool(() => {
    (ran, index) = (run_command(recover_command), saved_index())
    write_file("layout", with_tie_setting(samples.layout_text, is_allowed))
    expect run_command(recover_command) == ran and saved_index() == index
  })
}

test "a link that isn't there is reported before a tie" with scenarios {
  with_tool(() => {
    write_inputs(sequenced.layout_text(2), "8141RaaaRbbb")
    expect_refusal("explain layout survey 2", "there's no link 2: the table has 2, counted from 0")
  })
}

const narrow_count = `{"field": {"at": 1, "bytes": 1, "bits": 2}}`

test "a count that has wrapped is refused until the layout gives it" with scenarios {
  with_tool(() => {
    write_inputs(narrow.layout_text, narrow.five_counted_as_one)
    expect_refusal(recover_command, messages.wrapped_count(1, 5))
    expect run_command("explain layout survey 0").exit_code == 0

    write_file("layout", narrow.layout_text.replace(narrow_count, `{"fixed": 1}`))
    expect run_command(recover_command).exit_code == 0 and saved_index() == [(4, 4)]

    write_file("layout", narrow.layout_text.replace(narrow_count, `{"fixed": 5}`))
    expect run_command(recover_command) is CommandResult { exit_code: 0, stdout: "", .. }
    expect saved_index() == [(4, 4), (8, 4), (12, 4), (16, 4), (20, 4)]

    // This time there's an index to leave alone.
    write_file("layout", narrow.layout_text)
    expect_refusal(recover_command, messages.wrapped_count(1, 5))
  })
}

test "a tie is reported before a wrapped count" with scenarios {
  layout = narrow.layout_text.replace(`"size": 2,`, `"size": 2, "sequence": {"at": 1, "bytes": 1},`)
  with_tool(() => {
    write_inputs(layout, "<2..RaaaRaaaRcccRdddReeeRfffT4a8a<c0d4e8fEND")
    expect_refusal(recover_command, messages.tie(97, 0, 1))

    write_file("layout", with_tie_setting(layout, true))
    expect_refusal(recover_command, messages.wrapped_count(2, 6))
  })
}

test "a table that comes before its records is read, though a longer one would fit" with scenarios {
  with_tool(() => {
    write_inputs(narrow.layout_text, "21T5aRaaa....END")
    expect run_command(recover_command) is CommandResult { exit_code: 0, stdout: "", .. }
    expect saved_index() == [(5, 4)]
  })
}

// Returns a file for `narrow.layout_text`, and where its table starts. That's often after the
// records. Some of those are alike or wiped, and there may be padding before the trailer.
fn random_narrow_count(edit rng: random.Rng) -> (List<u8>, Int) {
  count = rng.below(10)
  before_table = if rng.chance(0.5) { count } else { rng.between(0, count) }
  var records = List<u8>(), table = copy "T".bytes
  for link in 0..count {
    start = 4 + 4 * link + if link < before_table { 0 } else { 1 + 2 * count }
    letter = u8(rng.between(1, 2))
    records.extend([if rng.chance(0.2) { '.' } else { 'R' }, letter, letter, letter])
    table.extend([u8(start % 16), letter])
  }

  split = 4 * before_table
  head = [u8((4 + split) % 16), u8(count), 0, 0]
  padding = ".".repeat(if rng.chance(0.5) { 0 } else { rng.below(17) })
  (concat([head, records[..split], table, records[split..], padding, "END"]), 4 + split)
}

// Where each target starts that's in the saved index, or in these lines about unresolved links.
fn surviving_starts(printed: Str) -> List<Int> {
  saved_index().filter_map(record => record.map(((start, _)) => start))
    + printed.words().filter(word => word.has('+')).filter_map(word => word.cut('+').0.to_int())
}

test "a count from the file is refused as wrapped or blank, or taken as if it were fixed" (
  seed: u64,
) with scenarios {
  var rng = random.new(seed)
  (file, table_start) = random_narrow_count(edit rng)
  stated = Int(file[1]) % 4
  table_end = table_start + 1 + 2 * stated
  pointer = `{"pointer": {"at": 0, "bytes": 1, "bits": 4}}`
  places: List<Text> = [
    pointer,
    "\{\"at\": {table_start}}",
    "\{\"before_end\": {file.size - table_end}}",
  ]
  place = places[rng.below(3)]
  layout = narrow.layout_text.replace(pointer, place)
  longer = List.filled_by(file.size, wraps => stated + 4 * (wraps + 1))

  with_tool(() => {
    write_file("survey", file)
    write_file("layout", layout.replace(narrow_count, "\{\"fixed\": {stated}}"))
    (fixed, index) = (run_command(recover_command), saved_index())

    write_file("layout", layout)
    is_table_last = surviving_starts(fixed.stdout).all(start => start < table_end)
    write_file("out", older_index)
    if is_table_last
        and not place.contains("before_end")
        and longer.first_where(count => table_start + 1 + 2 * count == file.size - 3)
          is some(raised) {
      expect_refusal(recover_command, messages.wrapped_count(stated, raised))
    } else if stated == 0 and file != concat([file[..4], "TEND"]) {
      expect_refusal(recover_command, messages.zero_count)
    } else {
      ran = run_command(recover_command)
      expect (ran.exit_code, ran.stdout, saved_index()) == (fixed.exit_code, fixed.stdout, index)
    }
  })
}

test "whatever fails, the index is the old one or the new one" with scenarios {
  command = each(recover_command, salvage_command)
  with_tool(() => {
    write_file("out", older_index)
    check_all_or_nothing(command)
  })
}

test "two recoveries into one index act as if one ran after the other" with scenarios {
  with_tool(() => {
    write_file("other", samples.recording([300, 300]))
    check_concurrent(recover_command, "recover layout other --index out")
  })
}

test "salvage finds the records that the table skips" with scenarios {
  with_tool(() => {
    expect salvaged(lettered.two_skipped) == (0, "found 2 records: 8+8\n")
    expect saved_rows() == [(4, 4, 0), (8, 5, found), (13, 3, found), (16, 4, 1)]
  })
}

test "salvage reads a cut table, which recover and explain still refuse" with scenarios {
  with_tool(() => {
    expect salvaged("44..R4a.R5b..R3cR4d.T4a8b=")
      == (1, "table: cut short: 2 of 4\nfound 2 records: 13+7\n")
    expect saved_rows() == [(4, 4, 0), (8, 5, 1), (13, 3, found), (16, 4, found)]
    expect_refusal(recover_command, "the table of links isn't where the layout says")
    expect_refusal("explain layout survey 0", "the table of links isn't where the layout says")
  })
}

test "with no table, salvage walks the whole area" with scenarios {
  with_tool(() => {
    expect salvaged("00..R5a.....R3b.R9c..", lettered.with_record_setting(`"alignment": 4`))
      == (1, "table: not found\nfound 2 records: 4+11\nunaccounted: 16+5\n")
    expect saved_rows() == [(4, 5, found), (12, 3, found)]
    expect run_command(salvage_command).stderr
      == "unwrap: 0 links: 0 restored, 0 uncertain, 0 contested, 0 lost; "
        + "2 records found, 5 bytes unaccounted; read 16 of 21 bytes\n"
  })
}

test "a walk stops at a wiped header, and the next gap is walked" with scenarios {
  with_tool(() => {
    expect salvaged("73..R4a......R3cR4d.R3eT4a8b0d")
      == (1, "link 1 (stored 8): lost\nunaccounted: 8+8\nfound 1 record: 20+3\n")
    expect saved_rows() == [(4, 4, 0), (16, 4, 2), (20, 3, found)]
  })
}

test "a link stays uncertain though its candidates are found" with scenarios {
  with_tool(() => {
    expect salvaged("81..R4a.R<b.........R4a.T4a")
      == (1, "link 0 (stored 4): uncertain: 4+4, 20+4\nfound 3 records: 4+20\n")
    expect saved_rows() == [(4, 4, found), (8, 12, found), (20, 4, found)]
  })
}

test "no record is found across a restored one, or in the trailer" with scenarios {
  with_tool(() => {
    expect salvaged("41..T>cR3aR6b.R4c.R3dR3e", lettered.with_record_setting(`"file_trailer": 3`))
      == (1, "found 1 record: 7+3\nunaccounted: 10+4\nfound 1 record: 18+3\n")
    expect saved_rows() == [(7, 3, found), (14, 4, 0), (18, 3, found)]
  })
}

test "a cut table's ties are among its whole entries" with scenarios {
  layout =
    lettered.layout_text.replace(`"size": 2,`, `"size": 3, "sequence": {"at": 1, "bytes": 1},`)
  with_tool(() => {
    expect salvaged("<3..R4a.R4a.T4a.8a", layout)
      == (1, "table: cut short: 1 of 3\nfound 1 record: 8+4\n")

    write_file("survey", "<3..R4a.R4a.T4a.8a.")
    expect_refusal(salvage_command, messages.tie(97, 0, 1))
  })
}

test "a missing table's count isn't called wrapped, though the area would fit whole wraps"
    with scenarios {
  with_tool(() => {
    expect salvaged("81..RaaaEND", narrow.layout_text)
      == (1, "table: not found\nfound 1 record: 4+4\n")
  })
}

const one_wiped = "00..R4a......R3cR4d."

test "a walk from a given offset finds the records after a wiped header" with scenarios {
  with_tool(() => {
    expect salvaged(one_wiped, from: [13])
      == (1, "table: not found\nfound 1 record: 4+4\nunaccounted: 8+5\nfound 2 records: 13+7\n")
    expect saved_rows() == [(4, 4, found), (13, 3, found), (16, 4, found)]

    // Repeats, and offsets that a walk reaches anyway, cost nothing.
    ran = run_command(salvage_from([13]))
    expect ran.stderr.ends_with("3 records found, 5 bytes unaccounted; read 19 of 20 bytes\n")
    expect run_command(salvage_from([16, 13, 4, 13])) == ran
  })
}

test "each given offset has its own walk, in file order" with scenarios {
  with_tool(() => {
    expect salvaged("00......R3bR3c...R5e..R9f.", from: [17, 8])
      == (
        1,
        "table: not found\nunaccounted: 4+4\nfound 2 records: 8+6\nunaccounted: 14+3\n"
          + "found 1 record: 17+5\nunaccounted: 22+4\n",
      )
  })
}

test "a walk from a given offset stops at a restored record" with scenarios {
  with_tool(() => {
    expect salvaged("73..R4a......R3cR4d.R3eT4a8b0d", from: [13])
      == (
        1,
        "link 1 (stored 8): lost\nunaccounted: 8+5\nfound 1 record: 13+3\nfound 1 record: 20+3\n",
      )
    expect saved_rows() == [(4, 4, 0), (13, 3, found), (16, 4, 2), (20, 3, found)]
  })
}

test "offsets with no record are named last, once each and lowest first" with scenarios {
  with_tool(() => {
    expect salvaged("00..R4a......R3cR9d.", from: [16, 10, 13, 10])
      == (
        1,
        "table: not found\nfound 1 record: 4+4\nunaccounted: 8+5\nfound 1 record: 13+3\n"
          + "unaccounted: 16+4\nno record at 10\nno record at 16\n",
      )
  })
}

test "a misaligned offset has no record" with scenarios {
  layout = lettered.with_record_setting(`"alignment": 4`)
  with_tool(() => {
    expect salvaged("00..R3a......R3bR5c.....R3d.", layout, from: [13, 16])
      == (
        1,
        "table: not found\nfound 1 record: 4+3\nunaccounted: 8+8\nfound 2 records: 16+11\n"
          + "no record at 13\n",
      )
  })
}

test "an offset past the file's end is named, however large, and makes the exit code 1"
    with scenarios {
  with_tool(() => {
    expect salvaged(lettered.two_skipped, from: [4, 8, 13, 16]) == (0, "found 2 records: 8+8\n")
    expect salvaged(lettered.two_skipped, from: [5_000_000_000])
      == (1, "found 2 records: 8+8\nno record at 5000000000\n")

    huge = "1" + "0".repeat(50)
    expect run_command("{salvage_command} --from {huge} --from 025").stdout
      == "found 2 records: 8+8\nno record at 25\nno record at {huge}\n"
  })
}

test "a look-alike at a given offset never displaces a record or the table" with scenarios {
  with_tool(() => {
    // It's inside a restored record, a found one, the table and the trailer.
    expect salvaged(
      "22..R7aR3x.R7bR3y.T4aR3R3z",
      lettered.with_record_setting(`"file_trailer": 3`),
      [7, 14, 21, 23],
    )
      == (
        1,
        "link 1 (stored 2): lost\nfound 1 record: 11+7\n"
          + "no record at 7\nno record at 14\nno record at 21\nno record at 23\n",
      )
    expect saved_rows() == [(4, 7, 0), (11, 7, found)]

    // It's inside a record that was found from a lower offset.
    expect salvaged("00...R7aR3x.", from: [8, 5])
      == (1, "table: not found\nunaccounted: 4+1\nfound 1 record: 5+7\nno record at 8\n")
  })
}

test "--from takes a decimal number, and only salvage takes it" with scenarios {
  with_tool(() => {
    write_file("out", older_index)
    for offset in ["next", "-1", "0x10", "1.5", "1,000"] {
      expect_refusal(
        "{salvage_command} --from {offset}",
        "--from must be a whole number, 0 or more (see --help)",
      )
    }

    for command in [recover_command, "explain layout survey 0"] {
      expect_refusal("{command} --from 2", "unknown option --from (see --help)")
    }
  })
}

test "salvage gives recover's verdicts, and walks as the model does" (seed: u64) with scenarios {
  var rng = random.new(seed)
  wreck = wrecks.random_wreck(edit rng)
  offsets = wreck.random_offsets(edit rng)
  layout = lettered.with_record_setting(
    "\"alignment\": {wreck.alignment}, \"file_trailer\": {wreck.trailer}"
  )
  with_tool(() => {
    if wreck.table_starts().size > 1 {
      expect salvaged(wreck.file, layout) == (2, "") and read_file_bytes("out") is none
      return
    }

    var opening = "table: not found\n", table = (0, 0), rows = List<(Int, Int, Int)>()
    if wreck.table_starts() is [start] {
      table = (start, min(1 + 2 * wreck.count(), wreck.file.size - start))
      whole_entries = (table.1 - 1) / 2
      is_cut = whole_entries < wreck.count()

      // Recover can judge a cut table's links, if it's told which they are.
      write_file(
        "layout",
        if is_cut { lettered.with_table(layout, start, whole_entries) } else { layout },
      )
      write_file("survey", wreck.file)
      var recovered = run_command(recover_command)
      if not is_cut and recovered.stderr.contains("the count of links may have wrapped") {
        expect run_command(salvage_command) == recovered and read_file_bytes("out") is none
        return
      }

      // Only recover refuses a count of 0.
      if wreck.count() == 0 and recovered.stderr.contains(messages.zero_count) {
        write_file("layout", lettered.with_table(layout, start, 0))
        recovered = run_command(recover_command)
      }

      opening = if is_cut { "table: cut short: {whole_entries} of {wreck.count()}\n" } else { "" }
      opening.add(recovered.stdout)
      for link, record in saved_index() {
        if record is some((offset, size)) { rows.push((offset, size, link)) }
      }
    }

    var earlier_rows = List<(Int, Int, Int)>()
    for from in [List<Int>(), offsets] {
      (records, lines) = wreck.walked(rows.map(row => (row.0, row.1)) + [table], from)
      indexed = rows + records.map(((offset, size)) => (offset, size, found))
      missed = Set.of(from).keys().sorted().filter(at => not indexed.any(row => row.0 == at))
      closing = missed.map(at => "no record at {at}\n").join("")
      is_complete = opening.is_empty() and not lines.contains("unaccounted") and missed.is_empty()
      expect salvaged(wreck.file, layout, from)
        == (if is_complete { 0 } else { 1 }, opening + lines + closing)
      expect saved_rows() == indexed.sorted()

      // The option loses none of the rows that were saved without it.
      expect earlier_rows.all(row => saved_rows().has(row))
      earlier_rows = saved_rows()
    }
  })
}

test "in any format, salvage restores each record where it was written" (seed: u64) with scenarios {
  var rng = random.new(seed)
  survey = formats.random_survey(edit rng)
  rows = List.filled_by(survey.records.size, link => {
    (survey.records[link].0, survey.records[link].1, link)
  })

  with_tool(() => {
    ran = salvaged(survey.file, survey.layout_text)
    if survey.layout_text.contains(`"size": null, "fixed_size": null`) {
      expect ran == (2, "")
    } else {
      expect saved_rows() == rows.sorted()
    }
  })
}

test "a salvage and a recovery into one index act as if one ran after the other" with scenarios {
  with_tool(() => check_concurrent(salvage_command, recover_command))
}

const not_an_index = "OUT isn't an index, so it won't be replaced: are FILE and OUT swapped?"

test "a survey that's given as OUT is refused, and kept" with scenarios {
  with_tool(() => {
    write_file("layout", lettered.layout_text)
    write_file("out", lettered.two_skipped)
    write_file("old", "WIDEREC1........")
    expect_refusal("salvage layout old --index out", not_an_index)

    write_file("survey", "<2..R4a.R4b.T4a8b")
    expect_refusal(recover_command, not_an_index)
  })
}

test "OUT is replaced only if it's empty or begins as an index does" (seed: u64) with scenarios {
  var rng = random.new(seed)
  var older = copy ["WIDEIDX1", "WIDEREC1"][rng.below(2)].bytes
  older.grow_by(rng.below(4), u8(rng.below(256)))
  if rng.chance(0.3) { older[rng.below(older.size)] = u8(rng.below(256)) }
  if rng.chance(0.3) { older.truncate(rng.below(9)) }
  if rng.chance(0.1) { older.insert(0, 0) }
  may_go = older.is_empty() or older.starts_with("WIDEIDX1") or older.starts_with("WIDEREC1")
  (command, name) = (["recover", "salvage"][rng.below(2)], ["out", "link"][rng.below(2)])

  with_tool(() => {
    ran = run_command("{command} layout survey --index new")
    write_file("out", older)
    file_details.make_symlink("out", "link")
    if may_go {
      expect run_command("{command} layout survey --index {name}") == ran
      expect read_file_bytes("out") == read_file_bytes("new")
    } else {
      expect_refusal("{command} layout survey --index {name}", not_an_index)
      expect_refusal("{command} missing absent --index {name}", not_an_index)
    }
  })
}

test "an OUT that's cut off in its magic is refused, and one with anything after it isn't"
    with scenarios {
  with_tool(() => {
    write_inputs(lettered.layout_text, "<2..R4a.R4b.T4a8b")
    write_file("out", "WIDEIDX")
    expect_refusal(recover_command, not_an_index)

    write_file("out", "WIDEREC1 and anything")
    expect run_command(recover_command).exit_code == 0 and saved_index() == [(4, 4), (8, 4)]
  })
}

test "an OUT that can't be read is refused, whatever it holds" with scenarios {
  (command, older) = (each(recover_command, salvage_command), each(older_index, ""))
  with_tool(() => {
    write_file("out", older)
    file_details.chmod("out", 0o200)
    message = `unwrap: OUT isn't an index that can be read: "out": access is denied`
    expect run_command(command) == CommandResult { exit_code: 2, stderr: "{message}\n" }

    file_details.chmod("out", 0o600)
    expect scenarios.read_file("out") == older
  })
}

test "a count that was left at 0 is refused" with scenarios {
  with_tool(() => {
    write_inputs(lettered.layout_text, "<0..R4a.R4b.T4a8b")
    expect_refusal(recover_command, messages.zero_count)

    // The other commands don't doubt it.
    expect_refusal("explain layout survey 0", "there's no link 0: the table has 0, counted from 0")
    expect run_command(salvage_command).stdout == "found 2 records: 4+8\nunaccounted: 13+4\n"
  })
}

test "a count of 0 is taken if it's fixed, or the area has no byte outside the table"
    with scenarios {
  with_tool(() => {
    for (layout, survey) in [
      (lettered.with_record_setting(`"file_trailer": 0`), "40..T"),
      (lettered.with_record_setting(`"file_trailer": 2`), "40..T.."),
      (lettered.with_record_setting(`"file_trailer": 0`), "20T."),
      (lettered.with_table(lettered.layout_text, 12, 0), "<0..R4a.R4b.T4a8b"),
    ] {
      write_inputs(layout, survey)
      write_file("out", "")
      expect run_command(recover_command) is CommandResult { exit_code: 0, stdout: "", .. }
      expect saved_index() == []
    }

    // One byte on either side is enough, and a count that may have wrapped is reported as that.
    write_file("layout", lettered.layout_text)
    for (survey, message) in [
      ("40..T.", copy messages.zero_count),
      ("50...T", copy messages.zero_count),
      ("40..T" + ".".repeat(32), messages.wrapped_count(0, 16)),
    ] {
      write_file("survey", survey)
      expect_refusal(recover_command, message)
    }
  })
}
