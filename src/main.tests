// These tests run the real main on a simulated machine.
import random
import server/scenarios { CommandResult, read_file_bytes, run_command, write_file }
import ./fixtures/formats
import ./fixtures/lettered
import ./fixtures/messages
import ./fixtures/samples
import ./fixtures/wrecks

pub const recover_command = "recover layout survey --index out"
pub const salvage_command = "salvage layout survey --index out"
pub const older_index = "WIDEIDX1, an older one"
pub const found = -1  // in a saved row, the link's number that's all ones

// The machine starts with the files `layout` and `survey`, which hold the four sample pings.
pub fn with_tool(scene: fn()) {
  scenarios.run(main, autostart: false, files: [("layout", samples.layout_text)], () => {
    write_file("survey", samples.four_pings())
    scene()
  })
}

pub fn write_inputs(layout: Str, survey: [u8]) {
  write_file("layout", layout)
  write_file("survey", survey)
}

// Expects exit code 2 and just this message, and that the file `out` is left as it was.
pub fn expect_refusal(command: Str, message: Str) {
  index = read_file_bytes("out")
  expect run_command(command) == CommandResult { exit_code: 2, stderr: "unwrap: {message}\n" }
  expect read_file_bytes("out") == index
}

// Returns each link's offset and size from the index that was saved, or none if it has no offset.
pub fn saved_index() -> List<(Int, Int)?> {
  index = read_file_bytes("out") else panic("there's no index")
  index[16..].chunks(16).map(entry => {
    if entry.load_le64(0) == u64.max_value() { return none }
    some((Int(entry.load_le64(0)), Int(entry.load_le64(8))))
  })
}

// Returns each record's offset, size and link from the index that was saved.
pub fn saved_rows() -> List<(Int, Int, Int)> {
  index = read_file_bytes("out") else panic("there's no index")
  expect index.starts_with("WIDEREC1") and index.size == 16 + 24 * Int(index.load_le64(8))
  index[16..].chunks(24).map(row => {
    (Int(row.load_le64(0)), Int(row.load_le64(8)), Int.wrap(row.load_le64(16)))
  })
}

// Salvages this survey, and returns the exit code and standard output.
pub fn salvaged(survey: [u8], layout: Str = lettered.layout_text, from: [Int] = []) -> (Int, Text) {
  write_inputs(layout, survey)
  ran = run_command(salvage_from(from))
  (ran.exit_code, ran.stdout)
}

pub fn salvage_from(offsets: [Int]) -> Text {
  salvage_command + offsets.map(offset => " --from {offset}").join("")
}

test "salvage finds the records that the table skips" with scenarios {
  with_tool(() => {
    expect salvaged(lettered.two_skipped) == (0, "found 2 records: 8+8\n")
    expect saved_rows() == [(4, 4, 0), (8, 5, found), (13, 3, found), (16, 4, 1)]
  })
}

test "salvage reads a cut table, which recover and explain still refuse" with scenarios {
  with_tool(() => {
    expect salvaged("44..R4a.R5b..R3cR4d.T4a8b=")
      == (1, "table: cut short: 2 of 4\nfound 2 records: 13+7\n")
    expect saved_rows() == [(4, 4, 0), (8, 5, 1), (13, 3, found), (16, 4, found)]
    expect_refusal(recover_command, "the table of links isn't where the layout says")
    expect_refusal("explain layout survey 0", "the table of links isn't where the layout says")
  })
}

test "with no table, salvage walks the whole area" with scenarios {
  with_tool(() => {
    expect salvaged("00..R5a.....R3b.R9c..", lettered.with_record_setting(`"alignment": 4`))
      == (1, "table: not found\nfound 2 records: 4+11\nunaccounted: 16+5\n")
    expect saved_rows() == [(4, 5, found), (12, 3, found)]
    expect run_command(salvage_command).stderr
      == "unwrap: 0 links: 0 restored, 0 uncertain, 0 contested, 0 lost; "
        + "2 records found, 5 bytes unaccounted; read 16 of 21 bytes\n"
  })
}

test "a walk stops at a wiped header, and the next gap is walked" with scenarios {
  with_tool(() => {
    expect salvaged("73..R4a......R3cR4d.R3eT4a8b0d")
      == (1, "link 1 (stored 8): lost\nunaccounted: 8+8\nfound 1 record: 20+3\n")
    expect saved_rows() == [(4, 4, 0), (16, 4, 2), (20, 3, found)]
  })
}

test "a link stays uncertain though its candidates are found" with scenarios {
  with_tool(() => {
    expect salvaged("81..R4a.R<b.........R4a.T4a")
      == (1, "link 0 (stored 4): uncertain: 4+4, 20+4\nfound 3 records: 4+20\n")
    expect saved_rows() == [(4, 4, found), (8, 12, found), (20, 4, found)]
  })
}

test "no record is found across a restored one, or in the trailer" with scenarios {
  with_tool(() => {
    expect salvaged("41..T>cR3aR6b.R4c.R3dR3e", lettered.with_record_setting(`"file_trailer": 3`))
      == (1, "found 1 record: 7+3\nunaccounted: 10+4\nfound 1 record: 18+3\n")
    expect saved_rows() == [(7, 3, found), (14, 4, 0), (18, 3, found)]
  })
}

const one_wiped = "00..R4a......R3cR4d."

test "a walk from a given offset finds the records after a wiped header" with scenarios {
  with_tool(() => {
    expect salvaged(one_wiped, from: [13])
      == (1, "table: not found\nfound 1 record: 4+4\nunaccounted: 8+5\nfound 2 records: 13+7\n")
    expect saved_rows() == [(4, 4, found), (13, 3, found), (16, 4, found)]

    // Repeats, and offsets that a walk reaches anyway, cost nothing.
    ran = run_command(salvage_from([13]))
    expect ran.stderr.ends_with("3 records found, 5 bytes unaccounted; read 19 of 20 bytes\n")
    expect run_command(salvage_from([16, 13, 4, 13])) == ran
  })
}

test "each given offset has its own walk, in file order" with scenarios {
  with_tool(() => {
    expect salvaged("00......R3bR3c...R5e..R9f.", from: [17, 8])
      == (
        1,
        "table: not found\nunaccounted: 4+4\nfound 2 records: 8+6\nunaccounted: 14+3\n"
          + "found 1 record: 17+5\nunaccounted: 22+4\n",
      )
  })
}

test "a walk from a given offset stops at a restored record" with scenarios {
  with_tool(() => {
    expect salvaged("73..R4a......R3cR4d.R3eT4a8b0d", from: [13])
      == (
        1,
        "link 1 (stored 8): lost\nunaccounted: 8+5\nfound 1 record: 13+3\nfound 1 record: 20+3\n",
      )
    expect saved_rows() == [(4, 4, 0), (13, 3, found), (16, 4, 2), (20, 3, found)]
  })
}

test "offsets with no record are named last, once each and lowest first" with scenarios {
  with_tool(() => {
    expect salvaged("00..R4a......R3cR9d.", from: [16, 10, 13, 10])
      == (
        1,
        "table: not found\nfound 1 record: 4+4\nunaccounted: 8+5\nfound 1 record: 13+3\n"
          + "unaccounted: 16+4\nno record at 10\nno record at 16\n",
      )
  })
}

test "a misaligned offset has no record" with scenarios {
  layout = lettered.with_record_setting(`"alignment": 4`)
  with_tool(() => {
    expect salvaged("00..R3a......R3bR5c.....R3d.", layout, from: [13, 16])
      == (
        1,
        "table: not found\nfound 1 record: 4+3\nunaccounted: 8+8\nfound 2 records: 16+11\n"
          + "no record at 13\n",
      )
  })
}

test "an offset past the file's end is named, however large, and makes the exit code 1"
    with scenarios {
  with_tool(() => {
    expect salvaged(lettered.two_skipped, from: [4, 8, 13, 16]) == (0, "found 2 records: 8+8\n")
    expect salvaged(lettered.two_skipped, from: [5_000_000_000])
      == (1, "found 2 records: 8+8\nno record at 5000000000\n")

    huge = "1" + "0".repeat(50)
    expect run_command("{salvage_command} --from {huge} --from 025").stdout
      == "found 2 records: 8+8\nno record at 25\nno record at {huge}\n"
  })
}

test "a look-alike at a given offset never displaces a record or the table" with scenarios {
  with_tool(() => {
    // It's inside a restored record, a found one, the table and the trailer.
    expect salvaged(
      "22..R7aR3x.R7bR3y.T4aR3R3z",
      lettered.with_record_setting(`"file_trailer": 3`),
      [7, 14, 21, 23],
    )
      == (
        1,
        "link 1 (stored 2): lost\nfound 1 record: 11+7\n"
          + "no record at 7\nno record at 14\nno record at 21\nno record at 23\n",
      )
    expect saved_rows() == [(4, 7, 0), (11, 7, found)]

    // It's inside a record that was found from a lower offset.
    expect salvaged("00...R7aR3x.", from: [8, 5])
      == (1, "table: not found\nunaccounted: 4+1\nfound 1 record: 5+7\nno record at 8\n")
  })
}

test "--from takes a decimal number, and only salvage takes it" with scenarios {
  with_tool(() => {
    write_file("out", older_index)
    for offset in ["next", "-1", "0x10", "1.5", "1,000"] {
      expect_refusal(
        "{salvage_command} --from {offset}",
        "--from must be a whole number, 0 or more (see --help)",
      )
    }

    for command in [recover_command, "explain layout survey 0"] {
      expect_refusal("{command} --from 2", "unknown option --from (see --help)")
    }
  })
}

test "salvage gives recover's verdicts, and walks as the model does" (seed: u64) with scenarios {
  var rng = random.new(seed)
  wreck = wrecks.random_wreck(edit rng)
  offsets = wreck.random_offsets(edit rng)
  layout = lettered.with_record_setting(
    "\"alignment\": {wreck.alignment}, \"file_trailer\": {wreck.trailer}"
  )
  with_tool(() => {
    if wreck.table_starts().size > 1 {
      expect salvaged(wreck.file, layout) == (2, "") and read_file_bytes("out") is none
      return
    }

    var opening = "table: not found\n", table = (0, 0), rows = List<(Int, Int, Int)>()
    if wreck.table_starts() is [start] {
      table = (start, min(1 + 2 * wreck.count(), wreck.file.size - start))
      whole_entries = (table.1 - 1) / 2
      is_cut = whole_entries < wreck.count()

      // Recover can judge a cut table's links, if it's told which they are.
      write_file(
        "layout",
        if is_cut { lettered.with_table(layout, start, whole_entries) } else { layout },
      )
      write_file("survey", wreck.file)
      var recovered = run_command(recover_command)
      if not is_cut and recovered.stderr.contains("the count of links may have wrapped") {
        expect run_command(salvage_command) == recovered and read_file_bytes("out") is none
        return
      }

      // Only recover refuses a count of 0.
      if wreck.count() == 0 and recovered.stderr.contains(messages.zero_count) {
        write_file("layout", lettered.with_table(layout, start, 0))
        recovered = run_command(recover_command)
      }

      opening = if is_cut { "table: cut short: {whole_entries} of {wreck.count()}\n" } else { "" }
      opening.add(recovered.stdout)
      for link, record in saved_index() {
        if record is some((offset, size)) { rows.push((offset, size, link)) }
      }
    }

    var earlier_rows = List<(Int, Int, Int)>()
    for from in [List<Int>(), offsets] {
      (records, lines) = wreck.walked(rows.map(row => (row.0, row.1)) + [table], from)
      indexed = rows + records.map(((offset, size)) => (offset, size, found))
      missed = Set.of(from).keys().sorted().filter(at => not indexed.any(row => row.0 == at))
      closing = missed.map(at => "no record at {at}\n").join("")
      is_complete = opening.is_empty() and not lines.contains("unaccounted") and missed.is_empty()
      expect salvaged(wreck.file, layout, from)
        == (if is_complete { 0 } else { 1 }, opening + lines + closing)
      expect saved_rows() == indexed.sorted()

      // The option loses none of the rows that were saved without it.
      expect earlier_rows.all(row => saved_rows().has(row))
      earlier_rows = saved_rows()
    }
  })
}

test "in any format, salvage restores each record where it was written" (seed: u64) with scenarios {
  var rng = random.new(seed)
  survey = formats.random_survey(edit rng)
  rows = List.filled_by(survey.records.size, link => {
    (survey.records[link].0, survey.records[link].1, link)
  })

  with_tool(() => {
    ran = salvaged(survey.file, survey.layout_text)
    if survey.layout_text.contains(`"size": null, "fixed_size": null`) {
      expect ran == (2, "")
    } else {
      expect saved_rows() == rows.sorted()
    }
  })
}
