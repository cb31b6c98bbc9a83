// The walks that `salvage --from` starts.
import server/scenarios { run_command, write_file }
import ../fixtures/lettered
import ../main {
  expect_refusal, found, older_index, recover_command, salvage_command, salvage_from, salvaged,
  saved_rows, with_tool,
}

with scenarios

const one_wiped = "00..R4a......R3cR4d."

test "a walk from a given offset finds the records after a wiped header" {
  with_tool(() => {
    expect salvaged(one_wiped, from: [13])
      == (1, "table: not found\nfound 1 record: 4+4\nunaccounted: 8+5\nfound 2 records: 13+7\n")
    expect saved_rows() == [(4, 4, found), (13, 3, found), (16, 4, found)]

    // Repeats, and offsets that a walk reaches anyway, cost nothing.
    ran = run_command(salvage_from([13]))
    expect ran.stderr.ends_with("3 records found, 5 bytes unaccounted; read 19 of 20 bytes\n")
    expect run_command(salvage_from([16, 13, 4, 13])) == ran
  })
}

test "each given offset has its own walk, in file order" {
  with_tool(() => {
    expect salvaged("00......R3bR3c...R5e..R9f.", from: [17, 8])
      == (
        1,
        "table: not found\nunaccounted: 4+4\nfound 2 records: 8+6\nunaccounted: 14+3\n"
          + "found 1 record: 17+5\nunaccounted: 22+4\n",
      )
  })
}

test "a walk from a given offset stops at a restored record" {
  with_tool(() => {
    expect salvaged("73..R4a......R3cR4d.R3eT4a8b0d", from: [13])
      == (
        1,
        "link 1 (stored 8): lost\nunaccounted: 8+5\nfound 1 record: 13+3\nfound 1 record: 20+3\n",
      )
    expect saved_rows() == [(4, 4, 0), (13, 3, found), (16, 4, 2), (20, 3, found)]
  })
}

test "offsets with no record are named last, once each and lowest first" {
  with_tool(() => {
    expect salvaged("00..R4a......R3cR9d.", from: [16, 10, 13, 10])
      == (
        1,
        "table: not found\nfound 1 record: 4+4\nunaccounted: 8+5\nfound 1 record: 13+3\n"
          + "unaccounted: 16+4\nno record at 10\nno record at 16\n",
      )
  })
}

test "a misaligned offset has no record" {
  layout = lettered.with_record_setting(`"alignment": 4`)
  with_tool(() => {
    expect salvaged("00..R3a......R3bR5c.....R3d.", layout, from: [13, 16])
      == (
        1,
        "table: not found\nfound 1 record: 4+3\nunaccounted: 8+8\nfound 2 records: 16+11\n"
          + "no record at 13\n",
      )
  })
}

test "an offset past the file's end is named, however large, and makes the exit code 1" {
  with_tool(() => {
    expect salvaged(lettered.two_skipped, from: [4, 8, 13, 16]) == (0, "found 2 records: 8+8\n")
    expect salvaged(lettered.two_skipped, from: [5_000_000_000])
      == (1, "found 2 records: 8+8\nno record at 5000000000\n")

    huge = "1" + "0".repeat(50)
    expect run_command("{salvage_command} --from {huge} --from 025").stdout
      == "found 2 records: 8+8\nno record at 25\nno record at {huge}\n"
  })
}

test "a look-alike at a given offset never displaces a record or the table" {
  with_tool(() => {
    // It's inside a restored record, a found one, the table and the trailer.
    expect salvaged(
      "22..R7aR3x.R7bR3y.T4aR3R3z",
      lettered.with_record_setting(`"file_trailer": 3`),
      [7, 14, 21, 23],
    )
      == (
        1,
        "link 1 (stored 2): lost\nfound 1 record: 11+7\n"
          + "no record at 7\nno record at 14\nno record at 21\nno record at 23\n",
      )
    expect saved_rows() == [(4, 7, 0), (11, 7, found)]

    // It's inside a record that was found from a lower offset.
    expect salvaged("00...R7aR3x.", from: [8, 5])
      == (1, "table: not found\nunaccounted: 4+1\nfound 1 record: 5+7\nno record at 8\n")
  })
}

test "--from takes a decimal number, and only salvage takes it" {
  with_tool(() => {
    write_file("out", older_index)
    for offset in ["next", "-1", "0x10", "1.5", "1,000"] {
      expect_refusal(
        "{salvage_command} --from {offset}",
        "--from must be a whole number, 0 or more (see --help)",
      )
    }

    for command in [recover_command, "explain layout survey 0"] {
      expect_refusal("{command} --from 2", "unknown option --from (see --help)")
    }
  })
}
