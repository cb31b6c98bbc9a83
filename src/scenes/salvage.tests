// What `salvage` finds, prints and saves. The last test covers --from too.
import random
import server/scenarios { read_file_bytes, run_command, write_file }
import ../fixtures/formats
import ../fixtures/lettered
import ../fixtures/messages
import ../fixtures/wrecks
import ../main {
  expect_refusal, found, recover_command, salvage_command, salvaged, saved_index, saved_rows,
  with_tool,
}

with scenarios

test "salvage finds the records that the table skips" {
  with_tool(() => {
    expect salvaged(lettered.two_skipped) == (0, "found 2 records: 8+8\n")
    expect saved_rows() == [(4, 4, 0), (8, 5, found), (13, 3, found), (16, 4, 1)]
  })
}

test "salvage reads a cut table, which recover and explain still refuse" {
  with_tool(() => {
    expect salvaged("44..R4a.R5b..R3cR4d.T4a8b=")
      == (1, "table: cut short: 2 of 4\nfound 2 records: 13+7\n")
    expect saved_rows() == [(4, 4, 0), (8, 5, 1), (13, 3, found), (16, 4, found)]
    expect_refusal(recover_command, "the table of links isn't where the layout says")
    expect_refusal("explain layout survey 0", "the table of links isn't where the layout says")
  })
}

test "with no table, salvage walks the whole area" {
  with_tool(() => {
    expect salvaged("00..R5a.....R3b.R9c..", lettered.with_record_setting(`"alignment": 4`))
      == (1, "table: not found\nfound 2 records: 4+11\nunaccounted: 16+5\n")
    expect saved_rows() == [(4, 5, found), (12, 3, found)]
    expect run_command(salvage_command).stderr
      == "unwrap: 0 links: 0 restored, 0 uncertain, 0 contested, 0 lost; "
        + "2 records found, 5 bytes unaccounted; read 16 of 21 bytes\n"
  })
}

test "a walk stops at a wiped header, and the next gap is walked" {
  with_tool(() => {
    expect salvaged("73..R4a......R3cR4d.R3eT4a8b0d")
      == (1, "link 1 (stored 8): lost\nunaccounted: 8+8\nfound 1 record: 20+3\n")
    expect saved_rows() == [(4, 4, 0), (16, 4, 2), (20, 3, found)]
  })
}

test "a link stays uncertain though its candidates are found" {
  with_tool(() => {
    expect salvaged("81..R4a.R<b.........R4a.T4a")
      == (1, "link 0 (stored 4): uncertain: 4+4, 20+4\nfound 3 records: 4+20\n")
    expect saved_rows() == [(4, 4, found), (8, 12, found), (20, 4, found)]
  })
}

test "no record is found across a restored one, or in the trailer" {
  with_tool(() => {
    expect salvaged("41..T>cR3aR6b.R4c.R3dR3e", lettered.with_record_setting(`"file_trailer": 3`))
      == (1, "found 1 record: 7+3\nunaccounted: 10+4\nfound 1 record: 18+3\n")
    expect saved_rows() == [(7, 3, found), (14, 4, 0), (18, 3, found)]
  })
}

test "in any format, salvage restores each record where it was written" (seed: u64) {
  var rng = random.new(seed)
  survey = formats.random_survey(edit rng)
  rows = List.filled_by(survey.records.size, link => {
    (survey.records[link].0, survey.records[link].1, link)
  })

  with_tool(() => {
    ran = salvaged(survey.file, survey.layout_text)
    if survey.layout_text.contains(`"size": null, "fixed_size": null`) {
      expect ran == (2, "")
    } else {
      expect saved_rows() == rows.sorted()
    }
  })
}

test "salvage gives recover's verdicts, and walks as the model does" (seed: u64) {
  var rng = random.new(seed)
  wreck = wrecks.random_wreck(edit rng)
  offsets = wreck.random_offsets(edit rng)
  layout = lettered.with_record_setting(
    "\"alignment\": {wreck.alignment}, \"file_trailer\": {wreck.trailer}"
  )
  with_tool(() => {
    if wreck.table_starts().size > 1 {
      expect salvaged(wreck.file, layout) == (2, "") and read_file_bytes("out") is none
      return
    }

    var opening = "table: not found\n", table = (0, 0), rows = List<(Int, Int, Int)>()
    if wreck.table_starts() is [start] {
      table = (start, min(1 + 2 * wreck.count(), wreck.file.size - start))
      whole_entries = (table.1 - 1) / 2
      is_cut = whole_entries < wreck.count()

      // Recover can judge a cut table's links, if it's told which they are.
      write_file(
        "layout",
        if is_cut { lettered.with_table(layout, start, whole_entries) } else { layout },
      )
      write_file("survey", wreck.file)
      var recovered = run_command(recover_command)
      if not is_cut and recovered.stderr.contains("the count of links may have wrapped") {
        expect run_command(salvage_command) == recovered and read_file_bytes("out") is none
        return
      }

      // Only recover refuses a count of 0.
      if wreck.count() == 0 and recovered.stderr.contains(messages.zero_count) {
        write_file("layout", lettered.with_table(layout, start, 0))
        recovered = run_command(recover_command)
      }

      opening = if is_cut { "table: cut short: {whole_entries} of {wreck.count()}\n" } else { "" }
      opening.add(recovered.stdout)
      for link, record in saved_index() {
        if record is some((offset, size)) { rows.push((offset, size, link)) }
      }
    }

    var earlier_rows = List<(Int, Int, Int)>()
    for from in [List<Int>(), offsets] {
      (records, lines) = wreck.walked(rows.map(row => (row.0, row.1)) + [table], from)
      indexed = rows + records.map(((offset, size)) => (offset, size, found))
      missed = Set.of(from).keys().sorted().filter(at => not indexed.any(row => row.0 == at))
      closing = missed.map(at => "no record at {at}\n").join("")
      is_complete = opening.is_empty() and not lines.contains("unaccounted") and missed.is_empty()
      expect salvaged(wreck.file, layout, from)
        == (if is_complete { 0 } else { 1 }, opening + lines + closing)
      expect saved_rows() == indexed.sorted()

      // The option loses none of the rows that were saved without it.
      expect earlier_rows.all(row => saved_rows().has(row))
      earlier_rows = saved_rows()
    }
  })
}
