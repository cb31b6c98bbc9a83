// What `explain` prints, with and without --quick.
import random
import server/scenarios { CommandResult, run_command, write_file }
import ../fixtures/lettered
import ../fixtures/samples
import ../fixtures/sequenced
import ../fixtures/wrecks
import ../main { expect_refusal, with_tool, write_inputs }

with scenarios

test "explain says what became of each of a link's targets" {
  var file = samples.four_pings()
  samples.put_header(edit file, 146, 2, 20)
  samples.put_header(edit file, 658, 7, 20)
  with_tool(() => {
    write_file("survey", file)
    ran = run_command("explain layout survey 2")
    expect ran.exit_code == 0
    expect ran.stdout.lines() == [
      "146+20: doesn't fit among the neighboring links",
      "402+600: survives",
      "658: the header doesn't match the link",
      "914: no magic",
      "link 2 (stored 146): restored: 402+600",
    ]

    expect_refusal("explain layout survey 4", "there's no link 4: the table has 4, counted from 0")
  })
}

test "explain tells survivors from the rest when a link is unresolved" {
  var twice = samples.four_pings()
  var too_long = samples.four_pings()
  var misplaced = samples.four_pings()
  for start in [146, 402, 658] { samples.put_header(edit twice, start, 2, 50) }
  samples.put_header(edit too_long, 402, 2, 601)
  samples.put_header(edit misplaced, 146, 2, 50)
  misplaced[402] = 0

  outvoted = "146+50: doesn't fit among the neighboring links\n"
  with_tool(() => {
    for (file, passing, finding) in [
      (twice, "{outvoted}402+50: survives\n658+50: survives\n", "uncertain: 402+50, 658+50"),
      (too_long, "402+601: survives\n", "contested: 402+601"),
      (misplaced, outvoted, "lost"),
    ] {
      write_file("survey", file)
      ran = run_command("explain layout survey 2")
      lines = ran.stdout.lines().filter(line => not line.ends_with(": no magic"))
      expect ran.exit_code == 1 and lines.join("\n") == "{passing}link 2 (stored 146): {finding}"
    }
  })
}

test "explain shows a mistaken layout" {
  with_tool(() => {
    write_file("layout", samples.layout_text.replace(`"aa"`, `"ab"`))
    targets = "202: no magic\n458: no magic\n714: no magic\n970: no magic\n"
    expect run_command("explain layout survey 1")
      == CommandResult { exit_code: 1, stdout: "{targets}link 1 (stored 202): lost\n" }
  })
}

test "explain takes a record's size from its entry, and the count from the trailer" {
  layout = `
    {
      "byte_order": "big",
      "table": {"place": {"before_end": 2}, "count": {"field": {"at": -2, "bytes": 2, "bits": 4}}},
      "entry": {
        "size": 3, "offset": {"at": 0, "bytes": 2, "bits": 4},
        "record_size": {"field": {"at": 2, "bytes": 1, "bits": 4}, "unit": 2, "plus": 1}
      },
      "record": {"file_trailer": 2, "header_size": 1, "magic": {"hex": "52"}}
    }
    `
  with_tool(() => {
    write_inputs(layout, "RaaaaaaRbbbbbbbbbbRcccc90397592293")
    expect run_command("explain layout survey 2") == CommandResult {
      stdout: "2: no magic\n18+5: survives\nlink 2 (stored 2): restored: 18+5\n",
    }
  })
}

test "explain says when the entry and the header disagree on a size" {
  layout = lettered.layout_text.replace(
    `"size": 2,`,
    `"size": 3, "record_size": {"field": {"at": 2, "bytes": 1, "bits": 4}},`,
  )
  with_tool(() => {
    write_inputs(layout, "<4..R4a.R5b.R4c.R4d.....R4b.T4a48b4<c40d4")
    ran = run_command("explain layout survey 1")
    expect ran.exit_code == 1
    expect ran.stdout.lines() == [
      "8: the sizes disagree",
      "24+4: doesn't fit among the neighboring links",
      "40: outside the area for records",
      "link 1 (stored 8): lost",
    ]
  })
}

test "explain --quick judges a link's targets by their own tests alone" {
  with_tool(() => {
    write_inputs(sequenced.layout_text(2), "8241RaaaRbbb........Rxxx............zzzz")
    expect run_command("explain layout survey 1 --quick")
      == CommandResult { stdout: "4+4: passes\n20+4: passes\n36: no magic\n" }
  })
}

test "explain --quick gives each target's reason, and ends with 1 if none passes" {
  layout = `
    {
      "byte_order": "little", "table": {"place": {"at": 0}, "count": {"fixed": 1}},
      "entry": {"size": 2, "offset": {"at": 0, "bytes": 1, "bits": 2}},
      "record": {
        "alignment": 8, "header_size": 3, "magic": {"hex": "52"},
        "size": {"field": {"at": 1, "bytes": 1, "bits": 4}}, "max_size": 8
      },
      "matches": [{"entry": {"at": 1, "bytes": 1}, "header": {"at": 2, "bytes": 1}}]
    }
    `
  with_tool(() => {
    write_inputs(layout, "0a......R4b.....R2a.....R9a.....R8a...")
    ran = run_command("explain layout survey 0 --quick")
    expect ran.exit_code == 1
    expect ran.stdout.lines() == [
      "0: overlaps the table of links",
      "4: misaligned",
      "8: the header doesn't match the link",
      "12: misaligned",
      "16: too small for a record",
      "20: misaligned",
      "24: larger than max_size",
      "28: misaligned",
      "32: outside the area for records",
      "36: outside the area for records",
    ]
  })
}

test "explain --quick gives explain's refusals and lines, less the verdicts" (seed: u64) {
  var rng = random.new(seed)
  wreck = wrecks.random_wreck(edit rng)
  var layout = lettered.with_record_setting("\"alignment\": {wreck.alignment}")
  if rng.chance(0.3) {
    layout = layout.replace(`"size": 2,`, `"size": 2, "sequence": {"at": 1, "bytes": 1},`)
  }

  command = "explain layout survey {rng.below(wreck.count() + 1)}"
  with_tool(() => {
    write_inputs(layout, wreck.file)
    (plain, quick) = (run_command(command), run_command("{command} --quick"))
    if plain.exit_code == 2 {
      expect quick == plain
      return
    }

    lines = plain.stdout.lines().filter(line => not line.starts_with("link "))
    stdout = lines
      .map(line => if line.has('+') { "{line.cut(':').0}: passes\n" } else { "{line}\n" })
      .join("")
    expect quick == CommandResult { exit_code: if stdout.has('+') { 0 } else { 1 }, stdout }
  })
}
