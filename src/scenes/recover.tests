// What `recover` restores, prints and saves.
import random
import server/scenarios { CommandResult, read_file_bytes, run_command, write_file }
import ../fixtures/formats
import ../fixtures/lettered
import ../fixtures/samples
import ../main { recover_command, saved_index, with_tool, write_inputs }

with scenarios

test "every link of a sound file is restored" {
  with_tool(() => {
    counts = "4 links: 4 restored, 0 uncertain, 0 contested, 0 lost"
    expect run_command(recover_command)
      == CommandResult { stderr: "unwrap: {counts}; read 44 of 1,112 bytes\n" }
    expect saved_index() == [(2, 200), (202, 200), (402, 600), (1002, 100)]
    expect read_file_bytes("survey") == samples.four_pings()
  })
}

test "a record that was written twice is uncertain, and stays out of the index" {
  var file = samples.four_pings()
  for start in [402, 658] { samples.put_header(edit file, start, 2, 50) }
  with_tool(() => {
    write_file("survey", file)
    ran = run_command(recover_command)
    expect ran.exit_code == 1 and ran.stdout == "link 2 (stored 146): uncertain: 402+50, 658+50\n"
    expect saved_index() == [(2, 200), (202, 200), none, (1002, 100)]
  })
}

test "a size that runs into the next record costs just those two links" {
  var file = samples.four_pings()
  samples.put_header(edit file, 202, 1, 201)
  with_tool(() => {
    write_file("survey", file)
    expect run_command(recover_command).stdout
      == "link 1 (stored 202): contested: 202+201\nlink 2 (stored 146): contested: 402+600\n"
    expect saved_index() == [(2, 200), none, none, (1002, 100)]
  })
}

test "contested and lost links are listed in the table's order" {
  with_tool(() => {
    write_inputs(lettered.layout_text, "85..R4a.R5b.R4c.....R4e.T4a8b<c0d4e")
    ran = run_command(recover_command)
    expect ran.exit_code == 1
    expect ran.stdout
      == "link 1 (stored 8): contested: 8+5\nlink 2 (stored 12): contested: 12+4\n"
        + "link 3 (stored 0): lost\n"
  })
}

test "a wiped header costs just its own link, though every record passes for every link" {
  layout = `
    {
      "byte_order": "little", "table": {"place": {"before_end": 0}, "count": {"fixed": 48}},
      "entry": {"size": 1, "offset": {"at": 0, "bytes": 1, "bits": 4}},
      "record": {"header_size": 1, "magic": {"hex": "52"}, "fixed_size": 4}
    }
    `
  with_tool(() => {
    write_inputs(layout, "R...R......." + "R...".repeat(45) + "048<".repeat(12))
    ran = run_command(recover_command)
    expect ran.exit_code == 1 and ran.stdout == "link 2 (stored 8): lost\n"
  })
}

test "each record is found where it was written, unless its header is gone" (seed: u64) {
  var rng = random.new(seed)
  sizes = List.filled_by(rng.below(40), _ => u16(rng.between(4, 400)))
  var file = samples.recording(sizes), written = List<(Int, Int)?>(), start = 2
  for size in sizes {
    if rng.chance(0.2) {
      file[start] = 0
      written.push(none)
    } else {
      written.push((start, Int(size)))
    }

    start += size
  }

  with_tool(() => {
    write_file("survey", file)
    expect run_command(recover_command).exit_code == if written.has(none) { 1 } else { 0 }
    expect saved_index() == written
  })
}

test "in any format, each record is found where it was written" (seed: u64) {
  var rng = random.new(seed)
  survey = formats.random_survey(edit rng)
  with_tool(() => {
    write_inputs(survey.layout_text, survey.file)
    expect run_command(recover_command).exit_code == 0
    expect saved_index() == survey.records.map(record => some(record))
  })
}

test "damage anywhere gives an index that keeps the rules, or a refusal" (changes: List<(u8, u8)>) {
  var file = samples.four_pings()
  parts = [(0, 6), (202, 206), (402, 406), (1002, 1006), (1102, 1112)]
  meaningful = parts.flat_map(((start, end)) => List.filled_by(end - start, i => start + i))
  for (choice, byte) in changes.first_items(4) { file[meaningful[choice % meaningful.size]] = byte }
  has_table = file[0] == 1102 % 256 and file[1] <= 4 and file[1102..].starts_with("TB")

  with_tool(() => {
    write_file("survey", file)
    exit_code = run_command(recover_command).exit_code
    if not has_table or file[1] == 0 {
      expect exit_code == 2 and read_file_bytes("out") is none
      return
    }

    expect exit_code == if saved_index().has(none) { 1 } else { 0 }
    var end = 2
    for link, record in saved_index() {
      (start, size) = record else continue
      expect start % 256 == file[1104 + 2 * link] and start >= end
      end = start + size
    }

    expect end <= 1102
  })
}
