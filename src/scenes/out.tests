// What OUT may replace, and that it's saved whole.
import file_details
import random
import server/scenarios {
  CommandResult, check_all_or_nothing, check_concurrent, read_file_bytes, run_command, write_file,
}
import ../fixtures/lettered
import ../fixtures/samples
import ../main {
  expect_refusal, older_index, recover_command, salvage_command, saved_index, with_tool,
  write_inputs,
}

with scenarios

const not_an_index = "OUT isn't an index, so it won't be replaced: are FILE and OUT swapped?"

test "an input is refused as OUT, however its path is spelled" {
  with_tool(() => {
    write_inputs(lettered.layout_text, "<2..R4a.R4b.T4a8b")
    expect_refusal("recover layout survey --index ./survey", "--index would overwrite an input")
    expect scenarios.read_file("survey") == "<2..R4a.R4b.T4a8b"
  })
}

test "a survey that's given as OUT is refused, and kept" {
  with_tool(() => {
    write_file("layout", lettered.layout_text)
    write_file("out", lettered.two_skipped)
    write_file("old", "WIDEREC1........")
    expect_refusal("salvage layout old --index out", not_an_index)

    write_file("survey", "<2..R4a.R4b.T4a8b")
    expect_refusal(recover_command, not_an_index)
  })
}

test "OUT is replaced only if it's empty or begins as an index does" (seed: u64) {
  var rng = random.new(seed)
  var older = copy ["WIDEIDX1", "WIDEREC1"][rng.below(2)].bytes
  older.grow_by(rng.below(4), u8(rng.below(256)))
  if rng.chance(0.3) { older[rng.below(older.size)] = u8(rng.below(256)) }
  if rng.chance(0.3) { older.truncate(rng.below(9)) }
  if rng.chance(0.1) { older.insert(0, 0) }
  may_go = older.is_empty() or older.starts_with("WIDEIDX1") or older.starts_with("WIDEREC1")
  (command, name) = (["recover", "salvage"][rng.below(2)], ["out", "link"][rng.below(2)])

  with_tool(() => {
    ran = run_command("{command} layout survey --index new")
    write_file("out", older)
    file_details.make_symlink("out", "link")
    if may_go {
      expect run_command("{command} layout survey --index {name}") == ran
      expect read_file_bytes("out") == read_file_bytes("new")
    } else {
      expect_refusal("{command} layout survey --index {name}", not_an_index)
      expect_refusal("{command} missing absent --index {name}", not_an_index)
    }
  })
}

test "an OUT that's cut off in its magic is refused, and one with anything after it isn't" {
  with_tool(() => {
    write_inputs(lettered.layout_text, "<2..R4a.R4b.T4a8b")
    write_file("out", "WIDEIDX")
    expect_refusal(recover_command, not_an_index)

    write_file("out", "WIDEREC1 and anything")
    expect run_command(recover_command).exit_code == 0 and saved_index() == [(4, 4), (8, 4)]
  })
}

test "an OUT that can't be read is refused, whatever it holds" {
  (command, older) = (each(recover_command, salvage_command), each(older_index, ""))
  with_tool(() => {
    write_file("out", older)
    file_details.chmod("out", 0o200)
    message = `unwrap: OUT isn't an index that can be read: "out": access is denied`
    expect run_command(command) == CommandResult { exit_code: 2, stderr: "{message}\n" }

    file_details.chmod("out", 0o600)
    expect scenarios.read_file("out") == older
  })
}

test "whatever fails, the index is the old one or the new one" {
  command = each(recover_command, salvage_command)
  with_tool(() => {
    write_file("out", older_index)
    check_all_or_nothing(command)
  })
}

test "two recoveries into one index act as if one ran after the other" {
  with_tool(() => {
    write_file("other", samples.recording([300, 300]))
    check_concurrent(recover_command, "recover layout other --index out")
  })
}

test "a salvage and a recovery into one index act as if one ran after the other" {
  with_tool(() => check_concurrent(salvage_command, recover_command))
}
