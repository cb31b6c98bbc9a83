// Sequence numbers, and links that have the same one.
import server/scenarios { CommandResult, run_command, write_file }
import ../fixtures/lettered
import ../fixtures/messages
import ../fixtures/narrow
import ../fixtures/samples
import ../fixtures/sequenced
import ../main {
  expect_refusal, older_index, recover_command, salvage_command, salvaged, saved_index, with_tool,
  write_inputs,
}

with scenarios

fn with_tie_setting(layout: Str, is_allowed: Bool) -> Text {
  layout.replace(`"size": 2,`, "\"size\": 2, \"ties_in_table_order\": {is_allowed},")
}

test "sequence numbers that differ rule out a look-alike" {
  with_tool(() => {
    write_inputs(sequenced.layout_text(2), "8241RaaaRbbb........Rxxx")
    targets = "4+4: survives\n20+4: doesn't fit among the neighboring links\n"
    expect run_command("explain layout survey 1")
      == CommandResult { stdout: "{targets}link 1 (stored 4): restored: 4+4\n" }
  })
}

test "tied sequence numbers are refused, whichever link is asked about" {
  command = each(recover_command, "explain layout survey 1")
  with_tool(() => {
    write_inputs(sequenced.layout_text(2), "8141RaaaRbbb........Rxxx")
    expect_refusal(command, messages.tie(1, 0, 1))

    // No target passes, so explain has no need of the order.
    write_file("out", older_index)
    write_file("survey", "8141........")
    expect_refusal(command, messages.tie(1, 0, 1))

    // These links aren't neighbors, and differ in the bits above the field.
    write_inputs(sequenced.layout_text(3), "61:2>ARaaaRbbbRccc")
    expect_refusal(command, messages.tie(1, 0, 2))
  })
}

test "the layout may say that tied links were recorded in the table's order" {
  with_tool(() => {
    write_inputs(with_tie_setting(sequenced.layout_text(2), true), "8141RaaaRbbb........Rxxx")
    targets = "4+4: doesn't fit among the neighboring links\n20+4: survives\n"
    expect run_command("explain layout survey 1")
      == CommandResult { stdout: "{targets}link 1 (stored 4): restored: 20+4\n" }
    expect run_command(recover_command).exit_code == 0 and saved_index() == [(8, 4), (20, 4)]

    write_file("layout", with_tie_setting(sequenced.layout_text(2), false))
    expect_refusal(recover_command, messages.tie(1, 0, 1))
  })
}

test "without sequence numbers, the setting for ties changes nothing" {
  is_allowed = each(false, true)
  with_tool(() => {
    (ran, index) = (run_command(recover_command), saved_index())
    write_file("layout", with_tie_setting(samples.layout_text, is_allowed))
    expect run_command(recover_command) == ran and saved_index() == index
  })
}

test "a link that isn't there is reported before a tie" {
  with_tool(() => {
    write_inputs(sequenced.layout_text(2), "8141RaaaRbbb")
    expect_refusal("explain layout survey 2", "there's no link 2: the table has 2, counted from 0")
  })
}

test "a tie is reported before a wrapped count" {
  layout = narrow.layout_text.replace(`"size": 2,`, `"size": 2, "sequence": {"at": 1, "bytes": 1},`)
  with_tool(() => {
    write_inputs(layout, "<2..RaaaRaaaRcccRdddReeeRfffT4a8a<c0d4e8fEND")
    expect_refusal(recover_command, messages.tie(97, 0, 1))

    write_file("layout", with_tie_setting(layout, true))
    expect_refusal(recover_command, messages.wrapped_count(2, 6))
  })
}

test "a cut table's ties are among its whole entries" {
  layout =
    lettered.layout_text.replace(`"size": 2,`, `"size": 3, "sequence": {"at": 1, "bytes": 1},`)
  with_tool(() => {
    expect salvaged("<3..R4a.R4a.T4a.8a", layout)
      == (1, "table: cut short: 1 of 3\nfound 1 record: 8+4\n")

    write_file("survey", "<3..R4a.R4a.T4a.8a.")
    expect_refusal(salvage_command, messages.tie(97, 0, 1))
  })
}
