// Arguments, layouts and files that are refused before any link is judged.
import server/scenarios { read_file_bytes, run_command, write_file }
import ../fixtures/lettered
import ../fixtures/messages
import ../fixtures/narrow
import ../fixtures/samples
import ../fixtures/sequenced
import ../main {
  expect_refusal, older_index, recover_command, salvage_command, salvaged, with_tool, write_inputs,
}

with scenarios

test "mistakes end with 2 and a message" {
  with_tool(() => {
    write_file("empty", "")
    write_file("typo", samples.layout_text.replace(`"aa"`, `"a"`))
    for (arguments, message) in [
      ("layout survey --index survey", "--index would overwrite an input"),
      ("layout survey --index ./layout", "--index would overwrite an input"),
      ("layout missing --index out", `"missing": no such file or folder`),
      ("typo survey --index out", `in the layout: "record.magic.hex": must be pairs of hex digits`),
      ("layout empty --index out", "the file is shorter than area_start and file_trailer together"),
    ] {
      expect_refusal("recover {arguments}", message)
    }

    expect read_file_bytes("survey") == samples.four_pings()
  })
}

test "an empty magic is a mistake in the layout" {
  command = each(recover_command, "explain layout survey 1")
  with_tool(() => {
    write_inputs(sequenced.layout_text(2).replace(`"52"`, `""`), "8241RaaaRbbb")
    expect_refusal(command, `in the layout: "record.magic": needs at least one byte`)
  })
}

test "a layout may take 1 MiB, and no more" {
  command = each(recover_command, "explain layout survey 0")
  with_tool(() => {
    write_file("layout", samples.layout_text.pad_end(1_048_577))
    expect_refusal(command, "the layout is larger than 1 MiB: are LAYOUT and FILE swapped?")

    write_file("layout", samples.layout_text.pad_end(1_048_576))
    expect run_command(command).exit_code == 0
  })
}

test "a file whose table can't be found ends with 2, and leaves the old index" {
  var two_tables = samples.four_pings()
  two_tables[78..80].copy_from("TB")
  with_tool(() => {
    write_file("out", older_index)
    write_file("two", two_tables)
    write_file("stub", samples.four_pings()[..9])
    write_file("cut", samples.four_pings()[..1111])
    write_file("far", samples.layout_text.replace(`"pointer": {"at": 0`, `"pointer": {"at": 1112`))
    for (inputs, message) in [
      ("layout two", "the table of links may be at any of [78, 1102]: choose one by `at`"),
      ("layout stub", "the file is too short for a table of 4 links"),
      ("layout cut", "the table of links isn't where the layout says"),
      ("far survey", "the file is too short for the field at 1112"),
    ] {
      expect_refusal("recover {inputs} --index out", message)
    }
  })
}

test "a pointer that leaves two places for the table is refused, and both are listed" {
  with_tool(() => {
    write_inputs(lettered.layout_text, "41..T4a.............T4a")
    expect_refusal(
      recover_command,
      "the table of links may be at any of [4, 20]: choose one by `at`",
    )
  })
}

test "salvage names what the layout lacks, before it opens the file" {
  size_in_entry = lettered.layout_text
    .replace(`"size": {"field": {"at": 1, "bytes": 1, "bits": 4}}`, `"size": null`)
    .replace(`"size": 2,`, `"size": 2, "record_size": {"field": {"at": 1, "bytes": 1}},`)
  (magic, size) = (`{"hex": "52"}`, "record.size or record.fixed_size")
  with_tool(() => {
    write_file("out", older_index)
    for (layout, names) in [
      (size_in_entry.replace(magic, "null"), "record.magic, and {size}"),
      (lettered.layout_text.replace(magic, "null"), "record.magic"),
      (size_in_entry, size),
    ] {
      write_file("layout", layout)
      expect_refusal("salvage layout missing --index out", "in the layout: salvage needs {names}")
      expect salvaged(lettered.two_skipped, layout) == (2, "")
    }
  })
}

test "salvage keeps recover's refusals, and refuses two cut tables" {
  wide_count = lettered.layout_text.replace(
    `"count": {"field": {"at": 1, "bytes": 1, "bits": 4}}`,
    `"count": {"field": {"at": 0, "bytes": 4}}`,
  )
  with_tool(() => {
    write_file("out", older_index)
    for input in ["survey", "./layout"] {
      expect_refusal("salvage layout survey --index {input}", "--index would overwrite an input")
    }

    cases: List<(Text, Str, Text)> = [
      (narrow.layout_text, narrow.five_counted_as_one, messages.wrapped_count(1, 5)),
      (
        lettered.layout_text,
        "40..TR8a.....R8b.....R8c.....R8d.....",
        messages.wrapped_count(0, 16),
      ),
      (
        lettered.layout_text,
        "42.",
        "the file is shorter than area_start and file_trailer together",
      ),
      (
        lettered.layout_text,
        "4?..T...............T4a",
        "the table of links may be at any of [4, 20]: choose one by `at`",
      ),
      (
        wide_count,
        lettered.two_skipped,
        "the file says that its table has 774779444 links: if so, give that count as `fixed`",
      ),
    ]
    for (layout, survey, message) in cases {
      write_inputs(layout, survey)
      expect_refusal(salvage_command, message)
    }
  })
}

test "salvage refuses a file that's too short for the count's field or the pointer's" {
  field = each(`"pointer": {"at": 0`, `"count": {"field": {"at": 1`)
  with_tool(() => {
    write_file("out", older_index)
    write_inputs(lettered.layout_text.replace(field, field[..field.size - 1] + "8"), "00..R4a.")
    expect_refusal(salvage_command, "the file is too short for the field at 8")
  })
}

test "salvage refuses a file that's too short for the pointer's field, whatever the table's header" {
  layout = `
    {
      "byte_order": "little",
      "table": {
        "place": {"pointer": {"at": 8, "bytes": 4}}, "count": {"fixed": 1}, "header_size": SIZE
      },
      "entry": {"size": 1, "offset": {"at": 0, "bytes": 1}},
      "record": {"header_size": 1, "magic": {"hex": "52"}, "fixed_size": 3}
    }
    `.replace("SIZE", each("2", "6", "7", "16"))
  with_tool(() => {
    write_inputs(layout, "RaaRbb")
    expect_refusal(salvage_command, "the file is too short for the field at 8")
  })
}
