const survey: [u8] = embed "../demo/survey.json"

// Returns what's wrong with the demo's layout after one change to its text.
fn complaint(part: Str, replacement: Str) -> Text {
  _ = parse(survey.replace(part, replacement)) catch e { return "{e}" }
  "nothing"
}

test "the demo's layout is read" {
  layout = parse(survey)
  expect modulus_of(layout.entry.offset) == 1 << 32
  expect layout.table.place == :pointer(Field { at: 4, bytes: 4 })
  expect layout.record.magic?.is_in("PING") == true
}

test "a field has to lie inside what it's read from" {
  expect complaint(`"size": 6`, `"size": 3`) == `"entry": its offset lies outside the entry`
  expect complaint(`"at": 0`, `"at": -4`) == `"entry": its offset lies outside the entry`
  expect complaint(`"size": 6`, `"size": 5`) == "a match lies outside the entry"
  expect complaint(`"header_size": 10`, `"header_size": 9`) == "a match lies outside the header"
  expect complaint(`"header_size": 10`, `"header_size": 7`)
    == `"record": its size lies outside header_size`
  expect complaint(`"header_size": 4`, `"header_size": 3`)
    == `"table": its magic lies outside header_size`
}

test "other mistakes are named" {
  expect complaint("alignment", "alinement").contains("alinement")
  expect complaint("50494e47", "PING") == `"record.magic.hex": must be pairs of hex digits`
  expect complaint(`"at": 0, "bytes": 4`, `"at": 0, "bytes": 4, "bits": 33`)
    == `"entry.offset": has more bits than its bytes hold`
  expect complaint(`"at": 0, "bytes": 4`, `"at": 0, "bytes": 8`)
    == `"entry.offset": a wrapped offset has at most 56 bits`
  expect complaint(`{"field": {"at": 4, "bytes": 4}, "plus": 10}`, "null")
    == "needs record.size, record.fixed_size or entry.record_size"
}

test "a magic needs at least one byte" {
  (part, hex) = each(("table", "4c494e4b"), ("record", "50494e47"))
  expect complaint(hex, "00") == "nothing"
  expect complaint(hex, "") == "\"{part}.magic\": needs at least one byte"
}

test "a header may take 1 MiB, and no more" {
  (part, given) = each(("table", `"header_size": 4`), ("record", `"header_size": 10`))
  expect complaint(given, `"header_size": 1048576`) == "nothing"
  expect complaint(given, `"header_size": 1048577`)
    == "\"{part}.header_size\": a header takes at most 1 MiB"
}

test "the largest size field doesn't overflow" {
  size = SizeField { field: Field { at: 0, bytes: 8 }, unit: 1 << 56, plus: 1 << 56 }
  expect size.size_in([u8(0xff); 8], :big) == i128(1) << 120
}
