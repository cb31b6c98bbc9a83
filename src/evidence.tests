import ./layouts

// An entry is an offset, a ping's number and a size. A header is AA, the number, and the size in
// pairs of bytes.
const layout_text = `
  {
    "byte_order": "big",
    "table": {"place": {"at": 400}, "count": {"fixed": 10}},
    "entry": {
      "size": 3,
      "offset": {"at": 0, "bytes": 1},
      "record_size": {"field": {"at": 2, "bytes": 1}}
    },
    "record": {
      "area_start": 10, "alignment": 6, "header_size": 3, "max_size": 100,
      "magic": {"hex": "AA"},
      "size": {"field": {"at": 2, "bytes": 1}, "unit": 2}
    },
    "matches": [{"entry": {"at": 1, "bytes": 1}, "header": {"at": 1, "bytes": 1}}]
  }
  `

fn sample() -> Evidence {
  span = Span { start: 400, end: 430 }
  Evidence {
    layout: layouts.parse(layout_text),
    area: Span { start: 10, end: 1000 },
    table: Table { state: :whole, span, stated_count: 10, whole_entries: 10 },
  }
}

fn outcome(start: Size, size: u8) -> Outcome {
  sample().test_header([0, 7, size], [0xaa, 7, size / 2], start)
}

test "alignment counts from the start of the area, and tells wraps apart" {
  expect [16, 272, 528, 784].map(start => sample().objection_to_start(start))
    == [none, some(:misaligned), some(:misaligned), none]
}

test "a header has to fit in the area, clear of the table" {
  expect sample().objection_to_start(each(4, 998, 1000)) == :outside_area
  expect sample().objection_to_start(each(398, 424)) == :in_table
  expect sample().objection_to_start(each(10, 394, 430, 994)) is none
}

test "a header has to have the magic, and agree with the link" {
  expect outcome(16, 20) == :passes(20)
  expect sample().test_header([16, 7, 20], [0xab, 7, 10], 16) == :rejected(:wrong_magic)
  expect sample().test_header([16, 7, 20], [0xaa, 8, 10], 16) == :rejected(:mismatch)
  expect sample().test_header([16, 7, 20], [0xaa, 7, 11], 16) == :rejected(:sizes_disagree)
}

test "a fixed size has to agree too" {
  var evidence = sample()
  evidence.layout.record.fixed_size = 20
  expect evidence.test_header([16, 7, 20], [0xaa, 7, 10], 16) == :passes(20)
  expect evidence.test_header([16, 7, 22], [0xaa, 7, 11], 16) == :rejected(:sizes_disagree)
}

test "sizes at each limit" {
  expect outcome(16, 2) == :rejected(:too_small) and outcome(16, 4) == :passes(4)
  expect outcome(16, 102) == :rejected(:too_large) and outcome(16, 100) == :passes(100)
  expect outcome(394, 8) == :rejected(:in_table) and outcome(394, 6) == :passes(6)
  expect outcome(994, 8) == :rejected(:outside_area) and outcome(994, 6) == :passes(6)
  expect outcome(394, 100) == :rejected(:in_table)
}

test "with no entry, a header takes every test but those against one" {
  var evidence = sample()
  expect evidence.test_header(none, [0xaa, 8, 10], 16) == :passes(20)
  expect evidence.test_header(none, [0xab, 8, 10], 16) == :rejected(:wrong_magic)
  expect evidence.test_header(none, [0xaa, 8, 1], 16) == :rejected(:too_small)
  expect evidence.test_header(none, [0xaa, 8, 51], 16) == :rejected(:too_large)

  evidence.layout.record.fixed_size = 22
  expect evidence.test_header(none, [0xaa, 8, 10], 16) == :rejected(:sizes_disagree)
}
