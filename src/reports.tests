import codec

const near = Span { start: 16, end: 40 }
const far = Span { start: 0x1_0000_0010, end: 0x1_0000_0110 }

test "the index, worked by hand" {
  index = wide_index([:restored(far), :contested(near)])
  expect index.starts_with("WIDEIDX1")
  expect codec.hex(index[8..16]) == "0200000000000000"
  expect codec.hex(index[16..32]) == "10000000010000000001000000000000"
  expect codec.hex(index[32..]) == "ffffffffffffffff0000000000000000"
}

test "a link's line has all its candidates" {
  expect verdict_line(3, 16, :uncertain([near, far]))
    == "link 3 (stored 16): uncertain: 16+24, 4294967312+256\n"
  expect verdict_line(3, 16, :contested(near)) == "link 3 (stored 16): contested: 16+24\n"
  expect verdict_line(3, 16, :lost) == "link 3 (stored 16): lost\n"
}

test "the summary counts each kind of verdict" {
  expect summary([:lost, :restored(near), :lost, :uncertain([near, far])])
    == "4 links: 1 restored, 1 uncertain, 0 contested, 2 lost"
}

test "the record index, worked by hand" {
  index = record_index([Row { record: near, link: none }, Row { record: far, link: 3 }])
  expect index.starts_with("WIDEREC1")
  expect codec.hex(index[8..16]) == "0200000000000000"
  expect codec.hex(index[16..40]) == "10000000000000001800000000000000ffffffffffffffff"
  expect codec.hex(index[40..]) == "100000000100000000010000000000000300000000000000"
}

test "large counts are printed without commas" {
  span = Span { start: 0, end: 599_404 }
  cut = Table { state: :cut_short, span, stated_count: 100_000, whole_entries: 99_900 }
  expect table_line(cut) == "table: cut short: 99900 of 100000\n"

  gap = Span { start: 13, end: 9999 }
  found = List.filled_by(1000, i => Span { start: 16 + 8 * i, end: 21 + 8 * i })
  expect walk_lines(Walk { room: gap, found, unaccounted: Span { start: 8016, end: 9999 } })
    == "found 1000 records: 16+7997\nunaccounted: 8016+1983\n"
}
