import codec

const near = Span { start: 16, end: 40 }
const far = Span { start: 0x1_0000_0010, end: 0x1_0000_0110 }

test "the index, worked by hand" {
  index = wide_index([:restored(far), :contested(near)])
  expect index.starts_with("WIDEIDX1")
  expect codec.hex(index[8..16]) == "0200000000000000"
  expect codec.hex(index[16..32]) == "10000000010000000001000000000000"
  expect codec.hex(index[32..]) == "ffffffffffffffff0000000000000000"
}

test "a link's line has all its candidates" {
  expect verdict_line(3, 16, :uncertain([near, far]))
    == "link 3 (stored 16): uncertain: 16+24, 4294967312+256\n"
  expect verdict_line(3, 16, :contested(near)) == "link 3 (stored 16): contested: 16+24\n"
  expect verdict_line(3, 16, :lost) == "link 3 (stored 16): lost\n"
}

test "the summary counts each kind of verdict" {
  expect summary([:lost, :restored(near), :lost, :uncertain([near, far])])
    == "4 links: 1 restored, 1 uncertain, 0 contested, 2 lost"
}
