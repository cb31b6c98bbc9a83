const block: [u8] = [0x01, 0x02, 0x03, 0xf4, 0x05, 0x06, 0x07, 0xf8]

test "a field is read in either byte order" {
  expect Field { at: 1, bytes: 3 }.value_in(block, :little) == 0xf40302
  expect Field { at: 1, bytes: 3 }.value_in(block, :big) == 0x0203f4
  expect Field { at: 0, bytes: 8 }.value_in(block, :little) == 0xf8070605f4030201
}

test "bits above the field's width are left out" {
  expect Field { at: 0, bytes: 4, bits: 31 }.value_in(block, :little) == 0x74030201
  expect Field { at: 3, bytes: 2, bits: 12 }.value_in(block, :big) == 0x405
}

test "a magic has to be at its own place" {
  hex = HexBytes { bytes: [0x02, 0x03] }
  expect Magic { at: 1, hex }.is_in(block)
  expect not Magic { at: 0, hex }.is_in(block)
}
