fn offset(digits: Str) -> Nat { Nat.parse_decimal(digits) else panic("it's a number") }

test "offsets are ordered as numbers, and kept once" {
  from = ["18446744073709551616", "10", "9", "010", "18446744073709551615", "0", "9"]
  expect in_order(from.map(digits => offset(digits))).map(each_offset => each_offset.decimal())
    == ["0", "9", "10", "18446744073709551615", "18446744073709551616"]
}

test "a huge offset doesn't wrap into the file" {
  expect as_size(offset("5000000000")) == 5_000_000_000
  expect as_size(offset(each("9223372036854775812", "18446744073709551620"))) is none
}
